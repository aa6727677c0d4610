// The book as it's saved, in JSON.
import json { Json }
import ./books { Book, SharedRecord }
import ./cases { Case }
import ./records { Id }

data SavedBook { disputed_cents: i128, cases: Map<Id, Case> }
SavedBook is Json { is_saved = true }

pub data Damaged { reason: Text }

pub fn encode(book: Book) -> Text {
  claim json.try_decode<SavedBook>(result) is some(saved)
    and saved.cases == book.cases
    and saved.disputed_cents == book.disputed_cents

  json.encode(SavedBook { disputed_cents: book.disputed_cents, cases: book.cases })
}

// Fails if the file breaks any of the book's rules, as it may after an edit by hand.
pub fn decode(contents: [u8]) -> Book {
  // Loading drops no case, and adds or changes none.
  claim if succeeds {
    json.decode_saved<SavedBook>(contents) returns saved
      and result.cases == saved.cases
      and result.disputed_cents == saved.disputed_cents
  }

  saved = json.decode_saved<SavedBook>(contents) catch e { fail Damaged { reason: "{e}" } }

  var book = Book()
  for transaction, case in saved.cases {
    invariant every id: Id {
      book.cases.get(id) == if _rest.has(id) { none } else { saved.cases.get(id) }
    }

    book.restore(transaction, case) catch SharedRecord { .. } {
      fail Damaged { reason: "a record of {transaction} is in another case too" }
    }
  }

  if book.disputed_cents != saved.disputed_cents {
    fail Damaged { reason: "the total isn't the sum of the open cases" }
  }

  book
}
