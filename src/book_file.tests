import ./calendar { Calendar }
import ./helpers { january, record }
import ./model { Sample }

test "a book reads back as it was saved" (samples: List<Sample>) {
  var book = Book()
  for sample in samples { _ = book.add(sample.record(), Calendar(5, [])) }
  expect decode(encode(book)) == book
}

fn saved_book() -> Text {
  var book = Book()
  for sent in [
    record("T1", :chargeback, "R1", 500, 4),
    record("T1", :representment, "R1", 300, 6),
    record("T2", :chargeback, "R2", 500, 5),
  ] {
    _ = book.add(sent, Calendar(5, []))
  }

  encode(book)
}

table Edit      | from: Str         | to: Str {
  wrong_total   | `"700"`           | `"701"`
  late_answer   | "2027-01-06"      | "2027-01-12"
  early_answer  | "2027-01-06"      | "2027-01-03"
  skipped_cycle | `"representment"` | `"second_chargeback"`
  shared_record | `"R2"`            | `"R1"`
  repeated_case | `"T2"`            | `"T1"`
  unknown_field | `"cases"`         | `"owner":"Ann","cases"`
}

test "a book that was edited to break a rule is refused" {
  change = each(Edit.all)
  expect decode(saved_book().replace(change.from, change.to)) fails Damaged { .. }
}

// T1 is won, answered and charged back again, and that's ruled on.
fn decided_book() -> Text {
  var book = Book()
  _ = book.add(record("T1", :chargeback, "R1", 500, 4), Calendar(5, []))
  _ = book.add(record("T1", :representment, "R2", 500, 12), Calendar(5, []))
  _ = book.settle(january(12))
  _ = book.add(record("T1", :representment, "R1", 300, 6), Calendar(5, []))
  _ = book.add(record("T1", :second_chargeback, "R1", 200, 7), Calendar(5, []))
  _ = book.rule(:won, january(20), ["T1"])
  encode(book)
}

table EventEdit   | from: Str                                         | to: Str {
  won_early       | `"won","date":"2027-01-12"`                       | `"won","date":"2027-01-10"`
  won_more        | `"2027-01-12","cents":500`                        | `"2027-01-12","cents":501`
  won_twice       | `{"kind":"ruled_won"`                             | `{"kind":"won","date":"2027-01-12","cents":500},{"kind":"ruled_won"`
  never_won       | `{"kind":"won","date":"2027-01-12","cents":500},` | ""
  not_taken_back  | `{"kind":"taken_back","date":"2027-01-06","cents":300},` | ""
  less_taken_back | `"2027-01-06","cents":300`                        | `"2027-01-06","cents":299`
  ruled_early     | "2027-01-20"                                      | "2027-01-06"
  ruled_more      | `"2027-01-20","cents":200`                        | `"2027-01-20","cents":201`
}

test "a book whose events were edited to break a rule is refused" {
  change = each(EventEdit.all)
  expect decode(decided_book()).won_cents() == 400
  expect decode(decided_book().replace(change.from, change.to)) fails Damaged { .. }
}

test "a book whose deadline isn't after the one that it was extended from is refused" {
  var book = decode(saved_book())
  _ = book.extend(january(15), ["T1"])
  expect decode(encode(book)) == book
  expect decode(
    encode(book).replace("2027-01-11", each("2027-01-15", "2027-01-16"))
  ) fails Damaged { .. }
}

test "a book that was cut short is refused" {
  saved = saved_book()
  expect decode(saved.bytes[..each(0..saved.size)]) fails Damaged { .. }
}
