import ./calendar { Calendar }
import ./helpers { record }
import ./model { Sample }

test "a book reads back as it was saved" (samples: List<Sample>) {
  var book = Book()
  for sample in samples { _ = book.add(sample.record(), Calendar(5, [])) }
  expect decode(encode(book)) == book
}

fn saved_book() -> Text {
  var book = Book()
  for sent in [
    record("T1", :chargeback, "R1", 500, 4),
    record("T1", :representment, "R1", 300, 6),
    record("T2", :chargeback, "R2", 500, 5),
  ] {
    _ = book.add(sent, Calendar(5, []))
  }

  encode(book)
}

table Edit      | from: Str         | to: Str {
  wrong_total   | `"700"`           | `"701"`
  late_answer   | "2027-01-06"      | "2027-01-12"
  early_answer  | "2027-01-06"      | "2027-01-03"
  skipped_cycle | `"representment"` | `"second_chargeback"`
  shared_record | `"R2"`            | `"R1"`
  repeated_case | `"T2"`            | `"T1"`
  unknown_field | `"cases"`         | `"owner":"Ann","cases"`
}

test "a book that was edited to break a rule is refused" {
  change = each(Edit.all)
  expect decode(saved_book().replace(change.from, change.to)) fails Damaged { .. }
}

test "a book that was cut short is refused" {
  saved = saved_book()
  expect decode(saved.bytes[..each(0..saved.size)]) fails Damaged { .. }
}
