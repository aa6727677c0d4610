// Writes valid delimited files whose notes hold any text, since merchants and cardholders write
// them, and checks what becomes of each row.
import csv
import ./feeds { BadLine, Feed, Row }
import ./fields { AmountFormat }
import ./helpers { january, sender, trusting_settings }
import ./records { Entry, Record }

table Piece      | text: Str {
  word           | "refund"
  comma          | ","
  quote          | "\""
  lf             | "\n"
  crlf           | "\r\n"
  code           | "REP"
  amount         | "1.00"
  date           | "2027-01-05"
  record         | "T0,R0,REP,1.00,2027-01-05,"
  record_on_line | "\nT0,R0,REP,1.00,2027-01-05,\n"
}

fn text_of(note: [Piece]) -> Text { note.map(piece => piece.text).join("") }

const header = "txn_id,arn,type,amount,date,note\n"

// Writes a chargeback for each note, and returns the file and the rows that are in it.
fn write_rows(notes: [Text], amounts: AmountFormat) -> (Text, List<Row>) {
  var file = "{header}", rows = List<Row>()
  var writer = csv.Writer.for_programs(',')
  for at, note in notes {
    entry = Entry { acquirer: "northbank", reference: "R{at}", cents: 1234_50, date: january(4) }
    record = Record { transaction: "T{at}", cycle: :chargeback, entry }
    rows.push(Row { line: file.count("\n") + 1, record })

    writer.write_row(["T{at}", "R{at}", "CB1", amounts.example, "2027-01-04", note])
    file.add(writer.take_text())
  }

  (file, rows)
}

test "whatever the notes say, only what was sent is read, and the rest is reported" (
  notes: List<List<Piece>>,
) {
  (file, sent) = write_rows(notes.map(note => text_of(note)), :point)
  feed = feeds.parse(file, sender("northbank-"))
  for row in feed.rows { expect sent.has(row) }

  for at, row in sent {
    is_reported = feed.bad_lines.any(bad => bad.line == row.line)
    expect feed.rows.has(row) != is_reported

    // One row's note never costs another row.
    if notes[at].all(piece => piece is :word | :quote | :lf | :crlf) { expect not is_reported }
  }
}

test "whatever a last row holds, losing its line ending costs that row's lines and nothing else" (
  earlier: List<List<Piece>>,
  last: List<Piece>,
) {
  notes = earlier.map(note => text_of(note))
  (start, _) = write_rows(notes, :point)
  (whole, _) = write_rows(notes + [text_of(last)], :point)
  cut = whole.trim_end() + each("", "\r")

  var acquirer = sender("northbank-")
  var expected = feeds.parse(start, acquirer)
  for at, line in cut.lines() {
    if at < start.count("\n") or line.is_empty() { continue }
    reason = "it has no line ending, so the file may have been cut short"
    expected.bad_lines.push(BadLine { line: at + 1, reason })
  }

  expect feeds.parse(cut, acquirer) == expected

  acquirer.omits_last_line_ending = true
  expect feeds.parse(cut, acquirer) == feeds.parse(whole, acquirer)
}

test "with trusted quotes, a valid row is read unless one of several lines is a record by itself" (
  notes: List<List<Piece>>,
) {
  var acquirer = sender("northbank-", trusting_settings)
  acquirer.amounts = each(AmountFormat.point, AmountFormat.cents)
  (file, sent) = write_rows(notes.map(note => text_of(note)), acquirer.amounts)
  lines = file.lines()

  var readable = List<Row>(), held = List<Int>()
  for at, row in sent {
    end = sent.get(at + 1)?.line else (lines.size + 1)
    own_lines = lines[row.line - 1..end - 1]
    if own_lines.size > 1
        and own_lines.any(line => not feeds.parse("{header}{line}\n", acquirer).rows.is_empty()) {
      for line in row.line..end { held.push(line) }
    } else {
      readable.push(row)
    }
  }

  feed = feeds.parse(file, acquirer)
  expect feed.rows == readable and feed.bad_lines.map(bad => bad.line) == held
}

table Place   | text: Str {
  name        | "Harbor Books"
  street      | " 1 Main St"
  house       | "12"
  postal_code | " 62701"
  blank       | ""
}

// A line with more parts than this is as wide as a row.
type AddressLine = List<Place> where it.size <= 5

test "an address never costs its record, however amounts are written" (address: List<AddressLine>) {
  var acquirer = sender("northbank-")
  acquirer.amounts = each(AmountFormat.all)
  note = address.map(line => line.map(place => place.text).join(",")).join("\n")
  (file, sent) = write_rows([note], acquirer.amounts)
  expect feeds.parse(file, acquirer) == Feed { rows: sent }
}
