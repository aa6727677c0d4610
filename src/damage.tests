// Writes files in each of the example's layouts, damages any of their lines and line endings, and
// checks what becomes of each record.
import csv
import time { Date }
import ./delimited { BadHeader }
import ./feeds { Feed, Row }
import ./helpers { TwelveDigits, january, sender_without_trailer }
import ./records { Cycle, Entry, Record }

table Bank  | prefix: Str  | separator: Str | header: Str {
  northbank | "northbank-" | ","            | "txn_id,arn,type,amount,date,merchant"
  rheinpay  | "rheinpay_"  | ";"            | "Datum;Stufe;Transaktion;Referenz;Betrag"
  pacific   | "PAC"        | ""             | "HDR20270105"
}

fn Bank.cells(self, sent: Record, merchant: Str) -> List<Text> {
  Entry { reference, cents, date, .. } = sent.entry
  (year, month, day) = (date.year.zero_pad(4), date.month.zero_pad(2), date.day.zero_pad(2))
  (whole, places) = (cents / 100, (cents % 100).zero_pad(2))
  match self {
    :northbank => {
      code = ["CB1", "REP", "CB2"][Int(sent.cycle)]
      [sent.transaction, reference, code, "{whole}.{places}", "{year}-{month}-{day}", merchant]
    }
    :rheinpay => {
      code = ["1", "2", "3"][Int(sent.cycle)]
      ["{day}.{month}.{year}", code, sent.transaction, reference, "{whole},{places}"]
    }
    :pacific => {
      code = ["450", "205", "451"][Int(sent.cycle)]
      ids = sent.transaction.pad_end(10) + reference.pad_end(10)
      [code, ids, "{year}{month}{day}", cents.zero_pad(12)]
    }
  }
}

table Merchant | cell: Str {
  plain        | "Corner Cafe"
  quoted       | `"Harbor Books, Inc."`
  two_lines    | "\"Harbor Books,\n1 Main St, Springfield\""
}

table Ending | text: Str | is_sound: Bool {
  lf         | "\n"      | true
  crlf       | "\r\n"    | true
  blank_line | "\n\n"    | true
  missing    | ""        | false
  cr         | "\r"      | false
  space      | " "       | false
}

type Flaw = opens_quote(cell: u8) | closes_quote(cell: u8) | changed_byte(at: u8, byte: u8)

data Line {
  cycle: Cycle = :chargeback,
  cents: TwelveDigits = 125_50,
  date: Date = january(4),
  merchant: Merchant = :plain,
  flaw: Flaw? = none,
  ending: Ending = :lf,
}

fn Line.record(self, bank: Bank, number: Int) -> Record {
  entry = Entry { acquirer: bank.name, reference: "R{number}", cents: @cents, date: @date }
  Record { transaction: "T{number}", cycle: @cycle, entry }
}

fn Line.bytes(self, bank: Bank, number: Int) -> List<u8> {
  var cells = bank.cells(@record(bank, number), @merchant.cell)
  if @flaw is some(:opens_quote(cell)) { cells[Int(cell) % cells.size].insert(0, "\"") }
  if @flaw is some(:closes_quote(cell)) { cells[Int(cell) % cells.size].add("\"") }

  var bytes = cells.join(bank.separator).into_bytes()
  if @flaw is some(:changed_byte(at, byte)) { bytes[Int(at) % bytes.size] = byte }
  bytes
}

fn current_line(file: [u8]) -> Int { file.count(byte => byte == '\n') + 1 }

// Whether the quotes on either side of a line make it part of one valid row, as in a note.
fn is_quoted_in_row(file: [u8], line: Int, bank: Bank) -> Bool {
  if bank is :pacific { return false }

  text = file.utf8_lossy()
  lines = text.lines()
  opens = lines[..line - 1].find_last_where(one => one.count(`"`) % 2 == 1) else return false
  between = lines[line - 1..].find_where(one => one.count(`"`) % 2 == 1) else return false
  rows = csv.rows(lines[opens..line + between].join("\n"), bank.separator[0]) catch _ {
    return false
  }

  rows is [cells] and cells.size == bank.header.count(bank.separator) + 1
}

// Where a record was written, and whether line endings set it apart from its neighbors.
data Written { row: Row, last_line: Int, is_apart: Bool, has_flaw: Bool }

fn expect_nothing_is_lost(bank: Bank, header_ending: Ending, lines: [Line]) {
  var file = concat([bank.header, header_ending.text]), written = List<Written>()
  for at, line in lines {
    row = Row { line: current_line(file), record: line.record(bank, at) }
    ending_before = lines.get(at - 1)?.ending else header_ending

    // If a line ending has moved back, the end of the last line is now the start of this one.
    has_moved_ending =
      not ending_before.is_sound and lines.get(at - 1)?.flaw is some(:changed_byte(_, '\n'))

    file.append(line.bytes(bank, at))
    written.push(Written {
      row,
      last_line: current_line(file),
      is_apart: ending_before.is_sound and line.ending.is_sound,
      has_flaw: line.flaw is not none or has_moved_ending,
    })

    file.extend(line.ending.text)
  }

  feed = feeds.parse(file, sender_without_trailer(bank.prefix)) catch BadHeader { .. } {
    expect not header_ending.is_sound
    return
  }

  // A damaged header may have the wrong number of columns, and then every line is reported.
  are_columns_known = header_ending.is_sound or bank is :pacific
  for one in written {
    is_held = not feed.rows.has(one.row) and is_quoted_in_row(file, one.row.line, bank)
    expect_accounted_for(one, feed, are_columns_known and not is_held)
  }

  if header_ending.is_sound and written.all(one => one.is_apart and not one.has_flaw) {
    expect feed == Feed { rows: written.map(one => one.row) }
  }
}

fn expect_accounted_for(one: Written, feed: Feed, is_unambiguous: Bool) {
  is_reported = feed.bad_lines.any(bad => one.row.line <= bad.line <= one.last_line)
  if one.has_flaw {
    // A changed digit can't be noticed, but one flaw leaves the transaction or the reference whole.
    sent = one.row.record
    expect is_reported
      or feed.rows.any(
        row => one.row.line <= row.line <= one.last_line
          and (row.record.transaction.ends_with(sent.transaction)
            or row.record.entry.reference == sent.entry.reference)
      )
  } else if one.is_apart and is_unambiguous {
    expect feed.rows.has(one.row) and not is_reported
  } else {
    expect feed.rows.has(one.row) or is_reported
  }
}

test "a sound file reads back as it was written" (lines: List<Line>) {
  sound = lines.map(line => Line { ..line, flaw: none, ending: :crlf })
  expect_nothing_is_lost(each(Bank.all), :lf, sound)
}

test "damaged lines cost only themselves and the lines that they quote" (lines: List<Line>) {
  expect_nothing_is_lost(each(Bank.all), :lf, lines.map(line => Line { ..line, ending: :lf }))
}

test "whatever line endings are damaged, no record is lost" (header: Ending, lines: List<Line>) {
  expect_nothing_is_lost(each(Bank.all), header, lines)
}

test "no pair of stray quotes loses a record, in any two columns" {
  bank = each(Bank.all)
  for opens in 0..6 {
    for closes in 0..6 {
      for between in 0..3 {
        for ending in Ending.all {
          first = Line { flaw: :opens_quote(u8(opens)), ending }
          last = Line { flaw: :closes_quote(u8(closes)) }
          lines = [first] + List.filled(between, Line {}) + [last, Line {}]
          expect_nothing_is_lost(bank, :lf, lines)
        }
      }
    }
  }
}
