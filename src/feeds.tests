import ./delimited { BadHeader }
import ./helpers { record, sender, sender_without_trailer, trusting_settings }
import ./records { Id }

const header = "txn_id,arn,type,amount,date,note\n"
const good_line = "T1,R1,CB1,125.50,2027-01-04,\n"
const fixed_line = "450T1        R1        20270104000000012550"

fn northbank(lines: [u8]) -> Feed { parse(concat([header, lines]), sender("northbank-")) }

fn good_row(line: Int, acquirer: Id) -> Row {
  var expected = record("T1", :chargeback, "R1", 125_50, 4)
  expected.entry.acquirer = acquirer
  Row { line, record: expected }
}

test "each layout gives the same record" {
  expect northbank(good_line) == Feed { rows: [good_row(2, "northbank")] }

  german =
    "\u{feff}Datum;Betrag;Stufe;Referenz;Transaktion\r\n\r\n04.01.2027; 125,50;1;R1;\"T1\"\r\n"
  expect parse(german, sender("rheinpay_")) == Feed { rows: [good_row(3, "rheinpay")] }

  fixed = "HDR20270104\r\n{fixed_line}\r\n\nTRL1\r\n"
  expect parse(fixed, sender("PAC")) == Feed { rows: [good_row(2, "pacific")] }
}

test "a day with no records is fine" {
  expect northbank("") == Feed {}
  expect parse("", sender_without_trailer(each("northbank-", "PAC"))) == Feed {}
}

test "a column that isn't used may hold line breaks and Latin-1" {
  feed = northbank(concat(["T1,R1,CB1,125.50,2027-01-04,\"caf", [0xe9], "\nbar\"\n", good_line]))
  expect feed == Feed { rows: [good_row(2, "northbank"), good_row(4, "northbank")] }
}

table Flaw          | line: Str                          | complaint: Str {
  blank_transaction | " ,R1,CB1,1.00,2027-01-04,"        | "the transaction"
  control_character | "T1,R\u{1b}1,CB1,1.00,2027-01-04," | "the reference"
  unknown_cycle     | "T1,R1,CB3,1.00,2027-01-04,"       | "one of CB1, REP, CB2"
  negative_amount   | "T1,R1,CB1,-1.00,2027-01-04,"      | "like 1234.50"
  impossible_date   | "T1,R1,CB1,1.00,2027-02-30,"       | "like YYYY-MM-DD"
  extra_cell        | "T1,R1,CB1,1,250.00,2027-01-04,"   | "7 cells, and not 6"
  stray_quote       | "T1,R1,CB1,1.00,2027-01-04,\"oops" | "quote"
}

test "a bad line is named, and costs only itself" {
  flaw = each(Flaw.all)
  feed = northbank("{good_line}{flaw.line}\n{good_line}")
  expect feed.rows.map(row => row.line) == [2, 4]
  expect feed.bad_lines is [bad] and bad.line == 3 and bad.reason.contains(flaw.complaint)
}

const opens_quote = "T1,R1,CB1,125.50,2027-01-04,\"Joes Diner\n"
const closes_quote = "T3,R3,CB1,3.00,2027-01-04,Subs 12\"\n"

fn Feed.bad_line_numbers(self) -> List<Int> { @bad_lines.map(bad => bad.line) }

test "two stray quotes don't swallow the records between them" {
  feed = northbank("{opens_quote}{good_line}{closes_quote}{good_line}")
  expect feed.rows == [good_row(5, "northbank")]
  expect feed.bad_line_numbers() == [2, 3, 4]
}

test "two stray quotes don't swallow a line that's bad in another way too" {
  for flaw in Flaw.all {
    feed = northbank("{opens_quote}{flaw.line.trim_suffix("\"oops")}Subs 12\"\n")
    expect feed.rows.is_empty() and feed.bad_line_numbers() == [2, 3]
  }

  feed = northbank("{opens_quote}{each("T3,CB1,3.00,Subs", "T3,R3,??,-3.00,2027-01-04,Subs")}\"\n")
  expect feed.rows.is_empty() and feed.bad_line_numbers() == [2, 3]
}

test "stray quotes in different columns cost only their own lines" {
  feed = northbank("{opens_quote}{good_line}T3,R3\",CB1,3.00,2027-01-04,\n")
  expect feed.rows == [good_row(3, "northbank")] and feed.bad_line_numbers() == [2, 4]
}

test "two records aren't one row, even if that would fit the header" {
  file = "{header.trim()},a,b,c\n{opens_quote}T2,R2,CB1\",2.00,2027-01-04,\n"
  expect parse(file, sender("northbank-")).bad_line_numbers() == [2, 3]
}

test "two rows that have run together are unreadable, even between quotes" {
  feed = northbank(each(good_line.trim() + good_line, opens_quote.trim() + closes_quote))
  expect feed.rows.is_empty() and feed.bad_line_numbers() == [2]
}

test "two rows that have run together between quotes don't make one transaction" {
  file = "Datum;Stufe;Transaktion;Referenz;Betrag\n"
    + "04.01.2027;1;\"T1;R1;125,5004.01.2027;1;T2\";R2;60,00\n"
  expect parse(file, sender("rheinpay_")) is Feed { rows: [], bad_lines: [BadLine { line: 2, .. }] }
}

test "a header doesn't swallow a record" {
  file = each(
    "{header.trim()}{good_line}",
    "{header.trim()}{good_line.replace("CB1,", "CB1?")}",
    "{header.replace("note", "\"note")}{good_line}{closes_quote}",
  )
  expect parse(file, sender("northbank-")) fails BadHeader { .. }
  expect parse(file, sender("northbank-", trusting_settings)) fails BadHeader { .. }
}

test "an address or a note isn't taken for a record" {
  note = each(
    "Harbor Books, Inc.\r\n1 Main St, Suite 4,\n\nSpringfield, IL, 62701, USA",
    "He said \"\"no\"\", twice,\n2027-01-03",
    "refunded, 12.50, 2027-01-03",
  )
  expect northbank("{good_line.trim()}\"{note}\"\n") == Feed { rows: [good_row(2, "northbank")] }
}

test "a postal code isn't taken for an amount in cents" {
  var acquirer = sender("northbank-")
  acquirer.amounts = :cents
  address = "Harbor Books, Inc.\n1 Main St, Suite 4,\nSpringfield, IL, 62701, USA"
  expect parse("{header}T1,R1,CB1,12550,2027-01-04,\"{address}\"\n", acquirer)
    == Feed { rows: [good_row(2, "northbank")] }
}

test "in cents too, stray quotes don't swallow a line that has only its amount left" {
  var acquirer = sender("northbank-")
  acquirer.amounts = :cents
  feed = parse("{header}T1,R1,CB1,100,2027-01-04,\"Joes\nT2,R2,??,200,??,Subs 12\"\n", acquirer)
  expect feed.rows.is_empty() and feed.bad_line_numbers() == [2, 3]
}

test "a house number that's a cycle's code only holds up its row if quotes aren't trusted" {
  var acquirer = sender("northbank-")
  (acquirer.amounts, acquirer.cycles) = (:cents, sender("rheinpay_").cycles)
  address = each("Via Roma, 2\n20121, Milano", "Bar Sport, Via Roma, 2, 20121, Milano, Italy")
  file = "{header}T1,R1,1,12550,2027-01-04,\"{address}\"\n"
  expect parse(file, acquirer).rows.is_empty()

  acquirer.layout = sender("northbank-", trusting_settings).layout
  expect parse(file, acquirer) == Feed { rows: [good_row(2, "northbank")] }
}

test "trusted quotes can hide the records that they're in, but not a whole line between them" {
  acquirer = sender("northbank-", trusting_settings)
  expect parse("{header}{opens_quote}{closes_quote}", acquirer)
    == Feed { rows: [good_row(2, "northbank")] }

  feed = parse("{header}{opens_quote}{good_line}{closes_quote}", acquirer)
  expect feed.rows.is_empty() and feed.bad_line_numbers() == [2, 3, 4]
}

test "any column may have line breaks, and so may its name" {
  file = "\n\"first\nnote\",{header}\"a\nb\",{good_line.trim()}\"c\nd\"\n,{good_line}"
  expect parse(file, sender("northbank-"))
    == Feed { rows: [good_row(4, "northbank"), good_row(7, "northbank")] }
}

test "a bad row of several lines is reported once, for what's wrong with it" {
  feed = northbank("T1,R1,CB1,-1.00,2027-01-04,\"a\nb\"\n")
  expect feed.bad_lines is [bad] and bad.line == 2 and bad.reason.contains("the amount")
}

test "a number in a note is only one sign of a record" {
  var acquirer = sender("rheinpay_")
  (acquirer.amounts, acquirer.dates) = (:cents, "YYYYMMDD")
  note = "Hof;Haus;{each("1", "20270104", "80331")}\nBerlin"
  file = "Datum;Stufe;Transaktion;Referenz;Betrag;Ort\n20270104;1;T1;R1;12550;\"{note}\"\n"
  expect parse(file, acquirer) == Feed { rows: [good_row(2, "rheinpay")] }
}

test "a fixed-width line has to reach the end of every field" {
  feed = parse("{fixed_line[..42]}\r\n", sender_without_trailer("PAC"))
  expect feed == Feed { bad_lines: [BadLine { line: 1, reason: "it has 42 bytes, and not 43" }] }
}

test "a header has to name each column once" {
  first_line = each("txn_id,arn,type,amount", "txn_id,arn,type,amount,date,amount", "\"txn_id")
  expect parse("{first_line}\n", sender("northbank-")) fails BadHeader { .. }
}

test "a file that was cut short in its amount doesn't give a smaller one" {
  var acquirer = sender("northbank-")
  acquirer.amounts = :cents
  cut = "txn_id,arn,type,date,amount\nT1,R1,CB1,2027-01-04,125"
  expect parse(cut, acquirer) is Feed { rows: [], bad_lines: [BadLine { line: 2, .. }] }

  acquirer.omits_last_line_ending = true
  expect parse(cut + "50", acquirer) == Feed { rows: [good_row(2, "northbank")] }
}

test "a last row with no line ending is listed but for its blank lines" {
  expect northbank("{opens_quote}\nSalem\"") == Feed {
    bad_lines: [
      BadLine { line: 2, reason: no_line_ending },
      BadLine { line: 4, reason: no_line_ending },
    ],
  }
}

test "a quote that's never closed costs only its own line, even with no last line ending" {
  feed = northbank("{opens_quote}{good_line}{good_line.trim()}")
  expect feed.rows == [good_row(3, "northbank")]
  expect feed.bad_lines == [
    BadLine { line: 2, reason: "a quote isn't closed" },
    BadLine { line: 4, reason: no_line_ending },
  ]
}

test "damage to one line leaves it accounted for, and the next line whole" (
  position: u16,
  byte: u8,
) {
  is_fixed = each(false, true)
  line = if is_fixed { "{fixed_line}\n" } else { "{good_line}" }
  var damaged = copy line.bytes
  damaged[Int(position) % (line.size - 1)] = byte

  lines = concat([damaged, line])
  feed = if is_fixed { parse(lines, sender_without_trailer("PAC")) } else { northbank(lines) }
  expect feed.rows.size + feed.bad_lines.size >= 2
  expect feed.rows.last()?.record.entry.cents == 125_50
}
