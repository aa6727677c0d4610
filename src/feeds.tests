import ./helpers { record, sender }
import ./records { Id }

const header = "txn_id,arn,type,amount,date,note\n"
const good_line = "T1,R1,CB1,125.50,2027-01-04,\n"
const fixed_line = "450T1        R1        20270104000000012550"

fn northbank(lines: [u8]) -> Feed { parse(concat([header, lines]), sender("northbank-")) }

fn good_row(line: Int, acquirer: Id) -> Row {
  var expected = record("T1", :chargeback, "R1", 125_50, 4)
  expected.entry.acquirer = acquirer
  Row { line, record: expected }
}

test "each layout gives the same record" {
  expect northbank(good_line) == Feed { rows: [good_row(2, "northbank")] }

  german =
    "\u{feff}Datum;Betrag;Stufe;Referenz;Transaktion\r\n\r\n04.01.2027; 125,50;1;R1;\"T1\"\r\n"
  expect parse(german, sender("rheinpay_")) == Feed { rows: [good_row(3, "rheinpay")] }

  fixed = "HDR20270104\r\n{fixed_line}\r\n\nTRL1\r\n"
  expect parse(fixed, sender("PAC")) == Feed { rows: [good_row(2, "pacific")] }
}

test "a day with no records is fine" {
  expect northbank("") == Feed {}
  expect parse("", sender(each("northbank-", "PAC"))) == Feed {}
}

test "a column that isn't used may hold line breaks and Latin-1" {
  feed = northbank(concat(["T1,R1,CB1,125.50,2027-01-04,\"caf", [0xe9], "\nbar\"\n", good_line]))
  expect feed == Feed { rows: [good_row(2, "northbank"), good_row(4, "northbank")] }
}

table Flaw          | line: Str                          | complaint: Str {
  blank_transaction | " ,R1,CB1,1.00,2027-01-04,"        | "the transaction"
  control_character | "T1,R\u{1b}1,CB1,1.00,2027-01-04," | "the reference"
  unknown_cycle     | "T1,R1,CB3,1.00,2027-01-04,"       | "one of CB1, REP, CB2"
  negative_amount   | "T1,R1,CB1,-1.00,2027-01-04,"      | "like 1234.50"
  impossible_date   | "T1,R1,CB1,1.00,2027-02-30,"       | "like YYYY-MM-DD"
  extra_cell        | "T1,R1,CB1,1,250.00,2027-01-04,"   | "7 cells, and not 6"
  stray_quote       | "T1,R1,CB1,1.00,2027-01-04,\"oops" | "quote"
}

test "a bad line is named, and costs only itself" {
  flaw = each(Flaw.all)
  feed = northbank("{good_line}{flaw.line}\n{good_line}")
  expect feed.rows.map(row => row.line) == [2, 4]
  expect feed.bad_lines is [bad] and bad.line == 3 and bad.reason.contains(flaw.complaint)
}

test "a fixed-width line has to reach the end of every field" {
  feed = parse("{fixed_line[..42]}\r\n", sender("PAC"))
  expect feed == Feed { bad_lines: [BadLine { line: 1, reason: "it's too short" }] }
}

test "a header has to name each column once" {
  first_line = each("txn_id,arn,type,amount", "txn_id,arn,type,amount,date,amount", "\"txn_id")
  expect parse("{first_line}\n", sender("northbank-")) fails BadHeader { .. }
}

test "a file that was cut short in its amount doesn't give a smaller one" {
  var acquirer = sender("northbank-")
  acquirer.amounts = :cents
  cut = "txn_id,arn,type,date,amount\nT1,R1,CB1,2027-01-04,125"
  expect parse(cut, acquirer) is Feed { rows: [], bad_lines: [BadLine { line: 2, .. }] }

  acquirer.omits_last_line_ending = true
  expect parse(cut + "50", acquirer) == Feed { rows: [good_row(2, "northbank")] }
}

test "damage to one line leaves it accounted for, and the next line whole" (
  position: u16,
  byte: u8,
) {
  is_fixed = each(false, true)
  line = if is_fixed { "{fixed_line}\n" } else { "{good_line}" }
  var damaged = copy line.bytes
  damaged[Int(position) % (line.size - 1)] = byte

  lines = concat([damaged, line])
  feed = if is_fixed { parse(lines, sender("PAC")) } else { northbank(lines) }
  expect feed.rows.size + feed.bad_lines.size >= 2
  expect feed.rows.last()?.record.entry.cents == 125_50
}
