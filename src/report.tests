import ./calendar { Calendar }
import ./feeds { BadLine, Row }
import ./helpers { record }

test "the report lists every line under what became of it" {
  var book = Book(), decisions = List<Decision>()
  for at, sent in [
    record("T1", :chargeback, "R1", 100_00, 4),
    record("T2", :chargeback, "R2", 5_05, 4),
    record("T2", :chargeback, "R2", 5_05, 5),
    record("T3", :chargeback, "R2", 5_05, 5),
    record("T1", :representment, "R1", 100_00, 6),
    record("T2", :representment, "R2", 5_05, 12),
    record("T2", :second_chargeback, "R2", 5_05, 13),
  ] {
    outcome = book.add(sent, Calendar(5, []))
    decisions.push(Decision { file: 0, row: Row { line: at + 1, record: sent }, outcome })
  }

  merged = Merged { decisions, bad_lines: [[], [BadLine { line: 9, reason: "it's too short" }]] }
  expect of_merge(merged, ["a", "b"], book) == """
    New cases: 2
      T1  chargeback  2027-01-04  100.00  north  R1  a:1
      T2  chargeback  2027-01-04    5.05  north  R2  a:2
    New cycles: 1
      T1  representment  2027-01-06  100.00  north  R1  a:5
    Duplicates: 2
      T2  chargeback  2027-01-05  5.05  north  R2  a:3
      T3  chargeback  2027-01-05  5.05  north  R2  a:4  first sent for T2
    Voided: 1
      T2  representment  2027-01-12  5.05  north  R2  a:6  the deadline was 2027-01-11
    Rejected: 1
      T2  second chargeback  2027-01-13  5.05  north  R2  a:7  no valid representment came before it
    Unreadable lines: 1
      b:9  it's too short
    Book: 2 cases, 1 open, 5.05 in dispute

    """
}

// Gives the report of one new case for each of these references.
fn report_of(references: [Id]) -> Text {
  var book = Book(), decisions = List<Decision>()
  for at, reference in references {
    sent = record("T{at}", :chargeback, reference, at + 1, 4)
    outcome = book.add(sent, Calendar(5, []))
    decisions.push(Decision { file: 0, row: Row { line: at + 1, record: sent }, outcome })
  }

  of_merge(Merged { decisions, bad_lines: [[]] }, ["a"], book)
}

test "one very long reference doesn't widen every row" {
  var references = List<Id>.filled(100, "R1")
  references.push("R".repeat(10_000))
  expect report_of(references).size < 20_000
}

type Hundreds = Int where 0 <= it <= 100

test "a row's size depends on its own cells, and not on the others'" (lengths: List<Hundreds>) {
  references: List<Id> = lengths.map(hundreds => "R" + "x".repeat(100 * hundreds))
  rows = report_of(references).lines().filter(line => line.starts_with(" "))
  expect rows.size == references.size
  for at, row in rows {
    expect row.words().has(references[at]) and row.size <= references[at].size + 300
  }
}

test "parts go by date, and then by transaction, byte by byte" {
  var book = Book()
  for id in ["a", "T2", "T10", "T1", "B"] {
    _ = book.add(record(id, :chargeback, id, 1_00, 5), Calendar(5, []))
  }

  _ = book.add(record("z", :chargeback, "z", 10_00, 4), Calendar(5, []))
  expect of_due(book) == """
    Awaiting settlement: 6
      z    2027-01-11  10.00  north  z
      B    2027-01-12   1.00  north  B
      T1   2027-01-12   1.00  north  T1
      T10  2027-01-12   1.00  north  T10
      T2   2027-01-12   1.00  north  T2
      a    2027-01-12   1.00  north  a
    Awaiting a ruling: 0
    Book: 6 cases, 6 open, 15.00 in dispute

    """
}
