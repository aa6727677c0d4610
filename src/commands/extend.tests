// Tests of `extend`.
import server/scenarios { CommandResult, run_command, write_file }
import /src/main {
  book_with_second_chargebacks, book_with_settled_case, expect_refused, header, with_book,
}

const answers_around_extension = """
  T1,R1,REP,25.50,2027-01-23
  T7,R7,REP,980.00,2027-01-25
  T4,R4,REP,20.00,2027-01-22
  T10,R10,REP,50.00,2027-01-21

  """

test "merge, settle, due and show go by an extended deadline" with scenarios {
  with_book(book_with_settled_case, () => {
    extended = """
      Extended: 4
        T1   2027-01-23  125.50  northbank  R1   was 2027-01-19
        T10  2027-01-23   50.00  northbank  R10  was 2027-01-20
        T2   2027-01-23  100.00  northbank  R2   was 2027-01-20
        T7   2027-01-23  980.00  northbank  R7   was 2027-01-19
      Book: 7 cases, 6 open, 1245.50 in dispute, 10.00 won

      """
    expect run_command("extend book 2027-01-23 T7 T2 T1 T10 T1")
      == CommandResult { stdout: extended }
    expect_refused("extend book 2027-01-27 T4 T9", "T9: there's no such case")
    expect_refused(
      "extend book 2027-01-20 T1 T4",
      "T4: that's before the deadline that it opened with",
    )

    put_right = """
      Extended: 1
        T10  2027-01-20  50.00  northbank  R10  was 2027-01-23
      Book: 7 cases, 6 open, 1245.50 in dispute, 10.00 won

      """
    expect run_command("extend book 2027-01-20 T3 T10") == CommandResult { stdout: put_right }

    write_file("northbank-2", header + answers_around_extension)
    merged = """
      New cases: 0
      New cycles: 1
        T1  representment  2027-01-23  25.50  northbank  R1  northbank-2:2
      Duplicates: 0
      Voided: 3
        T10  representment  2027-01-21   50.00  northbank  R10  northbank-2:5  the deadline was 2027-01-20
        T4   representment  2027-01-22   20.00  northbank  R4   northbank-2:4  the deadline was 2027-01-21
        T7   representment  2027-01-25  980.00  northbank  R7   northbank-2:3  the deadline was 2027-01-23
      Rejected: 0
      Unreadable lines: 0
      Book: 7 cases, 6 open, 1220.00 in dispute, 10.00 won

      """
    expect run_command("merge book northbank-2") == CommandResult { stdout: merged }

    won = """
      Won: 3
        T10  2027-01-20  50.00  northbank  R10
        T3   2027-01-20  30.00  northbank  R3
        T4   2027-01-21  20.00  northbank  R4
      Book: 7 cases, 3 open, 1120.00 in dispute, 110.00 won

      """
    expect run_command("settle book 2027-01-22") == CommandResult { stdout: won }

    due = """
      Awaiting settlement: 3
        T1  2027-01-23  100.00  northbank  R1
        T2  2027-01-23   40.00  northbank  R2
        T7  2027-01-23  980.00  northbank  R7
      Awaiting a ruling: 0
      Book: 7 cases, 3 open, 1120.00 in dispute, 110.00 won

      """
    expect run_command("due book") == CommandResult { stdout: due }

    shown = """
      T5: closed, deadline 2026-12-29, 10.00 won
        chargeback  2026-12-15  10.00  northbank  R5
        won         2027-01-11  10.00
      T1: 100.00 in dispute, deadline 2027-01-23 (extended from 2027-01-19)
        chargeback     2027-01-04  125.50  northbank  R1
        representment  2027-01-23   25.50  northbank  R1
      T7: 980.00 in dispute, deadline 2027-01-23 (extended from 2027-01-19)
        chargeback     2027-01-04  980.00  northbank  R7
        representment  2027-01-25  980.00  northbank  R7  voided
      T2: 40.00 in dispute, deadline 2027-01-23 (extended from 2027-01-20)
        chargeback     2027-01-05  100.00  northbank  R2
        representment  2027-01-11   60.00  northbank  X2
      T10: closed, deadline 2027-01-20, 50.00 won
        chargeback     2027-01-05  50.00  northbank  R10
        representment  2027-01-21  50.00  northbank  R10  voided
        won            2027-01-22  50.00
      T3: closed, deadline 2027-01-20, 30.00 won
        chargeback  2027-01-05  30.00  northbank  R3
        won         2027-01-22  30.00
      T4: closed, deadline 2027-01-21, 20.00 won
        chargeback     2027-01-06  20.00  northbank  R4
        representment  2027-01-22  20.00  northbank  R4  voided
        won            2027-01-22  20.00
      Book: 7 cases, 3 open, 1120.00 in dispute, 110.00 won

      """
    expect run_command("show book") == CommandResult { stdout: shown }
  })
}

test "extend refuses a date that would make a case's history wrong" with scenarios {
  with_book(book_with_settled_case, () => {
    write_file("northbank-2", header + answers_around_extension)
    expect run_command("extend book 2027-01-23 T1").exit_code == 0
    expect run_command("merge book northbank-2").exit_code == 0

    extend = "extend book 2027-01-22 T3"
    expect_refused("{extend} T1", "T1: its representment stands, and is dated after that")
    expect_refused("{extend} T4", "T4: it has a voided representment that would then be in time")
    expect_refused("{extend} T5", "T5: it was settled before that date")
    expect_refused("{extend} Té", "Té: there's no such case")
  })
}

test "a settled case can be extended up to the day that it was settled on" with scenarios {
  with_book(book_with_settled_case, () => {
    expect run_command("extend book 2027-01-11 T5").exit_code == 0
    expect run_command("show book T5").stdout
      .starts_with("T5: closed, deadline 2027-01-11 (extended from 2026-12-29), 10.00 won\n")
  })
}

test "extend takes any day without the settings, and is safe to run again" with scenarios {
  date = each("2027-01-24", "2027-02-15", "9999-12-31")
  with_book(book_with_settled_case, () => {
    write_file("book/settings.json", "nonsense")
    totals = "Book: 7 cases, 6 open, 1245.50 in dispute, 10.00 won\n"
    row = "  T3  {date}  30.00  northbank  R3  was 2027-01-20\n"
    expect run_command("extend book {date} T3")
      == CommandResult { stdout: "Extended: 1\n{row}{totals}" }
    expect run_command("extend book {date} T3") == CommandResult { stdout: "Extended: 0\n{totals}" }
  })
}

test "extend needs a date and a transaction" with scenarios {
  operands = each("2027-01-23", "T1", "2027-1-23 T1", "20270123 T1", "2027-02-29 T1")
  with_book(book_with_second_chargebacks, () => expect_refused("extend book {operands}"))
}
