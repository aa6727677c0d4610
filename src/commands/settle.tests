// Tests of `settle`.
import server/scenarios { CommandResult, run_command, write_file }
import /src/main {
  bad_date, book_with_second_chargebacks, empty_book, expect_refused, header, late_records,
  with_book,
}

test "settle wins what's past its deadline, once" with scenarios {
  with_book(book_with_second_chargebacks, () => {
    expect run_command("settle book 2027-01-18")
      == CommandResult { stdout: "Won: 0\nBook: 5 cases, 5 open, 310.50 in dispute\n" }

    totals = "Book: 5 cases, 3 open, 95.00 in dispute, 215.50 won\n"
    won = """
      Won: 3
        T1   2027-01-19  125.50  northbank  R1
        T10  2027-01-20   50.00  northbank  R10
        T2   2027-01-20   40.00  northbank  R2

      """
    expect run_command("settle book 2027-01-20") == CommandResult { stdout: won + totals }
    expect run_command("settle book 2027-01-20") == CommandResult { stdout: "Won: 0\n{totals}" }

    due = """
      Awaiting settlement: 1
        T4  2027-01-21  20.00  northbank  R4
      Awaiting a ruling: 2
        T3  2027-01-14  30.00  northbank  R3
        T2  2027-01-15  45.00  rheinpay   X2

      """
    expect run_command("due book") == CommandResult { stdout: due + totals }
  })
}

test "settle refuses a date that's after every record" with scenarios {
  with_book(book_with_second_chargebacks, () => {
    expect_refused(
      "settle book 2027-01-22",
      "the files for 2027-01-22 can't be in: the book's latest record is dated 2027-01-21",
    )

    write_file("book/book.json", empty_book)
    expect_refused(
      "settle book 2027-01-22",
      "the files for 2027-01-22 can't be in: the book has no records",
    )
  })
}

test "settle needs a date, and nothing after it" with scenarios {
  with_book(book_with_second_chargebacks, () => expect_refused("settle book {bad_date()}"))
}

test "records that come after settling are decided as before" with scenarios {
  with_book(book_with_second_chargebacks, () => {
    expect run_command("settle book 2027-01-20").exit_code == 0
    write_file("northbank-2", header + late_records)
    taken_back = "taken back from what was won"
    report = """
      New cases: 0
      New cycles: 3
        T1  representment      2027-01-19  25.50  northbank  R1  northbank-2:2  {taken_back}
        T4  representment      2027-01-21   5.00  northbank  R4  northbank-2:6
        T1  second chargeback  2027-01-22  20.00  northbank  R1  northbank-2:3
      Duplicates: 1
        T1  chargeback  2027-01-04  125.50  northbank  R1  northbank-2:4
      Voided: 1
        T10  representment  2027-01-22  50.00  northbank  R11  northbank-2:5  the deadline was 2027-01-20
      Rejected: 0
      Unreadable lines: 0
      Book: 5 cases, 4 open, 110.00 in dispute, 190.00 won

      """
    expect run_command("merge book northbank-2") == CommandResult { stdout: report }
    expect run_command("show book T1").stdout
      .starts_with("T1: 20.00 in dispute, deadline 2027-01-19, 100.00 won\n")
  })
}
