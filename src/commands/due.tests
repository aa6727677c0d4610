// Tests of `due`.
import server/scenarios { CommandResult, read_file, run_command }
import /src/main { book_with_second_chargebacks, empty_book, with_book }

test "due lists both parts of each case, and changes nothing" with scenarios {
  with_book(book_with_second_chargebacks, () => {
    report = """
      Awaiting settlement: 4
        T1   2027-01-19  125.50  northbank  R1
        T10  2027-01-20   50.00  northbank  R10
        T2   2027-01-20   40.00  northbank  R2
        T4   2027-01-21   20.00  northbank  R4
      Awaiting a ruling: 2
        T3  2027-01-14  30.00  northbank  R3
        T2  2027-01-15  45.00  rheinpay   X2
      Book: 5 cases, 5 open, 310.50 in dispute

      """
    expect run_command("due book") == CommandResult { stdout: report }
    expect read_file("book/book.json") == book_with_second_chargebacks.utf8()
  })
}

test "due gives its headings even if nothing is due" with scenarios {
  with_book(empty_book, () => {
    report =
      "Awaiting settlement: 0\nAwaiting a ruling: 0\nBook: 0 cases, 0 open, 0.00 in dispute\n"
    expect run_command("due book") == CommandResult { stdout: report }
  })
}
