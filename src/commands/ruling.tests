// Tests of `ruling`.
import io
import server/scenarios { CommandResult, run_command, write_file }
import /src/main {
  bad_date, book_with_second_chargebacks, expect_refused, header, late_records, with_book,
}

test "rulings decide second chargebacks, and show gives all that happened" with scenarios {
  with_book(book_with_second_chargebacks, () => {
    write_file("northbank-2", header + late_records)
    expect run_command("settle book 2027-01-20").exit_code == 0
    expect run_command("merge book northbank-2").exit_code == 0

    won = """
      Ruled won: 2
        T3  2027-01-14  30.00  northbank  R3
        T2  2027-01-15  45.00  rheinpay   X2
      Book: 5 cases, 2 open, 35.00 in dispute, 265.00 won

      """
    expect run_command("ruling book 2027-01-21 won T2 T3 T2") == CommandResult { stdout: won }
    expect_refused(
      "ruling book 2027-01-21 lost T3 T1",
      "T1: its second chargeback is dated after the ruling",
    )

    lost = """
      Ruled lost: 2
        T2  2027-01-15  45.00  rheinpay   X2  overturned
        T1  2027-01-22  20.00  northbank  R1
      Book: 5 cases, 1 open, 15.00 in dispute, 220.00 won

      """
    expect run_command("ruling book 2027-01-22 lost T1 T2") == CommandResult { stdout: lost }
    expect run_command("ruling book 2027-01-29 lost T1") == CommandResult {
      stdout: "Ruled lost: 0\nBook: 5 cases, 1 open, 15.00 in dispute, 220.00 won\n",
    }

    shown = """
      T1: closed, deadline 2027-01-19, 100.00 won
        chargeback         2027-01-04  125.50  northbank  R1
        representment      2027-01-19   25.50  northbank  R1
        second chargeback  2027-01-22   20.00  northbank  R1
        won                2027-01-20  125.50
        taken back         2027-01-19   25.50
        ruled lost         2027-01-22   20.00
      T2: closed, deadline 2027-01-20, 40.00 won
        chargeback         2027-01-05  100.00  northbank  R2
        representment      2027-01-11   60.00  northbank  R2
        second chargeback  2027-01-15   45.00  rheinpay   X2
        won                2027-01-20   40.00
        ruled won          2027-01-21   45.00
        ruled lost         2027-01-22   45.00
      T3: closed, deadline 2027-01-20, 30.00 won
        chargeback         2027-01-05  30.00  northbank  R3
        representment      2027-01-08  30.00  northbank  R3
        second chargeback  2027-01-14  30.00  northbank  R3
        ruled won          2027-01-21  30.00
      T10: closed, deadline 2027-01-20, 50.00 won
        chargeback     2027-01-05  50.00  northbank  R10
        representment  2027-01-21  50.00  northbank  R10  voided
        representment  2027-01-22  50.00  northbank  R11  voided
        won            2027-01-20  50.00
      T4: 15.00 in dispute, deadline 2027-01-21
        chargeback     2027-01-06  20.00  northbank  R4
        representment  2027-01-21   5.00  northbank  R4
      Book: 5 cases, 1 open, 15.00 in dispute, 220.00 won

      """
    expect run_command("show book") == CommandResult { stdout: shown }
  })
}

test "running an old ruling again doesn't overturn a newer one" with scenarios {
  with_book(book_with_second_chargebacks, () => {
    expect run_command("ruling book 2027-01-20 won T3").exit_code == 0
    expect run_command("ruling book 2027-02-01 lost T3").exit_code == 0
    message = "T3: the ruling that stands is the opposite, and is dated 2027-02-01"
    expect_refused("ruling book 2027-01-20 won T3", message)
    expect_refused("ruling book {each("2027-01-15", "2027-01-31")} won T2 T3", message)

    // The same result is passed over, and a slip can be put right on its own day.
    expect run_command("ruling book 2027-01-25 lost T3").stdout.starts_with("Ruled lost: 0\n")
    expect run_command("ruling book 2027-02-01 won T3").stdout.contains("R3  overturned\n")
  })
}

test "a book whose rulings are out of order opens, and the last one entered stands" with scenarios {
  with_book(book_with_second_chargebacks, () => {
    for ruling in ["2027-01-20 won", "2027-02-01 lost", "2027-02-02 won"] {
      expect run_command("ruling book {ruling} T3").exit_code == 0
    }

    write_file("book/book.json", io.read("book/book.json").replace("2027-02-02", "2027-01-20"))
    expect run_command("show book T3").stdout
      .starts_with("T3: closed, deadline 2027-01-20, 30.00 won\n")
    expect_refused(
      "ruling book 2027-01-19 lost T3",
      "T3: the ruling that stands is the opposite, and is dated 2027-01-20",
    )
    expect run_command("ruling book 2027-01-25 lost T3").stdout.contains("R3  overturned\n")
  })
}

test "a ruling names a transaction that has no second chargeback, and changes nothing"
    with scenarios {
  with_book(book_with_second_chargebacks, () => {
    ruling = "ruling book 2027-01-21 won T2"
    expect_refused("{ruling} T1", "T1: it has no second chargeback")
    expect_refused("{ruling} T9", "T9: it has no second chargeback")
    expect_refused("{ruling} Té", "Té: there's no such case")
  })
}

test "a ruling needs a date" with scenarios {
  with_book(book_with_second_chargebacks, () => expect_refused("ruling book {bad_date()} won T2"))
}

test "a ruling needs a result and a transaction" with scenarios {
  with_book(
    book_with_second_chargebacks,
    () => expect_refused("ruling book 2027-01-21 {each("won", "T2", "drawn T2")}"),
  )
}
