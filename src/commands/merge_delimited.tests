// Tests of `merge` on delimited files with quotes and notes.
import server/scenarios { CommandResult, read_file, run_command, write_file }
import /src/helpers { trusting_settings }
import /src/main { with_tool }

test "two stray quotes don't lose records without a word" with scenarios {
  with_tool(() => {
    write_file(
      "northbank-3",
      """
        txn_id,arn,type,amount,date,merchant
        T3,R3,CB1,30.00,2027-01-04,"Joes Diner
        T4,R4,CB1,40.00,2027-01-04,Corner Cafe
        T5,R5,CB1,50.00,2027-01-04,Subs 12"

        """,
    )
    report = """
      New cases: 0
      New cycles: 0
      Duplicates: 0
      Voided: 0
      Rejected: 0
      Unreadable lines: 3
        northbank-3:2  a quoted cell in lines 2 to 4 seems to have a record in it
        northbank-3:3  a quoted cell in lines 2 to 4 seems to have a record in it
        northbank-3:4  a quoted cell in lines 2 to 4 seems to have a record in it
      Book: 0 cases, 0 open, 0.00 in dispute

      """
    expect run_command("merge book northbank-3") == CommandResult { exit_code: 1, stdout: report }

    // Once the quotes are taken out, all three are merged.
    write_file("northbank-3", (read_file("northbank-3") else panic("it's there")).replace(`"`, ""))
    expect run_command("merge book northbank-3").stdout.ends_with("3 open, 120.00 in dispute\n")
  })
}

test "a record that's quoted in a note doesn't close a case" with scenarios {
  with_tool(() => {
    write_file(
      "northbank-3",
      """
        txn_id,arn,type,amount,date,note
        T3,R3,CB1,5.00,2027-01-04,"We plan to send
        T1,R1,REP,125.50,2027-01-05,Harbor Books
        next week"

        """,
    )
    run = run_command("merge book northbank-1 northbank-3")
    expect run.exit_code == 1 and run.stdout.contains("New cycles: 0")
    expect run_command("show book T1").stdout.starts_with("T1: 125.50 in dispute")
  })
}

test "a note doesn't close a case if its row has no line ending, either" with scenarios {
  with_tool(() => {
    write_file(
      "northbank-1",
      """
        txn_id,arn,type,amount,date,merchant
        T1,R1,CB1,100.00,2027-01-04,x
        T2,R2,CB1,5.00,2027-01-05,"Customer forwarded this:
        T1,R1,REP,100.00,2027-01-06,x
        please check"
        """,
    )
    report = """
      New cases: 1
        T1  chargeback  2027-01-04  100.00  northbank  R1  northbank-1:2
      New cycles: 0
      Duplicates: 0
      Voided: 0
      Rejected: 0
      Unreadable lines: 3
        northbank-1:3  it has no line ending, so the file may have been cut short
        northbank-1:4  it has no line ending, so the file may have been cut short
        northbank-1:5  it has no line ending, so the file may have been cut short
      Book: 1 case, 1 open, 100.00 in dispute

      """
    expect run_command("merge book northbank-1") == CommandResult { exit_code: 1, stdout: report }
  })
}

test "an address that's held back is read once its acquirer's quotes are trusted" with scenarios {
  with_tool(() => {
    write_file(
      "rheinpay_1",
      """
        Datum;Stufe;Transaktion;Referenz;Betrag;Anschrift;Kaufdatum;Kaufbetrag;Anzahl
        04.01.2027;1;T1;R1;980,00;"Hauptstr. 15
        10115 Berlin";20.12.2026;980,00;1

        """,
    )
    write_file(
      "northbank-1",
      """
        txn_id,arn,sale_date,sale_amount,address,type,amount,date
        T3,R3,2026-12-20,100.00,"Harbor Books, Inc., Unit 4, 12 Main St
        Salem",CB1,100.00,2027-01-04

        """,
    )
    held = run_command("merge book rheinpay_1 northbank-1")
    expect held.exit_code == 1 and held.stdout.contains("Unreadable lines: 4\n")

    write_file("book/settings.json", trusting_settings)
    trusted = run_command("merge book rheinpay_1 northbank-1")
    expect trusted.exit_code == 0 and trusted.stdout.ends_with("2 open, 1080.00 in dispute\n")
  })
}
