// Tests that take several commands, or all three layouts, through one book.
import server/scenarios { CommandResult, run_command, write_file }
import /src/helpers { example_settings }
import /src/main { expect_refused, with_tool }

test "three acquirers' files are merged, and their cases ruled on and shown" with scenarios {
  with_tool(() => {
    write_file(
      "rheinpay_1",
      """
        Datum;Stufe;Transaktion;Referenz;Betrag
        04.01.2027;1;T4;R1;100,00
        08.01.2027;2;T1;X1;30,00
        06.01.2027;2;T2;X2;50,01
        04.01.2027;2;T2;X3;50,00

        """,
    )
    write_file(
      "northbank-1",
      """
        txn_id,arn,type,amount,date
        T1,R1,CB1,100.00,2027-01-04
        T1,R1,REP,100.00,2027-01-08
        T2,R2,CB1,50.00,2027-01-05
        T3,R2,CB1,50.00,2027-01-06
        T2,R2,CB2,50.00,2027-01-07
        T9,R9,REP,9.00,2027-01-07
        T1,R1,CB2,30.00,2027-01-12

        """,
    )
    write_file("PAC1", "HDR20270122\n205T2        P2        20270122000000005000\nTRL1\n")
    merged = """
      New cases: 3
        T4  chargeback  2027-01-04  100.00  rheinpay   R1  rheinpay_1:2
        T1  chargeback  2027-01-04  100.00  northbank  R1  northbank-1:2
        T2  chargeback  2027-01-05   50.00  northbank  R2  northbank-1:4
      New cycles: 2
        T1  representment      2027-01-08  30.00  rheinpay   X1  rheinpay_1:3
        T1  second chargeback  2027-01-12  30.00  northbank  R1  northbank-1:8
      Duplicates: 1
        T3  chargeback  2027-01-06  50.00  northbank  R2  northbank-1:5  first sent for T2
      Voided: 1
        T2  representment  2027-01-22  50.00  pacific  P2  PAC1:2  the deadline was 2027-01-20
      Rejected: 5
        T2  representment      2027-01-04   50.00  rheinpay   X3  rheinpay_1:5   no chargeback came before it
        T2  representment      2027-01-06   50.01  rheinpay   X2  rheinpay_1:4   it's for more than the record that it answers
        T9  representment      2027-01-07    9.00  northbank  R9  northbank-1:7  no chargeback came before it
        T2  second chargeback  2027-01-07   50.00  northbank  R2  northbank-1:6  no valid representment came before it
        T1  representment      2027-01-08  100.00  northbank  R1  northbank-1:3  the case has already had this cycle
      Unreadable lines: 0
      Book: 3 cases, 3 open, 250.00 in dispute

      """
    expect run_command("merge book rheinpay_1 northbank-1 PAC1")
      == CommandResult { exit_code: 1, stdout: merged }

    write_file("book/settings.json", "nonsense\n")  // Only merge reads them.
    ruled = """
      Ruled won: 1
        T1  2027-01-12  30.00  northbank  R1
      Book: 3 cases, 3 open, 220.00 in dispute, 30.00 won

      """
    expect run_command("ruling book 2027-01-20 won T1") == CommandResult { stdout: ruled }

    // This date is before the second chargeback too.
    expect_refused(
      "ruling book 2027-01-11 lost T1",
      "T1: the ruling that stands is the opposite, and is dated 2027-01-20",
    )
    expect_refused(
      "extend book 2027-01-22 T4 T2",
      "T2: it has a voided representment that would then be in time",
    )

    shown = """
      T4: 100.00 in dispute, deadline 2027-01-19
        chargeback  2027-01-04  100.00  rheinpay  R1
      T1: 70.00 in dispute, deadline 2027-01-19, 30.00 won
        chargeback         2027-01-04  100.00  northbank  R1
        representment      2027-01-08   30.00  rheinpay   X1
        second chargeback  2027-01-12   30.00  northbank  R1
        ruled won          2027-01-20   30.00

      """
    expect run_command("show book T4 T3 T1") == CommandResult {
      exit_code: 1,
      stdout: shown,
      stderr: "chargebacks: there's no case for T3\n",
    }
  })
}

test "in each layout, a last row with no line ending is listed, unless that's allowed"
    with scenarios {
  settings = example_settings
    .replace(`"rheinpay_",`, `"rheinpay_", "omits_last_line_ending": true,`)
    .replace(`"trailer": {"prefix": "TRL", "count": {"from": 4, "to": 9}},`, "")
  with_tool(() => {
    write_file("book/settings.json", settings)
    write_file(
      "northbank-1",
      "txn_id,arn,type,amount,date,note\n"
        + "T1,R1,CB1,10.00,2027-01-04,\nT2,R2,CB1,20.00,2027-01-04,\"Harbor Books\n  \n\nSalem\"",
    )
    write_file(
      "rheinpay_1",
      "Datum;Stufe;Transaktion;Referenz;Betrag;Ort\n"
        + "04.01.2027;1;T3;R3;30,00;\"Am Markt\nKiel\"",
    )
    write_file(
      "PAC1",
      "450T4        R4        20270104000000004000\n"
        + "450T5        R5        20270104000000005000",
    )
    report = """
      New cases: 3
        T1  chargeback  2027-01-04  10.00  northbank  R1  northbank-1:2
        T3  chargeback  2027-01-04  30.00  rheinpay   R3  rheinpay_1:2
        T4  chargeback  2027-01-04  40.00  pacific    R4  PAC1:1
      New cycles: 0
      Duplicates: 0
      Voided: 0
      Rejected: 0
      Unreadable lines: 4
        northbank-1:3  it has no line ending, so the file may have been cut short
        northbank-1:4  it has no line ending, so the file may have been cut short
        northbank-1:6  it has no line ending, so the file may have been cut short
        PAC1:2         it has no line ending, so the file may have been cut short
      Book: 3 cases, 3 open, 80.00 in dispute

      """
    expect run_command("merge book northbank-1 rheinpay_1 PAC1")
      == CommandResult { exit_code: 1, stdout: report }
  })
}
