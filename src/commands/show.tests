// Tests of `show`.
import server/scenarios { CommandResult, run_command, write_file }
import /src/main { expect_refused, header, with_tool }

test "show gives each case's whole history" with scenarios {
  with_tool(() => {
    expect_refused("show book", "there's no book.json in that folder")
    write_file("northbank-3", header + "T1,R2,REP,5.00,2027-01-21\n")
    write_file("PAC3", "205T2        R2        20270105000000006000\nTRL1\n")
    expect run_command("merge book northbank-1 northbank-3 PAC1 PAC2").exit_code == 0
    expect run_command("merge book northbank-2 PAC3").exit_code == 0

    first = """
      T1: 100.00 in dispute, deadline 2027-01-19
        chargeback         2027-01-04  125.50  northbank  R1
        representment      2027-01-19  125.50  northbank  R1
        second chargeback  2027-01-20  100.00  northbank  R1
        representment      2027-01-21    5.00  northbank  R2  voided

      """
    second = """
      T2: closed, deadline 2027-01-19
        chargeback     2027-01-04  60.00  pacific  R1
        representment  2027-01-05  60.00  pacific  R2
        representment  2027-01-20  60.00  pacific  R1  voided

      """
    expect run_command("show book")
      == CommandResult { stdout: "{first}{second}Book: 2 cases, 1 open, 100.00 in dispute\n" }
    expect run_command("show book T9 T2") == CommandResult {
      exit_code: 1,
      stdout: second,
      stderr: "chargebacks: there's no case for T9\n",
    }
  })
}

test "once all that was won is taken back, no line says won but the history's" with scenarios {
  with_tool(() => {
    write_file("northbank-3", header + "T1,R2,REP,5.00,2027-01-20\n")
    write_file("northbank-4", header + "T1,R1,REP,125.50,2027-01-19\n")
    for command in [
      "merge book northbank-1 northbank-3",
      "settle book 2027-01-20",
      "merge book northbank-4",
    ] {
      expect run_command(command).exit_code == 0
    }

    shown = """
      T1: closed, deadline 2027-01-19
        chargeback     2027-01-04  125.50  northbank  R1
        representment  2027-01-19  125.50  northbank  R1
        representment  2027-01-20    5.00  northbank  R2  voided
        won            2027-01-20  125.50
        taken back     2027-01-19  125.50
      Book: 1 case, 0 open, 0.00 in dispute

      """
    expect run_command("show book") == CommandResult { stdout: shown }
  })
}
