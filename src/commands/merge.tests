// Tests of `merge`: what it makes of a day's records, and when it stops.
import io
import server/scenarios { CommandResult, run_command, start_command, write_file }
import /src/helpers { example_settings }
import /src/main { expect_refused, header, with_tool }

test "each day's files build on the saved book" with scenarios {
  with_tool(() => {
    expect run_command("merge book northbank-1 PAC1").exit_code == 0
    report = """
      New cases: 0
      New cycles: 2
        T1  representment      2027-01-19  125.50  northbank  R1  northbank-2:2
        T1  second chargeback  2027-01-20  100.00  northbank  R1  northbank-2:3
      Duplicates: 1
        T2  chargeback  2027-01-04  60.00  pacific  R1  PAC1:1
      Voided: 1
        T2  representment  2027-01-20  60.00  pacific  R1  PAC2:1  the deadline was 2027-01-19
      Rejected: 0
      Unreadable lines: 0
      Book: 2 cases, 2 open, 160.00 in dispute

      """
    expect run_command("merge book northbank-2 PAC1 PAC2") == CommandResult { stdout: report }
  })
}

test "a rejected or unreadable line exits with 1, and the rest is saved" with scenarios {
  with_tool(() => {
    write_file("PAC3", "nonsense\nTRL1\n")
    expect run_command("merge book northbank-1 {each("PAC2", "PAC3")}").exit_code == 1
    expect run_command("merge book northbank-1").stdout.contains("Duplicates: 1")
  })
}

test "a file that can't be read stops the whole run" with scenarios {
  with_tool(() => {
    write_file("northbank-3", "txn_id,arn\n")
    expect_refused("merge book PAC1 PAC9", `"PAC9": no such file or folder`)
    expect_refused("merge book PAC1 other", "other: no acquirer's file_prefix matches its name")
    expect_refused(
      "merge book PAC1 northbank-3",
      "northbank-3: the header is wrong: it has no column named type",
    )
  })
}

test "a mistyped folder doesn't start a new book" with scenarios {
  with_tool(() => {
    expect_refused("merge boko PAC1", `"boko/settings.json": no such file or folder`)
  })
}

test "a mistake in the settings is reported without waiting for the lock" with scenarios {
  with_tool(() => {
    write_file("book/settings.json", "nonsense")
    _lock = io.lock("book/")
    expect start_command("merge book PAC1").wait_for_exit(1m) == 2
  })
}

// The example's list of holidays runs out before 2027-02-15, which is one.
test "an answer in time isn't voided once the holidays run out" with scenarios {
  with_tool(() => {
    write_file("northbank-3", header + "T3,R3,CB1,20.00,2027-02-01\nT3,R3,REP,20.00,2027-02-16\n")
    run = run_command("merge book northbank-3")
    expect run.stdout.contains("Voided: 0\n") and run.exit_code == 1
    expect run.stdout.contains("northbank-3:2  its deadline is after holidays_through\n")
  })
}

test "once the holidays are extended, a file can be merged again" with scenarios {
  with_tool(() => {
    write_file(
      "northbank-1",
      header
        + "T1,R1,CB1,10.00,2027-01-29\nT2,R2,CB1,20.00,2027-02-01\nT3,R3,CB1,30.00,2072-01-04\n",
    )
    reason = "its deadline is after holidays_through"
    first = """
      New cases: 1
        T1  chargeback  2027-01-29  10.00  northbank  R1  northbank-1:2
      New cycles: 0
      Duplicates: 0
      Voided: 0
      Rejected: 2
        T2  chargeback  2027-02-01  20.00  northbank  R2  northbank-1:3  {reason}
        T3  chargeback  2072-01-04  30.00  northbank  R3  northbank-1:4  {reason}
      Unreadable lines: 0
      Book: 1 case, 1 open, 10.00 in dispute

      """
    expect run_command("merge book northbank-1") == CommandResult { exit_code: 1, stdout: first }

    extended = example_settings
      .replace("2027-02-12", "2027-12-31")
      .replace(`"2027-01-18"`, `"2027-01-18", "2027-02-15"`)
    write_file("book/settings.json", extended)
    write_file("northbank-2", header + "T2,R2,REP,20.00,2027-02-16\nT3,R3,CB1,30.00,2027-01-04\n")
    second = """
      New cases: 2
        T3  chargeback  2027-01-04  30.00  northbank  R3  northbank-2:3
        T2  chargeback  2027-02-01  20.00  northbank  R2  northbank-1:3
      New cycles: 1
        T2  representment  2027-02-16  20.00  northbank  R2  northbank-2:2
      Duplicates: 2
        T1  chargeback  2027-01-29  10.00  northbank  R1  northbank-1:2
        T3  chargeback  2072-01-04  30.00  northbank  R3  northbank-1:4
      Voided: 0
      Rejected: 0
      Unreadable lines: 0
      Book: 3 cases, 2 open, 40.00 in dispute

      """
    expect run_command("merge book northbank-1 northbank-2") == CommandResult { stdout: second }
  })
}

// The example's list of holidays begins after Christmas Day of 2026.
test "an answer in time isn't voided or won if its chargeback is from before the holidays"
    with scenarios {
  (charged_back, answered) = each(("2026-12-21", "2027-01-06"), ("2026-01-04", "2027-01-08"))
  with_tool(() => {
    write_file(
      "northbank-3",
      header + "T3,R3,CB1,20.00,{charged_back}\nT3,R3,REP,20.00,{answered}\n",
    )
    run = run_command("merge book northbank-3")
    expect run.stdout.contains("Voided: 0\n") and run.exit_code == 1
    expect run.stdout.contains("northbank-3:2  it's dated before holidays_from\n")

    // The chargeback wasn't kept, so a corrected copy isn't a duplicate.
    write_file("northbank-4", header + "T3,R3,CB1,20.00,2027-01-04\nT3,R3,REP,20.00,{answered}\n")
    expect run_command("merge book northbank-4").exit_code == 0
    expect run_command("settle book {answered}").stdout
      == "Won: 0\nBook: 1 case, 0 open, 0.00 in dispute\n"
  })
}
