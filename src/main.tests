// These tests run the real main on a simulated machine.
import file_details
import sim
import server/scenarios {
  CommandResult, check_all_or_nothing, check_concurrent, read_file, run_command, start_command,
  write_file,
}
import ./helpers { example_settings, trusting_settings }
import ./model { Model, Name, Sample, Verdict }
import ./records { Record }

const header = "txn_id,arn,type,amount,date\n"

// The deadline for a chargeback on the 4th is the 19th.
fn with_tool(scene: fn()) {
  scenarios.run(main, autostart: false, files: [("book/settings.json", example_settings)], () => {
    write_file("northbank-1", header + "T1,R1,CB1,125.50,2027-01-04\n")
    write_file("northbank-2", header + "T1,R1,REP,125.50,2027-01-19\nT1,R1,CB2,100.00,2027-01-20\n")
    write_file("PAC1", "450T2        R1        20270104000000006000\nTRL1\n")
    write_file("PAC2", "205T2        R1        20270120000000006000\nTRL1\n")
    scene()
  })
}

// Five open cases, with nothing won. T2 and T3 have second chargebacks, and T10 a voided answer.
// It's in the oldest format, which has no events.
const book_with_second_chargebacks: [u8] = embed "../test/book_with_second_chargebacks.json"

// Seven cases, none of them extended. T5 is settled, and T2 is answered in part.
const book_with_settled_case: [u8] = embed "../test/book_with_settled_case.json"

const empty_book = `{"disputed_cents":"0","cases":{}}`

fn with_book(saved: [u8], scene: fn()) {
  with_tool(() => {
    write_file("book/book.json", saved)
    scene()
  })
}

// Expects exit code 2, no report, and the book as it was. Without `message`, any reason will do.
fn expect_refused(command: Str, message: Str? = none) {
  book = read_file("book/book.json")
  run = run_command(command)
  expect run.exit_code == 2 and run.stdout == ""
  if message is some(reason) { expect run.stderr == "chargebacks: {reason}\n" }
  expect read_file("book/book.json") == book
}

test "each day's files build on the saved book" with scenarios {
  with_tool(() => {
    expect run_command("merge book northbank-1 PAC1").exit_code == 0
    report = """
      New cases: 0
      New cycles: 2
        T1  representment      2027-01-19  125.50  northbank  R1  northbank-2:2
        T1  second chargeback  2027-01-20  100.00  northbank  R1  northbank-2:3
      Duplicates: 1
        T2  chargeback  2027-01-04  60.00  pacific  R1  PAC1:1
      Voided: 1
        T2  representment  2027-01-20  60.00  pacific  R1  PAC2:1  the deadline was 2027-01-19
      Rejected: 0
      Unreadable lines: 0
      Book: 2 cases, 2 open, 160.00 in dispute

      """
    expect run_command("merge book northbank-2 PAC1 PAC2") == CommandResult { stdout: report }
  })
}

test "show gives each case's whole history" with scenarios {
  with_tool(() => {
    expect_refused("show book", "there's no book.json in that folder")
    write_file("northbank-3", header + "T1,R2,REP,5.00,2027-01-21\n")
    write_file("PAC3", "205T2        R2        20270105000000006000\nTRL1\n")
    expect run_command("merge book northbank-1 northbank-3 PAC1 PAC2").exit_code == 0
    expect run_command("merge book northbank-2 PAC3").exit_code == 0

    first = """
      T1: 100.00 in dispute, deadline 2027-01-19
        chargeback         2027-01-04  125.50  northbank  R1
        representment      2027-01-19  125.50  northbank  R1
        second chargeback  2027-01-20  100.00  northbank  R1
        representment      2027-01-21    5.00  northbank  R2  voided

      """
    second = """
      T2: closed, deadline 2027-01-19
        chargeback     2027-01-04  60.00  pacific  R1
        representment  2027-01-05  60.00  pacific  R2
        representment  2027-01-20  60.00  pacific  R1  voided

      """
    expect run_command("show book")
      == CommandResult { stdout: "{first}{second}Book: 2 cases, 1 open, 100.00 in dispute\n" }
    expect run_command("show book T9 T2") == CommandResult {
      exit_code: 1,
      stdout: second,
      stderr: "chargebacks: there's no case for T9\n",
    }
  })
}

test "a rejected or unreadable line exits with 1, and the rest is saved" with scenarios {
  with_tool(() => {
    write_file("PAC3", "nonsense\nTRL1\n")
    expect run_command("merge book northbank-1 {each("PAC2", "PAC3")}").exit_code == 1
    expect run_command("merge book northbank-1").stdout.contains("Duplicates: 1")
  })
}

test "a missing line ending doesn't lose a record without a word" with scenarios {
  with_tool(() => {
    write_file(
      "PAC3",
      """
        450T3        R3        20270104000000006000450T4        R4        20270104000000007000
        450T5        R5        20270104000000008000
        TRL2

        """,
    )
    report = """
      New cases: 1
        T5  chargeback  2027-01-04  80.00  pacific  R5  PAC3:2
      New cycles: 0
      Duplicates: 0
      Voided: 0
      Rejected: 0
      Unreadable lines: 1
        PAC3:1  it has 86 bytes, and not 43
      Book: 1 case, 1 open, 80.00 in dispute

      """
    expect run_command("merge book PAC3") == CommandResult { exit_code: 1, stdout: report }

    // If the trailer counts both of them, the file has lost a line.
    write_file("PAC3", (read_file("PAC3") else panic("it's there")).replace("TRL2", "TRL3"))
    expect_refused("merge book PAC3", "PAC3: its trailer's count of records is 3, but it has 2")
  })
}

// Puts `setting` in place of pacific's line length.
fn set_line_length(setting: Str) {
  write_file("book/settings.json", example_settings.replace(`"line_length": 43,`, setting))
}

test "without a line length, an extra digit doesn't book a tenth of the amount" with scenarios {
  (setting, complaint) = each(("", "is needed"), (`"line_length": null,`, "is null"))
  with_tool(() => {
    set_line_length(setting)
    write_file("PAC3", "450T1        R1        202701040000000012550\nTRL1\n")
    field = `"acquirers[2].layout.line_length"`
    expect_refused("merge book PAC3", "settings.json: {field}: {complaint}")
  })
}

test "a line that's too short or too long is reported, even by a blank" with scenarios {
  with_tool(() => {
    set_line_length(`"line_length": 90,`)
    lines: List<Text> = [
      "HDR20270105",
      "450T1        R1        20270104000000012550450T2        R2        2027010400000000",
      "450T3        R3        20270104000000000900Corner Cafe".pad_end(90),
      "450T4        R4        20270104000000000700".pad_end(91),
      "450T5        R5        20270104000000000800",
    ]
    write_file("PAC3", "{lines.join("\n")}\nTRL4\n")
    report = """
      New cases: 1
        T3  chargeback  2027-01-04  9.00  pacific  R3  PAC3:3
      New cycles: 0
      Duplicates: 0
      Voided: 0
      Rejected: 0
      Unreadable lines: 3
        PAC3:2  it has 82 bytes, and not 90
        PAC3:4  it has 91 bytes, and not 90
        PAC3:5  it has 43 bytes, and not 90
      Book: 1 case, 1 open, 9.00 in dispute

      """
    expect run_command("merge book PAC3") == CommandResult { exit_code: 1, stdout: report }
  })
}

test "two stray quotes don't lose records without a word" with scenarios {
  with_tool(() => {
    write_file(
      "northbank-3",
      """
        txn_id,arn,type,amount,date,merchant
        T3,R3,CB1,30.00,2027-01-04,"Joes Diner
        T4,R4,CB1,40.00,2027-01-04,Corner Cafe
        T5,R5,CB1,50.00,2027-01-04,Subs 12"

        """,
    )
    report = """
      New cases: 0
      New cycles: 0
      Duplicates: 0
      Voided: 0
      Rejected: 0
      Unreadable lines: 3
        northbank-3:2  a quoted cell in lines 2 to 4 seems to have a record in it
        northbank-3:3  a quoted cell in lines 2 to 4 seems to have a record in it
        northbank-3:4  a quoted cell in lines 2 to 4 seems to have a record in it
      Book: 0 cases, 0 open, 0.00 in dispute

      """
    expect run_command("merge book northbank-3") == CommandResult { exit_code: 1, stdout: report }

    // Once the quotes are taken out, all three are merged.
    write_file("northbank-3", (read_file("northbank-3") else panic("it's there")).replace(`"`, ""))
    expect run_command("merge book northbank-3").stdout.ends_with("3 open, 120.00 in dispute\n")
  })
}

test "a record that's quoted in a note doesn't close a case" with scenarios {
  with_tool(() => {
    write_file(
      "northbank-3",
      """
        txn_id,arn,type,amount,date,note
        T3,R3,CB1,5.00,2027-01-04,"We plan to send
        T1,R1,REP,125.50,2027-01-05,Harbor Books
        next week"

        """,
    )
    run = run_command("merge book northbank-1 northbank-3")
    expect run.exit_code == 1 and run.stdout.contains("New cycles: 0")
    expect run_command("show book T1").stdout.starts_with("T1: 125.50 in dispute")
  })
}

test "a note doesn't close a case if its row has no line ending, either" with scenarios {
  with_tool(() => {
    write_file(
      "northbank-1",
      """
        txn_id,arn,type,amount,date,merchant
        T1,R1,CB1,100.00,2027-01-04,x
        T2,R2,CB1,5.00,2027-01-05,"Customer forwarded this:
        T1,R1,REP,100.00,2027-01-06,x
        please check"
        """,
    )
    report = """
      New cases: 1
        T1  chargeback  2027-01-04  100.00  northbank  R1  northbank-1:2
      New cycles: 0
      Duplicates: 0
      Voided: 0
      Rejected: 0
      Unreadable lines: 3
        northbank-1:3  it has no line ending, so the file may have been cut short
        northbank-1:4  it has no line ending, so the file may have been cut short
        northbank-1:5  it has no line ending, so the file may have been cut short
      Book: 1 case, 1 open, 100.00 in dispute

      """
    expect run_command("merge book northbank-1") == CommandResult { exit_code: 1, stdout: report }
  })
}

test "an address that's held back is read once its acquirer's quotes are trusted" with scenarios {
  with_tool(() => {
    write_file(
      "rheinpay_1",
      """
        Datum;Stufe;Transaktion;Referenz;Betrag;Anschrift;Kaufdatum;Kaufbetrag;Anzahl
        04.01.2027;1;T1;R1;980,00;"Hauptstr. 15
        10115 Berlin";20.12.2026;980,00;1

        """,
    )
    write_file(
      "northbank-1",
      """
        txn_id,arn,sale_date,sale_amount,address,type,amount,date
        T3,R3,2026-12-20,100.00,"Harbor Books, Inc., Unit 4, 12 Main St
        Salem",CB1,100.00,2027-01-04

        """,
    )
    held = run_command("merge book rheinpay_1 northbank-1")
    expect held.exit_code == 1 and held.stdout.contains("Unreadable lines: 4\n")

    write_file("book/settings.json", trusting_settings())
    trusted = run_command("merge book rheinpay_1 northbank-1")
    expect trusted.exit_code == 0 and trusted.stdout.ends_with("2 open, 1080.00 in dispute\n")
  })
}

test "a file that can't be read stops the whole run" with scenarios {
  with_tool(() => {
    write_file("northbank-3", "txn_id,arn\n")
    expect_refused("merge book PAC1 PAC9", `"PAC9": no such file or folder`)
    expect_refused("merge book PAC1 other", "other: no acquirer's file_prefix matches its name")
    expect_refused(
      "merge book PAC1 northbank-3",
      "northbank-3: the header is wrong: it has no column named type",
    )
  })
}

test "a file that's cut short stops the whole run" with scenarios {
  (trailer, complaint) = each(
    ("", "it doesn't end with a trailer, so it may have been cut short"),
    ("TRL3\n", "its trailer's count of records is 3, but it has 1"),
  )
  with_tool(() => {
    write_file("PAC3", "HDR20270107\n450T4        R4        20270107000000000700\n{trailer}")
    expect_refused("merge book northbank-1 PAC3", "PAC3: {complaint}")
  })
}

test "whole files are merged, and an extra digit costs only its own line" with scenarios {
  with_tool(() => {
    lines: List<Text> = [
      "HDR20270105",
      "450T1        R1        20270104000000012550",
      "",
      "450T2        R2        20270104000000000600",
      "TRL000002000000013150",
    ]
    write_file("PAC1", "{lines.join("\r\n")}\r\n\r\n")
    write_file("PAC2", "HDR20270106\nTRL0\n")
    whole = run_command("merge book PAC1 PAC2")
    expect whole.exit_code == 0 and whole.stdout.ends_with("2 open, 131.50 in dispute\n")

    write_file(
      "PAC5",
      """
        HDR20270107
        450T4        R4        20270107000000000700
        450T5        R5        202701070000000012550
        TRL2

        """,
    )
    report = """
      New cases: 1
        T4  chargeback  2027-01-07  7.00  pacific  R4  PAC5:2
      New cycles: 0
      Duplicates: 0
      Voided: 0
      Rejected: 0
      Unreadable lines: 1
        PAC5:3  it has 44 bytes, and not 43
      Book: 3 cases, 3 open, 138.50 in dispute

      """
    expect run_command("merge book PAC5") == CommandResult { exit_code: 1, stdout: report }
  })
}

type Fate = arrives | is_garbled | is_blanked | is_lost

test "a file is merged exactly when its trailer and a line for each record have arrived" (
  fates: List<Fate>,
  cut_at: u16?,
) with scenarios {
  ending = each("\n", "\r\n")
  var file = "HDR20270105{ending}"
  for at, fate in fates {
    line = "450{"P{at}".pad_end(10)}{"R{at}".pad_end(10)}20270104000000000100"
    file.add(match fate {
      :arrives => "{line}{ending}"
      :is_garbled => "?{line[1..]}{ending}"
      :is_blanked => "{ending}"
      :is_lost => ""
    })
  }

  file.add("TRL{fates.size}{ending}")
  if cut_at is some(at) { file.truncate(Int(at) % file.size) }

  with_tool(() => {
    expect run_command("merge book northbank-1").exit_code == 0
    write_file("PAC3", file)
    command = "merge book northbank-2 PAC3"
    if cut_at is none and fates.all(fate => fate is :arrives | :is_garbled) {
      run = run_command(command)
      expect run.exit_code == if fates.has(:is_garbled) { 1 } else { 0 }
      expect run.stdout.starts_with("New cases: {fates.count(fate => fate is :arrives)}\n")
    } else {
      expect_refused(command)
    }
  })
}

// The example's list of holidays runs out before 2027-02-15, which is one.
test "an answer in time isn't voided once the holidays run out" with scenarios {
  with_tool(() => {
    write_file("northbank-3", header + "T3,R3,CB1,20.00,2027-02-01\nT3,R3,REP,20.00,2027-02-16\n")
    run = run_command("merge book northbank-3")
    expect run.stdout.contains("Voided: 0\n") and run.exit_code == 1
    expect run.stdout.contains("northbank-3:2  its deadline is after holidays_through\n")
  })
}

test "once the holidays are extended, a file can be merged again" with scenarios {
  with_tool(() => {
    write_file(
      "northbank-1",
      header
        + "T1,R1,CB1,10.00,2027-01-29\nT2,R2,CB1,20.00,2027-02-01\nT3,R3,CB1,30.00,2072-01-04\n",
    )
    reason = "its deadline is after holidays_through"
    first = """
      New cases: 1
        T1  chargeback  2027-01-29  10.00  northbank  R1  northbank-1:2
      New cycles: 0
      Duplicates: 0
      Voided: 0
      Rejected: 2
        T2  chargeback  2027-02-01  20.00  northbank  R2  northbank-1:3  {reason}
        T3  chargeback  2072-01-04  30.00  northbank  R3  northbank-1:4  {reason}
      Unreadable lines: 0
      Book: 1 case, 1 open, 10.00 in dispute

      """
    expect run_command("merge book northbank-1") == CommandResult { exit_code: 1, stdout: first }

    extended = example_settings
      .replace("2027-02-12", "2027-12-31")
      .replace(`"2027-01-18"`, `"2027-01-18", "2027-02-15"`)
    write_file("book/settings.json", extended)
    write_file("northbank-2", header + "T2,R2,REP,20.00,2027-02-16\nT3,R3,CB1,30.00,2027-01-04\n")
    second = """
      New cases: 2
        T3  chargeback  2027-01-04  30.00  northbank  R3  northbank-2:3
        T2  chargeback  2027-02-01  20.00  northbank  R2  northbank-1:3
      New cycles: 1
        T2  representment  2027-02-16  20.00  northbank  R2  northbank-2:2
      Duplicates: 2
        T1  chargeback  2027-01-29  10.00  northbank  R1  northbank-1:2
        T3  chargeback  2072-01-04  30.00  northbank  R3  northbank-1:4
      Voided: 0
      Rejected: 0
      Unreadable lines: 0
      Book: 3 cases, 2 open, 40.00 in dispute

      """
    expect run_command("merge book northbank-1 northbank-2") == CommandResult { stdout: second }
  })
}

// The example's list of holidays begins after Christmas Day of 2026.
test "an answer in time isn't voided or won if its chargeback is from before the holidays"
    with scenarios {
  (charged_back, answered) = each(("2026-12-21", "2027-01-06"), ("2026-01-04", "2027-01-08"))
  with_tool(() => {
    write_file(
      "northbank-3",
      header + "T3,R3,CB1,20.00,{charged_back}\nT3,R3,REP,20.00,{answered}\n",
    )
    run = run_command("merge book northbank-3")
    expect run.stdout.contains("Voided: 0\n") and run.exit_code == 1
    expect run.stdout.contains("northbank-3:2  it's dated before holidays_from\n")

    // The chargeback wasn't kept, so a corrected copy isn't a duplicate.
    write_file("northbank-4", header + "T3,R3,CB1,20.00,2027-01-04\nT3,R3,REP,20.00,{answered}\n")
    expect run_command("merge book northbank-4").exit_code == 0
    expect run_command("settle book {answered}").stdout
      == "Won: 0\nBook: 1 case, 0 open, 0.00 in dispute\n"
  })
}

test "a mistyped folder doesn't start a new book" with scenarios {
  with_tool(() => {
    expect_refused("merge boko PAC1", `"boko/settings.json": no such file or folder`)
  })
}

test "a damaged book is left alone" with scenarios {
  with_book(`{"disputed_cents":"5","cases":{}}`, () => {
    expect_refused(
      "merge book PAC1",
      "book.json is damaged: the total isn't the sum of the open cases",
    )
  })
}

test "a mistake in the settings is reported without waiting for the lock" with scenarios {
  with_tool(() => {
    write_file("book/settings.json", "nonsense")
    _lock = io.lock("book/")
    expect start_command("merge book PAC1").wait_for_exit(1m) == 2
  })
}

test "if the save fails, the message says what to run again" with scenarios {
  (command, retry) = each(
    ("merge book northbank-2", "merge these files again"),
    ("settle book 2027-01-20", "run this command again"),
  )
  with_book(book_with_second_chargebacks, () => {
    scenarios.main_host().edit_disk(disk => disk.free_bytes = 0)
    run = run_command(command)
    expect run.exit_code == 2
    expect run.stderr.starts_with("chargebacks: the book may not be saved, so {retry}: ")
  })
}

test "due lists both parts of each case, and changes nothing" with scenarios {
  with_book(book_with_second_chargebacks, () => {
    report = """
      Awaiting settlement: 4
        T1   2027-01-19  125.50  northbank  R1
        T10  2027-01-20   50.00  northbank  R10
        T2   2027-01-20   40.00  northbank  R2
        T4   2027-01-21   20.00  northbank  R4
      Awaiting a ruling: 2
        T3  2027-01-14  30.00  northbank  R3
        T2  2027-01-15  45.00  rheinpay   X2
      Book: 5 cases, 5 open, 310.50 in dispute

      """
    expect run_command("due book") == CommandResult { stdout: report }
    expect read_file("book/book.json") == book_with_second_chargebacks.utf8()
  })
}

test "due gives its headings even if nothing is due" with scenarios {
  with_book(empty_book, () => {
    report =
      "Awaiting settlement: 0\nAwaiting a ruling: 0\nBook: 0 cases, 0 open, 0.00 in dispute\n"
    expect run_command("due book") == CommandResult { stdout: report }
  })
}

test "settle wins what's past its deadline, once" with scenarios {
  with_book(book_with_second_chargebacks, () => {
    expect run_command("settle book 2027-01-18")
      == CommandResult { stdout: "Won: 0\nBook: 5 cases, 5 open, 310.50 in dispute\n" }

    totals = "Book: 5 cases, 3 open, 95.00 in dispute, 215.50 won\n"
    won = """
      Won: 3
        T1   2027-01-19  125.50  northbank  R1
        T10  2027-01-20   50.00  northbank  R10
        T2   2027-01-20   40.00  northbank  R2

      """
    expect run_command("settle book 2027-01-20") == CommandResult { stdout: won + totals }
    expect run_command("settle book 2027-01-20") == CommandResult { stdout: "Won: 0\n{totals}" }

    due = """
      Awaiting settlement: 1
        T4  2027-01-21  20.00  northbank  R4
      Awaiting a ruling: 2
        T3  2027-01-14  30.00  northbank  R3
        T2  2027-01-15  45.00  rheinpay   X2

      """
    expect run_command("due book") == CommandResult { stdout: due + totals }
  })
}

test "settle refuses a date that's after every record" with scenarios {
  with_book(book_with_second_chargebacks, () => {
    expect_refused(
      "settle book 2027-01-22",
      "the files for 2027-01-22 can't be in: the book's latest record is dated 2027-01-21",
    )

    write_file("book/book.json", empty_book)
    expect_refused(
      "settle book 2027-01-22",
      "the files for 2027-01-22 can't be in: the book has no records",
    )
  })
}

test "a bad argument changes nothing" with scenarios {
  date = each("", "2027-1-20", "20270120", "2026-02-29", "2027-01-20T00:00:00Z", "2027-01-20 T1")
  with_book(book_with_second_chargebacks, () => {
    expect_refused("settle book {date}")
    expect_refused("ruling book {date} won T2")
  })
}

test "a ruling needs a result and a transaction" with scenarios {
  with_book(
    book_with_second_chargebacks,
    () => expect_refused("ruling book 2027-01-21 {each("won", "T2", "drawn T2")}"),
  )
}

const late_records = """
  T1,R1,REP,25.50,2027-01-19
  T1,R1,CB2,20.00,2027-01-22
  T1,R1,CB1,125.50,2027-01-04
  T10,R11,REP,50.00,2027-01-22
  T4,R4,REP,5.00,2027-01-21

  """

test "records that come after settling are decided as before" with scenarios {
  with_book(book_with_second_chargebacks, () => {
    expect run_command("settle book 2027-01-20").exit_code == 0
    write_file("northbank-2", header + late_records)
    taken_back = "taken back from what was won"
    report = """
      New cases: 0
      New cycles: 3
        T1  representment      2027-01-19  25.50  northbank  R1  northbank-2:2  {taken_back}
        T4  representment      2027-01-21   5.00  northbank  R4  northbank-2:6
        T1  second chargeback  2027-01-22  20.00  northbank  R1  northbank-2:3
      Duplicates: 1
        T1  chargeback  2027-01-04  125.50  northbank  R1  northbank-2:4
      Voided: 1
        T10  representment  2027-01-22  50.00  northbank  R11  northbank-2:5  the deadline was 2027-01-20
      Rejected: 0
      Unreadable lines: 0
      Book: 5 cases, 4 open, 110.00 in dispute, 190.00 won

      """
    expect run_command("merge book northbank-2") == CommandResult { stdout: report }
    expect run_command("show book T1").stdout
      .starts_with("T1: 20.00 in dispute, deadline 2027-01-19, 100.00 won\n")
  })
}

test "rulings decide second chargebacks, and show gives all that happened" with scenarios {
  with_book(book_with_second_chargebacks, () => {
    write_file("northbank-2", header + late_records)
    expect run_command("settle book 2027-01-20").exit_code == 0
    expect run_command("merge book northbank-2").exit_code == 0

    won = """
      Ruled won: 2
        T3  2027-01-14  30.00  northbank  R3
        T2  2027-01-15  45.00  rheinpay   X2
      Book: 5 cases, 2 open, 35.00 in dispute, 265.00 won

      """
    expect run_command("ruling book 2027-01-21 won T2 T3 T2") == CommandResult { stdout: won }
    expect_refused(
      "ruling book 2027-01-21 lost T3 T1",
      "T1: its second chargeback is dated after the ruling",
    )

    lost = """
      Ruled lost: 2
        T2  2027-01-15  45.00  rheinpay   X2  overturned
        T1  2027-01-22  20.00  northbank  R1
      Book: 5 cases, 1 open, 15.00 in dispute, 220.00 won

      """
    expect run_command("ruling book 2027-01-22 lost T1 T2") == CommandResult { stdout: lost }
    expect run_command("ruling book 2027-01-29 lost T1") == CommandResult {
      stdout: "Ruled lost: 0\nBook: 5 cases, 1 open, 15.00 in dispute, 220.00 won\n",
    }

    shown = """
      T1: closed, deadline 2027-01-19, 100.00 won
        chargeback         2027-01-04  125.50  northbank  R1
        representment      2027-01-19   25.50  northbank  R1
        second chargeback  2027-01-22   20.00  northbank  R1
        won                2027-01-20  125.50
        taken back         2027-01-19   25.50
        ruled lost         2027-01-22   20.00
      T2: closed, deadline 2027-01-20, 40.00 won
        chargeback         2027-01-05  100.00  northbank  R2
        representment      2027-01-11   60.00  northbank  R2
        second chargeback  2027-01-15   45.00  rheinpay   X2
        won                2027-01-20   40.00
        ruled won          2027-01-21   45.00
        ruled lost         2027-01-22   45.00
      T3: closed, deadline 2027-01-20, 30.00 won
        chargeback         2027-01-05  30.00  northbank  R3
        representment      2027-01-08  30.00  northbank  R3
        second chargeback  2027-01-14  30.00  northbank  R3
        ruled won          2027-01-21  30.00
      T10: closed, deadline 2027-01-20, 50.00 won
        chargeback     2027-01-05  50.00  northbank  R10
        representment  2027-01-21  50.00  northbank  R10  voided
        representment  2027-01-22  50.00  northbank  R11  voided
        won            2027-01-20  50.00
      T4: 15.00 in dispute, deadline 2027-01-21
        chargeback     2027-01-06  20.00  northbank  R4
        representment  2027-01-21   5.00  northbank  R4
      Book: 5 cases, 1 open, 15.00 in dispute, 220.00 won

      """
    expect run_command("show book") == CommandResult { stdout: shown }
  })
}

test "running an old ruling again doesn't overturn a newer one" with scenarios {
  with_book(book_with_second_chargebacks, () => {
    expect run_command("ruling book 2027-01-20 won T3").exit_code == 0
    expect run_command("ruling book 2027-02-01 lost T3").exit_code == 0
    message = "T3: the ruling that stands is the opposite, and is dated 2027-02-01"
    expect_refused("ruling book 2027-01-20 won T3", message)
    expect_refused("ruling book {each("2027-01-15", "2027-01-31")} won T2 T3", message)

    // The same result is passed over, and a slip can be put right on its own day.
    expect run_command("ruling book 2027-01-25 lost T3").stdout.starts_with("Ruled lost: 0\n")
    expect run_command("ruling book 2027-02-01 won T3").stdout.contains("R3  overturned\n")
  })
}

test "a book whose rulings are out of order opens, and the last one entered stands" with scenarios {
  with_book(book_with_second_chargebacks, () => {
    for ruling in ["2027-01-20 won", "2027-02-01 lost", "2027-02-02 won"] {
      expect run_command("ruling book {ruling} T3").exit_code == 0
    }

    write_file("book/book.json", io.read("book/book.json").replace("2027-02-02", "2027-01-20"))
    expect run_command("show book T3").stdout
      .starts_with("T3: closed, deadline 2027-01-20, 30.00 won\n")
    expect_refused(
      "ruling book 2027-01-19 lost T3",
      "T3: the ruling that stands is the opposite, and is dated 2027-01-20",
    )
    expect run_command("ruling book 2027-01-25 lost T3").stdout.contains("R3  overturned\n")
  })
}

test "a ruling names a transaction that has no second chargeback, and changes nothing"
    with scenarios {
  with_book(book_with_second_chargebacks, () => {
    ruling = "ruling book 2027-01-21 won T2"
    expect_refused("{ruling} T1", "T1: it has no second chargeback")
    expect_refused("{ruling} T9", "T9: it has no second chargeback")
    expect_refused("{ruling} Té", "Té: there's no such case")
  })
}

test "once all that was won is taken back, no line says won but the history's" with scenarios {
  with_tool(() => {
    write_file("northbank-3", header + "T1,R2,REP,5.00,2027-01-20\n")
    write_file("northbank-4", header + "T1,R1,REP,125.50,2027-01-19\n")
    for command in [
      "merge book northbank-1 northbank-3",
      "settle book 2027-01-20",
      "merge book northbank-4",
    ] {
      expect run_command(command).exit_code == 0
    }

    shown = """
      T1: closed, deadline 2027-01-19
        chargeback     2027-01-04  125.50  northbank  R1
        representment  2027-01-19  125.50  northbank  R1
        representment  2027-01-20    5.00  northbank  R2  voided
        won            2027-01-20  125.50
        taken back     2027-01-19  125.50
      Book: 1 case, 0 open, 0.00 in dispute

      """
    expect run_command("show book") == CommandResult { stdout: shown }
  })
}

const answers_around_extension = """
  T1,R1,REP,25.50,2027-01-23
  T7,R7,REP,980.00,2027-01-25
  T4,R4,REP,20.00,2027-01-22
  T10,R10,REP,50.00,2027-01-21

  """

test "merge, settle, due and show go by an extended deadline" with scenarios {
  with_book(book_with_settled_case, () => {
    extended = """
      Extended: 4
        T1   2027-01-23  125.50  northbank  R1   was 2027-01-19
        T10  2027-01-23   50.00  northbank  R10  was 2027-01-20
        T2   2027-01-23  100.00  northbank  R2   was 2027-01-20
        T7   2027-01-23  980.00  northbank  R7   was 2027-01-19
      Book: 7 cases, 6 open, 1245.50 in dispute, 10.00 won

      """
    expect run_command("extend book 2027-01-23 T7 T2 T1 T10 T1")
      == CommandResult { stdout: extended }
    expect_refused("extend book 2027-01-27 T4 T9", "T9: there's no such case")
    expect_refused(
      "extend book 2027-01-20 T1 T4",
      "T4: that's before the deadline that it opened with",
    )

    put_right = """
      Extended: 1
        T10  2027-01-20  50.00  northbank  R10  was 2027-01-23
      Book: 7 cases, 6 open, 1245.50 in dispute, 10.00 won

      """
    expect run_command("extend book 2027-01-20 T3 T10") == CommandResult { stdout: put_right }

    write_file("northbank-2", header + answers_around_extension)
    merged = """
      New cases: 0
      New cycles: 1
        T1  representment  2027-01-23  25.50  northbank  R1  northbank-2:2
      Duplicates: 0
      Voided: 3
        T10  representment  2027-01-21   50.00  northbank  R10  northbank-2:5  the deadline was 2027-01-20
        T4   representment  2027-01-22   20.00  northbank  R4   northbank-2:4  the deadline was 2027-01-21
        T7   representment  2027-01-25  980.00  northbank  R7   northbank-2:3  the deadline was 2027-01-23
      Rejected: 0
      Unreadable lines: 0
      Book: 7 cases, 6 open, 1220.00 in dispute, 10.00 won

      """
    expect run_command("merge book northbank-2") == CommandResult { stdout: merged }

    won = """
      Won: 3
        T10  2027-01-20  50.00  northbank  R10
        T3   2027-01-20  30.00  northbank  R3
        T4   2027-01-21  20.00  northbank  R4
      Book: 7 cases, 3 open, 1120.00 in dispute, 110.00 won

      """
    expect run_command("settle book 2027-01-22") == CommandResult { stdout: won }

    due = """
      Awaiting settlement: 3
        T1  2027-01-23  100.00  northbank  R1
        T2  2027-01-23   40.00  northbank  R2
        T7  2027-01-23  980.00  northbank  R7
      Awaiting a ruling: 0
      Book: 7 cases, 3 open, 1120.00 in dispute, 110.00 won

      """
    expect run_command("due book") == CommandResult { stdout: due }

    shown = """
      T5: closed, deadline 2026-12-29, 10.00 won
        chargeback  2026-12-15  10.00  northbank  R5
        won         2027-01-11  10.00
      T1: 100.00 in dispute, deadline 2027-01-23 (extended from 2027-01-19)
        chargeback     2027-01-04  125.50  northbank  R1
        representment  2027-01-23   25.50  northbank  R1
      T7: 980.00 in dispute, deadline 2027-01-23 (extended from 2027-01-19)
        chargeback     2027-01-04  980.00  northbank  R7
        representment  2027-01-25  980.00  northbank  R7  voided
      T2: 40.00 in dispute, deadline 2027-01-23 (extended from 2027-01-20)
        chargeback     2027-01-05  100.00  northbank  R2
        representment  2027-01-11   60.00  northbank  X2
      T10: closed, deadline 2027-01-20, 50.00 won
        chargeback     2027-01-05  50.00  northbank  R10
        representment  2027-01-21  50.00  northbank  R10  voided
        won            2027-01-22  50.00
      T3: closed, deadline 2027-01-20, 30.00 won
        chargeback  2027-01-05  30.00  northbank  R3
        won         2027-01-22  30.00
      T4: closed, deadline 2027-01-21, 20.00 won
        chargeback     2027-01-06  20.00  northbank  R4
        representment  2027-01-22  20.00  northbank  R4  voided
        won            2027-01-22  20.00
      Book: 7 cases, 3 open, 1120.00 in dispute, 110.00 won

      """
    expect run_command("show book") == CommandResult { stdout: shown }
  })
}

test "extend refuses a date that would make a case's history wrong" with scenarios {
  with_book(book_with_settled_case, () => {
    write_file("northbank-2", header + answers_around_extension)
    expect run_command("extend book 2027-01-23 T1").exit_code == 0
    expect run_command("merge book northbank-2").exit_code == 0

    extend = "extend book 2027-01-22 T3"
    expect_refused("{extend} T1", "T1: its representment stands, and is dated after that")
    expect_refused("{extend} T4", "T4: it has a voided representment that would then be in time")
    expect_refused("{extend} T5", "T5: it was settled before that date")
    expect_refused("{extend} Té", "Té: there's no such case")
  })
}

test "a settled case can be extended up to the day that it was settled on" with scenarios {
  with_book(book_with_settled_case, () => {
    expect run_command("extend book 2027-01-11 T5").exit_code == 0
    expect run_command("show book T5").stdout
      .starts_with("T5: closed, deadline 2027-01-11 (extended from 2026-12-29), 10.00 won\n")
  })
}

test "extend takes any day without the settings, and is safe to run again" with scenarios {
  date = each("2027-01-24", "2027-02-15", "9999-12-31")
  with_book(book_with_settled_case, () => {
    write_file("book/settings.json", "nonsense")
    totals = "Book: 7 cases, 6 open, 1245.50 in dispute, 10.00 won\n"
    row = "  T3  {date}  30.00  northbank  R3  was 2027-01-20\n"
    expect run_command("extend book {date} T3")
      == CommandResult { stdout: "Extended: 1\n{row}{totals}" }
    expect run_command("extend book {date} T3") == CommandResult { stdout: "Extended: 0\n{totals}" }
  })
}

test "extend needs a date and a transaction" with scenarios {
  operands = each("2027-01-23", "T1", "2027-1-23 T1", "20270123 T1", "2027-02-29 T1")
  with_book(book_with_second_chargebacks, () => expect_refused("extend book {operands}"))
}

// One run of each command that saves. Each changes `book_with_second_chargebacks`.
fn saving_command() -> Str {
  each(
    "merge book northbank-2 PAC3 PAC4",
    "settle book 2027-01-20",
    "ruling book 2027-01-21 won T2 T3",
    "extend book 2027-01-23 T1 T2",
  )
}

// PAC3 opens a case that the book doesn't have, and PAC4 answers it late.
fn with_book_to_change(scene: fn()) {
  with_book(book_with_second_chargebacks, () => {
    write_file("PAC3", "450T8        R8        20270104000000006000\nTRL1\n")
    write_file("PAC4", "205T8        R8        20270120000000006000\nTRL1\n")
    scene()
  })
}

// Runs `scene` with each command that saves, and with a merge that starts a book.
fn with_each_save(scene: fn(Str)) {
  if each(true, false) {
    with_book_to_change(() => scene(saving_command()))
  } else {
    with_tool(() => scene("merge book northbank-1"))
  }
}

test "if the report is lost, the book isn't saved" with scenarios {
  with_each_save(command => {
    book = read_file("book/book.json")
    process = start_command(command)
    process.close_output()
    expect process.wait_for_exit(1m) == 2
    expect read_file("book/book.json") == book
  })
}

test "whatever fails, the book is the old one or the new one" with scenarios {
  with_each_save(command => check_all_or_nothing(command))
}

test "two commands at once act as if one ran after the other" with scenarios {
  other = each(
    "merge book northbank-2",
    "settle book 2027-01-21",
    "ruling book 2027-01-22 lost T2",
    "extend book 2027-01-25 T1 T4",
    "due book",
  )
  with_book_to_change(() => check_concurrent(saving_command(), other))
}

test "they take turns too when there's no book yet" with scenarios {
  other = each("merge book PAC1", "merge book northbank-1", "show book")
  with_tool(() => check_concurrent("merge book northbank-1", other))
}

type Replacement = link_is_repointed | folders_are_swapped

// Makes `book` lead to the folder `other`. The one that it led to is then `first`.
fn replace_folder(how: Replacement) {
  match how {
    :link_is_repointed => {
      file_details.make_symlink("other", "next")
      io.rename("next", "book")
    }
    :folders_are_swapped => {
      io.rename("book", "first")
      io.rename("other", "book")
    }
  }
}

// Returns what `command` makes of a book in a folder that nothing disturbs.
fn book_after(command: Str, settings: [u8], book: [u8]) -> List<u8> {
  write_file("alone/settings.json", settings)
  write_file("alone/book.json", book)
  expect run_command(command.replace("book", "alone")).exit_code == 0
  io.read("alone/book.json")
}

test "whenever its folder is replaced, a run changes only the book that it read, or neither"
    with scenarios {
  command = saving_command()
  how = each(Replacement.all)
  operation = each(1..=40)
  other_settings = example_settings.replace(`"response_days": 10`, `"response_days": 5`)
  first_book = book_with_second_chargebacks
  other_book = first_book.replace("T10", "T11")
  with_book_to_change(() => {
    write_file("other/settings.json", other_settings)
    write_file("other/book.json", other_book)
    if how is :link_is_repointed {
      io.rename("book", "first")
      file_details.make_symlink("first", "book")
    }

    first_changed = book_after(command, example_settings, first_book)
    other_changed = book_after(command, other_settings, other_book)
    (run, replaced) = sim.pause_at_file_operation(
      operation,
      1m,
      () => run_command(command),
      _ => replace_folder(how),
    )

    if operation == 40 { expect replaced is none }  // So no operation was left out.
    if replaced is none { return }

    (first, other) = (io.read("first/book.json"), io.read("book/book.json"))
    if run.exit_code == 0 {
      expect (first == first_changed and other == other_book)
        or (first == first_book and other == other_changed)
    } else {
      expect run.exit_code == 2 and first == first_book and other == other_book
    }
  })
}

test "the settings and the book may be links to files in their folder" with scenarios {
  target: Path = if each(true, false) { "2027.json" } else { "years/2027.json" }
  with_tool(() => {
    io.make_folders("book/years")
    io.rename("book/settings.json", "book/years/settings.json")
    file_details.make_symlink("years/settings.json", "book/settings.json")
    file_details.make_symlink(target, "book/book.json")
    expect run_command("merge book northbank-1").exit_code == 0
    expect run_command("extend book 2027-01-23 T1").exit_code == 0
    expect run_command("due book").stdout.contains("T1  2027-01-23")
    expect file_details.link_target("book/book.json").ends_with("2027.json")
  })
}

test "only merge starts a book, and nothing uses a damaged one" with scenarios {
  command = each(
    "due book",
    "settle book 2027-01-20",
    "ruling book 2027-01-21 won T2",
    "extend book 2027-01-23 T1",
  )
  with_tool(() => {
    expect_refused(command, "there's no book.json in that folder")

    write_file("book/book.json", book_with_second_chargebacks.replace("31050", "31051"))
    expect_refused(command, "book.json is damaged: the total isn't the sum of the open cases")
  })
}

// The model's calendar, with acquirers a and b.
fn model_settings() -> Text {
  layout = """
    "layout": \{
      "type": "delimited",
      "separator": ",",
      "columns": \{
        "transaction": "txn_id", "reference": "arn", "cycle": "type", "amount": "amount",
        "date": "date"
      }
    },
    "dates": "YYYY-MM-DD",
    "amounts": "cents",
    "cycles": \{"1": "chargeback", "2": "representment", "3": "second_chargeback"}
    """
  acquirers = Name.all.map(name => "\{\"name\": \"{name}\", \"file_prefix\": \"{name}\", {layout}}")
  "\{\"response_days\": 5, \"holidays\": [], \"acquirers\": [{acquirers.join(",")}]}"
}

data Placed { place: Text, sample: Sample }

// Writes each acquirer's file, which is named after it, and says where each record went.
fn write_samples(samples: [Sample]) -> List<Placed> {
  var placed = List<Placed>()
  for name in Name.all {
    var file = "{header}"
    for at, sample in samples.filter(sample => sample.acquirer == name) {
      Record { transaction, cycle, entry } = sample.record()
      file.add("{transaction},{entry.reference},{cycle.step},{entry.cents},{entry.date}\n")
      placed.push(Placed { place: "{name}:{at + 2}", sample })
    }

    write_file(name.name, file)
  }

  placed
}

// Gives the section and the place of each of a report's rows.
fn listed_in(report: Str) -> List<(Text, Text)> {
  var section = "", listed = List<(Text, Text)>()
  for line in report.lines() {
    if line.starts_with(" ") {
      place = line.words().first_where(word => word.has(':')) else panic("each row has a place")
      listed.push((section, place))
    } else {
      section = line.cut(':').0
    }
  }

  listed
}

table section_for(verdict: Verdict) -> Str {
  :new_case  => "New cases"
  :new_cycle => "New cycles"
  :duplicate => "Duplicates"
  :voided    => "Voided"
  :rejected  => "Rejected"
}

type Days = List<List<Sample>> where it.size <= 4

test "day after day, the report lists each record once, as the model judges it" (days: Days)
    with scenarios {
  with_tool(() => {
    write_file("book/settings.json", model_settings())
    var model = Model {}
    for samples in days {
      var expected = List<(Text, Text)>()
      for one in write_samples(samples).sorted_by(one => (one.sample.day, Int(one.sample.cycle))) {
        expected.push((section_for(model.add(one.sample.record())), one.place))
      }

      run = run_command("merge book a b")
      expect listed_in(run.stdout).sorted() == expected.sorted()
      expect run.exit_code == if expected.any(row => row.0 == "Rejected") { 1 } else { 0 }
      expect run.stdout.ends_with(" 0.{model.disputed_cents().zero_pad(2)} in dispute\n")
    }
  })
}
