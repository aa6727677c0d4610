// Tests of `merge` on fixed-width files, with their line lengths and trailers.
import server/scenarios { CommandResult, read_file, run_command, write_file }
import /src/helpers { example_settings }
import /src/main { expect_refused, with_tool }

test "a missing line ending doesn't lose a record without a word" with scenarios {
  with_tool(() => {
    write_file(
      "PAC3",
      """
        450T3        R3        20270104000000006000450T4        R4        20270104000000007000
        450T5        R5        20270104000000008000
        TRL2

        """,
    )
    report = """
      New cases: 1
        T5  chargeback  2027-01-04  80.00  pacific  R5  PAC3:2
      New cycles: 0
      Duplicates: 0
      Voided: 0
      Rejected: 0
      Unreadable lines: 1
        PAC3:1  it has 86 bytes, and not 43
      Book: 1 case, 1 open, 80.00 in dispute

      """
    expect run_command("merge book PAC3") == CommandResult { exit_code: 1, stdout: report }

    // If the trailer counts both of them, the file has lost a line.
    write_file("PAC3", (read_file("PAC3") else panic("it's there")).replace("TRL2", "TRL3"))
    expect_refused("merge book PAC3", "PAC3: its trailer's count of records is 3, but it has 2")
  })
}

// Puts `setting` in place of pacific's line length.
fn set_line_length(setting: Str) {
  write_file("book/settings.json", example_settings.replace(`"line_length": 43,`, setting))
}

test "without a line length, an extra digit doesn't book a tenth of the amount" with scenarios {
  (setting, complaint) = each(("", "is needed"), (`"line_length": null,`, "is null"))
  with_tool(() => {
    set_line_length(setting)
    write_file("PAC3", "450T1        R1        202701040000000012550\nTRL1\n")
    field = `"acquirers[2].layout.line_length"`
    expect_refused("merge book PAC3", "settings.json: {field}: {complaint}")
  })
}

test "a line that's too short or too long is reported, even by a blank" with scenarios {
  with_tool(() => {
    set_line_length(`"line_length": 90,`)
    lines: List<Text> = [
      "HDR20270105",
      "450T1        R1        20270104000000012550450T2        R2        2027010400000000",
      "450T3        R3        20270104000000000900Corner Cafe".pad_end(90),
      "450T4        R4        20270104000000000700".pad_end(91),
      "450T5        R5        20270104000000000800",
    ]
    write_file("PAC3", "{lines.join("\n")}\nTRL4\n")
    report = """
      New cases: 1
        T3  chargeback  2027-01-04  9.00  pacific  R3  PAC3:3
      New cycles: 0
      Duplicates: 0
      Voided: 0
      Rejected: 0
      Unreadable lines: 3
        PAC3:2  it has 82 bytes, and not 90
        PAC3:4  it has 91 bytes, and not 90
        PAC3:5  it has 43 bytes, and not 90
      Book: 1 case, 1 open, 9.00 in dispute

      """
    expect run_command("merge book PAC3") == CommandResult { exit_code: 1, stdout: report }
  })
}

test "a file that's cut short stops the whole run" with scenarios {
  (trailer, complaint) = each(
    ("", "it doesn't end with a trailer, so it may have been cut short"),
    ("TRL3\n", "its trailer's count of records is 3, but it has 1"),
  )
  with_tool(() => {
    write_file("PAC3", "HDR20270107\n450T4        R4        20270107000000000700\n{trailer}")
    expect_refused("merge book northbank-1 PAC3", "PAC3: {complaint}")
  })
}

test "whole files are merged, and an extra digit costs only its own line" with scenarios {
  with_tool(() => {
    lines: List<Text> = [
      "HDR20270105",
      "450T1        R1        20270104000000012550",
      "",
      "450T2        R2        20270104000000000600",
      "TRL000002000000013150",
    ]
    write_file("PAC1", "{lines.join("\r\n")}\r\n\r\n")
    write_file("PAC2", "HDR20270106\nTRL0\n")
    whole = run_command("merge book PAC1 PAC2")
    expect whole.exit_code == 0 and whole.stdout.ends_with("2 open, 131.50 in dispute\n")

    write_file(
      "PAC5",
      """
        HDR20270107
        450T4        R4        20270107000000000700
        450T5        R5        202701070000000012550
        TRL2

        """,
    )
    report = """
      New cases: 1
        T4  chargeback  2027-01-07  7.00  pacific  R4  PAC5:2
      New cycles: 0
      Duplicates: 0
      Voided: 0
      Rejected: 0
      Unreadable lines: 1
        PAC5:3  it has 44 bytes, and not 43
      Book: 3 cases, 3 open, 138.50 in dispute

      """
    expect run_command("merge book PAC5") == CommandResult { exit_code: 1, stdout: report }
  })
}

type Fate = arrives | is_garbled | is_blanked | is_lost

test "a file is merged exactly when its trailer and a line for each record have arrived" (
  fates: List<Fate>,
  cut_at: u16?,
) with scenarios {
  ending = each("\n", "\r\n")
  var file = "HDR20270105{ending}"
  for at, fate in fates {
    line = "450{"P{at}".pad_end(10)}{"R{at}".pad_end(10)}20270104000000000100"
    file.add(match fate {
      :arrives => "{line}{ending}"
      :is_garbled => "?{line[1..]}{ending}"
      :is_blanked => "{ending}"
      :is_lost => ""
    })
  }

  file.add("TRL{fates.size}{ending}")
  if cut_at is some(at) { file.truncate(Int(at) % file.size) }

  with_tool(() => {
    expect run_command("merge book northbank-1").exit_code == 0
    write_file("PAC3", file)
    command = "merge book northbank-2 PAC3"
    if cut_at is none and fates.all(fate => fate is :arrives | :is_garbled) {
      run = run_command(command)
      expect run.exit_code == if fates.has(:is_garbled) { 1 } else { 0 }
      expect run.stdout.starts_with("New cases: {fates.count(fate => fate is :arrives)}\n")
    } else {
      expect_refused(command)
    }
  })
}
