// Runs the real main on a simulated machine. The tests that do so are in commands/.
import server/scenarios { read_file, run_command, write_file }
import ./helpers { example_settings }

pub const header = "txn_id,arn,type,amount,date\n"

// Runs `scene` with the example's settings, four files and no book. The deadline for a chargeback
// on the 4th is the 19th.
pub fn with_tool(scene: fn()) {
  scenarios.run(main, autostart: false, files: [("book/settings.json", example_settings)], () => {
    write_file("northbank-1", header + "T1,R1,CB1,125.50,2027-01-04\n")
    write_file("northbank-2", header + "T1,R1,REP,125.50,2027-01-19\nT1,R1,CB2,100.00,2027-01-20\n")
    write_file("PAC1", "450T2        R1        20270104000000006000\nTRL1\n")
    write_file("PAC2", "205T2        R1        20270120000000006000\nTRL1\n")
    scene()
  })
}

// Five open cases, with nothing won. T2 and T3 have second chargebacks, and T10 a voided answer.
// It's in the oldest format, which has no events.
pub const book_with_second_chargebacks: [u8] = embed "../test/book_with_second_chargebacks.json"

// Seven cases, none of them extended. T5 is settled, and T2 is answered in part.
pub const book_with_settled_case: [u8] = embed "../test/book_with_settled_case.json"

pub const empty_book = `{"disputed_cents":"0","cases":{}}`

pub fn with_book(saved: [u8], scene: fn()) {
  with_tool(() => {
    write_file("book/book.json", saved)
    scene()
  })
}

// Expects exit code 2, no report, and the book as it was. Without `message`, any reason will do.
pub fn expect_refused(command: Str, message: Str? = none) {
  book = read_file("book/book.json")
  run = run_command(command)
  expect run.exit_code == 2 and run.stdout == ""
  if message is some(reason) { expect run.stderr == "chargebacks: {reason}\n" }
  expect read_file("book/book.json") == book
}

// Records that reach `book_with_second_chargebacks` after it's been settled on the 20th.
pub const late_records = """
  T1,R1,REP,25.50,2027-01-19
  T1,R1,CB2,20.00,2027-01-22
  T1,R1,CB1,125.50,2027-01-04
  T10,R11,REP,50.00,2027-01-22
  T4,R4,REP,5.00,2027-01-21

  """

// Each of the things that may be typed by mistake where a date belongs.
pub fn bad_date() -> Str {
  each("", "2027-1-20", "20270120", "2026-02-29", "2027-01-20T00:00:00Z", "2027-01-20 T1")
}
