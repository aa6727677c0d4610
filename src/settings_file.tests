import ./books { Book }
import ./helpers { date, example_settings, january, record }

test "a file's name says who sent it, and its folder doesn't" {
  settings = decode(example_settings)
  expect settings.sender("northbank-0104.csv")?.name == "northbank"
  expect settings.sender("northbank-old/PAC0104.txt")?.name == "pacific"
  expect settings.sender("PAC/unknown.csv") is none
}

test "deadlines follow the settings' days and holidays" {
  expect decode(example_settings).calendar().deadline(january(4)) == january(19)
}

type DayCount = Int where 0 <= it <= 60

test "whatever holidays come before or after the list, a case only opens with its true deadline" (
  before: List<DayCount>,
  after: List<DayCount>,
) {
  settings = decode(example_settings)
  earlier = before.filter_map(days => date("2026-12-31").plus_days(-days))
  later = after.filter_map(days => date("2027-02-13").plus_days(days))
  true_calendar = Calendar(settings.response_days, earlier + settings.holidays + later)
  for day in date("2026-10-01").through(date("2027-03-31")) {
    var book = Book(), sent = record("T1", :chargeback, "R1", 100_00, 4)
    sent.entry.date = day
    _ = book.add(sent, settings.calendar())
    match book.cases.get("T1") {
      some(case) => expect true_calendar.deadline(day) == case.deadline
      none => expect day < january(1) or day > january(31)
    }
  }
}

table Mistake        | from: Str              | to: Str              | complaint: Str {
  no_days            | `"response_days": 10`  | `"response_days": 0` | "response_days"
  unreal_date        | "2027-02-12"           | "2027-02-30"         | "holidays_through"
  unreal_start       | `: "2027-01-01"`       | `: "2027-01-32"`     | "holidays_from"
  misspelled         | "skip_prefixes"        | "skip_prefix"        | "skip_prefix"
  overlapping_prefix | `"rheinpay_"`          | `"north"`            | "begins with another's"
  long_separator     | `";"`                  | `";;"`               | "one ASCII character"
  empty_separator    | `";"`                  | `""`                 | "one ASCII character"
  backward_span      | `"to": 13`             | `"to": 3`            | "from <= to"
  short_lines        | `"line_length": 43`    | `"line_length": 42`  | "end of every column"
  skips_all          | `"HDR"`                | `""`                 | "can't be empty"
  all_trailers       | `"TRL"`                | `""`                 | "can't be empty"
  backward_count     | `"to": 9}`             | `"to": 3}`           | "from <= to"
  short_year         | "YYYYMMDD"             | "YYMMDD"             | "YYYY, MM and DD"
  unknown_cycle      | `"2": "representment"` | `"2": "refund"`      | "cycles"
}

test "a mistake in the settings is named" {
  mistake = each(Mistake.all)
  edited = example_settings.replace(mistake.from, mistake.to)
  message = {
    _ = decode(edited)
    ""
  } catch e {
    "{e}"
  }

  expect message.contains(mistake.complaint)
}

test "a fixed-width layout has no quotes to trust" {
  edited = example_settings.replace(`"fixed_width",`, `"fixed_width", "trust_quotes": true,`)
  expect decode(edited) fails json.Error { path: "acquirers[2].layout.trust_quotes", .. }
}
