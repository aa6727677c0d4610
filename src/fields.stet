// Dates and amounts, in the ways that acquirers write them.
import time { Date }
import ./records { Cents }

// In a pattern such as DD.MM.YYYY, anything but the three runs of letters stands for itself.
pub type DatePattern = Text
  where has_one_run(it, "YYYY") and has_one_run(it, "MM") and has_one_run(it, "DD"),
    "must have YYYY, MM and DD, once each"

fn has_one_run(pattern: Str, run: Str) -> Bool {
  pattern.contains(run) and pattern.bytes.count(byte => run.has(byte)) == run.size
}

pub fn parse_date(text: [u8], pattern: DatePattern) -> Date? {
  if text.size != pattern.size { return none }

  var year = 0, month = 0, day = 0
  for at, symbol in pattern.bytes {
    match symbol {
      'Y' => year = year * 10 + try text[at].to_digit(10)
      'M' => month = month * 10 + try text[at].to_digit(10)
      'D' => day = day * 10 + try text[at].to_digit(10)
      else => if text[at] != symbol { return none }
    }
  }

  Date.of(year, month, day)
}

pub table AmountFormat | mark: u8? | example: Str {
  point                | '.'       | "1234.50"
  comma                | ','       | "1234,50"
  cents                | none      | "123450"
}

// A decimal needs both of its places, so that a file in cents, or a 1.250 that means 1250, is never
// read as another amount.
pub fn parse_cents(text: [u8], format: AmountFormat) -> Cents? {
  mark = format.mark else return Cents.of(try text.parse_digits(10))
  (whole, some(places)) = text.cut(mark) else return none
  if places.size != 2 { return none }
  Cents.of(try concat([whole, places]).parse_digits(10))
}

pub fn format_cents(cents: i128) -> Text {
  require cents >= 0

  "{cents / 100}.{Int(cents % 100).zero_pad(2)}"
}
