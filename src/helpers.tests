// Helpers that the tests share.
import time { Date }
import ./records { Cents, Cycle, Entry, Id, Record }
import ./settings_file { Acquirer, FixedWidth }

pub fn date(text: Str) -> Date { Date.parse(text) else panic("that's a date") }

// 2027-01-04 is a Monday.
pub fn january(day: Int) -> Date { Date.of(2027, 1, day) else panic("that's a day in January") }

pub fn entry(reference: Id, cents: Cents, day: Int) -> Entry {
  Entry { acquirer: "north", reference, cents, date: january(day) }
}

pub fn record(transaction: Id, cycle: Cycle, reference: Id, cents: Cents, day: Int) -> Record {
  Record { transaction, cycle, entry: entry(reference, cents, day) }
}

pub const example_settings: [u8] = embed "../example/book/settings.json"

// The example's settings, with `trust_quotes` in each delimited layout.
pub const trusting_settings: List<u8> =
  example_settings.replace(`"delimited",`, `"delimited", "trust_quotes": true,`)

pub fn sender(file_name: Str, settings: [u8] = example_settings) -> Acquirer {
  settings_file.decode(settings).sender(file_name) else panic("it's in the example")
}

pub fn pacific_layout() -> FixedWidth {
  :fixed_width(layout) = sender("PAC").layout else panic("pacific's files are fixed width")
  layout
}

// An amount that fits in pacific's column.
pub type TwelveDigits = Int where 1 <= it <= 999_999_999_999

// For tests of what becomes of each line, since a trailer would have the whole file refused.
pub fn sender_without_trailer(file_name: Str) -> Acquirer {
  var acquirer = sender(file_name)
  if edit acquirer.layout is :fixed_width(layout) { layout.trailer = none }
  acquirer
}
