// The team's settings: how deadlines are counted, and how each acquirer lays out its files.
import csv
import json { Json }
import time { Date }
import ./calendar { Calendar, ResponseDays }
import ./fields { AmountFormat, DatePattern }
import ./records { Cycle, Id }

pub data Settings {
  response_days: ResponseDays,
  holidays: List<Date>,
  holidays_from: Date? = none,     // The first day that `holidays` covers.
  holidays_through: Date? = none,  // The last.
  acquirers: List<Acquirer>,
} where has_distinct_prefixes(acquirers), "one acquirer's file_prefix begins with another's"

pub Settings is Json

pub data Acquirer {
  name: Id,
  file_prefix: Text,
  layout: Layout,
  dates: DatePattern,
  amounts: AmountFormat,
  cycles: Map<Text, Cycle>,
  omits_last_line_ending: Bool = false,
}

pub type Layout = delimited(Delimited) | fixed_width(FixedWidth)
pub Layout is Json { tag = :member("type") }

// The first row has the columns' names.
pub data Delimited {
  separator: Separator,
  columns: Fields<Text>,
  trust_quotes: Bool = false,  // Don't guess whether a valid row's cells hide a damaged record.
}

pub type Separator = Text
  where it.size == 1 and csv.Separator.of(it[0]) is not none,
    "must be one ASCII character, and not a quote or a line ending"

pub data FixedWidth {
  columns: Fields<Span>,
  line_length: Int,  // In bytes, without the line ending.
  skip_prefixes: List<Prefix> = [],
  trailer: Trailer? = none,
} where line_length >= last_byte(columns), "line_length has to reach the end of every column"

// The line that ends every file, and the columns in which it has the number of records.
pub data Trailer { prefix: Prefix, count: Span }

pub type Prefix = Text where it.size > 0, "can't be empty"

// A line's first byte is 1, and both ends are included.
pub data Span { from: Int, to: Int } where 1 <= from <= to, "needs 1 <= from <= to"

// One value for each field of a record.
pub data Fields<T> { transaction: T, reference: T, cycle: T, amount: T, date: T }

pub fn Fields.map<T, U, E>(self, convert: fn(T) -> U fails E) -> Fields<U> {
  Fields {
    transaction: convert(@transaction),
    reference: convert(@reference),
    cycle: convert(@cycle),
    amount: convert(@amount),
    date: convert(@date),
  }
}

pub fn last_byte(columns: Fields<Span>) -> Int {
  Fields { transaction, reference, cycle, amount, date } = columns
  max(max(max(transaction.to, reference.to), max(cycle.to, amount.to)), date.to)
}

fn has_distinct_prefixes(acquirers: [Acquirer]) -> Bool {
  acquirers.all(
    one => acquirers.count(other => one.file_prefix.starts_with(other.file_prefix)) == 1
  )
}

pub fn decode(contents: [u8]) -> Settings { json.decode_strict<Settings>(contents) }

pub fn Settings.calendar(self) -> Calendar {
  claim result.response_days == @response_days and result.counts_weekdays_except(@holidays)
  claim result.holidays_from == @holidays_from and result.holidays_through == @holidays_through

  Calendar(@response_days, @holidays, @holidays_from, @holidays_through)
}

// Finds who sent a file, by how the last part of its path begins.
pub fn Settings.sender(self, path: Str) -> read Acquirer? {
  (before, after) = path.cut_last('/')
  file_name = after else before
  @acquirers.first_where(acquirer => file_name.starts_with(acquirer.file_prefix))
}
