import ./helpers { date, january }

test "the chargeback's own day and weekends aren't counted" {
  calendar = Calendar(5, [])
  expect calendar.deadline(january(4)) == january(11)
  expect calendar.deadline(january(each(8, 9, 10))) == january(15)
}

test "a holiday adds a day, unless it's on a weekend or listed again" {
  calendar = Calendar(5, [january(18), january(16), january(18)])
  expect calendar.deadline(january(11)) == january(19)
  expect calendar.deadline(january(18)) == january(25)
}

test "counting crosses a leap day and a year's end" {
  expect Calendar(2, []).deadline(date("2028-02-28")) == date("2028-03-01")
  expect Calendar(1, [january(1)]).deadline(date("2026-12-31")) == january(4)
}

test "there's no deadline after the year 9999" {
  expect Calendar(1, []).deadline(date("9999-12-30")) == date("9999-12-31")
  expect Calendar(2, []).deadline(date("9999-12-30")) is none
}

type Few = Int where 1 <= it <= 40
type Start = Date where it.year < 9999

test "the deadline matches a count on a wall calendar" (start: Start, days: Few, off: List<Few>) {
  holidays = off.filter_map(offset => start.plus_days(offset))
  business_days = start.through(start.plus_days(200) else panic("the year is before 9999"))
    .filter(day => day > start and day.weekday() <= 5 and not holidays.has(day))
  expect Calendar(days, holidays).deadline(start) == business_days[days - 1]
}
