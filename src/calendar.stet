// Counts business days, to find the deadline for answering a chargeback.
import time { Date, DayNumber }

pub type ResponseDays = Int where it >= 1

pub type Calendar {
  pub readonly response_days: ResponseDays,
  holidays: Set<DayNumber>,
  // Before the first of these days and after the second, there may be holidays that aren't listed.
  pub readonly holidays_from: Date?,
  pub readonly holidays_through: Date?,
}

const last_day = 2_932_896  // 9999-12-31

pub fn Calendar.new(
  response_days: ResponseDays,
  holidays: [Date],
  holidays_from: Date? = none,
  holidays_through: Date? = none,
) -> Calendar {
  claim result.response_days == response_days
  claim result.holidays_from == holidays_from and result.holidays_through == holidays_through
  claim result.counts_weekdays_except(holidays)

  days_off = Set.of(holidays.map(holiday => holiday.day_number()))
  Calendar { response_days, holidays: days_off, holidays_from, holidays_through }
}

// A deadline can only be counted from a day for which this is true.
pub fn Calendar.knows_holidays_from(self, day: Date) -> Bool {
  @holidays_from is not some(first) or day >= first
}

// A deadline can only be trusted on a day for which this is true.
pub fn Calendar.knows_holidays_through(self, day: Date) -> Bool {
  @holidays_through is not some(last) or day <= last
}

// Whether the business days are Monday to Friday, apart from these holidays.
pub spec fn Calendar.counts_weekdays_except(self, holidays: [Date]) -> Bool {
  every date: Date {
    @is_business_day(date.day_number()) == (date.weekday() <= 5 and not holidays.has(date))
  }
}

fn Calendar.is_business_day(self, day: DayNumber) -> Bool {
  weekday = (day + 3).floor_mod(7)  // Day 0 was a Thursday, and this makes Monday 0.
  weekday < 5 and not @holidays.has(day)
}

// Counts the business days after `since`, up to and including `last`.
spec fn Calendar.business_days(self, since: DayNumber, last: DayNumber) -> Int {
  decreases max(last - since, 0)

  if last <= since { return 0 }
  @business_days(since, last - 1) + if @is_business_day(last) { 1 } else { 0 }
}

// Returns the last day on which a chargeback may be answered, or none if that's after the year
// 9999. The chargeback's own day isn't counted.
pub fn Calendar.deadline(self, charged_back: Date) -> Date? {
  claim match result {
    some(deadline) => @is_business_day(deadline.day_number())
      and @business_days(charged_back.day_number(), deadline.day_number()) == @response_days
    none => @business_days(charged_back.day_number(), last_day) < @response_days
  }

  // An acquirer never has fewer days to answer in than the settings promise.
  claim if result is some(deadline) {
    deadline > charged_back and time.days_between(charged_back, deadline) >= @response_days
  }

  first = charged_back.day_number()
  var day = first, counted = 0
  while day < last_day {
    day += 1
    if @is_business_day(day) { counted += 1 }
    if counted == @response_days { return Date.from_day_number(day) }
  }

  none
}
