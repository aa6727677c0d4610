import ./helpers { entry, january }

// 100.00 was charged back on the 4th, and may be answered until the 11th.
fn charged_back() -> Case { Case(entry("R1", 100_00, 4), january(11)) }

test "a representment closes a case, and a second chargeback opens it again" {
  var case = charged_back()
  expect case.is_open() and case.disputed_cents() == 100_00
  expect case.add(:representment, entry("R1", 100_00, each(4, 11))) == :new_cycle
  expect not case.is_open() and case.cycle() == :representment
  expect case.add(:second_chargeback, entry("R1", 100_00, each(11, 29))) == :new_cycle
  expect case.disputed_cents() == 100_00 and case.cycle() == :second_chargeback
}

test "a partial answer moves only its own amount" {
  var case = charged_back()
  expect case.add(:representment, entry("R1", 60_00, 5)) == :new_cycle
  expect case.is_open() and case.disputed_cents() == 40_00
  expect case.add(:second_chargeback, entry("R1", 25_00, 6)) == :new_cycle
  expect case.disputed_cents() == 65_00
}

test "a representment that's a day late is voided, and can't lead to a second cycle" {
  var case = charged_back()
  expect case.add(:representment, entry("R1", each(100_00, 200_00), 12)) == :voided(january(11))
  expect case.disputed_cents() == 100_00 and case.voided.size == 1
  expect case.add(:second_chargeback, entry("R1", 100_00, 13)) == :rejected(:no_representment)
}

test "a voided representment doesn't block one that was in time" {
  var case = charged_back()
  _ = case.add(:representment, entry("R1", 100_00, 12))
  expect case.add(:representment, entry("R2", 100_00, 8)) == :new_cycle
}

test "no cycle comes twice" {
  var case = charged_back()
  _ = case.add(:representment, entry("R1", 50_00, 5))
  _ = case.add(:second_chargeback, entry("R1", 50_00, 6))
  expect case.add(each(Cycle.all), entry("R2", 10_00, 7)) == :rejected(:cycle_passed)
}

test "an answer can't be earlier or larger than what it answers" {
  var case = charged_back()
  expect case.add(:representment, entry("R1", 100_00, 3)) == :rejected(:before_what_it_answers)
  expect case.add(:representment, entry("R1", 100_01, 5)) == :rejected(:too_large)
  _ = case.add(:representment, entry("R1", 60_00, 6))
  expect case.add(:second_chargeback, entry("R1", 60_00, 5)) == :rejected(:before_what_it_answers)
  expect case.add(:second_chargeback, entry("R1", 60_01, 7)) == :rejected(:too_large)
}

test "an unanswered part is won once, and not before its deadline" {
  var case = charged_back()
  expect case.settle(january(10)) is none and case == charged_back()
  expect case.settle(january(each(11, 29))) == 100_00
  expect not case.is_open() and case.won_cents() == 100_00
  expect case.settle(january(30)) is none and case.events.size == 1
}

test "a case that's answered in full has nothing to settle" {
  var case = charged_back()
  _ = case.add(:representment, entry("R1", 100_00, 5))
  expect case.settle(january(11)) is none and case.events.is_empty()
}

test "a representment on a settled case comes out of what was won" {
  var case = charged_back()
  cents = each(30_00, 100_00)
  _ = case.settle(january(12))
  expect case.add(:representment, entry("R1", cents, 12)) == :voided(january(11))
  expect case.add(:representment, entry("R2", 100_01, 11)) == :rejected(:too_large)
  expect case.won_cents() == 100_00

  expect case.add(:representment, entry("R2", cents, 11)) == :taken_back
  expect case.disputed_cents() == 0 and case.won_cents() == 100_00 - cents
  expect case.events == [
    Event { kind: :settled, date: january(12), cents: 100_00 },
    Event { kind: :taken_back, date: january(11), cents },
  ]
}

test "settling never decides a second chargeback, whichever comes first" {
  var case = charged_back()
  _ = case.add(:representment, entry("R1", 60_00, 5))
  if each(true, false) { _ = case.settle(january(11)) }
  expect case.add(:second_chargeback, entry("R1", 25_00, 6)) == :new_cycle
  _ = case.settle(january(29))
  expect case.disputed_cents() == 25_00 and case.won_cents() == 40_00
}

fn charged_back_twice() -> Case {
  var case = charged_back()
  _ = case.add(:representment, entry("R1", 60_00, 5))
  _ = case.add(:second_chargeback, entry("R2", 25_00, 6))
  case
}

test "a ruling decides only the second chargeback, and the case is open until it's settled too" {
  var case = charged_back_twice()
  ruling = each(Ruling.all)
  ruled_cents = if ruling is :won { 25_00 } else { 0 }
  expect case.rule(ruling, january(each(6, 29))) == entry("R2", 25_00, 6)
  expect case.disputed_cents() == 40_00 and case.won_cents() == ruled_cents
  expect case.awaiting_ruling() is none

  expect case.settle(january(11)) == 40_00
  expect not case.is_open() and case.won_cents() == 40_00 + ruled_cents
}

test "a ruling is only overturned on its own date or later, and the same result is passed over" {
  var case = charged_back_twice()
  _ = case.rule(:won, january(20))
  expect case.rule(:won, january(each(10, 20, 29))) is none
  expect case.check_ruling(:lost, january(each(5, 10, 19))) == :superseded(january(20))
  expect case.rule(:lost, january(20)) is not none and case.won_cents() == 0
  expect case.rule(:won, january(21)) is not none and case.won_cents() == 25_00
  expect case.events.map(event => (event.kind, event.date))
    == [(:ruled_won, january(20)), (:ruled_lost, january(20)), (:ruled_won, january(21))]
}

test "the date of a settlement doesn't hold back a ruling" {
  var case = charged_back_twice()
  _ = case.rule(:won, january(7))
  _ = case.settle(january(29))
  expect case.rule(:lost, january(8)) is not none
}

test "an extension replaces any earlier one, back to the deadline that the case opened with" {
  var case = charged_back()
  expect case.extend(january(11)) is none and case == charged_back()
  expect case.extend(january(30)) == january(11)
  expect case.extend(january(16)) == january(30)
  expect case.deadline == january(16) and case.extended_from == january(11)
  expect case.check_extension(january(10)) == :before_opening_deadline
  expect case.extend(january(11)) == january(16) and case == charged_back()
}

test "answers and settling go by the extended deadline" {
  var case = charged_back()
  _ = case.extend(january(16))
  expect case.settle(january(15)) is none
  expect case.add(:representment, entry("R1", 60_00, 17)) == :voided(january(16))
  expect case.add(:representment, entry("R2", 60_00, 16)) == :new_cycle
  expect case.settle(january(16)) == 40_00
}

test "a deadline can't go back to before a representment that stands" {
  var case = charged_back()
  _ = case.extend(january(30))
  _ = case.add(:representment, entry("R1", 100_00, 14))
  expect case.check_extension(january(each(11, 13))) == :answer_would_be_late
  expect case.extend(january(14)) == january(30)
}

test "a deadline can't reach a representment that was voided" {
  var case = charged_back()
  for day in [20, 14, 25] { _ = case.add(:representment, entry("R{day}", 100_00, day)) }
  expect case.check_extension(january(each(14, 30))) == :voided_would_be_in_time
  expect case.extend(january(13)) == january(11)
}

test "a deadline can't pass the day that its case was settled on" {
  var case = charged_back()
  _ = case.settle(january(14))
  if each(true, false) { _ = case.add(:representment, entry("R1", 100_00, 5)) }
  expect case.check_extension(january(15)) == :settled_earlier
  expect case.extend(january(14)) == january(11)
}

test "a second chargeback and its ruling don't limit an extension" {
  var case = charged_back_twice()
  _ = case.rule(:won, january(7))
  expect case.extend(january(30)) == january(11)
  expect case.disputed_cents() == 40_00 and case.won_cents() == 25_00
}
