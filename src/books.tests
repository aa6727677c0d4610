import ./book_file
import ./helpers { date, january, record }
import ./model { Model, Sample, SmallDay, Step, Verdict }
import ./records { Cycle }

fn Book.add_record(edit self, sent: Record) -> Outcome { @add(sent, Calendar(5, [])) }

fn book_with_case() -> Book {
  var book = Book()
  expect book.add_record(record("T1", :chargeback, "R1", 100_00, 4)) == :new_case
  book
}

test "a second cycle with the same reference and amount isn't a duplicate" {
  var book = book_with_case()
  expect book.add_record(record("T1", :representment, "R1", 100_00, 6)) == :new_cycle
  expect book.disputed_cents == 0 and book.open_cases() == 0
  expect book.add_record(record("T1", :chargeback, "R1", 100_00, 8)) == :duplicate("T1")
  expect book.add_record(record("T1", :second_chargeback, "R1", 100_00, 8)) == :new_cycle
  expect book.disputed_cents == 100_00 and book.open_cases() == 1
}

test "a re-sent record is a duplicate, whatever its date and transaction" {
  var book = book_with_case()
  resent = record(each("T1", "T2"), :chargeback, "R1", 100_00, each(4, 5))
  expect book.add_record(resent) == :duplicate("T1")
  expect book == book_with_case()
}

test "two acquirers may use the same reference" {
  var book = book_with_case(), other = record("T2", :chargeback, "R1", 100_00, 4)
  other.entry.acquirer = "south"
  expect book.add_record(other) == :new_case
  expect book.disputed_cents == 200_00
}

test "a voided representment can't be re-sent with an earlier date" {
  var book = book_with_case()
  expect book.add_record(record("T1", :representment, "R1", 100_00, 12)) == :voided(january(11))
  expect book.add_record(record("T1", :representment, "R1", 100_00, 11)) == :duplicate("T1")
  expect book.disputed_cents == 100_00
}

test "a rejected record can be sent again once its case is ready" {
  var book = Book()
  answer = record("T1", :representment, "R1", 100_00, 6)
  expect book.add_record(answer) == :rejected(:no_case)
  _ = book.add_record(record("T1", :chargeback, "R1", 100_00, 4))
  expect book.add_record(answer) == :new_cycle
}

test "the largest amounts add up" {
  var book = Book()
  for id in ["A", "B", "C"] {
    _ = book.add_record(record(id, :chargeback, id, Int.max_value(), 4))
  }

  expect book.disputed_cents == i128(Int.max_value()) * 3

  _ = book.add_record(record("A", :representment, "A", 1, 12))
  _ = book.settle(january(12))
  expect book.disputed_cents == 0 and book.won_cents() == i128(Int.max_value()) * 3
}

test "a chargeback on the last possible date is rejected" {
  var book = Book(), last = record("T1", :chargeback, "R1", 100_00, 4)
  last.entry.date = date("9999-12-31")
  expect book.add_record(last) == :rejected(:no_deadline)
  expect book.add(last, Calendar(5, [], holidays_through: january(29))) == :rejected(:no_deadline)
}

test "a deadline may be on the last day that the holidays cover, and no later" {
  var book = Book()
  sent = record("T1", :chargeback, "R1", 100_00, 4)
  expect book.add(sent, Calendar(5, [], holidays_through: january(each(1, 4, 10))))
    == :rejected(:past_holidays)
  expect book.add(sent, Calendar(5, [january(6)], holidays_through: january(11)))
    == :rejected(:past_holidays)
  expect book == Book()
  expect book.add(sent, Calendar(5, [], holidays_through: january(11))) == :new_case
}

test "a chargeback may be on the first day that the holidays cover, and no earlier" {
  var book = Book()
  sent = record("T1", :chargeback, "R1", 100_00, 4)
  last_day = each(none, some(january(6)), some(january(29)))
  expect book.add(sent, Calendar(5, [], holidays_from: january(5), holidays_through: last_day))
    == :rejected(:before_holidays)
  expect book == Book()
  expect book.add(sent, Calendar(5, [], holidays_from: january(4))) == :new_case
}

test "a case goes on as before when the holidays don't cover it" {
  var book = book_with_case()
  calendar =
    each(Calendar(5, [], holidays_through: january(1)), Calendar(5, [], holidays_from: january(29)))
  expect book.add(record("T2", :chargeback, "R1", 100_00, 20), calendar) == :duplicate("T1")
  expect book.add(record("T1", :chargeback, "R2", 100_00, 20), calendar) == :rejected(:cycle_passed)
  expect book.add(record("T1", :representment, "R2", 100_00, 12), calendar) == :voided(january(11))
  expect book.add(record("T1", :representment, "R1", 100_00, 11), calendar) == :new_cycle
  expect book.add(record("T1", :second_chargeback, "R1", 100_00, 20), calendar) == :new_cycle
}

test "a day that no record has reached can't be settled, and a voided record counts" {
  var book = Book()
  expect book.settle(january(11)) fails FilesNotIn { latest_record: none }

  book = book_with_case()
  expect book.settle(january(11)) fails FilesNotIn { latest_record: january(4) }
  expect book == book_with_case()

  expect book.add_record(record("T1", :representment, "R1", 100_00, 13)) is :voided(_)
  expect book.add_record(record("T1", :representment, "R2", 100_00, 12)) is :voided(_)
  expect book.settle(january(14)) fails FilesNotIn { latest_record: january(13) }
  expect book.settle(january(13)).map(part => part.transaction) == ["T1"]
  expect book.disputed_cents == 0 and book.won_cents() == 100_00 and book.open_cases() == 0
}

test "an unanswered part is listed at its deadline, under its chargeback's reference" {
  var book = book_with_case()
  deadline = january(each(11, 16))
  answered = each(0, 60_00)
  _ = book.extend(deadline, ["T1"])
  if answered > 0 {
    _ = book.add_record(record("T1", :representment, "R2", answered, 5))
  }

  _ = book.add_record(record("T1", :representment, "R3", 100_00, 29))  // So the files are in.

  part = Part {
    transaction: "T1",
    date: deadline,
    cents: 100_00 - answered,
    acquirer: "north",
    reference: "R1",
  }

  expect book.awaiting_settlement() == [part]
  expect book.settle(each(deadline, january(29))) == [part]
}

test "one transaction that can't have a ruling stops them all" {
  var book = book_with_case()
  for (id, day) in [("T2", 6), ("T3", 8)] {
    for cycle in Cycle.all { _ = book.add_record(record(id, cycle, id, 5_00, day)) }
  }

  before = copy book
  for id in ["T1", "T9"] {
    expect book.rule(:won, january(8), ["T2", id]) fails RulingRefused {
      reason: :no_second_chargeback,
      ..,
    }
  }

  expect book.rule(:won, january(7), ["T2", "T3"]) fails RulingRefused {
    transaction: "T3",
    reason: :before_second_chargeback,
  }

  expect book == before

  // The date is checked even where the ruling would be passed over.
  expect book.rule(:won, january(8), ["T2", "T3", "T2"]).size == 2
  expect book.rule(:won, january(7), ["T3"]) fails RulingRefused {
    reason: :before_second_chargeback,
    ..,
  }
}

test "one transaction that can't be extended stops them all" {
  var book = book_with_case()
  _ = book.add_record(record("T2", :chargeback, "R2", 5_00, 6))
  before = copy book
  expect book.extend(january(12), ["T1", "T9"]) fails ExtensionRefused {
    transaction: "T9",
    reason: :no_case,
  }

  expect book.extend(january(12), ["T1", "T2"]) fails ExtensionRefused {
    transaction: "T2",
    reason: :before_opening_deadline,
  }

  expect book == before

  expect book.extend(date("9999-12-31"), ["T1", "T1"])
    == [Extension { transaction: "T1", replaced: january(11) }]
  expect book.cases["T2"] == before.cases["T2"]
}

fn verdict_of(outcome: Outcome) -> Verdict {
  match outcome {
    :new_case => :new_case
    :new_cycle | :taken_back => :new_cycle
    :duplicate(_) => :duplicate
    :voided(_) => :voided
    :rejected(_) => :rejected
  }
}

test "the book agrees with a plain list of records" (samples: List<Sample>) {
  var book = Book(), model = Model {}
  for sample in samples {
    expect verdict_of(book.add_record(sample.record())) == model.add(sample.record())
    expect book.disputed_cents == model.disputed_cents()
  }
}

test "it agrees too as the ends of the holidays move" (
  steps: List<(Sample, SmallDay?, SmallDay?)>,
) {
  var book = Book(), model = Model {}
  for (sample, first_day, last_day) in steps {
    model.holidays_from = first_day.map(day => january(day))
    model.holidays_through = last_day.map(day => january(day))
    outcome =
      book.add(sample.record(), Calendar(5, [], model.holidays_from, model.holidays_through))
    expect verdict_of(outcome) == model.add(sample.record())
    expect book.disputed_cents == model.disputed_cents()
  }
}

fn amounts(parts: [Part]) -> List<(Id, Int)> {
  parts.map(part => (part.transaction, Int(part.cents)))
}

// Case a is a fair way along, so that the steps after these often have something to decide.
fn first_steps() -> List<Step> {
  cycles = Cycle.all.first_items(each(1..=3))
  cycles.map(cycle => :merge(Sample {
    transaction: :a,
    acquirer: :a,
    reference: :a,
    cycle,
    cents: 4 - cycle.step,
    day: 3 + cycle.step,
  }))
}

test "it agrees too as cases are decided, which changes no record's verdict" (steps: List<Step>) {
  var book = Book(), undecided = Book(), model = Model {}
  for step in first_steps() + steps {
    match step {
      :merge(sample) => {
        verdict = verdict_of(book.add_record(sample.record()))
        expect verdict == model.add(sample.record())
        expect verdict == verdict_of(undecided.add_record(sample.record()))
      }
      :settle(day) => {
        won = some(amounts(book.settle(january(day)))) catch _ { none }
        expect won == model.settle(january(day))
      }
      :rule(ruling, day, names) => {
        transactions: List<Id> = names.map(name => name.name)
        ruled = some(book.rule(ruling, january(day), transactions)) catch _ { none }
        expect ruled.map(
          all => all.map(one => (one.part.transaction, Int(one.part.cents), one.is_overturned))
        ) == model.rule(ruling, january(day), transactions)
      }
      :extend(day, names) => {
        transactions: List<Id> = names.map(name => name.name)
        extended = some(book.extend(january(day), transactions)) catch _ { none }
        expect extended.map(changed => changed.map(one => (one.transaction, one.replaced)))
          == model.extend(january(day), transactions)
        if extended is some(changed) {
          expect undecided.extend(january(day), transactions) == changed
        }
      }
    }

    expect book.disputed_cents == model.disputed_cents() and book.won_cents() == model.won_cents()
    expect amounts(book.awaiting_settlement() + book.awaiting_ruling()).sum(part => part.1)
      == model.disputed_cents()
    expect book_file.decode(book_file.encode(book)) == book
  }
}
