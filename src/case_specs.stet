// The terms that the claims about cases are written in. None of this runs. It's kept apart from the
// code in cases.stet so that it can check that code, however alike the two look.
part of cases

// What the acquirer has had back: its representment, less a second chargeback that isn't lost.
pub spec fn Case.given_back_cents(self) -> Int {
  answer = @representment else return 0
  if @second_chargeback is some(second) and @ruling() != :lost {
    answer.cents - second.cents
  } else {
    answer.cents
  }
}

// Whether any of the case's records, even a voided one, is dated on or after `date`.
pub spec fn Case.has_record_since(self, date: Date) -> Bool {
  @chargeback.date >= date
    or (@representment is some(answer) and answer.date >= date)
    or (@second_chargeback is some(second) and second.date >= date)
    or any late in @voided { late.date >= date }
}

// Whether the case's history has a record with this key, even a voided one.
pub spec fn Case.has(self, key: RecordKey) -> Bool {
  @chargeback.key(:chargeback) == key
    or (@representment is some(answer) and answer.key(:representment) == key)
    or (@second_chargeback is some(second) and second.key(:second_chargeback) == key)
    or any late in @voided { late.key(:representment) == key }
}

// Whether `record` repeats one in the case's history, even a voided one.
pub spec fn Case.has_original_of(self, record: Record) -> Bool {
  claim result == @has(record.key())

  record.repeats(:chargeback, @chargeback)
    or (@representment is some(answer) and record.repeats(:representment, answer))
    or (@second_chargeback is some(second) and record.repeats(:second_chargeback, second))
    or any late in @voided { record.repeats(:representment, late) }
}

// Whether the two cases have the same deadline, and opened with the same one.
pub spec fn Case.has_same_deadlines(self, other: Case) -> Bool {
  @deadline == other.deadline and @extended_from == other.extended_from
}

// Whether the two cases have the same records and deadline, whatever has been decided.
pub spec fn Case.has_same_records(self, other: Case) -> Bool {
  @chargeback == other.chargeback
    and @has_same_deadlines(other)
    and @voided == other.voided
    and @representment == other.representment
    and @second_chargeback == other.second_chargeback
}

// Whether this case is `earlier`, with nothing taken out of its history or changed.
pub spec fn Case.continues(self, earlier: Case) -> Bool {
  @chargeback == earlier.chargeback
    and @has_same_deadlines(earlier)
    and (earlier.representment is none or @representment == earlier.representment)
    and (earlier.second_chargeback is none or @second_chargeback == earlier.second_chargeback)
    and (every late in earlier.voided { @voided.has(late) })
    and @events.first_items(earlier.events.size) == earlier.events
}

// Whether this record is a fair next step for the case.
pub spec fn Case.awaits(self, cycle: Cycle, entry: Entry) -> Bool {
  match (cycle, @representment, @second_chargeback) {
    (:representment, none, none) =>
      @chargeback.date <= entry.date <= @deadline and entry.cents <= @chargeback.cents
    (:second_chargeback, some(answer), none) =>
      answer.date <= entry.date and entry.cents <= answer.cents
    else => false
  }
}

// Whether this case is `earlier` with `entry` standing as this cycle, and no other change but what
// a representment takes back.
pub spec fn Case.is_moved_on(self, earlier: Case, cycle: Cycle, entry: Entry) -> Bool {
  @chargeback == earlier.chargeback
    and @has_same_deadlines(earlier)
    and @voided == earlier.voided
    and @events
      == if cycle is :representment and earlier.is_settled() {
        earlier.events + [Event { kind: :taken_back, date: entry.date, cents: entry.cents }]
      } else {
        earlier.events
      }
    and match cycle {
      :chargeback => false
      :representment => @representment == entry and @second_chargeback is none
      :second_chargeback => @representment == earlier.representment and @second_chargeback == entry
    }
}

// Whether this case is `earlier` with `entry` voided, and no other change.
pub spec fn Case.has_just_voided(self, earlier: Case, entry: Entry) -> Bool {
  @chargeback == earlier.chargeback
    and @has_same_deadlines(earlier)
    and @voided == earlier.voided + [entry]
    and @representment == earlier.representment
    and @second_chargeback == earlier.second_chargeback
    and @events == earlier.events
}

// Whether this case is `earlier` after settling on `date`: its unanswered part is won if that was
// due, and nothing else has changed.
pub spec fn Case.is_settled_from(self, earlier: Case, date: Date) -> Bool {
  cents = earlier.chargeback.cents - (earlier.representment?.cents else 0)
  if earlier.is_settled() or cents <= 0 or earlier.deadline > date { return self == earlier }

  @has_same_records(earlier)
    and @events == earlier.events + [Event { kind: :settled, date, cents }]
    and @disputed_cents() == earlier.disputed_cents() - cents
    and @won_cents() == earlier.won_cents() + cents
    and @ruling() == earlier.ruling()
}

// Whether the last ruling among these events is dated after `date`.
spec fn has_ruling_after(events: [Event], date: Date) -> Bool {
  any at, event in events {
    event.kind.ruling is not none
      and event.date > date
      and every later in events[at + 1..] { later.kind.ruling is none }
  }
}

// Whether there's a second chargeback by `date`, and `ruling` wouldn't overturn a later one.
pub spec fn Case.allows_ruling(self, ruling: Ruling, date: Date) -> Bool {
  @second_chargeback is some(second)
    and second.date <= date
    and (@ruling() == ruling or not has_ruling_after(@events, date))
}

// Whether this case is `earlier` after a ruling on `date`: that result stands, it's a new event
// unless it stood already, and nothing else has changed.
pub spec fn Case.is_ruled_from(self, earlier: Case, ruling: Ruling, date: Date) -> Bool {
  if earlier.ruling() == ruling { return self == earlier }

  second = earlier.second_chargeback else return false
  kind: EventKind = if ruling is :won { :ruled_won } else { :ruled_lost }
  @has_same_records(earlier)
    and @events == earlier.events + [Event { kind, date, cents: second.cents }]
    and @ruling() == ruling
    and @is_settled() == earlier.is_settled()
    and @disputed_cents()
      == earlier.disputed_cents() - (if earlier.ruling() is none { second.cents } else { 0 })
    and @won_cents()
      == earlier.won_cents() + match (earlier.ruling(), ruling) {
        (_, :won) => second.cents
        (some(:won), :lost) => -second.cents
        else => 0
      }
}

// Whether `date` can be the deadline: it's not before the one that the case opened with, and all
// that has happened to the case would still be right.
pub spec fn Case.allows_deadline(self, date: Date) -> Bool {
  date >= (@extended_from else @deadline)
    and (@representment is not some(answer) or answer.date <= date)
    and (every late in @voided { late.date > date })
    and every event in @events { event.kind is not :settled or event.date >= date }
}

// Whether this case is `earlier` with `date` as its deadline, and no other change.
pub spec fn Case.is_extended_from(self, earlier: Case, date: Date) -> Bool {
  @deadline == date
    and (@extended_from else @deadline) == (earlier.extended_from else earlier.deadline)
    and @chargeback == earlier.chargeback
    and @representment == earlier.representment
    and @second_chargeback == earlier.second_chargeback
    and @voided == earlier.voided
    and @events == earlier.events
}
