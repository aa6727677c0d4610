// One card transaction's dispute, and the rules for its cycles.
import json { Json }
import time { Date }
import ./records { Cents, Cycle, Entry, Outcome, Record, RecordKey, Rejection }

pub type Case {
  pub readonly chargeback: Entry,
  pub readonly deadline: Date,
  pub readonly representment: Entry? = none,
  pub readonly second_chargeback: Entry? = none,
  pub readonly voided: List<Entry> = [],  // Representments that were late.
}
  // A representment only stands if it was in time, and only a late one is voided.
  claim if @representment is some(answer) {
    @chargeback.date <= answer.date <= @deadline and answer.cents <= @chargeback.cents
  }
  claim every late in @voided { late.date > @deadline }

  // A second cycle only comes after a representment.
  claim if @second_chargeback is some(second) {
    @representment is some(answer) and second.date >= answer.date and second.cents <= answer.cents
  }

pub Case is Json

pub fn Case.new(chargeback: Entry, deadline: Date) -> Case {
  claim result.chargeback == chargeback and result.deadline == deadline
  claim result.representment is none and result.second_chargeback is none
  claim result.voided.is_empty()

  Case { chargeback, deadline }
}

pub fn Case.cycle(self) -> Cycle {
  if @second_chargeback is not none { return :second_chargeback }
  if @representment is not none { :representment } else { :chargeback }
}

pub fn Case.disputed_cents(self) -> Int {
  claim 0 <= result <= @chargeback.cents

  @chargeback.cents - (@representment?.cents else 0) + (@second_chargeback?.cents else 0)
}

pub fn Case.is_open(self) -> Bool { @disputed_cents() > 0 }

fn Case.unanswered_cents(self) -> Int { @chargeback.cents - (@representment?.cents else 0) }

// Returns the unanswered part if it's in dispute, as the chargeback with that amount, dated at the
// deadline.
pub fn Case.awaiting_settlement(self) -> Entry? {
  Entry { ..@chargeback, cents: try Cents.of(@unanswered_cents()), date: @deadline }
}

// Returns the second chargeback if it's in dispute.
pub fn Case.awaiting_ruling(self) -> Entry? { @second_chargeback }

// Whether `record` repeats one in the case's history, even a voided one.
pub spec fn Case.has_original_of(self, record: Record) -> Bool {
  claim result == @has(record.key())

  record.repeats(:chargeback, @chargeback)
    or (@representment is some(answer) and record.repeats(:representment, answer))
    or (@second_chargeback is some(second) and record.repeats(:second_chargeback, second))
    or any late in @voided { record.repeats(:representment, late) }
}

// Whether the case's history has a record with this key, even a voided one.
pub spec fn Case.has(self, key: RecordKey) -> Bool {
  @chargeback.key(:chargeback) == key
    or (@representment is some(answer) and answer.key(:representment) == key)
    or (@second_chargeback is some(second) and second.key(:second_chargeback) == key)
    or any late in @voided { late.key(:representment) == key }
}

pub fn Case.keys(self) -> List<RecordKey> {
  claim every key: RecordKey { result.has(key) == @has(key) }

  var keys = @voided.map(late => late.key(:representment))
  keys.push(@chargeback.key(:chargeback))
  if @representment is some(answer) { keys.push(answer.key(:representment)) }
  if @second_chargeback is some(second) { keys.push(second.key(:second_chargeback)) }
  keys
}

// Whether this case is `earlier`, with nothing taken out of its history or changed.
pub spec fn Case.continues(self, earlier: Case) -> Bool {
  @chargeback == earlier.chargeback
    and @deadline == earlier.deadline
    and (earlier.representment is none or @representment == earlier.representment)
    and (earlier.second_chargeback is none or @second_chargeback == earlier.second_chargeback)
    and every late in earlier.voided { @voided.has(late) }
}

// Whether this record is a fair next step for the case.
pub spec fn Case.awaits(self, cycle: Cycle, entry: Entry) -> Bool {
  match (cycle, @representment, @second_chargeback) {
    (:representment, none, none) =>
      @chargeback.date <= entry.date <= @deadline and entry.cents <= @chargeback.cents
    (:second_chargeback, some(answer), none) =>
      answer.date <= entry.date and entry.cents <= answer.cents
    else => false
  }
}

// Whether this case is `earlier` with `entry` standing as this cycle, and no other change.
pub spec fn Case.is_moved_on(self, earlier: Case, cycle: Cycle, entry: Entry) -> Bool {
  @chargeback == earlier.chargeback
    and @deadline == earlier.deadline
    and @voided == earlier.voided
    and match cycle {
      :chargeback => false
      :representment => @representment == entry and @second_chargeback is none
      :second_chargeback => @representment == earlier.representment and @second_chargeback == entry
    }
}

// Whether this case is `earlier` with `entry` voided, and no other change.
pub spec fn Case.has_just_voided(self, earlier: Case, entry: Entry) -> Bool {
  @chargeback == earlier.chargeback
    and @deadline == earlier.deadline
    and @voided == earlier.voided + [entry]
    and @representment == earlier.representment
    and @second_chargeback == earlier.second_chargeback
}

// Takes a record that's known not to be a duplicate.
pub fn Case.add(edit self, cycle: Cycle, entry: Entry) -> Outcome {
  claim @continues(old self)
  claim (result is :new_cycle) == (old self).awaits(cycle, entry)
  claim (result is :voided(_)) == (cycle is :representment and entry.date > @deadline)
  claim match result {
    :new_cycle => @cycle() == cycle
      and cycle.step == (old self).cycle().step + 1
      and @is_moved_on(old self, cycle, entry)
    :voided(deadline) => deadline == @deadline and @has_just_voided(old self, entry)
    :rejected(_) => self == old self
    :new_case | :duplicate(_) => false
  }

  if cycle is :representment and entry.date > @deadline {
    @voided.push(entry)
    return :voided(@deadline)
  }

  if cycle.step <= @cycle().step { return :rejected(:cycle_passed) }

  if cycle is :representment {
    if check_answer(entry, @chargeback) is some(reason) { return :rejected(reason) }
    @representment = entry
  } else {
    representment = @representment else return :rejected(:no_representment)
    if check_answer(entry, representment) is some(reason) { return :rejected(reason) }
    @second_chargeback = entry
  }

  :new_cycle
}

// Returns the reason why `answer` can't follow `answered`, if there is one.
fn check_answer(answer: Entry, answered: Entry) -> Rejection? {
  if answer.date < answered.date { return :too_early }
  if answer.cents > answered.cents { :too_large } else { none }
}
