// One card transaction's dispute, and the rules for its cycles and for how it's decided.
part case_specs

import json { Json }
import time { Date }
import ./records { Cents, Cycle, Entry, Outcome, Record, RecordKey, Rejection }

// The card network's decision on a second chargeback.
pub type Ruling = won | lost

pub type RulingRefusal = no_second_chargeback | before_second_chargeback | superseded(on: Date)

pub fn RulingRefusal.message(self) -> Text {
  match self {
    :no_second_chargeback => "it has no second chargeback"
    :before_second_chargeback => "its second chargeback is dated after the ruling"
    :superseded(date) => "the ruling that stands is the opposite, and is dated {date}"
  }
}

pub table ExtensionRefusal | message: Str {
  no_case                  | "there's no such case"
  before_opening_deadline  | "that's before the deadline that it opened with"
  answer_would_be_late     | "its representment stands, and is dated after that"
  voided_would_be_in_time  | "it has a voided representment that would then be in time"
  settled_earlier          | "it was settled before that date"
}

pub table EventKind | title: Str   | ruling: Ruling? {
  settled           | "won"        | none
  taken_back        | "taken back" | none
  ruled_won         | "ruled won"  | :won
  ruled_lost        | "ruled lost" | :lost
}

// The saved book, like the report, says "won" for an unanswered part that was settled.
pub EventKind is Json { settled as "won" }

// Something that decided a part of a case, with the amount at the time.
pub data Event { kind: EventKind, date: Date, cents: Cents }

pub type Case {
  pub readonly chargeback: Entry,
  pub readonly deadline: Date,
  pub readonly extended_from: Date? = none,  // The deadline that it opened with, if that's another.
  pub readonly representment: Entry? = none,
  pub readonly second_chargeback: Entry? = none,
  pub readonly voided: List<Entry> = [],  // Representments that were late.
  pub readonly events: List<Event> = [],  // In the order in which they happened.
}
  // A deadline is never earlier than the one that the case opened with.
  claim if @extended_from is some(original) { original < @deadline }

  // A representment only stands if it was in time, and only a late one is voided.
  claim if @representment is some(answer) {
    @chargeback.date <= answer.date <= @deadline and answer.cents <= @chargeback.cents
  }
  claim every late in @voided { late.date > @deadline }

  // A second cycle only comes after a representment.
  claim if @second_chargeback is some(second) {
    @representment is some(answer) and second.date >= answer.date and second.cents <= answer.cents
  }

  // A case is settled at most once, and not before its deadline. A representment that comes after
  // that is the very next event, since there can't be a second chargeback yet. A ruling is on the
  // whole of a second chargeback, and isn't dated before it.
  claim @events.count(event => event.kind is :settled) <= 1
  claim every at, event in @events {
    match event.kind {
      :settled => event.date >= @deadline
        and event.cents
          == if @events.get(1)?.kind == :taken_back {
            @chargeback.cents
          } else {
            @chargeback.cents - (@representment?.cents else 0)
          }
      :taken_back => at == 1
        and @events[0].kind is :settled
        and @representment is some(answer)
        and event.date == answer.date
        and event.cents == answer.cents
      :ruled_won | :ruled_lost => @second_chargeback is some(second)
        and event.date >= second.date
        and event.cents == second.cents
    }
  }

  // No ruling overturns one with a later date. This is claimed of new events only, since an older
  // book's rulings may be in any order.
  claim every method {
    every at in (old @events).size..@events.size {
      @events[at].kind.ruling is none or not has_ruling_after(@events[..at], @events[at].date)
    }
  }

pub Case is Json

pub fn Case.new(chargeback: Entry, deadline: Date) -> Case {
  claim result.chargeback == chargeback and result.deadline == deadline
  claim result.extended_from is none
  claim result.representment is none and result.second_chargeback is none
  claim result.voided.is_empty() and result.events.is_empty()

  Case { chargeback, deadline }
}

pub fn Case.opening_deadline(self) -> Date { @extended_from else @deadline }

pub fn Case.cycle(self) -> Cycle {
  if @second_chargeback is not none { return :second_chargeback }
  if @representment is not none { :representment } else { :chargeback }
}

pub fn Case.disputed_cents(self) -> Int {
  claim 0 <= result <= @chargeback.cents
  claim result == (@cents_awaiting_settlement() else 0) + (@awaiting_ruling()?.cents else 0)

  unanswered = if @is_settled() { 0 } else { @unanswered_cents() }
  unanswered + if @ruling() is none { @second_cents() } else { 0 }
}

pub fn Case.won_cents(self) -> Int {
  // Every cent that was charged back is in exactly one place.
  claim result >= 0 and @given_back_cents() >= 0
  claim @disputed_cents() + result + @given_back_cents() == @chargeback.cents

  // No record wins anything by itself.
  claim if @events.is_empty() { result == 0 }

  unanswered = if @is_settled() { @unanswered_cents() } else { 0 }
  unanswered + if @ruling() == :won { @second_cents() } else { 0 }
}

pub fn Case.is_open(self) -> Bool { @disputed_cents() > 0 }

fn Case.unanswered_cents(self) -> Int { @chargeback.cents - (@representment?.cents else 0) }

fn Case.second_cents(self) -> Int { @second_chargeback?.cents else 0 }

pub fn Case.is_settled(self) -> Bool { @events.any(event => event.kind is :settled) }

pub fn Case.ruling(self) -> Ruling? { (try @standing_ruling()).kind.ruling }

// It's the last one that was entered, even if an older book has them out of order.
fn Case.standing_ruling(self) -> Event? {
  @events.last_where(event => event.kind.ruling is not none)
}

// Returns the amount of the unanswered part if it's in dispute.
pub fn Case.cents_awaiting_settlement(self) -> Cents? {
  if @is_settled() { none } else { Cents.of(@unanswered_cents()) }
}

// Returns the second chargeback if it's in dispute.
pub fn Case.awaiting_ruling(self) -> Entry? {
  if @ruling() is none { @second_chargeback } else { none }
}

// The date of the case's latest record, even a voided one.
pub fn Case.latest_date(self) -> Date {
  claim every date: Date { (result >= date) == @has_record_since(date) }

  var latest = (@second_chargeback else @representment else @chargeback).date
  for late in @voided { latest = max(latest, late.date) }
  latest
}

pub fn Case.keys(self) -> List<RecordKey> {
  claim every key: RecordKey { result.has(key) == @has(key) }

  var keys = @voided.map(late => late.key(:representment))
  keys.push(@chargeback.key(:chargeback))
  if @representment is some(answer) { keys.push(answer.key(:representment)) }
  if @second_chargeback is some(second) { keys.push(second.key(:second_chargeback)) }
  keys
}

// Takes a record that's known not to be a duplicate.
pub fn Case.add(edit self, cycle: Cycle, entry: Entry) -> Outcome {
  claim @continues(old self)
  claim @is_settled() == (old self).is_settled() and @ruling() == (old self).ruling()
  claim (result is :new_cycle | :taken_back) == (old self).awaits(cycle, entry)
  claim (result is :voided(_)) == (cycle is :representment and entry.date > @deadline)
  claim match result {
    :new_cycle | :taken_back => @cycle() == cycle
      and (result is :taken_back) == (cycle is :representment and (old self).is_settled())
      and cycle.step == (old self).cycle().step + 1
      and @is_moved_on(old self, cycle, entry)
    :voided(deadline) => deadline == @deadline and @has_just_voided(old self, entry)
    :rejected(_) => self == old self
    :new_case | :duplicate(_) => false
  }

  if cycle is :representment and entry.date > @deadline {
    @voided.push(entry)
    return :voided(@deadline)
  }

  if cycle.step <= @cycle().step { return :rejected(:cycle_passed) }

  if cycle is :representment {
    if check_answer(entry, @chargeback) is some(reason) { return :rejected(reason) }
    is_settled = @is_settled()
    @representment = entry
    if is_settled {
      @events.push(Event { kind: :taken_back, date: entry.date, cents: entry.cents })
      return :taken_back
    }
  } else {
    representment = @representment else return :rejected(:no_representment)
    if check_answer(entry, representment) is some(reason) { return :rejected(reason) }
    @second_chargeback = entry
  }

  :new_cycle
}

// Wins the unanswered part, if it's in dispute and `date` has reached its deadline, and returns its
// amount.
pub fn Case.settle(edit self, date: Date) -> Cents? {
  claim @is_settled_from(old self, date)
  claim result == if @deadline <= date { (old self).cents_awaiting_settlement() } else { none }

  if date < @deadline { return none }

  cents = try @cents_awaiting_settlement()
  @events.push(Event { kind: :settled, date, cents })
  cents
}

// Returns the reason why the case can't have this ruling on `date`, if there is one. The order of
// the checks chooses the message. A date that's before the opposite ruling may be before the second
// chargeback too, and the message then gives the ruling's date, since that's the one to reach.
pub fn Case.check_ruling(self, ruling: Ruling, date: Date) -> RulingRefusal? {
  claim (result is none) == @allows_ruling(ruling, date)

  second = @second_chargeback else return :no_second_chargeback
  if @standing_ruling() is some(standing)
      and standing.kind.ruling != ruling
      and date < standing.date {
    return :superseded(standing.date)
  }

  if date < second.date { :before_second_chargeback } else { none }
}

// Enters a ruling, and returns the second chargeback that it decides. Returns none if the same
// result stands already.
pub fn Case.rule(edit self, ruling: Ruling, date: Date) -> Entry? {
  require @check_ruling(ruling, date) is none
  claim @is_ruled_from(old self, ruling, date)
  claim result == if (old self).ruling() == ruling { none } else { @second_chargeback }

  if @ruling() == ruling { return none }

  second = @second_chargeback else panic("only a second chargeback gets a ruling")
  kind: EventKind = match ruling {
    :won => :ruled_won
    :lost => :ruled_lost
  }

  @events.push(Event { kind, date, cents: second.cents })
  second
}

// Returns the reason why the case can't have `date` as its deadline, if there is one. Of several,
// it gives the first that's checked.
pub fn Case.check_extension(self, date: Date) -> ExtensionRefusal? {
  claim (result is none) == @allows_deadline(date)

  if date < @opening_deadline() { return :before_opening_deadline }
  if @representment is some(answer) and answer.date > date { return :answer_would_be_late }
  if @voided.any(late => late.date <= date) { return :voided_would_be_in_time }
  if @events.any(event => event.kind is :settled and event.date < date) { return :settled_earlier }
  none
}

// Makes `date` the deadline, and returns the one that it replaces. Returns none if it's the
// deadline already.
pub fn Case.extend(edit self, date: Date) -> Date? {
  require @check_extension(date) is none
  claim @is_extended_from(old self, date)
  claim result == if old @deadline == date { none } else { some(old @deadline) }
  claim if result is none { self == old self }

  if date == @deadline { return none }

  replaced = @deadline
  original = @opening_deadline()
  @extended_from = if date == original { none } else { original }
  @deadline = date
  replaced
}

// Returns the reason why `answer` can't follow `answered`, if there is one.
fn check_answer(answer: Entry, answered: Entry) -> Rejection? {
  if answer.date < answered.date { return :before_what_it_answers }
  if answer.cents > answered.cents { :too_large } else { none }
}
