// The case book: every case by its card transaction, and the total that's in dispute.
import maps
import time { Date }
import ./calendar { Calendar }
import ./cases { Case, ExtensionRefusal, Ruling, RulingRefusal }
import ./records { Cents, Entry, Id, RecordKey, Outcome, Record }

pub type Book {
  pub readonly cases: Map<Id, Case> = Map(),
  pub readonly disputed_cents: i128 = 0,
  filed_under: Map<RecordKey, Id> = Map(),  // The transaction whose case has each record.
}
  claim @disputed_cents
    == maps.sum(@cases, case => if case.is_open() { case.disputed_cents() } else { 0 })

  // `filed_under` has every record of every case, and no others.
  claim every transaction, case in @cases {
    every key: RecordKey {
      if case.has(key) { @filed_under.get(key) == transaction }
    }
  }
  claim every key, transaction in @filed_under {
    @cases.get(transaction) is some(case) and case.has(key)
  }

pub fn Book.new() -> Book { Book {} }

pub data SharedRecord { transaction: Id }

// Puts back a case that was saved. Fails if another case has one of its records.
pub fn Book.restore(edit self, transaction: Id, take case: Case) {
  require not @cases.has(transaction)
  claim if succeeds { @cases.get(transaction) == old case }
  claim every other: Id {
    other == transaction or @cases.get(other) == (old @cases).get(other)
  }

  keys = case.keys()
  if keys.any(key => @filed_under.has(key)) { fail SharedRecord { transaction } }

  for at, key in keys {
    invariant every other: RecordKey {
      @filed_under.get(other)
        == if keys[..at].has(other) { some(transaction) } else { (old @filed_under).get(other) }
    }

    @filed_under[key] = transaction
  }

  @disputed_cents += case.disputed_cents()
  @cases[transaction] = case
}

pub fn Book.open_cases(self) -> Int { @cases.count((_, case) => case.is_open()) }

pub fn Book.won_cents(self) -> i128 { maps.sum(@cases, case => case.won_cents()) }

// A case's unanswered part, or its second chargeback. The two are decided separately.
pub data Part {
  transaction: Id,
  date: Date,  // An unanswered part's deadline, or a second chargeback's own date.
  cents: Cents,
  acquirer: Id,
  reference: Id,
}

fn Part.unanswered(transaction: Id, case: Case, cents: Cents) -> Part {
  Entry { acquirer, reference, .. } = case.chargeback
  Part { transaction, date: case.deadline, cents, acquirer, reference }
}

fn Part.second_chargeback(transaction: Id, take second: Entry) -> Part {
  Entry { acquirer, reference, cents, date } = take second
  Part { transaction, date, cents, acquirer, reference }
}

pub fn Book.awaiting_settlement(self) -> List<Part> {
  @cases.filter_map(
    (transaction, case) => Part.unanswered(transaction, case, try case.cents_awaiting_settlement())
  )
}

pub fn Book.awaiting_ruling(self) -> List<Part> {
  @cases.filter_map(
    (transaction, case) => Part.second_chargeback(transaction, try case.awaiting_ruling())
  )
}

spec fn Book.has_original_of(self, record: Record) -> Bool {
  any _, case in @cases { case.has_original_of(record) }
}

// Whether the two books have the same cases with the same records, whatever has been decided.
spec fn Book.has_same_records(self, other: Book) -> Bool {
  every transaction: Id {
    match @cases.get(transaction) {
      some(case) => other.cases.get(transaction) is some(twin) and case.has_same_records(twin)
      none => not other.cases.has(transaction)
    }
  }
}

pub fn Book.add(edit self, record: Record, calendar: Calendar) -> Outcome {
  // A duplicate is any record that's already in a case's history, and it changes nothing.
  claim (result is :duplicate(_)) == (old self).has_original_of(record)
  claim if result is :duplicate(original) {
    @cases.get(original) is some(case) and case.has_original_of(record)
  }

  claim if result is :duplicate(_) | :rejected(_) {
    identical(self, old self)
  } else {
    @has_original_of(record)
  }

  // No history is lost, and no other transaction's case is touched.
  claim every transaction, was in old @cases {
    @cases.get(transaction) is some(case) and case.continues(was)
  }

  claim every other: Id {
    other == record.transaction or @cases.get(other) == (old @cases).get(other)
  }

  // What a new record does to its own case.
  claim result is :duplicate(_) or match (old @cases).get(record.transaction) {
    some(was) => (result is :new_cycle | :taken_back) == was.awaits(record.cycle, record.entry)
      and (result is :taken_back)
        == (was.awaits(record.cycle, record.entry)
          and record.cycle is :representment
          and was.is_settled())
      and (result is :voided(_))
        == (record.cycle is :representment and record.entry.date > was.deadline)
    none => if record.cycle is :chargeback
        and calendar.holidays_from is some(first)
        and record.entry.date < first {
      result is :rejected(:before_holidays)
    } else if record.cycle is :chargeback
        and calendar.deadline(record.entry.date) is some(deadline) {
      if calendar.holidays_through is some(last) and deadline > last {
        result is :rejected(:past_holidays)
      } else {
        result is :new_case and @cases.get(record.transaction) == Case(record.entry, deadline)
      }
    } else {
      result is :rejected(_)
    }
  }

  // No case opens with a deadline that a holiday which isn't listed yet could move.
  claim if calendar.holidays_through is some(last) {
    every transaction, case in @cases { (old @cases).has(transaction) or case.deadline <= last }
  }

  // Nor does one open with a chargeback from before the list begins.
  claim if calendar.holidays_from is some(first) {
    every transaction, case in @cases {
      (old @cases).has(transaction) or case.chargeback.date >= first
    }
  }

  // A later record is kept in its case exactly as it was sent, and nothing else there changes.
  claim if (old @cases).get(record.transaction) is some(was) {
    @cases.get(record.transaction) is some(case) and match result {
      :new_cycle | :taken_back => case.is_moved_on(was, record.cycle, record.entry)
      :voided(deadline) => deadline == was.deadline and case.has_just_voided(was, record.entry)
      :duplicate(_) | :rejected(_) => case == was
      :new_case => false
    }
  }

  // The money that moves.
  claim @disputed_cents - old @disputed_cents == match result {
    :new_case | :new_cycle => if record.cycle is :representment {
      -record.entry.cents
    } else {
      record.entry.cents
    }
    :taken_back | :duplicate(_) | :voided(_) | :rejected(_) => 0
  }

  claim @won_cents() - (old self).won_cents()
    == if result is :taken_back { -record.entry.cents } else { 0 }

  key = record.key()
  if @filed_under.get(key) is some(transaction) { return :duplicate(transaction) }

  edit case = @cases.get(record.transaction) else return @open_case(record, calendar)
  cents_before = case.disputed_cents()
  outcome = case.add(record.cycle, record.entry)
  if outcome is :rejected(_) { return outcome }

  @disputed_cents += case.disputed_cents() - cents_before
  @filed_under[key] = record.transaction
  outcome
}

fn Book.open_case(edit self, record: Record, calendar: Calendar) -> Outcome {
  proved require not @cases.has(record.transaction) and not @filed_under.has(record.key())

  if record.cycle is not :chargeback { return :rejected(:no_case) }
  if not calendar.knows_holidays_from(record.entry.date) { return :rejected(:before_holidays) }
  deadline = calendar.deadline(record.entry.date) else return :rejected(:no_deadline)
  if not calendar.knows_holidays_through(deadline) { return :rejected(:past_holidays) }

  @cases[record.transaction] = Case(record.entry, deadline)
  @disputed_cents += record.entry.cents
  @filed_under[record.key()] = record.transaction
  :new_case
}

// No record is as late as the day that was to be settled, so its files can't be in.
pub data FilesNotIn { latest_record: Date? }

// Wins each unanswered part in dispute whose deadline is on or before `date`, and returns them.
pub fn Book.settle(edit self, date: Date) -> List<Part> {
  claim succeeds == any _, case in old @cases { case.has_record_since(date) }
  claim if fails { identical(self, old self) }
  claim @has_same_records(old self)
  claim if succeeds {
    every transaction, was in old @cases {
      @cases.get(transaction) is some(case) and case.is_settled_from(was, date)
    }
  }

  latest_record = @cases.map((_, case) => case.latest_date()).max()
  if latest_record is not some(latest) or latest < date { fail FilesNotIn { latest_record } }

  var won = List<Part>()
  for transaction, edit case in @cases {
    cents = case.settle(date) else continue
    @disputed_cents -= cents
    won.push(Part.unanswered(transaction, case, cents))
  }

  won
}

// A second chargeback that a ruling has decided, and whether that replaced the opposite result.
pub data Ruled { part: Part, is_overturned: Bool }

pub data RulingRefused { transaction: Id, reason: RulingRefusal }

fn Book.check_ruling(self, transaction: Id, ruling: Ruling, date: Date) -> RulingRefusal? {
  case = @cases.get(transaction) else return :no_second_chargeback
  case.check_ruling(ruling, date)
}

// Enters a ruling on all of these cases or on none, and returns the second chargebacks that it
// decides.
pub fn Book.rule(edit self, ruling: Ruling, date: Date, transactions: [Id]) -> List<Ruled> {
  claim succeeds == every transaction in transactions {
    (old @cases).get(transaction) is some(case) and case.allows_ruling(ruling, date)
  }

  claim if fails { identical(self, old self) }
  claim @has_same_records(old self)
  claim if succeeds {
    every transaction, was in old @cases {
      @cases.get(transaction) is some(case)
        and if transactions.has(transaction) {
          case.is_ruled_from(was, ruling, date)
        } else {
          case == was
        }
    }
  }

  for transaction in transactions {
    if @check_ruling(transaction, ruling, date) is some(reason) {
      fail RulingRefused { transaction, reason }
    }
  }

  var ruled = List<Ruled>()
  for at, transaction in transactions {
    invariant every id, was in old @cases {
      @cases.get(id) is some(case)
        and if transactions[..at].has(id) {
          case.is_ruled_from(was, ruling, date)
        } else {
          case == was
        }
    }

    edit case = @cases[transaction]
    is_overturned = case.ruling() is not none

    // allow(slow-guard): it only looks through this case's own history.
    second = case.rule(ruling, date) else continue
    if not is_overturned { @disputed_cents -= second.cents }
    ruled.push(Ruled { part: Part.second_chargeback(transaction, second), is_overturned })
  }

  ruled
}

pub data Extension { transaction: Id, replaced: Date }

pub data ExtensionRefused { transaction: Id, reason: ExtensionRefusal }

fn Book.check_extension(self, transaction: Id, date: Date) -> ExtensionRefusal? {
  case = @cases.get(transaction) else return :no_case
  case.check_extension(date)
}

// Makes `date` the deadline of all of these cases or of none, and returns those that it changes.
pub fn Book.extend(edit self, date: Date, transactions: [Id]) -> List<Extension> {
  claim succeeds == every transaction in transactions {
    (old @cases).get(transaction) is some(case) and case.allows_deadline(date)
  }

  claim if fails { identical(self, old self) }
  claim every other: Id {
    transactions.has(other) or @cases.get(other) == (old @cases).get(other)
  }

  claim if succeeds {
    every transaction in transactions {
      (old @cases).get(transaction) is some(was)
        and @cases.get(transaction) is some(case)
        and case.is_extended_from(was, date)
    }
  }

  // No money moves.
  claim @disputed_cents == old @disputed_cents and @won_cents() == (old self).won_cents()

  for transaction in transactions {
    if @check_extension(transaction, date) is some(reason) {
      fail ExtensionRefused { transaction, reason }
    }
  }

  var extended = List<Extension>()
  for at, transaction in transactions {
    invariant @won_cents() == (old self).won_cents()
    invariant every id, was in old @cases {
      @cases.get(id) is some(case)
        and if transactions[..at].has(id) { case.is_extended_from(was, date) } else { case == was }
    }

    // allow(slow-guard): it only looks through this case's own history.
    replaced = @cases[transaction].extend(date) else continue
    extended.push(Extension { transaction, replaced })
  }

  extended
}

// Nobody is charged twice: once the book has taken a record, sending it again changes nothing, even
// with another date, for another transaction or after the settings have changed.
pub fn resending_is_harmless(
  take book: Book,
  record: Record,
  transaction: Id,
  date: Date,
  calendars: (Calendar, Calendar),
) -> Bool {
  claim result

  var once = book
  if once.add(record, calendars.0) is :rejected(_) { return true }

  var twice = copy once
  resent = Record { transaction, cycle: record.cycle, entry: Entry { ..record.entry, date } }
  twice.add(resent, calendars.1) is :duplicate(_) and twice == once
}

// What's been decided never changes what becomes of a record. Settling and rulings leave a book's
// records as they were, and two books with the same records treat the next one alike.
pub fn deciding_changes_no_outcome(
  take decided: Book,
  take undecided: Book,
  record: Record,
  calendar: Calendar,
) -> ProofOnly<Bool> {
  proved require decided.has_same_records(undecided)
  claim result

  prove decided.filed_under.get(record.key()) == undecided.filed_under.get(record.key())
  var first = decided, second = undecided
  outcomes = (first.add(record, calendar), second.add(record, calendar))
  is_alike =
    outcomes.0 == outcomes.1 or outcomes is (:new_cycle | :taken_back, :new_cycle | :taken_back)
  prove is_alike

  // The other cases are untouched, which leaves only the record's own to compare.
  prove every other: Id {
    other == record.transaction
      or (first.cases.get(other) == (old decided).cases.get(other)
        and second.cases.get(other) == (old undecided).cases.get(other))
  }

  prove match first.cases.get(record.transaction) {
    some(case) => second.cases.get(record.transaction) is some(twin) and case.has_same_records(twin)
    none => not second.cases.has(record.transaction)
  }

  proof_only(is_alike and first.has_same_records(second))
}
