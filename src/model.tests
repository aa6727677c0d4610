// A slow, plain version of the book, and a small world of records to try both on. The deadline is
// five business days, with no holidays, unless it's been extended.
import time { Date }
import ./cases { Ruling }
import ./helpers { january }
import ./records { Cycle, Entry, Id, Record }

pub type Name = a | b
pub type SmallCents = Int where 1 <= it <= 3
pub type SmallDay = Int where 1 <= it <= 16

// There are few of each thing, so that records often meet.
pub data Sample {
  transaction: Name,
  acquirer: Name,
  reference: Name,
  cycle: Cycle,
  cents: SmallCents,
  day: SmallDay,
}

pub fn Sample.record(self) -> Record {
  entry = Entry {
    acquirer: @acquirer.name,
    reference: @reference.name,
    cents: @cents,
    date: january(@day),
  }

  Record { transaction: @transaction.name, cycle: @cycle, entry }
}

pub type Step =
  | merge(Sample)
  | settle(SmallDay)
  | rule(Ruling, SmallDay, List<Name>)
  | extend(SmallDay, List<Name>)

pub type Verdict = new_case | new_cycle | duplicate | voided | rejected

pub data Model {
  standing: List<Record> = [],
  voided: List<Record> = [],
  holidays_from: Date? = none,
  holidays_through: Date? = none,
  won_by_settling: Map<Id, Int> = Map(),
  settled_on: Map<Id, Date> = Map(),
  rulings: Map<Id, Ruling> = Map(),
  ruled_on: Map<Id, Date> = Map(),
  extensions: Map<Id, Date> = Map(),
}

pub fn Model.add(edit self, sent: Record) -> Verdict {
  verdict = @judge(sent)
  if verdict is :new_case | :new_cycle { @standing.push(sent) }
  if verdict is :voided { @voided.push(sent) }
  if verdict is :new_cycle and sent.cycle is :representment {
    if edit @won_by_settling.get(sent.transaction) is some(won) { won -= sent.entry.cents }
  }

  verdict
}

pub fn Model.disputed_cents(self) -> Int {
  @standing.sum(kept => kept.entry.cents * if kept.cycle is :representment { -1 } else { 1 })
    - @won_cents()
    - @ruled_cents(:lost)
}

pub fn Model.won_cents(self) -> Int { @won_by_settling.values().sum() + @ruled_cents(:won) }

fn Model.ruled_cents(self, ruling: Ruling) -> Int {
  @standing
    .filter(kept => kept.cycle is :second_chargeback and @rulings.get(kept.transaction) == ruling)
    .sum(kept => Int(kept.entry.cents))
}

// Returns each transaction that's won and its amount, or none if the date is refused.
pub fn Model.settle(edit self, date: Date) -> List<(Id, Int)>? {
  if (@standing + @voided).all(kept => kept.entry.date < date) { return none }

  var won = List<(Id, Int)>()
  for Record { transaction, entry, .. } in @standing.filter(kept => kept.cycle is :chargeback) {
    cents = entry.cents - (@standing_entry(transaction, :representment)?.cents else 0)
    is_due = match @extensions.get(transaction) {
      some(deadline) => deadline <= date
      none => has_five_days(entry.date, date)
    }

    if cents > 0 and is_due and not @won_by_settling.has(transaction) {
      @settled_on[transaction] = date
      @won_by_settling[transaction] = cents
      won.push((transaction, cents))
    }
  }

  won
}

// Returns each transaction that's decided, its amount and whether it was overturned, or none if the
// ruling is refused.
pub fn Model.rule(
  edit self,
  ruling: Ruling,
  date: Date,
  transactions: [Id],
) -> List<(Id, Int, Bool)>? {
  var rulings = copy @rulings, ruled_on = copy @ruled_on, ruled = List<(Id, Int, Bool)>()
  for transaction in transactions {
    second = try @standing_entry(transaction, :second_chargeback)
    if second.date > date { return none }
    if rulings.get(transaction) != ruling {
      if ruled_on.get(transaction) is some(standing) and date < standing { return none }
      ruled.push((transaction, second.cents, rulings.has(transaction)))
      ruled_on[transaction] = date
    }

    rulings[transaction] = ruling
  }

  @rulings = rulings
  @ruled_on = ruled_on
  ruled
}

// Returns each transaction whose deadline changes and the one that it had, or none if the date is
// refused.
pub fn Model.extend(edit self, date: Date, transactions: [Id]) -> List<(Id, Date)>? {
  var extended = copy self, changed = List<(Id, Date)>()
  for transaction in transactions {
    charged_back = (try @standing_entry(transaction, :chargeback)).date
    opened_with =
      try charged_back.through(date).first_where(day => has_five_days(charged_back, day))
    was = extended.extensions.get(transaction) else opened_with
    if was != date { changed.push((transaction, was)) }
    extended.extensions[transaction] = date
  }

  if not extended.is_fair() { return none }

  @extensions = extended.extensions
  changed
}

// Whether the late representments are just the voided ones, and nothing was won early.
fn Model.is_fair(self) -> Bool {
  @voided.all(kept => @is_late_answer(kept))
    and not @standing.any(kept => @is_late_answer(kept))
    and @extensions.all((id, deadline) => @settled_on.get(id) is not some(day) or day >= deadline)
}

fn Model.is_late_answer(self, sent: Record) -> Bool {
  if sent.cycle is not :representment { return false }
  if @extensions.get(sent.transaction) is some(deadline) { return sent.entry.date > deadline }
  chargeback = @standing_entry(sent.transaction, :chargeback) else panic("it has a case")
  is_late(chargeback.date, sent.entry.date)
}

fn Model.standing_entry(self, transaction: Id, cycle: Cycle) -> Entry? {
  @standing.first_where(kept => kept.transaction == transaction and kept.cycle == cycle)?.entry
}

fn Model.judge(self, sent: Record) -> Verdict {
  if (@standing + @voided).any(kept => is_resent(sent, kept)) { return :duplicate }

  history = @standing.filter(kept => kept.transaction == sent.transaction)
  latest = history.last() else {
    is_covered = (@holidays_from is not some(first) or first <= sent.entry.date)
      and (@holidays_through is not some(last) or has_five_days(sent.entry.date, last))
    return if sent.cycle is :chargeback and is_covered { :new_case } else { :rejected }
  }

  if @is_late_answer(sent) { return :voided }

  is_next = (latest.cycle, sent.cycle) is (:chargeback, :representment)
    | (:representment, :second_chargeback)
  fits = sent.entry.date >= latest.entry.date and sent.entry.cents <= latest.entry.cents
  if is_next and fits { :new_cycle } else { :rejected }
}

fn is_resent(sent: Record, kept: Record) -> Bool {
  sent.cycle == kept.cycle and Entry { ..sent.entry, date: kept.entry.date } == kept.entry
}

fn has_five_days(charged_back: Date, last: Date) -> Bool {
  charged_back.through(last).count(day => day > charged_back and day.weekday() <= 5) >= 5
}

// An answer is late if five business days went by between the chargeback's day and its own.
fn is_late(charged_back: Date, answered: Date) -> Bool {
  charged_back.through(answered).count(day => charged_back < day < answered and day.weekday() <= 5)
    >= 5
}
