// What an acquirer sends, whatever its layout, and what can become of it.
import json { Json }
import time { Date }

// The name of a transaction, a reference or an acquirer. It's safe to print.
pub type Id = Text
  where it.size > 0 and it.bytes.all(byte => byte is ' '..='~'),
    "must be printable ASCII, and not empty"

pub type Cents = Int where it > 0

pub table Cycle     | step: Int | title: Str {
  chargeback        | 1         | "chargeback"
  representment     | 2         | "representment"
  second_chargeback | 3         | "second chargeback"
}

// What a case keeps of a record, exactly as it was sent.
pub data Entry { acquirer: Id, reference: Id, cents: Cents, date: Date }
pub Entry is Json

pub data Record { transaction: Id, cycle: Cycle, entry: Entry }

// What makes a duplicate. This is kept apart from the keys below, so that it can check them.
pub spec fn Record.repeats(self, cycle: Cycle, earlier: Entry) -> Bool {
  @entry.acquirer == earlier.acquirer
    and @entry.reference == earlier.reference
    and @cycle == cycle
    and @entry.cents == earlier.cents
}

// Two records with the same key are one record that was sent twice.
pub data RecordKey { acquirer: Id, reference: Id, cycle: Cycle, cents: Cents }

pub fn Entry.key(self, cycle: Cycle) -> RecordKey {
  RecordKey { acquirer: @acquirer, reference: @reference, cycle, cents: @cents }
}

pub fn Record.key(self) -> RecordKey { @entry.key(@cycle) }

pub type Outcome =
  | new_case
  | new_cycle
  | taken_back  // A new cycle too: a representment that comes out of what its case had won.
  | duplicate(original_transaction: Id)
  | voided(deadline: Date)
  | rejected(Rejection)

pub table Rejection      | message: Str {
  no_case                | "no chargeback came before it"
  before_holidays        | "it's dated before holidays_from"
  no_deadline            | "its deadline would be after the year 9999"
  past_holidays          | "its deadline is after holidays_through"
  cycle_passed           | "the case has already had this cycle"
  no_representment       | "no valid representment came before it"
  before_what_it_answers | "it's dated before the record that it answers"
  too_large              | "it's for more than the record that it answers"
}
