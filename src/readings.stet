// What one line of a file says, whatever its layout.
import ./fields
import ./records { Entry, Id, Record }
import ./settings_file { Acquirer, Fields }

pub type Reading =
  | record(Record)
  | unreadable(reason: Text)
  | skipped  // It's blank, or a header or a trailer.

data BadField { reason: Text }

pub fn of_cells(cells: Fields<Text>, acquirer: Acquirer) -> Reading {
  record = read_record(cells, acquirer) catch e { return :unreadable(e.reason) }
  :record(record)
}

fn read_record(cells: Fields<Text>, acquirer: Acquirer) -> Record {
  transaction = read_id(cells.transaction, "transaction")
  reference = read_id(cells.reference, "reference")
  cycle = acquirer.cycles.get(cells.cycle.trim())
    else fail BadField { reason: "the cycle isn't one of {acquirer.cycles.keys().join(", ")}" }
  cents = fields.parse_cents(cells.amount.trim(), acquirer.amounts)
    else fail BadField { reason: "the amount isn't a positive one like {acquirer.amounts.example}" }
  date = fields.parse_date(cells.date.trim(), acquirer.dates)
    else fail BadField { reason: "the date isn't a real one like {acquirer.dates}" }

  Record { transaction, cycle, entry: Entry { acquirer: acquirer.name, reference, cents, date } }
}

fn read_id(cell: Str, field: Str) -> Id {
  Id.of(cell.trim()) else fail BadField { reason: "the {field} is blank, or isn't printable ASCII" }
}
