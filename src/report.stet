// The text that people read.
import time { Date }
import unicode
import ./books { Book, Extension, Part, Ruled }
import ./cases { Case, Ruling }
import ./fields { format_cents }
import ./merge { Decision, Merged }
import ./records { Cents, Cycle, Entry, Id, Outcome }

table Section | title: Str {
  new_cases   | "New cases"
  new_cycles  | "New cycles"
  duplicates  | "Duplicates"
  voided      | "Voided"
  rejected    | "Rejected"
}

table section_of(outcome: Outcome) -> Section {
  :new_case     => :new_cases
  :new_cycle    => :new_cycles
  :taken_back   => :new_cycles
  :duplicate(_) => :duplicates
  :voided(_)    => :voided
  :rejected(_)  => :rejected
}

// Lists what became of every line of the files.
pub fn of_merge(merged: Merged, file_names: [Text], book: Book) -> Text {
  var report = ""
  for section in Section.all {
    rows = merged.decisions.filter_map(decision => {
      if section_of(decision.outcome) != section { return none }
      decision_row(decision, file_names[decision.file])
    })

    report.add(titled_table(section.title, rows, [:left, :left, :left, :right]))
  }

  var unreadable = List<List<Text>>()
  for file, bad_lines in merged.bad_lines {
    for bad in bad_lines {
      unreadable.push(["{file_names[file]}:{bad.line}", bad.reason])
    }
  }

  report.add(titled_table("Unreadable lines", unreadable, []))
  report + summary(book)
}

fn decision_row(decision: Decision, file_name: Str) -> List<Text> {
  record = decision.row.record
  var row: List<Text> = [record.transaction]
  row.append(record_cells(record.cycle, record.entry))
  row.push("{file_name}:{decision.row.line}")

  match decision.outcome {
    :new_case | :new_cycle => {}
    :taken_back => row.push("taken back from what was won")
    :duplicate(original) => if original != record.transaction {
      row.push("first sent for {original}")
    }
    :voided(deadline) => row.push("the deadline was {deadline}")
    :rejected(reason) => row.push(reason.message)
  }

  row
}

fn titled_table(title: Str, rows: [List<Text>], alignments: [unicode.Align]) -> Text {
  "{title}: {rows.size}\n{indented_table(rows, alignments)}"
}

pub fn of_settlement(take won: List<Part>, book: Book) -> Text {
  parts_table("Won", won) + summary(book)
}

pub fn of_ruling(ruling: Ruling, take ruled: List<Ruled>, book: Book) -> Text {
  ruled.sort_by(one => order_of(one.part))
  rows = ruled.map(one => {
    row = part_cells(one.part)
    if one.is_overturned { row + ["overturned"] } else { row }
  })

  titled_table("Ruled {ruling.name}", rows, [:left, :left, :right]) + summary(book)
}

pub fn of_extension(take extended: List<Extension>, book: Book) -> Text {
  extended.sort_by(extension => extension.transaction[..])
  rows = extended.map(extension => {
    case = book.cases[extension.transaction]
    Entry { acquirer, reference, cents, .. } = case.chargeback
    cells(extension.transaction, case.deadline, cents, acquirer, reference)
      + ["was {extension.replaced}"]
  })

  titled_table("Extended", rows, [:left, :left, :right]) + summary(book)
}

// Lists everything that's in dispute.
pub fn of_due(book: Book) -> Text {
  parts_table("Awaiting settlement", book.awaiting_settlement())
    + parts_table("Awaiting a ruling", book.awaiting_ruling())
    + summary(book)
}

fn parts_table(title: Str, take parts: List<Part>) -> Text {
  parts.sort_by(part => order_of(part))
  titled_table(title, parts.map(part => part_cells(part)), [:left, :left, :right])
}

fn order_of(part: Part) -> (Date, Str) { (part.date, part.transaction[..]) }

// Gives a case's state, its records in order of date, and then its events as they happened.
pub fn of_case(transaction: Id, case: Case) -> Text {
  var history = List<(Date, List<Text>)>()
  history.push((case.chargeback.date, record_cells(:chargeback, case.chargeback)))
  if case.representment is some(answer) {
    history.push((answer.date, record_cells(:representment, answer)))
  }

  if case.second_chargeback is some(second) {
    history.push((second.date, record_cells(:second_chargeback, second)))
  }

  for late in case.voided {
    history.push((late.date, record_cells(:representment, late) + ["voided"]))
  }

  var rows = history.sorted_by(dated => dated.0).map(dated => dated.1)
  for event in case.events {
    rows.push([event.kind.title, "{event.date}", format_cents(event.cents)])
  }

  state = if case.is_open() { "{format_cents(case.disputed_cents())} in dispute" } else { "closed" }
  extension = if case.extended_from is some(original) { " (extended from {original})" } else { "" }
  heading =
    "{transaction}: {state}, deadline {case.deadline}{extension}{won_ending(case.won_cents())}"
  "{heading}\n{indented_table(rows, [:left, :left, :right])}"
}

fn record_cells(cycle: Cycle, entry: Entry) -> List<Text> {
  cells(cycle.title, entry.date, entry.cents, entry.acquirer, entry.reference)
}

fn part_cells(part: Part) -> List<Text> {
  cells(part.transaction, part.date, part.cents, part.acquirer, part.reference)
}

// The columns that the tables have in common.
fn cells(label: Str, date: Date, cents: Cents, acquirer: Id, reference: Id) -> List<Text> {
  [label, "{date}", format_cents(cents), acquirer, reference]
}

const length_band = 200  // In bytes. The rows of any ordinary table are all in the first band.

// Only rows of a like length are lined up together, so that one huge cell doesn't widen them all.
fn indented_table(rows: [List<Text>], alignments: [unicode.Align]) -> Text {
  var output = ""
  for run in rows.chunks_by(row => (row.map(cell => cell.size).max() else 0) / length_band) {
    for line in unicode.format_table(run, alignments).lines() { output.add("  {line}\n") }
  }

  output
}

pub fn summary(book: Book) -> Text {
  cases = if book.cases.size == 1 { "1 case" } else { "{book.cases.size} cases" }
  disputed = "{format_cents(book.disputed_cents)} in dispute"
  "Book: {cases}, {book.open_cases()} open, {disputed}{won_ending(book.won_cents())}\n"
}

fn won_ending(cents: i128) -> Text {
  if cents > 0 { ", {format_cents(cents)} won" } else { "" }
}
