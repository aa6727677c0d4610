// The text that people read.
import unicode
import ./books { Book }
import ./fields { format_cents }
import ./merge { Decision, Merged }
import ./records { Outcome }

table Section | title: Str {
  new_cases   | "New cases"
  new_cycles  | "New cycles"
  duplicates  | "Duplicates"
  voided      | "Voided"
  rejected    | "Rejected"
}

table section_of(outcome: Outcome) -> Section {
  :new_case     => :new_cases
  :new_cycle    => :new_cycles
  :duplicate(_) => :duplicates
  :voided(_)    => :voided
  :rejected(_)  => :rejected
}

// Lists what became of every line of the files.
pub fn of_merge(merged: Merged, file_names: [Text], book: Book) -> Text {
  var report = ""
  for section in Section.all {
    rows = merged.decisions.filter_map(decision => {
      if section_of(decision.outcome) != section { return none }
      decision_row(decision, file_names[decision.file])
    })

    add_section(edit report, section.title, rows)
  }

  var unreadable = List<List<Text>>()
  for file, bad_lines in merged.bad_lines {
    for bad in bad_lines {
      unreadable.push(["{file_names[file]}:{bad.line}", bad.reason])
    }
  }

  add_section(edit report, "Unreadable lines", unreadable)
  report + summary(book)
}

fn decision_row(decision: Decision, file_name: Str) -> List<Text> {
  record = decision.row.record
  var row: List<Text> = [
    record.transaction,
    record.cycle.title,
    "{record.entry.date}",
    format_cents(record.entry.cents),
    record.entry.acquirer,
    record.entry.reference,
    "{file_name}:{decision.row.line}",
  ]

  match decision.outcome {
    :new_case | :new_cycle => {}
    :duplicate(original) => if original != record.transaction {
      row.push("first sent for {original}")
    }
    :voided(deadline) => row.push("the deadline was {deadline}")
    :rejected(reason) => row.push(reason.message)
  }

  row
}

fn add_section(edit report: Text, title: Str, rows: [List<Text>]) {
  report.add("{title}: {rows.size}\n")
  add_table(edit report, rows)
}

// The fourth column has the amounts.
fn add_table(edit report: Text, rows: [List<Text>]) {
  for line in unicode.format_table(rows, [:left, :left, :left, :right]).lines() {
    report.add("  {line}\n")
  }
}

pub fn summary(book: Book) -> Text {
  cases = book.cases.size.with_noun("case", "cases")
  "Book: {cases}, {book.open_cases()} open, {format_cents(book.disputed_cents)} in dispute\n"
}
