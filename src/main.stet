// The command line, and a function for each command.
part book_folder

import cli
import file_details
import io
import json
import system
import time { Date }
import ./book_file
import ./books { Book, ExtensionRefused, FilesNotIn, RulingRefused }
import ./cases { Ruling }
import ./delimited { BadHeader }
import ./feeds
import ./merge { Merged }
import ./records { Id }
import ./report
import ./settings_file { Settings }
import ./trailers { BadTrailer }

// Merges acquirers' chargeback files into one case book. FOLDER has settings.json and the book.
type Command =
  | merge(folder: cli.File, files: Files)  // add the files' records to the book, and print a report
  // win each unanswered part with a deadline up to DATE, the last day whose files are all in
  | settle(folder: cli.File, date: Date)
  // record the card network's decision, won or lost, on these cases' second chargebacks
  | ruling(folder: cli.File, date: Date, result: Ruling, transactions: Transactions)
  // make DATE these cases' deadline, in place of any earlier extension
  | extend(folder: cli.File, date: Date, transactions: Transactions)
  | due(folder: cli.File)  // list what's awaiting settlement or a ruling
  // print these cases' histories, or all of them
  | show(folder: cli.File, transactions: List<Text>)

Command is cli.Cli

type Files = List<cli.File> where it.size > 0
type Transactions = List<Text> where it.size > 0

// Only `change_book` changes a file.
claim never uses files except [files.read, io.Folder.open_to_edit, change_book]

// A book is only loaded without the lock in order to print it.
claim never uses load_book except [change_book, list_due, show_cases]

// A save only goes to a name that the run has read, in the very same open folder.
claim before io.Folder.save(folder, name, _, _, _) { io.Folder.read(folder, name) called }

// A reason to stop, in words for the user.
data Problem { message: Text }

Problem is Shown {
  fn text(self) -> LogLine { system.unquoted_line(@message) }
}

fn main() -> u8 {
  command = cli.read<Command>("chargebacks") catch e { return cli.report(e) }
  run(command) catch e { io.report(2, "chargebacks: {e}") }
}

fn run(command: Command) -> u8 {
  claim io.Folder.save.calls.size <= 1

  match command {
    :merge(folder, files) => merge_files(folder.path(), files)
    :settle(folder, date) => settle_cases(folder.path(), date)
    :ruling(folder, date, ruling, transactions) =>
      rule_on_cases(folder.path(), date, ruling, transactions)
    :extend(folder, date, transactions) => extend_cases(folder.path(), date, transactions)
    :due(folder) => list_due(folder.path())
    :show(folder, transactions) => show_cases(folder.path(), transactions)
  }
}

fn merge_files(path: Path, files: [cli.File]) -> u8 {
  claim if succeeds { change_book returned _ }

  // Exit code 0 means that the report has no unreadable line and no rejected record.
  claim if succeeds {
    any report.of_merge(reported, _, _) returned _ {
      result == if needs_attention(reported) { 1 } else { 0 }
    }
  }

  // A mistyped FOLDER is reported as one that has no settings.
  folder = HeldFolder.open(path) catch e { fail io.error("{path}/settings.json", e.reason) }

  // This comes before the lock, so that a mistake in the settings is reported without a wait.
  settings = load_settings(folder)
  calendar = settings.calendar()

  var exit_code: u8 = 0
  change_book(folder, :merge, (edit book) => {
    merged = merge.merge(
      files.size,
      at => read_feed(files[at], settings),
      record => book.add(record, calendar),
    )

    if needs_attention(merged) { exit_code = 1 }
    report.of_merge(merged, files.map(file => copy file.text()), book)
  })

  exit_code
}

fn read_feed(file: cli.File, settings: Settings) -> feeds.Feed {
  acquirer = settings.sender(file.text())
    else fail Problem { message: "{file.text()}: no acquirer's file_prefix matches its name" }
  contents = io.reader(file.path()).read_all()
  feeds.parse(contents, acquirer) catch e {
    match e {
      BadHeader(bad) => fail Problem { message: "{file.text()}: the header is wrong: {bad.reason}" }
      BadTrailer(bad) => fail Problem { message: "{file.text()}: {bad.reason}" }
    }
  }
}

fn needs_attention(merged: Merged) -> Bool {
  claim result
    == ((any decision in merged.decisions { decision.outcome is :rejected(_) })
      or any lines in merged.bad_lines { lines.size > 0 })

  merged.decisions.any(decision => decision.outcome is :rejected(_))
    or merged.bad_lines.any(lines => not lines.is_empty())
}

fn settle_cases(folder: Path, date: Date) -> u8 {
  claim if succeeds { change_book returned _ }

  change_book(HeldFolder.open(folder), :other, (edit book) => {
    won = book.settle(date) catch FilesNotIn { latest_record } {
      reason = match latest_record {
        some(latest) => "the book's latest record is dated {latest}"
        none => "the book has no records"
      }

      fail Problem { message: "the files for {date} can't be in: {reason}" }
    }

    report.of_settlement(won, book)
  })

  0
}

fn rule_on_cases(folder: Path, date: Date, ruling: Ruling, transactions: [Text]) -> u8 {
  claim if succeeds { change_book returned _ }

  ids = parse_ids(transactions)
  change_book(HeldFolder.open(folder), :other, (edit book) => {
    ruled = book.rule(ruling, date, ids) catch RulingRefused { transaction, reason } {
      fail Problem { message: "{transaction}: {reason.message()}" }
    }

    report.of_ruling(ruling, ruled, book)
  })

  0
}

fn extend_cases(folder: Path, date: Date, transactions: [Text]) -> u8 {
  claim if succeeds { change_book returned _ }

  ids = parse_ids(transactions)
  change_book(HeldFolder.open(folder), :other, (edit book) => {
    extended = book.extend(date, ids) catch ExtensionRefused { transaction, reason } {
      fail Problem { message: "{transaction}: {reason.message}" }
    }

    report.of_extension(extended, book)
  })

  0
}

fn parse_ids(transactions: [Text]) -> List<Id> {
  transactions.map(transaction => {
    Id.of(transaction) else fail Problem { message: "{transaction}: there's no such case" }
  })
}

// This and `show_cases` need no lock, since the book is replaced in one step.
fn list_due(folder: Path) -> u8 {
  claim never uses files except [files.read]

  io.write_stdout(report.of_due(load_existing_book(() => io.read("{folder}/book.json"))))
  0
}

fn show_cases(folder: Path, transactions: [Text]) -> u8 {
  claim never uses files except [files.read]

  book = load_existing_book(() => io.read("{folder}/book.json"))
  if transactions.is_empty() {
    io.with_stdout(print => {
      for transaction, case in book.cases { print(report.of_case(transaction, case)) }
      print(report.summary(book))
    })

    return 0
  }

  var exit_code: u8 = 0
  for transaction in transactions {
    if Id.of(transaction) is some(id) and book.cases.get(id) is some(case) {
      io.write_stdout(report.of_case(id, case))
    } else {
      exit_code = io.report(1, "chargebacks: there's no case for {transaction}")
    }
  }

  exit_code
}
