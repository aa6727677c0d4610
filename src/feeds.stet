// Turns one acquirer's file into records.
import csv
import ./fixed_width
import ./readings { Reading }
import ./records { Record }
import ./settings_file { Acquirer, Delimited, Fields, FixedWidth }

// Every line that should be a record ends up in one of the two lists.
pub data Feed { rows: List<Row> = [], bad_lines: List<BadLine> = [] }

pub data Row { line: Int, record: Record }
pub data BadLine { line: Int, reason: Text }

// Without its header, none of a file can be read.
pub data BadHeader { reason: Text }

pub fn parse(contents: [u8], acquirer: Acquirer) -> Feed {
  // A line that was cut off in its amount could pass for a smaller one, so it isn't trusted.
  body = contents.strip_prefix("\u{feff}") else contents
  var lines = body.split('\n').list()
  unfinished = if acquirer.omits_last_line_ending { none } else { lines.pop() }

  var feed = match acquirer.layout {
    :delimited(layout) => parse_delimited(lines, layout, acquirer)
    :fixed_width(layout) => parse_fixed_width(lines, layout, acquirer)
  }

  if unfinished is some(line) and not line.trim().is_empty() {
    feed.refuse(lines.size + 1, "it has no line ending, so the file may have been cut short")
  }

  feed
}

fn parse_fixed_width(lines: [[u8]], layout: FixedWidth, acquirer: Acquirer) -> Feed {
  var feed = Feed {}
  for at, line in lines {
    feed.add(at + 1, fixed_width.read_line(line, layout, acquirer))
  }

  feed
}

fn parse_delimited(lines: [[u8]], layout: Delimited, acquirer: Acquirer) -> Feed {
  var feed = Feed {}, header: Header? = none
  each_csv_row(lines, layout, (line, row) => match (header, row) {
    (none, :cells(names)) => header = read_header(names, layout)
    (none, :invalid(reason)) => fail BadHeader { reason }
    (some(_), :invalid(reason)) => feed.refuse(line, reason)
    (some(known), :cells(cells)) => if cells.size == known.width {
      feed.add(line, readings.of_cells(known.positions.map(at => copy cells[at]), acquirer))
    } else {
      feed.refuse(line, "it has {cells.size.with_noun("cell", "cells")}, and not {known.width}")
    }
  })

  feed
}

data Header { width: Size, positions: Fields<Int> }

fn read_header(names: [Text], layout: Delimited) -> Header {
  positions = layout.columns.map(wanted => {
    if names.count(name => name.trim() == wanted) > 1 {
      fail BadHeader { reason: "it has more than one column named {wanted}" }
    }

    names.find_where(name => name.trim() == wanted)
      else fail BadHeader { reason: "it has no column named {wanted}" }
  })

  Header { width: names.size, positions }
}

type CsvRow = cells([Text]) | invalid(Str)

// Passes on each row, with the line that it starts on.
fn each_csv_row<E>(lines: [[u8]], layout: Delimited, handle: fn(Int, CsvRow) fails E) {
  var reader = csv.line_reader(layout.separator[0]), next = 0

  // A stray quote then costs only its own line, and doesn't swallow the records after it.
  reader.reread_after_error = true
  reader.max_row_bytes = Size.largest()

  loop {
    step = if reader.reread_next() is some(again) {
      again
    } else if lines.get(next) is some(line) {
      next += 1

      // A column that isn't used, such as the merchant's name, may be in any encoding.
      reader.add_line(line.utf8_lossy() + "\n")
    } else if reader.is_mid_row() {
      reader.end()
    } else {
      return
    }

    match step {
      :row => handle(reader.line, :cells(reader.row))
      :invalid(kind) => handle(reader.line, :invalid("{kind.message()}"))
      :need_input => {}
    }
  }
}

fn Feed.add(edit self, line: Int, take reading: Reading) {
  match take reading {
    :record(record) => @rows.push(Row { line, record })
    :unreadable(reason) => @refuse(line, reason)
    :skipped => {}
  }
}

fn Feed.refuse(edit self, line: Int, reason: Str) { @bad_lines.push(BadLine { line, reason }) }
