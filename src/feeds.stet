// Turns one acquirer's file into records.
import ./delimited { Header }
import ./file_lines { Lines }
import ./fixed_width
import ./readings { Reading }
import ./records { Record }
import ./settings_file { Acquirer, Delimited, FixedWidth }
import ./trailers

// Every line that should be a record ends up in one of the two lists.
pub data Feed { rows: List<Row> = [], bad_lines: List<BadLine> = [] }

// `line` counts from 1, as in the report. A position such as `at`, `start` or `end` counts from 0,
// and `end` isn't included.
pub data Row { line: Int, record: Record }
pub data BadLine { line: Int, reason: Text }

spec fn Feed.has_record(self, line: Int, record: Record) -> Bool {
  any row in @rows { row.line == line and row.record == record }
}

spec fn Feed.lists(self, line: Int) -> Bool {
  any bad in @bad_lines { bad.line == line }
}

spec fn Feed.mentions(self, line: Int) -> Bool {
  (any row in @rows { row.line == line }) or @lists(line)
}

// Whether each row comes from a different one of this many lines.
spec fn Feed.reads_lines_once(self, line_count: Int) -> Bool {
  (every row in @rows { 1 <= row.line <= line_count })
    and every at in 1..@rows.size { @rows[at - 1].line < @rows[at].line }
}

// Whether the file's unfinished line is listed, if it has one.
spec fn Feed.lists_unfinished_line(self, lines: Lines) -> Bool {
  not lines.has_unfinished() or @lists(lines.all.size)
}

const no_line_ending = "it has no line ending, so the file may have been cut short"

pub fn parse(contents: [u8], acquirer: Acquirer) -> Feed {
  // A line that was cut off in its amount could pass for a smaller one, so it isn't trusted.
  spec parts = (contents.strip_prefix("\u{feff}") else contents).parts('\n')
  claim if succeeds and not acquirer.omits_last_line_ending {
    result.reads_lines_once(parts.size - 1)
      and (result.mentions(parts.size) or every byte in parts[parts.size - 1] { byte.is_space() })
  }

  // With a trailer, a file is read exactly when it's whole. An unfinished line can't be the
  // trailer.
  claim if acquirer.layout is :fixed_width(layout) and layout.trailer is not none {
    succeeds
      == if acquirer.omits_last_line_ending {
        trailers.is_whole(parts, layout)
      } else {
        trailers.is_whole(parts[..parts.size - 1], layout)
          and fixed_width.is_all_spaces(parts[parts.size - 1])
      }
  }

  // No record comes from a fixed-width line of the wrong length.
  claim if succeeds and acquirer.layout is :fixed_width(layout) {
    every row in result.rows {
      layout.line_length == fixed_width.length_of(parts[row.line - 1])
    }
  }

  lines = Lines(contents, acquirer.omits_last_line_ending)
  match acquirer.layout {
    :delimited(layout) => parse_delimited(lines, layout, acquirer)
    :fixed_width(layout) => {
      trailers.check(lines, layout)
      parse_fixed_width(lines, layout, acquirer)
    }
  }
}

fn parse_fixed_width(lines: Lines, layout: FixedWidth, acquirer: Acquirer) -> Feed {
  claim result.reads_lines_once(lines.finished_count)
  claim result.lists_unfinished_line(lines)

  // A line that's a record by itself is read as that record, whatever the other lines hold.
  claim every at, line in lines.finished() {
    if fixed_width.read_line(line, layout, acquirer) is :record(record) {
      result.has_record(at + 1, record)
    }
  }

  // Every record is what its own line says, and that line is of the right length.
  claim every row in result.rows {
    layout.line_length == fixed_width.length_of(lines.all[row.line - 1])
  }

  claim every row in result.rows {
    fixed_width.read_line(lines.all[row.line - 1], layout, acquirer) == :record(row.record)
  }

  // No line is passed over, unless it's blank or begins like a header or a trailer.
  claim every at, line in lines.finished() {
    result.mentions(at + 1) or fixed_width.may_skip(line, layout)
  }

  var feed = Feed {}
  for at, line in lines.finished() { feed.add(at, fixed_width.read_line(line, layout, acquirer)) }

  feed.list_unfinished_row(lines, lines.finished_count)
  feed
}

fn parse_delimited(lines: Lines, layout: Delimited, acquirer: Acquirer) -> Feed {
  header_at = lines.finished().find_where(line => not delimited.is_blank(line)) else {
    var feed = Feed {}
    feed.list_unfinished_row(lines, lines.finished_count)
    return feed
  }

  (header, header_size) = delimited.read_header(lines.finished()[header_at..], layout, acquirer)
  parse_rows(lines, header_at + header_size, header, acquirer)
}

// Whether a row begins at line `at`, when the rows are read in turn from line `first`.
spec fn begins_row(lines: [[u8]], first: Size, at: Int, header: Header) -> Bool {
  decreases max(lines.size - first, 0)

  if first >= lines.size { return false }
  if at == first { return true }
  known_row_size(header, lines[first..]) is some(size)
    and begins_row(lines, first + size, at, header)
}

// Whether line `at` is part of a row of several lines.
spec fn is_in_long_row(lines: [[u8]], first: Size, at: Int, header: Header) -> Bool {
  any start in first..min(at + 1, lines.size) {
    known_row_size(header, lines[start..]) is some(size) and size > 1 and at < start + size
  }
}

// Only claims call this. `begins_row` is recursive, so the prover won't suppose that a call inside
// it returns, and it can't prove that `row_size` does, since that builds lists. It does take an
// optional result to be none if the call doesn't return, so any size that this gives is one that
// `row_size` has made its claims about. See `stet doc PROVE-MORE.grows`.
fn known_row_size(header: Header, lines: [[u8]]) -> Size? { header.row_size(lines) }

// Reads the rows from line `first`, which is the one after the header.
fn parse_rows(lines: Lines, first: Size, header: Header, acquirer: Acquirer) -> Feed {
  require first <= lines.finished_count
  claim result.reads_lines_once(lines.finished_count)
  claim result.lists_unfinished_line(lines)

  // A record only comes from the start of a row, and so never from the text of a note.
  claim every row in result.rows { begins_row(lines.all, first, row.line - 1, header) }

  // No record comes from a row that isn't finished.
  claim every row in result.rows {
    known_row_size(header, lines.all[row.line - 1..]) is some(size)
      and row.line - 1 + size <= lines.finished_count
  }

  // A line that's a record by itself is read as that record. If it's part of a row of several
  // lines, it's listed instead.
  claim every at in first..lines.finished_count {
    if header.read_line(lines.all[at], acquirer) is :record(record) {
      result.has_record(at + 1, record)
        or (result.lists(at + 1) and is_in_long_row(lines.all, first, at, header))
    }
  }

  // No line is passed over, unless it's blank or continues a row that began on an earlier one.
  claim every at in first..lines.finished_count {
    delimited.is_blank(lines.all[at]) or result.mentions(at + 1) or any start in first..at {
      result.mentions(start + 1) and at < start + header.row_size(lines.all[start..])
    }
  }

  var feed = Feed {}, at = first
  while at < lines.finished_count {
    // Each record so far came from the start of a row, and `at` is the start of the next.
    invariant every row in feed.rows { begins_row(lines.all, first, row.line - 1, header) }
    invariant every later: Int {
      if begins_row(lines.all, at, later, header) { begins_row(lines.all, first, later, header) }
    }

    invariant every done in first..at {
      delimited.is_blank(lines.all[done]) or feed.mentions(done + 1) or any start in first..done {
        feed.mentions(start + 1) and done < start + header.row_size(lines.all[start..])
      }
    }

    invariant every done in first..at {
      if header.read_line(lines.all[done], acquirer) is :record(record) {
        feed.has_record(done + 1, record)
          or (feed.lists(done + 1) and is_in_long_row(lines.all, first, done, header))
      }
    }

    size = header.row_size(lines.all[at..])
    if at + size > lines.finished_count { break }

    if size == 1 {
      feed.add(at, header.read_line(lines.all[at], acquirer))
    } else if header.read_long_row(lines.all[at..at + size], acquirer) is some(reading) {
      feed.add(at, reading)
    } else {
      feed.hold_back(at, at + size)
    }

    at += size
  }

  feed.list_unfinished_row(lines, at)
  feed
}

fn Feed.add(edit self, at: Int, take reading: Reading) {
  line = at + 1
  match take reading {
    :record(record) => @rows.push(Row { line, record })
    :unreadable(reason) => @bad_lines.push(BadLine { line, reason })
    :skipped => {}
  }
}

// Lists every line of the row at `start..end`, which may have a record in it.
fn Feed.hold_back(edit self, start: Size, end: Size) {
  claim @rows == old @rows
  claim every line: Int {
    @lists(line) == ((old self).lists(line) or start < line <= end)
  }

  reason = "a quoted cell in lines {start + 1} to {end} seems to have a record in it"
  for at in start..end { @add(at, :unreadable(reason)) }
}

// Each layout reads its finished rows, and leaves the rest of the file, from `start`, to this.
// That's one unfinished row or nothing. Its lines are listed, apart from blank ones.
fn Feed.list_unfinished_row(edit self, lines: Lines, start: Size) {
  claim @rows == old @rows
  claim every line: Int {
    @lists(line)
      == ((old self).lists(line)
        or (start < line <= lines.all.size and not delimited.is_blank(lines.all[line - 1])))
  }

  for at in start..lines.all.size {
    if not delimited.is_blank(lines.all[at]) { @add(at, :unreadable(no_line_ending)) }
  }
}
