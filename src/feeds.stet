// Turns one acquirer's file into records.
import ./delimited { Header }
import ./fixed_width
import ./readings { Reading }
import ./records { Record }
import ./settings_file { Acquirer, Delimited, FixedWidth }
import ./trailers

// Every line that should be a record ends up in one of the two lists.
pub data Feed { rows: List<Row> = [], bad_lines: List<BadLine> = [] }

pub data Row { line: Int, record: Record }
pub data BadLine { line: Int, reason: Text }

spec fn Feed.has_record(self, line: Int, record: Record) -> Bool {
  any row in @rows { row.line == line and row.record == record }
}

spec fn Feed.lists(self, line: Int) -> Bool {
  any bad in @bad_lines { bad.line == line }
}

spec fn Feed.mentions(self, line: Int) -> Bool {
  (any row in @rows { row.line == line }) or @lists(line)
}

// Whether each row comes from a different one of this many lines.
spec fn Feed.reads_lines_once(self, line_count: Int) -> Bool {
  (every row in @rows { 1 <= row.line <= line_count })
    and every at in 1..@rows.size { @rows[at - 1].line < @rows[at].line }
}

const no_line_ending = "it has no line ending, so the file may have been cut short"

pub fn parse(contents: [u8], acquirer: Acquirer) -> Feed {
  // A line that was cut off in its amount could pass for a smaller one, so it isn't trusted.
  spec parts = (contents.strip_prefix("\u{feff}") else contents).parts('\n')
  claim if succeeds and not acquirer.omits_last_line_ending {
    result.reads_lines_once(parts.size - 1)
      and (result.mentions(parts.size) or every byte in parts[parts.size - 1] { byte.is_space() })
  }

  // With a trailer, a file is read exactly when it's whole. An unfinished line can't be the
  // trailer.
  claim if acquirer.layout is :fixed_width(layout) and layout.trailer is not none {
    succeeds
      == if acquirer.omits_last_line_ending {
        trailers.is_whole(parts, layout)
      } else {
        trailers.is_whole(parts[..parts.size - 1], layout)
          and fixed_width.is_all_spaces(parts[parts.size - 1])
      }
  }

  // No record comes from a fixed-width line of the wrong length.
  claim if succeeds and acquirer.layout is :fixed_width(layout) {
    every row in result.rows {
      layout.line_length == fixed_width.length_of(parts[row.line - 1])
    }
  }

  body = contents.strip_prefix("\u{feff}") else contents
  lines = body.split('\n').list()
  finished = if acquirer.omits_last_line_ending { lines.size } else { lines.size - 1 }
  unfinished = lines.get(finished)

  var feed = match acquirer.layout {
    :delimited(layout) => parse_delimited(lines, finished, layout, acquirer)
    :fixed_width(layout) => {
      trailers.check(lines[..finished], unfinished, layout)
      parse_fixed_width(lines[..finished], layout, acquirer)
    }
  }

  if unfinished is some(line) and not line.trim().is_empty() {
    feed.add(finished + 1, :unreadable(no_line_ending))
  }

  feed
}

fn parse_fixed_width(lines: [[u8]], layout: FixedWidth, acquirer: Acquirer) -> Feed {
  claim result.reads_lines_once(lines.size)

  // A line that's a record by itself is read as that record, whatever the other lines hold.
  claim every at, line in lines {
    if fixed_width.read_line(line, layout, acquirer) is :record(record) {
      result.has_record(at + 1, record)
    }
  }

  // Every record is what its own line says, and that line is of the right length.
  claim every row in result.rows {
    layout.line_length == fixed_width.length_of(lines[row.line - 1])
  }

  claim every row in result.rows {
    fixed_width.read_line(lines[row.line - 1], layout, acquirer) == :record(row.record)
  }

  // No line is passed over, unless it's blank or begins like a header or a trailer.
  claim every at, line in lines {
    result.mentions(at + 1) or fixed_width.may_skip(line, layout)
  }

  var feed = Feed {}
  for at, line in lines {
    feed.add(at + 1, fixed_width.read_line(line, layout, acquirer))
  }

  feed
}

fn parse_delimited(lines: [[u8]], finished: Size, layout: Delimited, acquirer: Acquirer) -> Feed {
  header_at = lines[..finished].find_where(line => not delimited.is_blank(line)) else return Feed {}
  (header, header_size) = delimited.read_header(lines[header_at..finished], layout, acquirer)
  parse_rows(lines, header_at + header_size, finished, header, acquirer)
}

// Whether a row begins at line `at`, when the rows are read in turn from line `first`.
spec fn begins_row(lines: [[u8]], first: Size, at: Int, header: Header) -> Bool {
  decreases max(lines.size - first, 0)

  if first >= lines.size { return false }
  if at == first { return true }
  known_row_size(header, lines[first..]) is some(size)
    and begins_row(lines, first + size, at, header)
}

// Whether line `at` is part of a row of several lines.
spec fn is_in_long_row(lines: [[u8]], first: Size, at: Int, header: Header) -> Bool {
  any start in first..min(at + 1, lines.size) {
    known_row_size(header, lines[start..]) is some(size) and size > 1 and at < start + size
  }
}

// To a proof, this is none if the call doesn't return.
fn known_row_size(header: Header, lines: [[u8]]) -> Size? { header.row_size(lines) }

// Reads the lines in `first..finished`, which are those after the header that have their ending. An
// unfinished line after them isn't read, but it may close a quote, and so say where a row begins.
fn parse_rows(
  lines: [[u8]],
  first: Size,
  finished: Size,
  header: Header,
  acquirer: Acquirer,
) -> Feed {
  require finished <= lines.size
  claim result.reads_lines_once(finished)

  // A record only comes from the start of a row, and so never from the text of a note.
  claim every row in result.rows { begins_row(lines, first, row.line - 1, header) }

  // No record comes from a row that isn't finished.
  claim every row in result.rows {
    known_row_size(header, lines[row.line - 1..]) is some(size) and row.line - 1 + size <= finished
  }

  // A line that's a record by itself is read as that record. If it's part of a row of several
  // lines, it's listed instead.
  claim every at in first..finished {
    if header.read_row(lines[at], acquirer) is :record(record) {
      result.has_record(at + 1, record)
        or (result.lists(at + 1) and is_in_long_row(lines, first, at, header))
    }
  }

  // No line is passed over, unless it's blank or continues a row that began on an earlier one.
  claim every at in first..finished {
    delimited.is_blank(lines[at]) or result.mentions(at + 1) or any start in first..at {
      result.mentions(start + 1) and at < start + header.row_size(lines[start..])
    }
  }

  var feed = Feed {}, at = first
  while at < finished {
    invariant feed.reads_lines_once(min(at, finished))

    // Each record so far came from the start of a row, and `at` is the start of the next.
    invariant every row in feed.rows { begins_row(lines, first, row.line - 1, header) }
    invariant every later: Int {
      if begins_row(lines, at, later, header) { begins_row(lines, first, later, header) }
    }

    invariant every done in first..min(at, finished) {
      delimited.is_blank(lines[done]) or feed.mentions(done + 1) or any start in first..done {
        feed.mentions(start + 1) and done < start + header.row_size(lines[start..])
      }
    }

    invariant every done in first..min(at, finished) {
      if header.read_row(lines[done], acquirer) is :record(record) {
        feed.has_record(done + 1, record)
          or (feed.lists(done + 1) and is_in_long_row(lines, first, done, header))
      }
    }

    size = header.row_size(lines[at..])
    row_lines = lines[at..at + size]
    if at + size > finished {
      feed.list_unfinished(lines, at, finished)
    } else if size == 1 {
      feed.add(at + 1, header.read_row(lines[at], acquirer))
    } else if header.may_hide_record(row_lines, acquirer) {
      feed.hold_back(at + 1, at + size)
    } else {
      feed.add(at + 1, header.read_row(row_lines.join("\n"), acquirer))
    }

    at += size
  }

  feed
}

fn Feed.add(edit self, line: Int, take reading: Reading) {
  match take reading {
    :record(record) => @rows.push(Row { line, record })
    :unreadable(reason) => @bad_lines.push(BadLine { line, reason })
    :skipped => {}
  }
}

// Lists every line of a row that may have a record in it.
fn Feed.hold_back(edit self, first: Int, last: Int) {
  claim @rows == old @rows
  claim every line: Int {
    @lists(line) == ((old self).lists(line) or first <= line <= last)
  }

  reason = "a quoted cell in lines {first} to {last} seems to have a record in it"
  for held in first..last + 1 { @bad_lines.push(BadLine { line: held, reason }) }
}

// Lists the lines in `first..finished` that aren't blank, of a row whose last line has no ending.
fn Feed.list_unfinished(edit self, lines: [[u8]], first: Size, finished: Size) {
  require finished <= lines.size
  claim @rows == old @rows
  claim every line: Int {
    @lists(line)
      == ((old self).lists(line)
        or (first < line <= finished and not delimited.is_blank(lines[line - 1])))
  }

  for at in first..finished {
    if not delimited.is_blank(lines[at]) { @add(at + 1, :unreadable(no_line_ending)) }
  }
}
