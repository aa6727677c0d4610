// Turns one acquirer's file into records.
import ./delimited { Header }
import ./fixed_width
import ./readings { Reading }
import ./records { Record }
import ./settings_file { Acquirer, Delimited, FixedWidth }

// Every line that should be a record ends up in one of the two lists.
pub data Feed { rows: List<Row> = [], bad_lines: List<BadLine> = [] }

pub data Row { line: Int, record: Record }
pub data BadLine { line: Int, reason: Text }

spec fn Feed.has_record(self, line: Int, record: Record) -> Bool {
  any row in @rows { row.line == line and row.record == record }
}

spec fn Feed.mentions(self, line: Int) -> Bool {
  (any row in @rows { row.line == line }) or any bad in @bad_lines { bad.line == line }
}

// Whether each row comes from a different one of this many lines.
spec fn Feed.reads_lines_once(self, line_count: Int) -> Bool {
  (every row in @rows { 1 <= row.line <= line_count })
    and every at in 1..@rows.size { @rows[at - 1].line < @rows[at].line }
}

pub fn parse(contents: [u8], acquirer: Acquirer) -> Feed {
  // A line that was cut off in its amount could pass for a smaller one, so it isn't trusted.
  spec parts = (contents.strip_prefix("\u{feff}") else contents).parts('\n')
  claim if succeeds and not acquirer.omits_last_line_ending {
    result.reads_lines_once(parts.size - 1)
      and (result.mentions(parts.size) or every byte in parts[parts.size - 1] { byte.is_space() })
  }

  body = contents.strip_prefix("\u{feff}") else contents
  var lines = body.split('\n').list()
  unfinished = if acquirer.omits_last_line_ending { none } else { lines.pop() }

  var feed = match acquirer.layout {
    :delimited(layout) => parse_delimited(lines, layout, acquirer)
    :fixed_width(layout) => parse_fixed_width(lines, layout, acquirer)
  }

  if unfinished is some(line) and not line.trim().is_empty() {
    reason = "it has no line ending, so the file may have been cut short"
    feed.add(lines.size + 1, :unreadable(reason))
  }

  feed
}

fn parse_fixed_width(lines: [[u8]], layout: FixedWidth, acquirer: Acquirer) -> Feed {
  claim result.reads_lines_once(lines.size)

  // A line that's a record by itself is read as that record, whatever the other lines hold.
  claim every at, line in lines {
    if fixed_width.read_line(line, layout, acquirer) is :record(record) {
      result.has_record(at + 1, record)
    }
  }

  // No line is passed over, unless it's blank or begins like a header or a trailer.
  claim every at, line in lines {
    result.mentions(at + 1) or fixed_width.may_skip(line, layout)
  }

  var feed = Feed {}
  for at, line in lines {
    feed.add(at + 1, fixed_width.read_line(line, layout, acquirer))
  }

  feed
}

fn parse_delimited(lines: [[u8]], layout: Delimited, acquirer: Acquirer) -> Feed {
  header_at = lines.find_where(line => not delimited.is_blank(line)) else return Feed {}
  (header, header_size) = delimited.read_header(lines[header_at..], layout, acquirer)
  parse_rows(lines, header_at + header_size, header, acquirer)
}

// Reads the lines from `first` on, which are those after the header.
fn parse_rows(lines: [[u8]], first: Size, header: Header, acquirer: Acquirer) -> Feed {
  claim result.reads_lines_once(lines.size)

  // A line that's a record by itself is read as that record, whatever the other lines hold.
  claim every at in first..lines.size {
    if header.read_row(lines[at], acquirer) is :record(record) { result.has_record(at + 1, record) }
  }

  // No line is passed over, unless it's blank or continues a row that began on an earlier one.
  claim every at in first..lines.size {
    delimited.is_blank(lines[at]) or result.mentions(at + 1) or any start in first..at {
      result.mentions(start + 1) and at < start + header.row_size(lines[start..], acquirer)
    }
  }

  var feed = Feed {}, at = first
  while at < lines.size {
    invariant feed.reads_lines_once(min(at, lines.size))
    invariant every done in first..min(at, lines.size) {
      delimited.is_blank(lines[done]) or feed.mentions(done + 1) or any start in first..done {
        feed.mentions(start + 1) and done < start + header.row_size(lines[start..], acquirer)
      }
    }

    size = header.row_size(lines[at..], acquirer)
    reading = if size == 1 {
      header.read_row(lines[at], acquirer)
    } else {
      header.read_row(lines[at..at + size].join("\n"), acquirer)
    }

    feed.add(at + 1, reading)
    at += size
  }

  feed
}

fn Feed.add(edit self, line: Int, take reading: Reading) {
  match take reading {
    :record(record) => @rows.push(Row { line, record })
    :unreadable(reason) => @bad_lines.push(BadLine { line, reason })
    :skipped => {}
  }
}
