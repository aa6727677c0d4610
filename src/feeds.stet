// Turns one acquirer's file into records.
import ./delimited
import ./fixed_width
import ./readings { Reading }
import ./records { Record }
import ./settings_file { Acquirer, Delimited, FixedWidth }

// Every line that should be a record ends up in one of the two lists.
pub data Feed { rows: List<Row> = [], bad_lines: List<BadLine> = [] }

pub data Row { line: Int, record: Record }
pub data BadLine { line: Int, reason: Text }

pub fn parse(contents: [u8], acquirer: Acquirer) -> Feed {
  // A line that was cut off in its amount could pass for a smaller one, so it isn't trusted.
  body = contents.strip_prefix("\u{feff}") else contents
  var lines = body.split('\n').list()
  unfinished = if acquirer.omits_last_line_ending { none } else { lines.pop() }

  var feed = match acquirer.layout {
    :delimited(layout) => parse_delimited(lines, layout, acquirer)
    :fixed_width(layout) => parse_fixed_width(lines, layout, acquirer)
  }

  if unfinished is some(line) and not line.trim().is_empty() {
    feed.refuse(lines.size + 1, "it has no line ending, so the file may have been cut short")
  }

  feed
}

fn parse_fixed_width(lines: [[u8]], layout: FixedWidth, acquirer: Acquirer) -> Feed {
  var feed = Feed {}
  for at, line in lines {
    feed.add(at + 1, fixed_width.read_line(line, layout, acquirer))
  }

  feed
}

fn parse_delimited(lines: [[u8]], layout: Delimited, acquirer: Acquirer) -> Feed {
  header_at = lines.find_where(line => not delimited.is_blank(line)) else return Feed {}
  (header, header_size) = delimited.read_header(lines[header_at..], layout, acquirer)

  var feed = Feed {}, at = header_at + header_size
  while at < lines.size {
    size = header.row_size(lines[at..], acquirer)
    reading = if size == 1 {
      header.read_row(lines[at], acquirer)
    } else {
      header.read_row(lines[at..at + size].join("\n"), acquirer)
    }

    feed.add(at + 1, reading)
    at += size
  }

  feed
}

fn Feed.add(edit self, line: Int, take reading: Reading) {
  match take reading {
    :record(record) => @rows.push(Row { line, record })
    :unreadable(reason) => @refuse(line, reason)
    :skipped => {}
  }
}

fn Feed.refuse(edit self, line: Int, reason: Str) { @bad_lines.push(BadLine { line, reason }) }
