// Reads the lines of a fixed-width file. Records are padded in full, so a line of any other length
// is damaged. Headers and trailers aren't, so they're searched for a record that has run into them.
import ./fields
import ./readings { Reading }
import ./settings_file { Acquirer, Fields, FixedWidth, last_byte }

pub spec fn is_all_spaces(line: [u8]) -> Bool {
  every byte in line { byte.is_space() }
}

// Whether a line is blank, or begins like a header or a trailer.
pub spec fn may_skip(line: [u8], layout: FixedWidth) -> Bool {
  is_all_spaces(line)
    or (layout.trailer is some(trailer) and line.starts_with(trailer.prefix))
    or any prefix in layout.skip_prefixes { line.starts_with(prefix) }
}

// A line's size in bytes, without the CR of its line ending.
pub spec fn length_of(line: [u8]) -> Int {
  line.size - if line.last() == '\r' { 1 } else { 0 }
}

pub fn is_blank(line: [u8]) -> Bool {
  claim result == is_all_spaces(line)

  line.trim().is_empty()
}

pub fn is_header_or_trailer(line: [u8], layout: FixedWidth) -> Bool {
  layout.skip_prefixes.any(prefix => line.starts_with(prefix))
    or (layout.trailer is some(trailer) and line.starts_with(trailer.prefix))
}

pub fn read_line(whole_line: [u8], layout: FixedWidth, acquirer: Acquirer) -> Reading {
  claim if result is :skipped { may_skip(whole_line, layout) }
  claim if result is :record(_) { layout.line_length == length_of(whole_line) }

  // Nothing can hide past the end of a line that's accepted or skipped.
  claim if result is not :unreadable(_) {
    every at in layout.line_length..whole_line.size { whole_line[at].is_space() }
  }

  line = whole_line.strip_suffix("\r") else whole_line
  if is_blank(line) { return :skipped }

  length = layout.line_length
  if is_header_or_trailer(line, layout) {
    if line.trim_end().size > length {
      return :unreadable("it's over {length} bytes long, so a line ending may be missing")
    }

    if not has_record(line, layout, acquirer) { return :skipped }
    return :unreadable("it begins like a header or a trailer, but has a record in it")
  }

  if line.size != length {
    unit = if line.size == 1 { "byte" } else { "bytes" }
    return :unreadable("it has {line.size} {unit}, and not {length}")
  }

  read_columns(line, layout, acquirer)
}

// Whether a whole record starts anywhere in these bytes.
fn has_record(bytes: [u8], layout: FixedWidth, acquirer: Acquirer) -> Bool {
  Fields { date, cycle, .. } = layout.columns
  last_start = min(bytes.size - last_byte(layout.columns), bytes.trim_end().size - date.from)
  for start in 0..=last_start {
    rest = bytes[start..]

    // The date and the cycle rule out nearly every start, without allocating.
    if fields.parse_date(rest[date.from - 1..date.to].trim(), acquirer.dates) is none { continue }
    code = rest[cycle.from - 1..cycle.to].trim().utf8() else continue
    if not acquirer.cycles.has(code) { continue }

    if read_columns(rest, layout, acquirer) is :record(_) { return true }
  }

  false
}

fn read_columns(line: [u8], layout: FixedWidth, acquirer: Acquirer) -> Reading {
  require line.size >= last_byte(layout.columns)

  cells = layout.columns.map(span => line[span.from - 1..span.to].utf8_lossy())
  readings.of_cells(cells, acquirer)
}
