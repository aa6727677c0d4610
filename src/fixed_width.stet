// Reads the lines of a fixed-width file. No column covers a line's end, or a header or a trailer,
// so a missing line ending could hide a record there. A line that may hide one is unreadable.
import ./fields
import ./readings { Reading }
import ./records { Record }
import ./settings_file { Acquirer, Fields, FixedWidth, last_byte }

data TooShort {}

pub spec fn is_all_spaces(line: [u8]) -> Bool {
  every byte in line { byte.is_space() }
}

// Whether a line is blank, or begins like a header or a trailer.
pub spec fn may_skip(line: [u8], layout: FixedWidth) -> Bool {
  is_all_spaces(line)
    or (layout.trailer is some(trailer) and line.starts_with(trailer.prefix))
    or any prefix in layout.skip_prefixes { line.starts_with(prefix) }
}

// A line's size in bytes, without the CR of its line ending.
pub spec fn length_of(line: [u8]) -> Int {
  line.size - if line.last() == '\r' { 1 } else { 0 }
}

pub fn is_blank(line: [u8]) -> Bool {
  claim result == is_all_spaces(line)

  line.trim().is_empty()
}

pub fn is_header_or_trailer(line: [u8], layout: FixedWidth) -> Bool {
  layout.skip_prefixes.any(prefix => line.starts_with(prefix))
    or (layout.trailer is some(trailer) and line.starts_with(trailer.prefix))
}

pub fn read_line(whole_line: [u8], layout: FixedWidth, acquirer: Acquirer) -> Reading {
  claim if result is :skipped { may_skip(whole_line, layout) }
  claim if result is :record(_) { layout.line_length == length_of(whole_line) }

  // With a line length, nothing can hide past the end of a line that's accepted or skipped.
  claim if result is not :unreadable(_) and layout.line_length is some(length) {
    every at in length..whole_line.size { whole_line[at].is_space() }
  }

  line = whole_line.strip_suffix("\r") else whole_line
  if is_blank(line) { return :skipped }

  if layout.line_length is some(length) and line.trim_end().size > length {
    return :unreadable("it's over {length} bytes long, so a line ending may be missing")
  }

  if is_header_or_trailer(line, layout) {
    if not has_record(line, layout, acquirer) { return :skipped }
    return :unreadable("it begins like a header or a trailer, but has a record in it")
  }

  // A line of the right length is trusted, since its unused columns could pass for a record.
  reading = read_columns(line, layout, acquirer)
  if layout.line_length == line.size { return reading }

  if has_record(line[1..], layout, acquirer) {
    return :unreadable("a record starts partway along it, so a line ending may be missing")
  }

  if record_by_characters(line, layout, acquirer) is some(other) and reading != :record(other) {
    return :unreadable("its columns seem to be counted in characters, and not in bytes")
  }

  reading
}

// If a line was padded by characters, each accent in it has pushed the later columns along.
fn record_by_characters(line: [u8], layout: FixedWidth, acquirer: Acquirer) -> Record? {
  if line.is_ascii() { return none }

  text = try line.utf8()
  one_byte_each = text.char_list().map(char => u8(min(Int(char), 0xff)))
  if read_columns(one_byte_each, layout, acquirer) is :record(record) { record } else { none }
}

// Whether a whole record starts anywhere in these bytes.
fn has_record(bytes: [u8], layout: FixedWidth, acquirer: Acquirer) -> Bool {
  Fields { date, cycle, .. } = layout.columns
  last_start = min(bytes.size - last_byte(layout.columns), bytes.trim_end().size - date.from)
  for start in 0..=last_start {
    rest = bytes[start..]

    // The date and the cycle rule out nearly every start, without allocating.
    if fields.parse_date(rest[date.from - 1..date.to].trim(), acquirer.dates) is none { continue }
    code = rest[cycle.from - 1..cycle.to].trim().utf8() else continue
    if not acquirer.cycles.has(code) { continue }

    if read_columns(rest, layout, acquirer) is :record(_) { return true }
  }

  false
}

fn read_columns(line: [u8], layout: FixedWidth, acquirer: Acquirer) -> Reading {
  cells = layout.columns.map(span => {
    cell = line.slice(span.from - 1, span.to) else fail TooShort {}
    cell.utf8_lossy()
  }) catch _ {
    return :unreadable("it's too short")
  }

  readings.of_cells(cells, acquirer)
}
