// Checks a fixed-width file against its trailer, which is the only sign that it has lost lines.
import ./file_lines { Lines }
import ./fixed_width { is_all_spaces, may_skip }
import ./settings_file { FixedWidth, Span }

// If a file may have lost lines, none of it is merged.
pub data BadTrailer { reason: Text }

spec fn record_lines(lines: [[u8]], layout: FixedWidth) -> Int {
  lines.count(line => not may_skip(line, layout))
}

// Whether the last line that isn't blank is a trailer with the right count, if there should be one.
pub spec fn is_whole(lines: [[u8]], layout: FixedWidth) -> Bool {
  trailer = layout.trailer else return true
  last = lines.find_last_where(line => not is_all_spaces(line)) else return false
  lines[last].starts_with(trailer.prefix)
    and cell_of(lines[last], trailer.count).parse_digits(10) == record_lines(lines, layout)
}

// A whole file doesn't pass for one once it has lost a record's line.
pub proof fn lost_line_is_noticed(lines: [[u8]], lost: Size, layout: FixedWidth) {
  require layout.trailer is not none and is_whole(lines, layout)
  require lost < lines.size and not may_skip(lines[lost], layout)

  claim not is_whole(lines.without(lost), layout)
}

// An unfinished line can't be the trailer, since it may have lost the end of its count.
pub fn check(lines: Lines, layout: FixedWidth) {
  claim succeeds
    == (is_whole(lines.finished(), layout)
      and (layout.trailer is none or not lines.has_unfinished()))

  trailer = layout.trailer else return
  if lines.has_unfinished() {
    fail BadTrailer { reason: "it ends partway along a line, and not with a whole trailer" }
  }

  missing = "it doesn't end with a trailer, so it may have been cut short"
  last = lines.finished().last_where(line => not fixed_width.is_blank(line))
    else fail BadTrailer { reason: missing }
  if not last.starts_with(trailer.prefix) { fail BadTrailer { reason: missing } }

  digits = cell_of(last, trailer.count)
  if digits.is_empty() or not digits.all(byte => byte.is_digit()) {
    fail BadTrailer { reason: "its trailer's count is blank, or isn't digits" }
  }

  records = lines.finished().count(
    line => not fixed_width.is_blank(line) and not fixed_width.is_header_or_trailer(line, layout)
  )
  if digits.parse_digits(10) != records {
    count = digits.trim_start_chars("0").utf8_lossy().pad_start(1, '0')  // It may not fit an Int.
    fail BadTrailer { reason: "its trailer's count of records is {count}, but it has {records}" }
  }
}

// A trailer isn't padded, so it needn't reach the end of these columns.
fn cell_of(whole_line: [u8], columns: Span) -> [u8] {
  line = whole_line.strip_suffix("\r") else whole_line
  line[min(columns.from - 1, line.size)..min(columns.to, line.size)].trim_chars(" ")
}
