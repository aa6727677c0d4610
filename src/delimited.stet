// Reads the rows of a delimited file. A quoted cell may have line breaks, so two stray quotes can
// make one valid cell of all the records between them. A note that quotes a record is the same
// bytes, so such a row is trusted neither as one record nor as several.
import csv
import ./fields
import ./readings { Reading }
import ./settings_file { Acquirer, Delimited, Fields, Separator }

pub type Header { separator: Separator, width: Size, positions: Fields<Int>, trust_quotes: Bool }

// Without its header, none of a file can be read.
pub data BadHeader { reason: Text }

data BadRow { reason: Text }

pub fn is_blank(line: [u8]) -> Bool { line.is_empty() or line == "\r" }

// Reads the header that these lines begin with, and says how many of them it takes up.
pub fn read_header(lines: [[u8]], layout: Delimited, acquirer: Acquirer) -> (Header, Size) {
  size = lines_to_close_quotes(lines)
  names = split_cells(lines[..size].join("\n"), layout.separator) catch e {
    fail BadHeader { reason: e.reason }
  }

  if names.any(name => is_date(name.trim(), acquirer))
      or looks_like_record(names.join(layout.separator), layout.separator, names.size, acquirer) {
    fail BadHeader { reason: "it seems to have a record in it" }
  }

  positions = layout.columns.map(wanted => {
    if names.count(name => name.trim() == wanted) > 1 {
      fail BadHeader { reason: "it has more than one column named {wanted}" }
    }

    names.find_where(name => name.trim() == wanted)
      else fail BadHeader { reason: "it has no column named {wanted}" }
  })

  Delimited { separator, trust_quotes, .. } = layout
  (Header { separator, width: names.size, positions, trust_quotes }, size)
}

// Whether the first line leaves a quote open, and it stays open until the last of this many.
spec fn is_one_quoted_run(lines: [[u8]], count: Int) -> Bool {
  count <= lines.size and every at in 0..count {
    (lines[at].count(byte => byte == '"') % 2 == 1) == (at == 0 or at == count - 1)
  }
}

// Returns the number of lines in the row that these begin with. If they don't make one row as wide
// as the header, the first stands alone, and so a stray quote costs only its own line.
pub fn Header.row_size(self, lines: [[u8]]) -> Size {
  require not lines.is_empty()
  claim 1 <= result <= lines.size

  // A row only goes on while a quote is open, and a valid one is never cut up, whatever it holds.
  claim if result > 1 { is_one_quoted_run(lines, result) }
  claim every count in 2..lines.size + 1 {
    if is_one_quoted_run(lines, count)
        and split_cells(lines[..count].join("\n"), @separator) returns row
        and row.size == @width {
      result == count
    }
  }

  size = lines_to_close_quotes(lines)
  if size == 1 { return 1 }

  cells = split_cells(lines[..size].join("\n"), @separator) catch _ { return 1 }
  if cells.size == @width { size } else { 1 }
}

// Whether the lines of one row could just as well be several records between two stray quotes.
pub fn Header.may_hide_record(self, lines: [[u8]], acquirer: Acquirer) -> Bool {
  claim result or every line in lines { @read_row(line, acquirer) is not :record(_) }
  claim if @trust_quotes and result {
    any line in lines { @read_row(line, acquirer) is :record(_) }
  }

  if lines.any(line => @read_row(line, acquirer) is :record(_)) { return true }
  if @trust_quotes { return false }

  unquoted = lines.map(line => line.utf8_lossy().replace(`"`, ""))
  if unquoted.count(line => looks_like_record(line, @separator, @width, acquirer)) > 1 {
    return true
  }

  _ = @cells_of(lines.join("\n"), acquirer) catch _ { return true }
  false
}

pub fn Header.read_row(self, row: [u8], acquirer: Acquirer) -> Reading {
  claim (result is :skipped) == is_blank(row)

  if is_blank(row) { return :skipped }

  cells = @cells_of(row, acquirer) catch e { return :unreadable(e.reason) }
  readings.of_cells(@positions.map(position => copy cells[position]), acquirer)
}

fn Header.cells_of(self, row: [u8], acquirer: Acquirer) -> List<Text> {
  cells = split_cells(row, @separator)
  if cells.size != @width {
    fail BadRow { reason: "it has {cells.size.with_noun("cell", "cells")}, and not {@width}" }
  }

  if not @trust_quotes
      and cells.any(cell => looks_like_record(cell, @separator, @width, acquirer)) {
    fail BadRow { reason: "a quoted cell seems to have a record in it" }
  }

  cells
}

// Returns 1 if the first line leaves no quote open, or no later one closes it.
fn lines_to_close_quotes(lines: [[u8]]) -> Size {
  if not has_unpaired_quote(lines[0]) { return 1 }
  if lines[1..].find_where(has_unpaired_quote) is some(between) { between + 2 } else { 1 }
}

fn has_unpaired_quote(line: [u8]) -> Bool { line.count(byte => byte == '"') % 2 == 1 }

fn split_cells(row: [u8], separator: Separator) -> List<Text> {
  // A column that isn't used, such as the merchant's name, may be in any encoding.
  text = (row.strip_suffix("\r") else row).utf8_lossy()
  var reader = csv.reader_with_blank_lines(text, separator[0])
  _ = reader.next() catch e { fail BadRow { reason: "{e.kind.message()}" } }
  reader.row
}

// A hidden record may be damaged too, so any three of its five signs are enough. An address or a
// note seldom has more than the first two.
fn looks_like_record(text: Str, separator: Separator, width: Size, acquirer: Acquirer) -> Bool {
  separators = text.bytes.count(byte => byte == separator[0])
  if separators < 2 { return false }

  parts = text.lines().flat_map(line => line.split_text(separator).map(part => part.trim()))
  has_line_break = text.has('\n')
  is_coded = parts.any(part => acquirer.cycles.has(part))
  is_dated =
    parts.any(part => is_date(part, acquirer) or (not has_line_break and has_date(part, acquirer)))

  // In cents, a postal code passes for an amount, so a number needs more than an address has.
  counts_amounts = acquirer.amounts is not :cents
    or is_coded
    or is_dated
    or text.lines().any(line => line.count(separator) >= width - 1)
  has_amount = counts_amounts and parts.any(part => is_amount(part, acquirer))

  signs = [has_line_break, separators >= width - 1, is_coded, is_dated, has_amount]
  signs.count(is_there => is_there) >= 3
}

fn is_date(part: [u8], acquirer: Acquirer) -> Bool {
  fields.parse_date(part, acquirer.dates) is not none
}

// Where a line ending is missing, one row's last cell is joined to the next one's first.
fn has_date(part: [u8], acquirer: Acquirer) -> Bool {
  size = acquirer.dates.size
  is_date(part.first_items(size), acquirer) or is_date(part.last_items(size), acquirer)
}

// In cents, a date or a cycle's code can be a number too, but one part is only one sign.
fn is_amount(part: Str, acquirer: Acquirer) -> Bool {
  fields.parse_cents(part, acquirer.amounts) is not none
    and not is_date(part, acquirer)
    and not acquirer.cycles.has(part)
}
