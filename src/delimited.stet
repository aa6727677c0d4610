// Reads the rows of a delimited file. A quoted cell may have line breaks, so two stray quotes can
// make one valid cell of all the records between them. A note that quotes a record is the same
// bytes, so such a row is trusted neither as one record nor as several.
//
// Where a row ends, what its cells are, and whether a line is a record by itself are certain.
// Whether a header or a row has a damaged record in it is a guess, which guesses.stet makes.
// `trust_quotes` turns off the guess about rows, and nothing else.
import csv
import ./guesses
import ./readings { Reading }
import ./settings_file { Acquirer, Delimited, Fields, Separator }

pub type Header { separator: Separator, width: Size, positions: Fields<Int>, trust_quotes: Bool }

// Without its header, none of a file can be read.
pub data BadHeader { reason: Text }

data BadRow { reason: Text }

pub fn is_blank(line: [u8]) -> Bool { line.is_empty() or line == "\r" }

// Reads the header that these lines begin with, and says how many of them it takes up.
pub fn read_header(lines: [[u8]], layout: Delimited, acquirer: Acquirer) -> (Header, Size) {
  size = lines_to_close_quotes(lines)
  names = split_cells(lines[..size].join("\n"), layout.separator) catch e {
    fail BadHeader { reason: e.reason }
  }

  if guesses.header_hides_record(names, layout.separator, acquirer) {
    fail BadHeader { reason: "it seems to have a record in it" }
  }

  positions = layout.columns.map(wanted => {
    if names.count(name => name.trim() == wanted) > 1 {
      fail BadHeader { reason: "it has more than one column named {wanted}" }
    }

    names.find_where(name => name.trim() == wanted)
      else fail BadHeader { reason: "it has no column named {wanted}" }
  })

  Delimited { separator, trust_quotes, .. } = layout
  (Header { separator, width: names.size, positions, trust_quotes }, size)
}

// Whether the first line leaves a quote open, and it stays open until the last of this many.
spec fn is_one_quoted_run(lines: [[u8]], count: Int) -> Bool {
  count <= lines.size and every at in 0..count {
    (lines[at].count(byte => byte == '"') % 2 == 1) == (at == 0 or at == count - 1)
  }
}

// Returns the number of lines in the row that these begin with. If they don't make one row as wide
// as the header, the first stands alone, and so a stray quote costs only its own line.
pub fn Header.row_size(self, lines: [[u8]]) -> Size {
  require not lines.is_empty()
  claim 1 <= result <= lines.size

  // A row only goes on while a quote is open, and a valid one is never cut up, whatever it holds.
  claim if result > 1 { is_one_quoted_run(lines, result) }
  claim every count in 2..lines.size + 1 {
    if is_one_quoted_run(lines, count)
        and split_cells(lines[..count].join("\n"), @separator) returns row
        and row.size == @width {
      result == count
    }
  }

  size = lines_to_close_quotes(lines)
  if size == 1 { return 1 }

  cells = split_cells(lines[..size].join("\n"), @separator) catch _ { return 1 }
  if cells.size == @width { size } else { 1 }
}

// Reads a line as a whole row.
pub fn Header.read_line(self, line: [u8], acquirer: Acquirer) -> Reading {
  claim (result is :skipped) == is_blank(line)

  if is_blank(line) { return :skipped }

  cells = @cells_of(line) catch e { return :unreadable(e.reason) }
  if @suspects_record([line], cells, acquirer) {
    return :unreadable("a quoted cell seems to have a record in it")
  }

  @read_cells(cells, acquirer)
}

// Reads a row of several lines. Returns none if they could just as well be several records between
// two stray quotes.
pub fn Header.read_long_row(self, lines: [[u8]], acquirer: Acquirer) -> Reading? {
  claim result is not some(:skipped)
  claim result is none or every line in lines { @read_line(line, acquirer) is not :record(_) }
  claim if @trust_quotes and result is none {
    any line in lines { @read_line(line, acquirer) is :record(_) }
  }

  if lines.any(line => @read_line(line, acquirer) is :record(_)) { return none }

  cells = @cells_of(lines.join("\n")) catch e { return :unreadable(e.reason) }
  if @suspects_record(lines, cells, acquirer) { return none }
  @read_cells(cells, acquirer)
}

fn Header.suspects_record(self, lines: [[u8]], cells: [Text], acquirer: Acquirer) -> Bool {
  not @trust_quotes and guesses.row_hides_record(lines, cells, @separator, acquirer)
}

fn Header.read_cells(self, cells: [Text], acquirer: Acquirer) -> Reading {
  readings.of_cells(@positions.map(position => copy cells[position]), acquirer)
}

fn Header.cells_of(self, row: [u8]) -> List<Text> {
  cells = split_cells(row, @separator)
  if cells.size != @width {
    fail BadRow { reason: "it has {cells.size.with_noun("cell", "cells")}, and not {@width}" }
  }

  cells
}

// Returns 1 if the first line leaves no quote open, or no later one closes it.
fn lines_to_close_quotes(lines: [[u8]]) -> Size {
  if not has_unpaired_quote(lines[0]) { return 1 }
  if lines[1..].find_where(has_unpaired_quote) is some(between) { between + 2 } else { 1 }
}

fn has_unpaired_quote(line: [u8]) -> Bool { line.count(byte => byte == '"') % 2 == 1 }

fn split_cells(row: [u8], separator: Separator) -> List<Text> {
  // A column that isn't used, such as the merchant's name, may be in any encoding.
  text = (row.strip_suffix("\r") else row).utf8_lossy()
  var reader = csv.reader_with_blank_lines(text, separator[0])
  _ = reader.next() catch e { fail BadRow { reason: "{e.kind.message()}" } }
  reader.row
}
