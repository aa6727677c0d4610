// Reads the lines of a fixed-width file.
import ./readings { Reading }
import ./settings_file { Acquirer, FixedWidth }

data TooShort {}

pub fn read_line(whole_line: [u8], layout: FixedWidth, acquirer: Acquirer) -> Reading {
  line = whole_line.strip_suffix("\r") else whole_line
  if line.trim().is_empty() or layout.skip_prefixes.any(prefix => line.starts_with(prefix)) {
    return :skipped
  }

  read_columns(line, layout, acquirer)
}

fn read_columns(line: [u8], layout: FixedWidth, acquirer: Acquirer) -> Reading {
  cells = layout.columns.map(span => {
    cell = line.slice(span.from - 1, span.to) else fail TooShort {}
    cell.utf8_lossy()
  }) catch _ {
    return :unreadable("it's too short")
  }

  readings.of_cells(cells, acquirer)
}
