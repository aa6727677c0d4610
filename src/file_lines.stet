// Cuts a file into lines, and decides whether the last one is finished.

// A last line with no line ending is unfinished. If it was cut off in its amount, it could pass for
// a smaller one, so it's never read. It's kept because it may close the quote of a row that began
// earlier, which is then unfinished too.
pub type Lines {
  pub readonly all: List<[u8]>,  // Without their LF, but with any CR.
  pub readonly finished_count: Size,
} where all.size - 1 <= finished_count <= all.size
  claim @finished_count == @all.size or any byte in @all[@finished_count] { not byte.is_space() }

pub fn Lines.new(contents: [u8], omits_last_line_ending: Bool) -> Lines {
  body = contents.strip_prefix("\u{feff}") else contents
  var all = body.split('\n').list()
  if omits_last_line_ending { return Lines { finished_count: all.size, all } }

  // Blanks after the last line ending aren't a line.
  finished_count = all.size - 1
  if all[finished_count].trim().is_empty() { all.truncate(finished_count) }
  Lines { all, finished_count }
}

pub fn Lines.finished(self) -> [[u8]] { @all[..@finished_count] }

pub fn Lines.has_unfinished(self) -> Bool { @finished_count < @all.size }
