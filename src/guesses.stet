// Guesses whether valid text in a delimited file has swallowed a record, through stray quotes or a
// lost line ending. It can be wrong either way: an address may look like a record, and a small
// piece of one may not.
import ./fields
import ./settings_file { Acquirer, Separator }

pub fn header_hides_record(names: [Text], separator: Separator, acquirer: Acquirer) -> Bool {
  names.any(name => is_date(name.trim(), acquirer))
    or looks_like_record(names.join(separator), separator, names.size, acquirer)
}

// `lines` and `cells` are the same valid row. One of its lines may look like a record, since the
// row is one, but two may not, and nor may a cell.
pub fn row_hides_record(
  lines: [[u8]],
  cells: [Text],
  separator: Separator,
  acquirer: Acquirer,
) -> Bool {
  if cells.any(cell => looks_like_record(cell, separator, cells.size, acquirer)) { return true }
  if lines.size == 1 { return false }

  unquoted = lines.map(line => line.utf8_lossy().replace(`"`, ""))
  unquoted.count(line => looks_like_record(line, separator, cells.size, acquirer)) > 1
}

// A hidden record may be damaged too, so any three of its five signs are enough. An address or a
// note seldom has more than the first two.
fn looks_like_record(text: Str, separator: Separator, width: Size, acquirer: Acquirer) -> Bool {
  separators = text.bytes.count(byte => byte == separator[0])
  if separators < 2 { return false }

  parts = text.lines().flat_map(line => line.split_text(separator).map(part => part.trim()))
  has_line_break = text.has('\n')
  is_coded = parts.any(part => acquirer.cycles.has(part))
  is_dated =
    parts.any(part => is_date(part, acquirer) or (not has_line_break and has_date(part, acquirer)))

  // In cents, a postal code passes for an amount, so a number needs more than an address has.
  counts_amounts = acquirer.amounts is not :cents
    or is_coded
    or is_dated
    or text.lines().any(line => line.count(separator) >= width - 1)
  has_amount = counts_amounts and parts.any(part => is_amount(part, acquirer))

  signs = [has_line_break, separators >= width - 1, is_coded, is_dated, has_amount]
  signs.count(is_there => is_there) >= 3
}

fn is_date(part: [u8], acquirer: Acquirer) -> Bool {
  fields.parse_date(part, acquirer.dates) is not none
}

// Where a line ending is missing, one row's last cell is joined to the next one's first.
fn has_date(part: [u8], acquirer: Acquirer) -> Bool {
  size = acquirer.dates.size
  is_date(part.first_items(size), acquirer) or is_date(part.last_items(size), acquirer)
}

// In cents, a date or a cycle's code can be a number too, but one part is only one sign.
fn is_amount(part: Str, acquirer: Acquirer) -> Bool {
  fields.parse_cents(part, acquirer.amounts) is not none
    and not is_date(part, acquirer)
    and not acquirer.cycles.has(part)
}
