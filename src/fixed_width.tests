import ./helpers { TwelveDigits, pacific_layout, sender }
import ./settings_file { Span }

const first = "450T1        R1        20270104000000012550"
const second = "450T2        R2        20270105000000006000"

// Reads a line of pacific's, whose columns end at byte 43.
fn read_pacific(line: [u8], line_length: Int) -> Reading {
  read_line(line, FixedWidth { ..pacific_layout(), line_length }, sender("PAC"))
}

test "two records on one line are unreadable, whatever is between them" {
  line = "{first}{each("", "\r", " ", "\u{0}", "Corner Cafe")}{second}{each("", "\r")}"
  expect read_pacific(line, each(43, 120)) is :unreadable(_)
}

test "a line that was cut off doesn't take digits from the next record" {
  line = "{first[..each(1..43)]}{second}"
  expect read_pacific(line, each(43, 120)) is :unreadable(_)
}

test "not even part of a record is dropped" {
  expect read_pacific("{first}{second[..each(1..43)]}", 43) is :unreadable(_)
}

test "a header or a trailer doesn't hide a record" {
  line = "{each("HDR20270104", "TRL1\r")}{second}"
  expect read_pacific(line, each(43, 54, 120)) is :unreadable(_)
}

test "a record that begins like a trailer isn't skipped" {
  layout = FixedWidth { ..pacific_layout(), skip_prefixes: ["450T"] }
  expect read_line(first, layout, sender("PAC")) is :unreadable(_)
}

test "padding, unused columns and long headers are fine" {
  expect read_pacific(first.pad_end(200), 200) is :record(_)
  expect read_pacific("{first}Corner Cafe 20261224000000012550".pad_end(120), 120) is :record(_)
  expect read_pacific("HDR20270104 Pacific Merchant Services, daily chargebacks", 120) is :skipped
  expect read_pacific("HDR20270104".pad_end(200), 43) is :skipped
}

test "a header or a trailer has nothing but blanks past the line length" {
  expect read_pacific(each("HDR", "TRL").pad_end(44, '0'), 43)
    == :unreadable("it's over 43 bytes long, so a line ending may be missing")
}

test "a line of any other length is reported with its size, whatever its line ending" {
  ending = each("", "\r")
  expect read_pacific("4{ending}", 43) == :unreadable("it has 1 byte, and not 43")
  expect read_pacific("{first}{ending}", 43) is :record(_)

  size = each(2, 42, 44, 200, 1200)
  expect read_pacific("{first.pad_end(size)[..size]}{ending}", 43)
    == :unreadable("it has {size} bytes, and not 43")
}

test "a line of the set length is one record, whatever its unused columns hold" {
  expect read_pacific("{first}{second}", 86) == read_pacific(first, 43)
}

// A merchant's name of ten columns comes before the amount, and five blanks come after it.
fn read_with_name(name: Str, amount: Str) -> Reading {
  columns = Fields { ..pacific_layout().columns, amount: Span { from: 42, to: 53 } }
  layout = FixedWidth { columns, line_length: 58 }
  read_line("{first[..31]}{name}{amount}     ", layout, sender("PAC"))
}

test "a name that was padded by characters doesn't cost the amount its last digit" {
  expect read_with_name("Café      ", "000000012550") is :unreadable(_)
}

table Letter  | text: Str {
  one_byte    | "a"
  two_bytes   | "é"
  three_bytes | "€"
  four_bytes  | "𠮷"
}

type Name = List<Letter> where it.size <= 10

test "however a name is padded, the amount is read as it was sent or not at all" (
  letters: Name,
  cents: TwelveDigits,
) {
  name = letters.map(letter => letter.text).join("")
  is_by_bytes = each(false, true)
  field = if is_by_bytes {
    name.first_bytes(10) + " ".repeat(10 - name.first_bytes(10).size)
  } else {
    name + " ".repeat(10 - letters.size)
  }

  match read_with_name(field, cents.zero_pad(12)) {
    :record(record) => expect record.entry.cents == cents
    :unreadable(_) => expect not field.is_ascii() and not is_by_bytes
    :skipped => expect false
  }
}
