import ./feeds { Feed }
import ./helpers { pacific_layout, sender }
import ./settings_file { Trailer }

const line = "450T1        R1        20270104000000012550\n"

// Pacific's trailer is TRL, with its count in bytes 4 to 9. Only HDR is in its `skip_prefixes`.
fn pacific(file: Str) -> Feed { feeds.parse(file, sender("PAC")) }

test "a count may be padded or not, and have anything after its columns" {
  count = each("2", "000002", "     2", " 02   ", "000002000000013150", "2     total")
  ending = each("\n", "\r\n", "\r\n\r\n \t\n", "\n  ")
  feed = pacific("HDR20270105\r\n{line}\r\n{line}TRL{count}{ending}")
  expect feed.rows.map(row => row.line) == [2, 4] and feed.bad_lines.is_empty()
}

test "a day with no records still needs its trailer" {
  header = each("", "\u{feff}", "\n", "HDR20270106\n")
  expect pacific("{header}TRL0\n") == Feed {}
  expect pacific(header) fails BadTrailer { .. }
}

test "a count has to be digits" {
  count = each("", "      1", "+1", "-1", "1.0", "0 1", "1x", "1\t", "١")
  expect pacific("{line}TRL{count}\n") fails BadTrailer {
    reason: "its trailer's count is blank, or isn't digits",
  }
}

test "a count that's too high or too low is given, with the number of records" {
  count = each(0, 1, 3, 1000)
  reason = "its trailer's count of records is {count}, but it has 2"
  expect pacific("{line}{line}TRL{count.zero_pad(6)}\n") fails BadTrailer { reason }
}

test "a count may have any number of digits" {
  trailer = Trailer { prefix: "TRL", count: Span { from: 4, to: Int.max_value() } }
  var acquirer = sender("PAC")
  acquirer.layout = :fixed_width(FixedWidth { ..pacific_layout(), trailer })
  expect feeds.parse("{line}TRL{"0".repeat(30)}1\n", acquirer).rows.size == 1
  expect feeds.parse("{line}TRL18446744073709551617\n", acquirer) fails BadTrailer {
    reason: "its trailer's count of records is 18446744073709551617, but it has 1",
  }
}

test "unreadable lines are counted, and headers and earlier trailers aren't" {
  feed = pacific("HDR1\n{line}TRL7\nHDR2\nnonsense\nHDR{line}TRL2\n")
  expect feed.rows.size == 1 and feed.bad_lines.map(bad => bad.line) == [5, 6]
}

test "nothing but blanks may follow the trailer" {
  after = each(line, line.trim(), "HDR20270106\n", "TRL1", "\u{1a}")
  expect pacific("{line}TRL1\n{after}") fails BadTrailer { .. }
}

test "a trailer needs its line ending, unless the settings say otherwise" {
  var acquirer = sender("PAC")
  file = "{line}TRL1{each("", "\r")}"
  expect feeds.parse(file, acquirer) fails BadTrailer { .. }

  acquirer.omits_last_line_ending = true
  expect feeds.parse(file, acquirer) is Feed { rows: [_], bad_lines: [] }
}

test "wherever a file is cut, even in its count, it's refused" {
  var acquirer = sender("PAC")
  acquirer.omits_last_line_ending = each(false, true)
  file = "HDR20270105\n{line.repeat(11)}TRL11"
  for size in 0..file.size {
    expect feeds.parse(file[..size], acquirer) fails BadTrailer { .. }
  }
}

test "a trailer with a record after it on its line is reported, as a header is" {
  expect pacific("{line}TRL000001{line}") is Feed { rows: [_], bad_lines: [bad] } and bad.line == 2
}
