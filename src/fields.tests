import ./helpers { january }

test "a date is read by its pattern" {
  expect parse_date("2027-01-04", "YYYY-MM-DD") == january(4)
  expect parse_date("04.01.2027", "DD.MM.YYYY") == january(4)
  expect parse_date("01042027", "MMDDYYYY") == january(4)
}

test "a date has to fit its pattern and exist" {
  text = each("", "2027-1-4", "2027/01/04", "2027-01-044", "2027-02-29", "2027-13-01", "2027-+1-04")
  expect parse_date(text, "YYYY-MM-DD") is none
}

test "a pattern needs a whole year, month and day" {
  expect DatePattern.of(each("", "YY-MM-DD", "YYYY-MM", "YYYYY-MM-DD", "YYYY-MM-DD-DD")) is none
}

expect parse_cents("1234.05", :point) == 123405
expect parse_cents("0,99", :comma) == 99
expect parse_cents("000000123450", :cents) == 123450
expect parse_cents("12.50", :cents) is none
expect format_cents(0) == "0.00"

test "an amount that's unclear, too large or not above zero is refused" {
  expect parse_cents(each("", ".", "125", "12.5", "1.250", "1,250.00", "12,50"), :point) is none
  expect parse_cents(each("0.00", "-1.00", "+1.00", "1.-5", "92233720368547758.08"), :point) is none
}

test "an amount reads back as it's printed" (cents: Cents) {
  expect parse_cents(format_cents(cents), :point) == cents
}
