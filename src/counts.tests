test "zero is a figure, and a blank isn't" {
  expect read("0") == :count(0) and write(0) == "0"
  expect read(each("", "-", "N/A", "Pending")) == :blank and write(none) == ""
}

test "a count may have grouping commas or zero decimals" {
  expect read(each("1234567", "1,234,567", "12,34,567", "1234567.0", "1,234,567.00"))
    == :count(1234567)
}

test "a count that's written in any other way is unreadable" {
  expect read(each("1,5", ",", ",100", "1.200", "1.000", ".0", "2.5", "-5", "+5", "10-20", "1 2"))
    == :unreadable
  expect read(each("nil", "about 200", "1.2E+05", "9223372036854775808")) == :unreadable
}

test "any count reads back, with or without commas" (count: Count) {
  expect read(write(count)) == :count(count) and read(count.with_commas()) == :count(count)
}
