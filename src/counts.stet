// Reads and writes the cells that hold a number of families or people.
import ./figures { Count }
import ./marks

pub type Reading = count(Count) | blank | unreadable

// Commas have to group thousands (1,234,567) or lakhs (12,34,567), so that 1,5 isn't read as 15.
fn is_well_grouped(number: Str) -> Bool {
  groups = number.split(',').list()
  last = groups.size - 1
  if last < 1 { return true }
  1 <= groups[0].size <= 3
    and groups[last].size == 3
    and groups[1..last].all(group => 2 <= group.size <= 3)
}

// Programs write 12 as 12.0 or 12.00. But 12.000 may mean twelve thousand.
fn without_zero_decimals(cell: Str) -> Str {
  cell.strip_suffix(".0") else cell.strip_suffix(".00") else cell
}

// `number` is `count` in digits and commas, and a last comma has three digits after it.
spec fn is_number(number: [u8], count: Int) -> Bool {
  groups = number.parts(',')
  (every byte in number { byte.is_digit() or byte == ',' })
    and count == value_of_digits(number.filter(byte => byte != ','), 10)
    and (groups.size <= 1 or groups[groups.size - 1].size == 3)
}

// `cell` holds that number, and nothing else but perhaps .0 or .00.
pub spec fn spells(cell: [u8], count: Int) -> Bool {
  is_number(cell, count)
    or (cell.ends_with(".0") and is_number(cell[..cell.size - 2], count))
    or (cell.ends_with(".00") and is_number(cell[..cell.size - 3], count))
}

pub fn read(cell: Str) -> Reading {
  claim if cell.is_empty() { result is :blank }

  // A count is the number in its cell, and plain digits are always read if they fit in an Int.
  claim if result is :count(count) { spells(cell.bytes, count) }
  claim if cell.parse_digits(10) is some(count) { result == :count(count) }

  // A cell with a digit is never taken for a blank.
  claim if result is :blank { not cell.bytes.any(byte => byte.is_digit()) }

  // No number, not even zero, comes from a cell without a digit.
  claim if result is :count(_) { cell.bytes.any(byte => byte.is_digit()) }

  if marks.says_nothing(cell, :count) { return :blank }
  number = without_zero_decimals(cell)
  prove if cell.parse_digits(10) is not none { number == cell and not number.bytes.has(',') }
  if not is_well_grouped(number) { return :unreadable }
  digits = number.bytes.filter(byte => byte != ',')
  prove if not number.bytes.has(',') { digits == number.bytes }
  count = digits.parse_digits(10) else return :unreadable
  prove every byte in number.bytes { byte == ',' or digits.has(byte) }
  prove is_number(number.bytes, count)
  :count(count)
}

pub fn write(count: i128?) -> Text {
  claim result.is_empty() == (count is none)
  claim if count is some(number) { result.bytes == signed_decimal(number) }

  if count is some(number) { "{number}" } else { "" }
}
