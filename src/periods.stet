// The stretch of time that a table is for.
import unicode
import ./dates

// The end is included. Like a figure's date, it stands for a whole day if it has no time.
pub data Period { to: Moment? = none }

pub data Invalid { reason: Text }

fn read_end(option: Str, written: Text?) -> Moment? {
  time = written else return none
  dates.read(unicode.trim(time))
    else fail Invalid { reason: "{option}: \"{time}\" isn't a date like 2025-11-28" }
}

pub fn read(to: Text?) -> Period { Period { to: read_end("--to", to) } }

pub fn Period.ends_before(self, as_of: Moment) -> Bool {
  claim result == (@to is some(end) and dates.is_surely_after(as_of, end))

  @to is some(end) and as_of > dates.latest_meant_by(end)
}

fn moment(cell: Str) -> Moment { dates.read(cell) else panic("it's a date") }

test "a period that ends at a time includes it, and that day's figures with no time" {
  period = read(to: "2025-11-28 09:00")
  expect not period.ends_before(moment(each("2025-11-27 23:59", "2025-11-28", "2025-11-28 09:00")))
  expect period.ends_before(moment(each("2025-11-28 09:00:01", "2025-11-29")))
}

test "one that ends on a day, or at 00:00 in Sri Lanka, includes all of that day" {
  period = read(to: each("2025-11-28", " 28 Nov 2025 ", "2025-11-28 00:00", "2025-11-27T18:30:00Z"))
  expect not period.ends_before(moment("2025-11-28 23:59:59"))
  expect period.ends_before(moment("2025-11-29"))
}
