import ./samples { figure, moment }

fn dated(cell: Str) -> Figure {
  Figure { ..figure("dmc", day: 0, count: 1), as_of: moment(cell) }
}

test "a period that ends at a time includes it, and that day's figures with no time" {
  period = read(from: none, to: "2025-11-28 09:00")
  expect not period.ends_before(moment(each("2025-11-27 23:59", "2025-11-28", "2025-11-28 09:00")))
  expect period.ends_before(moment(each("2025-11-28 09:00:01", "2025-11-29")))
}

test "a period that starts at a time includes it, and that day's figures with no time" {
  period = read(from: "2025-11-28 09:00", to: none)
  expect not period.is_stale(dated(each("2025-11-28", "2025-11-28 09:00", "9999-12-31")))
  expect period.is_stale(dated(each("2025-11-28 08:59:59", "2025-11-27", "0000-01-01")))
}

test "a date alone, or 00:00 in Sri Lanka, is all of that day" {
  day: Text = each("2025-11-28", " 28 Nov 2025 ", "2025-11-28 00:00", "2025-11-27T18:30:00Z")
  period = read(from: day, to: day)
  expect period.is_stale(dated("2025-11-27 23:59:59"))
  expect not period.is_stale(dated("2025-11-28 00:00:01"))
  expect not period.ends_before(moment("2025-11-28 23:59:59"))
  expect period.ends_before(moment("2025-11-29"))
}

test "a period may be one instant, but can't end before it starts" {
  start: Text = "2025-11-28 09:00"
  expect read(start, start) == Period { from: moment(start), to: moment(start) }
  expect read(start, "2025-11-28") == Period { from: moment(start), to: moment("2025-11-28") }
  expect read(start, each("2025-11-28 08:59:59", "2025-11-27")) fails Invalid { .. }
}
