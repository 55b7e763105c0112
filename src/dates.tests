fn rewritten(cell: Str) -> Text? { write(try read(cell)) }

test "a date is read if it can mean only one day" {
  expect rewritten(each("2025-11-28", "2025/11/28", "2025.11.28", "28 Nov 2025", "28-Nov-2025"))
    == "2025-11-28"
  expect rewritten(each("2025-12-3", "3 December 2025")) == "2025-12-03"
  expect read(each("", "03/04/2025", "28-11-25", "2025-02-30", "45989", "2025123", "today")) is none
}

test "a time is Sri Lanka's unless it has an offset" {
  expect read("2025-11-28 18:00") == time.parse("2025-11-28T12:30:00Z")
  expect rewritten(each("2025-11-28T18:00", "2025/11/28 6:00 PM", "2025-11-28T12:30:00Z"))
    == "2025-11-28T18:00"
  expect rewritten("2025-11-28 06:00:05") == "2025-11-28T06:00:05"
}

test "the ends of the calendar don't cause a crash" {
  expect rewritten("0000-01-01") == "0000-01-01" and rewritten("9999-12-31") == "9999-12-31"
}

type Hour = Int where 0 <= it <= 23
type Minute = Int where 0 <= it <= 59

fn clock(hour: Int, minute: Int) -> Text { "{hour.zero_pad(2)}:{minute.zero_pad(2)}" }

test "a span of hours is never read as one time" (from: Hour, to: Hour, minute: Minute) {
  set_time_limit(120s)
  start = each(clock(from, minute), from.zero_pad(2))
  end = each(clock(to, minute), clock(0, 0), to.zero_pad(2), "{to.zero_pad(2)}00")
  expect read("2025-11-28{each(" ", "T")}{start}{each("-", " -", " - ")}{end}") is none
}

test "a time that a program wrote is read with its offset" (hour: Hour, zone_hours: Hour) {
  sign = each("+", "-")
  start = "{clock(hour, 0)}:00{each("", ".000")}{sign}{zone_hours.zero_pad(2)}"
  expect read("2025-11-28{each(" ", "T")}{start}{each("", ":00")}")
    == time.parse("2025-11-28T{start}:00")
}

// The date is day 60 of 2024, so that it has a 24 and a 60 which are no part of the time.
const forms_with_seconds: [Str] = [
  "2024-02-29 hh:mm:ss",
  "2024-02-29Thh:mm:ss.000",
  "2024-02-29thh:mm:ss,0+05:30",
  "2024-060 hh:mm:ss +0530",
  "2024-W09-4Thh:mm:ss+05:30[Asia/Colombo]",
  "20240229Thhmmss+05:30[GMT+05:30][u-ca=iso8601]",
  "2024-2-29 hh:mm:ss",
  "2024/02/29 hh:mm:ss",
  "2024.02.29 hh:mm:ss",
  "29 Feb 2024 hh:mm:ss",
  "29-Feb-2024 hh:mm:ss",
]

test "a time is read as the day and time that it says, or refused if a clock never shows it" {
  (hour, minute, second) = (each(0, 6, 23, 24, 25), each(0, 24, 59, 60), each(0, 24, 59, 60, 61))
  is_on_clock = hour < 24 and minute < 60 and second < 60
  expected = time.parse("2024-02-29T00:00:00+05:30")
    .map(midnight => midnight + 1h * hour + 1m * minute + 1s * second)
  for form in forms_with_seconds {
    cell = form
      .replace("hh", hour.zero_pad(2))
      .replace("mm", minute.zero_pad(2))
      .replace("ss", second.zero_pad(2))
    expect read(cell) == if is_on_clock { expected } else { none }
  }
}

test "an hour of 24 is refused in the shorter forms, and with any offset" (hour: Hour) {
  (start, end) = each(
    ("2025-11-24 ", ""),
    ("2025-11-24T", ":00"),
    ("2025-11-24T", "+0600"),
    ("2025-11-24T", ":00Z"),
    ("2025-11-24T", ":00:00-06:00"),
    ("2025328T", "-05"),
  )
  expect read("{start}{hour.zero_pad(2)}{end}") is not none
  expect read("{start}24{end}") is none
}
