// Reads and writes the time that a figure was true at, on Sri Lanka's clock.
import time
import zone

const sri_lanka_offset = 5h + 30m

// 03/04/2025 isn't here, since a spreadsheet may put either the day or the month first.
const date_patterns: [Str] = [
  "%Y-%m-%d", "%Y/%m/%d", "%Y.%m.%d", "%d %b %Y", "%d %B %Y", "%d-%b-%Y",
]

const time_patterns: [Str] = ["", " %H:%M", " %H:%M:%S", " %I:%M %p"]

// In ISO 8601, 08:00-17:00 is 08:00 in a zone 17 hours behind UTC. People mean a span of hours by
// it, and programs that write an offset give the seconds too.
fn may_be_span_of_hours(cell: Str) -> Bool {
  (start, some(_)) = cell.cut_last('-') else return false
  start.size > "2025-11-28".size and start.count(":") < 2
}

const before_time = ascii_set("Tt ")
const digits = ascii_set("0123456789")

// Its hour is 24 or its second is 60. The colons may be left out, and an offset may follow.
fn overruns_clock(iso_date: Str) -> Bool {
  (_, some(rest)) = iso_date.cut_in(before_time) else return false
  numbers = rest.replace(":", "")
  hhmmss = numbers.first_bytes(numbers.bytes.skip(0, digits))
  hhmmss.starts_with("24") or hhmmss.slice(4, 6) == "60"
}

// `zone` carries 24:00 and 23:59:60 over to 00:00, which here would mean all of the next day. So an
// hour of 24 and a second of 60 are refused.
fn parse(cell: Str) -> zone.ParsedTime? {
  if may_be_span_of_hours(cell) { return none }

  // ISO 8601 also has forms of digits alone, which could be any number.
  if cell.has('-') and zone.parse_iso8601(cell) is some(parsed) {
    return if overruns_clock(cell) { none } else { parsed }
  }

  // No pattern allows an hour of 24, and any seconds come last.
  if cell.ends_with(":60") { return none }
  for date_pattern in date_patterns {
    for time_pattern in time_patterns {
      if zone.parse(date_pattern + time_pattern, cell) is some(parsed) { return parsed }
    }
  }

  none
}

// A date without a time is the start of that day.
pub fn read(cell: Str) -> Moment? {
  parsed = try parse(cell)
  if parsed.offset is not none { return parsed.moment() }
  local = parsed.local_time()
  local.date.at(local.time) - sri_lanka_offset
}

// Sri Lanka's clock is 19,800 seconds ahead of UTC.
spec fn local_micros(moment: Moment) -> Int { moment.micros() + 19_800_000_000 }

// A figure dated 00:00 has no time, so only a later day is known to come after it.
pub spec fn is_surely_after(later: Moment, earlier: Moment) -> Bool {
  day = 86_400_000_000
  has_time = local_micros(earlier).floor_mod(day) != 0
  local_micros(later).floor_div(day) > local_micros(earlier).floor_div(day)
    or (has_time and later > earlier)
}

// The last moment that a figure with this date may have been true at. Spreadsheets write a date
// alone as 00:00, so that time too stands for the whole day.
pub fn latest_meant_by(as_of: Moment) -> Moment {
  claim every other: Moment { (other > result) == is_surely_after(other, as_of) }

  is_date_alone = (as_of.micros() + sri_lanka_offset.micros()).floor_mod(24h.micros()) == 0
  if is_date_alone { as_of + (24h - 1us) } else { as_of }
}

pub fn write(moment: Moment) -> Text {
  local = moment + sri_lanka_offset
  clock = time.time_of_day(local)
  pattern = if clock.second != 0 {
    "%FT%T"
  } else if clock.hour != 0 or clock.minute != 0 {
    "%FT%H:%M"
  } else {
    "%F"
  }

  zone.format(pattern, local)
}
