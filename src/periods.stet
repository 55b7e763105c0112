// The stretch of time that a table is for.
import unicode
import ./dates
import ./figures { Figure }

// Both ends are included. Like a figure's date, each stands for a whole day if it has no time.
pub data Period { from: Moment? = none, to: Moment? = none }

pub data Invalid { reason: Text }

fn read_end(option: Str, written: Text?) -> Moment? {
  time = written else return none
  dates.read(unicode.trim(time))
    else fail Invalid { reason: "{option}: \"{time}\" isn't a date like 2025-11-28" }
}

spec fn is_read_as(written: Text?, end: Moment?) -> Bool {
  time = written else return end is none
  end is not none and end == dates.read(unicode.trim(time))
}

pub fn read(from: Text?, to: Text?) -> Period {
  claim if succeeds { is_read_as(from, result.from) and is_read_as(to, result.to) }

  // No period is so backwards that a figure could be both before and after it.
  claim if succeeds {
    every figure: Figure {
      not (result.is_stale(figure) and result.ends_before(figure.as_of))
    }
  }

  period = Period { from: read_end("--from", from), to: read_end("--to", to) }
  if period.from is some(start) and period.ends_before(start) {
    fail Invalid { reason: "the period ends before it starts" }
  }

  period
}

pub fn Period.ends_before(self, as_of: Moment) -> Bool {
  claim result == (@to is some(end) and dates.is_surely_after(as_of, end))

  @to is some(end) and as_of > dates.latest_meant_by(end)
}

// The figure is from before the period. One with no time is only if all of its day is.
pub fn Period.is_stale(self, figure: Figure) -> Bool {
  claim result == (@from is some(start) and dates.is_surely_after(start, figure.as_of))

  @from is some(start) and start > dates.latest_meant_by(figure.as_of)
}
