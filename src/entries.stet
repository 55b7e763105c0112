// Words what the table says about one measure in one area.
import ./choice { Choice }
import ./counts
import ./dates
import ./figures { Figure }
import ./totals { Total }

// A count that's wholly or partly from before the period. `details` has its date and source.
pub data LastKnown { count: i128, details: Text }

pub data Entry {
  count: i128? = none,
  basis: Text = "not reported",
  source: Text = "",
  as_of: Text = "",
  conflicts: List<Text> = [],
  last_known: LastKnown? = none,
}

fn citation(figure: Figure) -> Text {
  "{figure.origin.source} ({figure.origin.file} row {figure.origin.row})"
}

fn describe_conflict(figure: Figure) -> Text {
  "{counts.write(figure.count)} on {dates.write(figure.as_of)} from {citation(figure)}"
}

fn reported(figure: Figure, conflicts: [Figure]) -> Entry {
  Entry {
    count: figure.count,
    basis: "reported",
    source: citation(figure),
    as_of: dates.write(figure.as_of),
    conflicts: conflicts.map(other => describe_conflict(other)),
  }
}

// The time of the oldest figure, and after a slash that of the newest, as in ISO 8601.
fn time_span(parts: [Figure]) -> Text {
  times = parts.map(part => part.as_of)
  (some(first), some(last)) = (times.min(), times.max()) else panic("a sum has parts")
  if first == last { dates.write(first) } else { "{dates.write(first)}/{dates.write(last)}" }
}

fn summed(total: Total, division_count: Size) -> Entry {
  kind = if total.counted.size == division_count { "sum" } else { "partial sum" }
  by_source = total.counted.group_by(part => copy part.source_key)
  Entry {
    count: total.count,
    basis: "{kind}: {total.counted.size} of {division_count} divisions",
    source: by_source.map((_, parts) => copy parts[0].origin.source).join("; "),
    as_of: time_span(total.counted),
    conflicts: total.conflicts.map(other => describe_conflict(other)),
  }
}

// Returns none for a sum.
fn own_figure(total: Total) -> Figure? {
  if total.counted is [own] and own.area.division is none { own } else { none }
}

pub fn for_division(choice: Choice?) -> Entry {
  claim (result.count is none) == (choice is none)
  claim if choice is some(made) { result.count == i128(made.chosen.count) }
  claim result.conflicts.size == if choice is some(made) { made.conflicts.size } else { 0 }

  made = choice else return Entry {}
  reported(made.chosen, made.conflicts)
}

pub fn for_district(total: Total?, division_count: Size) -> Entry {
  claim result.count == total?.count
  claim result.conflicts.size
    == if total is some(made) {
      made.conflicts.size + if made.conflicting_sum is none { 0 } else { 1 }
    } else {
      0
    }

  made = total else return Entry {}
  var entry = if own_figure(made) is some(own) {
    Entry { ..reported(own, made.conflicts), count: made.count }
  } else {
    summed(made, division_count)
  }

  if made.conflicting_sum is some(sum) { entry.conflicts.push("its divisions add up to {sum}") }
  entry
}

pub fn last_known_for_division(figure: Figure) -> LastKnown {
  LastKnown { count: figure.count, details: date_and_source(reported(figure, [])) }
}

pub fn last_known_for_district(total: Total, division_count: Size) -> LastKnown {
  entry = for_district(total, division_count)
  basis = if own_figure(total) is none { " ({entry.basis})" } else { "" }
  LastKnown { count: total.count, details: date_and_source(entry) + basis }
}

fn date_and_source(entry: Entry) -> Text { "on {entry.as_of} from {entry.source}" }

pub fn Entry.with_last_known(self, last_known: LastKnown?) -> Entry {
  claim result.count == @count and result.last_known == last_known
  claim if @count is none and last_known is not none {
    result.basis == "overdue"
      and result.source == ""
      and result.as_of == ""
      and result.conflicts.is_empty()
  } else {
    result == Entry { ..self, last_known }
  }

  if @count is none and last_known is not none { return Entry { basis: "overdue", last_known } }
  Entry { ..self, last_known }
}

pub fn Entry.last_known_cell(self) -> Text {
  claim if @last_known is some(last) {
    result.bytes.starts_with(signed_decimal(last.count) + [' '])
  } else {
    result == ""
  }

  last = @last_known else return ""
  "{counts.write(last.count)} {last.details}"
}
