// Works out what the table says: a line for each district, followed by one for each of its
// divisions.
import ./entries { Entry }
import ./figures { Area, Figure, Measure, affected }
import ./findings { Problem }
import ./history { History }
import ./places { Places, is_listed }

// One row of the table. A problem that belongs to no place has a line with no area or entries.
pub data Line { area: Area?, entries: List<(read Measure, Entry)>, problems: List<Problem> }

// Affected families and people always come first, even if nobody has reported them.
pub fn measures_in(figures: [Figure]) -> List<Measure> {
  claim every figure in figures { result.has(figure.measure) }

  var measures = Set<Measure>()
  measures.add(Measure { topic: affected, unit: :families })
  measures.add(Measure { topic: affected, unit: :people })
  for figure in figures { measures.add(figure.measure) }
  measures.keys().sorted_by(each => (not each.is_all_affected(), each.topic[..], Int(each.unit)))
}

// The entry has the period's count for its area and the last known one, where there are any.
spec fn has_counts_for(
  entry: Entry,
  area: Area,
  history: History,
  known: Places,
  measure: Measure,
) -> Bool {
  if area.division is none {
    size = known.districts[area.district].divisions.size
    return entry.count == history.in_period.total(area.district, size, measure)?.count
      and entry.last_known?.count == history.last_known_total(area.district, size, measure)?.count
  }

  entry.count == history.in_period.choice(area, measure).map(choice => i128(choice.chosen.count))
    and entry.last_known?.count
      == history.last_known_figure(area, measure).map(last => i128(last.count))
}

spec fn Line.shows(self, history: History, known: Places, measures: [Measure]) -> Bool {
  area = @area else return @entries.is_empty()
  is_listed(area, known.districts)
    and @entries.size == measures.size
    and every at, (measure, entry) in @entries {
      measure == measures[at] and has_counts_for(entry, area, history, known, measure)
    }
}

// The figure is for this area, or for one of its listed divisions.
spec fn is_within(figure: Figure, area: Area, known: Places) -> Bool {
  is_listed(figure.area, known.districts)
    and (figure.area == area or (area.division is none and figure.area.district == area.district))
}

fn entry_for(area: Area, history: History, known: Places, measure: Measure) -> Entry {
  claim has_counts_for(result, area, history, known, measure)

  // Its conflicts are those among the period's figures, so none is with a stale one.
  claim if area.division is none {
    size = known.districts[area.district].divisions.size
    result.conflicts
      == entries.for_district(history.in_period.total(area.district, size, measure), size).conflicts
  } else {
    result.conflicts == entries.for_division(history.in_period.choice(area, measure)).conflicts
  }

  // A place that has gone quiet is never forgotten.
  claim every figure in history.figures() {
    if figure.measure == measure and is_within(figure, area, known) {
      result.count is not none or (result.last_known is not none and result.basis == "overdue")
    }
  }

  // Nor is it shown with a count, not even zero.
  claim if result.count is not none and is_listed(area, known.districts) {
    any figure in history.figures() {
      figure.measure == measure
        and is_within(figure, area, known)
        and not history.period.is_stale(figure)
    }
  }

  if area.division is not none {
    last =
      history.last_known_figure(area, measure).map(each => entries.last_known_for_division(each))
    return entries.for_division(history.in_period.choice(area, measure)).with_last_known(last)
  }

  size = known.districts[area.district].divisions.size
  last = history.last_known_total(area.district, size, measure)
    .map(each => entries.last_known_for_district(each, size))
  entries.for_district(history.in_period.total(area.district, size, measure), size)
    .with_last_known(last)
}

// Each district, followed by its divisions.
fn areas_in(known: Places) -> List<Area> {
  claim every area: Area { result.has(area) == is_listed(area, known.districts) }
  claim result.all_distinct(area => area)

  var areas = List<Area>()
  for district, listed in known.districts {
    invariant every area: Area {
      areas.has(area) == (area.district < district and is_listed(area, known.districts))
    }

    areas.push(Area { district })
    for division in 0..listed.divisions.size {
      invariant every area: Area {
        areas.has(area)
          == (is_listed(area, known.districts)
            and (area.district < district
              or (area.district == district and if area.division is some(at) { at < division })))
      }

      areas.push(Area { district, division })
    }
  }

  areas
}

pub fn lines_of(
  history: History,
  problems: [Problem],
  known: Places,
  measures: [Measure],
) -> List<Line> {
  from measures  // So the history can be freed before the table is written.

  claim every line in result { line.shows(history, known, measures) }

  // Each place has one line, so adding up a column counts it once.
  claim every area: Area {
    if is_listed(area, known.districts) {
      any line in result { line.area == area }
    }
  }

  claim every later in 0..result.size {
    every earlier in 0..later {
      result[later].area is none or result[earlier].area != result[later].area
    }
  }

  // Each note is beside its place, or else has a line of its own.
  claim every problem in problems {
    (problem.area is some(area) and not is_listed(area, known.districts))
      or any line in result { line.area == problem.area and line.problems.has(problem) }
  }

  by_area = problems.group_by(problem => problem.area)
  placed = areas_in(known).map(area => Line {
    area,
    entries: measures.map(measure => (measure, entry_for(area, history, known, measure))),
    problems: by_area.get(area) else [],
  })

  unplaced = problems
    .filter(each => each.area is none)
    .map(problem => Line { area: none, entries: [], problems: [problem] })

  placed + unplaced
}

pub fn Line.status(self) -> Str {
  claim (result == "conflict") == any (_, entry) in @entries { entry.conflicts.size > 0 }

  // A place is never shown as having reported if it hasn't, or as silent if anything came for it.
  claim if result == "reported" {
    any (_, entry) in @entries { entry.count is not none }
  }

  claim (result == "not reported")
    == (@problems.size == 0 and every (_, entry) in @entries {
      entry.count is none and entry.conflicts.size == 0 and entry.last_known is none
    })

  claim (result == "overdue")
    == ((any (_, entry) in @entries { entry.last_known is not none })
      and every (_, entry) in @entries { entry.count is none and entry.conflicts.size == 0 })

  if @entries.any(((_, entry)) => not entry.conflicts.is_empty()) { return "conflict" }
  if @entries.any(((_, entry)) => entry.count is not none) { return "reported" }
  if @entries.any(((_, entry)) => entry.last_known is not none) { return "overdue" }
  if @problems.is_empty() { "not reported" } else { "left out" }
}
