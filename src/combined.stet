// Writes the combined table: a row for each district, followed by a row for each of its divisions.
import csv
import ./counts
import ./entries { Entry }
import ./figures { Area, Figure, Measure }
import ./findings { Findings, Problem }
import ./history { History }
import ./periods { Period }
import ./places { Language, Places, is_listed }

// One row of the table. `area` is none for a problem that belongs to no place.
data Line { area: Area?, entries: List<Entry>, problems: List<Problem> }

// Affected families and people always come first, even if nobody has reported them.
fn measures_in(figures: [Figure]) -> List<Measure> {
  claim every figure in figures { result.has(figure.measure) }

  var measures = Set<Measure>()
  measures.add(Measure { topic: "affected", unit: :families })
  measures.add(Measure { topic: "affected", unit: :people })
  for figure in figures { measures.add(figure.measure) }
  measures.keys().sorted_by(each => (each.topic != "affected", each.topic[..], Int(each.unit)))
}

// The entry has the period's count for its area and the last known one, where there are any.
spec fn has_counts_for(
  entry: Entry,
  area: Area,
  all: History,
  known: Places,
  measure: Measure,
) -> Bool {
  if area.division is none {
    size = known.districts[area.district].divisions.size
    return entry.count == all.current.total(area.district, size, measure)?.count
      and entry.last_known?.count == all.last_known_total(area.district, size, measure)?.count
  }

  entry.count == all.current.choice(area, measure).map(choice => i128(choice.chosen.count))
    and entry.last_known?.count
      == all.last_known_figure(area, measure).map(last => i128(last.count))
}

spec fn Line.shows(self, all: History, known: Places, measures: [Measure]) -> Bool {
  if @entries.size != measures.size { return false }
  area = @area
    else return every entry in @entries { entry.count is none and entry.last_known is none }
  is_listed(area, known.districts)
    and every at, measure in measures { has_counts_for(@entries[at], area, all, known, measure) }
}

// The figure is for this area, or for one of its listed divisions.
spec fn is_within(figure: Figure, area: Area, known: Places) -> Bool {
  is_listed(figure.area, known.districts)
    and (figure.area == area or (area.division is none and figure.area.district == area.district))
}

fn entry_for(area: Area, all: History, known: Places, measure: Measure) -> Entry {
  claim has_counts_for(result, area, all, known, measure)

  // Its conflicts are those among the period's figures, so none is with a stale one.
  claim if area.division is none {
    size = known.districts[area.district].divisions.size
    result.conflicts
      == entries.for_district(all.current.total(area.district, size, measure), size).conflicts
  } else {
    result.conflicts == entries.for_division(all.current.choice(area, measure)).conflicts
  }

  // A place that has gone quiet is never forgotten.
  claim every figure in all.figures() {
    if figure.measure == measure and is_within(figure, area, known) {
      result.count is not none or (result.last_known is not none and result.basis == "overdue")
    }
  }

  // Nor is it shown with a count, not even zero.
  claim if result.count is not none and is_listed(area, known.districts) {
    any figure in all.figures() {
      figure.measure == measure
        and is_within(figure, area, known)
        and not all.period.is_stale(figure)
    }
  }

  if area.division is not none {
    last = all.last_known_figure(area, measure).map(each => entries.last_known_for_division(each))
    return entries.for_division(all.current.choice(area, measure)).with_last_known(last)
  }

  size = known.districts[area.district].divisions.size
  last = all.last_known_total(area.district, size, measure)
    .map(each => entries.last_known_for_district(each, size))
  entries.for_district(all.current.total(area.district, size, measure), size).with_last_known(last)
}

// Each district, followed by its divisions.
fn areas_in(known: Places) -> List<Area> {
  claim every area: Area { result.has(area) == is_listed(area, known.districts) }
  claim result.all_distinct(area => area)

  var areas = List<Area>()
  for district, listed in known.districts {
    invariant every area: Area {
      areas.has(area) == (area.district < district and is_listed(area, known.districts))
    }

    areas.push(Area { district })
    for division in 0..listed.divisions.size {
      invariant every area: Area {
        areas.has(area)
          == (is_listed(area, known.districts)
            and (area.district < district
              or (area.district == district and if area.division is some(at) { at < division })))
      }

      areas.push(Area { district, division })
    }
  }

  areas
}

fn lines_of(all: History, problems: [Problem], known: Places, measures: [Measure]) -> List<Line> {
  claim every line in result { line.shows(all, known, measures) }

  // Each place has one line, so adding up a column counts it once.
  claim every area: Area {
    if is_listed(area, known.districts) {
      any line in result { line.area == area }
    }
  }

  claim every later in 0..result.size {
    every earlier in 0..later {
      result[later].area is none or result[earlier].area != result[later].area
    }
  }

  // Each note is beside its place, or else has a line of its own.
  claim every problem in problems {
    (problem.area is some(area) and not is_listed(area, known.districts))
      or any line in result { line.area == problem.area and line.problems.has(problem) }
  }

  by_area = problems.group_by(problem => problem.area)
  placed = areas_in(known).map(area => Line {
    area,
    entries: measures.map(measure => entry_for(area, all, known, measure)),
    problems: by_area.get(area) else [],
  })

  unplaced = problems.filter(each => each.area is none).map(problem => Line {
    area: none,
    entries: measures.map(_ => Entry { basis: "" }),
    problems: [problem],
  })

  placed + unplaced
}

fn Line.status(self) -> Str {
  claim (result == "conflict") == any entry in @entries { entry.conflicts.size > 0 }

  // A place is never shown as having reported if it hasn't, or as silent if anything came for it.
  claim if result == "reported" {
    any entry in @entries { entry.count is not none }
  }

  claim (result == "not reported")
    == (@problems.size == 0 and every entry in @entries {
      entry.count is none and entry.conflicts.size == 0 and entry.last_known is none
    })

  claim (result == "overdue")
    == ((any entry in @entries { entry.last_known is not none })
      and every entry in @entries { entry.count is none and entry.conflicts.size == 0 })

  if @entries.any(entry => not entry.conflicts.is_empty()) { return "conflict" }
  if @entries.any(entry => entry.count is not none) { return "reported" }
  if @entries.any(entry => entry.last_known is not none) { return "overdue" }
  if @problems.is_empty() { "not reported" } else { "left out" }
}

// Nobody is affected, and all else that it has to say is zero. A place that nobody has counted or
// that has gone quiet may still need help, and so may one with a conflict or a note.
fn Line.is_clear(self, measures: [Measure]) -> Bool {
  proved require @entries.size == measures.size
  claim result == not @needs_attention(measures)

  @problems.is_empty()
    and (any at, measure in measures { measure.topic == "affected" and @entries[at].count == 0 })
    and @entries.all(entry => {
      entry.count is none | some(0) and entry.conflicts.is_empty() and entry.last_known is none
    })
}

// Its affected families or its affected people are 0. A narrower count has a longer topic.
spec fn Line.has_nobody_affected(self, measures: [Measure]) -> Bool {
  any at, entry in @entries {
    at < measures.size and measures[at].topic == "affected" and entry.count is some(0)
  }
}

spec fn Line.needs_attention(self, measures: [Measure]) -> Bool {
  @problems.size > 0 or not @has_nobody_affected(measures) or any entry in @entries {
    (entry.count else 0) != 0 or entry.conflicts.size > 0 or entry.last_known is not none
  }
}

// The line is for this district, or for one of its divisions.
spec fn Line.is_in(self, district: Area?) -> Bool {
  @area is some(area) and district == Area { district: area.district }
}

spec fn Line.stays_among(self, lines: [Line], measures: [Measure]) -> Bool {
  @needs_attention(measures)
    or any other in lines { other.is_in(@area) and other.needs_attention(measures) }
}

// What the line adds to the districts' or the divisions' column for the measure at `at`.
spec fn Line.adds_to(self, at: Int, of_divisions: Bool) -> Int {
  is_division = @area is some(area) and area.division is not none
  if is_division == of_divisions and 0 <= at < @entries.size {
    @entries[at].count else 0
  } else {
    0
  }
}

// The lines that aren't clear, and those of their districts.
fn active_lines(lines: [Line], measures: [Measure]) -> List<Line> {
  proved require every line in lines { line.entries.size == measures.size }
  claim result == lines.filter(line => line.stays_among(lines, measures))

  // Nobody who needs help drops out of the table, or out of a column's sum.
  claim every line in lines {
    if any entry in line.entries { (entry.count else 0) > 0 } { result.has(line) }
  }

  claim every at: Int, of_divisions: Bool {
    result.sum(line => line.adds_to(at, of_divisions))
      == lines.sum(line => line.adds_to(at, of_divisions))
  }

  // Silence, a dispute or an unusable row is never taken for good news.
  claim every line in lines {
    result.has(line) or (line.status() == "reported" and line.problems.is_empty())
  }

  // Nor is a place where nobody has counted the affected, whatever else is zero.
  claim every line in lines {
    result.has(line) or any at, measure in measures {
      measure.topic == "affected" and line.entries[at].count is not none
    }
  }

  var districts = Set<Area>()
  for done, line in lines {
    invariant every district: Area {
      districts.has(district)
        == any other in lines[..done] { other.is_in(district) and other.needs_attention(measures) }
    }

    if line.area is some(area) and not line.is_clear(measures) {
      districts.add(Area { district: area.district })
    }
  }

  lines.filter(
    line => not line.is_clear(measures) or (line.area is some(area) and districts.has(area))
  )
}

// The columns at `at` and after it are tagged for districts' and for divisions' counts.
spec fn has_tags(columns: [(Text, Text)], at: Int, measure: Measure) -> Bool {
  unit = if measure.unit is :families { "hh" } else { "ind" }
  0 <= at < columns.size - 1
    and columns[at].1 == "#{measure.topic}+{unit}+district"
    and columns[at + 1].1 == "#{measure.topic}+{unit}+division"
}

// It's the last of the five columns of details for the measure at `at`.
spec fn last_known_column(at: Int, measure_count: Int) -> Int { 5 + 2 * measure_count + 5 * at + 4 }

// A heading and a tag for each column, in the order of `Line.cells`.
fn columns_for(
  measures: [Measure],
  language: Language,
  has_last_known: Bool,
) -> List<(Text, Text)> {
  claim result.size == 6 + if has_last_known { 7 * measures.size } else { 6 * measures.size }
  claim every at, measure in measures { has_tags(result, 5 + 2 * at, measure) }

  var columns: List<(Text, Text)> = [
    ("District", "#adm2+name+i_{language.name}"),
    ("District code", "#adm2+code"),
    ("Division", "#adm3+name+i_{language.name}"),
    ("Division code", "#adm3+code"),
    ("Status", "#status"),
  ]
  var details = List<(Text, Text)>()
  for done, measure in measures {
    invariant columns.size == 5 + 2 * done
    invariant every at in 0..done { has_tags(columns, 5 + 2 * at, measures[at]) }

    words = "{measure.topic.replace("+", " ")} {measure.unit.name}"
    tag = "{measure.topic}+{measure.unit.attribute}"
    columns.push(("District's {words}", "#{tag}+district"))
    columns.push(("Division's {words}", "#{tag}+division"))
    details.push(("Basis for {words}", "#status+{tag}"))
    details.push(("Source for {words}", "#meta+source+{tag}"))
    details.push(("Date for {words}", "#date+{tag}"))
    details.push(("Conflicts for {words}", "#meta+conflicts+{tag}"))
    if has_last_known {
      details.push(("Last known {words}", "#meta+last_known+{tag}"))
    }
  }

  columns.append(details)
  columns.push(("Left out", "#meta+left_out"))
  columns
}

fn place_cells(area: Area?, known: Places, language: Language) -> List<Text> {
  at = area else return ["", "", "", ""]
  district = known.place(Area { district: at.district })
  if at.division is none { return [district.name(language), district.code, "", ""] }
  division = known.place(at)
  [district.name(language), district.code, division.name(language), division.code]
}

// The entry's count is in the districts' cell at `at` or the divisions' after it, and never both.
spec fn has_count(cells: [Text], at: Int, area: Area?, entry: Entry) -> Bool {
  if not (0 <= at < cells.size - 1) { return false }
  count = entry.count else return cells[at] == "" and cells[at + 1] == ""
  if area is some(place) and place.division is not none {
    cells[at] == "" and cells[at + 1].bytes == signed_decimal(count)
  } else {
    cells[at].bytes == signed_decimal(count) and cells[at + 1] == ""
  }
}

fn Line.cells(self, known: Places, language: Language, has_last_known: Bool) -> List<Text> {
  claim result.size == 6 + if has_last_known { 7 * @entries.size } else { 6 * @entries.size }
  claim result[4] == @status()
  claim every at, entry in @entries { has_count(result, 5 + 2 * at, @area, entry) }
  claim if has_last_known {
    every at, entry in @entries {
      result[last_known_column(at, @entries.size)] == entry.last_known_cell()
    }
  }

  var cells = place_cells(@area, known, language)
  cells.push(@status())

  // Districts and divisions have separate columns, so that a spreadsheet's SUM can't mix them.
  is_division = @area is some(area) and area.division is not none
  for done, entry in @entries {
    invariant every at in 0..done { has_count(cells, 5 + 2 * at, @area, @entries[at]) }

    cells.push(counts.write(if is_division { none } else { entry.count }))
    cells.push(counts.write(if is_division { entry.count } else { none }))
  }

  for done, entry in @entries {
    invariant cells.size == 5 + 2 * @entries.size + if has_last_known { 5 * done } else { 4 * done }
    invariant if has_last_known {
      every at in 0..done {
        cells[last_known_column(at, @entries.size)] == @entries[at].last_known_cell()
      }
    }

    cells.append([entry.basis, entry.source, entry.as_of, entry.conflicts.join("; ")])
    if has_last_known { cells.push(entry.last_known_cell()) }
  }

  cells.push(@problems.map(problem => problem.describe()).join("; "))
  cells
}

pub data Written { text: Text, rows_hidden: Size }

pub fn to_csv(
  findings: Findings,
  known: Places,
  language: Language,
  period: Period = Period {},
  active_only: Bool = false,
) -> Written {
  // A figure or a note about any other place would have no line to be in.
  proved require findings.fits_list(known)

  // Only stale figures are set apart here, so any from after the period would be counted.
  proved require every figure in findings.figures { not period.ends_before(figure.as_of) }

  measures = measures_in(findings.figures)
  has_last_known = period.from is not none
  columns = columns_for(measures, language, has_last_known)
  var writer = csv.Writer.for_people(',', line_ending: :lf)
  writer.write_row(columns.map(((heading, _)) => copy heading))
  writer.write_row(columns.map(((_, tag)) => copy tag))
  var lines = lines_of(History(findings.figures, period), findings.problems, known, measures)
  full_size = lines.size
  if active_only { lines = active_lines(lines, measures) }
  for line in lines {
    writer.write_row(line.cells(known, language, has_last_known))
  }

  // Without a byte-order mark, Excel garbles Sinhala and Tamil.
  Written { text: "\u{feff}{writer.take_text()}", rows_hidden: full_size - lines.size }
}
