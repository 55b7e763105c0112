// Writes the combined table: a row for each district, followed by a row for each of its divisions.
import csv
import ./active { active_lines }
import ./counts
import ./entries { Entry }
import ./figures { Area, Measure }
import ./findings { Findings }
import ./history { History }
import ./lines { Line, lines_of, measures_in }
import ./periods { Period }
import ./places { Language, Places }

// The columns at `at` and after it are tagged for districts' and for divisions' counts.
spec fn has_tags(columns: [(Text, Text)], at: Int, measure: Measure) -> Bool {
  unit = if measure.unit is :families { "hh" } else { "ind" }
  0 <= at < columns.size - 1
    and columns[at].1 == "#{measure.topic}+{unit}+district"
    and columns[at + 1].1 == "#{measure.topic}+{unit}+division"
}

// It's the last of the five columns of details for the measure at `at`.
spec fn last_known_column(at: Int, measure_count: Int) -> Int { 5 + 2 * measure_count + 5 * at + 4 }

// A heading and a tag for each column, in the order of `Line.cells`.
fn columns_for(
  measures: [Measure],
  language: Language,
  has_last_known: Bool,
) -> List<(Text, Text)> {
  claim result.size == 6 + if has_last_known { 7 * measures.size } else { 6 * measures.size }
  claim every at, measure in measures { has_tags(result, 5 + 2 * at, measure) }

  var columns: List<(Text, Text)> = [
    ("District", "#adm2+name+i_{language.name}"),
    ("District code", "#adm2+code"),
    ("Division", "#adm3+name+i_{language.name}"),
    ("Division code", "#adm3+code"),
    ("Status", "#status"),
  ]
  var details = List<(Text, Text)>()
  for done, measure in measures {
    invariant columns.size == 5 + 2 * done
    invariant every at in 0..done { has_tags(columns, 5 + 2 * at, measures[at]) }

    words = "{measure.topic.replace("+", " ")} {measure.unit.name}"
    tag = "{measure.topic}+{measure.unit.attribute}"
    columns.push(("District's {words}", "#{tag}+district"))
    columns.push(("Division's {words}", "#{tag}+division"))
    details.push(("Basis for {words}", "#status+{tag}"))
    details.push(("Source for {words}", "#meta+source+{tag}"))
    details.push(("Date for {words}", "#date+{tag}"))
    details.push(("Conflicts for {words}", "#meta+conflicts+{tag}"))
    if has_last_known {
      details.push(("Last known {words}", "#meta+last_known+{tag}"))
    }
  }

  columns.append(details)
  columns.push(("Left out", "#meta+left_out"))
  columns
}

fn place_cells(area: Area?, known: Places, language: Language) -> List<Text> {
  at = area else return ["", "", "", ""]
  district = known.place(Area { district: at.district })
  if at.division is none { return [district.name(language), district.code, "", ""] }
  division = known.place(at)
  [district.name(language), district.code, division.name(language), division.code]
}

// The entry's count is in the districts' cell at `at` or the divisions' after it, and never both.
spec fn has_count(cells: [Text], at: Int, area: Area?, entry: Entry) -> Bool {
  if not (0 <= at < cells.size - 1) { return false }
  count = entry.count else return cells[at] == "" and cells[at + 1] == ""
  if area is some(place) and place.division is not none {
    cells[at] == "" and cells[at + 1].bytes == signed_decimal(count)
  } else {
    cells[at].bytes == signed_decimal(count) and cells[at + 1] == ""
  }
}

fn cells_of(line: Line, known: Places, language: Language, has_last_known: Bool) -> List<Text> {
  claim result.size
    == 6 + if has_last_known { 7 * line.entries.size } else { 6 * line.entries.size }
  claim result[4] == line.status()
  claim every at, entry in line.entries { has_count(result, 5 + 2 * at, line.area, entry) }
  claim if has_last_known {
    every at, entry in line.entries {
      result[last_known_column(at, line.entries.size)] == entry.last_known_cell()
    }
  }

  var cells = place_cells(line.area, known, language)
  cells.push(line.status())

  // Districts and divisions have separate columns, so that a spreadsheet's SUM can't mix them.
  is_division = line.area is some(area) and area.division is not none
  for done, entry in line.entries {
    invariant every at in 0..done { has_count(cells, 5 + 2 * at, line.area, line.entries[at]) }

    cells.push(counts.write(if is_division { none } else { entry.count }))
    cells.push(counts.write(if is_division { entry.count } else { none }))
  }

  for done, entry in line.entries {
    invariant cells.size
      == 5 + 2 * line.entries.size + if has_last_known { 5 * done } else { 4 * done }
    invariant if has_last_known {
      every at in 0..done {
        cells[last_known_column(at, line.entries.size)] == line.entries[at].last_known_cell()
      }
    }

    cells.append([entry.basis, entry.source, entry.as_of, entry.conflicts.join("; ")])
    if has_last_known { cells.push(entry.last_known_cell()) }
  }

  cells.push(line.problems.map(problem => problem.describe()).join("; "))
  cells
}

pub data Written { text: Text, rows_hidden: Size }

pub fn to_csv(
  findings: Findings,
  known: Places,
  language: Language,
  period: Period = Period {},
  active_only: Bool = false,
) -> Written {
  // A figure or a note about any other place would have no line to be in.
  proved require findings.fits_list(known)

  // Only stale figures are set apart here, so any from after the period would be counted.
  proved require every figure in findings.figures { not period.ends_before(figure.as_of) }

  measures = measures_in(findings.figures)
  has_last_known = period.from is not none
  columns = columns_for(measures, language, has_last_known)
  var writer = csv.Writer.for_people(',', line_ending: :lf)
  writer.write_row(columns.map(((heading, _)) => copy heading))
  writer.write_row(columns.map(((_, tag)) => copy tag))
  var lines = lines_of(History(findings.figures, period), findings.problems, known, measures)
  full_size = lines.size
  if active_only { lines = active_lines(lines, measures) }
  for line in lines {
    writer.write_row(cells_of(line, known, language, has_last_known))
  }

  // Without a byte-order mark, Excel garbles Sinhala and Tamil.
  Written { text: "\u{feff}{writer.take_text()}", rows_hidden: full_size - lines.size }
}
