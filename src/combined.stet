// Writes the combined table: a row for each district, followed by a row for each of its divisions.
import csv
import ./counts
import ./entries { Entry }
import ./figures { Area, Figure, Measure }
import ./ledger { Ledger }
import ./places { Language, Places }
import ./reports { Findings, Problem }

// One row of the table. `area` is none for a problem that belongs to no place.
data Line { area: Area?, entries: List<Entry>, problems: List<Problem> }

// Affected families and people always come first, even if nobody has reported them.
fn measures_in(figures: [Figure]) -> List<Measure> {
  var measures = Set<Measure>()
  measures.add(Measure { topic: "affected", unit: :families })
  measures.add(Measure { topic: "affected", unit: :people })
  for figure in figures { measures.add(figure.measure) }
  measures.keys().sorted_by(each => (each.topic != "affected", each.topic[..], Int(each.unit)))
}

fn lines_of(findings: Findings, known: Places, measures: [Measure]) -> List<Line> {
  all = Ledger(findings.figures)
  problems = findings.problems.group_by(problem => problem.area)
  var lines = List<Line>()
  for district, listed in known.districts {
    size = listed.divisions.size
    whole = Area { district }
    totals = measures.map(each => entries.for_district(all.total(district, size, each), size))
    lines.push(Line { area: whole, entries: totals, problems: problems.get(whole) else [] })
    for division in 0..size {
      area = Area { district, division }
      chosen = measures.map(each => entries.for_division(all.choice(area, each)))
      lines.push(Line { area, entries: chosen, problems: problems.get(area) else [] })
    }
  }

  for problem in findings.problems.filter(each => each.area is none) {
    blanks = measures.map(_ => Entry { basis: "" })
    lines.push(Line { area: none, entries: blanks, problems: [problem] })
  }

  lines
}

fn Line.status(self) -> Str {
  if @entries.any(entry => not entry.conflicts.is_empty()) { return "conflict" }
  if @entries.any(entry => entry.count is not none) { return "reported" }
  if @problems.is_empty() { "not reported" } else { "left out" }
}

// A heading and a tag for each column, in the order of `Line.cells`.
fn columns_for(measures: [Measure], language: Language) -> List<(Text, Text)> {
  var columns: List<(Text, Text)> = [
    ("District", "#adm2+name+i_{language.name}"),
    ("District code", "#adm2+code"),
    ("Division", "#adm3+name+i_{language.name}"),
    ("Division code", "#adm3+code"),
    ("Status", "#status"),
  ]
  var details = List<(Text, Text)>()
  for measure in measures {
    words = "{measure.topic.replace("+", " ")} {measure.unit.name}"
    tag = "{measure.topic}+{measure.unit.attribute}"
    columns.push(("District's {words}", "#{tag}+district"))
    columns.push(("Division's {words}", "#{tag}+division"))
    details.push(("Basis for {words}", "#status+{tag}"))
    details.push(("Source for {words}", "#meta+source+{tag}"))
    details.push(("Date for {words}", "#date+{tag}"))
    details.push(("Conflicts for {words}", "#meta+conflicts+{tag}"))
  }

  columns.append(details)
  columns.push(("Left out", "#meta+left_out"))
  columns
}

fn place_cells(area: Area?, known: Places, language: Language) -> List<Text> {
  at = area else return ["", "", "", ""]
  district = known.place(Area { district: at.district })
  if at.division is none { return [district.name(language), district.code, "", ""] }
  division = known.place(at)
  [district.name(language), district.code, division.name(language), division.code]
}

fn Line.cells(self, known: Places, language: Language) -> List<Text> {
  var cells = place_cells(@area, known, language)
  cells.push(@status())

  // Districts and divisions have separate columns, so that a spreadsheet's SUM can't mix them.
  is_division = @area is some(area) and area.division is not none
  for entry in @entries {
    cells.push(counts.write(if is_division { none } else { entry.count }))
    cells.push(counts.write(if is_division { entry.count } else { none }))
  }

  for entry in @entries {
    cells.append([entry.basis, entry.source, entry.as_of, entry.conflicts.join("; ")])
  }

  cells.push(@problems.map(problem => problem.describe()).join("; "))
  cells
}

pub fn to_csv(findings: Findings, known: Places, language: Language) -> Text {
  measures = measures_in(findings.figures)
  columns = columns_for(measures, language)
  var writer = csv.Writer.for_people(',', line_ending: :lf)
  writer.write_row(columns.map(((heading, _)) => copy heading))
  writer.write_row(columns.map(((_, tag)) => copy tag))
  for line in lines_of(findings, known, measures) { writer.write_row(line.cells(known, language)) }

  // Without a byte-order mark, Excel garbles Sinhala and Tamil.
  "\u{feff}{writer.take_text()}"
}
