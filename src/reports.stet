// Turns reports into figures, and keeps a note of all that it can't use.
import ./counts
import ./dates
import ./figures { Area, Figure, Measure, Origin, Unit }
import ./layout { CountColumn, Layout, unit_named }
import ./names { name_key }
import ./places { Places }
import ./sheet { Column, Row, Sheet }

// Something that was left out: a cell, a row, a column or a whole file.
pub data Problem { file: Text, row: Int? = none, area: Area? = none, reason: Text }

pub fn Problem.describe(self) -> Text {
  if @row is some(row) { "{@file} row {row}: {@reason}" } else { "{@file}: {@reason}" }
}

pub data Findings { figures: List<Figure> = [], problems: List<Problem> = [] }

data Rejected { reason: Text }

// A mistyped year would be the newest figure for ever. A day's grace allows for a report that's
// sent ahead of its hour.
const future_grace = 24h

const total_words: [Str] = [
  "total", "subtotal", "grandtotal", "districttotal", "all", "එකතුව", "මුළුඑකතුව", "மொத்தம்",
]

fn is_total(name: Str) -> Bool { total_words.has(name_key(name)) }

fn names_in(row: Row, columns: [Column]) -> List<Text> {
  columns.map(column => copy row.cell(column)).filter(name => not name.is_empty() and name != "-")
}

// Returns none for a grand total, which only repeats the other rows.
fn area_of(row: Row, columns: Layout, known: Places) -> Area? {
  district = names_in(row, columns.district)
  division = names_in(row, columns.division).filter(name => not is_total(name))
  if division.is_empty() and not district.is_empty() and district.all(name => is_total(name)) {
    return none
  }

  known.resolve(district, division) catch e { fail Rejected { reason: e.reason } }
}

fn time_of(row: Row, columns: Layout, now: Moment) -> Moment {
  cell = row.cell(columns.date)
  as_of = dates.read(cell) else fail Rejected { reason: "\"{cell}\" isn't a date like 2025-11-28" }
  if as_of > now + future_grace { fail Rejected { reason: "{cell} is in the future" } }
  as_of
}

fn source_of(row: Row, columns: Layout, file: Str) -> Text {
  if columns.source is some(column) and not name_key(row.cell(column)).is_empty() {
    return row.cell(column)
  }

  file
}

// Nothing says which of several columns of units a count goes with, so they have to agree.
fn agreed_unit(words: [Text]) -> Unit? {
  unit = try unit_named(try words.first())
  if words[1..].all(word => unit_named(word) == unit) { unit } else { none }
}

fn why_no_unit(words: [Text]) -> Text {
  said = "\"{words.join(" / ")}\""
  if words.size > 1 { return "{said} don't all mean families, or all mean people" }
  "{said} isn't families or people"
}

fn unit_of(row: Row, columns: Layout, counted: CountColumn) -> Unit {
  words = names_in(row, columns.units)
  row_unit = agreed_unit(words)
  column_unit = counted.unit else return row_unit else fail Rejected { reason: why_no_unit(words) }

  // If every column has a unit of its own, the row's unit has no other column to be about.
  if row_unit is some(unit) and unit != column_unit {
    if columns.counts.all(each => each.unit is not none) {
      fail Rejected { reason: "the row says {unit.name}, but its column is {counted.column.tag()}" }
    }
  }

  column_unit
}

// Returns none for a blank cell.
fn count_in(row: Row, column: Column) -> figures.Count? {
  match counts.read(row.cell(column)) {
    :count(count) => count
    :blank => none
    :unreadable => fail Rejected {
      reason: "\"{row.cell(column)}\" isn't a count for {column.tag()}",
    }
  }
}

fn Findings.add_counts(edit self, file: Str, row: Row, columns: Layout, area: Area, as_of: Moment) {
  origin = Origin { source: source_of(row, columns, file), file, row: row.number }
  source_key = name_key(origin.source)
  for counted in columns.counts {
    {
      count = count_in(row, counted.column) else continue
      measure = Measure { topic: counted.topic, unit: unit_of(row, columns, counted) }
      @figures.push(Figure { area, measure, source_key, as_of, count, origin })
    } catch e {
      @problems.push(Problem { file, row: row.number, area, reason: e.reason })
    }
  }
}

fn Findings.add_rows(
  edit self,
  file: Str,
  report: Sheet,
  columns: Layout,
  known: Places,
  now: Moment,
) {
  for row in report.rows {
    var area: Area? = none
    {
      if report.is_too_wide(row) {
        fail Rejected { reason: "it has more cells than there are columns" }
      }

      if columns.counts.all(each => counts.read(row.cell(each.column)) is :blank) { continue }
      found = area_of(row, columns, known) else continue
      area = found
      if names_in(row, columns.smaller_place).first_where(name => not is_total(name))
          is some(name) {
        fail Rejected { reason: "it counts only \"{name}\", and not a whole district or division" }
      }

      @add_counts(file, row, columns, found, time_of(row, columns, now))
    } catch e {
      @problems.push(Problem { file, row: row.number, area, reason: e.reason })
    }
  }
}

pub fn Findings.add_report(edit self, file: Str, bytes: [u8], known: Places, now: Moment) {
  {
    report = sheet.read(bytes)
    columns = layout.read(report)
    for reason in columns.left_out { @problems.push(Problem { file, reason }) }
    @add_rows(file, report, columns, known, now)
  } catch e {
    @problems.push(Problem { file, reason: e.reason })
  }
}
