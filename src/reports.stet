// Turns reports into figures, and keeps a note of all that it can't use.
import ./counts
import ./dates
import ./figures { Area, Figure, Measure, Origin }
import ./layout { Layout }
import ./marks { first_given_in, given_in, is_filled, says_nothing }
import ./names { name_key }
import ./periods { Period }
import ./places { Places, is_listed }
import ./sheet { Column, Rejected, Row, Sheet }
import ./units { CountColumn, is_unit_of, unit_of }

// Something that was left out: a cell, a row, a column or a whole file.
pub data Problem { file: Text, row: Int? = none, area: Area? = none, reason: Text }

pub fn Problem.describe(self) -> Text {
  if @row is some(row) { "{@file} row {row}: {@reason}" } else { "{@file}: {@reason}" }
}

pub data Findings {
  figures: List<Figure> = [],
  problems: List<Problem> = [],
  rows_after_period: Int = 0,
}

// A mistyped year would be the newest figure for ever. A day's grace allows for a report that's
// sent ahead of its hour.
const future_grace = 24h

const grand_total_words: [Str] = ["total", "grandtotal", "all", "එකතුව", "මුළුඑකතුව", "மொத்தம்"]
const subtotal_words: [Str] = ["subtotal", "districttotal"]

fn may_be_grand_total(name: Str) -> Bool { grand_total_words.has(name_key(name)) }

fn is_total(name: Str) -> Bool {
  may_be_grand_total(name) or subtotal_words.has(name_key(name))
}

// "Total" in a division's column names no division.
fn division_names(row: Row, columns: Layout) -> List<Text> {
  claim every name in result {
    is_filled(name)
      and not is_total(name)
      and any column in columns.division { row.cell(column) == name }
  }

  claim every column in columns.division {
    result.has(row.cell(column)) or not names_a_place(row.cell(column))
  }

  given_in(row, columns.division, :place).filter(name => not is_total(name))
}

spec fn names_a_place(cell: Str) -> Bool { is_filled(cell) and not is_total(cell) }

spec fn names_a_part(cell: Str) -> Bool { is_filled(cell) and not may_be_grand_total(cell) }

// Its district is a word such as "Total", and it names no district, division or subtotal besides.
spec fn is_grand_total(row: Row, columns: Layout) -> Bool {
  (any column in columns.district { is_filled(row.cell(column)) })
    and (every column in columns.district { not names_a_part(row.cell(column)) })
    and every column in columns.division { not names_a_part(row.cell(column)) }
}

spec fn is_area_of(area: Area, row: Row, columns: Layout, known: Places) -> Bool {
  not is_grand_total(row, columns)
    and known.resolve(
      given_in(row, columns.district, :place),
      division_names(row, columns),
    ) returns found
    and found == area
}

// Returns none for a grand total, which only repeats the other rows.
fn area_of(row: Row, columns: Layout, known: Places) -> Area? {
  claim (succeeds and result is none) == is_grand_total(row, columns)
  claim every area: Area {
    is_area_of(area, row, columns, known) == (succeeds and result == area)
  }

  claim if succeeds and result is some(area) { is_listed(area, known.districts) }

  district = given_in(row, columns.district, :place)
  labels = district + given_in(row, columns.division, :place)
  if not district.is_empty() and labels.all(name => may_be_grand_total(name)) { return none }

  known.resolve(district, division_names(row, columns)) catch e {
    fail Rejected { reason: e.reason }
  }
}

fn has_place(row: Row, columns: Layout, known: Places) -> Bool {
  claim result == any area: Area { is_area_of(area, row, columns, known) }

  area = area_of(row, columns, known) catch _ { return false }
  area is not none
}

spec fn is_time_of(as_of: Moment, row: Row, columns: Layout, now: Moment) -> Bool {
  dates.read(row.cell(columns.date)) == as_of and as_of <= now + 24h
}

fn time_of(row: Row, columns: Layout, now: Moment) -> Moment {
  claim every as_of: Moment {
    is_time_of(as_of, row, columns, now) == (succeeds and result == as_of)
  }

  cell = row.cell(columns.date)
  as_of = dates.read(cell) else fail Rejected { reason: "\"{cell}\" isn't a date like 2025-11-28" }
  if as_of > now + future_grace { fail Rejected { reason: "{cell} is in the future" } }
  as_of
}

// A row isn't known to be after the period if its cells may have shifted, or its date is unreadable
// or in the future.
fn is_after(period: Period, report: Sheet, row: Row, columns: Layout, now: Moment) -> Bool {
  claim result
    == (row.cells.size <= report.width
      and dates.read(row.cell(columns.date)) is some(as_of)
      and as_of <= now + 24h
      and period.ends_before(as_of))

  if period.to is none or report.is_too_wide(row) { return false }
  as_of = time_of(row, columns, now) catch _ { return false }
  period.ends_before(as_of)
}

// The file's name counts only if the row names no source, so a source is the same in every file.
spec fn is_source_of(source: Str, row: Row, columns: Layout, file: Str) -> Bool {
  at = columns.sources.find_where(column => not says_nothing(row.cell(column), :source))
    else return source == file
  source == row.cell(columns.sources[at])
}

fn source_of(row: Row, columns: Layout, file: Str) -> Text {
  claim is_source_of(result, row, columns, file)

  first_given_in(row, columns.sources, :source) else file
}

spec fn is_cause_of(cause_key: Text?, row: Row, columns: Layout) -> Bool {
  at = columns.causes.find_where(column => not says_nothing(row.cell(column), :cause))
    else return cause_key is none
  cause_key == name_key(row.cell(columns.causes[at]))
}

fn cause_key_of(row: Row, columns: Layout) -> Text? {
  claim is_cause_of(result, row, columns)

  first_given_in(row, columns.causes, :cause).map(cause => name_key(cause))
}

// Returns none for a blank cell.
fn count_in(row: Row, column: Column) -> figures.Count? {
  match counts.read(row.cell(column)) {
    :count(count) => count
    :blank => none
    :unreadable => fail Rejected {
      reason: "\"{row.cell(column)}\" isn't a count for {column.tag()}",
    }
  }
}

fn has_number(row: Row, columns: [Column]) -> Bool {
  columns.any(column => counts.read(row.cell(column)) is :count(_))
}

// `figure` has the count in this cell, with its column's topic and its row's unit, source and
// cause.
spec fn is_in_cell(
  figure: Figure,
  file: Str,
  row: Row,
  columns: Layout,
  counted: CountColumn,
) -> Bool {
  counts.read(row.cell(counted.column)) == :count(figure.count)
    and figure.measure.topic == counted.topic
    and is_unit_of(figure.measure.unit, row, counted, columns.counts)
    and is_source_of(figure.origin.source, row, columns, file)
    and figure.source_key == name_key(figure.origin.source)
    and is_cause_of(figure.cause_key, row, columns)
    and figure.origin.file == file
    and figure.origin.row == row.number
}

pub spec fn Findings.has_note(self, file: Str, row: Int?) -> Bool {
  any problem in @problems { problem.file == file and problem.row == row }
}

// The cell is blank, or its count is one of the figures, or its row has a note.
spec fn Findings.covers_cell(self, file: Str, row: Row, counted: CountColumn) -> Bool {
  reading = counts.read(row.cell(counted.column))
  reading is :blank or @has_note(file, row.number) or any figure in @figures {
    figure.origin.file == file
      and figure.origin.row == row.number
      and figure.measure.topic == counted.topic
      and reading == :count(figure.count)
  }
}

// The row has a number where a place's name belongs, and its place can't be found.
spec fn has_stray_number(row: Row, columns: Layout, known: Places) -> Bool {
  ((any column in columns.district { counts.read(row.cell(column)) is :count(_) })
      or any column in columns.division { counts.read(row.cell(column)) is :count(_) })
    and every area: Area { not is_area_of(area, row, columns, known) }
}

spec fn has_no_counts(row: Row, columns: Layout) -> Bool {
  every counted in columns.counts { counts.read(row.cell(counted.column)) is :blank }
}

// The row has no counts and no place, but one of its cells could hold both.
spec fn may_be_pasted(row: Row, columns: Layout, known: Places) -> Bool {
  has_no_counts(row, columns)
    and (every area: Area { not is_area_of(area, row, columns, known) })
    and any cell in row.cells {
      cell.bytes.any(byte => byte.is_digit())
        and (cell.bytes.count(byte => byte == ',') >= 2
          or cell.bytes.count(byte => byte == ';') >= 2
          or cell.bytes.count(byte => byte == '\t') >= 2)
    }
}

// Only a grand total's counts may be passed over in silence.
spec fn Findings.covers_row(self, file: Str, row: Row, columns: Layout, known: Places) -> Bool {
  (is_grand_total(row, columns)
      or ((every counted in columns.counts { @covers_cell(file, row, counted) })
        and (not has_stray_number(row, columns, known) or @has_note(file, row.number))))
    and (not may_be_pasted(row, columns, known) or @has_note(file, row.number))
}

// Nothing that was in `earlier` has been dropped.
pub spec fn Findings.keeps(self, earlier: Findings) -> Bool {
  (every figure in earlier.figures { @figures.has(figure) })
    and every problem in earlier.problems { @problems.has(problem) }
}

// Each figure and note is about a place that the table has a row for, or about no place.
pub spec fn Findings.fits_list(self, known: Places) -> Bool {
  (every figure in @figures { is_listed(figure.area, known.districts) })
    and every problem in @problems {
      if problem.area is some(area) { is_listed(area, known.districts) }
    }
}

fn Findings.add_counts(edit self, file: Str, row: Row, columns: Layout, area: Area, as_of: Moment) {
  claim every figure: Figure {
    @figures.has(figure)
      == ((old @figures).has(figure)
        or (figure.area == area
          and figure.as_of == as_of
          and any counted in columns.counts { is_in_cell(figure, file, row, columns, counted) }))
  }

  claim every counted in columns.counts { @covers_cell(file, row, counted) }
  claim @keeps(old self)
  claim every problem in @problems {
    (old @problems).has(problem) or (problem.area == area and problem.row == row.number)
  }

  origin = Origin { source: source_of(row, columns, file), file, row: row.number }
  source_key = name_key(origin.source)
  cause_key = cause_key_of(row, columns)
  for at, counted in columns.counts {
    invariant every figure: Figure {
      @figures.has(figure)
        == ((old @figures).has(figure)
          or (figure.area == area
            and figure.as_of == as_of
            and any done in columns.counts[..at] { is_in_cell(figure, file, row, columns, done) }))
    }

    {
      count = count_in(row, counted.column) else continue
      measure = Measure { topic: counted.topic, unit: unit_of(row, counted, columns.counts) }
      @figures.push(Figure { area, measure, source_key, cause_key, as_of, count, origin })
    } catch e {
      @problems.push(Problem { file, row: row.number, area, reason: e.reason })
    }
  }
}

// Everything about `figure` is what `row` says, and the row is one that can be trusted.
spec fn is_in_row(
  figure: Figure,
  file: Str,
  report: Sheet,
  row: Row,
  columns: Layout,
  known: Places,
  now: Moment,
) -> Bool {
  row.cells.size <= report.width
    and (every column in columns.smaller_place { not names_a_place(row.cell(column)) })
    and is_area_of(figure.area, row, columns, known)
    and is_time_of(figure.as_of, row, columns, now)
    and any counted in columns.counts { is_in_cell(figure, file, row, columns, counted) }
}

fn Findings.add_row(
  edit self,
  file: Str,
  report: Sheet,
  row: Row,
  columns: Layout,
  known: Places,
  now: Moment,
) {
  claim every figure: Figure {
    @figures.has(figure)
      == ((old @figures).has(figure) or is_in_row(figure, file, report, row, columns, known, now))
  }

  // A row with no counts never makes its place look as if it had reported. It has a note only if
  // its cells may have shifted or run together.
  claim if has_no_counts(row, columns) {
    @figures == old @figures
      and (every problem in @problems { (old @problems).has(problem) or problem.area is none })
      and (@problems == old @problems
        or row.cells.size > report.width
        or has_stray_number(row, columns, known)
        or may_be_pasted(row, columns, known))
  }

  claim @covers_row(file, row, columns, known)
  claim every problem in @problems { (old @problems).has(problem) or problem.row == row.number }
  claim @keeps(old self)
  claim if (old self).fits_list(known) { @fits_list(known) }

  var area: Area? = none
  {
    if report.is_too_wide(row) {
      fail Rejected { reason: "it has more cells than there are columns" }
    }

    if columns.counts.all(each => counts.read(row.cell(each.column)) is :blank) {
      // A missing cell can put the count under a place's tag, so it has to be a code that's known.
      if has_number(row, columns.district) or has_number(row, columns.division) {
        _ = area_of(row, columns, known)
      }

      if row.has_cells_run_together() and not has_place(row, columns, known) {
        fail Rejected { reason: "its cells may have run together" }
      }

      return
    }

    found = area_of(row, columns, known) else return
    area = found
    if given_in(row, columns.smaller_place, :place).first_where(name => not is_total(name))
        is some(name) {
      fail Rejected { reason: "it counts only \"{name}\", and not a whole district or division" }
    }

    @add_counts(file, row, columns, found, time_of(row, columns, now))
  } catch e {
    @problems.push(Problem { file, row: row.number, area, reason: e.reason })
  }
}

fn Findings.add_rows(
  edit self,
  file: Str,
  report: Sheet,
  columns: Layout,
  known: Places,
  now: Moment,
  period: Period,
) {
  claim every figure: Figure {
    @figures.has(figure)
      == ((old @figures).has(figure)
        or (not period.ends_before(figure.as_of)
          and any row in report.rows { is_in_row(figure, file, report, row, columns, known, now) }))
  }

  claim every row in report.rows {
    is_after(period, report, row, columns, now) or @covers_row(file, row, columns, known)
  }

  // A row after the period gets no note, and is counted instead.
  claim every problem in @problems {
    (old @problems).has(problem) or any row in report.rows {
      problem.row == row.number and not is_after(period, report, row, columns, now)
    }
  }

  claim @rows_after_period
    == old @rows_after_period
      + report.rows.count(row => is_after(period, report, row, columns, now))

  claim @keeps(old self)
  claim if (old self).fits_list(known) { @fits_list(known) }

  for at, row in report.rows {
    invariant every figure: Figure {
      @figures.has(figure)
        == ((old @figures).has(figure)
          or (not period.ends_before(figure.as_of) and any done in report.rows[..at] {
            is_in_row(figure, file, report, done, columns, known, now)
          }))
    }

    invariant every done in report.rows[..at] {
      is_after(period, report, done, columns, now) or @covers_row(file, done, columns, known)
    }

    if is_after(period, report, row, columns, now) {
      @rows_after_period += 1
    } else {
      @add_row(file, report, row, columns, known, now)
    }
  }
}

fn Findings.add_column_notes(edit self, file: Str, columns: Layout) {
  claim every reason in columns.left_out { @problems.has(Problem { file, reason }) }
  claim @keeps(old self)
  claim every problem in @problems { (old @problems).has(problem) or problem.area is none }

  for reason in columns.left_out { @problems.push(Problem { file, reason }) }
}

pub fn Findings.add_report(
  edit self,
  file: Str,
  bytes: [u8],
  known: Places,
  now: Moment,
  period: Period = Period {},
) {
  // It adds every figure that the report gives up to the period's end, and no other.
  claim if sheet.read(bytes) returns report and layout.read(report) returns columns {
    every figure: Figure {
      @figures.has(figure)
        == ((old @figures).has(figure)
          or (not period.ends_before(figure.as_of) and any row in report.rows {
            is_in_row(figure, file, report, row, columns, known, now)
          }))
    }
  } else {
    @figures == old @figures
  }

  // No count is lost in silence, and nor is a column of counts or a whole file.
  claim if sheet.read(bytes) returns report and layout.read(report) returns columns {
    (every row in report.rows {
      is_after(period, report, row, columns, now) or @covers_row(file, row, columns, known)
    }) and every reason in columns.left_out { @problems.has(Problem { file, reason }) }
  } else {
    @has_note(file, none)
  }

  claim @keeps(old self)
  claim if (old self).fits_list(known) { @fits_list(known) }

  {
    report = sheet.read(bytes)
    columns = layout.read(report)
    @add_column_notes(file, columns)
    @add_rows(file, report, columns, known, now, period)
  } catch e {
    @problems.push(Problem { file, reason: e.reason })
  }
}
