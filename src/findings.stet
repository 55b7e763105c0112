// Collects the reports' figures, and keeps a note of all that can't be used.
import ./counts
import ./figures { Area, Figure, Measure, Origin }
import ./layout { Layout }
import ./marks { given_in }
import ./names { name_key }
import ./periods { Period }
import ./places { Places, is_listed }
import ./reports {
  area_of, cause_key_of, count_in, has_no_counts, has_number, has_place, has_stray_number, is_after,
  is_grand_total, is_in_cell, is_in_row, is_total, may_be_pasted, source_of, time_of,
}
import ./sheet { Rejected, Row, Sheet }
import ./units { CountColumn, unit_of }

// Something that was left out: a cell, a row, a column or a whole file.
pub data Problem { file: Text, row: Int? = none, area: Area? = none, reason: Text }

pub fn Problem.describe(self) -> Text {
  if @row is some(row) { "{@file} row {row}: {@reason}" } else { "{@file}: {@reason}" }
}

pub data Findings {
  figures: List<Figure> = [],
  problems: List<Problem> = [],
  rows_after_period: Int = 0,
}

pub spec fn Findings.has_note(self, file: Str, row: Int?) -> Bool {
  any problem in @problems { problem.file == file and problem.row == row }
}

// The cell is blank, or its count is one of the figures, or its row has a note.
spec fn Findings.covers_cell(self, file: Str, row: Row, counted: CountColumn) -> Bool {
  reading = counts.read(row.cell(counted.column))
  reading is :blank or @has_note(file, row.number) or any figure in @figures {
    figure.origin.file == file
      and figure.origin.row == row.number
      and figure.measure.topic == counted.topic
      and reading == :count(figure.count)
  }
}

// Only a grand total's counts may be passed over in silence.
spec fn Findings.covers_row(self, file: Str, row: Row, columns: Layout, known: Places) -> Bool {
  (is_grand_total(row, columns)
      or ((every counted in columns.counts { @covers_cell(file, row, counted) })
        and (not has_stray_number(row, columns, known) or @has_note(file, row.number))))
    and (not may_be_pasted(row, columns, known) or @has_note(file, row.number))
}

// Nothing that was in `earlier` has been dropped.
pub spec fn Findings.keeps(self, earlier: Findings) -> Bool {
  (every figure in earlier.figures { @figures.has(figure) })
    and every problem in earlier.problems { @problems.has(problem) }
}

// Each figure and note is about a place that the table has a row for, or about no place.
pub spec fn Findings.fits_list(self, known: Places) -> Bool {
  (every figure in @figures { is_listed(figure.area, known.districts) })
    and every problem in @problems {
      if problem.area is some(area) { is_listed(area, known.districts) }
    }
}

fn Findings.add_counts(edit self, file: Str, row: Row, columns: Layout, area: Area, as_of: Moment) {
  claim every figure: Figure {
    @figures.has(figure)
      == ((old @figures).has(figure)
        or (figure.area == area
          and figure.as_of == as_of
          and any counted in columns.counts { is_in_cell(figure, file, row, columns, counted) }))
  }

  claim every counted in columns.counts { @covers_cell(file, row, counted) }
  claim @keeps(old self)
  claim every problem in @problems {
    (old @problems).has(problem) or (problem.area == area and problem.row == row.number)
  }

  origin = Origin { source: source_of(row, columns, file), file, row: row.number }
  source_key = name_key(origin.source)
  cause_key = cause_key_of(row, columns)
  for at, counted in columns.counts {
    invariant every figure: Figure {
      @figures.has(figure)
        == ((old @figures).has(figure)
          or (figure.area == area
            and figure.as_of == as_of
            and any done in columns.counts[..at] { is_in_cell(figure, file, row, columns, done) }))
    }

    {
      count = count_in(row, counted.column) else continue
      measure = Measure { topic: counted.topic, unit: unit_of(row, counted, columns.counts) }
      @figures.push(Figure { area, measure, source_key, cause_key, as_of, count, origin })
    } catch e {
      @problems.push(Problem { file, row: row.number, area, reason: e.reason })
    }
  }
}

fn Findings.add_row(
  edit self,
  file: Str,
  report: Sheet,
  row: Row,
  columns: Layout,
  known: Places,
  now: Moment,
) {
  claim every figure: Figure {
    @figures.has(figure)
      == ((old @figures).has(figure) or is_in_row(figure, file, report, row, columns, known, now))
  }

  // A row with no counts never makes its place look as if it had reported. It has a note only if
  // its cells may have shifted or run together.
  claim if has_no_counts(row, columns) {
    @figures == old @figures
      and (every problem in @problems { (old @problems).has(problem) or problem.area is none })
      and (@problems == old @problems
        or row.cells.size > report.width
        or has_stray_number(row, columns, known)
        or may_be_pasted(row, columns, known))
  }

  claim @covers_row(file, row, columns, known)
  claim every problem in @problems { (old @problems).has(problem) or problem.row == row.number }
  claim @keeps(old self)
  claim if (old self).fits_list(known) { @fits_list(known) }

  var area: Area? = none
  {
    if report.is_too_wide(row) {
      fail Rejected { reason: "it has more cells than there are columns" }
    }

    if columns.counts.all(each => counts.read(row.cell(each.column)) is :blank) {
      // A missing cell can put the count under a place's tag, so it has to be a code that's known.
      if has_number(row, columns.district) or has_number(row, columns.division) {
        _ = area_of(row, columns, known)
      }

      if row.has_cells_run_together() and not has_place(row, columns, known) {
        fail Rejected { reason: "its cells may have run together" }
      }

      return
    }

    found = area_of(row, columns, known) else return
    area = found
    if given_in(row, columns.smaller_place, :place).first_where(name => not is_total(name))
        is some(name) {
      fail Rejected { reason: "it counts only \"{name}\", and not a whole district or division" }
    }

    @add_counts(file, row, columns, found, time_of(row, columns, now))
  } catch e {
    @problems.push(Problem { file, row: row.number, area, reason: e.reason })
  }
}

fn Findings.add_rows(
  edit self,
  file: Str,
  report: Sheet,
  columns: Layout,
  known: Places,
  now: Moment,
  period: Period,
) {
  claim every figure: Figure {
    @figures.has(figure)
      == ((old @figures).has(figure)
        or (not period.ends_before(figure.as_of)
          and any row in report.rows { is_in_row(figure, file, report, row, columns, known, now) }))
  }

  claim every row in report.rows {
    is_after(period, report, row, columns, now) or @covers_row(file, row, columns, known)
  }

  // A row after the period gets no note, and is counted instead.
  claim every problem in @problems {
    (old @problems).has(problem) or any row in report.rows {
      problem.row == row.number and not is_after(period, report, row, columns, now)
    }
  }

  claim @rows_after_period
    == old @rows_after_period
      + report.rows.count(row => is_after(period, report, row, columns, now))

  claim @keeps(old self)
  claim if (old self).fits_list(known) { @fits_list(known) }

  for at, row in report.rows {
    invariant every figure: Figure {
      @figures.has(figure)
        == ((old @figures).has(figure)
          or (not period.ends_before(figure.as_of) and any done in report.rows[..at] {
            is_in_row(figure, file, report, done, columns, known, now)
          }))
    }

    invariant every done in report.rows[..at] {
      is_after(period, report, done, columns, now) or @covers_row(file, done, columns, known)
    }

    if is_after(period, report, row, columns, now) {
      @rows_after_period += 1
    } else {
      @add_row(file, report, row, columns, known, now)
    }
  }
}

fn Findings.add_column_notes(edit self, file: Str, columns: Layout) {
  claim every reason in columns.left_out { @problems.has(Problem { file, reason }) }
  claim @keeps(old self)
  claim every problem in @problems { (old @problems).has(problem) or problem.area is none }

  for reason in columns.left_out { @problems.push(Problem { file, reason }) }
}

pub fn Findings.add_report(
  edit self,
  file: Str,
  bytes: [u8],
  known: Places,
  now: Moment,
  period: Period = Period {},
) {
  // It adds every figure that the report gives up to the period's end, and no other.
  claim if sheet.read(bytes) returns report and layout.read(report) returns columns {
    every figure: Figure {
      @figures.has(figure)
        == ((old @figures).has(figure)
          or (not period.ends_before(figure.as_of) and any row in report.rows {
            is_in_row(figure, file, report, row, columns, known, now)
          }))
    }
  } else {
    @figures == old @figures
  }

  // No count is lost in silence, and nor is a column of counts or a whole file.
  claim if sheet.read(bytes) returns report and layout.read(report) returns columns {
    (every row in report.rows {
      is_after(period, report, row, columns, now) or @covers_row(file, row, columns, known)
    }) and every reason in columns.left_out { @problems.has(Problem { file, reason }) }
  } else {
    @has_note(file, none)
  }

  claim @keeps(old self)
  claim if (old self).fits_list(known) { @fits_list(known) }

  {
    report = sheet.read(bytes)
    columns = layout.read(report)
    @add_column_notes(file, columns)
    @add_rows(file, report, columns, known, now, period)
  } catch e {
    @problems.push(Problem { file, reason: e.reason })
  }
}
