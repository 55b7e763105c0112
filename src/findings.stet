// Collects the reports' figures, and keeps a note of all that can't be used.
import ./counts
import ./figures { Area, Figure, Measure, Origin }
import ./names { name_key }
import ./periods { Period }
import ./places { Places, is_listed }
import ./reports { Report, count_in }
import ./sheet { Row }
import ./units { CountColumn, unit_of }

// Something that was left out: a cell, a row, a column or a whole file.
pub data Problem { file: Text, row: Int? = none, area: Area? = none, reason: Text }

pub fn Problem.describe(self) -> Text {
  if @row is some(row) { "{@file} row {row}: {@reason}" } else { "{@file}: {@reason}" }
}

pub data Findings {
  figures: List<Figure> = [],
  problems: List<Problem> = [],
  rows_after_period: Int = 0,
}

pub spec fn Findings.has_note(self, file: Str, row: Int?) -> Bool {
  any problem in @problems { problem.file == file and problem.row == row }
}

// The cell is blank, or its count is one of the figures, or its row has a note.
spec fn Findings.covers_cell(self, file: Str, row: Row, counted: CountColumn) -> Bool {
  reading = counts.read(row.cell(counted.column))
  reading is :blank or @has_note(file, row.number) or any figure in @figures {
    figure.origin.file == file
      and figure.origin.row == row.number
      and figure.measure.topic == counted.topic
      and reading == :count(figure.count)
  }
}

// Only a grand total's counts may be passed over in silence.
spec fn Findings.covers_row(self, report: Report, row: Row) -> Bool {
  (report.is_grand_total(row)
      or ((every counted in report.layout.counts { @covers_cell(report.file, row, counted) })
        and (not report.has_stray_number(row) or @has_note(report.file, row.number))))
    and (not report.may_be_pasted(row) or @has_note(report.file, row.number))
}

// Nothing that was in `earlier` has been dropped.
pub spec fn Findings.keeps(self, earlier: Findings) -> Bool {
  (every figure in earlier.figures { @figures.has(figure) })
    and every problem in earlier.problems { @problems.has(problem) }
}

// Each figure and note is about a place that the table has a row for, or about no place.
pub spec fn Findings.fits_list(self, known: Places) -> Bool {
  (every figure in @figures { is_listed(figure.area, known.districts) })
    and every problem in @problems {
      if problem.area is some(area) { is_listed(area, known.districts) }
    }
}

fn Findings.add_counts(edit self, report: Report, row: Row, area: Area, as_of: Moment) {
  claim every figure: Figure {
    @figures.has(figure)
      == ((old @figures).has(figure)
        or (figure.area == area
          and figure.as_of == as_of
          and any counted in report.layout.counts { report.is_in_cell(figure, row, counted) }))
  }

  claim every counted in report.layout.counts { @covers_cell(report.file, row, counted) }
  claim @keeps(old self)
  claim every problem in @problems {
    (old @problems).has(problem) or (problem.area == area and problem.row == row.number)
  }

  origin = Origin { source: report.source_of(row), file: report.file, row: row.number }
  source_key = name_key(origin.source)
  cause_key = report.cause_key_of(row)
  for at, counted in report.layout.counts {
    invariant every figure: Figure {
      @figures.has(figure)
        == ((old @figures).has(figure)
          or (figure.area == area
            and figure.as_of == as_of
            and any done in report.layout.counts[..at] { report.is_in_cell(figure, row, done) }))
    }

    {
      count = count_in(row, counted.column) else continue
      measure = Measure { topic: counted.topic, unit: unit_of(row, counted, report.layout.counts) }
      @figures.push(Figure { area, measure, source_key, cause_key, as_of, count, origin })
    } catch e {
      @problems.push(Problem { file: report.file, row: row.number, area, reason: e.reason })
    }
  }
}

fn Findings.add_row(edit self, report: Report, row: Row) {
  claim every figure: Figure {
    @figures.has(figure) == ((old @figures).has(figure) or report.is_in_row(figure, row))
  }

  // A row with no counts never makes its place look as if it had reported. It has a note only if
  // its cells may have shifted or run together.
  claim if report.has_no_counts(row) {
    @figures == old @figures
      and (every problem in @problems { (old @problems).has(problem) or problem.area is none })
      and (@problems == old @problems
        or row.cells.size > report.sheet.width
        or report.has_stray_number(row)
        or report.may_be_pasted(row))
  }

  claim @covers_row(report, row)
  claim every problem in @problems { (old @problems).has(problem) or problem.row == row.number }
  claim @keeps(old self)
  claim if (old self).fits_list(report.known) { @fits_list(report.known) }

  match report.verdict_on(row) {
    :usable(area, as_of) => @add_counts(report, row, area, as_of)
    :left_out(area, reason) =>
      @problems.push(Problem { file: report.file, row: row.number, area, reason })
    :skipped => {}
  }
}

fn Findings.add_rows(edit self, report: Report, period: Period) {
  claim every figure: Figure {
    @figures.has(figure)
      == ((old @figures).has(figure)
        or (not period.ends_before(figure.as_of)
          and any row in report.sheet.rows { report.is_in_row(figure, row) }))
  }

  claim every row in report.sheet.rows { report.is_after(period, row) or @covers_row(report, row) }

  // A row after the period gets no note, and is counted instead.
  claim every problem in @problems {
    (old @problems).has(problem) or any row in report.sheet.rows {
      problem.row == row.number and not report.is_after(period, row)
    }
  }

  claim @rows_after_period
    == old @rows_after_period + report.sheet.rows.count(row => report.is_after(period, row))

  claim @keeps(old self)
  claim if (old self).fits_list(report.known) { @fits_list(report.known) }

  for at, row in report.sheet.rows {
    invariant every figure: Figure {
      @figures.has(figure)
        == ((old @figures).has(figure)
          or (not period.ends_before(figure.as_of)
            and any done in report.sheet.rows[..at] { report.is_in_row(figure, done) }))
    }

    invariant every done in report.sheet.rows[..at] {
      report.is_after(period, done) or @covers_row(report, done)
    }

    if report.is_after(period, row) { @rows_after_period += 1 } else { @add_row(report, row) }
  }
}

fn Findings.add_column_notes(edit self, report: Report) {
  claim every reason in report.layout.left_out {
    @problems.has(Problem { file: report.file, reason })
  }

  claim @keeps(old self)
  claim every problem in @problems { (old @problems).has(problem) or problem.area is none }

  for reason in report.layout.left_out { @problems.push(Problem { file: report.file, reason }) }
}

pub fn Findings.add_report(
  edit self,
  file: Str,
  bytes: [u8],
  known: Places,
  now: Moment,
  period: Period,
) {
  // It adds every figure that the report gives up to the period's end, and no other.
  claim if reports.read(file, bytes, known, now) returns report {
    every figure: Figure {
      @figures.has(figure)
        == ((old @figures).has(figure)
          or (not period.ends_before(figure.as_of)
            and any row in report.sheet.rows { report.is_in_row(figure, row) }))
    }
  } else {
    @figures == old @figures
  }

  // No count is lost in silence, and nor is a column of counts or a whole file.
  claim if reports.read(file, bytes, known, now) returns report {
    (every row in report.sheet.rows { report.is_after(period, row) or @covers_row(report, row) })
      and every reason in report.layout.left_out { @problems.has(Problem { file, reason }) }
  } else {
    @has_note(file, none)
  }

  claim @keeps(old self)
  claim if (old self).fits_list(known) { @fits_list(known) }

  report = reports.read(file, bytes, known, now) catch e {
    @problems.push(Problem { file, reason: e.reason })
    return
  }

  @add_column_notes(report)
  @add_rows(report, period)
}
