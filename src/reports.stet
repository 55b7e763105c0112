// Reads what a report's row says: its place, time, source, cause and counts.
import ./counts
import ./dates
import ./figures { Area, Figure }
import ./layout { Layout }
import ./marks { first_given_in, given_in, is_filled, says_nothing }
import ./names { name_key }
import ./periods { Period }
import ./places { Places, is_listed }
import ./sheet { Column, Rejected, Row, Sheet }
import ./units { CountColumn, is_unit_of }

// A mistyped year would be the newest figure for ever. A day's grace allows for a report that's
// sent ahead of its hour.
const future_grace = 24h

const grand_total_words: [Str] = ["total", "grandtotal", "all", "එකතුව", "මුළුඑකතුව", "மொத்தம்"]
const subtotal_words: [Str] = ["subtotal", "districttotal"]

fn may_be_grand_total(name: Str) -> Bool { grand_total_words.has(name_key(name)) }

pub fn is_total(name: Str) -> Bool {
  may_be_grand_total(name) or subtotal_words.has(name_key(name))
}

// "Total" in a division's column names no division.
fn division_names(row: Row, columns: Layout) -> List<Text> {
  claim every name in result {
    is_filled(name)
      and not is_total(name)
      and any column in columns.division { row.cell(column) == name }
  }

  claim every column in columns.division {
    result.has(row.cell(column)) or not names_a_place(row.cell(column))
  }

  given_in(row, columns.division, :place).filter(name => not is_total(name))
}

spec fn names_a_place(cell: Str) -> Bool { is_filled(cell) and not is_total(cell) }

spec fn names_a_part(cell: Str) -> Bool { is_filled(cell) and not may_be_grand_total(cell) }

// Its district is a word such as "Total", and it names no district, division or subtotal besides.
pub spec fn is_grand_total(row: Row, columns: Layout) -> Bool {
  (any column in columns.district { is_filled(row.cell(column)) })
    and (every column in columns.district { not names_a_part(row.cell(column)) })
    and every column in columns.division { not names_a_part(row.cell(column)) }
}

spec fn is_area_of(area: Area, row: Row, columns: Layout, known: Places) -> Bool {
  not is_grand_total(row, columns)
    and known.resolve(
      given_in(row, columns.district, :place),
      division_names(row, columns),
    ) returns found
    and found == area
}

// Returns none for a grand total, which only repeats the other rows.
pub fn area_of(row: Row, columns: Layout, known: Places) -> Area? {
  claim (succeeds and result is none) == is_grand_total(row, columns)
  claim every area: Area {
    is_area_of(area, row, columns, known) == (succeeds and result == area)
  }

  claim if succeeds and result is some(area) { is_listed(area, known.districts) }

  district = given_in(row, columns.district, :place)
  labels = district + given_in(row, columns.division, :place)
  if not district.is_empty() and labels.all(name => may_be_grand_total(name)) { return none }

  known.resolve(district, division_names(row, columns)) catch e {
    fail Rejected { reason: e.reason }
  }
}

pub fn has_place(row: Row, columns: Layout, known: Places) -> Bool {
  claim result == any area: Area { is_area_of(area, row, columns, known) }

  area = area_of(row, columns, known) catch _ { return false }
  area is not none
}

spec fn is_time_of(as_of: Moment, row: Row, columns: Layout, now: Moment) -> Bool {
  dates.read(row.cell(columns.date)) == as_of and as_of <= now + 24h
}

pub fn time_of(row: Row, columns: Layout, now: Moment) -> Moment {
  claim every as_of: Moment {
    is_time_of(as_of, row, columns, now) == (succeeds and result == as_of)
  }

  cell = row.cell(columns.date)
  as_of = dates.read(cell) else fail Rejected { reason: "\"{cell}\" isn't a date like 2025-11-28" }
  if as_of > now + future_grace { fail Rejected { reason: "{cell} is in the future" } }
  as_of
}

// A row isn't known to be after the period if its cells may have shifted, or its date is unreadable
// or in the future.
pub fn is_after(period: Period, report: Sheet, row: Row, columns: Layout, now: Moment) -> Bool {
  claim result
    == (row.cells.size <= report.width
      and dates.read(row.cell(columns.date)) is some(as_of)
      and as_of <= now + 24h
      and period.ends_before(as_of))

  if period.to is none or report.is_too_wide(row) { return false }
  as_of = time_of(row, columns, now) catch _ { return false }
  period.ends_before(as_of)
}

// The file's name counts only if the row names no source, so a source is the same in every file.
spec fn is_source_of(source: Str, row: Row, columns: Layout, file: Str) -> Bool {
  at = columns.sources.find_where(column => not says_nothing(row.cell(column), :source))
    else return source == file
  source == row.cell(columns.sources[at])
}

pub fn source_of(row: Row, columns: Layout, file: Str) -> Text {
  claim is_source_of(result, row, columns, file)

  first_given_in(row, columns.sources, :source) else file
}

spec fn is_cause_of(cause_key: Text?, row: Row, columns: Layout) -> Bool {
  at = columns.causes.find_where(column => not says_nothing(row.cell(column), :cause))
    else return cause_key is none
  cause_key == name_key(row.cell(columns.causes[at]))
}

pub fn cause_key_of(row: Row, columns: Layout) -> Text? {
  claim is_cause_of(result, row, columns)

  first_given_in(row, columns.causes, :cause).map(cause => name_key(cause))
}

// Returns none for a blank cell.
pub fn count_in(row: Row, column: Column) -> figures.Count? {
  match counts.read(row.cell(column)) {
    :count(count) => count
    :blank => none
    :unreadable => fail Rejected {
      reason: "\"{row.cell(column)}\" isn't a count for {column.tag()}",
    }
  }
}

pub fn has_number(row: Row, columns: [Column]) -> Bool {
  columns.any(column => counts.read(row.cell(column)) is :count(_))
}

// `figure` has the count in this cell, with its column's topic and its row's unit, source and
// cause.
pub spec fn is_in_cell(
  figure: Figure,
  file: Str,
  row: Row,
  columns: Layout,
  counted: CountColumn,
) -> Bool {
  counts.read(row.cell(counted.column)) == :count(figure.count)
    and figure.measure.topic == counted.topic
    and is_unit_of(figure.measure.unit, row, counted, columns.counts)
    and is_source_of(figure.origin.source, row, columns, file)
    and figure.source_key == name_key(figure.origin.source)
    and is_cause_of(figure.cause_key, row, columns)
    and figure.origin.file == file
    and figure.origin.row == row.number
}

// The row has a number where a place's name belongs, and its place can't be found.
pub spec fn has_stray_number(row: Row, columns: Layout, known: Places) -> Bool {
  ((any column in columns.district { counts.read(row.cell(column)) is :count(_) })
      or any column in columns.division { counts.read(row.cell(column)) is :count(_) })
    and every area: Area { not is_area_of(area, row, columns, known) }
}

pub spec fn has_no_counts(row: Row, columns: Layout) -> Bool {
  every counted in columns.counts { counts.read(row.cell(counted.column)) is :blank }
}

// The row has no counts and no place, but one of its cells could hold both.
pub spec fn may_be_pasted(row: Row, columns: Layout, known: Places) -> Bool {
  has_no_counts(row, columns)
    and (every area: Area { not is_area_of(area, row, columns, known) })
    and any cell in row.cells {
      cell.bytes.any(byte => byte.is_digit())
        and (cell.bytes.count(byte => byte == ',') >= 2
          or cell.bytes.count(byte => byte == ';') >= 2
          or cell.bytes.count(byte => byte == '\t') >= 2)
    }
}

// Everything about `figure` is what `row` says, and the row is one that can be trusted.
pub spec fn is_in_row(
  figure: Figure,
  file: Str,
  report: Sheet,
  row: Row,
  columns: Layout,
  known: Places,
  now: Moment,
) -> Bool {
  row.cells.size <= report.width
    and (every column in columns.smaller_place { not names_a_place(row.cell(column)) })
    and is_area_of(figure.area, row, columns, known)
    and is_time_of(figure.as_of, row, columns, now)
    and any counted in columns.counts { is_in_cell(figure, file, row, columns, counted) }
}
