// Reads what a report's row says: its place, time, source, cause and counts.
import ./counts
import ./dates
import ./figures { Area, Count, Figure }
import ./layout { Layout }
import ./marks { first_given_in, given_in, is_filled, says_nothing }
import ./names { name_key }
import ./periods { Period }
import ./places { Places, is_listed }
import ./sheet { Column, Rejected, Row, Sheet }
import ./units { CountColumn, is_unit_of }

// One file, with all that it takes to read its rows.
pub data Report { file: Str, sheet: Sheet, layout: Layout, known: read Places, now: Moment }

pub fn read(file: Str, bytes: [u8], known: Places, now: Moment) -> Report {
  claim if sheet.read(bytes) returns contents and layout.read(contents) returns columns {
    succeeds and identical(result, Report { file, sheet: contents, layout: columns, known, now })
  } else {
    fails
  }

  contents = sheet.read(bytes)
  columns = layout.read(contents)
  Report { file, sheet: contents, layout: columns, known, now }
}

const grand_total_words: [Str] = ["total", "grandtotal", "all", "එකතුව", "මුළුඑකතුව", "மொத்தம்"]
const subtotal_words: [Str] = ["subtotal", "districttotal"]

fn may_be_grand_total(name: Str) -> Bool { grand_total_words.has(name_key(name)) }

fn is_total(name: Str) -> Bool {
  may_be_grand_total(name) or subtotal_words.has(name_key(name))
}

spec fn names_a_place(cell: Str) -> Bool { is_filled(cell) and not is_total(cell) }

spec fn names_a_part(cell: Str) -> Bool { is_filled(cell) and not may_be_grand_total(cell) }

// "Total" in the column of a division, or of a smaller place, names none.
fn names_apart_from_totals(row: Row, columns: [Column]) -> List<Text> {
  claim every name in result {
    names_a_place(name) and any column in columns { row.cell(column) == name }
  }

  claim every column in columns {
    result.has(row.cell(column)) or not names_a_place(row.cell(column))
  }

  given_in(row, columns, :place).filter(name => not is_total(name))
}

// Its district is a word such as "Total", and it names no district, division or subtotal besides.
pub spec fn Report.is_grand_total(self, row: Row) -> Bool {
  (any column in @layout.district { is_filled(row.cell(column)) })
    and (every column in @layout.district { not names_a_part(row.cell(column)) })
    and every column in @layout.division { not names_a_part(row.cell(column)) }
}

spec fn Report.is_area_of(self, area: Area, row: Row) -> Bool {
  district = given_in(row, @layout.district, :place)
  not @is_grand_total(row)
    and @known.resolve(district, names_apart_from_totals(row, @layout.division)) returns found
    and found == area
}

// A grand total only repeats the other rows. `unknown` has the reason that no place was found.
type Location = at(Area) | grand_total | unknown(Text)

fn Report.locate(self, row: Row) -> Location {
  claim (result is :grand_total) == @is_grand_total(row)
  claim every area: Area { @is_area_of(area, row) == (result == :at(area)) }
  claim if result is :at(area) { is_listed(area, @known.districts) }

  district = given_in(row, @layout.district, :place)
  labels = district + given_in(row, @layout.division, :place)
  if not district.is_empty() and labels.all(name => may_be_grand_total(name)) {
    return :grand_total
  }

  division = names_apart_from_totals(row, @layout.division)
  :at(@known.resolve(district, division) catch e { return :unknown(e.reason) })
}

// A mistyped year would be the newest figure for ever. A day's grace allows for a report that's
// sent ahead of its hour.
const future_grace = 24h

spec fn Report.is_time_of(self, as_of: Moment, row: Row) -> Bool {
  dates.read(row.cell(@layout.date)) == as_of and as_of <= @now + 24h
}

fn Report.time_of(self, row: Row) -> Moment {
  claim every as_of: Moment { @is_time_of(as_of, row) == (succeeds and result == as_of) }

  cell = row.cell(@layout.date)
  as_of = dates.read(cell) else fail Rejected { reason: "\"{cell}\" isn't a date like 2025-11-28" }
  if as_of > @now + future_grace { fail Rejected { reason: "{cell} is in the future" } }
  as_of
}

// A row isn't known to be after the period if its cells may have shifted, or its date is unreadable
// or in the future.
pub fn Report.is_after(self, period: Period, row: Row) -> Bool {
  claim result
    == (row.cells.size <= @sheet.width
      and dates.read(row.cell(@layout.date)) is some(as_of)
      and as_of <= @now + 24h
      and period.ends_before(as_of))

  if period.to is none or @sheet.is_too_wide(row) { return false }
  as_of = @time_of(row) catch _ { return false }
  period.ends_before(as_of)
}

// The file's name counts only if the row names no source, so a source is the same in every file.
spec fn Report.is_source_of(self, source: Str, row: Row) -> Bool {
  at = @layout.sources.find_where(column => not says_nothing(row.cell(column), :source))
    else return source == @file
  source == row.cell(@layout.sources[at])
}

pub fn Report.source_of(self, row: Row) -> Text {
  claim @is_source_of(result, row)

  first_given_in(row, @layout.sources, :source) else @file
}

spec fn Report.is_cause_of(self, cause_key: Text?, row: Row) -> Bool {
  at = @layout.causes.find_where(column => not says_nothing(row.cell(column), :cause))
    else return cause_key is none
  cause_key == name_key(row.cell(@layout.causes[at]))
}

pub fn Report.cause_key_of(self, row: Row) -> Text? {
  claim @is_cause_of(result, row)

  first_given_in(row, @layout.causes, :cause).map(cause => name_key(cause))
}

// Returns none for a blank cell.
pub fn count_in(row: Row, column: Column) -> Count? {
  match counts.read(row.cell(column)) {
    :count(count) => count
    :blank => none
    :unreadable => fail Rejected {
      reason: "\"{row.cell(column)}\" isn't a count for {column.tag()}",
    }
  }
}

// `figure` has the count in this cell, with its column's topic and its row's unit, source and
// cause.
pub spec fn Report.is_in_cell(self, figure: Figure, row: Row, counted: CountColumn) -> Bool {
  counts.read(row.cell(counted.column)) == :count(figure.count)
    and figure.measure.topic == counted.topic
    and is_unit_of(figure.measure.unit, row, counted, @layout.counts)
    and @is_source_of(figure.origin.source, row)
    and figure.source_key == name_key(figure.origin.source)
    and @is_cause_of(figure.cause_key, row)
    and figure.origin.file == @file
    and figure.origin.row == row.number
}

// The row can be trusted, and is about this whole area at this time.
spec fn Report.is_sound(self, row: Row, area: Area, as_of: Moment) -> Bool {
  row.cells.size <= @sheet.width
    and (every column in @layout.smaller_place { not names_a_place(row.cell(column)) })
    and @is_area_of(area, row)
    and @is_time_of(as_of, row)
}

// Everything about `figure` is what a sound row says.
pub spec fn Report.is_in_row(self, figure: Figure, row: Row) -> Bool {
  @is_sound(row, figure.area, figure.as_of)
    and any counted in @layout.counts { @is_in_cell(figure, row, counted) }
}

pub spec fn Report.has_no_counts(self, row: Row) -> Bool {
  every counted in @layout.counts { counts.read(row.cell(counted.column)) is :blank }
}

// The row has a number where a place's name belongs, and its place can't be found.
pub spec fn Report.has_stray_number(self, row: Row) -> Bool {
  ((any column in @layout.district { counts.read(row.cell(column)) is :count(_) })
      or any column in @layout.division { counts.read(row.cell(column)) is :count(_) })
    and every area: Area { not @is_area_of(area, row) }
}

// The row has no counts and no place, but one of its cells could hold both.
pub spec fn Report.may_be_pasted(self, row: Row) -> Bool {
  @has_no_counts(row)
    and (every area: Area { not @is_area_of(area, row) })
    and any cell in row.cells {
      cell.bytes.any(byte => byte.is_digit())
        and (cell.bytes.count(byte => byte == ',') >= 2
          or cell.bytes.count(byte => byte == ';') >= 2
          or cell.bytes.count(byte => byte == '\t') >= 2)
    }
}

fn has_number(row: Row, columns: [Column]) -> Bool {
  columns.any(column => counts.read(row.cell(column)) is :count(_))
}

// A row with no counts is usually a remark, or a place that hasn't reported. But if it has no place
// either, its counts may be in the wrong cells.
fn Report.verdict_without_counts(self, row: Row) -> Verdict {
  // A missing cell can put the count under a place's tag.
  has_number_for_place = has_number(row, @layout.district) or has_number(row, @layout.division)
  looks_pasted = row.has_cells_run_together()
  if not has_number_for_place and not looks_pasted { return :skipped }

  match @locate(row) {
    :at(_) => :skipped
    :unknown(reason) if has_number_for_place => :left_out(none, reason)
    _ if looks_pasted => :left_out(none, "its cells may have run together")
    else => :skipped
  }
}

// What becomes of a row as a whole. A usable one may still have a cell that's left out.
pub type Verdict = usable(area: Area, as_of: Moment) | left_out(area: Area?, reason: Text) | skipped

pub fn Report.verdict_on(self, row: Row) -> Verdict {
  claim every area: Area, as_of: Moment {
    (result == :usable(area, as_of)) == (@is_sound(row, area, as_of) and not @has_no_counts(row))
  }

  if @sheet.is_too_wide(row) {
    return :left_out(none, "it has more cells than there are columns")
  }

  if @layout.counts.all(each => counts.read(row.cell(each.column)) is :blank) {
    return @verdict_without_counts(row)
  }

  area = match @locate(row) {
    :at(found) => found
    :grand_total => return :skipped
    :unknown(reason) => return :left_out(none, reason)
  }

  if names_apart_from_totals(row, @layout.smaller_place).first() is some(name) {
    return :left_out(area, "it counts only \"{name}\", and not a whole district or division")
  }

  as_of = @time_of(row) catch e { return :left_out(area, e.reason) }
  :usable(area, as_of)
}
