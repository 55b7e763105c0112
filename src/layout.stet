// Works out from a report's hashtags which column says what.
import ./counts
import ./sheet { Column, Rejected, Sheet, Unusable, filler_attributes }
import ./units {
  CountColumn, has_tagged_unit, is_unit_column, unit_columns_for, unit_in_tag, unit_named,
}

pub data Layout {
  district: List<Column>,
  division: List<Column>,
  smaller_place: List<Column>,
  date: Column,
  sources: List<Column>,  // The first that's filled in names a row's source.
  causes: List<Column>,   // Likewise for its cause.
  counts: List<CountColumn>,
  left_out: List<Text>,  // Why each of the other columns of counts can't be used.
}

const count_hashtags: [Str] = ["affected", "inneed", "targeted", "reached"]
const smaller_place_hashtags: [Str] = ["adm4", "adm5", "loc", "gn", "gnd", "village"]

const non_total_attributes: [Str] = [
  "new", "daily", "today", "change", "pct", "percent", "percentage", "rate", "avg",
]

// HXL's other hashtags for things that aren't numbers of families or people.
const describing_hashtags: [Str] = [
  "adm1", "adm2", "adm3", "country", "geo", "region",
  "access", "activity", "capacity", "contact", "delivery", "frequency", "item", "modality", "need",
  "org", "output", "sector", "service", "subsector",
  "cause", "crisis", "event", "group", "operations", "severity",
  "currency", "date", "description", "meta", "status", "value",
]

// Naming a unit is enough, so that a misspelled hashtag shows up in the table and isn't lost.
fn is_count_column(column: Column) -> Bool {
  claim if column.hashtag == "affected" and not column.attributes.has("unit") { result }

  not is_unit_column(column)
    and column.hashtag != "contact"  // As in #contact+person+phone.
    and (count_hashtags.has(column.hashtag)
      or column.attributes.any(attribute => unit_named(attribute) is not none))
}

// Its tag doesn't say what its numbers are, so they may be figures, as under a bare #displaced.
fn has_unexplained_numbers(column: Column, report: Sheet) -> Bool {
  not is_count_column(column)
    and not column.is_census()
    and not smaller_place_hashtags.has(column.hashtag)
    and not describing_hashtags.has(column.hashtag)
    and report.rows.any(row => counts.read(row.cell(column)) is :count(_))
}

// The same topic comes out whatever order the attributes are in.
fn topic_of(column: Column) -> Text {
  var words = column.attributes.filter(word => {
    unit_named(word) is none and not filler_attributes.has(word)
  })

  words.sort()
  words.dedup()
  ([column.hashtag] + words).join("+")
}

const needs_unit = "needs +hh for families or +ind for people"

fn count_column(column: Column, report: Sheet) -> CountColumn {
  claim if succeeds { result.column == column and has_tagged_unit(result) }

  if column.is_census() { fail Rejected { reason: "isn't a flood figure" } }
  if column.has_any(non_total_attributes) { fail Rejected { reason: "isn't a running total" } }
  unit = unit_in_tag(column)
  units = unit_columns_for(column, report)
  if unit is none and units.is_empty() { fail Rejected { reason: needs_unit } }

  CountColumn { column, topic: topic_of(column), unit, units }
}

fn date_column(report: Sheet) -> Column {
  // When the flood began says nothing about how new a figure is.
  dates = report.tagged("date").filter(column => not column.has_any(["start", "occurred", "event"]))
  if dates.is_empty() {
    fail Unusable { reason: "it has no #date column to say how new its figures are" }
  }

  if dates is [only] { return only }
  [reported] = dates.filter(column => column.has_any(["reported"]))
    else fail Unusable { reason: "it has several #date columns, so tag one as #date+reported" }
  reported
}

fn source_columns(report: Sheet) -> List<Column> {
  named = report.columns.filter(column => {
    (column.hashtag == "meta" or column.hashtag == "org") and column.has_any(["source"])
  })

  named + report.tagged("org").filter(column => not column.has_any(["source", "type", "funder"]))
}

// A place's tag comes twice, with some of the counts between the two and some not.
fn has_tables_side_by_side(report: Sheet) -> Bool {
  counted = report.columns.filter(column => is_count_column(column))
  named = report.tagged(sheet.district_hashtag) + report.tagged(sheet.division_hashtag)
  named.any(left => {
    right = named.last_where(column => column.tag() == left.tag()) else panic("left has its tag")
    between = counted.count(column => left.position < column.position < right.position)
    0 < between < counted.size
  })
}

fn note_on(column: Column, reason: Str) -> Text { "the column {column.tag()} {reason}" }

spec fn is_noted(column: Column, notes: [Text]) -> Bool {
  any reason: Str { notes.has(note_on(column, reason)) }
}

pub fn read(report: Sheet) -> Layout {
  claim if succeeds {
    every counted in result.counts {
      report.columns.has(counted.column) and has_tagged_unit(counted)
    }
  }

  // A census says nothing about the flood, so it mustn't make a place look as if it had reported.
  claim if succeeds {
    every counted in result.counts { counted.column.hashtag != "population" }
  }

  // No column that may hold figures is dropped without a note that names it.
  claim if succeeds {
    every column in report.columns {
      if is_count_column(column) or column.is_census() or has_unexplained_numbers(column, report) {
        is_noted(column, result.left_out)
          or any counted in result.counts { counted.column == column }
      }
    }
  }

  claim if succeeds {
    result.district == report.columns.filter(column => column.hashtag == "adm2")
      and result.division == report.columns.filter(column => column.hashtag == "adm3")
      and result.causes == report.columns.filter(column => column.hashtag == "cause")
      and result.date.hashtag == "date"
  }

  if has_tables_side_by_side(report) {
    fail Unusable { reason: "it has two tables side by side, so put one under the other" }
  }

  var counts = List<CountColumn>(), left_out = List<Text>()
  candidates = report.columns.filter(each => is_count_column(each) or each.is_census())
  for at, column in candidates {
    invariant every done in candidates[..at] {
      is_noted(done, left_out) or any counted in counts { counted.column == done }
    }

    counts.push(count_column(column, report) catch e {
      left_out.push(note_on(column, e.reason))
      continue
    })
  }

  unexplained = report.columns.filter(each => has_unexplained_numbers(each, report))
  for at, column in unexplained {
    invariant every done in unexplained[..at] { is_noted(done, left_out) }
    invariant every done in candidates {
      is_noted(done, left_out) or any counted in counts { counted.column == done }
    }

    left_out.push(note_on(column, needs_unit))
  }

  if counts.is_empty() and left_out.is_empty() {
    fail Unusable { reason: "it has no column of counts, such as #affected+hh" }
  }

  Layout {
    district: report.tagged(sheet.district_hashtag),
    division: report.tagged(sheet.division_hashtag),
    smaller_place: report.columns.filter(column => smaller_place_hashtags.has(column.hashtag)),
    date: date_column(report),
    sources: source_columns(report),
    causes: report.tagged("cause"),
    counts,
    left_out,
  }
}
