// Decides whether a count is of families or of people, from its column's tag and its row's cells.
import ./figures { Unit }
import ./marks { given_in, is_filled, says_nothing }
import ./names { unit_key }
import ./sheet { Column, Rejected, Row, Sheet, filler_attributes }

// A column of counts. `unit` is the one that its tag gives, if any, and `units` are the columns
// where a row may give one for it.
pub data CountColumn { column: Column, topic: Text, unit: Unit?, units: List<Column> }

// Reads an attribute, or a cell in a column of units.
pub fn unit_named(word: Str) -> Unit? {
  match unit_key(word)[..] {
    "hh" | "household" | "households" | "family" | "families" => :families
    "පවුල්" | "குடும்பங்கள்" => :families
    "ind" | "individual" | "individuals" | "people" | "person" | "persons" => :people
    "පුද්ගලයින්" | "පුද්ගලයන්" | "நபர்கள்" => :people
    else => none
  }
}

const people_only_attributes: [Str] = [
  "killed", "dead", "deaths", "injured", "missing",
  "f", "m", "infants", "children", "adolescents", "adults", "elderly",
]

// A column has the unit that its tag names. If it names none, it counts people only if its tag says
// something that only people can be.
pub spec fn has_tagged_unit(counted: CountColumn) -> Bool {
  attributes = counted.column.attributes
  if any attribute in attributes { unit_named(attribute) is not none } {
    every attribute in attributes {
      if unit_named(attribute) is some(unit) { counted.unit == unit }
    }
  } else if counted.column.has_any(people_only_attributes) {
    counted.unit == Unit.people
  } else {
    counted.unit is none
  }
}

pub fn unit_in_tag(column: Column) -> Unit? {
  named = column.attributes.filter_map(attribute => unit_named(attribute))
  if named.has(:families) and named.has(:people) {
    fail Rejected { reason: "says both families and people" }
  }

  if named.is_empty() and column.has_any(people_only_attributes) { :people } else { named.first() }
}

pub fn is_unit_column(column: Column) -> Bool {
  not column.is_census() and (column.hashtag == "unit" or column.has_any(["unit"]))
}

const unit_tag_words: [Str] = ["unit", "meta", "indicator", "name", "type", "label", "code"]

// What a column of units is about, such as "reached" for #reached+unit. A plain #unit has no words.
fn subject_of(units: Column) -> List<Text> {
  units.words().filter(word => {
    not (unit_tag_words.has(word) or filler_attributes.has(word) or word.starts_with("i_"))
  })
}

// The columns of units that are about these counts, and of those the ones that say so most exactly.
pub fn unit_columns_for(counted: Column, report: Sheet) -> List<Column> {
  fitting = report.columns.filter(column => {
    is_unit_column(column) and subject_of(column).all(word => counted.words().has(word))
  })

  most = fitting.map(column => subject_of(column).size).max()
  fitting.filter(column => subject_of(column).size == most)
}

// The row gives a unit, and no other word in this count's columns of units.
spec fn says_unit(row: Row, counted: CountColumn, unit: Unit) -> Bool {
  (any column in counted.units { is_filled(row.cell(column)) }) and every column in counted.units {
    if is_filled(row.cell(column)) { unit_named(row.cell(column)) == unit }
  }
}

// Any word gives a unit beside a count's tag, whether it's known or not.
spec fn gives_unit(cell: Str) -> Bool { not says_nothing(cell, :tagged_unit) }

// A count has its column's unit, or else its row's. If the row gives units, one of them has to be
// the column's, unless there's another column for them to be about.
pub spec fn is_unit_of(unit: Unit, row: Row, counted: CountColumn, all: [CountColumn]) -> Bool {
  tagged = counted.unit else return says_unit(row, counted, unit)
  unit == tagged
    and ((any other in all { other.unit is none and other.units == counted.units })
      or (every column in counted.units { not gives_unit(row.cell(column)) })
      or any column in counted.units {
        gives_unit(row.cell(column)) and unit_named(row.cell(column)) == unit
      })
}

// The unit of the row's count under `counted`, which is one of `all` its report's columns of
// counts.
pub fn unit_of(row: Row, counted: CountColumn, all: [CountColumn]) -> Unit {
  claim every unit: Unit {
    is_unit_of(unit, row, counted, all) == (succeeds and result == unit)
  }

  // A count never goes against its row's only unit, unless another count needs that unit.
  claim if succeeds and counted.units is [only] and gives_unit(row.cell(only)) {
    unit_named(row.cell(only)) == result or any other in all {
      other != counted and other.unit is none and other.units.has(only)
    }
  }

  tagged = counted.unit else {
    words = given_in(row, counted.units, :untagged_unit)
    return agreed_unit(words) else fail Rejected { reason: why_no_unit(words) }
  }

  given = given_in(row, counted.units, :tagged_unit)
  if given.is_empty() or given.any(word => unit_named(word) == tagged) { return tagged }

  // Unless another column needs the row's unit, it can only be about this one.
  if all.any(each => each.unit is none and each.units == counted.units) { return tagged }
  fail Rejected { reason: why_not_tagged_unit(given, counted.column) }
}

// If several columns of units are about one count, they have to agree.
fn agreed_unit(words: [Text]) -> Unit? {
  unit = try unit_named(try words.first())
  if words[1..].all(word => unit_named(word) == unit) { unit } else { none }
}

fn why_no_unit(words: [Text]) -> Text {
  said = "\"{words.join(" / ")}\""
  if words.size > 1 { return "{said} don't all mean families, or all mean people" }
  "{said} isn't families or people"
}

fn why_not_tagged_unit(words: [Text], column: Column) -> Text {
  word = words.first_where(each => unit_named(each) is none) else words[0]
  unit = unit_named(word) else return why_no_unit([word])
  "the row says {unit.name}, but its column is {column.tag()}"
}
