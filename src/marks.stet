// Decides when a cell says nothing. People leave such a cell empty or put a mark in it, such as "-"
// or "n/a", and which marks are allowed depends on what the cell is for.
import ./names { name_key, unit_key }
import ./sheet { Column, Row }

pub type CellKind =
  | count
  | place        // A report's district, division or smaller place.
  | listed_name  // A name or a code in the list of places.
  | source
  | cause
  | tagged_unit    // The unit of a count whose tag gives one too.
  | untagged_unit  // The unit of a count whose tag gives none.

// "Nil" isn't among these, since some mean zero by it.
const count_marks: [Str] = ["", "-", "--", "–", "—", "n/a", "na", "unknown", "pending"]

// A key has no punctuation, so these stand for "?", "N/A" and any dash too.
const mark_keys: [Str] = ["", "na", "unknown", "pending"]

pub fn says_nothing(cell: Str, kind: CellKind) -> Bool {
  claim if kind is :place | :untagged_unit { result == not is_filled(cell) }

  match kind {
    // Anything else, even "?", is an unreadable count, and gets a note.
    :count => cell.is_empty() or count_marks.has(cell.lower_ascii())

    // "n/a" may mean that nobody knows. Passing over it could give a division's figure to its
    // whole district, or count people as families.
    :place | :untagged_unit => cell.is_empty() or cell == "-"

    :listed_name | :source | :cause => mark_keys.has(name_key(cell))
    :tagged_unit => mark_keys.has(unit_key(cell))
  }
}

// How the claims say that a report's place, or an untagged count's unit, says something.
pub spec fn is_filled(cell: Str) -> Bool { cell != "" and cell != "-" }

// The row's cells in these columns, apart from those that say nothing.
pub fn given_in(row: Row, columns: [Column], kind: CellKind) -> List<Text> {
  claim every cell in result {
    not says_nothing(cell, kind) and any column in columns { row.cell(column) == cell }
  }

  claim every column in columns {
    result.has(row.cell(column)) == not says_nothing(row.cell(column), kind)
  }

  var given = List<Text>()
  for column in columns {
    cell = row.cell(column)
    if not says_nothing(cell, kind) { given.push(cell) }
  }

  given
}

pub fn first_given_in(row: Row, columns: [Column], kind: CellKind) -> Text? {
  for column in columns {
    if not says_nothing(row.cell(column), kind) { return row.cell(column) }
  }

  none
}
