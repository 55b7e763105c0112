// Reads a CSV file whose columns are labeled by a row of hashtags, as in the Humanitarian Exchange
// Language (HXL). The titles and headings above that row are ignored.
import csv
import unicode

// A tag such as "#affected +HH" has the hashtag "affected" and the attribute "hh".
pub data Column { position: Size, hashtag: Text, attributes: List<Text> }

// `number` is the one that a spreadsheet shows beside the row.
pub data Row { number: Int, cells: List<Text> }

pub data Sheet { columns: List<Column>, width: Size, rows: List<Row> }

// The whole file is of no use.
pub data Unusable { reason: Text }

// One column, row or cell is of no use.
pub data Rejected { reason: Text }

pub const district_hashtag = "adm2"
pub const division_hashtag = "adm3"

// These attributes add nothing to a tag's meaning.
pub const filler_attributes: [Str] = ["total", "num", "count", "cumulative", "all"]

pub fn Column.words(self) -> List<Text> { [@hashtag] + @attributes }

pub fn Column.tag(self) -> Text { "#" + @words().join("+") }

pub fn Column.is_census(self) -> Bool { @hashtag == "population" }

pub fn Column.has_any(self, attributes: [Str]) -> Bool {
  claim result == any own in @attributes {
    any wanted in attributes { own == wanted }
  }

  attributes.any(attribute => @attributes.has(attribute))
}

// A row may leave off its last cells, which are then blank.
pub fn Row.cell(self, column: Column) -> Str {
  // Other modules' claims read cells through this, so they wouldn't notice a slip here.
  claim if column.position < @cells.size { result == unicode.trim(@cells[column.position]) }
  claim if column.position >= @cells.size { result.is_empty() }

  unicode.trim(@cells.get(column.position) else "")
}

pub fn Sheet.tagged(self, hashtag: Str) -> List<Column> {
  @columns.filter(column => column.hashtag == hashtag)
}

// An unquoted 1,200 makes two cells and shifts the rest, so such a row can't be trusted.
pub fn Sheet.is_too_wide(self, row: Row) -> Bool { row.cells.size > @width }

fn is_word(text: Str) -> Bool {
  text.bytes.first() is some(first)
    and first.is_letter()
    and text.bytes.all(byte => byte.is_letter() or byte.is_digit() or byte == '_')
}

fn parse_tag(position: Size, cell: Str) -> Column? {
  tag = try unicode.trim(cell).strip_prefix("#")
  words = tag.split('+').map(word => unicode.trim(word).lower_ascii())
  if not words.all(word => is_word(word)) { return none }
  Column { position, hashtag: words[0], attributes: words[1..] }
}

const separators: [csv.Separator] = [',', ';', '\t']

// A row that was pasted in with another separator, or in one pair of quotes, is read as one cell.
pub fn Row.has_cells_run_together(self) -> Bool {
  @cells.any(cell => {
    cell.bytes.any(byte => byte.is_digit())
      and separators.any(separator => cell.bytes.count(byte => byte == separator) >= 2)
  })
}

// There are two signs of a row of hashtags. This is the sure one, and the table that's read has it.
fn has_place_hashtag(cells: [Text]) -> Bool {
  cells.any(cell => {
    parse_tag(0, cell) is some(column)
      and (column.hashtag == district_hashtag or column.hashtag == division_hashtag)
  })
}

// This is the other, for a table that names no districts or divisions. One hashtag isn't enough,
// since it may be a remark such as #urgent.
fn is_mostly_hashtags(cells: [Text]) -> Bool {
  tags = cells.count(cell => parse_tag(0, cell) is not none)
  tags >= 2 and tags > count_filled(cells) - tags
}

fn count_filled(cells: [Text]) -> Int { cells.count(cell => not unicode.trim(cell).is_empty()) }

const quotes_and_spaces = ascii_set("\" ")

fn cells_in(line: Str, separator: csv.Separator) -> List<Text> {
  line.split(separator).map(cell => copy cell.trim_chars(quotes_and_spaces))
}

fn separator_beside_place_hashtag(line: Str) -> csv.Separator? {
  if not line.has('#') { return none }
  separators.first_where(separator => has_place_hashtag(cells_in(line, separator)))
}

const padding = ascii_set(",;\t ")

// Rows above the hashtags are dropped as titles, so a table that's missed there is lost in silence.
// That's why every separator is tried. None of these rows has a place's hashtag, or it would be the
// table that's read.
fn starts_table_above(cells: [Text], own: csv.Separator) -> Bool {
  if is_mostly_hashtags(cells) { return true }

  // A line with another separator may have the file's own too, in a heading or as padding, so it's
  // put back together before it's split. A line in one pair of quotes was never split at all.
  line = cells.join("{Char(own)}")
  may_be_quoted = count_filled(cells) == 1
  separators.any(separator => {
    (separator != own or may_be_quoted)
      and is_mostly_hashtags(cells_in(line.trim_chars(padding), separator))
  })
}

// Below the hashtags, a missed table with another separator isn't lost, since its rows get the note
// for pasted rows. So inside one cell only the sure sign counts, and a remark such as
// "#flood, #urgent" doesn't cost a report all of its figures.
fn starts_table_below(cells: [Text]) -> Bool {
  is_mostly_hashtags(cells) or cells.any(cell => separator_beside_place_hashtag(cell) is not none)
}

fn second_table_at(row: Row) -> Unusable {
  Unusable { reason: "row {row.number} starts a second table with other hashtags" }
}

fn parse_columns(row: Row) -> List<Column> {
  var columns = List<Column>()
  for position, cell in row.cells {
    if unicode.trim(cell).is_empty() { continue }
    column = parse_tag(position, cell)
      else fail Unusable { reason: "\"{cell}\" in row {row.number} isn't a hashtag" }
    columns.push(column)
  }

  columns
}

const line_ends = ascii_set("\r\n")

// Goes by the hashtag row, since titles and figures have commas of their own.
fn separator_of(text: Str) -> csv.Separator {
  for line in text.trim_prefix("\u{feff}").split_in(line_ends) {
    if separator_beside_place_hashtag(line) is some(separator) { return separator }
  }

  ','
}

fn parse_rows(text: Str, separator: csv.Separator) -> List<Row> {
  leniency = csv.Leniency { quotes: :allow_bare, trim_around_quotes: true, allow_lone_cr: true }
  repaired = csv.repair(text, separator, leniency)
  var reader = csv.reader(repaired, separator), rows = List<Row>()
  while reader.next() {
    rows.push(Row { number: reader.row_number, cells: reader.row })
  }

  rows
}

// Returns the rows above the first with a place's hashtag, that row, and those below it.
fn split_at_hashtags(take rows: List<Row>) -> (List<Row>, Row, List<Row>) {
  at = rows.find_where(row => has_place_hashtag(row.cells))
    else fail Unusable { reason: "it has no row of hashtags with #adm2 or #adm3" }
  below = rows.split_off(at + 1)
  hashtags = rows.remove(at)
  (rows, hashtags, below)
}

pub fn read(bytes: [u8]) -> Sheet {
  text = bytes.utf8() else fail Unusable { reason: "it isn't UTF-8, so save it as CSV UTF-8" }
  separator = separator_of(text)
  all_rows = parse_rows(text, separator) catch e { fail Unusable { reason: "{e}" } }
  (above, hashtags, below) = split_at_hashtags(all_rows)
  if above.any(row => starts_table_above(row.cells, separator)) { fail second_table_at(hashtags) }

  columns = parse_columns(hashtags)

  // The hashtags may stop short of the headings, if the last columns have none.
  width = max(hashtags.cells.size, above.last()?.cells.size else 0)

  var rows = List<Row>()
  for row in take below {
    if starts_table_below(row.cells) {
      if parse_columns(row) == columns { continue }
      fail second_table_at(row)
    }

    if row.cells.any(cell => not unicode.trim(cell).is_empty()) { rows.push(row) }
  }

  Sheet { columns, width, rows }
}
