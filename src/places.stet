// The supplied list of districts and divisions, and finding the one that a report means.
import unicode
import ./figures { Area }
import ./marks { says_nothing }
import ./names { name_key }
import ./sheet { Column, Row, Sheet, Unusable }

pub type Language = en | si | ta

data Spelling { language: Language?, text: Text }
pub type Place { pub readonly code: Text, spellings: List<Spelling> = [] }
pub data District { place: Place, divisions: List<Place> = [] }

pub type Places {
  pub readonly districts: List<District> = [],
  districts_by_key: Map<Text, List<Area>> = Map(),
  divisions_by_key: Map<Text, List<Area>> = Map(),
}
  claim every _, areas in @districts_by_key {
    every area in areas { area.division is none and is_listed(area, @districts) }
  }

  claim every _, areas in @districts_by_key { areas.all_distinct(area => area) }
  claim every _, areas in @divisions_by_key { areas.all_distinct(area => area) }
  claim every _, areas in @divisions_by_key {
    every area in areas { area.division is not none and is_listed(area, @districts) }
  }

  // Rows with the same code make one place, whatever its case, so nobody is counted twice.
  claim every later in 0..@districts.size {
    every earlier in 0..later {
      not is_same_code(@districts[earlier].place, @districts[later].place)
    }
  }

  claim every district in @districts {
    every later in 0..district.divisions.size {
      every earlier in 0..later {
        not is_same_code(district.divisions[earlier], district.divisions[later])
      }
    }
  }

spec fn is_same_code(a: Place, b: Place) -> Bool { unicode.equals_no_case(a.code, b.code) }

// The table has a row for just these areas.
pub spec fn is_listed(area: Area, districts: [District]) -> Bool {
  area.district < districts.size
    and if area.division is some(at) { at < districts[area.district].divisions.size }
}

pub data Unresolved { reason: Text }

// Falls back on another language, and then on the code.
pub fn Place.name(self, language: Language) -> Str {
  if @spellings.is_empty() { return @code }
  at = @spellings.find_where(each => each.language == language) else 0
  @spellings[at].text
}

fn Place.has_code(self, code: Str) -> Bool { unicode.equals_no_case(@code, code) }

// The name or code in a cell of the list, which is empty if the cell only says that there's none.
fn listed_name(row: Row, column: Column) -> Str {
  // The claims below read the list through this, so they wouldn't notice a slip here.
  claim result == if says_nothing(row.cell(column), :listed_name) { "" } else { row.cell(column) }

  cell = row.cell(column)
  if says_nothing(cell, :listed_name) { "" } else { cell }
}

fn Place.add_spellings(edit self, columns: [Column], row: Row) {
  for column in columns {
    text = listed_name(row, column)
    if text.is_empty() or column.has_any(["code"]) { continue }
    language = Language.all.first_where(each => column.has_any(["i_{each.name}"]))
    @spellings.push_unique(Spelling { language, text })
  }
}

spec fn is_under(by_key: Map<Text, List<Area>>, key: Text, area: Area) -> Bool {
  by_key.get(key) is some(areas) and areas.has(area)
}

spec fn gives_name(row: Row, columns: [Column], key: Text) -> Bool {
  not key.is_empty() and any column in columns { name_key(listed_name(row, column)) == key }
}

spec fn gives_code(row: Row, columns: [Column], place: Place) -> Bool {
  any column in columns {
    column.has_any(["code"]) and unicode.equals_no_case(place.code, listed_name(row, column))
  }
}

// No place has moved, or changed its code.
spec fn keeps_codes(before: [District], after: [District]) -> Bool {
  before.size <= after.size and every at, district in before {
    after[at].place.code == district.place.code
      and district.divisions.size <= after[at].divisions.size
      and every place, division in district.divisions {
        after[at].divisions[place].code == division.code
      }
  }
}

fn add_keys(edit by_key: Map<Text, List<Area>>, columns: [Column], row: Row, area: Area) {
  claim every key: Text, other: Area {
    is_under(by_key, key, other)
      == (is_under(old by_key, key, other) or (other == area and gives_name(row, columns, key)))
  }

  claim if every _, areas in old by_key { areas.all_distinct(each => each) } {
    every _, areas in by_key { areas.all_distinct(each => each) }
  }

  for column in columns {
    key = name_key(listed_name(row, column))
    if not key.is_empty() { by_key.get_or_insert(key, []).push_unique(area) }
  }
}

fn code_in(row: Row, columns: [Column], hashtag: Str) -> Text {
  if columns.first_where(each => each.has_any(["code"])) is some(column) {
    if not listed_name(row, column).is_empty() { return listed_name(row, column) }
  }

  fail Unusable { reason: "row {row.number} has no #{hashtag}+code" }
}

// A code that was seen before only gains spellings. Returns the district's position.
fn Places.add_district(edit self, columns: [Column], row: Row) -> Size {
  claim keeps_codes(old @districts, @districts)
  claim identical(@divisions_by_key, old @divisions_by_key)
  claim if succeeds {
    result < @districts.size and gives_code(row, columns, @districts[result].place)
  }

  claim if succeeds {
    every key: Text, area: Area {
      is_under(@districts_by_key, key, area)
        == (is_under(old @districts_by_key, key, area)
          or (area == Area { district: result } and gives_name(row, columns, key)))
    }
  }

  code = code_in(row, columns, sheet.district_hashtag)
  district = @districts.find_where(each => each.place.has_code(code)) else @districts.size
  if district == @districts.size { @districts.push(District { place: Place { code } }) }
  @districts[district].place.add_spellings(columns, row)
  add_keys(edit @districts_by_key, columns, row, Area { district })
  district
}

// Returns the division's position in its district.
fn Places.add_division(edit self, district: Size, columns: [Column], row: Row) -> Size {
  claim keeps_codes(old @districts, @districts)
  claim identical(@districts_by_key, old @districts_by_key)
  claim if succeeds {
    is_listed(Area { district, division: result }, @districts)
      and gives_code(row, columns, @districts[district].divisions[result])
  }

  claim if succeeds {
    every key: Text, area: Area {
      is_under(@divisions_by_key, key, area)
        == (is_under(old @divisions_by_key, key, area)
          or (area == Area { district, division: result } and gives_name(row, columns, key)))
    }
  }

  code = code_in(row, columns, sheet.division_hashtag)
  for other in @divisions_by_key.get(name_key(code)) else [] {
    if other.district != district and @place(other).has_code(code) {
      fail Unusable { reason: "row {row.number} puts the division {code} in a second district" }
    }
  }

  edit divisions = @districts[district].divisions
  division = divisions.find_where(each => each.has_code(code)) else divisions.size
  if division == divisions.size { divisions.push(Place { code }) }
  divisions[division].add_spellings(columns, row)
  add_keys(edit @divisions_by_key, columns, row, Area { district, division })
  division
}

// This row of the list has the codes of `area`, and gives it the name `key`.
spec fn teaches(list: Sheet, row: Row, key: Text, area: Area, districts: [District]) -> Bool {
  if not is_listed(area, districts) { return false }
  district = districts[area.district]
  gives_code(row, list.tagged("adm2"), district.place)
    and if area.division is some(at) {
      gives_code(row, list.tagged("adm3"), district.divisions[at])
        and gives_name(row, list.tagged("adm3"), key)
    } else {
      gives_name(row, list.tagged("adm2"), key)
    }
}

// Each name that's known for a place is in one of the list's first `done` rows, with its codes.
spec fn Places.has_only_names_of(self, list: Sheet, done: Int) -> Bool {
  every key: Text, area: Area {
    if is_under(@districts_by_key, key, area) or is_under(@divisions_by_key, key, area) {
      any at, row in list.rows { at < done and teaches(list, row, key, area, @districts) }
    }
  }
}

// Each name in `row` is known for a place with that row's codes.
spec fn Places.has_all_names_in(self, list: Sheet, row: Row) -> Bool {
  every key: Text {
    (if gives_name(row, list.tagged("adm2"), key) {
      any area: Area {
        is_under(@districts_by_key, key, area) and teaches(list, row, key, area, @districts)
      }
    })
      and (if gives_name(row, list.tagged("adm3"), key) {
        any area: Area {
          is_under(@divisions_by_key, key, area) and teaches(list, row, key, area, @districts)
        }
      })
  }
}

pub fn read(list: Sheet) -> Places {
  claim if succeeds { result.has_only_names_of(list, list.rows.size) }

  // A name that was dropped could make a name that two places share look like one's alone.
  claim if succeeds {
    every row in list.rows { result.has_all_names_in(list, row) }
  }

  district_columns = list.tagged(sheet.district_hashtag)
  division_columns = list.tagged(sheet.division_hashtag)
  var places = Places {}
  for at, row in list.rows {
    invariant places.has_only_names_of(list, at)
    invariant every done in list.rows[..at] { places.has_all_names_in(list, done) }

    spec before = places
    if list.is_too_wide(row) {
      fail Unusable { reason: "row {row.number} has more cells than there are columns" }
    }

    district = places.add_district(district_columns, row)
    if division_columns.any(column => not listed_name(row, column).is_empty()) {
      _division = places.add_division(district, division_columns, row)
      spec area = Area { district, division: _division }
      prove every key: Text {
        if gives_name(row, division_columns, key) {
          is_under(places.divisions_by_key, key, area)
            and teaches(list, row, key, area, places.districts)
        }
      }
    }

    prove places.has_all_names_in(list, row)
    prove keeps_codes(before.districts, places.districts)
  }

  if places.districts.is_empty() { fail Unusable { reason: "it lists no places" } }
  places
}

pub fn Places.place(self, area: Area) -> read Place {
  district = @districts[area.district]
  if area.division is some(division) { district.divisions[division] } else { district.place }
}

fn quoted(names: [Text]) -> Text { names.map(name => "\"{name}\"").join(" / ") }

// The list knows one of these names, and each one that it knows is a name of `area`.
spec fn fits(by_key: Map<Text, List<Area>>, names: [Text], area: Area) -> Bool {
  (any name in names { by_key.has(name_key(name)) }) and every name in names {
    if by_key.get(name_key(name)) is some(areas) { areas.has(area) }
  }
}

// A row that gives these names for its district and its division could mean `area`.
spec fn Places.could_mean(self, district: [Text], division: [Text], area: Area) -> Bool {
  if division.is_empty() { return fits(@districts_by_key, district, area) }
  fits(@divisions_by_key, division, area)
    and (district.is_empty() or fits(@districts_by_key, district, Area { district: area.district }))
}

// The row could mean this area, and no other.
spec fn Places.means(self, district: [Text], division: [Text], area: Area) -> Bool {
  every other: Area { @could_mean(district, division, other) == (other == area) }
}

// Returns the areas that fit all of the names and codes that the list knows. One that it doesn't
// know is passed over, so that a code can vouch for a new spelling.
fn candidates(by_key: Map<Text, List<Area>>, names: [Text], level: Str) -> List<Area> {
  claim if fails {
    every area: Area { not fits(by_key, names, area) }
  }

  claim if succeeds {
    every area: Area { fits(by_key, names, area) == result.has(area) }
  }

  claim if succeeds and every _, areas in by_key { areas.all_distinct(area => area) } {
    result.all_distinct(area => area)
  }

  known = names.filter_map(name => by_key.get(name_key(name)))
  prove every name in names {
    if by_key.get(name_key(name)) is some(areas) { known.has(areas) }
  }

  prove every areas in known {
    any name in names { by_key.get(name_key(name)) == areas }
  }

  first = known.first() else fail Unresolved { reason: "unknown {level} {quoted(names)}" }
  agreed = first.filter(area => known.all(areas => areas.has(area)))
  prove every area: Area {
    if fits(by_key, names, area) { agreed.has(area) }
  }

  if agreed.is_empty() {
    fail Unresolved { reason: "{quoted(names)} are different {level}s" }
  }

  agreed
}

// Takes all that one row says of its district and of its division, and never guesses.
pub fn Places.resolve(self, district: [Text], division: [Text]) -> Area {
  claim if succeeds { is_listed(result, @districts) }
  claim if succeeds { (result.division is none) == division.is_empty() }
  claim if succeeds { @means(district, division, result) }

  // It's refused only if it could mean no area, or several.
  claim if fails {
    every area: Area { not @means(district, division, area) }
  }

  if district.is_empty() and division.is_empty() { fail Unresolved { reason: "it names no place" } }
  if division.is_empty() {
    return @only(candidates(@districts_by_key, district, "district"), district)
  }

  var areas = candidates(@divisions_by_key, division, "division")
  if not district.is_empty() {
    parents = candidates(@districts_by_key, district, "district")
    areas.retain(area => parents.has(Area { district: area.district }))
    if areas.is_empty() {
      fail Unresolved { reason: "{quoted(division)} isn't a division of {quoted(district)}" }
    }
  }

  @only(areas, division)
}

fn Places.only(self, areas: [Area], names: [Text]) -> Area {
  if areas is [area] { return area }
  codes = areas.map(area => @place(area).code).join(" or ")
  fail Unresolved { reason: "{quoted(names)} could be {codes}" }
}
