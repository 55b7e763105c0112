// The supplied list of districts and divisions, and finding the one that a report means.
import unicode
import ./figures { Area }
import ./names { name_key }
import ./sheet { Column, Row, Sheet, Unusable }

pub type Language = en | si | ta

data Spelling { language: Language?, text: Text }
pub type Place { pub readonly code: Text, spellings: List<Spelling> = [] }
pub data District { place: Place, divisions: List<Place> = [] }

pub type Places {
  pub readonly districts: List<District> = [],
  districts_by_key: Map<Text, List<Area>> = Map(),
  divisions_by_key: Map<Text, List<Area>> = Map(),
}
  claim every _, areas in @districts_by_key {
    every area in areas { area.division is none and is_listed(area, @districts) }
  }

  claim every _, areas in @districts_by_key { areas.all_distinct(area => area) }
  claim every _, areas in @divisions_by_key { areas.all_distinct(area => area) }
  claim every _, areas in @divisions_by_key {
    every area in areas { area.division is not none and is_listed(area, @districts) }
  }

// The table has a row for just these areas.
pub spec fn is_listed(area: Area, districts: [District]) -> Bool {
  area.district < districts.size
    and if area.division is some(at) { at < districts[area.district].divisions.size }
}

pub data Unresolved { reason: Text }

// Falls back on another language, and then on the code.
pub fn Place.name(self, language: Language) -> Str {
  if @spellings.is_empty() { return @code }
  at = @spellings.find_where(each => each.language == language) else 0
  @spellings[at].text
}

fn Place.has_code(self, code: Str) -> Bool { unicode.equals_no_case(@code, code) }

fn Place.add_spellings(edit self, columns: [Column], row: Row) {
  for column in columns {
    text = row.cell(column)
    if text.is_empty() or column.has_any(["code"]) { continue }
    language = Language.all.first_where(each => column.has_any(["i_{each.name}"]))
    @spellings.push_unique(Spelling { language, text })
  }
}

fn add_keys(edit by_key: Map<Text, List<Area>>, columns: [Column], row: Row, area: Area) {
  for column in columns {
    key = name_key(row.cell(column))
    if not key.is_empty() { by_key.get_or_insert(key, []).push_unique(area) }
  }
}

fn code_in(row: Row, columns: [Column], hashtag: Str) -> Text {
  if columns.first_where(each => each.has_any(["code"])) is some(column) {
    if not row.cell(column).is_empty() { return row.cell(column) }
  }

  fail Unusable { reason: "row {row.number} has no #{hashtag}+code" }
}

// A code that was seen before only gains spellings. Returns the district's position.
fn Places.add_district(edit self, columns: [Column], row: Row) -> Size {
  code = code_in(row, columns, sheet.district_hashtag)
  district = @districts.find_where(each => each.place.has_code(code)) else @districts.size
  if district == @districts.size { @districts.push(District { place: Place { code } }) }
  @districts[district].place.add_spellings(columns, row)
  add_keys(edit @districts_by_key, columns, row, Area { district })
  district
}

fn Places.add_division(edit self, district: Size, columns: [Column], row: Row) {
  code = code_in(row, columns, sheet.division_hashtag)
  for other in @divisions_by_key.get(name_key(code)) else [] {
    if other.district != district and @place(other).has_code(code) {
      fail Unusable { reason: "row {row.number} puts the division {code} in a second district" }
    }
  }

  edit divisions = @districts[district].divisions
  division = divisions.find_where(each => each.has_code(code)) else divisions.size
  if division == divisions.size { divisions.push(Place { code }) }
  divisions[division].add_spellings(columns, row)
  add_keys(edit @divisions_by_key, columns, row, Area { district, division })
}

pub fn read(list: Sheet) -> Places {
  district_columns = list.tagged(sheet.district_hashtag)
  division_columns = list.tagged(sheet.division_hashtag)
  var places = Places {}
  for row in list.rows {
    if list.is_too_wide(row) {
      fail Unusable { reason: "row {row.number} has more cells than there are columns" }
    }

    district = places.add_district(district_columns, row)
    if division_columns.any(column => not row.cell(column).is_empty()) {
      places.add_division(district, division_columns, row)
    }
  }

  if places.districts.is_empty() { fail Unusable { reason: "it lists no places" } }
  places
}

pub fn Places.place(self, area: Area) -> read Place {
  district = @districts[area.district]
  if area.division is some(division) { district.divisions[division] } else { district.place }
}

fn quoted(names: [Text]) -> Text { names.map(name => "\"{name}\"").join(" / ") }

// The list knows one of these names, and each one that it knows is a name of `area`.
spec fn fits(by_key: Map<Text, List<Area>>, names: [Text], area: Area) -> Bool {
  (any name in names { by_key.has(name_key(name)) }) and every name in names {
    if by_key.get(name_key(name)) is some(areas) { areas.has(area) }
  }
}

// A row that gives these names for its district and its division could mean `area`.
pub spec fn Places.could_mean(self, district: [Text], division: [Text], area: Area) -> Bool {
  if division.is_empty() { return fits(@districts_by_key, district, area) }
  fits(@divisions_by_key, division, area)
    and (district.is_empty() or fits(@districts_by_key, district, Area { district: area.district }))
}

// Returns the areas that fit all of the names and codes that the list knows. One that it doesn't
// know is passed over, so that a code can vouch for a new spelling.
fn candidates(by_key: Map<Text, List<Area>>, names: [Text], level: Str) -> List<Area> {
  claim if fails {
    every area: Area { not fits(by_key, names, area) }
  }

  claim if succeeds {
    every area: Area { fits(by_key, names, area) == result.has(area) }
  }

  claim if succeeds and every _, areas in by_key { areas.all_distinct(area => area) } {
    result.all_distinct(area => area)
  }

  known = names.filter_map(name => by_key.get(name_key(name)))
  prove every name in names {
    if by_key.get(name_key(name)) is some(areas) { known.has(areas) }
  }

  prove every areas in known {
    any name in names { by_key.get(name_key(name)) == areas }
  }

  first = known.first() else fail Unresolved { reason: "unknown {level} {quoted(names)}" }
  agreed = first.filter(area => known.all(areas => areas.has(area)))
  prove every area: Area {
    if fits(by_key, names, area) { agreed.has(area) }
  }

  if agreed.is_empty() {
    fail Unresolved { reason: "{quoted(names)} are different {level}s" }
  }

  agreed
}

// Takes all that one row says of its district and of its division, and never guesses.
pub fn Places.resolve(self, district: [Text], division: [Text]) -> Area {
  claim if succeeds { is_listed(result, @districts) }
  claim if succeeds { (result.division is none) == division.is_empty() }

  // The row could mean this area, and no other.
  claim if succeeds {
    every area: Area { @could_mean(district, division, area) == (area == result) }
  }

  // It's refused only if it could mean no area, or several.
  claim if fails {
    every area: Area {
      if @could_mean(district, division, area) {
        any other: Area { other != area and @could_mean(district, division, other) }
      }
    }
  }

  if district.is_empty() and division.is_empty() { fail Unresolved { reason: "it names no place" } }
  if division.is_empty() {
    return @only(candidates(@districts_by_key, district, "district"), district)
  }

  var areas = candidates(@divisions_by_key, division, "division")
  if not district.is_empty() {
    parents = candidates(@districts_by_key, district, "district")
    areas.retain(area => parents.has(Area { district: area.district }))
    if areas.is_empty() {
      fail Unresolved { reason: "{quoted(division)} isn't a division of {quoted(district)}" }
    }
  }

  @only(areas, division)
}

fn Places.only(self, areas: [Area], names: [Text]) -> Area {
  if areas is [area] { return area }
  codes = areas.map(area => @place(area).code).join(" or ")
  fail Unresolved { reason: "{quoted(names)} could be {codes}" }
}
