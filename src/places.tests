import ./samples { ambiguous_places, places_in }

fn found(district: [Text], division: [Text] = []) -> Text {
  places = places_in(ambiguous_places)
  area = places.resolve(district, division) catch e { return e.reason }
  places.place(area).code
}

test "a place is found by its code or any of its spellings" {
  expect found([each("m", "MANNAR", "Manar", "මන්නාරම", "மன்னார்")]) == "M"
  expect found([], [each("M2", "Madhu", "Madu", "மடு")]) == "M2"
}

test "the column tells a district from a division of the same name" {
  expect found(["Mannar"]) == "M" and found([], ["Mannar"]) == "M3"
}

test "a name that two divisions share needs a district or a code" {
  expect found([], ["Town"]) == `"Town" could be M1 or V1`
  expect found(["වවුනියාව"], ["Town"]) == "V1"
  expect found([], ["Town", "M1"]) == "M1"
}

test "a code vouches for a spelling that the list lacks" {
  expect found([], ["Madhoo", "M2"]) == "M2"
}

test "nothing is guessed" {
  expect found([]) == "it names no place"
  expect found(["Mannaar"]) == `unknown district "Mannaar"`
  expect found(["Mannar"], ["?"]) == `unknown division "?"`
  expect found(["Jaffna"], ["Madhu"]) == `unknown district "Jaffna"`
  expect found(["Vavuniya"], ["Madhu"]) == `"Madhu" isn't a division of "Vavuniya"`
  expect found(["Mannar", "V"]) == `"Mannar" / "V" are different districts`
}

test "a place is shown in the language asked for, or else as well as it can be" {
  places = places_in(ambiguous_places)
  expect places.districts.map(district => district.divisions.size) == [3, 1]
  madhu = places.place(Area { district: 0, division: 1 })
  expect madhu.name(:ta) == "மடு" and madhu.name(:en) == "Madhu" and madhu.name(:si) == "Madhu"
  expect read(sheet.read("#adm2+code\nM")).districts[0].place.name(:en) == "M"
}

fn refusal(rows: Str) -> Text {
  _ = read(sheet.read("#adm2+code,#adm3+code,#adm3+name\n{rows}")) catch e { return e.reason }
  "accepted"
}

test "a list that could misplace a figure is refused" {
  expect refusal("") == "it lists no places"
  expect refusal(",M1,Town") == "row 2 has no #adm2+code"
  expect refusal("M,,Town") == "row 2 has no #adm3+code"
  expect refusal("M,M1,Town,Mannar") == "row 2 has more cells than there are columns"
  expect refusal("M,M1,Town\nV,m1,Town") == "row 3 puts the division m1 in a second district"
}

test "n/a in the list isn't a division's name" {
  places = read(sheet.read("#adm2+code,#adm3+code,#adm3+name,#adm3+name+i_ta\nM,M1,Town,n/a"))
  expect places.resolve(["M"], ["N/A"]) fails Unresolved { .. }
}

fn outcome(rows: [List<Text>]) -> Places? {
  tags = "#adm2+code,#adm2+name,#adm3+code,#adm3+name,#adm3+name+i_ta"
  read(sheet.read(([tags] + rows.map(row => row.join(","))).join("\n"))) catch _ { return none }
}

test "a placeholder anywhere in the list is the same as an empty cell" {
  var rows: List<List<Text>> = [
    ["M", "Mannar", "M1", "Town", "நகரம்"],
    ["M", "Manar", "M2", "Madhu", "மடு"],
    ["V", "Vavuniya", "", "", ""],
  ]
  (row, column) = (each(0..3), each(0..5))
  rows[row][column] = ""
  with_empty_cell = outcome(rows)
  rows[row][column] = each("-", "?", "n/a", "NA", "Unknown", "pending")
  expect outcome(rows) == with_empty_cell
}
