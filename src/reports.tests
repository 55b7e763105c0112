import ./samples { lines_from }

fn lines_from_row(row: Str) -> List<Text> {
  lines_from("#date,#org,#adm2,#adm3,#affected+hh,#affected+ind\n{row}")
}

test "each filled cell is a figure, and a blank is nothing" {
  expect lines_from_row("2025-11-28,DMC,Mannar,Madhu,0,7")
    == ["M2 0 families DMC", "M2 7 people DMC"]
  expect lines_from_row("2025-11-28,DMC,Mannar,Madhu,,7") == ["M2 7 people DMC"]
  expect lines_from_row("Signed by the director,,,,-").is_empty()
}

test "a bad cell is left out, and the rest of its row is kept" {
  expect lines_from_row("2025-11-28,DMC,Mannar,,many,7")
    == ["M 7 people DMC", `r.csv row 2: "many" isn't a count for #affected+hh`]
}

test "a row with a bad place, date or shape is left out" {
  expect lines_from_row("2025-11-28,DMC,Mannar,Madhoo,5")
    == [`r.csv row 2: unknown division "Madhoo"`]
  expect lines_from_row("2025-11-28,DMC,,Total,5") == ["r.csv row 2: it names no place"]
  expect lines_from_row(",DMC,Mannar,,5") == [`r.csv row 2: "" isn't a date like 2025-11-28`]
  expect lines_from_row("2025-11-28,DMC,Mannar,,1,200,")
    == ["r.csv row 2: it has more cells than there are columns"]
}

test "a date may be up to a day ahead" {
  expect lines_from_row("2025-12-01 12:00,DMC,Mannar,,5") == ["M 5 families DMC"]
  expect lines_from_row("2025-12-01 12:01,DMC,Mannar,,5")
    == ["r.csv row 2: 2025-12-01 12:01 is in the future"]
}

test "a row without a division is the district's, and a grand total is skipped" {
  division = each("", "-", "Sub Total", "එකතුව", "மொத்தம்")
  expect lines_from_row("2025-11-28,DMC,Mannar,{division},5") == ["M 5 families DMC"]
  expect lines_from_row(",,Grand total,{division},5")
    == if division == "Sub Total" { [`r.csv row 2: unknown district "Grand total"`] } else { [] }
}

// The claims take these words from the code, so only this test checks them.
test "the words for a total are skipped only in a row that names no place" {
  word =
    each("Total", "Sub-total", "Grand Total", "District total", "All", "එකතුව", "මුළු එකතුව", "மொத்தம்")
  is_subtotal = word == "Sub-total" or word == "District total"
  expect lines_from_row("2025-11-28,DMC,{word},,5")
    == if is_subtotal { ["r.csv row 2: unknown district \"{word}\""] } else { [] }
  expect lines_from_row("2025-11-28,DMC,{word},Madhu,5")
    == ["r.csv row 2: unknown district \"{word}\""]
  expect lines_from_row("2025-11-28,DMC,Mannar {word},,5")
    == ["r.csv row 2: unknown district \"Mannar {word}\""]
}

test "a district's total isn't lost because it's in the district's column" {
  expect lines_from_row("2025-11-28,DMC,Mannar,Madhu,5\n2025-11-28,DMC,District total,,900")
    == ["M2 5 families DMC", `r.csv row 3: unknown district "District total"`]
}

test "a total for part of the country is used or noted, wherever its label is" {
  label = "{each("Sub", "District", "Division", "Province", "Mannar")}{each(" ", "-")}total"
  place = each("{label},", "{label},Total", ",{label}", "Total,{label}", "Mannar,{label}")
  expect lines_from_row("2025-11-28,DMC,{place},900").size == 1
}

test "a figure for a village or a camp isn't taken for its whole division" {
  tags = "#date,#adm3,{each("#adm4", "#loc+name")},#affected+hh"
  expect lines_from("{tags}\n2025-11-28,Madhu,Palampiddy,5\n2025-11-28,Madhu,Total,9") == [
    "M2 9 families r.csv",
    `r.csv row 2: it counts only "Palampiddy", and not a whole district or division`,
  ]
}

test "a part of an area gets a note and no figure, however it's tagged or named" (code: u16) {
  hashtag = each("#adm4", "#adm5", "#loc", "#gn", "#GND", "#village")
  (attribute, part) = each(("", "Palampiddy"), ("+name+i_ta", "பாலம்பிட்டி"), ("+code", "{code}"))
  (place, whole) = each(("Mannar,", "M"), (",Madhu", "M2"))
  rows = "2025-11-28,{place},{each("", "Total")},900\n2025-11-29,{place},{part},10"
  expect lines_from("#date,#adm2,#adm3,{hashtag}{attribute},#affected+hh\n{rows}") == [
    "{whole} 900 families r.csv",
    "r.csv row 3: it counts only \"{part}\", and not a whole district or division",
  ]
}

test "the file stands in for a source that isn't named" {
  expect lines_from_row("2025-11-28,,Mannar,,5") == ["M 5 families r.csv"]
}

test "agencies aren't taken for one source because another column of sources is blank" {
  rows = "2025-11-28,DMC,,M,900\n2025-11-29,NGO,,M,100"
  expect lines_from("#date,#org,#meta+source,#adm2,#affected+hh\n{rows}")
    == ["M 900 families DMC", "M 100 families NGO"]
}

test "an unknown source isn't the same source in every file" {
  expect lines_from_row("2025-11-28,{each("n/a", "Unknown")},Mannar,,5") == ["M 5 families r.csv"]
}

test "whichever cell a row lacks, its count isn't lost in silence" (count: Size) {
  (tags, place, level) = each(
    ("#adm2,#adm3", "Mannar,Madhu", "division"),
    ("#adm3", "Madhu", "division"),
    ("#adm2", "Mannar", "district"),
  )
  var cells = "DMC,2025-11-28,{place}".split(',').map(cell => copy cell)
  _ = cells.remove(each(0..cells.size))
  number = each("{count}", count.with_commas(), "{count}.0")
  expect lines_from("#org,#date,{tags},#affected+hh\n{cells.join(",")},\"{number}\"")
    == ["r.csv row 2: unknown {level} \"{number}\""]
}

test "a row with no counts is skipped, even if its place's code is a number" {
  list = "#adm2+code,#adm3+code\n41,4103"
  row = each(",41,,", ",41,4103,Palampiddy", "2025-11-28,,Madhoo 2", "7,As of 28 Nov,,9")
  expect lines_from("#date,#adm2,#adm3,#gn,#affected+hh\n{row}", list).is_empty()
}

test "however a row is separated, its count is used or the row gets one note" (count: Size) {
  (tags, cells) = each(
    ("#org,#date,#adm2,#adm3,#affected+hh", "DMC,2025-11-28,Mannar,Madhu,{count}"),
    ("#date,#adm3,#affected+hh", "28 Nov 2025,Madhu,{count}"),
    ("#adm3,#affected+hh,#date", "Madhu,{count},2025-11-28"),
    ("#affected+hh,#date,#adm3", "{count},2025-11-28,Madhu"),
    (",#date,#adm3,#affected+hh", ",2025-11-28,Madhu,{count}"),
  )
  (own, pasted, quote) = (each(",", ";", "\t"), each(",", ";", "\t"), each("", "\""))
  [line] = lines_from("{tags.replace(",", own)}\n{quote}{cells.replace(",", pasted)}{quote}")
    else panic("the row should give one line")
  expect line.starts_with(
    if own == pasted and quote == "" { "M2 {count} " } else { "r.csv row 2: " }
  )
}

test "a cell looks pasted if it has a digit and two of one separator, and its row has no place" {
  cell = each("1,2,3", "a;b;9", "9\t\t")
  place = each(",", "Total,", "Mannar,Madhoo", ",Town")
  expect lines_from_row("\"{cell}\",,{place}") == ["r.csv row 2: its cells may have run together"]
  expect lines_from_row("\"{cell}\",,Mannar,{each("", "Madhu")}").is_empty()
  expect lines_from_row(each("\"a,b,c\",9", "\"1,2;3\t4\"", "1;2,3;4")).is_empty()
}

test "a pasted row that has another note keeps that one alone" {
  expect lines_from_row("1;2;3,,,,,,") == ["r.csv row 2: it has more cells than there are columns"]
  expect lines_from_row("1;2;3,,Mannar,900") == [`r.csv row 2: unknown division "900"`]
  expect lines_from_row("1;2;3,,,,900") == ["r.csv row 2: it names no place"]
}
