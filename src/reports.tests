import ./samples { lines_from }

fn lines_from_row(row: Str) -> List<Text> {
  lines_from("#date,#org,#adm2,#adm3,#affected+hh,#affected+ind\n{row}")
}

test "each filled cell is a figure, and a blank is nothing" {
  expect lines_from_row("2025-11-28,DMC,Mannar,Madhu,0,7")
    == ["M2 0 families DMC", "M2 7 people DMC"]
  expect lines_from_row("2025-11-28,DMC,Mannar,Madhu,,7") == ["M2 7 people DMC"]
  expect lines_from_row("Signed by the director,,,,-").is_empty()
}

test "a row without a division is the district's, and a grand total is skipped" {
  division = each("", "-", "Sub Total", "එකතුව", "மொத்தம்")
  expect lines_from_row("2025-11-28,DMC,Mannar,{division},5") == ["M 5 families DMC"]
  expect lines_from_row(",,Grand total,{division},5")
    == if division == "Sub Total" { [`r.csv row 2: unknown district "Grand total"`] } else { [] }
}

// The claims take these words from the code, so only this test checks them.
test "the words for a total are skipped only in a row that names no place" {
  word =
    each("Total", "Sub-total", "Grand Total", "District total", "All", "එකතුව", "මුළු එකතුව", "மொத்தம்")
  is_subtotal = word == "Sub-total" or word == "District total"
  expect lines_from_row("2025-11-28,DMC,{word},,5")
    == if is_subtotal { ["r.csv row 2: unknown district \"{word}\""] } else { [] }
  expect lines_from_row("2025-11-28,DMC,{word},Madhu,5")
    == ["r.csv row 2: unknown district \"{word}\""]
  expect lines_from_row("2025-11-28,DMC,Mannar {word},,5")
    == ["r.csv row 2: unknown district \"Mannar {word}\""]
}

test "the file stands in for a source that isn't named" {
  expect lines_from_row("2025-11-28,,Mannar,,5") == ["M 5 families r.csv"]
}

test "a bad cell is left out, and the rest of its row is kept" {
  expect lines_from_row("2025-11-28,DMC,Mannar,,many,7")
    == ["M 7 people DMC", `r.csv row 2: "many" isn't a count for #affected+hh`]
}

test "a row with a bad place, date or shape is left out" {
  expect lines_from_row("2025-11-28,DMC,Mannar,Madhoo,5")
    == [`r.csv row 2: unknown division "Madhoo"`]
  expect lines_from_row("2025-11-28,DMC,,Total,5") == ["r.csv row 2: it names no place"]
  expect lines_from_row(",DMC,Mannar,,5") == [`r.csv row 2: "" isn't a date like 2025-11-28`]
  expect lines_from_row("2025-11-28,DMC,Mannar,,1,200,")
    == ["r.csv row 2: it has more cells than there are columns"]
}

test "whichever cell a row lacks, its count isn't lost in silence" (count: Size) {
  (tags, place, level) = each(
    ("#adm2,#adm3", "Mannar,Madhu", "division"),
    ("#adm3", "Madhu", "division"),
    ("#adm2", "Mannar", "district"),
  )
  var cells = "DMC,2025-11-28,{place}".split(',').map(cell => copy cell)
  _ = cells.remove(each(0..cells.size))
  number = each("{count}", count.with_commas(), "{count}.0")
  expect lines_from("#org,#date,{tags},#affected+hh\n{cells.join(",")},\"{number}\"")
    == ["r.csv row 2: unknown {level} \"{number}\""]
}

test "a row with no counts is skipped, even if its place's code is a number" {
  list = "#adm2+code,#adm3+code\n41,4103"
  row = each(",41,,", ",41,4103,Palampiddy", "2025-11-28,,Madhoo 2", "7,As of 28 Nov,,9")
  expect lines_from("#date,#adm2,#adm3,#gn,#affected+hh\n{row}", list).is_empty()
}

test "however a row is separated, its count is used or the row gets one note" (count: Size) {
  (tags, cells) = each(
    ("#org,#date,#adm2,#adm3,#affected+hh", "DMC,2025-11-28,Mannar,Madhu,{count}"),
    ("#date,#adm3,#affected+hh", "28 Nov 2025,Madhu,{count}"),
    ("#adm3,#affected+hh,#date", "Madhu,{count},2025-11-28"),
    ("#affected+hh,#date,#adm3", "{count},2025-11-28,Madhu"),
    (",#date,#adm3,#affected+hh", ",2025-11-28,Madhu,{count}"),
  )
  (own, pasted, quote) = (each(",", ";", "\t"), each(",", ";", "\t"), each("", "\""))
  [line] = lines_from("{tags.replace(",", own)}\n{quote}{cells.replace(",", pasted)}{quote}")
    else panic("the row should give one line")
  expect line.starts_with(
    if own == pasted and quote == "" { "M2 {count} " } else { "r.csv row 2: " }
  )
}

test "a cell looks pasted if it has a digit and two of one separator, and its row has no place" {
  cell = each("1,2,3", "a;b;9", "9\t\t")
  place = each(",", "Total,", "Mannar,Madhoo", ",Town")
  expect lines_from_row("\"{cell}\",,{place}") == ["r.csv row 2: its cells may have run together"]
  expect lines_from_row("\"{cell}\",,Mannar,{each("", "Madhu")}").is_empty()
  expect lines_from_row(each("\"a,b,c\",9", "\"1,2;3\t4\"", "1;2,3;4")).is_empty()
}

test "a pasted row that has another note keeps that one alone" {
  expect lines_from_row("1;2;3,,,,,,") == ["r.csv row 2: it has more cells than there are columns"]
  expect lines_from_row("1;2;3,,Mannar,900") == [`r.csv row 2: unknown division "900"`]
  expect lines_from_row("1;2;3,,,,900") == ["r.csv row 2: it names no place"]
}

test "a date may be up to a day ahead" {
  expect lines_from_row("2025-12-01 12:00,DMC,Mannar,,5") == ["M 5 families DMC"]
  expect lines_from_row("2025-12-01 12:01,DMC,Mannar,,5")
    == ["r.csv row 2: 2025-12-01 12:01 is in the future"]
}

test "a figure for a village or a camp isn't taken for its whole division" {
  tags = "#date,#adm3,{each("#adm4", "#loc+name")},#affected+hh"
  expect lines_from("{tags}\n2025-11-28,Madhu,Palampiddy,5\n2025-11-28,Madhu,Total,9") == [
    "M2 9 families r.csv",
    `r.csv row 2: it counts only "Palampiddy", and not a whole district or division`,
  ]
}

test "a part of an area gets a note and no figure, however it's tagged or named" (code: u16) {
  hashtag = each("#adm4", "#adm5", "#loc", "#gn", "#GND", "#village")
  (attribute, part) = each(("", "Palampiddy"), ("+name+i_ta", "பாலம்பிட்டி"), ("+code", "{code}"))
  (place, whole) = each(("Mannar,", "M"), (",Madhu", "M2"))
  rows = "2025-11-28,{place},{each("", "Total")},900\n2025-11-29,{place},{part},10"
  expect lines_from("#date,#adm2,#adm3,{hashtag}{attribute},#affected+hh\n{rows}") == [
    "{whole} 900 families r.csv",
    "r.csv row 3: it counts only \"{part}\", and not a whole district or division",
  ]
}

test "a file or a column that can't be used is a problem too" {
  expect lines_from("Dear sir") == ["r.csv: it has no row of hashtags with #adm2 or #adm3"]
  expect lines_from("#date,#adm2,#affected\n2025-11-28,M,5")
    == ["r.csv: the column #affected needs +hh for families or +ind for people"]
}

test "numbers under a hashtag that isn't known aren't lost in silence" {
  expect lines_from("#date,#adm2,#affected+hh,#displaced\n2025-11-28,M,5,70") == [
    "M 5 families r.csv",
    "r.csv: the column #displaced needs +hh for families or +ind for people",
  ]
}

test "a number is used or noted, whatever its hashtag" (letters: [u8; 4]) {
  made_up = "x" + letters.map(letter => "{Char('a' + letter % 26)}").join("")
  hashtag = each(made_up[..], "affected", "deaths", "families", "beneficiary", "indicator")
  tag = "#{hashtag}{each("", "+num", "+displaced", "+killed", "+hh", "+housing+unit")}"
  rows = "2025-11-28,M,5,,\n2025-11-28,V,,70,{each("", "people")}"
  lines = lines_from("#date,#adm2,#affected+hh,{tag},#unit\n{rows}")
  expect lines.any(line => line.starts_with("V 70 ") or line.starts_with("r.csv"))
}

// A row for Madhu with nothing but `cell`, and one for Vavuniya that has a count too.
fn expect_only_a_note(tag: Str, cell: Str, reason: Str) {
  rows = "{each("2025-11-28", "")},M,Madhu,,,{cell}\n2025-11-28,V,,5,people,{cell}"
  expect lines_from("#date,#adm2,#adm3,#affected,#unit,{tag}\n{rows}")
    == ["V 5 people r.csv", "r.csv: the column {tag} {reason}"]
}

test "a population gives a note, and nothing for its place" (number: Size) {
  tag = "#population{each("", "+ind", "+hh", "+f", "+total", "+affected+ind", "+hh+pct", "+unit")}"
  expect_only_a_note(tag, each("{number}", "", "lots"), "isn't a flood figure")
}

test "a share or a change gives a note, and nothing for its place" (number: Size) {
  word = each("new", "daily", "today", "change", "pct", "percent", "percentage", "rate", "avg")
  tag = each("#affected+{word}", "#affected+hh+{word}", "#displaced+{word}+ind")
  expect_only_a_note(tag, "{number}", "isn't a running total")
}

table Unused | tag: Str {
  change     | "#affected+hh+new"
  share      | "#affected+ind+pct"
  census     | "#population"
  both_units | "#affected+hh+ind"
  no_unit    | "#inneed"
  unknown    | "#displaced"
}

test "unusable columns have a note each, even if they share a tag" (unused: [Unused; 4]) {
  tags = unused.map(column => copy column.tag)
  lines = lines_from("#date,#adm2,{tags.join(",")}\n2025-11-28,M,1,2,3,4")
  expect lines.map(line => copy line.words().list()[3]).sorted() == tags.sorted()
}

test "a column that only describes its rows needs no note" {
  (tag, cell) = each(("#meta+id", "7"), ("#adm1+code", "4"), ("#geo+lat", "9"), ("#remark", "rain"))
  expect lines_from("#date,#adm2,#affected+hh,{tag}\n2025-11-28,M,5,{cell}")
    == ["M 5 families r.csv"]
}

test "a contact person's phone number isn't a count of people" {
  expect lines_from("#date,#adm2,#affected+hh,#contact+person+phone\n2025-11-28,M,,0771234567")
    == []
}

test "contact details never change what a report gives" (number: Size) {
  tag = "#contact{each("", "+person", "+ind", "+family", "+unit")}{each("", "+phone", "+name")}"
  cell = each("{number}", "Mr Silva", "families")
  count = each("", "5")
  expect lines_from("#date,#adm2,#affected,#unit,{tag}\n2025-11-28,M,{count},people,{cell}")
    == lines_from("#date,#adm2,#affected,#unit\n2025-11-28,M,{count},people")
}

test "a district's total isn't lost because it's in the district's column" {
  expect lines_from_row("2025-11-28,DMC,Mannar,Madhu,5\n2025-11-28,DMC,District total,,900")
    == ["M2 5 families DMC", `r.csv row 3: unknown district "District total"`]
}

test "a total for part of the country is used or noted, wherever its label is" {
  label = "{each("Sub", "District", "Division", "Province", "Mannar")}{each(" ", "-")}total"
  place = each("{label},", "{label},Total", ",{label}", "Total,{label}", "Mannar,{label}")
  expect lines_from_row("2025-11-28,DMC,{place},900").size == 1
}

test "agencies aren't taken for one source because another column of sources is blank" {
  rows = "2025-11-28,DMC,,M,900\n2025-11-29,NGO,,M,100"
  expect lines_from("#date,#org,#meta+source,#adm2,#affected+hh\n{rows}")
    == ["M 900 families DMC", "M 100 families NGO"]
}

test "an unknown source isn't the same source in every file" {
  expect lines_from_row("2025-11-28,{each("n/a", "Unknown")},Mannar,,5") == ["M 5 families r.csv"]
}

test "a figure doesn't go to the place in the table beside it" {
  tags = "#date,#adm3,#affected+hh,,#adm3,#affected+hh"
  expect lines_from("{tags}\n2025-11-28,Madhu,5,,Total,9000")
    == ["r.csv: it has two tables side by side, so put one under the other"]
}

test "of tables side by side, neither gives the other's place a figure" {
  (tag, place) = each(("#adm2", "Mannar"), ("#adm3", "Madhu"), ("#adm3+code", "M2"))
  count_tag = each("#affected+hh", "#affected+ind")
  other = each("Madhoo", "Total", "", "Vavuniya")
  (tags, row) = each(
    ("{tag},#affected+hh,,{tag},{count_tag}", "{place},5,,{other},9000"),
    ("{tag},{count_tag},{tag},#affected+hh", "{other},9000,{place},5"),
    ("#affected+hh,{tag},{count_tag},{tag}", "5,{place},9000,{other}"),
  )
  lines = lines_from("#date,{tags}\n2025-11-28,{row}")
  expect not lines.is_empty() and not lines.any(line => line.contains(" 9000 "))
}

test "a figure doesn't go to the place in a census beside it" {
  expect lines_from("#date,#adm3,#population+ind,#adm3,#affected+hh\n2025-11-28,Madhu,7700,Total,9")
    == ["r.csv: it has two tables side by side, so put one under the other"]
}

test "one table may name its place in several columns" {
  (tags, row) = each(
    ("#adm3,#adm3,#affected+hh,#affected+ind", "Madhu,மடு,5,"),
    ("#adm3,#affected+hh,#affected+ind,#adm3", "Madhu,5,,மடு"),
    ("#adm3,#affected+hh,#adm3+code,#affected+ind", "Madhu,5,M2,"),
  )
  expect lines_from("#date,{tags}\n2025-11-28,{row}") == ["M2 5 families r.csv"]
}
