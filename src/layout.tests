import ./figures { Unit }
import ./samples { lines_from }

fn layout_of(tags: Str) -> Layout { read(sheet.read("#adm2,{tags}")) }

fn counted_by(tags: Str) -> List<(Text, Unit?)> {
  layout_of("#date,{tags}").counts.map(count => (count.topic, count.unit))
}

test "different tags for the same thing give the same measure" {
  expect counted_by(each("#affected+hh", "#affected+families+total")) == [("affected", :families)]
  expect counted_by(each("#affected+f+displaced", "#affected+ind+displaced+f"))
    == [("affected+displaced+f", :people)]
}

test "households headed by women are still families" {
  expect counted_by("#affected+f+hh") == [("affected+f", :families)]
}

test "a column of units lets each row give its own" {
  expect counted_by("#affected,#affected+killed,{each("#unit", "#meta+unit", "#affected+unit")}")
    == [("affected", none), ("affected+killed", :people)]
}

test "a misspelled hashtag isn't dropped" {
  expect counted_by("#afected+hh") == [("afected", :families)]
}

test "a column that can't safely be added up is left out" {
  layout = layout_of("#date,#affected,#affected+hh+ind,#affected+new+ind")
  expect layout.counts.is_empty()
  expect layout.left_out == [
    "the column #affected needs +hh for families or +ind for people",
    "the column #affected+hh+ind says both families and people",
    "the column #affected+new+ind isn't a running total",
  ]
}

fn sources_in(tags: Str) -> List<Text> {
  layout_of("#affected+hh,#date,{tags}").sources.map(column => column.tag())
}

test "the date and the source are picked from among similar columns" {
  expect layout_of("#affected+hh,#date+start,#date").date.tag() == "#date"
  expect layout_of("#affected+hh,#date+end,#date+reported").date.tag() == "#date+reported"
  expect sources_in("#org+type,#org+name") == ["#org+name"]
  expect sources_in("#org,#meta+source") == ["#meta+source", "#org"]
}

fn refusal(tags: Str) -> Text {
  _ = layout_of(tags) catch e { return e.reason }
  "accepted"
}

test "a report needs counts, and one date for them" {
  expect refusal("#date") == "it has no column of counts, such as #affected+hh"
  expect refusal("#affected+hh,#date+start")
    == "it has no #date column to say how new its figures are"
  expect refusal("#affected+hh,#date,#date+end")
    == "it has several #date columns, so tag one as #date+reported"
}

test "a file or a column that can't be used gets a note" {
  expect lines_from("Dear sir") == ["r.csv: it has no row of hashtags with #adm2 or #adm3"]
  expect lines_from("#date,#adm2,#affected\n2025-11-28,M,5")
    == ["r.csv: the column #affected needs +hh for families or +ind for people"]
}

test "numbers under a hashtag that isn't known aren't lost in silence" {
  expect lines_from("#date,#adm2,#affected+hh,#displaced\n2025-11-28,M,5,70") == [
    "M 5 families r.csv",
    "r.csv: the column #displaced needs +hh for families or +ind for people",
  ]
}

test "a number is used or noted, whatever its hashtag" (letters: [u8; 4]) {
  made_up = "x" + letters.map(letter => "{Char('a' + letter % 26)}").join("")
  hashtag = each(made_up[..], "affected", "deaths", "families", "beneficiary", "indicator")
  tag = "#{hashtag}{each("", "+num", "+displaced", "+killed", "+hh", "+housing+unit")}"
  rows = "2025-11-28,M,5,,\n2025-11-28,V,,70,{each("", "people")}"
  lines = lines_from("#date,#adm2,#affected+hh,{tag},#unit\n{rows}")
  expect lines.any(line => line.starts_with("V 70 ") or line.starts_with("r.csv"))
}

// A row for Madhu with nothing but `cell`, and one for Vavuniya that has a count too.
fn expect_only_a_note(tag: Str, cell: Str, reason: Str) {
  rows = "{each("2025-11-28", "")},M,Madhu,,,{cell}\n2025-11-28,V,,5,people,{cell}"
  expect lines_from("#date,#adm2,#adm3,#affected,#unit,{tag}\n{rows}")
    == ["V 5 people r.csv", "r.csv: the column {tag} {reason}"]
}

test "a population gives a note, and nothing for its place" (number: Size) {
  tag = "#population{each("", "+ind", "+hh", "+f", "+total", "+affected+ind", "+hh+pct", "+unit")}"
  expect_only_a_note(tag, each("{number}", "", "lots"), "isn't a flood figure")
}

test "a share or a change gives a note, and nothing for its place" (number: Size) {
  word = each("new", "daily", "today", "change", "pct", "percent", "percentage", "rate", "avg")
  tag = each("#affected+{word}", "#affected+hh+{word}", "#displaced+{word}+ind")
  expect_only_a_note(tag, "{number}", "isn't a running total")
}

table Unused | tag: Str {
  change     | "#affected+hh+new"
  share      | "#affected+ind+pct"
  census     | "#population"
  both_units | "#affected+hh+ind"
  no_unit    | "#inneed"
  unknown    | "#displaced"
}

test "unusable columns have a note each, even if they share a tag" (unused: [Unused; 4]) {
  tags = unused.map(column => copy column.tag)
  lines = lines_from("#date,#adm2,{tags.join(",")}\n2025-11-28,M,1,2,3,4")
  expect lines.map(line => copy line.words().list()[3]).sorted() == tags.sorted()
}

test "a column that only describes its rows needs no note" {
  (tag, cell) = each(("#meta+id", "7"), ("#adm1+code", "4"), ("#geo+lat", "9"), ("#remark", "rain"))
  expect lines_from("#date,#adm2,#affected+hh,{tag}\n2025-11-28,M,5,{cell}")
    == ["M 5 families r.csv"]
}

test "a contact person's phone number isn't a count of people" {
  expect lines_from("#date,#adm2,#affected+hh,#contact+person+phone\n2025-11-28,M,,0771234567")
    == []
}

test "contact details never change what a report gives" (number: Size) {
  tag = "#contact{each("", "+person", "+ind", "+family", "+unit")}{each("", "+phone", "+name")}"
  cell = each("{number}", "Mr Silva", "families")
  count = each("", "5")
  expect lines_from("#date,#adm2,#affected,#unit,{tag}\n2025-11-28,M,{count},people,{cell}")
    == lines_from("#date,#adm2,#affected,#unit\n2025-11-28,M,{count},people")
}

test "a figure doesn't go to the place in the table beside it" {
  tags = "#date,#adm3,#affected+hh,,#adm3,#affected+hh"
  expect lines_from("{tags}\n2025-11-28,Madhu,5,,Total,9000")
    == ["r.csv: it has two tables side by side, so put one under the other"]
}

test "of tables side by side, neither gives the other's place a figure" {
  (tag, place) = each(("#adm2", "Mannar"), ("#adm3", "Madhu"), ("#adm3+code", "M2"))
  count_tag = each("#affected+hh", "#affected+ind")
  other = each("Madhoo", "Total", "", "Vavuniya")
  (tags, row) = each(
    ("{tag},#affected+hh,,{tag},{count_tag}", "{place},5,,{other},9000"),
    ("{tag},{count_tag},{tag},#affected+hh", "{other},9000,{place},5"),
    ("#affected+hh,{tag},{count_tag},{tag}", "5,{place},9000,{other}"),
  )
  lines = lines_from("#date,{tags}\n2025-11-28,{row}")
  expect not lines.is_empty() and not lines.any(line => line.contains(" 9000 "))
}

test "a figure doesn't go to the place in a census beside it" {
  expect lines_from("#date,#adm3,#population+ind,#adm3,#affected+hh\n2025-11-28,Madhu,7700,Total,9")
    == ["r.csv: it has two tables side by side, so put one under the other"]
}

test "one table may name its place in several columns" {
  (tags, row) = each(
    ("#adm3,#adm3,#affected+hh,#affected+ind", "Madhu,மடு,5,"),
    ("#adm3,#affected+hh,#affected+ind,#adm3", "Madhu,5,,மடு"),
    ("#adm3,#affected+hh,#adm3+code,#affected+ind", "Madhu,5,M2,"),
  )
  expect lines_from("#date,{tags}\n2025-11-28,{row}") == ["M2 5 families r.csv"]
}
