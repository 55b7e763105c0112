test "the hashtag row is found under titles and headings, however it's spaced or cased" {
  sheet =
    read("\u{feff}Floods; 2025\n\n#,District,Families\n, #ADM2 +Name,#affected+hh\n1,Mannar\n")
  expect sheet.columns.map(column => column.tag()) == ["#adm2+name", "#affected+hh"]
  expect sheet.rows.map(row => row.number) == [5]
  expect sheet.rows[0].cell(sheet.columns[0]) == "Mannar"
  expect sheet.rows[0].cell(sheet.columns[1]) == ""
}

test "cells are separated by commas, semicolons or tabs" {
  by = each(",", ";", "\t")
  end = each("\n", "\r\n", "\r")
  sheet = read("#adm2{by}#affected+hh{end}Mannar{by}\"1,200\"{end}")
  expect sheet.rows == [Row { number: 2, cells: ["Mannar", "1,200"] }]
}

test "empty rows and repeats of the hashtag row are skipped" {
  expect read("#adm2,#org\n, \n#adm2,#org\nMannar,DMC").rows.map(row => row.number) == [4]
}

test "a row is too wide if it has more cells than both the headings and the hashtags" {
  sheet = read("District,Families,Remarks\n#adm2,#affected+hh\nMannar,1,ok\nMannar,1,200,\n")
  expect sheet.rows.map(row => sheet.is_too_wide(row)) == [false, true]
}

test "a remark that looks like a hashtag doesn't start a second table" {
  rows = "#flood\nMannar,5,#flood,#urgent"
  expect read("#adm2,#affected+hh,#meta,#meta\n{rows}").rows.map(row => row.number) == [2, 3]
}

test "several hashtags in one cell start a table above the hashtags, but not below them" {
  remark = each(`"#flood, #urgent"`, "#flood;#urgent")
  expect read("#adm2,#affected+hh\n{remark}\nMannar,5").rows.map(row => row.number) == [2, 3]
  expect refusal("{remark}\n#adm2,#affected+hh\nMannar,5") == second_table(2)
}

fn refusal(bytes: [u8]) -> Text {
  _ = read(bytes) catch e { return e.reason }
  "accepted"
}

test "a file that can't be understood is refused, with the reason" {
  expect refusal(each("", "District\nMannar")) == "it has no row of hashtags with #adm2 or #adm3"
  expect refusal([0xff, 0xfe]) == "it isn't UTF-8, so save it as CSV UTF-8"
  expect refusal("#adm2,affected+hh") == `"affected+hh" in row 1 isn't a hashtag`
  expect refusal("#adm2,#org\n#org,#adm2") == "row 2 starts a second table with other hashtags"
  expect refusal("#adm2\n\"Mannar") == "a quote isn't closed, on line 2"
}

test "a second table isn't read under the first one's hashtags, even if it has no #adm2 or #adm3" {
  expect refusal("#adm2,#affected+hh\nVavuniya,5\n#loc,#affected+ind\nMannar,900")
    == "row 3 starts a second table with other hashtags"
}

test "a title that has #admin in it doesn't choose the separator" {
  expect read("Send to #admin, please\n#adm2;#affected+hh\nMannar;5").rows
    == [Row { number: 3, cells: ["Mannar", "5"] }]
}

test "a second table with another separator isn't lost in silence" {
  expect refusal("#adm2,#affected+hh\nMannar,5\n#adm2;#affected+hh\nMannar;500") != "accepted"
}

fn table_with(separator: Str, quote: Str) -> Text {
  lines = [["#org", "#adm2", "#affected+hh"], ["DMC", "Mannar", "5"]]
  lines.map(cells => cells.map(cell => "{quote}{cell}{quote}").join(separator) + "\n").join("")
}

fn second_table(row: Int) -> Text { "row {row} starts a second table with other hashtags" }

// A spreadsheet may have padded a row that has another separator than the file's `own`.
fn looks_like_table(title: Str, own: Str) -> Bool {
  [",", ";", "\t"].any(by => {
    line = if by == own { title } else { title.trim_chars(ascii_set(",;\t ")) }
    cells = line.split_text(by).map(cell => cell.trim()).filter(cell => cell != "")
    tags = cells.count(cell => {
      cell.strip_prefix("#") is some(word) and word.bytes.all(byte => byte.is_letter())
    })

    tags >= 2 and 2 * tags > cells.size
  })
}

test "a title never changes how a table is read, unless it's mostly hashtags" (words: List<u8>) {
  pieces = ["#admin", "see #adm2 ", "#adm", "floods", ",", ";", "\t", " "]
  title = "Title " + words.map(word => copy pieces[Int(word) % pieces.size]).join("")
  own = each(",", ";", "\t")
  body = table_with(own, each("", "\""))
  if looks_like_table(title, own) {
    expect refusal("{title}\n{body}") == second_table(2)
  } else {
    expect read("{title}\n{body}").rows == read("Title\n{body}").rows
  }
}

test "an earlier table is never taken for titles, however it's tagged and separated" {
  tags = each(
    "#loc|#affected+hh",
    "#org|#date|#district|#affected",
    "Place, or camp|#gn| #Reached +HH||",
  )
  (by, own) = (each(",", ";", "\t"), each(",", ";", "\t"))
  row = tags.replace(by, "").replace("|", by)
  written = each("{row}", "\"{row}\"", "{row}{own}{own}")
  expect refusal("Title\n{written}\nMadhu{by}900\n{table_with(own, "")}") == second_table(4)
}

test "a title with one hashtag, or with no more hashtags than other cells, is ignored" {
  title =
    each("#FloodSL,,", "#FloodSL #Mannar", "#a;#b;Floods;2025", `Floods,"#a,#b,#c"`, "#,#1,#2")
  expect refusal("{title}\n{table_with(",", "")}") == "accepted"
}

test "of two tables in one file, both are read or the file is refused" {
  first = table_with(each(",", ";", "\t"), each("", "\""))
  both = first + table_with(each(",", ";", "\t"), each("", "\""))
  if refusal(both) == "accepted" {
    expect read(both).rows.map(row => row.cells) == List.filled(2, read(first).rows[0].cells)
  }
}
