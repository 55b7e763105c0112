import ./samples { ambiguous_places, findings_in, moment, places_in }
import ./sheet

// Combines `report`, and returns the cells under these tags for each row of the table.
fn shown(tags: [Str], language: Language = :en) -> List<Text> {
  known = places_in(ambiguous_places)
  findings = findings_in([("r.csv", report)], known)
  output = sheet.read(to_csv(findings, known, language).text)
  columns = tags.map(tag => {
    copy output.columns.first_where(column => column.tag() == tag) else panic("no {tag}")
  })

  expect output.rows.all(row => row.cells.size == output.columns.size)
  output.rows.map(row => columns.map(column => row.cell(column)).join("|"))
}

const report = """
  #date,#org,#adm2,#adm3,#affected+hh,#affected+displaced+ind
  2025-11-28,DMC,Mannar,,100,
  2025-11-28,DMC,Mannar,Town,0,
  2025-11-28,DMC,Mannar,Madhu,30,8
  2025-11-29,=NGO(),Mannar,Madhu,40,
  2025-11-28,DMC,Vavuniya,Town,lots,
  2025-11-28,DMC,Jaffna,,5,
  """

test "every place has a row, and districts and divisions have separate columns" {
  tags = ["#adm2+code", "#adm3+code", "#status", "#affected+hh+district", "#affected+hh+division"]
  expect shown(tags) == [
    "M||reported|100|",
    "M|M1|reported||0",
    "M|M2|conflict||40",
    "M|M3|not reported||",
    "V||not reported||",
    "V|V1|left out||",
    "||left out||",
  ]
}

test "each measure has its own columns" {
  tags = ["#affected+displaced+ind+district", "#status+affected+displaced+ind"]
  expect shown(tags)[0] == "8|partial sum: 1 of 3 divisions"
  expect shown(["#affected+ind+district", "#status+affected+ind"])[0] == "|not reported"
}

test "sources and conflicts are shown, and can't run as formulas" {
  tags = ["#meta+source+affected+hh", "#date+affected+hh", "#meta+conflicts+affected+hh"]
  expect shown(tags)[2]
    == "'=NGO() (r.csv row 5)|2025-11-29|30 on 2025-11-28 from DMC (r.csv row 4)"
}

test "what was left out is beside its place, or else at the end" {
  expect shown(["#adm3+code", "#meta+left_out"])[5..] == [
    `V1|r.csv row 6: "lots" isn't a count for #affected+hh`,
    `|r.csv row 7: unknown district "Jaffna"`,
  ]
}

test "names are in the language asked for" {
  expect shown(["#adm2+name+i_ta", "#adm3+name+i_ta"], :ta)[2] == "மன்னார்|மடு"
}

// Each column's heading and tag, in a table of no reports.
fn columns_with(period: Period) -> List<Text> {
  rows = csv.rows(to_csv(Findings {}, places_in(ambiguous_places), :en, period).text, ',')
  List.filled_by(rows[0].size, at => "{rows[0][at]} {rows[1][at]}")
}

test "the counts come before their details, and only a period's start adds last known figures" {
  columns = columns_with(Period { from: moment("2017-05-01") })
  expect columns == [
    "District #adm2+name+i_en",
    "District code #adm2+code",
    "Division #adm3+name+i_en",
    "Division code #adm3+code",
    "Status #status",
    "District's affected families #affected+hh+district",
    "Division's affected families #affected+hh+division",
    "District's affected people #affected+ind+district",
    "Division's affected people #affected+ind+division",
    "Basis for affected families #status+affected+hh",
    "Source for affected families #meta+source+affected+hh",
    "Date for affected families #date+affected+hh",
    "Conflicts for affected families #meta+conflicts+affected+hh",
    "Last known affected families #meta+last_known+affected+hh",
    "Basis for affected people #status+affected+ind",
    "Source for affected people #meta+source+affected+ind",
    "Date for affected people #date+affected+ind",
    "Conflicts for affected people #meta+conflicts+affected+ind",
    "Last known affected people #meta+last_known+affected+ind",
    "Left out #meta+left_out",
  ]
  expect columns_with(Period {}) == columns.filter(column => not column.starts_with("Last known"))
}
