// Whole tables for a district whose own figure is newer than some of its divisions' figures.
import ./combined
import ./samples { findings_in, places_in, plain_places }

// The table's rows, below its tags, for reports that are given by their names and their rows.
fn rows_from(files: [(Str, Str)], count_tags: Str = "#affected+hh") -> List<Text> {
  known = places_in(plain_places)
  reports = files.map(((name, rows)) => (name, "#org,#date,#adm2,#adm3,{count_tags}\n{rows}"))
  findings = findings_in(reports.map(((name, text)) => (name, text.bytes)), known)
  text = combined.to_csv(findings, known, :en).text
  text.lines()[2..].map(line => line.replace("\"", ""))
}

const receding = """
  DMC,2025-11-28,Mannar,Madhu,5000
  DMC,2025-11-28,Mannar,Musali,400
  DMC,2025-11-30,Mannar,Total,100
  """

test "a division's old figure stays out of the sum, and in its own row" {
  team = "Relief Team,2025-12-01,Mannar,Musali,101"
  expect rows_from([("dmc.csv", receding), ("team.csv", team)]) == [
    "Mannar,MAN,,,conflict,101,,,,partial sum: 1 of 3 divisions,Relief Team,2025-12-01,"
      + "100 on 2025-11-30 from DMC (dmc.csv row 4); its divisions add up to 5101,not reported,,,,",
    "Mannar,MAN,Madhu,MAN3,reported,,5000,,,reported,DMC (dmc.csv row 2),2025-11-28,"
      + ",not reported,,,,",
    "Mannar,MAN,Nanattan,MAN4,not reported,,,,,not reported,,,,not reported,,,,",
    "Mannar,MAN,Musali,MAN5,conflict,,101,,,reported,Relief Team (team.csv row 2),2025-12-01,"
      + "400 on 2025-11-28 from DMC (dmc.csv row 3),not reported,,,,",
  ]
}

test "the district's figure stands if the newer divisions only equal it" {
  team = "Relief Team,2025-12-01,Mannar,Musali,100"
  expect rows_from([("dmc.csv", receding), ("team.csv", team)])[0]
    == "Mannar,MAN,,,conflict,100,,,,reported,DMC (dmc.csv row 4),2025-11-30,"
      + "its divisions add up to 5100,not reported,,,,"
}

test "a figure from the same minute is in the sum, and another source's from a minute before isn't" {
  report = """
    Red Cross,2025-11-30 08:59,Mannar,Madhu,700
    DMC,2025-11-30 09:00,Mannar,Nanattan,60
    DMC,2025-11-30 09:00,Mannar,Total,100
    Relief Team,2025-11-30 17:00,Mannar,Musali,50
    """
  expect rows_from([("r.csv", report)])[0]
    == "Mannar,MAN,,,conflict,110,,,,partial sum: 2 of 3 divisions,DMC; Relief Team,"
      + "2025-11-30T09:00/2025-11-30T17:00,100 on 2025-11-30T09:00 from DMC (r.csv row 4); "
      + "its divisions add up to 810,not reported,,,,"
}

test "only the divisions in the sum decide whether the district's figure is a conflict" {
  report = """
    Red Cross,2025-11-28,Mannar,Madhu,0
    DMC,2025-11-29,Mannar,,100
    DMC,2025-11-30,Mannar,Musali,150
    """
  expect rows_from([("r.csv", report)])[0]
    == "Mannar,MAN,,,reported,150,,,,partial sum: 1 of 3 divisions,DMC,2025-11-30,,not reported,,,,"
}

test "a district's figure for people doesn't overtake its divisions' figures for families" {
  report = """
    DMC,2025-11-28,Mannar,Madhu,500,2000
    DMC,2025-11-29,Mannar,Total,,300
    DMC,2025-11-30,Mannar,Musali,90,360
    """
  expect rows_from([("r.csv", report)], "#affected+hh,#affected+ind")[0]
    == "Mannar,MAN,,,conflict,590,,360,,partial sum: 2 of 3 divisions,DMC,2025-11-28/2025-11-30,,"
      + "partial sum: 1 of 3 divisions,DMC,2025-11-30,its divisions add up to 2360,"
}

test "a division has to be as new as the district's chosen figure, not just an earlier one" {
  report = """
    DMC,2025-11-27,Mannar,,900
    DMC,2025-11-28,Mannar,Madhu,800
    Red Cross,2025-11-29,Mannar,,200
    Relief Team,2025-11-30,Mannar,Nanattan,120
    Relief Team,2025-12-01,Mannar,Musali,130
    """
  expect rows_from([("r.csv", report)])[0]
    == "Mannar,MAN,,,conflict,250,,,,partial sum: 2 of 3 divisions,Relief Team,"
      + "2025-11-30/2025-12-01,200 on 2025-11-29 from Red Cross (r.csv row 4); "
      + "900 on 2025-11-27 from DMC (r.csv row 2); its divisions add up to 1050,not reported,,,,"
}

test "a source that agreed with a replaced district figure is still a conflict" {
  report = """
    Red Cross,2025-11-28,Mannar,,100
    DMC,2025-11-29,Mannar,,100
    DMC,2025-11-30,Mannar,Musali,150
    """
  expect rows_from([("r.csv", report + each("", "\nRed Cross,2025-11-28,Mannar,Madhu,0"))])[0]
    == "Mannar,MAN,,,conflict,150,,,,partial sum: 1 of 3 divisions,DMC,2025-11-30,"
      + "100 on 2025-11-28 from Red Cross (r.csv row 2),not reported,,,,"
}

test "one division's figure for another cause keeps the district's as a conflict" {
  cause = each("Landslide", "flood", "")
  report = """
    DMC,2025-11-28,Mannar,,100,Flood
    DMC,2025-11-29,Mannar,Madhu,150,Flood
    DMC,2025-11-29,Mannar,Musali,10,{cause}
    """
  row = rows_from([("r.csv", report)], "#affected+hh,#cause")[0]
  expect row.contains(",160,,,,partial sum: 2 of 3 divisions,")
  expect row.contains("100 on 2025-11-28 from DMC (r.csv row 2)") == (cause == "Landslide")
}
