// Which rows and files are left out, and which places the others go to.
import server/scenarios
import ./outcome { outcome_of }

test "rows of the list with the same code make one place, whatever its case" with scenarios {
  list = """
    #adm2+code,#adm2+name+i_en,#adm3+code,#adm3+name+i_en
    MAN,Mannar,MAN3,Madhu
    MAN,Mannar,MAN4,Nanattan
    man,Mannar,MAN5,Musali
    MAN,Mannar,man3,Madu
    """
  report = """
    #org,#date,#adm2,#adm3,#affected+hh
    DMC,2025-11-28,Mannar,Madhu,100
    DMC,2025-11-29,Mannar,Madu,120
    DMC,2025-11-29,Mannar,Musali,60
    """
  outcome = outcome_of([report], list: list)
  expect outcome.whole_table() == """
    Mannar MAN: reported
      affected+hh: 180 (partial sum: 2 of 3 divisions) from DMC on 2025-11-29
    Mannar MAN, Madhu MAN3: reported
      affected+hh: 120 (reported) from DMC (r.csv row 3) on 2025-11-29
    Mannar MAN, Nanattan MAN4: not reported
    Mannar MAN, Musali MAN5: reported
      affected+hh: 60 (reported) from DMC (r.csv row 4) on 2025-11-29
    """
  expect outcome.exit_code == 0
}

test "a row that's dated 24:00 or 23:59:60 is left out" with scenarios {
  report = """
    #org,#date,#adm3,#affected+hh
    DMC,2025-11-28 24:00,Madhu,900
    DMC,2025-11-28 23:59:60,Nanattan,75
    DMC,2025-11-28 23:59,Musali,40
    """
  outcome = outcome_of([report])
  expect outcome.whole_table() == """
    Mannar MAN: reported
      affected+hh: 40 (partial sum: 1 of 3 divisions) from DMC on 2025-11-28T23:59
    Mannar MAN, Madhu MAN3: left out
      note: r.csv row 2: "2025-11-28 24:00" isn't a date like 2025-11-28
    Mannar MAN, Nanattan MAN4: left out
      note: r.csv row 3: "2025-11-28 23:59:60" isn't a date like 2025-11-28
    Mannar MAN, Musali MAN5: reported
      affected+hh: 40 (reported) from DMC (r.csv row 4) on 2025-11-28T23:59
    """
  expect outcome.exit_code == 1
}

test "a row whose count slid under #adm3 gets a note, and a footnote doesn't" with scenarios {
  report = """
    #org,#date,#adm2,#adm3,#affected+hh
    DMC,2025-11-28,Mannar,900
    DMC,2025-11-28,Mannar,Madhu,
    DMC,2025-11-28,Mannar,Musali,60
    ,,Figures are provisional
    """
  outcome = outcome_of([report])
  expect outcome.whole_table() == """
    Mannar MAN: reported
      affected+hh: 60 (partial sum: 1 of 3 divisions) from DMC on 2025-11-28
    Mannar MAN, Madhu MAN3: not reported
    Mannar MAN, Nanattan MAN4: not reported
    Mannar MAN, Musali MAN5: reported
      affected+hh: 60 (reported) from DMC (r.csv row 4) on 2025-11-28
    No place: left out
      note: r.csv row 2: unknown division "900"
    """
  expect outcome.exit_code == 1
}

test "pasted rows get a note, and their file's other rows are used" with scenarios {
  report = """
    #org,#date,#adm2,#adm3,#affected+hh
    DMC,2025-11-28,Mannar,Madhu,0
    DMC;2025-11-29;Mannar;Madhu;900
    DMC\t2025-11-29\tMannar\tMusali\t40
    "DMC,2025-11-29,Mannar,Nanattan,75"
    """
  second_report = """
    #org;#date;#adm2;#adm3;#affected+hh
    Relief Team,2025-11-29,Mannar,Musali,55
    """
  outcome = outcome_of([report, second_report])
  expect outcome.whole_table() == """
    Mannar MAN: reported
      affected+hh: 0 (partial sum: 1 of 3 divisions) from DMC on 2025-11-28
    Mannar MAN, Madhu MAN3: reported
      affected+hh: 0 (reported) from DMC (r.csv row 2) on 2025-11-28
    Mannar MAN, Nanattan MAN4: not reported
    Mannar MAN, Musali MAN5: not reported
    No place: left out
      note: r.csv row 3: its cells may have run together
    No place: left out
      note: r.csv row 4: its cells may have run together
    No place: left out
      note: r.csv row 5: its cells may have run together
    No place: left out
      note: s.csv row 2: its cells may have run together
    """
  expect outcome.exit_code == 1
}

test "titles, remarks and a footnote aren't taken for pasted rows or tables" with scenarios {
  report = """
    #FloodSL
    "Situation report 4, Mannar, 28 Nov 2025"
    #org,#date,#adm3,#affected+hh,#description
    DMC,2025-11-28,Madhu,900,
    DMC,2025-11-28,Musali,,"Roads A14, A32, B403 closed"
    "Prepared at Mannar, 28 Nov 2025"
    """
  outcome = outcome_of([report])
  expect outcome.whole_table() == """
    Mannar MAN: reported
      affected+hh: 900 (partial sum: 1 of 3 divisions) from DMC on 2025-11-28
    Mannar MAN, Madhu MAN3: reported
      affected+hh: 900 (reported) from DMC (r.csv row 4) on 2025-11-28
    Mannar MAN, Nanattan MAN4: not reported
    Mannar MAN, Musali MAN5: not reported
    """
  expect outcome.exit_code == 0
}

test "a file is left out whole if its first table has no #adm2 or #adm3" with scenarios {
  report = """
    #org,#date,#loc,#affected+hh
    DMC,2025-11-28,Madhu,900
    #org,#date,#adm3,#affected+hh
    DMC,2025-11-28,Musali,40
    """
  second_report = """
    #org,#date,#adm3,#affected+hh
    DMC,2025-11-28,Nanattan,75
    """
  outcome = outcome_of([report, second_report])
  expect outcome.whole_table() == """
    Mannar MAN: reported
      affected+hh: 75 (partial sum: 1 of 3 divisions) from DMC on 2025-11-28
    Mannar MAN, Madhu MAN3: not reported
    Mannar MAN, Nanattan MAN4: reported
      affected+hh: 75 (reported) from DMC (s.csv row 2) on 2025-11-28
    Mannar MAN, Musali MAN5: not reported
    No place: left out
      note: r.csv: row 3 starts a second table with other hashtags
    """
  expect outcome.exit_code == 1
}

test "a mark for one kind of cell may be an unknown word in another" with scenarios {
  report = """
    #org,#date,#adm2,#adm3,#loc,#affected+hh
    ?,2025-11-28,Mannar,-,-,500
    DMC,2025-11-28,Mannar,n/a,,40
    DMC,2025-11-28,Mannar,Madhu,,?
    DMC,2025-11-28,Mannar,Nanattan,,–
    DMC,2025-11-28,Mannar,Musali,n/a,7
    """
  outcome = outcome_of([report])
  expect outcome.whole_table() == """
    Mannar MAN: reported
      affected+hh: 500 (reported) from r.csv (r.csv row 2) on 2025-11-28
    Mannar MAN, Madhu MAN3: left out
      note: r.csv row 4: "?" isn't a count for #affected+hh
    Mannar MAN, Nanattan MAN4: not reported
    Mannar MAN, Musali MAN5: left out
      note: r.csv row 6: it counts only "n/a", and not a whole district or division
    No place: left out
      note: r.csv row 3: unknown division "n/a"
    """
  expect outcome.exit_code == 1
}

test "a name in any language finds its place, unless two places share it" with scenarios {
  list = """
    #adm2+code,#adm2+name+i_en,#adm2+name+i_ta,#adm3+code,#adm3+name+i_en,#adm3+name+i_ta
    MAN,Mannar,மன்னார்,MAN1,Town,
    MAN,Mannar,மன்னார்,MAN3,Madhu,மடு
    VAV,Vavuniya,வவுனியா,VAV1,Town,
    """
  report = """
    #org,#date,#adm2,#adm3,#affected+hh
    =Team,2025-11-28T12:30:00Z,,மடு,150
    DMC,28 Nov 2025,,Town,20
    DMC,28 Nov 2025,வவுனியா,TOWN,30
    """
  outcome = outcome_of([report], "--language ta", list: list)
  expect outcome.whole_table() == """
    மன்னார் MAN: reported
      affected+hh: 150 (partial sum: 1 of 2 divisions) from '=Team on 2025-11-28T18:00
    மன்னார் MAN, Town MAN1: not reported
    மன்னார் MAN, மடு MAN3: reported
      affected+hh: 150 (reported) from '=Team (r.csv row 2) on 2025-11-28T18:00
    வவுனியா VAV: reported
      affected+hh: 30 (sum: 1 of 1 divisions) from DMC on 2025-11-28
    வவுனியா VAV, Town VAV1: reported
      affected+hh: 30 (reported) from DMC (r.csv row 4) on 2025-11-28
    No place: left out
      note: r.csv row 3: "Town" could be MAN1 or VAV1
    """
  expect outcome.exit_code == 1
}

test "a remark with commas gets a note only in a row with no counts and no place" with scenarios {
  list = """
    #adm2+code,#adm2+name+i_en,#adm3+code,#adm3+name+i_en
    41,Mannar,4103,Madhu
    41,Mannar,4105,Musali
    """
  report = """
    #org,#date,#adm2,#adm3,#affected+ind,#description
    DMC,2025-11-28,41,4103,,"Roads A14, A32, B403 closed"
    DMC,2025-11-28,41,900,,"Roads A14, A32, B403 closed"
    DMC,2025-11-28,41,4105,"1,20,000",
    DMC,2025-11-28,Total,,,"Roads A14, A32, B403 closed"
    DMC,2025-11-28,Grand total,,120000,"Roads A14, A32, B403 closed"
    """
  outcome = outcome_of([report], list: list)
  expect outcome.whole_table() == """
    Mannar 41: reported
      affected+ind: 120000 (partial sum: 1 of 2 divisions) from DMC on 2025-11-28
    Mannar 41, Madhu 4103: not reported
    Mannar 41, Musali 4105: reported
      affected+ind: 120000 (reported) from DMC (r.csv row 4) on 2025-11-28
    No place: left out
      note: r.csv row 3: unknown division "900"
    No place: left out
      note: r.csv row 5: its cells may have run together
    """
  expect outcome.exit_code == 1
}

test "a table with another separator or in quotes is never lost in silence" with scenarios {
  report = """
    #org,#date,#adm3,#affected+hh
    DMC,2025-11-28,Madhu,900
    #org,#date,#adm3,#affected+hh
    DMC,2025-11-28,Musali,40
    #org;#date;#loc;#affected+hh
    DMC;2025-11-28;Nanattan;75
    """
  second_report = """
    "#FloodSL, #Mannar"
    #org,#date,#adm3,#affected+hh
    DMC,2025-11-28,Nanattan,75
    """
  third_report = """
    #org,#date,#adm3,#affected+hh
    DMC,2025-11-28,Nanattan,75
    #org;#date;#adm3;#affected+hh
    DMC;2025-11-29;Nanattan;80
    """
  outcome = outcome_of([report, second_report, third_report])
  expect outcome.whole_table() == """
    Mannar MAN: reported
      affected+hh: 940 (partial sum: 2 of 3 divisions) from DMC on 2025-11-28
    Mannar MAN, Madhu MAN3: reported
      affected+hh: 900 (reported) from DMC (r.csv row 2) on 2025-11-28
    Mannar MAN, Nanattan MAN4: not reported
    Mannar MAN, Musali MAN5: reported
      affected+hh: 40 (reported) from DMC (r.csv row 4) on 2025-11-28
    No place: left out
      note: r.csv row 6: its cells may have run together
    No place: left out
      note: s.csv: row 2 starts a second table with other hashtags
    No place: left out
      note: t.csv: "#org;#date;#adm3;#affected+hh" in row 3 isn't a hashtag
    """
  expect outcome.exit_code == 1
}

test "a list that puts a division in two districts is refused" with scenarios {
  list = """
    #adm2+code,#adm2+name+i_en,#adm3+code,#adm3+name+i_en
    MAN,Mannar,MAN3,Madhu
    MAN,Mannar,MAN4,Nanattan
    MAN,Mannar,MAN5,Musali
    VAV,Vavuniya,man3,Madhu
    """
  report = """
    #org,#date,#adm3,#affected+hh
    DMC,2025-11-28,Madhu,900
    """
  outcome = outcome_of([report], list: list)
  expect outcome.rows.is_empty()
  expect outcome.told == ["places.csv: row 5 puts the division man3 in a second district"]
  expect outcome.exit_code == 2
}
