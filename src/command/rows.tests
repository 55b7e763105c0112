// Which rows and files are left out, and which places the others go to.
import server/scenarios
import ./outcome { outcome_of }

test "rows of the list with the same code make one place, whatever its case" with scenarios {
  list = """
    #adm2+code,#adm2+name+i_en,#adm3+code,#adm3+name+i_en
    MAN,Mannar,MAN3,Madhu
    MAN,Mannar,MAN4,Nanattan
    man,Mannar,MAN5,Musali
    MAN,Mannar,man3,Madu
    """
  report = """
    #org,#date,#adm2,#adm3,#affected+hh
    DMC,2025-11-28,Mannar,Madhu,100
    DMC,2025-11-29,Mannar,Madu,120
    DMC,2025-11-29,Mannar,Musali,60
    """
  outcome = outcome_of([report], list: list)
  expect outcome.whole_table() == """
    Mannar MAN: reported
      affected+hh: 180 (partial sum: 2 of 3 divisions) from DMC on 2025-11-29
    Mannar MAN, Madhu MAN3: reported
      affected+hh: 120 (reported) from DMC (r.csv row 3) on 2025-11-29
    Mannar MAN, Nanattan MAN4: not reported
    Mannar MAN, Musali MAN5: reported
      affected+hh: 60 (reported) from DMC (r.csv row 4) on 2025-11-29
    """
  expect outcome.exit_code == 0
}

test "a row that's dated 24:00 or 23:59:60 is left out" with scenarios {
  report = """
    #org,#date,#adm3,#affected+hh
    DMC,2025-11-28 24:00,Madhu,900
    DMC,2025-11-28 23:59:60,Nanattan,75
    DMC,2025-11-28 23:59,Musali,40
    """
  outcome = outcome_of([report])
  expect outcome.whole_table() == """
    Mannar MAN: reported
      affected+hh: 40 (partial sum: 1 of 3 divisions) from DMC on 2025-11-28T23:59
    Mannar MAN, Madhu MAN3: left out
      note: r.csv row 2: "2025-11-28 24:00" isn't a date like 2025-11-28
    Mannar MAN, Nanattan MAN4: left out
      note: r.csv row 3: "2025-11-28 23:59:60" isn't a date like 2025-11-28
    Mannar MAN, Musali MAN5: reported
      affected+hh: 40 (reported) from DMC (r.csv row 4) on 2025-11-28T23:59
    """
  expect outcome.exit_code == 1
}

test "a row whose count slid under #adm3 gets a note, and a footnote doesn't" with scenarios {
  report = """
    #org,#date,#adm2,#adm3,#affected+hh
    DMC,2025-11-28,Mannar,900
    DMC,2025-11-28,Mannar,Madhu,
    DMC,2025-11-28,Mannar,Musali,60
    ,,Figures are provisional
    """
  outcome = outcome_of([report])
  expect outcome.whole_table() == """
    Mannar MAN: reported
      affected+hh: 60 (partial sum: 1 of 3 divisions) from DMC on 2025-11-28
    Mannar MAN, Madhu MAN3: not reported
    Mannar MAN, Nanattan MAN4: not reported
    Mannar MAN, Musali MAN5: reported
      affected+hh: 60 (reported) from DMC (r.csv row 4) on 2025-11-28
    No place: left out
      note: r.csv row 2: unknown division "900"
    """
  expect outcome.exit_code == 1
}

test "pasted rows get a note, and their file's other rows are used" with scenarios {
  report = """
    #org,#date,#adm2,#adm3,#affected+hh
    DMC,2025-11-28,Mannar,Madhu,0
    DMC;2025-11-29;Mannar;Madhu;900
    DMC\t2025-11-29\tMannar\tMusali\t40
    "DMC,2025-11-29,Mannar,Nanattan,75"
    """
  second_report = """
    #org;#date;#adm2;#adm3;#affected+hh
    Relief Team,2025-11-29,Mannar,Musali,55
    """
  outcome = outcome_of([report, second_report])
  expect outcome.whole_table() == """
    Mannar MAN: reported
      affected+hh: 0 (partial sum: 1 of 3 divisions) from DMC on 2025-11-28
    Mannar MAN, Madhu MAN3: reported
      affected+hh: 0 (reported) from DMC (r.csv row 2) on 2025-11-28
    Mannar MAN, Nanattan MAN4: not reported
    Mannar MAN, Musali MAN5: not reported
    No place: left out
      note: r.csv row 3: its cells may have run together
    No place: left out
      note: r.csv row 4: its cells may have run together
    No place: left out
      note: r.csv row 5: its cells may have run together
    No place: left out
      note: s.csv row 2: its cells may have run together
    """
  expect outcome.exit_code == 1
}

test "titles, remarks and a footnote aren't taken for pasted rows or tables" with scenarios {
  report = """
    #FloodSL
    "Situation report 4, Mannar, 28 Nov 2025"
    #org,#date,#adm3,#affected+hh,#description
    DMC,2025-11-28,Madhu,900,
    DMC,2025-11-28,Musali,,"Roads A14, A32, B403 closed"
    "Prepared at Mannar, 28 Nov 2025"
    """
  outcome = outcome_of([report])
  expect outcome.whole_table() == """
    Mannar MAN: reported
      affected+hh: 900 (partial sum: 1 of 3 divisions) from DMC on 2025-11-28
    Mannar MAN, Madhu MAN3: reported
      affected+hh: 900 (reported) from DMC (r.csv row 4) on 2025-11-28
    Mannar MAN, Nanattan MAN4: not reported
    Mannar MAN, Musali MAN5: not reported
    """
  expect outcome.exit_code == 0
}

test "a file is left out whole if its first table has no #adm2 or #adm3" with scenarios {
  report = """
    #org,#date,#loc,#affected+hh
    DMC,2025-11-28,Madhu,900
    #org,#date,#adm3,#affected+hh
    DMC,2025-11-28,Musali,40
    """
  second_report = """
    #org,#date,#adm3,#affected+hh
    DMC,2025-11-28,Nanattan,75
    """
  outcome = outcome_of([report, second_report])
  expect outcome.whole_table() == """
    Mannar MAN: reported
      affected+hh: 75 (partial sum: 1 of 3 divisions) from DMC on 2025-11-28
    Mannar MAN, Madhu MAN3: not reported
    Mannar MAN, Nanattan MAN4: reported
      affected+hh: 75 (reported) from DMC (s.csv row 2) on 2025-11-28
    Mannar MAN, Musali MAN5: not reported
    No place: left out
      note: r.csv: row 3 starts a second table with other hashtags
    """
  expect outcome.exit_code == 1
}
