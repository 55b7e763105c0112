// Which of a place's figures replace others, and which stay as conflicts.
import server/scenarios
import ./outcome { outcome_of }

test "a date alone isn't replaced by a time on that day" with scenarios {
  report = """
    #org,#date,#adm2,#adm3,#affected+hh
    DMC,2025-11-28,Mannar,Madhu,900
    DMC,2025-11-28 09:00,Mannar,Madhu,100
    DMC,2025-11-28 00:00:00,Mannar,Nanattan,30
    DMC,2025-11-28 06:00,Mannar,Nanattan,35
    DMC,2025-11-28 18:00,Mannar,Nanattan,40
    DMC,2025-11-28,Mannar,Musali,70
    DMC,2025-11-29 01:00,Mannar,Musali,60
    """
  outcome = outcome_of([report])
  expect outcome.whole_table() == """
    Mannar MAN: reported
      affected+hh: 200 (sum: 3 of 3 divisions) from DMC on 2025-11-28T09:00/2025-11-29T01:00
    Mannar MAN, Madhu MAN3: conflict
      affected+hh: 100 (reported) from DMC (r.csv row 3) on 2025-11-28T09:00
        conflict: 900 on 2025-11-28 from DMC (r.csv row 2)
    Mannar MAN, Nanattan MAN4: conflict
      affected+hh: 40 (reported) from DMC (r.csv row 6) on 2025-11-28T18:00
        conflict: 30 on 2025-11-28 from DMC (r.csv row 4)
    Mannar MAN, Musali MAN5: reported
      affected+hh: 60 (reported) from DMC (r.csv row 8) on 2025-11-29T01:00
    """
  expect outcome.exit_code == 0
}

test "a district's date alone isn't replaced by its divisions' times on that day" with scenarios {
  report = """
    #org,#date,#adm2,#adm3,#affected+hh
    DMC,2025-11-28,Mannar,Total,900
    DMC,2025-11-28 09:00,Mannar,Madhu,100
    DMC,2025-11-28 09:00,Mannar,Nanattan,20
    DMC,2025-11-28 09:00,Mannar,Musali,30
    """
  outcome = outcome_of([report])
  expect outcome.whole_table() == """
    Mannar MAN: conflict
      affected+hh: 150 (sum: 3 of 3 divisions) from DMC on 2025-11-28T09:00
        conflict: 900 on 2025-11-28 from DMC (r.csv row 2)
    Mannar MAN, Madhu MAN3: reported
      affected+hh: 100 (reported) from DMC (r.csv row 3) on 2025-11-28T09:00
    Mannar MAN, Nanattan MAN4: reported
      affected+hh: 20 (reported) from DMC (r.csv row 4) on 2025-11-28T09:00
    Mannar MAN, Musali MAN5: reported
      affected+hh: 30 (reported) from DMC (r.csv row 5) on 2025-11-28T09:00
    """
  expect outcome.exit_code == 0
}

test "a landslide's figure doesn't replace a flood's" with scenarios {
  report = """
    #org,#date,#adm2,#adm3,#cause,#affected+hh
    DMC,2025-11-28,Mannar,Madhu,Flood,900
    DMC,2025-11-29,Mannar,Madhu,Landslide,10
    DMC,2025-11-28,Mannar,Nanattan,Flood,30
    DMC,2025-11-28,Mannar,Nanattan,Landslide,5
    DMC,2025-11-29,Mannar,Nanattan,n/a,20
    DMC,2025-11-27,Mannar,Musali,,70
    DMC,2025-11-28,Mannar,Musali,Flood,50
    DMC,2025-11-29,Mannar,Musali,FLOOD,40
    """
  outcome = outcome_of([report])
  expect outcome.whole_table() == """
    Mannar MAN: reported
      affected+hh: 70 (sum: 3 of 3 divisions) from DMC on 2025-11-29
    Mannar MAN, Madhu MAN3: conflict
      affected+hh: 10 (reported) from DMC (r.csv row 3) on 2025-11-29
        conflict: 900 on 2025-11-28 from DMC (r.csv row 2)
    Mannar MAN, Nanattan MAN4: reported
      affected+hh: 20 (reported) from DMC (r.csv row 6) on 2025-11-29
    Mannar MAN, Musali MAN5: conflict
      affected+hh: 40 (reported) from DMC (r.csv row 9) on 2025-11-29
        conflict: 70 on 2025-11-27 from DMC (r.csv row 7)
    """
  expect outcome.exit_code == 0
}

test "a village's figure doesn't replace its division's" with scenarios {
  report = """
    #org,#date,#adm2,#adm3,#gn,#affected+hh
    DMC,2025-11-28,Mannar,Madhu,Total,900
    DMC,2025-11-29,Mannar,Madhu,Palampiddy,10
    """
  outcome = outcome_of([report])
  expect outcome.whole_table() == """
    Mannar MAN: reported
      affected+hh: 900 (partial sum: 1 of 3 divisions) from DMC on 2025-11-28
    Mannar MAN, Madhu MAN3: reported
      affected+hh: 900 (reported) from DMC (r.csv row 2) on 2025-11-28
      note: r.csv row 3: it counts only "Palampiddy", and not a whole district or division
    Mannar MAN, Nanattan MAN4: not reported
    Mannar MAN, Musali MAN5: not reported
    """
  expect outcome.exit_code == 1
}

test "a source's newer total replaces its older one from another file" with scenarios {
  older = "#date,#org,#adm2,#affected+hh\n2017-05-28,DMC,Mannar,100\n"
  newer = "#org,#adm2,#date,#affected+hh\nD.M.C.,Mannar,2017-05-29,60\n"
  (first, second, file) = each((newer, older, "r.csv"), (older, newer, "s.csv"))
  expect outcome_of([first, second]).rows[0] == """
    Mannar MAN: reported
      affected+hh: 60 (reported) from D.M.C. ({file} row 2) on 2017-05-29
    """
}

test "a report for the hours 08:00-17:00 doesn't replace that evening's" with scenarios {
  report = """
    #org,#date,#adm2,#affected+hh
    DMC,2017-05-28 08:00-17:00,Mannar,100
    DMC,2017-05-28 20:00,Mannar,900
    """
  outcome = outcome_of([report])
  expect outcome.rows[0] == """
    Mannar MAN: reported
      affected+hh: 900 (reported) from DMC (r.csv row 3) on 2017-05-28T20:00
      note: r.csv row 2: "2017-05-28 08:00-17:00" isn't a date like 2025-11-28
    """
  expect outcome.exit_code == 1
}

test "one agency's figure never hides another's, however their names are given" with scenarios {
  other = each("#meta+source", "#org+source", "#org+code")
  filler = each("", "-", "N/A", "unknown")
  (tags, first, second) = each(
    ("#org,{other}", "DMC,{filler}", "NGO,{filler}"),
    ("{other},#org", "{filler},DMC", "{filler},NGO"),
  )
  header = "{tags},#date,#adm2,#affected+hh\n"
  named = outcome_of(["{header}{first},2017-05-28,MAN,900\n{second},2017-05-29,MAN,100\n"])
  expect named.rows[0].contains("conflict: 900 on 2017-05-28 from DMC (r.csv row 2)")

  unnamed = outcome_of([
    "{header}{filler},{filler},2017-05-28,MAN,900\n",
    "{header}{filler},{filler},2017-05-29,MAN,100\n",
  ])
  expect unnamed.rows[0].contains("conflict: 900 on 2017-05-28 from r.csv (r.csv row 2)")
}

test "a source or a cause is in the first of its columns that's filled in" with scenarios {
  report = """
    #org,#meta+source,#date,#adm3,#cause+type,#cause,#affected+hh
    DMC,n/a,2025-11-28,Madhu,-,Flood,900
    Red Cross,D.M.C.,2025-11-29,Madhu,FLOOD,Landslide,100
    ,,2025-11-29,Nanattan,,,5
    DMC,,2025-11-28,Musali,Flood,,70
    DMC,,2025-11-29,Musali,unknown,Landslide,10
    """
  outcome = outcome_of([report])
  expect outcome.whole_table() == """
    Mannar MAN: reported
      affected+hh: 115 (sum: 3 of 3 divisions) from D.M.C.; r.csv on 2025-11-29
    Mannar MAN, Madhu MAN3: reported
      affected+hh: 100 (reported) from D.M.C. (r.csv row 3) on 2025-11-29
    Mannar MAN, Nanattan MAN4: reported
      affected+hh: 5 (reported) from r.csv (r.csv row 4) on 2025-11-29
    Mannar MAN, Musali MAN5: conflict
      affected+hh: 10 (reported) from DMC (r.csv row 6) on 2025-11-29
        conflict: 70 on 2025-11-28 from DMC (r.csv row 5)
    """
  expect outcome.exit_code == 0
}
