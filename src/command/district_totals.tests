// When a district's total is its own figure and when it's a sum, and which divisions are in it.
import server/scenarios
import ./outcome { outcome_of }

const receding = """
  #org,#date,#adm2,#adm3,#affected+hh
  DMC,2025-11-28,Mannar,Madhu,5000
  DMC,2025-11-28,Mannar,Musali,400
  DMC,2025-11-30,Mannar,Total,100
  """

test "a division's old figure stays out of the sum, and in its own row" with scenarios {
  team = """
    #org,#date,#adm2,#adm3,#affected+hh
    Relief Team,2025-12-01,Mannar,Musali,101
    """
  outcome = outcome_of([receding, team])
  expect outcome.whole_table() == """
    Mannar MAN: conflict
      affected+hh: 101 (partial sum: 1 of 3 divisions) from Relief Team on 2025-12-01
        conflict: 100 on 2025-11-30 from DMC (r.csv row 4)
        conflict: its divisions add up to 5101
    Mannar MAN, Madhu MAN3: reported
      affected+hh: 5000 (reported) from DMC (r.csv row 2) on 2025-11-28
    Mannar MAN, Nanattan MAN4: not reported
    Mannar MAN, Musali MAN5: conflict
      affected+hh: 101 (reported) from Relief Team (s.csv row 2) on 2025-12-01
        conflict: 400 on 2025-11-28 from DMC (r.csv row 3)
    """
  expect outcome.exit_code == 0
}

test "the district's figure stands if the newer divisions only equal it" with scenarios {
  team = """
    #org,#date,#adm2,#adm3,#affected+hh
    Relief Team,2025-12-01,Mannar,Musali,100
    """
  outcome = outcome_of([receding, team])
  expect outcome.rows[0] == """
    Mannar MAN: conflict
      affected+hh: 100 (reported) from DMC (r.csv row 4) on 2025-11-30
        conflict: its divisions add up to 5100
    """
  expect outcome.exit_code == 0
}

test "a sum has a figure from the district's minute, and none from before it" with scenarios {
  report = """
    #org,#date,#adm2,#adm3,#affected+hh
    Red Cross,2025-11-30 08:59,Mannar,Madhu,700
    DMC,2025-11-30 09:00,Mannar,Nanattan,60
    DMC,2025-11-30 09:00,Mannar,Total,100
    Relief Team,2025-11-30 17:00,Mannar,Musali,50
    """
  outcome = outcome_of([report])
  expect outcome.rows[0] == """
    Mannar MAN: conflict
      affected+hh: 110 (partial sum: 2 of 3 divisions) from DMC; Relief Team on 2025-11-30T09:00/2025-11-30T17:00
        conflict: 100 on 2025-11-30T09:00 from DMC (r.csv row 4)
        conflict: its divisions add up to 810
    """
  expect outcome.exit_code == 0
}

test "a division in a sum is at least as new as the district's newest figure" with scenarios {
  report = """
    #org,#date,#adm2,#adm3,#affected+hh
    DMC,2025-11-27,Mannar,,900
    DMC,2025-11-28,Mannar,Madhu,800
    Red Cross,2025-11-29,Mannar,,200
    Relief Team,2025-11-30,Mannar,Nanattan,120
    Relief Team,2025-12-01,Mannar,Musali,130
    """
  outcome = outcome_of([report])
  expect outcome.rows[0] == """
    Mannar MAN: conflict
      affected+hh: 250 (partial sum: 2 of 3 divisions) from Relief Team on 2025-11-30/2025-12-01
        conflict: 200 on 2025-11-29 from Red Cross (r.csv row 4)
        conflict: 900 on 2025-11-27 from DMC (r.csv row 2)
        conflict: its divisions add up to 1050
    """
  expect outcome.exit_code == 0
}

test "a district's people don't overtake its divisions' families" with scenarios {
  report = """
    #org,#date,#adm2,#adm3,#affected+hh,#affected+ind
    DMC,2025-11-28,Mannar,Madhu,500,2000
    DMC,2025-11-29,Mannar,Total,,300
    DMC,2025-11-30,Mannar,Musali,90,360
    """
  outcome = outcome_of([report])
  expect outcome.rows[0] == """
    Mannar MAN: conflict
      affected+hh: 590 (partial sum: 2 of 3 divisions) from DMC on 2025-11-28/2025-11-30
      affected+ind: 360 (partial sum: 1 of 3 divisions) from DMC on 2025-11-30
        conflict: its divisions add up to 2360
    """
  expect outcome.exit_code == 0
}

test "only the divisions in a sum decide if the district's figure is a conflict" with scenarios {
  report = """
    #org,#date,#adm2,#adm3,#affected+hh
    Red Cross,2025-11-28,Mannar,Madhu,0
    DMC,2025-11-29,Mannar,,100
    DMC,2025-11-30,Mannar,Musali,150
    """
  outcome = outcome_of([report])
  expect outcome.rows[0] == """
    Mannar MAN: reported
      affected+hh: 150 (partial sum: 1 of 3 divisions) from DMC on 2025-11-30
    """
  expect outcome.exit_code == 0
}

test "a source that agreed with a replaced district figure is still a conflict" with scenarios {
  report = """
    #org,#date,#adm2,#adm3,#affected+hh
    Red Cross,2025-11-28,Mannar,,100
    DMC,2025-11-29,Mannar,,100
    DMC,2025-11-30,Mannar,Musali,150
    """
  outcome = outcome_of([report + each("", "\nRed Cross,2025-11-28,Mannar,Madhu,0")])
  expect outcome.rows[0] == """
    Mannar MAN: conflict
      affected+hh: 150 (partial sum: 1 of 3 divisions) from DMC on 2025-11-30
        conflict: 100 on 2025-11-28 from Red Cross (r.csv row 2)
    """
}

test "one division's figure for another cause keeps the district's as a conflict" with scenarios {
  cause = each("Landslide", "flood", "")
  report = """
    #org,#date,#adm2,#adm3,#affected+hh,#cause
    DMC,2025-11-28,Mannar,,100,Flood
    DMC,2025-11-29,Mannar,Madhu,150,Flood
    DMC,2025-11-29,Mannar,Musali,10,{cause}
    """
  row = outcome_of([report]).rows[0]
  expect row.contains("affected+hh: 160 (partial sum: 2 of 3 divisions)")
  expect row.contains("100 on 2025-11-28 from DMC (r.csv row 2)") == (cause == "Landslide")
}
