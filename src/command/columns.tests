// Which columns give counts, and whether those are families or people.
import server/scenarios
import ./outcome { outcome_of }

test "a census, a percentage and today's figure aren't running totals" with scenarios {
  report = """
    #org,#date,#adm2,#adm3,#population+ind,#affected+hh,#affected+hh+percentage,#affected+hh+today
    DMC,2025-11-28,Mannar,Madhu,7700,,,
    DMC,2025-11-28,Mannar,Musali,8100,60,3,5
    """
  outcome = outcome_of([report])
  expect outcome.whole_table() == """
    Mannar MAN: reported
      affected+hh: 60 (partial sum: 1 of 3 divisions) from DMC on 2025-11-28
    Mannar MAN, Madhu MAN3: not reported
    Mannar MAN, Nanattan MAN4: not reported
    Mannar MAN, Musali MAN5: reported
      affected+hh: 60 (reported) from DMC (r.csv row 3) on 2025-11-28
    No place: left out
      note: r.csv: the column #population+ind isn't a flood figure
    No place: left out
      note: r.csv: the column #affected+hh+percentage isn't a running total
    No place: left out
      note: r.csv: the column #affected+hh+today isn't a running total
    """
  expect outcome.exit_code == 1
}

test "each column that can't be used has a note of its own" with scenarios {
  report = """
    #org,#date,#adm2,#adm3,#affected+hh,#affected+hh+new,#affected+ind+pct
    DMC,2025-11-28,Mannar,Musali,60,5,3
    """
  outcome = outcome_of([report])
  expect outcome.whole_table() == """
    Mannar MAN: reported
      affected+hh: 60 (partial sum: 1 of 3 divisions) from DMC on 2025-11-28
    Mannar MAN, Madhu MAN3: not reported
    Mannar MAN, Nanattan MAN4: not reported
    Mannar MAN, Musali MAN5: reported
      affected+hh: 60 (reported) from DMC (r.csv row 2) on 2025-11-28
    No place: left out
      note: r.csv: the column #affected+hh+new isn't a running total
    No place: left out
      note: r.csv: the column #affected+ind+pct isn't a running total
    """
  expect outcome.exit_code == 1
}

test "people and houses aren't added to families" with scenarios {
  report = """
    #org,#date,#adm3,#affected+hh,#unit
    DMC,2025-11-28,Musali,40,Family
    DMC,2025-11-28,Madhu,3100,Individual
    DMC,2025-11-28,Nanattan,75,Houses
    """
  outcome = outcome_of([report])
  expect outcome.whole_table() == """
    Mannar MAN: reported
      affected+hh: 40 (partial sum: 1 of 3 divisions) from DMC on 2025-11-28
    Mannar MAN, Madhu MAN3: left out
      note: r.csv row 3: the row says people, but its column is #affected+hh
    Mannar MAN, Nanattan MAN4: left out
      note: r.csv row 4: "Houses" isn't families or people
    Mannar MAN, Musali MAN5: reported
      affected+hh: 40 (reported) from DMC (r.csv row 2) on 2025-11-28
    """
  expect outcome.exit_code == 1
}

test "a tag settles the unit if the row's is for another count, or is only a mark" with scenarios {
  report = """
    #org,#date,#adm3,#affected,#affected+killed,#unit
    DMC,2025-11-28,Madhu,3100,2,Individual
    DMC,2025-11-28,Musali,40,1,Families
    """
  second_report = """
    #org,#date,#adm3,#affected+hh,#unit
    DMC,2025-11-28,Nanattan,75,n/a
    """
  outcome = outcome_of([report, second_report])
  expect outcome.whole_table() == """
    Mannar MAN: reported
      affected+hh: 115 (partial sum: 2 of 3 divisions) from DMC on 2025-11-28
      affected+ind: 3100 (partial sum: 1 of 3 divisions) from DMC on 2025-11-28
      affected+killed+ind: 3 (partial sum: 2 of 3 divisions) from DMC on 2025-11-28
    Mannar MAN, Madhu MAN3: reported
      affected+ind: 3100 (reported) from DMC (r.csv row 2) on 2025-11-28
      affected+killed+ind: 2 (reported) from DMC (r.csv row 2) on 2025-11-28
    Mannar MAN, Nanattan MAN4: reported
      affected+hh: 75 (reported) from DMC (s.csv row 2) on 2025-11-28
      affected+killed+ind: (not reported)
    Mannar MAN, Musali MAN5: reported
      affected+hh: 40 (reported) from DMC (r.csv row 3) on 2025-11-28
      affected+killed+ind: 1 (reported) from DMC (r.csv row 3) on 2025-11-28
    """
  expect outcome.exit_code == 0
}

test "a tagged count passes over more marks for its unit than an untagged one" with scenarios {
  report = """
    #org,#date,#adm3,#affected,#unit,#unit
    DMC,2025-11-28,Madhu,5,families,n/a
    DMC,2025-11-28,Nanattan,6,පවුල්,-
    DMC,2025-11-28,Musali,7,Families (%),
    """
  second_report = """
    #org,#date,#adm3,#affected+ind,#unit
    DMC,2025-11-28,Madhu,20,?
    DMC,2025-11-28,Nanattan,30,%
    """
  outcome = outcome_of([report, second_report])
  expect outcome.whole_table() == """
    Mannar MAN: reported
      affected+hh: 6 (partial sum: 1 of 3 divisions) from DMC on 2025-11-28
      affected+ind: 20 (partial sum: 1 of 3 divisions) from DMC on 2025-11-28
    Mannar MAN, Madhu MAN3: reported
      affected+ind: 20 (reported) from DMC (s.csv row 2) on 2025-11-28
      note: r.csv row 2: "families / n/a" don't all mean families, or all mean people
    Mannar MAN, Nanattan MAN4: reported
      affected+hh: 6 (reported) from DMC (r.csv row 3) on 2025-11-28
      note: s.csv row 3: "%" isn't families or people
    Mannar MAN, Musali MAN5: left out
      note: r.csv row 4: "Families (%)" isn't families or people
    """
  expect outcome.exit_code == 1
}
