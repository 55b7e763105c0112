// --from and --to: rows after the period, last known figures and silent sources.
import server/scenarios
import ../samples { ambiguous_places }
import ./outcome { Outcome, outcome_of }

const any_report = "#date,#org,#adm2,#affected+hh\n2017-05-28,DMC,Mannar,100\n"

fn refused(message: Str) -> Outcome { Outcome { rows: [], told: [message], exit_code: 2 } }

test "no table is written for a time that can't be read, such as 24:00" with scenarios {
  time = each("", "yesterday", "03/04/2025", "2017-05-28 08:00-17:00", "2025-11-28 24:00")
  option = each("--from", "--to")
  expect outcome_of([any_report], "{option} '{time}'")
    == refused("{option}: \"{time}\" isn't a date like 2025-11-28")
}

test "no table is written for a period that ends before it starts" with scenarios {
  expect outcome_of([any_report], "--from 2025-11-29 --to 2025-11-28")
    == refused("the period ends before it starts")
}

test "a row after the period gives no figure, note or column, and is counted" with scenarios {
  report = """
    #org,#date,#adm2,#adm3,#affected+hh,#affected+displaced+hh
    DMC,2025-11-28 09:00,Mannar,Madhu,200,
    DMC,2025-11-29 09:00,Mannar,Madhu,300,
    DMC,2025-11-29,Mannar,Nanattan,40,
    DMC,2025-11-29 09:01,Mannar,Madhu,900,15
    DMC,2025-11-30,Mannar,Musali,lots,
    DMC,2025-11-30,Mannar,Nowhere,5,
    """
  outcome = outcome_of([report], "--to '2025-11-29 09:00'")
  expect outcome.whole_table() == """
    Mannar MAN: reported
      affected+hh: 340 (partial sum: 2 of 3 divisions) from DMC on 2025-11-29/2025-11-29T09:00
    Mannar MAN, Madhu MAN3: reported
      affected+hh: 300 (reported) from DMC (r.csv row 3) on 2025-11-29T09:00
    Mannar MAN, Nanattan MAN4: reported
      affected+hh: 40 (reported) from DMC (r.csv row 4) on 2025-11-29
    Mannar MAN, Musali MAN5: not reported
    """
  expect outcome.told == ["rows after the period: 3"]
  expect outcome.exit_code == 0
}

test "a column keeps its note, and so does a row whose date can't be trusted" with scenarios {
  report = """
    #org,#date,#adm2,#adm3,#affected+hh,#displaced
    DMC,2025-11-30,Mannar,Madhu,1,200,7
    DMC,2205-11-30,Mannar,Madhu,5,
    DMC,2025-11-30,Mannar,Musali,,
    DMC,2025-11-30,Total,,5,7
    DMC,2025-11-30,Mannar,900
    """
  outcome = outcome_of([report], "--to 2025-11-29")
  expect outcome.whole_table() == """
    Mannar MAN: not reported
    Mannar MAN, Madhu MAN3: left out
      note: r.csv row 3: 2205-11-30 is in the future
    Mannar MAN, Nanattan MAN4: not reported
    Mannar MAN, Musali MAN5: not reported
    No place: left out
      note: r.csv: the column #displaced needs +hh for families or +ind for people
    No place: left out
      note: r.csv row 2: it has more cells than there are columns
    """
  expect outcome.told == [
    "left out r.csv: the column #displaced needs +hh for families or +ind for people",
    "left out r.csv row 2: it has more cells than there are columns",
    "left out r.csv row 3: 2205-11-30 is in the future",
    "rows after the period: 3",
  ]
  expect outcome.exit_code == 1
}

test "a figure with no time is in the period if any of its day is" with scenarios {
  report = """
    #org,#date,#adm2,#adm3,#affected+hh
    DMC,2025-11-28,Mannar,Madhu,70
    DMC,2025-11-28 06:00,Mannar,Madhu,60
    DMC,2025-11-28 08:59,Mannar,Nanattan,0
    DMC,2025-11-29,Mannar,Nanattan,800
    DMC,2025-11-28 23:59,Mannar,Musali,5
    """
  outcome = outcome_of([report], "--from '2025-11-28 09:00' --to 2025-11-28")
  expect outcome.whole_table() == """
    Mannar MAN: reported
      affected+hh: 75 (partial sum: 2 of 3 divisions) from DMC on 2025-11-28/2025-11-28T23:59
        last known: 65 on 2025-11-28T06:00/2025-11-28T23:59 from DMC (sum: 3 of 3 divisions)
    Mannar MAN, Madhu MAN3: reported
      affected+hh: 70 (reported) from DMC (r.csv row 2) on 2025-11-28
        last known: 60 on 2025-11-28T06:00 from DMC (r.csv row 3)
    Mannar MAN, Nanattan MAN4: overdue
      affected+hh: (overdue)
        last known: 0 on 2025-11-28T08:59 from DMC (r.csv row 4)
    Mannar MAN, Musali MAN5: reported
      affected+hh: 5 (reported) from DMC (r.csv row 6) on 2025-11-28T23:59
    """
  expect outcome.told == ["rows after the period: 1"]
  expect outcome.exit_code == 0
}

test "a division that has gone quiet is overdue, and keeps its last known figure" with scenarios {
  report = """
    #org,#date,#adm2,#adm3,#affected+hh
    Relief Team,2025-11-27,Mannar,Madhu,650
    DMC,2025-11-28 09:00,Mannar,Nanattan,400
    DMC,2025-11-29 09:00,Mannar,Madhu,300
    """
  outcome = outcome_of([report], "--from 2025-11-29")
  expect outcome.whole_table() == """
    Mannar MAN: reported
      affected+hh: 300 (partial sum: 1 of 3 divisions) from DMC on 2025-11-29T09:00
        last known: 700 on 2025-11-28T09:00/2025-11-29T09:00 from DMC (partial sum: 2 of 3 divisions)
    Mannar MAN, Madhu MAN3: reported
      affected+hh: 300 (reported) from DMC (r.csv row 4) on 2025-11-29T09:00
    Mannar MAN, Nanattan MAN4: overdue
      affected+hh: (overdue)
        last known: 400 on 2025-11-28T09:00 from DMC (r.csv row 3)
    Mannar MAN, Musali MAN5: not reported
    """
  expect outcome.told == ["nothing from Relief Team since 2025-11-27"]
  expect outcome.exit_code == 0
}

test "a district's stale figure is last known, beside a partial sum" with scenarios {
  report = """
    #org,#date,#adm2,#adm3,#affected+hh
    DMC,2025-11-28 18:00,Mannar,Total,5000
    Relief Team,2025-11-29,Mannar,Madhu,100
    Red Cross,2025-11-29,Mannar,Madhu,90
    """
  outcome = outcome_of([report], "--from 2025-11-29")
  expect outcome.whole_table() == """
    Mannar MAN: reported
      affected+hh: 100 (partial sum: 1 of 3 divisions) from Relief Team on 2025-11-29
        last known: 5000 on 2025-11-28T18:00 from DMC (r.csv row 2)
    Mannar MAN, Madhu MAN3: conflict
      affected+hh: 100 (reported) from Relief Team (r.csv row 3) on 2025-11-29
        conflict: 90 on 2025-11-29 from Red Cross (r.csv row 4)
    Mannar MAN, Nanattan MAN4: not reported
    Mannar MAN, Musali MAN5: not reported
    """
  expect outcome.told == ["nothing from DMC since 2025-11-28T18:00"]
  expect outcome.exit_code == 0
}

test "stale figures are no conflict, and no last known figure beside a newer total" with scenarios {
  report = """
    #org,#date,#adm2,#adm3,#affected+hh
    DMC,2025-11-27,Mannar,Madhu,900
    DMC,2025-11-27,Mannar,Nanattan,400
    DMC,2025-11-29 09:00,Mannar,Madhu,500
    DMC,2025-11-29 09:00,Mannar,Total,500
    """
  outcome = outcome_of([report], "--from '2025-11-29 09:00'")
  expect outcome.whole_table() == """
    Mannar MAN: reported
      affected+hh: 500 (reported) from DMC (r.csv row 5) on 2025-11-29T09:00
    Mannar MAN, Madhu MAN3: reported
      affected+hh: 500 (reported) from DMC (r.csv row 4) on 2025-11-29T09:00
    Mannar MAN, Nanattan MAN4: overdue
      affected+hh: (overdue)
        last known: 400 on 2025-11-27 from DMC (r.csv row 3)
    Mannar MAN, Musali MAN5: not reported
    """
  expect outcome.told.is_empty()
  expect outcome.exit_code == 0
}

test "a kind of count that has only stale figures keeps its columns" with scenarios {
  report = """
    #org,#date,#adm2,#adm3,#affected+hh,#affected+ind,#affected+displaced+hh
    DMC,2025-11-28,Mannar,Madhu,200,800,30
    DMC,2025-11-29,Mannar,Madhu,250,,
    """
  outcome = outcome_of([report], "--from 2025-11-29")
  expect outcome.whole_table() == """
    Mannar MAN: reported
      affected+hh: 250 (partial sum: 1 of 3 divisions) from DMC on 2025-11-29
      affected+ind: (overdue)
        last known: 800 on 2025-11-28 from DMC (partial sum: 1 of 3 divisions)
      affected+displaced+hh: (overdue)
        last known: 30 on 2025-11-28 from DMC (partial sum: 1 of 3 divisions)
    Mannar MAN, Madhu MAN3: reported
      affected+hh: 250 (reported) from DMC (r.csv row 3) on 2025-11-29
      affected+ind: (overdue)
        last known: 800 on 2025-11-28 from DMC (r.csv row 2)
      affected+displaced+hh: (overdue)
        last known: 30 on 2025-11-28 from DMC (r.csv row 2)
    Mannar MAN, Nanattan MAN4: not reported
      affected+displaced+hh: (not reported)
    Mannar MAN, Musali MAN5: not reported
      affected+displaced+hh: (not reported)
    """
  expect outcome.told.is_empty()
  expect outcome.exit_code == 0
}

test "bad rows keep their notes, and an overdue place is still overdue" with scenarios {
  report = """
    #org,#date,#adm2,#adm3,#affected+hh
    DMC,2025-11-28,Mannar,Madhu,900
    DMC,2205-11-29,Mannar,Madhu,950
    DMC,03/04/2025,Mannar,Nanattan,40
    DMC,2025-11-27,Mannar,Musali,lots
    """
  outcome = outcome_of([report], "--from 2025-11-29 --to 2025-11-29")
  expect outcome.whole_table() == """
    Mannar MAN: overdue
      affected+hh: (overdue)
        last known: 900 on 2025-11-28 from DMC (partial sum: 1 of 3 divisions)
    Mannar MAN, Madhu MAN3: overdue
      affected+hh: (overdue)
        last known: 900 on 2025-11-28 from DMC (r.csv row 2)
      note: r.csv row 3: 2205-11-29 is in the future
    Mannar MAN, Nanattan MAN4: left out
      note: r.csv row 4: "03/04/2025" isn't a date like 2025-11-28
    Mannar MAN, Musali MAN5: left out
      note: r.csv row 5: "lots" isn't a count for #affected+hh
    """
  expect outcome.told == [
    "left out r.csv row 3: 2205-11-29 is in the future",
    `left out r.csv row 4: "03/04/2025" isn't a date like 2025-11-28`,
    `left out r.csv row 5: "lots" isn't a count for #affected+hh`,
    "nothing from DMC since 2025-11-28",
  ]
  expect outcome.exit_code == 1
}

test "silent sources are listed once each, by their newest figure and then by name" with scenarios {
  ngo = "#adm3,#affected+ind,#org,#date\nமடு,35,NGO,2017-05-29\n"
  others = """
    #org,#date,#adm2,#affected+hh,#affected+ind
    Relief Team,2017-05-27,Mannar,1,
    RELIEF TEAM,2017-05-28,Vavuniya,,2
    relief team,2017-05-26,Mannar,3,
    army,2017-05-28,Mannar,4,
    army,2017-05-29,Mannar,,
    army,2017-05-30,Mannar,5,
    Navy,2017-05-29 06:00,Mannar,6,
    Navy,2017-05-29,Vavuniya,,7
    Air Force,2017-05-29 06:00,Mannar,8,
    ,2017-05-20,Mannar,9,
    """
  options = "--from 2017-05-29T09:00 --to 2017-05-29"
  outcome = outcome_of([any_report, ngo, others], options, ambiguous_places)
  expect outcome.exit_code == 0
  expect outcome.told == [
    "rows after the period: 1",
    "nothing from t.csv since 2017-05-20",
    "nothing from army since 2017-05-28",
    "nothing from DMC since 2017-05-28",
    "nothing from RELIEF TEAM since 2017-05-28",
    "nothing from Air Force since 2017-05-29T06:00",
  ]
}
