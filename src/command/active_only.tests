// Which rows --active-only hides.
import csv
import server/scenarios { CommandResult, read_file, run_command }
import ../samples { ambiguous_places, plain_places }
import ./outcome { outcome_of, with_files }

// Expects --active-only to leave just the rows for the places `kept`, and to change nothing else. A
// place is given by its code, and a note that has no place by "".
fn expect_active(
  report: Str,
  kept: [Text],
  hidden: Int,
  options: Str = "",
  list: Str = plain_places,
) {
  with_files([report], list, files => {
    command = "{options} {files}"
    full = run_command(command)
    lines = full.stdout.lines()
    rows = lines[2..].filter(line => kept.has(code_in(line)))
    expect rows.map(row => code_in(row)) == kept

    told = if hidden == 0 { "" } else { "floodtable: rows hidden: {hidden}\n" }
    expected = CommandResult {
      ..full,
      stdout: "\u{feff}" + (lines[..2] + rows).join("\n") + "\n",
      stderr: full.stderr + told,
    }

    expect run_command("--active-only {command}") == expected
    expect run_command("--active-only -o out.csv {command}")
      == CommandResult { ..expected, stdout: "" }
    expect read_file("out.csv") == expected.stdout
  })
}

fn code_in(row: Str) -> Text {
  cells = csv.rows(row, ',')[0]
  if cells[3] == "" { cells[1] } else { cells[3] }
}

test "a division of zeros is hidden, and still counts in its district's basis" with scenarios {
  report = """
    #org,#date,#adm2,#adm3,#affected+hh,#affected+ind
    DMC,2025-12-08,Mannar,Madhu,0,0
    DMC,2025-12-08,Mannar,Nanattan,300,1100
    DMC,2025-12-08,Mannar,Musali,0,0
    """
  expect_active(report, kept: ["MAN", "MAN4"], hidden: 2)

  full = outcome_of([report])
  expect full.whole_table() == """
    Mannar MAN: reported
      affected+hh: 300 (sum: 3 of 3 divisions) from DMC on 2025-12-08
      affected+ind: 1100 (sum: 3 of 3 divisions) from DMC on 2025-12-08
    Mannar MAN, Madhu MAN3: reported
      affected+hh: 0 (reported) from DMC (r.csv row 2) on 2025-12-08
      affected+ind: 0 (reported) from DMC (r.csv row 2) on 2025-12-08
    Mannar MAN, Nanattan MAN4: reported
      affected+hh: 300 (reported) from DMC (r.csv row 3) on 2025-12-08
      affected+ind: 1100 (reported) from DMC (r.csv row 3) on 2025-12-08
    Mannar MAN, Musali MAN5: reported
      affected+hh: 0 (reported) from DMC (r.csv row 4) on 2025-12-08
      affected+ind: 0 (reported) from DMC (r.csv row 4) on 2025-12-08
    """
  expect full.exit_code == 0
}

test "a district is hidden along with all of its divisions" with scenarios {
  list = "{plain_places}\nKIL,Kilinochchi,KIL1,Karachchi\nKIL,Kilinochchi,KIL3,Poonakary"
  report = """
    #org,#date,#adm2,#adm3,#affected+hh
    DMC,2025-12-08,Kilinochchi,Total,0
    DMC,2025-12-08,Kilinochchi,Karachchi,0
    DMC,2025-12-08,Kilinochchi,Poonakary,0
    DMC,2025-12-08,Mannar,Madhu,1
    DMC,2025-12-08,Mannar,Nanattan,0
    DMC,2025-12-08,Mannar,Musali,40
    """
  expect_active(report, kept: ["MAN", "MAN3", "MAN5"], hidden: 4, list: list)
}

test "any kind of count above zero keeps its row" with scenarios {
  report = """
    #org,#date,#adm2,#adm3,#affected+hh,#affected+ind,#inneed+ind
    DMC,2025-12-08,Mannar,Madhu,0,3,0
    DMC,2025-12-08,Mannar,Nanattan,0,0,0
    DMC,2025-12-08,Mannar,Musali,0,0,12
    """
  expect_active(report, kept: ["MAN", "MAN3", "MAN5"], hidden: 1)
}

test "a district whose total is zero stays if one of its divisions does" with scenarios {
  report = """
    #org,#date,#adm2,#adm3,#affected+hh,#affected+ind
    DMC,2025-12-07,Mannar,Madhu,400,1500
    DMC,2025-12-07,Mannar,Nanattan,0,0
    DMC,2025-12-07,Mannar,Musali,0,0
    DMC,2025-12-08,Mannar,Total,0,0
    """
  expect_active(report, kept: ["MAN", "MAN3"], hidden: 2)
}

test "rows are hidden by the period's counts" with scenarios {
  report = """
    #org,#date,#adm2,#adm3,#affected+hh,#affected+ind
    DMC,2025-12-07,Mannar,Madhu,400,1500
    DMC,2025-12-07,Mannar,Nanattan,0,0
    DMC,2025-12-08,Mannar,Madhu,0,0
    DMC,2025-12-08,Mannar,Nanattan,50,180
    DMC,2025-12-08,Mannar,Musali,0,0
    DMC,2025-12-09,Mannar,Musali,900,3200
    """
  expect_active(report, kept: ["MAN", "MAN4"], hidden: 2, "--from 2025-12-08 --to 2025-12-08")
}

test "if no row stays, the table still has all of its headings and hashtags" with scenarios {
  report = """
    #org,#date,#adm2,#adm3,#affected+hh,#affected+ind,#inneed+ind
    DMC,2025-12-07,Mannar,Madhu,20,70,70
    DMC,2025-12-08,Mannar,Madhu,0,0,0
    DMC,2025-12-08,Mannar,Nanattan,0,0,0
    DMC,2025-12-08,Mannar,Musali,0,0,0
    """
  expect_active(report, kept: [], hidden: 4)
}

test "a place that hasn't reported isn't hidden, even if its district says zero" with scenarios {
  report = """
    #org,#date,#adm2,#adm3,#affected+hh
    DMC,2025-12-08,Mannar,Total,0
    DMC,2025-12-08,Mannar,Madhu,0
    DMC,2025-12-08,Mannar,Nanattan,
    """
  expect_active(report, kept: ["MAN", "MAN4", "MAN5"], hidden: 1)
  expect_active(report, kept: ["M", "M1", "M3", "V", "V1"], hidden: 1, "-l ta", ambiguous_places)
}

test "a disputed zero isn't hidden, and nor is a note on what was left out" with scenarios {
  report = """
    #org,#date,#adm2,#adm3,#affected+hh
    Red Cross,2025-12-07,Mannar,Madhu,250
    DMC,2025-12-08,Mannar,Madhu,0
    DMC,2025-12-07,Mannar,Nanattan,0
    DMC,2025-12-08,Mannar,Nanattan,about 200
    DMC,2025-12-08,Mannar,Musali,0
    DMC,2025-12-08,Mannar,Nowhere,60
    """
  expect_active(report, kept: ["MAN", "MAN3", "MAN4", ""], hidden: 1)
}

test "a place that has gone quiet isn't hidden, even if only about one kind of count"
    with scenarios {
  last = each(0, 400)
  report = """
    #org,#date,#adm2,#adm3,#affected+hh,#affected+ind
    Red Cross,2025-12-07,Mannar,Madhu,{last},
    DMC,2025-12-07,Mannar,Nanattan,0,{last}
    DMC,2025-12-08,Mannar,Nanattan,0,
    DMC,2025-12-08,Mannar,Musali,0,0
    """
  expect_active(report, kept: ["MAN", "MAN3", "MAN4"], hidden: 1, "--from 2025-12-08")
}

test "if no row is hidden, standard error says nothing about it" with scenarios {
  report = "#org,#date,#adm2,#affected+hh\nDMC,2025-12-08,Mannar,5"
  expect_active(report, kept: ["MAN", "MAN3", "MAN4", "MAN5"], hidden: 0)
}

test "a place that nobody has counted isn't hidden by another zero" with scenarios {
  report = """
    #org,#date,#adm3,#affected+hh,#affected+ind,#reached+hh
    DMC,2025-11-28,Madhu,unknown,,0
    DMC,2025-11-28,Nanattan,0,,0
    DMC,2025-11-28,Musali,,0,
    """
  expect_active(report, kept: ["MAN", "MAN3"], hidden: 2)
}

test "a zero hides its place only if it's for all the affected families or people" with scenarios {
  (tag, hides) = each(
    ("#affected+hh", true),
    ("#affected+individual+total", true),
    ("#affected+killed", false),
    ("#affected+displaced+hh", false),
    ("#affected+f", false),
    ("#inneed+ind", false),
  )
  rows = ["Madhu", "Nanattan", "Musali"].map(place => "DMC,2025-11-28,Mannar,{place},0\n").join("")
  kept: List<Text> = if hides { [] } else { ["MAN", "MAN3", "MAN4", "MAN5"] }
  expect_active("#org,#date,#adm2,#adm3,{tag}\n{rows}", kept, hidden: 4 - kept.size)
}

test "a last known figure keeps its row, and so does a narrower count's zero" with scenarios {
  report = """
    #org,#date,#adm3,#reached+ind,#affected+hh+displaced,#affected+ind
    DMC,2025-11-28,Madhu,12,,
    DMC,2025-11-29,Madhu,,,0
    DMC,2025-11-29,Nanattan,0,0,0
    DMC,2025-11-29,Musali,,0,
    DMC,2025-11-29,Nowhere,,,9
    """
  outcome = outcome_of([report], "--from 2025-11-29 --active-only")
  expect outcome.whole_table() == """
    Mannar MAN: reported
      affected+ind: 0 (partial sum: 2 of 3 divisions) from DMC on 2025-11-29
      affected+displaced+hh: 0 (partial sum: 2 of 3 divisions) from DMC on 2025-11-29
      reached+ind: 0 (partial sum: 1 of 3 divisions) from DMC on 2025-11-29
        last known: 12 on 2025-11-28/2025-11-29 from DMC (partial sum: 2 of 3 divisions)
    Mannar MAN, Madhu MAN3: reported
      affected+ind: 0 (reported) from DMC (r.csv row 3) on 2025-11-29
      affected+displaced+hh: (not reported)
      reached+ind: (overdue)
        last known: 12 on 2025-11-28 from DMC (r.csv row 2)
    Mannar MAN, Musali MAN5: reported
      affected+displaced+hh: 0 (reported) from DMC (r.csv row 5) on 2025-11-29
      reached+ind: (not reported)
    No place: left out
      note: r.csv row 6: unknown division "Nowhere"
    """
  expect outcome.told == [`left out r.csv row 6: unknown division "Nowhere"`, "rows hidden: 1"]
  expect outcome.exit_code == 1
}
