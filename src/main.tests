// These tests run the real main on a simulated machine.
import csv
import server/scenarios { CommandResult, check_all_or_nothing, read_file, run_command, write_file }
import ./samples { plain_places, ambiguous_places }

fn with_tool(scene: fn()) {
  files: [(Str, [u8])] = [
    ("places.csv", ambiguous_places),
    ("a.csv", "#date,#org,#adm2,#affected+hh\n2017-05-28,DMC,Mannar,100\n"),
    ("b.csv", "#adm3,#affected+ind,#org,#date\nமடு,35,NGO,2017-05-29\n"),
  ]
  scenarios.run(main, autostart: false, files: files, scene)
}

test "reports are combined, whatever their order and however often each is named" with scenarios {
  with_tool(() => {
    write_file("c.csv", "#date,#org,#adm2,#affected+hh\n2017-05-28,NGO,Mannar,100\n")
    result = run_command("--places places.csv a.csv b.csv c.csv")
    expect result.exit_code == 0 and result.stderr == ""
    expect result.stdout.lines()[2]
      == "Mannar,M,,,reported,100,,35,,reported,DMC (a.csv row 2),2017-05-28,,"
        + "partial sum: 1 of 3 divisions,NGO,2017-05-29,,"
    expect run_command("--places places.csv c.csv b.csv a.csv b.csv") == result
    expect run_command("-p places.csv a.csv b.csv c.csv -o out.csv") == CommandResult {}
    expect read_file("out.csv") == result.stdout
    expect run_command("-p places.csv -l si a.csv").stdout.contains("මන්නාරම,M,,,reported,100,")
  })
}

test "a report that can't be used is named, and the others are still combined" with scenarios {
  with_tool(() => {
    write_file("c.csv", "")
    problem = "c.csv: it has no row of hashtags with #adm2 or #adm3\n"
    result = run_command("-p places.csv a.csv c.csv")
    expect result.exit_code == 1 and result.stderr == "floodtable: left out {problem}"
    expect result.stdout.contains("Mannar,M,,,reported,100,") and result.stdout.ends_with(problem)
  })
}

test "an earlier table isn't taken for a report" with scenarios {
  with_tool(() => {
    _ = run_command("-p places.csv a.csv -o out.csv")
    result = run_command("-p places.csv out.csv")
    expect result.exit_code == 1 and not result.stdout.contains("100")
  })
}

fn refused(message: Str) -> CommandResult {
  CommandResult { exit_code: 2, stderr: "floodtable: {message}\n" }
}

test "no table is written without all the files and a sound list of places" with scenarios {
  with_tool(() => {
    expect run_command("-p places.csv a.csv x.csv") == refused("x.csv: no such file or folder")
    expect run_command("-p b.csv a.csv") == refused("b.csv: row 2 has no #adm2+code")
    expect run_command(each("a.csv", "-p places.csv")).exit_code == 2
  })
}

test "an input is never overwritten" with scenarios {
  with_tool(() => {
    input = each("a.csv", "places.csv")
    before = read_file(input)
    expect run_command("-p places.csv a.csv -o ./{input}")
      == refused("--out would overwrite the input {input}")
    expect read_file(input) == before
  })
}

test "a table that can't be written has its own exit code" with scenarios {
  with_tool(() => {
    expect run_command("-p places.csv a.csv -o nowhere/out.csv").exit_code == 3
  })
}

test "whatever fails, the saved table is the old one or the new one" with scenarios {
  with_tool(() => {
    write_file("out.csv", "yesterday's table")
    check_all_or_nothing("-p places.csv a.csv -o out.csv")
  })
}

// Combines a report or two, and expects these rows below the tags, given without their quotes.
fn expect_table(
  report: Str,
  exit_code: Int,
  rows: [Str],
  list: Str = plain_places,
  second_report: Str? = none,
) {
  files: [(Str, [u8])] = [("places.csv", list), ("r.csv", report)]
  scenarios.run(main, autostart: false, files: files, () => {
    var command = "--places places.csv r.csv"
    if second_report is some(text) {
      write_file("s.csv", text)
      command += " s.csv"
    }

    result = run_command(command)
    expect result.stdout.replace("\"", "").lines()[2..] == rows
    expect result.exit_code == exit_code
  })
}

// Expects --active-only to leave just the rows for the places `kept`, and to change nothing else. A
// place is given by its code, and a note that has no place by "".
fn expect_active(
  report: Str,
  kept: [Text],
  hidden: Int,
  options: Str = "",
  list: Str = plain_places,
) {
  files: [(Str, [u8])] = [("places.csv", list), ("r.csv", report)]
  scenarios.run(main, autostart: false, files: files, () => {
    command = "--places places.csv {options} r.csv"
    full = run_command(command)
    lines = full.stdout.lines()
    rows = lines[2..].filter(line => kept.has(code_in(line)))
    expect rows.map(row => code_in(row)) == kept

    told = if hidden == 0 { "" } else { "floodtable: rows hidden: {hidden}\n" }
    expected = CommandResult {
      ..full,
      stdout: "\u{feff}" + (lines[..2] + rows).join("\n") + "\n",
      stderr: full.stderr + told,
    }

    expect run_command("--active-only {command}") == expected
    expect run_command("--active-only -o out.csv {command}")
      == CommandResult { ..expected, stdout: "" }
    expect read_file("out.csv") == expected.stdout
  })
}

fn code_in(row: Str) -> Text {
  cells = csv.rows(row, ',')[0]
  if cells[3] == "" { cells[1] } else { cells[3] }
}

test "a division of zeros is hidden, and still counts in its district's basis" with scenarios {
  report = """
    #org,#date,#adm2,#adm3,#affected+hh,#affected+ind
    DMC,2025-12-08,Mannar,Madhu,0,0
    DMC,2025-12-08,Mannar,Nanattan,300,1100
    DMC,2025-12-08,Mannar,Musali,0,0
    """
  expect_active(report, kept: ["MAN", "MAN4"], hidden: 2)
  expect_table(report, exit_code: 0, [
    "Mannar,MAN,,,reported,300,,1100,,sum: 3 of 3 divisions,DMC,2025-12-08,,"
      + "sum: 3 of 3 divisions,DMC,2025-12-08,,",
    "Mannar,MAN,Madhu,MAN3,reported,,0,,0,reported,DMC (r.csv row 2),2025-12-08,,"
      + "reported,DMC (r.csv row 2),2025-12-08,,",
    "Mannar,MAN,Nanattan,MAN4,reported,,300,,1100,reported,DMC (r.csv row 3),2025-12-08,,"
      + "reported,DMC (r.csv row 3),2025-12-08,,",
    "Mannar,MAN,Musali,MAN5,reported,,0,,0,reported,DMC (r.csv row 4),2025-12-08,,"
      + "reported,DMC (r.csv row 4),2025-12-08,,",
  ])
}

test "a district is hidden along with all of its divisions" with scenarios {
  list = "{plain_places}\nKIL,Kilinochchi,KIL1,Karachchi\nKIL,Kilinochchi,KIL3,Poonakary"
  report = """
    #org,#date,#adm2,#adm3,#affected+hh
    DMC,2025-12-08,Kilinochchi,Total,0
    DMC,2025-12-08,Kilinochchi,Karachchi,0
    DMC,2025-12-08,Kilinochchi,Poonakary,0
    DMC,2025-12-08,Mannar,Madhu,1
    DMC,2025-12-08,Mannar,Nanattan,0
    DMC,2025-12-08,Mannar,Musali,40
    """
  expect_active(report, kept: ["MAN", "MAN3", "MAN5"], hidden: 4, list: list)
}

test "any kind of count above zero keeps its row" with scenarios {
  report = """
    #org,#date,#adm2,#adm3,#affected+hh,#affected+ind,#inneed+ind
    DMC,2025-12-08,Mannar,Madhu,0,3,0
    DMC,2025-12-08,Mannar,Nanattan,0,0,0
    DMC,2025-12-08,Mannar,Musali,0,0,12
    """
  expect_active(report, kept: ["MAN", "MAN3", "MAN5"], hidden: 1)
}

test "a district whose total is zero stays if one of its divisions does" with scenarios {
  report = """
    #org,#date,#adm2,#adm3,#affected+hh,#affected+ind
    DMC,2025-12-07,Mannar,Madhu,400,1500
    DMC,2025-12-07,Mannar,Nanattan,0,0
    DMC,2025-12-07,Mannar,Musali,0,0
    DMC,2025-12-08,Mannar,Total,0,0
    """
  expect_active(report, kept: ["MAN", "MAN3"], hidden: 2)
}

test "rows are hidden by the period's counts" with scenarios {
  report = """
    #org,#date,#adm2,#adm3,#affected+hh,#affected+ind
    DMC,2025-12-07,Mannar,Madhu,400,1500
    DMC,2025-12-07,Mannar,Nanattan,0,0
    DMC,2025-12-08,Mannar,Madhu,0,0
    DMC,2025-12-08,Mannar,Nanattan,50,180
    DMC,2025-12-08,Mannar,Musali,0,0
    DMC,2025-12-09,Mannar,Musali,900,3200
    """
  expect_active(report, kept: ["MAN", "MAN4"], hidden: 2, "--from 2025-12-08 --to 2025-12-08")
}

test "if no row stays, the table still has all of its headings and hashtags" with scenarios {
  report = """
    #org,#date,#adm2,#adm3,#affected+hh,#affected+ind,#inneed+ind
    DMC,2025-12-07,Mannar,Madhu,20,70,70
    DMC,2025-12-08,Mannar,Madhu,0,0,0
    DMC,2025-12-08,Mannar,Nanattan,0,0,0
    DMC,2025-12-08,Mannar,Musali,0,0,0
    """
  expect_active(report, kept: [], hidden: 4)
}

test "a place that hasn't reported isn't hidden, even if its district says zero" with scenarios {
  report = """
    #org,#date,#adm2,#adm3,#affected+hh
    DMC,2025-12-08,Mannar,Total,0
    DMC,2025-12-08,Mannar,Madhu,0
    DMC,2025-12-08,Mannar,Nanattan,
    """
  expect_active(report, kept: ["MAN", "MAN4", "MAN5"], hidden: 1)
  expect_active(report, kept: ["M", "M1", "M3", "V", "V1"], hidden: 1, "-l ta", ambiguous_places)
}

test "nor is a disputed zero, or a note on what was left out" with scenarios {
  report = """
    #org,#date,#adm2,#adm3,#affected+hh
    Red Cross,2025-12-07,Mannar,Madhu,250
    DMC,2025-12-08,Mannar,Madhu,0
    DMC,2025-12-07,Mannar,Nanattan,0
    DMC,2025-12-08,Mannar,Nanattan,about 200
    DMC,2025-12-08,Mannar,Musali,0
    DMC,2025-12-08,Mannar,Nowhere,60
    """
  expect_active(report, kept: ["MAN", "MAN3", "MAN4", ""], hidden: 1)
}

test "nor is a place that has gone quiet, about all kinds of count or one" with scenarios {
  last = each(0, 400)
  report = """
    #org,#date,#adm2,#adm3,#affected+hh,#affected+ind
    Red Cross,2025-12-07,Mannar,Madhu,{last},
    DMC,2025-12-07,Mannar,Nanattan,0,{last}
    DMC,2025-12-08,Mannar,Nanattan,0,
    DMC,2025-12-08,Mannar,Musali,0,0
    """
  expect_active(report, kept: ["MAN", "MAN3", "MAN4"], hidden: 1, "--from 2025-12-08")
}

test "if no row is hidden, standard error says nothing about it" with scenarios {
  report = "#org,#date,#adm2,#affected+hh\nDMC,2025-12-08,Mannar,5"
  expect_active(report, kept: ["MAN", "MAN3", "MAN4", "MAN5"], hidden: 0)
}

test "a place that nobody has counted isn't hidden by another zero" with scenarios {
  report = """
    #org,#date,#adm3,#affected+hh,#affected+ind,#reached+hh
    DMC,2025-11-28,Madhu,unknown,,0
    DMC,2025-11-28,Nanattan,0,,0
    DMC,2025-11-28,Musali,,0,
    """
  expect_active(report, kept: ["MAN", "MAN3"], hidden: 2)
}

test "a zero hides its place only if it's for all the affected families or people" with scenarios {
  (tag, hides) = each(
    ("#affected+hh", true),
    ("#affected+individual+total", true),
    ("#affected+killed", false),
    ("#affected+displaced+hh", false),
    ("#affected+f", false),
    ("#inneed+ind", false),
  )
  rows = ["Madhu", "Nanattan", "Musali"].map(place => "DMC,2025-11-28,Mannar,{place},0\n").join("")
  kept: List<Text> = if hides { [] } else { ["MAN", "MAN3", "MAN4", "MAN5"] }
  expect_active("#org,#date,#adm2,#adm3,{tag}\n{rows}", kept, hidden: 4 - kept.size)
}
