// These tests run the real main on a simulated machine.
import csv
import server/scenarios { CommandResult, check_all_or_nothing, read_file, run_command, write_file }
import ./samples { plain_places, ambiguous_places }

fn with_tool(scene: fn()) {
  files: [(Str, [u8])] = [
    ("places.csv", ambiguous_places),
    ("a.csv", "#date,#org,#adm2,#affected+hh\n2017-05-28,DMC,Mannar,100\n"),
    ("b.csv", "#adm3,#affected+ind,#org,#date\nமடு,35,NGO,2017-05-29\n"),
  ]
  scenarios.run(main, autostart: false, files: files, scene)
}

test "reports are combined, whatever their order and however often each is named" with scenarios {
  with_tool(() => {
    write_file("c.csv", "#date,#org,#adm2,#affected+hh\n2017-05-28,NGO,Mannar,100\n")
    result = run_command("--places places.csv a.csv b.csv c.csv")
    expect result.exit_code == 0 and result.stderr == ""
    expect result.stdout.lines()[2]
      == "Mannar,M,,,reported,100,,35,,reported,DMC (a.csv row 2),2017-05-28,,"
        + "partial sum: 1 of 3 divisions,NGO,2017-05-29,,"
    expect run_command("--places places.csv c.csv b.csv a.csv b.csv") == result
    expect run_command("-p places.csv a.csv b.csv c.csv -o out.csv") == CommandResult {}
    expect read_file("out.csv") == result.stdout
    expect run_command("-p places.csv -l si a.csv").stdout.contains("මන්නාරම,M,,,reported,100,")
  })
}

test "a report that can't be used is named, and the others are still combined" with scenarios {
  with_tool(() => {
    write_file("c.csv", "")
    problem = "c.csv: it has no row of hashtags with #adm2 or #adm3\n"
    result = run_command("-p places.csv a.csv c.csv")
    expect result.exit_code == 1 and result.stderr == "floodtable: left out {problem}"
    expect result.stdout.contains("Mannar,M,,,reported,100,") and result.stdout.ends_with(problem)
  })
}

test "an earlier table isn't taken for a report" with scenarios {
  with_tool(() => {
    _ = run_command("-p places.csv a.csv -o out.csv")
    result = run_command("-p places.csv out.csv")
    expect result.exit_code == 1 and not result.stdout.contains("100")
  })
}

fn refused(message: Str) -> CommandResult {
  CommandResult { exit_code: 2, stderr: "floodtable: {message}\n" }
}

test "no table is written without all the files and a sound list of places" with scenarios {
  with_tool(() => {
    expect run_command("-p places.csv a.csv x.csv") == refused("x.csv: no such file or folder")
    expect run_command("-p b.csv a.csv") == refused("b.csv: row 2 has no #adm2+code")
    expect run_command(each("a.csv", "-p places.csv")).exit_code == 2
  })
}

test "an input is never overwritten" with scenarios {
  with_tool(() => {
    input = each("a.csv", "places.csv")
    before = read_file(input)
    expect run_command("-p places.csv a.csv -o ./{input}")
      == refused("--out would overwrite the input {input}")
    expect read_file(input) == before
  })
}

test "a table that can't be written has its own exit code" with scenarios {
  with_tool(() => {
    expect run_command("-p places.csv a.csv -o nowhere/out.csv").exit_code == 3
  })
}

test "whatever fails, the saved table is the old one or the new one" with scenarios {
  with_tool(() => {
    write_file("out.csv", "yesterday's table")
    check_all_or_nothing("-p places.csv a.csv -o out.csv")
  })
}

// Combines a report or two, and expects these rows below the tags, given without their quotes.
fn expect_table(
  report: Str,
  exit_code: Int,
  rows: [Str],
  list: Str = plain_places,
  second_report: Str? = none,
) {
  files: [(Str, [u8])] = [("places.csv", list), ("r.csv", report)]
  scenarios.run(main, autostart: false, files: files, () => {
    var command = "--places places.csv r.csv"
    if second_report is some(text) {
      write_file("s.csv", text)
      command += " s.csv"
    }

    result = run_command(command)
    expect result.stdout.replace("\"", "").lines()[2..] == rows
    expect result.exit_code == exit_code
  })
}

// Runs one report with these options. `rows` are the table's below its tags, and `told` is standard
// error's lines. Both are given without their quotes.
fn expect_period(options: Str, report: Str, exit_code: Int, rows: [Str], told: [Str]) {
  files: [(Str, [u8])] = [("places.csv", plain_places), ("r.csv", report)]
  scenarios.run(main, autostart: false, files: files, () => {
    result = run_command("--places places.csv {options} r.csv")
    expect result.stdout.replace("\"", "").lines()[2..] == rows
    expect result.stderr.replace("\"", "") == told.map(line => "floodtable: {line}\n").join("")
    expect result.exit_code == exit_code
  })
}

test "a row after the period gives no figure, note or column, and is counted" with scenarios {
  report = """
    #org,#date,#adm2,#adm3,#affected+hh,#affected+displaced+hh
    DMC,2025-11-28 09:00,Mannar,Madhu,200,
    DMC,2025-11-29 09:00,Mannar,Madhu,300,
    DMC,2025-11-29,Mannar,Nanattan,40,
    DMC,2025-11-29 09:01,Mannar,Madhu,900,15
    DMC,2025-11-30,Mannar,Musali,lots,
    DMC,2025-11-30,Mannar,Nowhere,5,
    """
  rows: [Str] = [
    "Mannar,MAN,,,reported,340,,,,partial sum: 2 of 3 divisions,DMC,2025-11-29/2025-11-29T09:00,"
      + ",not reported,,,,",
    "Mannar,MAN,Madhu,MAN3,reported,,300,,,reported,DMC (r.csv row 3),2025-11-29T09:00,"
      + ",not reported,,,,",
    "Mannar,MAN,Nanattan,MAN4,reported,,40,,,reported,DMC (r.csv row 4),2025-11-29,"
      + ",not reported,,,,",
    "Mannar,MAN,Musali,MAN5,not reported,,,,,not reported,,,,not reported,,,,",
  ]
  expect_period("--to '2025-11-29 09:00'", report, exit_code: 0, rows, ["rows after the period: 3"])
}

test "a column keeps its note, and so does a row whose date can't be trusted" with scenarios {
  report = """
    #org,#date,#adm2,#adm3,#affected+hh,#displaced
    DMC,2025-11-30,Mannar,Madhu,1,200,7
    DMC,2205-11-30,Mannar,Madhu,5,
    DMC,2025-11-30,Mannar,Musali,,
    DMC,2025-11-30,Total,,5,7
    DMC,2025-11-30,Mannar,900
    """
  column = "r.csv: the column #displaced needs +hh for families or +ind for people"
  too_wide = "r.csv row 2: it has more cells than there are columns"
  future = "r.csv row 3: 2205-11-30 is in the future"
  rows: [Str] = [
    "Mannar,MAN,,,not reported,,,,,not reported,,,,not reported,,,,",
    "Mannar,MAN,Madhu,MAN3,left out,,,,,not reported,,,,not reported,,,,{future}",
    "Mannar,MAN,Nanattan,MAN4,not reported,,,,,not reported,,,,not reported,,,,",
    "Mannar,MAN,Musali,MAN5,not reported,,,,,not reported,,,,not reported,,,,",
    ",,,,left out,,,,,,,,,,,,,{column}",
    ",,,,left out,,,,,,,,,,,,,{too_wide}",
  ]
  expect_period("--to 2025-11-29", report, exit_code: 1, rows, [
    "left out {column}",
    "left out {too_wide}",
    "left out {future}",
    "rows after the period: 3",
  ])
}

test "no table is written for a time that can't be read" with scenarios {
  with_tool(() => {
    time = each("", "yesterday", "03/04/2025", "2017-05-28 08:00-17:00")
    option = each("--from", "--to")
    expect run_command("-p places.csv a.csv {option} '{time}'")
      == refused("{option}: \"{time}\" isn't a date like 2025-11-28")
  })
}

test "nor for a period that ends before it starts" with scenarios {
  with_tool(() => {
    expect run_command("-p places.csv --from 2025-11-29 --to 2025-11-28 a.csv")
      == refused("the period ends before it starts")
  })
}

test "a division that has gone quiet is overdue, and keeps its last known figure" with scenarios {
  report = """
    #org,#date,#adm2,#adm3,#affected+hh
    Relief Team,2025-11-27,Mannar,Madhu,650
    DMC,2025-11-28 09:00,Mannar,Nanattan,400
    DMC,2025-11-29 09:00,Mannar,Madhu,300
    """
  rows: [Str] = [
    "Mannar,MAN,,,reported,300,,,,partial sum: 1 of 3 divisions,DMC,2025-11-29T09:00,,"
      + "700 on 2025-11-28T09:00/2025-11-29T09:00 from DMC (partial sum: 2 of 3 divisions),"
      + "not reported,,,,,",
    "Mannar,MAN,Madhu,MAN3,reported,,300,,,reported,DMC (r.csv row 4),2025-11-29T09:00,,,"
      + "not reported,,,,,",
    "Mannar,MAN,Nanattan,MAN4,overdue,,,,,overdue,,,,"
      + "400 on 2025-11-28T09:00 from DMC (r.csv row 3),not reported,,,,,",
    "Mannar,MAN,Musali,MAN5,not reported,,,,,not reported,,,,,not reported,,,,,",
  ]
  expect_period("--from 2025-11-29", report, exit_code: 0, rows, told: [
    "nothing from Relief Team since 2025-11-27",
  ])
}

test "a district's stale figure is last known, beside a partial sum" with scenarios {
  report = """
    #org,#date,#adm2,#adm3,#affected+hh
    DMC,2025-11-28 18:00,Mannar,Total,5000
    Relief Team,2025-11-29,Mannar,Madhu,100
    Red Cross,2025-11-29,Mannar,Madhu,90
    """
  rows: [Str] = [
    "Mannar,MAN,,,reported,100,,,,partial sum: 1 of 3 divisions,Relief Team,2025-11-29,,"
      + "5000 on 2025-11-28T18:00 from DMC (r.csv row 2),not reported,,,,,",
    "Mannar,MAN,Madhu,MAN3,conflict,,100,,,reported,Relief Team (r.csv row 3),2025-11-29,"
      + "90 on 2025-11-29 from Red Cross (r.csv row 4),,not reported,,,,,",
    "Mannar,MAN,Nanattan,MAN4,not reported,,,,,not reported,,,,,not reported,,,,,",
    "Mannar,MAN,Musali,MAN5,not reported,,,,,not reported,,,,,not reported,,,,,",
  ]
  expect_period("--from 2025-11-29", report, exit_code: 0, rows, told: [
    "nothing from DMC since 2025-11-28T18:00",
  ])
}

test "stale figures are no conflict, and no last known figure beside a newer total" with scenarios {
  report = """
    #org,#date,#adm2,#adm3,#affected+hh
    DMC,2025-11-27,Mannar,Madhu,900
    DMC,2025-11-27,Mannar,Nanattan,400
    DMC,2025-11-29 09:00,Mannar,Madhu,500
    DMC,2025-11-29 09:00,Mannar,Total,500
    """
  rows: [Str] = [
    "Mannar,MAN,,,reported,500,,,,reported,DMC (r.csv row 5),2025-11-29T09:00,,,not reported,,,,,",
    "Mannar,MAN,Madhu,MAN3,reported,,500,,,reported,DMC (r.csv row 4),2025-11-29T09:00,,,"
      + "not reported,,,,,",
    "Mannar,MAN,Nanattan,MAN4,overdue,,,,,overdue,,,,400 on 2025-11-27 from DMC (r.csv row 3),"
      + "not reported,,,,,",
    "Mannar,MAN,Musali,MAN5,not reported,,,,,not reported,,,,,not reported,,,,,",
  ]
  expect_period("--from '2025-11-29 09:00'", report, exit_code: 0, rows, told: [])
}

test "a figure with no time is in the period if any of its day is" with scenarios {
  report = """
    #org,#date,#adm2,#adm3,#affected+hh
    DMC,2025-11-28,Mannar,Madhu,70
    DMC,2025-11-28 06:00,Mannar,Madhu,60
    DMC,2025-11-28 08:59,Mannar,Nanattan,0
    DMC,2025-11-29,Mannar,Nanattan,800
    DMC,2025-11-28 23:59,Mannar,Musali,5
    """
  rows: [Str] = [
    "Mannar,MAN,,,reported,75,,,,partial sum: 2 of 3 divisions,DMC,2025-11-28/2025-11-28T23:59,,"
      + "65 on 2025-11-28T06:00/2025-11-28T23:59 from DMC (sum: 3 of 3 divisions),not reported,,,"
      + ",,",
    "Mannar,MAN,Madhu,MAN3,reported,,70,,,reported,DMC (r.csv row 2),2025-11-28,,"
      + "60 on 2025-11-28T06:00 from DMC (r.csv row 3),not reported,,,,,",
    "Mannar,MAN,Nanattan,MAN4,overdue,,,,,overdue,,,,"
      + "0 on 2025-11-28T08:59 from DMC (r.csv row 4),not reported,,,,,",
    "Mannar,MAN,Musali,MAN5,reported,,5,,,reported,DMC (r.csv row 6),2025-11-28T23:59,,,"
      + "not reported,,,,,",
  ]
  expect_period("--from '2025-11-28 09:00' --to 2025-11-28", report, exit_code: 0, rows, told: [
    "rows after the period: 1",
  ])
}

test "a kind of count that has only stale figures keeps its columns" with scenarios {
  report = """
    #org,#date,#adm2,#adm3,#affected+hh,#affected+ind,#affected+displaced+hh
    DMC,2025-11-28,Mannar,Madhu,200,800,30
    DMC,2025-11-29,Mannar,Madhu,250,,
    """
  rows: [Str] = [
    "Mannar,MAN,,,reported,250,,,,,,partial sum: 1 of 3 divisions,DMC,2025-11-29,,,overdue,,,,"
      + "800 on 2025-11-28 from DMC (partial sum: 1 of 3 divisions),overdue,,,,"
      + "30 on 2025-11-28 from DMC (partial sum: 1 of 3 divisions),",
    "Mannar,MAN,Madhu,MAN3,reported,,250,,,,,reported,DMC (r.csv row 3),2025-11-29,,,overdue,,,,"
      + "800 on 2025-11-28 from DMC (r.csv row 2),overdue,,,,"
      + "30 on 2025-11-28 from DMC (r.csv row 2),",
    "Mannar,MAN,Nanattan,MAN4,not reported,,,,,,,not reported,,,,,not reported,,,,,not reported,,"
      + ",,,",
    "Mannar,MAN,Musali,MAN5,not reported,,,,,,,not reported,,,,,not reported,,,,,not reported,,,,"
      + ",",
  ]
  expect_period("--from 2025-11-29", report, exit_code: 0, rows, told: [])
}

test "bad rows keep their notes, and an overdue place is still overdue" with scenarios {
  report = """
    #org,#date,#adm2,#adm3,#affected+hh
    DMC,2025-11-28,Mannar,Madhu,900
    DMC,2205-11-29,Mannar,Madhu,950
    DMC,03/04/2025,Mannar,Nanattan,40
    DMC,2025-11-27,Mannar,Musali,lots
    """
  rows: [Str] = [
    "Mannar,MAN,,,overdue,,,,,overdue,,,,"
      + "900 on 2025-11-28 from DMC (partial sum: 1 of 3 divisions),not reported,,,,,",
    "Mannar,MAN,Madhu,MAN3,overdue,,,,,overdue,,,,900 on 2025-11-28 from DMC (r.csv row 2),"
      + "not reported,,,,,r.csv row 3: 2205-11-29 is in the future",
    "Mannar,MAN,Nanattan,MAN4,left out,,,,,not reported,,,,,not reported,,,,,"
      + "r.csv row 4: 03/04/2025 isn't a date like 2025-11-28",
    "Mannar,MAN,Musali,MAN5,left out,,,,,not reported,,,,,not reported,,,,,"
      + "r.csv row 5: lots isn't a count for #affected+hh",
  ]
  expect_period("--from 2025-11-29 --to 2025-11-29", report, exit_code: 1, rows, told: [
    "left out r.csv row 3: 2205-11-29 is in the future",
    "left out r.csv row 4: 03/04/2025 isn't a date like 2025-11-28",
    "left out r.csv row 5: lots isn't a count for #affected+hh",
    "nothing from DMC since 2025-11-28",
  ])
}

test "with --from, each kind's last known figure comes just after its conflicts" with scenarios {
  with_tool(() => {
    lines = run_command("-p places.csv --from 2017-05-01 a.csv").stdout.replace("\"", "").lines()
    expect lines[0].contains(",Conflicts for affected families,Last known affected families,Basis ")
    expect lines[0].ends_with(",Conflicts for affected people,Last known affected people,Left out")
    expect lines[1].contains(",#meta+conflicts+affected+hh,#meta+last_known+affected+hh,#status+")
    expect lines[1].ends_with(
      "+conflicts+affected+ind,#meta+last_known+affected+ind,#meta+left_out"
    )
  })
}

test "silent sources are listed once each, by their newest figure and then by name" with scenarios {
  with_tool(() => {
    write_file(
      "c.csv",
      """
        #org,#date,#adm2,#affected+hh,#affected+ind
        Relief Team,2017-05-27,Mannar,1,
        RELIEF TEAM,2017-05-28,Vavuniya,,2
        relief team,2017-05-26,Mannar,3,
        army,2017-05-28,Mannar,4,
        army,2017-05-29,Mannar,,
        army,2017-05-30,Mannar,5,
        Navy,2017-05-29 06:00,Mannar,6,
        Navy,2017-05-29,Vavuniya,,7
        Air Force,2017-05-29 06:00,Mannar,8,
        ,2017-05-20,Mannar,9,
        """,
    )
    result = run_command("-p places.csv --from 2017-05-29T09:00 --to 2017-05-29 a.csv b.csv c.csv")
    expect result.exit_code == 0
    expect result.stderr.lines() == [
      "floodtable: rows after the period: 1",
      "floodtable: nothing from c.csv since 2017-05-20",
      "floodtable: nothing from army since 2017-05-28",
      "floodtable: nothing from DMC since 2017-05-28",
      "floodtable: nothing from RELIEF TEAM since 2017-05-28",
      "floodtable: nothing from Air Force since 2017-05-29T06:00",
    ]
  })
}

// Expects --active-only to leave just the rows for the places `kept`, and to change nothing else. A
// place is given by its code, and a note that has no place by "".
fn expect_active(
  report: Str,
  kept: [Text],
  hidden: Int,
  options: Str = "",
  list: Str = plain_places,
) {
  files: [(Str, [u8])] = [("places.csv", list), ("r.csv", report)]
  scenarios.run(main, autostart: false, files: files, () => {
    command = "--places places.csv {options} r.csv"
    full = run_command(command)
    lines = full.stdout.lines()
    rows = lines[2..].filter(line => kept.has(code_in(line)))
    expect rows.map(row => code_in(row)) == kept

    told = if hidden == 0 { "" } else { "floodtable: rows hidden: {hidden}\n" }
    expected = CommandResult {
      ..full,
      stdout: "\u{feff}" + (lines[..2] + rows).join("\n") + "\n",
      stderr: full.stderr + told,
    }

    expect run_command("--active-only {command}") == expected
    expect run_command("--active-only -o out.csv {command}")
      == CommandResult { ..expected, stdout: "" }
    expect read_file("out.csv") == expected.stdout
  })
}

fn code_in(row: Str) -> Text {
  cells = csv.rows(row, ',')[0]
  if cells[3] == "" { cells[1] } else { cells[3] }
}

test "a division of zeros is hidden, and still counts in its district's basis" with scenarios {
  report = """
    #org,#date,#adm2,#adm3,#affected+hh,#affected+ind
    DMC,2025-12-08,Mannar,Madhu,0,0
    DMC,2025-12-08,Mannar,Nanattan,300,1100
    DMC,2025-12-08,Mannar,Musali,0,0
    """
  expect_active(report, kept: ["MAN", "MAN4"], hidden: 2)
  expect_table(report, exit_code: 0, [
    "Mannar,MAN,,,reported,300,,1100,,sum: 3 of 3 divisions,DMC,2025-12-08,,"
      + "sum: 3 of 3 divisions,DMC,2025-12-08,,",
    "Mannar,MAN,Madhu,MAN3,reported,,0,,0,reported,DMC (r.csv row 2),2025-12-08,,"
      + "reported,DMC (r.csv row 2),2025-12-08,,",
    "Mannar,MAN,Nanattan,MAN4,reported,,300,,1100,reported,DMC (r.csv row 3),2025-12-08,,"
      + "reported,DMC (r.csv row 3),2025-12-08,,",
    "Mannar,MAN,Musali,MAN5,reported,,0,,0,reported,DMC (r.csv row 4),2025-12-08,,"
      + "reported,DMC (r.csv row 4),2025-12-08,,",
  ])
}

test "a district is hidden along with all of its divisions" with scenarios {
  list = "{plain_places}\nKIL,Kilinochchi,KIL1,Karachchi\nKIL,Kilinochchi,KIL3,Poonakary"
  report = """
    #org,#date,#adm2,#adm3,#affected+hh
    DMC,2025-12-08,Kilinochchi,Total,0
    DMC,2025-12-08,Kilinochchi,Karachchi,0
    DMC,2025-12-08,Kilinochchi,Poonakary,0
    DMC,2025-12-08,Mannar,Madhu,1
    DMC,2025-12-08,Mannar,Nanattan,0
    DMC,2025-12-08,Mannar,Musali,40
    """
  expect_active(report, kept: ["MAN", "MAN3", "MAN5"], hidden: 4, list: list)
}

test "any kind of count above zero keeps its row" with scenarios {
  report = """
    #org,#date,#adm2,#adm3,#affected+hh,#affected+ind,#inneed+ind
    DMC,2025-12-08,Mannar,Madhu,0,3,0
    DMC,2025-12-08,Mannar,Nanattan,0,0,0
    DMC,2025-12-08,Mannar,Musali,0,0,12
    """
  expect_active(report, kept: ["MAN", "MAN3", "MAN5"], hidden: 1)
}

test "a district whose total is zero stays if one of its divisions does" with scenarios {
  report = """
    #org,#date,#adm2,#adm3,#affected+hh,#affected+ind
    DMC,2025-12-07,Mannar,Madhu,400,1500
    DMC,2025-12-07,Mannar,Nanattan,0,0
    DMC,2025-12-07,Mannar,Musali,0,0
    DMC,2025-12-08,Mannar,Total,0,0
    """
  expect_active(report, kept: ["MAN", "MAN3"], hidden: 2)
}

test "rows are hidden by the period's counts" with scenarios {
  report = """
    #org,#date,#adm2,#adm3,#affected+hh,#affected+ind
    DMC,2025-12-07,Mannar,Madhu,400,1500
    DMC,2025-12-07,Mannar,Nanattan,0,0
    DMC,2025-12-08,Mannar,Madhu,0,0
    DMC,2025-12-08,Mannar,Nanattan,50,180
    DMC,2025-12-08,Mannar,Musali,0,0
    DMC,2025-12-09,Mannar,Musali,900,3200
    """
  expect_active(report, kept: ["MAN", "MAN4"], hidden: 2, "--from 2025-12-08 --to 2025-12-08")
}

test "if no row stays, the table still has all of its headings and hashtags" with scenarios {
  report = """
    #org,#date,#adm2,#adm3,#affected+hh,#affected+ind,#inneed+ind
    DMC,2025-12-07,Mannar,Madhu,20,70,70
    DMC,2025-12-08,Mannar,Madhu,0,0,0
    DMC,2025-12-08,Mannar,Nanattan,0,0,0
    DMC,2025-12-08,Mannar,Musali,0,0,0
    """
  expect_active(report, kept: [], hidden: 4)
}

test "a place that hasn't reported isn't hidden, even if its district says zero" with scenarios {
  report = """
    #org,#date,#adm2,#adm3,#affected+hh
    DMC,2025-12-08,Mannar,Total,0
    DMC,2025-12-08,Mannar,Madhu,0
    DMC,2025-12-08,Mannar,Nanattan,
    """
  expect_active(report, kept: ["MAN", "MAN4", "MAN5"], hidden: 1)
  expect_active(report, kept: ["M", "M1", "M3", "V", "V1"], hidden: 1, "-l ta", ambiguous_places)
}

test "nor is a disputed zero, or a note on what was left out" with scenarios {
  report = """
    #org,#date,#adm2,#adm3,#affected+hh
    Red Cross,2025-12-07,Mannar,Madhu,250
    DMC,2025-12-08,Mannar,Madhu,0
    DMC,2025-12-07,Mannar,Nanattan,0
    DMC,2025-12-08,Mannar,Nanattan,about 200
    DMC,2025-12-08,Mannar,Musali,0
    DMC,2025-12-08,Mannar,Nowhere,60
    """
  expect_active(report, kept: ["MAN", "MAN3", "MAN4", ""], hidden: 1)
}

test "nor is a place that has gone quiet, about all kinds of count or one" with scenarios {
  last = each(0, 400)
  report = """
    #org,#date,#adm2,#adm3,#affected+hh,#affected+ind
    Red Cross,2025-12-07,Mannar,Madhu,{last},
    DMC,2025-12-07,Mannar,Nanattan,0,{last}
    DMC,2025-12-08,Mannar,Nanattan,0,
    DMC,2025-12-08,Mannar,Musali,0,0
    """
  expect_active(report, kept: ["MAN", "MAN3", "MAN4"], hidden: 1, "--from 2025-12-08")
}

test "if no row is hidden, standard error says nothing about it" with scenarios {
  report = "#org,#date,#adm2,#affected+hh\nDMC,2025-12-08,Mannar,5"
  expect_active(report, kept: ["MAN", "MAN3", "MAN4", "MAN5"], hidden: 0)
}

test "a place that nobody has counted isn't hidden by another zero" with scenarios {
  report = """
    #org,#date,#adm3,#affected+hh,#affected+ind,#reached+hh
    DMC,2025-11-28,Madhu,unknown,,0
    DMC,2025-11-28,Nanattan,0,,0
    DMC,2025-11-28,Musali,,0,
    """
  expect_active(report, kept: ["MAN", "MAN3"], hidden: 2)
}

test "a zero hides its place only if it's for all the affected families or people" with scenarios {
  (tag, hides) = each(
    ("#affected+hh", true),
    ("#affected+individual+total", true),
    ("#affected+killed", false),
    ("#affected+displaced+hh", false),
    ("#affected+f", false),
    ("#inneed+ind", false),
  )
  rows = ["Madhu", "Nanattan", "Musali"].map(place => "DMC,2025-11-28,Mannar,{place},0\n").join("")
  kept: List<Text> = if hides { [] } else { ["MAN", "MAN3", "MAN4", "MAN5"] }
  expect_active("#org,#date,#adm2,#adm3,{tag}\n{rows}", kept, hidden: 4 - kept.size)
}

test "a period that ends at 24:00 doesn't take in the next day" with scenarios {
  with_tool(() => {
    option = each("--to", "--from")
    expect run_command("-p places.csv {option} '2025-11-28 24:00' a.csv")
      == refused("{option}: \"2025-11-28 24:00\" isn't a date like 2025-11-28")
  })
}
