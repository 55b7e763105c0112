// The command line, the files and the exit codes, on a simulated machine. The tests of what the
// table says are in command/.
import server/scenarios { CommandResult, check_all_or_nothing, read_file, run_command, write_file }
import ./command/outcome { describe_table }
import ./samples { ambiguous_places }

fn with_tool(scene: fn()) {
  files: [(Str, [u8])] = [
    ("places.csv", ambiguous_places),
    ("a.csv", "#date,#org,#adm2,#affected+hh\n2017-05-28,DMC,Mannar,100\n"),
    ("b.csv", "#adm3,#affected+ind,#org,#date\nமடு,35,NGO,2017-05-29\n"),
  ]
  scenarios.run(main, autostart: false, files: files, scene)
}

test "reports are combined, whatever their order and however often each is named" with scenarios {
  with_tool(() => {
    write_file("c.csv", "#date,#org,#adm2,#affected+hh\n2017-05-28,NGO,Mannar,100\n")
    result = run_command("--places places.csv a.csv b.csv c.csv")
    expect result.exit_code == 0 and result.stderr == ""
    expect describe_table(result.stdout)[0] == """
      Mannar M: reported
        affected+hh: 100 (reported) from DMC (a.csv row 2) on 2017-05-28
        affected+ind: 35 (partial sum: 1 of 3 divisions) from NGO on 2017-05-29
      """
    expect run_command("--places places.csv c.csv b.csv a.csv b.csv") == result
    expect run_command("-p places.csv a.csv b.csv c.csv -o out.csv") == CommandResult {}
    expect read_file("out.csv") == result.stdout
    expect describe_table(run_command("-p places.csv -l si a.csv").stdout)[0]
      .starts_with("මන්නාරම M: reported\n  affected+hh: 100 ")
  })
}

test "a report that can't be used is named, and the others are still combined" with scenarios {
  with_tool(() => {
    write_file("c.csv", "")
    problem = "c.csv: it has no row of hashtags with #adm2 or #adm3\n"
    result = run_command("-p places.csv a.csv c.csv")
    expect result.exit_code == 1 and result.stderr == "floodtable: left out {problem}"
    expect describe_table(result.stdout)[0].starts_with("Mannar M: reported\n  affected+hh: 100 ")
    expect result.stdout.ends_with(problem)
  })
}

test "a table that the command wrote isn't taken for a report" with scenarios {
  with_tool(() => {
    _ = run_command("-p places.csv a.csv -o out.csv")
    result = run_command("-p places.csv out.csv")
    expect result.exit_code == 1 and not result.stdout.contains("100")
  })
}

fn refused(message: Str) -> CommandResult {
  CommandResult { exit_code: 2, stderr: "floodtable: {message}\n" }
}

test "no table is written without all the files and a sound list of places" with scenarios {
  with_tool(() => {
    expect run_command("-p places.csv a.csv x.csv") == refused("x.csv: no such file or folder")
    expect run_command("-p b.csv a.csv") == refused("b.csv: row 2 has no #adm2+code")
    expect run_command(each("a.csv", "-p places.csv")).exit_code == 2
  })
}

test "an input is never overwritten" with scenarios {
  with_tool(() => {
    input = each("a.csv", "places.csv")
    before = read_file(input)
    expect run_command("-p places.csv a.csv -o ./{input}")
      == refused("--out would overwrite the input {input}")
    expect read_file(input) == before
  })
}

test "a table that can't be written has its own exit code" with scenarios {
  with_tool(() => {
    expect run_command("-p places.csv a.csv -o nowhere/out.csv").exit_code == 3
  })
}

test "whatever fails, the saved table is the old one or the new one" with scenarios {
  with_tool(() => {
    write_file("out.csv", "yesterday's table")
    check_all_or_nothing("-p places.csv a.csv -o out.csv")
  })
}
