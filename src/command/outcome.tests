// The tests in this folder run the real main on a simulated machine, and read its whole table.
//
// They expect it in words, since nobody can count a row's commas. A row is described like this,
// with each of its filled cells:
//
//     Mannar MAN, Madhu MAN3: conflict
//       affected+hh: 10 (reported) from DMC (r.csv row 3) on 2025-11-29
//         conflict: 900 on 2025-11-28 from DMC (r.csv row 2)
//       note: r.csv row 4: "lots" isn't a count for #affected+hh
//
// Every table has columns for affected families and people, so those two have no line if all that
// they say is "not reported".
import csv
import server/scenarios { CommandResult, run_command }
import ../main
import ../samples { plain_places }

// `rows` describes the table's rows below its hashtags, and `told` has standard error's lines.
pub data Outcome { rows: List<Text>, told: List<Text>, exit_code: Int }

pub fn Outcome.whole_table(self) -> Text { @rows.join("\n") }

const report_names: [Str] = ["r.csv", "s.csv", "t.csv"]

// Saves the list and the reports, and gives `scene` the arguments that name them.
pub fn with_files(reports: [Str], list: Str, scene: fn(Str)) {
  var files: List<(Str, [u8])> = [("places.csv", list)]
  for at, report in reports { files.push((report_names[at], report)) }
  arguments = "--places places.csv {report_names[..reports.size].join(" ")}"
  scenarios.run(main.main, autostart: false, files: files, () => scene(arguments))
}

pub fn outcome_of(reports: [Str], options: Str = "", list: Str = plain_places) -> Outcome {
  var result = CommandResult {}
  with_files(reports, list, arguments => { result = run_command("{options} {arguments}") })

  told = result.stderr.lines().map(line => copy line.trim_prefix("floodtable: "))
  expect result.stderr == told.map(line => "floodtable: {line}\n").join("")
  rows = describe_table(result.stdout, has_last_known: options.contains("--from"))
  Outcome { rows, told, exit_code: result.exit_code }
}

const standing_kinds: [Text] = ["affected+hh", "affected+ind"]

pub fn describe_table(written: Str, has_last_known: Bool = false) -> List<Text> {
  if written.is_empty() { return [] }
  rows = csv.rows(written, ',')
  tags = rows[1]
  kinds = tags
    .filter(tag => tag.ends_with("+district"))
    .map(tag => copy tag.trim_prefix("#").trim_suffix("+district"))

  // With the columns known, a description leaves only one way for its row to be written.
  expect kinds.first_items(2) == standing_kinds
  expect tags[4..] == tags_after_place(kinds, has_last_known)
  expect rows.all(row => row.size == tags.size)
  rows[2..].map(row => describe_row(row, tags, kinds))
}

fn tags_after_place(kinds: [Text], has_last_known: Bool) -> List<Text> {
  var tags: List<Text> = ["#status"]
  for kind in kinds { tags.append(["#{kind}+district", "#{kind}+division"]) }
  for kind in kinds {
    tags.append(["#status+{kind}", "#meta+source+{kind}", "#date+{kind}", "#meta+conflicts+{kind}"])
    if has_last_known { tags.push("#meta+last_known+{kind}") }
  }

  tags + ["#meta+left_out"]
}

fn describe_row(row: [Text], tags: [Text], kinds: [Text]) -> Text {
  [district, district_code, division, division_code, status, ..] = row else panic("it's too short")
  place = "{district} {district_code}".trim() + labeled(", ", "{division} {division_code}".trim())
  cells = Map.of_pairs(List.filled_by(tags.size, at => (copy tags[at], copy row[at])))

  var text = "{if place.is_empty() { "No place" } else { place }}: {status}"
  for kind in kinds {
    entry = describe_entry(cells, kind, is_division: not division_code.is_empty())
    says_nothing = entry == if place.is_empty() { "" } else { " (not reported)" }
    if says_nothing and (place.is_empty() or standing_kinds.has(kind)) { continue }
    text += "\n  {kind}:{entry}"
  }

  text + listed("\n  note: ", cells["#meta+left_out"])
}

fn describe_entry(cells: Map<Text, Text>, kind: Str, is_division: Bool) -> Text {
  (level, other) = if is_division { ("division", "district") } else { ("district", "division") }
  expect cells["#{kind}+{other}"] == ""

  basis = cells["#status+{kind}"]
  labeled(" ", cells["#{kind}+{level}"])
    + (if basis.is_empty() { "" } else { " ({basis})" })
    + labeled(" from ", cells["#meta+source+{kind}"])
    + labeled(" on ", cells["#date+{kind}"])
    + listed("\n    conflict: ", cells["#meta+conflicts+{kind}"])
    + labeled("\n    last known: ", cells.get("#meta+last_known+{kind}") else "")
}

fn labeled(label: Str, cell: Str) -> Text {
  if cell.is_empty() { "" } else { "{label}{cell}" }
}

// Puts the label before each of the cell's items.
fn listed(label: Str, cell: Str) -> Text { labeled(label, cell.replace("; ", label)) }
