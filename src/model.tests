// Compares the whole path from CSV reports to the CSV table with a slow model of README.md's rules.
import csv
import ./combined
import ./places
import ./reports { Findings }
import ./samples { place_list }
import ./sheet

// In the order of the table's rows. `cells` is how a report names the place.
table Spot        | district: Str | is_whole: Bool | cells: Str {
  mannar          | "M"           | true           | "මන්නාරම,"
  mannar_town     | "M"           | false          | "mannar,TOWN"
  madhu           | "M"           | false          | ",மடு"
  mannar_division | "M"           | false          | "Manar,Mannar"
  vavuniya        | "V"           | true           | "வவுனியா,Total"
  vavuniya_town   | "V"           | false          | "V,Town"
}

type Agency = dmc | ngo
type Day = Int where 1 <= it <= 3
type Small = Int where 0 <= it <= 9
data Said { agency: Agency, day: Day, spot: Spot, is_families: Bool, count: Small? }

fn cell(count: Int?) -> Text {
  if count is some(number) { "{number}" } else { "" }
}

// One agency has a column for each unit, and the other gives a unit in each row.
fn report_from(agency: Agency, all: [Said]) -> Text {
  var text = "#org,#date,#adm2,#adm3,"
  text += if agency is :dmc { "#affected+hh,#affected+ind\n" } else { "#affected,#unit\n" }
  for said in all.filter(each => each.agency == agency) {
    count = cell(said.count)
    counts = match (agency, said.is_families) {
      (:dmc, true) => "{count},"
      (:dmc, false) => ",{count}"
      (:ngo, true) => "{count},families"
      (:ngo, false) => "{count},people"
    }

    text += "{agency.name},2025-11-0{said.day},{said.spot.cells},{counts}\n"
  }

  text
}

// What was said with a count, which leaves out the blanks.
data Heard { agency: Agency, day: Int, count: Int }

// The figures for a place that their agencies haven't replaced, in the order that they're read.
fn standing(all: [Said], spot: Spot) -> List<Heard> {
  heard = all
    .filter(said => said.spot == spot)
    .sorted_by(said => Int(said.agency))
    .filter_map(said => Heard { agency: said.agency, day: said.day, count: try said.count })
  heard.filter(one => not heard.any(other => other.agency == one.agency and other.day > one.day))
}

// The newest figure, and of equally new ones the highest.
fn best(all: [Said], spot: Spot) -> Heard? {
  standing(all, spot).sorted_by(heard => (-heard.day, -heard.count)).first()
}

fn conflicts_for(all: [Said], spot: Spot) -> List<Heard> {
  chosen = best(all, spot) else return []
  standing(all, spot).filter(heard => heard.count != chosen.count)
}

// The cells of one row for one unit. Sources and conflicts are given without their files and rows.
data Cells {
  count: Text = "",
  basis: Text = "not reported",
  source: Text = "",
  date: Text = "",
  conflicts: List<Text> = [],
}

fn date(day: Int) -> Text { "2025-11-0{day}" }

fn conflict(heard: Heard) -> Text {
  "{heard.count} on {date(heard.day)} from {heard.agency.name}"
}

fn expected_figure(all: [Said], spot: Spot) -> Cells {
  chosen = best(all, spot) else return Cells {}
  Cells {
    count: cell(chosen.count),
    basis: "reported",
    source: chosen.agency.name,
    date: date(chosen.day),
    conflicts: conflicts_for(all, spot).map(heard => conflict(heard)),
  }
}

fn expected_sum(parts: [Heard], division_count: Int) -> Cells {
  days = parts.map(part => part.day).sorted()
  (some(first), some(last)) = (days.first(), days.last()) else return Cells {}
  kind = if parts.size == division_count { "sum" } else { "partial sum" }
  Cells {
    count: cell(parts.sum(part => part.count)),
    basis: "{kind}: {parts.size} of {division_count} divisions",
    source: Set.of(parts.map(part => copy part.agency.name)).keys().join("; "),
    date: if first == last { date(first) } else { "{date(first)}/{date(last)}" },
  }
}

fn expected_total(all: [Said], whole: Spot) -> Cells {
  divisions = Spot.all.filter(spot => spot.district == whole.district and not spot.is_whole)
  parts = divisions.filter_map(spot => best(all, spot))
  own = best(all, whole) else return expected_sum(parts, divisions.size)
  fresh = parts.filter(part => part.day >= own.day)
  sum = fresh.sum(part => part.count)
  sum_of_all = parts.sum(part => part.count)
  note = "its divisions add up to {sum_of_all}"
  if sum > own.count or (fresh.size == divisions.size and fresh.any(part => part.day > own.day)) {
    var cells = expected_sum(fresh, divisions.size)
    disputing = standing(all, whole).filter(heard => {
      heard.count != sum
        and not fresh.all(part => part.agency == heard.agency and part.day > heard.day)
    })

    // The count that the sum took over from comes first, and once, however many gave it.
    same = disputing.filter(heard => heard.count == own.count)
    listed = if same.has(own) { [own] } else { copy same.first_items(1) }
    others = disputing.filter(heard => heard.count != own.count)
    cells.conflicts = (listed + others).map(heard => conflict(heard))
    if sum_of_all > sum { cells.conflicts.push(note) }
    return cells
  }

  var cells = expected_figure(all, whole)
  if sum_of_all > own.count or (parts.size == divisions.size and sum_of_all < own.count) {
    cells.conflicts.push(note)
  }

  cells
}

fn without_citation(text: Str) -> Text { text.cut_text(" (").0 }

fn table_from(files: [List<u8>]) -> List<List<Text>> {
  known = places.read(sheet.read(place_list))
  var findings = Findings {}
  for file in files {
    findings.add_report("r.csv", file, known, Moment.epoch() + 24h * 365 * 60)
  }

  csv.rows(combined.to_csv(findings, known, :en), ',')
}

fn check_against_model(all: [Said]) {
  rows = table_from(Agency.all.map(agency => report_from(agency, all).into_bytes()))
  expect rows.size == 2 + Spot.all.size
  for unit in ["hh", "ind"] {
    in_unit = all.filter(said => said.is_families == (unit == "hh"))
    [totals, figures, basis, source, as_of, conflicts] = [
      "#affected+{unit}+district",
      "#affected+{unit}+division",
      "#status+affected+{unit}",
      "#meta+source+affected+{unit}",
      "#date+affected+{unit}",
      "#meta+conflicts+affected+{unit}",
    ].map(tag => rows[1].find(tag) else panic("no {tag}")) else panic("there are six")

    for spot in Spot.all {
      row = rows[2 + Int(spot)]
      listed = row[conflicts].split_text("; ").filter(text => text != "")
      shown = Cells {
        count: row[if spot.is_whole { totals } else { figures }],
        basis: row[basis],
        source: without_citation(row[source]),
        date: row[as_of],
        conflicts: listed.map(text => without_citation(text)),
      }

      if spot.is_whole {
        expect shown == expected_total(in_unit, spot) and row[figures] == ""
      } else {
        expect shown == expected_figure(in_unit, spot) and row[totals] == ""
      }
    }
  }
}

test "the table agrees with the model" (all: List<Said>) { check_against_model(all) }

// Figures drawn for any place and unit seldom crowd into one district, so this draws just one's.
test "it agrees when a district and its divisions all report" (
  for_district: [(Agency, Day, Small); 2],
  for_divisions: [(Agency, Day, Small?); 3],
) {
  var all = List<Said>()
  for (agency, day, count) in for_district {
    all.push(Said { agency, day, spot: :mannar, is_families: true, count })
  }

  divisions: [Spot] = [:mannar_town, :madhu, :mannar_division]
  for at, (agency, day, count) in for_divisions {
    all.push(Said { agency, day, spot: divisions[at], is_families: true, count })
  }

  check_against_model(all)
}

test "a damaged report still gives a whole table" (edits: List<(u8, u8?)>) {
  var report = concat([
    "Title\n#org,#date,#adm2,#adm3+name,#affected+hh,#affected,#unit\n",
    "DMC,2025-11-28T06:00+05:30,Mannar,மடு,\"1,200\",3.0,people\n",
  ])
  for (position, new_byte) in edits {
    at = Int(position) % report.size
    if new_byte is some(byte) {
      report[at] = byte
    } else if report.size > 1 {
      _ = report.remove(at)
    }
  }

  rows = table_from([report])
  expect rows.size >= 2 + Spot.all.size and rows.all(row => row.size == rows[0].size)
}
