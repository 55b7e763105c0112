// Compares the whole path from CSV reports to the CSV table with a slow model of README.md's rules.
import csv
import ./combined
import ./places
import ./reports { Findings }
import ./samples { place_list }
import ./sheet

// In the order of the table's rows. `cells` is how a report names the place.
table Spot        | district: Str | is_whole: Bool | cells: Str {
  mannar          | "M"           | true           | "මන්නාරම,"
  mannar_town     | "M"           | false          | "mannar,TOWN"
  madhu           | "M"           | false          | ",மடு"
  mannar_division | "M"           | false          | "Manar,Mannar"
  vavuniya        | "V"           | true           | "வவுனியா,Total"
  vavuniya_town   | "V"           | false          | "V,Town"
}

type Agency = dmc | ngo
type Day = Int where 1 <= it <= 3
type Small = Int where 0 <= it <= 9
data Said { agency: Agency, day: Day, spot: Spot, is_families: Bool, count: Small? }

fn cell(count: Int?) -> Text {
  if count is some(number) { "{number}" } else { "" }
}

// One agency has a column for each unit, and the other gives a unit in each row.
fn report_from(agency: Agency, all: [Said]) -> Text {
  var text = "#org,#date,#adm2,#adm3,"
  text += if agency is :dmc { "#affected+hh,#affected+ind\n" } else { "#affected,#unit\n" }
  for said in all.filter(each => each.agency == agency) {
    count = cell(said.count)
    counts = match (agency, said.is_families) {
      (:dmc, true) => "{count},"
      (:dmc, false) => ",{count}"
      (:ngo, true) => "{count},families"
      (:ngo, false) => "{count},people"
    }

    text += "{agency.name},2025-11-0{said.day},{said.spot.cells},{counts}\n"
  }

  text
}

// The day and the count of the newest figure, and of equally new ones the highest.
fn best(all: [Said], spot: Spot) -> (Int, Int)? {
  all
    .filter(said => said.spot == spot)
    .filter_map(said => (Int(said.day), Int(try said.count)))
    .sorted()
    .last()
}

fn expected_total(all: [Said], whole: Spot) -> Int? {
  divisions = Spot.all.filter(spot => spot.district == whole.district and not spot.is_whole)
  parts = divisions.filter_map(spot => best(all, spot))
  sum = parts.sum(part => part.1)
  some((day, count)) = best(all, whole) else return if parts.is_empty() { none } else { sum }
  fresh = parts.filter(part => part.0 >= day)
  if fresh.sum(part => part.1) > count { return sum }
  if fresh.size == divisions.size and fresh.any(part => part.0 > day) { return sum }
  count
}

fn has_conflict(all: [Said], spot: Spot) -> Bool {
  some((_, count)) = best(all, spot) else return false
  figures = all.filter(said => said.spot == spot and said.count is not none)
  figures.any(said => {
    said.count != count
      and not figures.any(other => other.agency == said.agency and other.day > said.day)
  })
}

fn table_from(files: [List<u8>]) -> List<List<Text>> {
  known = places.read(sheet.read(place_list))
  var findings = Findings {}
  for file in files {
    findings.add_report("r.csv", file, known, Moment.epoch() + 24h * 365 * 60)
  }

  csv.rows(combined.to_csv(findings, known, :en), ',')
}

test "the table's figures agree with the model" (all: List<Said>) {
  rows = table_from(Agency.all.map(agency => report_from(agency, all).into_bytes()))
  expect rows.size == 2 + Spot.all.size
  for unit in ["hh", "ind"] {
    in_unit = all.filter(said => said.is_families == (unit == "hh"))
    [totals, figures, conflicts] = [
      "#affected+{unit}+district",
      "#affected+{unit}+division",
      "#meta+conflicts+affected+{unit}",
    ].map(tag => rows[1].find(tag) else panic("no {tag}")) else panic("there are three")

    for spot in Spot.all {
      row = rows[2 + Int(spot)]
      if spot.is_whole {
        expect row[totals] == cell(expected_total(in_unit, spot)) and row[figures] == ""
      } else {
        expect row[figures] == cell(best(in_unit, spot).map(found => found.1)) and row[totals] == ""
        expect (row[conflicts] != "") == has_conflict(in_unit, spot)
      }
    }
  }
}

test "a damaged report still gives a whole table" (edits: List<(u8, u8?)>) {
  var report = concat([
    "Title\n#org,#date,#adm2,#adm3+name,#affected+hh,#affected,#unit\n",
    "DMC,2025-11-28T06:00+05:30,Mannar,மடு,\"1,200\",3.0,people\n",
  ])
  for (position, new_byte) in edits {
    at = Int(position) % report.size
    if new_byte is some(byte) {
      report[at] = byte
    } else if report.size > 1 {
      _ = report.remove(at)
    }
  }

  rows = table_from([report])
  expect rows.size >= 2 + Spot.all.size and rows.all(row => row.size == rows[0].size)
}
