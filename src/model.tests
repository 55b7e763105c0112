// Compares the whole path from CSV reports to the CSV table with a slow model of README.md's rules.
import csv
import ./combined
import ./periods { Period }
import ./samples { ambiguous_places, findings_in, places_in }
import ./silence

// In the order of the table's rows. `cells` is how a report names the place.
table Spot        | district: Str | division: Str | is_whole: Bool | cells: Str {
  mannar          | "M"           | ""            | true           | "මන්නාරම,"
  mannar_town     | "M"           | "M1"          | false          | "mannar,TOWN"
  madhu           | "M"           | "M2"          | false          | ",மடு"
  mannar_division | "M"           | "M3"          | false          | "Manar,Mannar"
  vavuniya        | "V"           | ""            | true           | "வவுனியா,Total"
  vavuniya_town   | "V"           | "V1"          | false          | "V,Town"
}

// In the order that they're read. Each row gives a unit, and in the wide file so does each tag.
table File | path: Str   | count_tags: Str {
  wide     | "wide.csv"  | "#affected+hh,#affected+ind,#affected+displaced+hh,#affected+ind+displaced,#unit"
  long     | "long.csv"  | "#affected,#affected+displaced,#unit"
  later    | "later.csv" | "#affected+total,#affected+displaced,#meta+unit"
}

// A row whose agency is unnamed has its file for its source.
type Agency = dmc | ngo | unnamed

table Kind           | tag: Str                 | is_displaced: Bool | unit: Str {
  families           | "affected+hh"            | false              | "families"
  people             | "affected+ind"           | false              | "people"
  displaced_families | "affected+displaced+hh"  | true               | "Households"
  displaced_people   | "affected+displaced+ind" | true               | "நபர்கள்"
}

type Day = Int where 1 <= it <= 3

// What a report writes after the date, and what the table does. `minute` is on Sri Lanka's clock.
table Time     | written: Str | minute: Int | shown: Str {
  date_alone   | ""           | 0           | ""
  midnight     | " 00:00:00"  | 0           | ""
  first_minute | " 00:01"     | 1           | "T00:01"
  utc_midnight | "T00:00:00Z" | 330         | "T05:30"
  last_minute  | " 23:59"     | 1439        | "T23:59"
}

// `cells` is what a report has in its two columns of causes.
table Cause      | cells: Str         | meaning: Str? {
  unstated       | ","                | none
  not_applicable | "n/a,-"            | none
  flood          | "Flood,"           | "flood"
  flood_second   | "Unknown,FLOOD."   | "flood"
  landslide      | "Land slide,Flood" | "landslide"
}

type Small = Int where 0 <= it <= 9

// What can keep a row's count out of the table. `place` is written instead of the spot's names.
table Flaw            | place: Str?     | reason: Str {
  grand_total         | "Grand total,"  | ""
  subtotal            | "Sub-total,"    | `unknown district "Sub-total"`
  total_with_division | "Total,Madhu"   | `unknown district "Total"`
  unknown_division    | "Mannar,Madhoo" | `unknown division "Madhoo"`
  shared_name         | ",Town"         | `"Town" could be M1 or V1`
  wrong_district      | "V,Madhu"       | `"Madhu" isn't a division of "V"`
  no_place            | ",Total"        | "it names no place"
  too_wide            | none            | "it has more cells than there are columns"
  pasted              | none            | "its cells may have run together"
  village             | none            | `it counts only "Camp", and not a whole district or division`
  bad_date            | none            | `"03/04/2025" isn't a date like 2025-11-28`
  future_date         | none            | "2052-11-01 is in the future"
  bad_count           | none            | `"lots" isn't a count for `
  bad_unit            | none            | `"houses" isn't families or people`
}

// One row of one report.
data Said {
  file: File,
  agency: Agency,
  day: Day,
  time: Time = :date_alone,
  cause: Cause = :unstated,
  spot: Spot,
  kind: Kind,
  count: Small?,
  flaw: Flaw? = none,
}

fn cell(count: Int?) -> Text {
  if count is some(number) { "{number}" } else { "" }
}

fn date(day: Int) -> Text { "2025-11-0{day}" }

// Each file spells an agency's name in its own way.
fn Said.org(self) -> Text {
  if @agency is :unnamed { return "" }
  match @file {
    :wide => @agency.name
    :long => @agency.name.upper_ascii()
    :later => "{@agency.name}."
  }
}

fn Said.row(self) -> Text {
  count = if @flaw == Flaw.bad_count { "lots" } else { cell(@count) }
  unit = if @flaw == Flaw.bad_unit { "houses" } else { @kind.unit }
  counts = if @file is :wide {
    Kind.all.map(kind => if kind == @kind { count } else { "" }).join(",")
  } else if @kind.is_displaced {
    ",{count}"
  } else {
    "{count},"
  }

  day = match @flaw {
    some(:bad_date) => "03/04/2025"
    some(:future_date) => "2052-11-01"
    else => date(@day) + @time.written
  }

  place = @flaw?.place else @spot.cells
  village = if @flaw == Flaw.village { "Camp" } else { "" }
  extra = if @flaw == Flaw.too_wide { ",200" } else { "" }
  row = "{@org()},{day},{place},{village},{@cause.cells},{counts},{unit}{extra}\n"
  if @flaw == Flaw.pasted { row.replace(",", ";") } else { row }
}

// One end of a period.
data When { day: Day, time: Time }

fn When.written(self) -> Text { date(@day) + @time.written }

fn When.first_minute(self) -> Int { 1440 * @day + @time.minute }

fn When.last_minute(self) -> Int {
  @first_minute() + if @time.minute == 0 { 1439 } else { 0 }
}

// The options on the command line.
data Asked { from: When? = none, to: When? = none }

fn Asked.is_backwards(self) -> Bool {
  @from is some(start) and @to is some(end) and end.last_minute() < start.first_minute()
}

fn Said.is_skipped(self, asked: Asked) -> Bool {
  if @flaw is some(:too_wide | :pasted | :bad_date | :future_date) { return false }
  asked.to is some(end) and When { day: @day, time: @time }.first_minute() > end.last_minute()
}

fn report_in(file: File, all: [Said]) -> List<u8> {
  rows = all.filter(said => said.file == file).map(said => said.row())
  concat(["#org,#date,#adm2,#adm3,#loc,#cause+type,#cause,{file.count_tags}\n", rows.join("")])
}

// A row with a count. `who` tells sources apart, and `source` is how this row spells its own.
data Heard {
  spot: Spot,
  kind: Kind,
  who: Text,
  source: Text,
  place: Text,
  day: Day,
  time: Time,
  cause: Cause,
  count: Int,
}

fn Heard.minute(self) -> Int { 1440 * @day + @time.minute }

fn Heard.date(self) -> Text { date(@day) + @time.shown }

fn Heard.is_stale(self, asked: Asked) -> Bool {
  asked.from is some(start) and When { day: @day, time: @time }.last_minute() < start.first_minute()
}

fn Heard.replaces(self, older: Heard) -> Bool {
  if @cause.meaning is some(cause) and older.cause.meaning != cause { return false }
  is_later_that_day = @day == older.day and 0 < older.time.minute < @time.minute
  @who == older.who and (@day > older.day or is_later_that_day)
}

// The figures, in the order that they're read.
fn heard_in(all: [Said], asked: Asked) -> List<Heard> {
  var heard = List<Heard>()
  for file in File.all {
    for at, said in all.filter(each => each.file == file) {
      if said.flaw is not none or said.is_skipped(asked) { continue }
      count = said.count else continue
      is_named = said.agency is not :unnamed
      heard.push(Heard {
        spot: said.spot,
        kind: said.kind,
        who: if is_named { said.agency.name } else { file.path },
        source: if is_named { said.org() } else { file.path },
        place: "{file.path} row {at + 2}",
        day: said.day,
        time: said.time,
        cause: said.cause,
        count,
      })
    }
  }

  heard
}

// `spot` is none if the row's place isn't known.
data Note { spot: Spot?, text: Text }

// Each row that isn't sound has a note, unless it's a grand total or plainly has no count.
fn notes_on(all: [Said], asked: Asked) -> List<Note> {
  var notes = List<Note>()
  for file in File.all {
    for at, said in all.filter(each => each.file == file) {
      flaw = said.flaw else continue
      if flaw is :grand_total or said.is_skipped(asked) { continue }
      if said.count is none and flaw is not :bad_count | :too_wide | :pasted { continue }
      var text = "{file.path} row {at + 2}: {flaw.reason}"
      if flaw is :bad_count {
        column = if file is :wide { Int(said.kind) } else if said.kind.is_displaced { 1 } else { 0 }
        text += file.count_tags.split(',').list()[column]
      }

      is_placed = flaw.place is none and flaw is not :too_wide | :pasted
      notes.push(Note { spot: if is_placed { said.spot } else { none }, text })
    }
  }

  notes
}

// The figures for a place that their sources haven't replaced.
fn standing(all: [Heard], spot: Spot) -> List<Heard> {
  heard = all.filter(one => one.spot == spot)
  heard.filter(one => not heard.any(other => other.replaces(one)))
}

// The newest figure, and of equally new ones the highest.
fn best(all: [Heard], spot: Spot) -> Heard? {
  standing(all, spot).sorted_by(heard => (-heard.minute(), -heard.count)).first()
}

fn conflicts_for(all: [Heard], spot: Spot) -> List<Heard> {
  chosen = best(all, spot) else return []
  standing(all, spot).filter(heard => heard.count != chosen.count)
}

// The cells of one row for one kind of count.
data Cells {
  count: Text = "",
  basis: Text = "not reported",
  source: Text = "",
  date: Text = "",
  conflicts: List<Text> = [],
  last_known: Text = "",
}

fn conflict(heard: Heard) -> Text {
  "{heard.count} on {heard.date()} from {heard.source} ({heard.place})"
}

fn expected_figure(all: [Heard], spot: Spot) -> Cells {
  chosen = best(all, spot) else return Cells {}
  Cells {
    count: cell(chosen.count),
    basis: "reported",
    source: "{chosen.source} ({chosen.place})",
    date: chosen.date(),
    conflicts: conflicts_for(all, spot).map(heard => conflict(heard)),
  }
}

fn expected_sum(parts: [Heard], division_count: Int) -> Cells {
  dates = parts.sorted_by(part => part.minute()).map(part => part.date())
  (some(first), some(last)) = (dates.first(), dates.last()) else return Cells {}
  kind = if parts.size == division_count { "sum" } else { "partial sum" }
  firsts = parts.filter(part => parts.first_where(other => other.who == part.who) == part)
  Cells {
    count: cell(parts.sum(part => part.count)),
    basis: "{kind}: {parts.size} of {division_count} divisions",
    source: firsts.map(part => copy part.source).join("; "),
    date: if first == last { first } else { "{first}/{last}" },
  }
}

fn expected_total(all: [Heard], whole: Spot) -> Cells {
  divisions = Spot.all.filter(spot => spot.district == whole.district and not spot.is_whole)
  parts = divisions.filter_map(spot => best(all, spot))
  own = best(all, whole) else return expected_sum(parts, divisions.size)
  fresh = parts.filter(part => part.minute() >= own.minute())
  sum = fresh.sum(part => part.count)
  sum_of_all = parts.sum(part => part.count)
  note = "its divisions add up to {sum_of_all}"
  has_newer = fresh.any(part => part.minute() > own.minute())
  if sum > own.count or (fresh.size == divisions.size and has_newer) {
    var cells = expected_sum(fresh, divisions.size)
    disputing = standing(all, whole).filter(heard => {
      heard.count != sum and not fresh.all(part => part.replaces(heard))
    })

    // The count that the sum took over from comes first, and once, however many gave it.
    same = disputing.filter(heard => heard.count == own.count)
    listed = if same.has(own) { [own] } else { copy same.first_items(1) }
    others = disputing.filter(heard => heard.count != own.count)
    cells.conflicts = (listed + others).map(heard => conflict(heard))
    if sum_of_all > sum { cells.conflicts.push(note) }
    return cells
  }

  var cells = expected_figure(all, whole)
  if sum_of_all > own.count or (parts.size == divisions.size and sum_of_all < own.count) {
    cells.conflicts.push(note)
  }

  cells
}

fn expected_cells(heard: [Heard], kind: Kind, spot: Spot) -> Cells {
  of_kind = heard.filter(one => one.kind == kind)
  if spot.is_whole { expected_total(of_kind, spot) } else { expected_figure(of_kind, spot) }
}

// The figures that a place's count is made of.
fn counted_for(all: [Heard], spot: Spot) -> List<Heard> {
  own = best(all, spot)
  if not spot.is_whole or expected_total(all, spot).basis == "reported" {
    return if own is some(figure) { [figure] } else { [] }
  }

  divisions = Spot.all.filter(other => other.district == spot.district and not other.is_whole)
  parts = divisions.filter_map(division => best(all, division))
  parts.filter(part => part.minute() >= (own?.minute() else 0))
}

fn expected_for_period(heard: [Heard], asked: Asked, kind: Kind, spot: Spot) -> Cells {
  var cells = expected_cells(heard.filter(one => not one.is_stale(asked)), kind, spot)
  if counted_for(heard.filter(one => one.kind == kind), spot).any(one => one.is_stale(asked)) {
    last = expected_cells(heard, kind, spot)
    cells.last_known = "{last.count} on {last.date} from {last.source}"
    if last.basis != "reported" { cells.last_known += " ({last.basis})" }
    if cells.count == "" { cells.basis = "overdue" }
  }

  cells
}

fn expected_status(heard: [Heard], asked: Asked, notes: [Note], spot: Spot) -> Str {
  cells = Kind.all.map(kind => expected_for_period(heard, asked, kind, spot))
  if cells.any(each => not each.conflicts.is_empty()) { return "conflict" }
  if cells.any(each => each.count != "") { return "reported" }
  if cells.any(each => each.last_known != "") { return "overdue" }
  if notes.any(note => note.spot == spot) { "left out" } else { "not reported" }
}

// With --active-only, whether a place's row stays for its own sake.
fn needs_attention(heard: [Heard], asked: Asked, notes: [Note], spot: Spot) -> Bool {
  cells = Kind.all.map(kind => expected_for_period(heard, asked, kind, spot))
  expected_status(heard, asked, notes, spot) != "reported"
    or (cells[Int(Kind.families)].count != "0" and cells[Int(Kind.people)].count != "0")
    or notes.any(note => note.spot == spot)
    or cells.any(each => (each.count != "" and each.count != "0") or each.last_known != "")
}

fn expected_hidden(heard: [Heard], asked: Asked, notes: [Note]) -> List<Spot> {
  needy = Spot.all.filter(spot => needs_attention(heard, asked, notes, spot))
  Spot.all.filter(spot => {
    not needy.any(other => other == spot or (spot.is_whole and other.district == spot.district))
  })
}

fn expected_silent(heard: [Heard], asked: Asked) -> List<Text> {
  newest = heard.filter(one => {
    own = heard.filter(other => other.who == one.who)
    own.all(other => other.is_stale(asked)) and own.sorted_by(other => -other.minute())[0] == one
  })

  newest
    .sorted_by(one => (one.minute(), one.who[..]))
    .map(one => "nothing from {one.source} since {one.date()}")
}

data Output { rows: List<List<Text>>, rows_hidden: Int, rows_after_period: Int, silent: List<Text> }

fn output_from(
  files: [(Str, List<u8>)],
  period: Period = Period {},
  active_only: Bool = false,
) -> Output {
  known = places_in(ambiguous_places)
  findings = findings_in(files.map(((name, bytes)) => (name, bytes[..])), known, period)
  written = combined.to_csv(findings, known, :en, period, active_only)
  Output {
    rows: csv.rows(written.text, ','),
    rows_hidden: written.rows_hidden,
    rows_after_period: findings.rows_after_period,
    silent: silence.last_heard(findings.figures, period).map(last => silence.describe(last)),
  }
}

fn under(tag: Str, tags: [Text], row: [Text]) -> Text { row[tags.find(tag) else panic("no {tag}")] }

fn unplaced_row(note: Note) -> List<Text> { ["left out", note.text] }

fn check_against_model(all: [Said], asked: Asked = Asked {}) {
  period = periods.read(asked.from?.written(), asked.to?.written()) catch _ {
    expect asked.is_backwards()
    return
  }

  expect not asked.is_backwards()
  files = File.all.map(file => (file.path, report_in(file, all)))
  output = output_from(files, period)
  expect output.rows_after_period == all.count(said => said.is_skipped(asked))

  rows = output.rows
  tags = rows[1]
  heard = heard_in(all, asked)
  expect output.silent == expected_silent(heard, asked)

  kinds = Kind.all.filter(kind => not kind.is_displaced or heard.any(one => one.kind == kind))
  expect tags.size == 6 + kinds.size * if asked.from is none { 6 } else { 7 }

  // After the places come only the notes that belong to none of them.
  notes = notes_on(all, asked)
  expect rows[2 + Spot.all.size..].map(row => row.filter(text => text != ""))
    == notes.filter(note => note.spot is none).map(note => unplaced_row(note))

  for spot in Spot.all {
    row = rows[2 + Int(spot)]
    expect under("#adm2+code", tags, row) == spot.district
    expect under("#adm3+code", tags, row) == spot.division
    expect under("#status", tags, row) == expected_status(heard, asked, notes, spot)
    expect under("#meta+left_out", tags, row)
      == notes.filter(note => note.spot == spot).map(note => copy note.text).join("; ")

    (level, other) = if spot.is_whole { ("district", "division") } else { ("division", "district") }
    for kind in kinds {
      conflicts = under("#meta+conflicts+{kind.tag}", tags, row)
      shown = Cells {
        count: under("#{kind.tag}+{level}", tags, row),
        basis: under("#status+{kind.tag}", tags, row),
        source: under("#meta+source+{kind.tag}", tags, row),
        date: under("#date+{kind.tag}", tags, row),
        conflicts: conflicts.split_text("; ").filter(text => text != "").map(text => copy text),
        last_known: if asked.from is none {
          ""
        } else {
          under("#meta+last_known+{kind.tag}", tags, row)
        },
      }

      expect shown == expected_for_period(heard, asked, kind, spot)
      expect under("#{kind.tag}+{other}", tags, row) == ""
    }
  }

  // --active-only takes whole rows out of that table, and changes nothing else.
  hidden = expected_hidden(heard, asked, notes).map(spot => copy rows[2 + Int(spot)])
  kept = rows.filter(row => not hidden.has(row))
  expect output.rows_hidden == 0
  expect output_from(files, period, active_only: true)
    == Output { ..output, rows: kept, rows_hidden: hidden.size }
}

test "the table agrees with the model" (all: List<Said>) {
  check_against_model(all.map(said => Said { ..said, flaw: none }))
}

test "the model agrees when bad rows are mixed with good ones" (all: List<Said>) {
  check_against_model(all)
}

test "a bad row of any kind replaces nothing, and is noted where it belongs" {
  file = each(File.all)
  good = Said { file, agency: :dmc, day: 1, spot: :madhu, kind: :families, count: 5 }
  bad = Said { ..good, day: 2, spot: each(:madhu, :vavuniya), count: 0, flaw: each(Flaw.all) }
  check_against_model([bad, good])
}

// Figures drawn for any place and unit seldom crowd into one district, so this draws just one's.
test "the model agrees when a district and its divisions all report" (
  for_district: [(File, Agency, Day, Small); 2],
  for_divisions: [(File, Agency, Day, Small?); 3],
) {
  var all = List<Said>()
  for (file, agency, day, count) in for_district {
    all.push(Said { file, agency, day, spot: :mannar, kind: :families, count })
  }

  divisions: [Spot] = [:mannar_town, :madhu, :mannar_division]
  for at, (file, agency, day, count) in for_divisions {
    all.push(Said { file, agency, day, spot: divisions[at], kind: :families, count })
  }

  check_against_model(all)
}

test "the model agrees when one place is reported again and again, in several files" (
  spot: Spot,
  kind: Kind,
  rows: [(File, Agency, Day, Small?); 4],
) {
  check_against_model(rows.map(((file, agency, day, count)) => {
    Said { file, agency, day, spot, kind, count }
  }))
}

// One source's row for Mannar or one of its divisions. Two days are enough to crowd them.
data Update { is_next_day: Bool, time: Time, cause: Cause, count: Small }

fn Update.about(self, spot: Spot) -> Said {
  day = if @is_next_day { 2 } else { 1 }
  Said {
    file: :wide,
    agency: :dmc,
    day,
    time: @time,
    cause: @cause,
    spot,
    kind: :families,
    count: @count,
  }
}

test "the model agrees on which of a source's figures for a place are replaced" (
  updates: [Update; 4],
) {
  spot: Spot = each(:mannar, :madhu)
  check_against_model(updates.map(update => update.about(spot)))
}

test "the model agrees on whether a source's divisions replace its figures for the district" (
  for_district: [Update; 2],
  for_divisions: [Update; 3],
) {
  divisions: [Spot] = [:mannar_town, :madhu, :mannar_division]
  parts = List.filled_by(divisions.size, at => for_divisions[at].about(divisions[at]))
  check_against_model(for_district.map(update => update.about(:mannar)) + parts)
}

test "the model agrees for any period" (all: List<Said>, asked: Asked, has_bad_rows: Bool) {
  check_against_model(
    if has_bad_rows { all } else { all.map(said => Said { ..said, flaw: none }) },
    asked,
  )
}

test "the model agrees on a bad row of any kind, on either side of a period's ends" {
  flaw = each(Flaw.all)
  bad = Said {
    file: :long,
    agency: :dmc,
    day: each(1, 2, 3),
    spot: :madhu,
    kind: :families,
    count: 5,
    flaw,
  }

  second_day = When { day: 2, time: :date_alone }
  check_against_model([bad], Asked { from: second_day, to: second_day })
}

test "the model agrees when a period cuts through one district's figures" (
  rows: [(Agency, Update); 6],
  from: When,
  to: When?,
) {
  spots: [Spot] = [:mannar, :mannar, :mannar_town, :madhu, :madhu, :mannar_division]
  all = List.filled_by(spots.size, at => Said { ..rows[at].1.about(spots[at]), agency: rows[at].0 })
  check_against_model(all, Asked { from, to })
}

// Drawn counts are seldom all zero, so this starts from zeros for every division, and adds a few
// rows.
test "the model agrees on which rows are hidden as the water goes down" (
  kind: Kind,
  others: [(Said, Bool); 2],
  from: When?,
) {
  zeros = Spot.all.filter(spot => not spot.is_whole).map(spot => {
    Said { file: :wide, agency: :dmc, day: 2, spot, kind, count: 0 }
  })

  added = others.map(((said, is_zero)) => if is_zero { Said { ..said, count: 0 } } else { said })
  check_against_model(zeros + added, Asked { from })
}

test "a damaged report still gives a whole table" (edits: List<(u8, u8?)>) {
  var report = concat([
    "Title\n#org,#date,#adm2,#adm3+name,#affected+hh,#affected,#unit\n",
    "DMC,2025-11-28T06:00+05:30,Mannar,மடு,\"1,200\",3.0,people\n",
  ])
  for (position, new_byte) in edits {
    at = Int(position) % report.size
    if new_byte is some(byte) {
      report[at] = byte
    } else if report.size > 1 {
      _ = report.remove(at)
    }
  }

  rows = output_from([("r.csv", report)]).rows
  expect rows.size >= 2 + Spot.all.size and rows.all(row => row.size == rows[0].size)
}
