// Lays out the table's columns, and gives the heading, the tag and the cells of each.
import ./counts
import ./entries { Entry }
import ./figures { Area, Measure }
import ./lines { Line }
import ./places { Language, Places }

// Districts and divisions have separate columns, so that a spreadsheet's SUM can't mix them.
pub table Level | title: Str | hashtag: Str {
  district      | "District" | "adm2"
  division      | "Division" | "adm3"
}

// What else the table says of a count. Its heading and its tag both go on to name the measure.
pub table Detail | title: Str      | tag: Str {
  basis          | "Basis for"     | "status"
  source         | "Source for"    | "meta+source"
  date           | "Date for"      | "date"
  conflicts      | "Conflicts for" | "meta+conflicts"
  last_known     | "Last known"    | "meta+last_known"
}

// A measure, and where each place's line has its entry. Looking that up for every cell is slow.
pub data Slot { measure: Measure, at: Size }

// What a column holds.
pub type Field =
  | name(Level)
  | code(Level)
  | status
  | count(Slot, Level)
  | detail(Slot, Detail)
  | left_out

spec fn Field.slot(self) -> Slot? {
  match self {
    :count(slot, _) | :detail(slot, _) => slot
    else => none
  }
}

// The table's columns. Nothing else knows their order.
pub fn fields_for(measures: [Measure], has_last_known: Bool) -> List<Field> {
  // Every measure has each of its columns, and the size leaves no room for one to come twice.
  claim result.size == 6 + if has_last_known { 7 * measures.size } else { 6 * measures.size }
  claim result.has(:status) and result.has(:left_out)
  claim every level: Level { result.has(:name(level)) and result.has(:code(level)) }
  claim every at, measure in measures {
    slot = Slot { measure, at }
    (every level: Level { result.has(:count(slot, level)) }) and every detail: Detail {
      result.has(:detail(slot, detail)) or (detail is :last_known and not has_last_known)
    }
  }

  claim every field in result {
    if field.slot() is some(slot) { measures.get(slot.at) == slot.measure }
  }

  var fields: List<Field> = [
    :name(:district),
    :code(:district),
    :name(:division),
    :code(:division),
    :status,
  ]
  var details = List<Field>()
  for at, measure in measures {
    slot = Slot { measure, at }
    fields.append([:count(slot, :district), :count(slot, :division)])
    details.append([:detail(slot, :basis), :detail(slot, :source), :detail(slot, :date)])
    details.push(:detail(slot, :conflicts))
    if has_last_known { details.push(:detail(slot, :last_known)) }
  }

  fields + details + [:left_out]
}

fn Slot.words(self) -> Text { "{@measure.topic.replace("+", " ")} {@measure.unit.name}" }

fn Slot.tag(self) -> Text { "{@measure.topic}+{@measure.unit.attribute}" }

pub fn Field.heading(self) -> Text {
  match self {
    :name(level) => level.title
    :code(level) => "{level.title} code"
    :status => "Status"
    :count(slot, level) => "{level.title}'s {slot.words()}"
    :detail(slot, detail) => "{detail.title} {slot.words()}"
    :left_out => "Left out"
  }
}

pub fn Field.tag(self, language: Language) -> Text {
  claim if self is :count(slot, level) {
    unit = if slot.measure.unit is :families { "hh" } else { "ind" }
    column = if level is :district { "district" } else { "division" }
    result == "#{slot.measure.topic}+{unit}+{column}"
  }

  match self {
    :name(level) => "#{level.hashtag}+name+i_{language.name}"
    :code(level) => "#{level.hashtag}+code"
    :status => "#status"
    :count(slot, level) => "#{slot.tag()}+{level.name}"
    :detail(slot, detail) => "#{detail.tag}+{slot.tag()}"
    :left_out => "#meta+left_out"
  }
}

// A count is in the districts' column or the divisions', and never both.
spec fn has_count(cell: Text, line: Line, slot: Slot, level: Level) -> Bool {
  area = line.area else return cell == ""
  count = line.entries[slot.at].1.count else return cell == ""
  is_own_level = (area.division is none) == (level is :district)
  if is_own_level { cell.bytes == signed_decimal(count) } else { cell == "" }
}

pub fn Field.cell(self, line: Line, known: Places, language: Language) -> Text {
  // The entry that's written is the one for the column's own measure.
  proved require if line.area is not none and @slot() is some(slot) {
    slot.at < line.entries.size and line.entries[slot.at].0 == slot.measure
  }

  claim if self is :status { result == line.status() }
  claim if self is :count(slot, level) { has_count(result, line, slot, level) }
  claim if self is :detail(slot, :last_known) {
    result == if line.area is none { "" } else { line.entries[slot.at].1.last_known_cell() }
  }

  match self {
    :name(level) => known.place(area_at(level, line) else return "").name(language)
    :code(level) => known.place(area_at(level, line) else return "").code
    :status => line.status()
    :count(slot, level) => if level == level_of(line) {
      counts.write(slot.entry_in(line)?.count)
    } else {
      ""
    }
    :detail(slot, detail) => detail.cell(slot.entry_in(line) else return "")
    :left_out => line.problems.map(problem => problem.describe()).join("; ")
  }
}

fn Slot.entry_in(self, line: Line) -> read Entry? {
  if line.area is none { none } else { line.entries[@at].1 }
}

fn level_of(line: Line) -> Level {
  if line.area is some(area) and area.division is not none { :division } else { :district }
}

// The line's district, or its division if it has one.
fn area_at(level: Level, line: Line) -> Area? {
  area = try line.area
  match level {
    :district => Area { district: area.district }
    :division => if area.division is none { none } else { area }
  }
}

fn Detail.cell(self, entry: Entry) -> Text {
  match self {
    :basis => entry.basis
    :source => entry.source
    :date => entry.as_of
    :conflicts => entry.conflicts.join("; ")
    :last_known => entry.last_known_cell()
  }
}
