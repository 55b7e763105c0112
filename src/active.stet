// Decides which lines --active-only keeps.
import ./figures { Area }
import ./lines { Line }

// Nobody is affected, and all else that it has to say is zero. A place that nobody has counted or
// that has gone quiet may still need help, and so may one with a conflict or a note.
fn is_clear(line: Line) -> Bool {
  claim result == not needs_attention(line)

  line.problems.is_empty()
    and line.entries.any(((measure, entry)) => measure.is_all_affected() and entry.count == 0)
    and line.entries.all(((_, entry)) => {
      entry.count is none | some(0) and entry.conflicts.is_empty() and entry.last_known is none
    })
}

// Its affected families or its affected people are 0. A narrower count has a longer topic.
spec fn has_nobody_affected(line: Line) -> Bool {
  any (measure, entry) in line.entries { measure.topic == "affected" and entry.count is some(0) }
}

spec fn needs_attention(line: Line) -> Bool {
  line.problems.size > 0 or not has_nobody_affected(line) or any (_, entry) in line.entries {
    (entry.count else 0) != 0 or entry.conflicts.size > 0 or entry.last_known is not none
  }
}

// The line is for this district, or for one of its divisions.
spec fn is_in(line: Line, district: Area?) -> Bool {
  line.area is some(area) and district == Area { district: area.district }
}

spec fn stays_among(line: Line, lines: [Line]) -> Bool {
  needs_attention(line) or any other in lines { is_in(other, line.area) and needs_attention(other) }
}

// What the line adds to the districts' or the divisions' column for its entry at `at`.
spec fn adds_to(line: Line, at: Int, of_divisions: Bool) -> Int {
  is_division = line.area is some(area) and area.division is not none
  (_, entry) = line.entries.get(at) else return 0
  if is_division == of_divisions { entry.count else 0 } else { 0 }
}

// The lines that aren't clear, and those of their districts.
pub fn active_lines(lines: [Line]) -> List<Line> {
  claim result == lines.filter(line => stays_among(line, lines))

  // Nobody who needs help drops out of the table, or out of a column's sum.
  claim every line in lines {
    if any (_, entry) in line.entries { (entry.count else 0) > 0 } { result.has(line) }
  }

  claim every at: Int, of_divisions: Bool {
    result.sum(line => adds_to(line, at, of_divisions))
      == lines.sum(line => adds_to(line, at, of_divisions))
  }

  // Silence, a dispute or an unusable row is never taken for good news.
  claim every line in lines {
    result.has(line) or (line.status() == "reported" and line.problems.is_empty())
  }

  // Nor is a place where nobody has counted the affected, whatever else is zero.
  claim every line in lines {
    result.has(line) or any (measure, entry) in line.entries {
      measure.topic == "affected" and entry.count is not none
    }
  }

  var districts = Set<Area>()
  for done, line in lines {
    invariant every district: Area {
      districts.has(district)
        == any other in lines[..done] { is_in(other, district) and needs_attention(other) }
    }

    if line.area is some(area) and not is_clear(line) {
      districts.add(Area { district: area.district })
    }
  }

  lines.filter(line => not is_clear(line) or (line.area is some(area) and districts.has(area)))
}
