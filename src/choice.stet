// Chooses among the figures for one measure in one area. They describe the same people, so they
// are never added up.
import ./dates
import ./figures { Figure }

// The other figures that still stand are `conflicts` if their counts differ, or else `agreeing`.
pub data Choice { chosen: Figure, conflicts: List<Figure>, agreeing: List<Figure> = [] }

// A figure is never replaced by one that may be no newer, or that counts only another cause.
pub spec fn replaces(newer: Figure, older: Figure) -> Bool {
  newer.source_key == older.source_key
    and dates.is_surely_after(newer.as_of, older.as_of)
    and (newer.cause_key is none or newer.cause_key == older.cause_key)
}

pub spec fn is_replaced(figure: Figure, figures: [Figure]) -> Bool {
  any other in figures { replaces(other, figure) }
}

// The newest figure is the best, and of several equally new ones, the highest.
pub spec fn is_best(figure: Figure, figures: [Figure]) -> Bool {
  figures.has(figure) and every other in figures {
    other.as_of < figure.as_of or (other.as_of == figure.as_of and other.count <= figure.count)
  }
}

// Drops each figure that its own source has replaced with a newer one.
fn standing(figures: [Figure]) -> List<Figure> {
  claim every figure in result { figures.has(figure) and not is_replaced(figure, figures) }
  claim every figure in figures { is_replaced(figure, figures) or result.has(figure) }

  // The time of each source's newest figure for each cause, and for none.
  var newest = Map<(Text, Text?), Moment>()
  for at, figure in figures {
    invariant every done in figures[..at] {
      newest.get((done.source_key, done.cause_key)) is some(time) and time >= done.as_of
    }

    invariant every key, time in newest {
      any done in figures {
        (done.source_key, done.cause_key) == key and done.as_of == time
      }
    }

    key = (figure.source_key, figure.cause_key)
    if newest.get(key) is some(seen) and seen >= figure.as_of { continue }
    newest[key] = figure.as_of
  }

  figures.filter(figure => {
    latest = dates.latest_meant_by(figure.as_of)
    newest[(figure.source_key, figure.cause_key)] <= latest
      and not (newest.get((figure.source_key, none)) is some(time) and time > latest)
  })
}

pub fn choose(figures: [Figure]) -> Choice? {
  claim (result is none) == figures.is_empty()
  claim if result is some(choice) { is_best(choice.chosen, figures) }

  // A figure that was replaced is neither chosen nor held against its source as a conflict.
  claim if result is some(choice) { not is_replaced(choice.chosen, figures) }
  claim if result is some(choice) {
    every other in choice.conflicts {
      figures.has(other) and not is_replaced(other, figures) and other.count != choice.chosen.count
    }
  }

  // No disagreement is hidden.
  claim if result is some(choice) {
    every other in figures {
      other.count == choice.chosen.count
        or is_replaced(other, figures)
        or choice.conflicts.has(other)
    }
  }

  // Nor is a source lost because it agrees.
  claim if result is some(choice) {
    every other in figures {
      if other.count == choice.chosen.count and not is_replaced(other, figures) {
        other == choice.chosen or choice.agreeing.has(other)
      }
    }
  }

  claim if result is some(choice) {
    every other in choice.agreeing {
      figures.has(other) and not is_replaced(other, figures) and other.count == choice.chosen.count
    }
  }

  chosen = try figures.max_by(figure => (figure.as_of, figure.count))
  rest = standing(figures)
  Choice {
    chosen,
    conflicts: rest.filter(other => other.count != chosen.count),
    agreeing: rest.filter(other => other.count == chosen.count and other != chosen),
  }
}
