// Finds the sources that have gone quiet, so that someone can chase them.
import ./dates
import ./figures { Figure }
import ./periods { Period }

spec fn is_silent(source_key: Text, figures: [Figure], period: Period) -> Bool {
  every figure in figures {
    if figure.source_key == source_key { period.is_stale(figure) }
  }
}

// The newest figure of each source that has only stale ones, with the longest silent first.
pub fn last_heard(figures: [Figure], period: Period) -> List<Figure> {
  // Nobody who has a figure in the period is chased, and nobody who is silent is missed.
  claim every last in result {
    figures.has(last) and is_silent(last.source_key, figures, period)
  }

  claim every figure in figures {
    if is_silent(figure.source_key, figures, period) {
      any last in result {
        last.source_key == figure.source_key and last.as_of >= figure.as_of
      }
    }
  }

  if period.from is none { return [] }

  // A source's newest figure isn't enough to go by: 06:00 may be stale while its date alone isn't.
  var active = Set<Text>()
  for at, figure in figures {
    invariant every done in figures[..at] { period.is_stale(done) or active.has(done.source_key) }
    invariant every key in active { not is_silent(key, figures, period) }

    if not period.is_stale(figure) { active.add(figure.source_key) }
  }

  var newest = Map<Text, Figure>()
  for at, figure in figures {
    invariant every key, last in newest {
      figures.has(last) and last.source_key == key and not active.has(key)
    }

    invariant every done in figures[..at] {
      active.has(done.source_key)
        or (newest.get(done.source_key) is some(last) and last.as_of >= done.as_of)
    }

    if active.has(figure.source_key) { continue }
    if newest.get(figure.source_key) is some(seen) and seen.as_of >= figure.as_of { continue }
    newest[figure.source_key] = figure
  }

  newest.values().sorted_by(figure => (figure.as_of, figure.source_key[..]))
}

pub fn describe(last: Figure) -> Text {
  "nothing from {last.origin.source} since {dates.write(last.as_of)}"
}
