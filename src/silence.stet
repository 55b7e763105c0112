// Finds the sources that have gone quiet, so that someone can chase them.
import ./dates
import ./figures { Figure }
import ./periods { Period }

// The newest figure of each source that has only stale ones, with the longest silent first.
pub fn last_heard(figures: [Figure], period: Period) -> List<Figure> {
  if period.from is none { return [] }

  // A source's newest figure isn't enough to go by: 06:00 may be stale while its date alone isn't.
  var active = Set<Text>()
  for figure in figures {
    if not period.is_stale(figure) { active.add(figure.source_key) }
  }

  var newest = Map<Text, Figure>()
  for figure in figures {
    if active.has(figure.source_key) { continue }
    if newest.get(figure.source_key) is some(seen) and seen.as_of >= figure.as_of { continue }
    newest[figure.source_key] = figure
  }

  newest.values().sorted_by(figure => (figure.as_of, figure.source_key[..]))
}

pub fn describe(last: Figure) -> Text {
  "nothing from {last.origin.source} since {dates.write(last.as_of)}"
}
