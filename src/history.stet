// Keeps the period's figures apart from the stale ones, and finds a place's last known count.
import ./figures { Area, Figure, Measure }
import ./ledger { Ledger }
import ./periods { Period }
import ./totals { Total }

pub type History {
  pub readonly period: Period,
  pub readonly current: Ledger,  // All counts, totals and conflicts come from here.
  pub readonly whole: Ledger?,   // This has the stale figures too, if the period has a start.
}

pub fn History.new(figures: [Figure], period: Period) -> History {
  if period.from is none {
    return History { period, current: Ledger(figures), whole: none }
  }

  current = Ledger(figures.filter(figure => not period.is_stale(figure)))
  History { period, current, whole: Ledger(figures) }
}

// The figure that a division would show if the period had no start, if that's stale.
pub fn History.last_known_figure(self, area: Area, measure: Measure) -> Figure? {
  choice = try (try @whole).choice(area, measure)
  if @period.is_stale(choice.chosen) { choice.chosen } else { none }
}

// Likewise a district's total, if any figure in it is stale.
pub fn History.last_known_total(
  self,
  district: Size,
  division_count: Size,
  measure: Measure,
) -> Total? {
  total = try (try @whole).total(district, division_count, measure)
  if total.counted.any(figure => @period.is_stale(figure)) { total } else { none }
}
