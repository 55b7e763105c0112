// Keeps the period's figures apart from the stale ones.
import ./figures { Figure }
import ./ledger { Ledger }
import ./periods { Period }

// Counts, totals and conflicts come only from `current`, which has no stale figure.
pub type History { pub readonly current: Ledger }

pub fn History.new(figures: [Figure], period: Period) -> History {
  if period.from is none { return History { current: Ledger(figures) } }
  History { current: Ledger(figures.filter(figure => not period.is_stale(figure))) }
}
