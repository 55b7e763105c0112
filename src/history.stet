// Keeps the period's figures apart from the stale ones, and finds a place's last known count.
import ./figures { Area, Figure, Measure }
import ./ledger { Ledger, is_in_district }
import ./periods { Period }
import ./totals { Total }

pub type History {
  pub readonly period: Period,
  pub readonly in_period: Ledger,    // All counts, totals and conflicts come from here.
  pub readonly with_stale: Ledger?,  // It's only kept if the period has a start.
}
  claim (@with_stale is none) == (@period.from is none)
  claim every figure in @in_period.figures { not @period.is_stale(figure) }
  claim if @with_stale is some(all) {
    @in_period.figures == all.figures.filter(figure => not @period.is_stale(figure))
  }

// All of its figures, whether they're stale or not.
pub spec fn History.figures(self) -> [Figure] {
  if @with_stale is some(all) { all.figures } else { @in_period.figures }
}

pub fn History.new(figures: [Figure], period: Period) -> History {
  claim result.period == period and result.figures() == figures

  if period.from is none {
    return History { period, in_period: Ledger(figures), with_stale: none }
  }

  in_period = Ledger(figures.filter(figure => not period.is_stale(figure)))
  History { period, in_period, with_stale: Ledger(figures) }
}

// The figure that a division would show if the period had no start, if that's stale.
pub fn History.last_known_figure(self, area: Area, measure: Measure) -> Figure? {
  claim if @with_stale is some(all)
      and all.choice(area, measure) is some(choice)
      and @period.is_stale(choice.chosen) {
    result == choice.chosen
  } else {
    result is none
  }

  // A division that has reported has a last known figure, or else one in the period.
  claim if result is none
      and any figure in @figures() { figure.area == area and figure.measure == measure } {
    any figure in @in_period.figures { figure.area == area and figure.measure == measure }
  }

  choice = try (try @with_stale).choice(area, measure)
  if @period.is_stale(choice.chosen) { choice.chosen } else { none }
}

// Likewise a district's total, if any figure in it is stale.
pub fn History.last_known_total(
  self,
  district: Size,
  division_count: Size,
  measure: Measure,
) -> Total? {
  claim if @with_stale is some(all)
      and all.total(district, division_count, measure) is some(total)
      and any figure in total.counted { @period.is_stale(figure) } {
    result == total
  } else {
    result is none
  }

  // So has a district, if there's any figure for it or for one of its divisions.
  claim if result is none and any figure in @figures() {
    is_in_district(figure, district, division_count) and figure.measure == measure
  } {
    any figure in @in_period.figures {
      is_in_district(figure, district, division_count) and figure.measure == measure
    }
  }

  total = try (try @with_stale).total(district, division_count, measure)
  if total.counted.any(figure => @period.is_stale(figure)) { total } else { none }
}
