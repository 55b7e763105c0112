// Works out a district's total, from either its own figure or its divisions' figures.
import ./choice { Choice, replaces }
import ./dates
import ./figures { Figure }

pub data Total {
  count: i128,
  counted: List<Figure>,    // The district's own figure, or else one for each division in the sum.
  conflicts: List<Figure>,  // Figures for the whole district that give a different count.
  conflicting_sum: i128?,   // What all the divisions add up to, if that's at odds with `count`.
}

pub spec fn sum_of(figures: [Figure]) -> Int { figures.sum(figure => figure.count) }

fn add_up(figures: [Figure]) -> i128 {
  claim result == sum_of(figures)

  figures.sum(figure => i128(figure.count))
}

// A district's own figure covers the divisions that haven't reported, so it stands until its
// divisions show that it's too low, or until all of them have overtaken it.
fn divisions_win(own: Figure, fresh: [Figure], division_count: Size) -> Bool {
  is_too_low = add_up(fresh) > own.count
  is_outdated = fresh.size == division_count and fresh.any(part => part.as_of > own.as_of)
  is_too_low or is_outdated
}

// A source may go from counting the whole district to counting its divisions.
fn is_replaced_by(parts: [Figure], whole: Figure) -> Bool {
  claim result == every part in parts { replaces(part, whole) }

  latest = dates.latest_meant_by(whole.as_of)
  parts.all(part => {
    covers_cause = part.cause_key is none or part.cause_key == whole.cause_key
    part.source_key == whole.source_key and part.as_of > latest and covers_cause
  })
}

fn from_own_figure(own: Choice, parts: [Figure], division_count: Size) -> Total {
  count = i128(own.chosen.count)
  sum = add_up(parts)
  is_complete = not parts.is_empty() and parts.size == division_count

  // It's no conflict if only some of the divisions add up to less than the whole.
  is_at_odds = sum > count or (is_complete and sum < count)
  Total {
    count,
    counted: [own.chosen],
    conflicts: own.conflicts,
    conflicting_sum: if is_at_odds { sum } else { none },
  }
}

// Adds up `counted`, which is some or all of `parts`.
fn from_divisions(counted: [Figure], parts: [Figure], overruled: [Figure]) -> Total {
  count = add_up(counted)
  sum = add_up(parts)
  conflicts = overruled.filter(whole => whole.count != count and not is_replaced_by(counted, whole))
  Total { count, counted, conflicts, conflicting_sum: if sum > count { sum } else { none } }
}

// The district's figures that a sum takes over from. The chosen one speaks for those that agree
// with it, but if its source has replaced it, then one that still stands has to.
fn overruled_by(counted: [Figure], own: Choice) -> List<Figure> {
  same = [own.chosen] + own.agreeing
  speaker = same.first_where(whole => not is_replaced_by(counted, whole)) else return own.conflicts
  [speaker] + own.conflicts
}

// README.md's rule for when a sum takes over from the district's own figure.
pub spec fn takes_over(parts: [Figure], own: Figure, division_count: Int) -> Bool {
  fresh = parts.filter(part => part.as_of >= own.as_of)
  sum_of(fresh) > own.count
    or (fresh.size == division_count and any part in fresh { part.as_of > own.as_of })
}

// The sum of all the divisions is given just when it's higher than the total, or is complete and
// lower.
pub spec fn has_right_conflicting_sum(total: Total, parts: [Figure], division_count: Int) -> Bool {
  is_complete = not parts.is_empty() and parts.size == division_count
  if sum_of(parts) > total.count or (is_complete and sum_of(parts) < total.count) {
    total.conflicting_sum is some(sum) and sum == sum_of(parts)
  } else {
    total.conflicting_sum is none
  }
}

// `parts` has the chosen figure of each division that has one, out of `division_count`.
pub fn district_total(own: Choice?, parts: [Figure], division_count: Size) -> Total? {
  // Which figures are counted. Ledger.total claims what follows from this for the rules in
  // NOTES.md.
  claim (result is none) == (own is none and parts.is_empty())
  claim if result is some(total) { total.count == sum_of(total.counted) }
  claim if result is some(total) and own is none { total.counted == parts }
  claim if result is some(total) and own is some(choice) {
    if takes_over(parts, choice.chosen, division_count) {
      total.counted == parts.filter(part => part.as_of >= choice.chosen.as_of)
    } else {
      total.counted == [choice.chosen]
    }
  }

  // Which figures are conflicts. Each count for the district that differs is one, unless the
  // total's figures have replaced it, and none is made up.
  claim if result is some(total) and own is some(choice) {
    if choice.agreeing.all(other => other.count == choice.chosen.count) {
      every other in [choice.chosen] + choice.agreeing + choice.conflicts {
        other.count == total.count
          or total.conflicts.any(listed => listed.count == other.count)
          or is_replaced_by(total.counted, other)
      }
    }
  }

  claim if result is some(total) and own is none { total.conflicts.is_empty() }
  claim if result is some(total) and own is some(choice) {
    if choice.conflicts.all(other => other.count != choice.chosen.count) {
      every other in total.conflicts {
        other.count != total.count
          and ([choice.chosen] + choice.agreeing + choice.conflicts).has(other)
      }
    }
  }

  // When the sum of all the divisions, old and new, is a conflict.
  claim if result is some(total) { has_right_conflicting_sum(total, parts, division_count) }

  choice = own else return if parts.is_empty() { none } else { from_divisions(parts, parts, []) }

  // The district's own figure has overtaken the older ones, whose divisions may have emptied since.
  fresh = parts.filter(part => part.as_of >= choice.chosen.as_of)
  if divisions_win(choice.chosen, fresh, division_count) {
    from_divisions(fresh, parts, overruled_by(fresh, choice))
  } else {
    from_own_figure(choice, parts, division_count)
  }
}
