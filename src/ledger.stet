// Holds the figures from all the reports, and answers for one area and one measure at a time.
import ./choice { Choice, choose, is_best, is_replaced, replaces }
import ./figures { Area, Figure, Measure }
import ./totals { Total, district_total, has_right_conflicting_sum, sum_of, takes_over }

pub type Ledger {
  pub readonly figures: ProofOnly<List<Figure>>,
  groups: Map<(Area, Measure), List<Figure>>,
}
  claim every figure in @figures { @groups.has((figure.area, figure.measure)) }
  claim every key, group in @groups {
    identical(group, @figures.filter(figure => (figure.area, figure.measure) == key))
  }

pub fn Ledger.new(figures: [Figure]) -> Ledger {
  claim result.figures == figures

  groups = figures.group_by(figure => (figure.area, figure.measure))
  Ledger { figures: proof_only(figures), groups }
}

pub spec fn Ledger.about(self, area: Area, measure: Measure) -> [Figure] {
  @figures.filter(figure => (figure.area, figure.measure) == (area, measure))
}

pub fn Ledger.choice(self, area: Area, measure: Measure) -> Choice? {
  claim (result is none) == @about(area, measure).is_empty()
  claim if result is some(choice) { is_best(choice.chosen, @about(area, measure)) }
  claim if result is some(choice) {
    choice.chosen.area == area and choice.chosen.measure == measure
  }

  // The conflicts are exactly the area's figures that differ and haven't been replaced.
  claim if result is some(choice) {
    every other in @about(area, measure) {
      choice.conflicts.has(other)
        == (other.count != choice.chosen.count and not is_replaced(other, @about(area, measure)))
    }
  }

  claim if result is some(choice) {
    every other in choice.conflicts + choice.agreeing {
      @about(area, measure).has(other) and not is_replaced(other, @about(area, measure))
    }
  }

  choose(try @groups.get((area, measure)))
}

spec fn overlap(a: Area, b: Area) -> Bool {
  a.district == b.district
    and (a.division is none or b.division is none or a.division == b.division)
}

spec fn Ledger.is_overtaken(self, figure: Figure, district: Size, measure: Measure) -> Bool {
  any whole in @about(Area { district }, measure) { whole.as_of > figure.as_of }
}

// The chosen figure of each of the district's first `count` divisions that has one.
spec fn Ledger.parts(self, district: Size, count: Size, measure: Measure) -> [Figure] {
  if count == 0 { return [] }
  before = @parts(district, count - 1, measure)
  last = @choice(Area { district, division: count - 1 }, measure) else return before
  before + [last.chosen]
}

pub spec fn is_in_district(figure: Figure, district: Size, division_count: Size) -> Bool {
  figure.area.district == district and if figure.area.division is some(at) { at < division_count }
}

pub fn Ledger.total(self, district: Size, division_count: Size, measure: Measure) -> Total? {
  // README.md's steps 3 and 4: exactly which figures are counted. The numbered rules below are
  // those of NOTES.md. Each has a claim of its own, so that a change to these steps can't break it.
  claim if result is some(total) {
    parts = @parts(district, division_count, measure)
    if @choice(Area { district }, measure) is some(own) {
      if takes_over(parts, own.chosen, division_count) {
        total.counted == parts.filter(part => part.as_of >= own.chosen.as_of)
      } else {
        total.counted == [own.chosen]
      }
    } else {
      total.counted == parts
    }
  }

  // Rule 1: nobody is counted twice.
  claim if result is some(total) {
    total.count == sum_of(total.counted) and every later in 0..total.counted.size {
      every earlier in 0..later {
        not overlap(total.counted[earlier].area, total.counted[later].area)
      }
    }
  }

  // Rules 2 and 3: nothing is counted that was replaced, has another unit or is from elsewhere.
  claim if result is some(total) {
    every figure in total.counted {
      is_best(figure, @about(figure.area, measure))
        and figure.measure == measure
        and @figures.has(figure)
        and is_in_district(figure, district, division_count)
    }
  }

  // Rule 4: no total, not even a zero, is made out of nothing. Nor are divisions that haven't
  // reported taken for zeros, to bring the total below the district's own figure.
  claim if result is some(total) { not total.counted.is_empty() }
  claim if result is some(total) and @choice(Area { district }, measure) is some(own) {
    every division in 0..division_count {
      not @about(Area { district, division }, measure).is_empty() or total.count >= own.chosen.count
    }
  }

  // Rule 6: no figure is lost in silence. There's a total if the district or a division has any.
  claim every figure in @figures {
    if is_in_district(figure, district, division_count) and figure.measure == measure {
      result is not none
    }
  }

  // A count for the whole district that differs is a conflict, unless its source has replaced it.
  claim if result is some(total) {
    every whole in @about(Area { district }, measure) {
      whole.count == total.count
        or total.conflicts.any(listed => listed.count == whole.count)
        or is_replaced(whole, @about(Area { district }, measure))
        or every figure in total.counted { replaces(figure, whole) }
    }
  }

  // No conflict is made up, or held against a source that has replaced it for the district.
  claim if result is some(total) {
    every other in total.conflicts {
      @about(Area { district }, measure).has(other)
        and not is_replaced(other, @about(Area { district }, measure))
        and other.count != total.count
    }
  }

  // And the sum of all the divisions is a conflict if it's at odds with the total.
  claim if result is some(total) {
    has_right_conflicting_sum(total, @parts(district, division_count, measure), division_count)
  }

  // Rule 7: nothing is counted that's older than a figure for the whole district, whoever sent
  // either, and a sum leaves out no other division that has reported.
  claim if result is some(total) {
    every figure in total.counted { not @is_overtaken(figure, district, measure) }
  }

  claim every division in 0..division_count {
    every reported in @about(Area { district, division }, measure) {
      @is_overtaken(reported, district, measure)
        or (result is some(total) and any figure in total.counted {
          figure.area.division is none or figure.area.division == division
        })
    }
  }

  prove every figure in @figures { @about(figure.area, figure.measure).has(figure) }
  var parts = List<Figure>()
  for division in 0..division_count {
    invariant parts == @parts(district, division, measure)
    invariant every part in parts { part.area.division is some(at) and at < division }

    // No division is in the list twice, which is why the parts don't overlap.
    invariant every later in 0..parts.size {
      every earlier in 0..later { parts[earlier].area.division != parts[later].area.division }
    }

    invariant every done in 0..division {
      @about(Area { district, division: done }, measure).is_empty()
        or any part in parts { part.area.division == done }
    }

    invariant every done in 0..division {
      not @about(Area { district, division: done }, measure).is_empty() or parts.size < division
    }

    if @choice(Area { district, division }, measure) is some(choice) { parts.push(choice.chosen) }
  }

  // The district's choice holds all of its figures that stand, and the total answers for each.
  own = @choice(Area { district }, measure)
  prove if own is some(choice) {
    every whole in @about(Area { district }, measure) {
      is_replaced(whole, @about(Area { district }, measure))
        or ([choice.chosen] + choice.agreeing + choice.conflicts).has(whole)
    }
  }

  prove if own is some(choice) {
    every other in [choice.chosen] + choice.agreeing + choice.conflicts {
      @about(Area { district }, measure).has(other)
        and not is_replaced(other, @about(Area { district }, measure))
    }
  }

  district_total(own, parts, division_count)
}
