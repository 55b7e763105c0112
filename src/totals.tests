import ./figures { Count }
import ./samples { figure }

fn whole() -> Figure { figure("dmc", day: 2, count: 100) }

// The total of a district of two divisions, whose own figure is `whole()`.
fn total_with(parts: [Figure]) -> Total {
  district_total(Choice { chosen: whole(), conflicts: [] }, parts, 2) else panic("it has a figure")
}

fn parts_of(days_and_counts: [(u8, Count)], source: Str = "ngo") -> List<Figure> {
  List.filled_by(days_and_counts.size, at => {
    (day, count) = days_and_counts[at]
    figure(source, day, count, division: at)
  })
}

fn own_total(conflicting_sum: i128? = none) -> Total {
  Total { count: 100, counted: [whole()], conflicts: [], conflicting_sum }
}

test "a district with no figures has no total" { expect district_total(none, [], 2) is none }

test "divisions alone are added up" {
  parts = parts_of([(1, 30), (2, 40)])
  expect district_total(none, parts, 3)
    == Total { count: 70, counted: parts, conflicts: [], conflicting_sum: none }
}

test "a district's figure stands if it agrees with its divisions, or covers more of them" {
  expect total_with([]) == own_total()
  expect total_with(parts_of([(2, 60), (2, 40)])) == own_total()
  expect total_with(parts_of([(3, 60)])) == own_total()
  expect district_total(Choice { chosen: whole(), conflicts: [] }, [], 0) == own_total()
}

test "a district's figure stands until all divisions overtake it, with their sum as a conflict" {
  expect total_with(parts_of([(1, 500)])) == own_total(conflicting_sum: 500)
  expect total_with(parts_of([(2, 30), (2, 40)])) == own_total(conflicting_sum: 70)
  expect total_with(parts_of([(1, 30), (3, 40)])) == own_total(conflicting_sum: 70)
}

test "a district's figure gives way to divisions that show it to be too low" {
  parts = parts_of([(each(2, 3), 101)])
  expect total_with(parts)
    == Total { count: 101, counted: parts, conflicts: [whole()], conflicting_sum: none }
}

test "a district's figure gives way once all its divisions overtake it, even to a lower sum" {
  parts = parts_of([(2, 30), (3, 40)])
  expect total_with(parts)
    == Total { count: 70, counted: parts, conflicts: [whole()], conflicting_sum: none }
}

test "a source's newer divisions replace its older district figure without a conflict" {
  parts = parts_of([(3, 30), (3, 40)], source: "dmc")
  expect total_with(parts)
    == Total { count: 70, counted: parts, conflicts: [], conflicting_sum: none }
}

test "the largest counts add up exactly" {
  most = Int.max_value()
  expect total_with(parts_of([(3, most), (3, most)])).count == i128(most) * 2
}
