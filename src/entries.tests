import ./samples { figure }

fn total_of(count: i128, counted: [Figure], conflicting_sum: i128? = none) -> Total {
  Total { count, counted, conflicts: [], conflicting_sum }
}

test "an area without a figure has no count" {
  expect for_division(none) == Entry { count: none, basis: "not reported" }
  expect for_district(none, 3) == Entry { count: none, basis: "not reported" }
}

test "a figure and its conflicts each say where they came from" {
  choice = Choice { chosen: figure("DMC", 1, 50), conflicts: [figure("NGO", 0, 70)] }
  expect for_division(choice) == Entry {
    count: 50,
    basis: "reported",
    source: "DMC (report.csv row 3)",
    as_of: "1970-01-02T05:30",
    conflicts: ["70 on 1970-01-01T05:30 from NGO (report.csv row 3)"],
  }
}

test "a district's own figure notes a sum that's at odds with it" {
  entry = for_district(total_of(50, [figure("DMC", 1, 50)], conflicting_sum: 80), 3)
  expect entry.basis == "reported" and entry.conflicts == ["its divisions add up to 80"]
}

test "a sum says how much it covers, and names each source once" {
  parts = [figure("NGO", 2, 1, division: 0), figure("DMC", 0, 2, 1), figure("NGO", 1, 3, 2)]
  expect for_district(total_of(6, parts), 3) == Entry {
    count: 6,
    basis: "sum: 3 of 3 divisions",
    source: "NGO; DMC",
    as_of: "1970-01-01T05:30/1970-01-03T05:30",
  }

  expect for_district(total_of(1, parts[..1]), 3).basis == "partial sum: 1 of 3 divisions"
}
