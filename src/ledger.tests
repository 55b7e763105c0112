import ./samples { affected_families, figure }

test "a total counts each division once, and only its own district and unit" {
  people = Measure { topic: "affected", unit: :people }
  ledger = Ledger([
    figure("dmc", day: 1, count: 5, division: 0),
    figure("dmc", day: 2, count: 10, division: 0),
    figure("ngo", day: 2, count: 10, division: 0),
    figure("ngo", day: 1, count: 20, division: 2),
    Figure { ..figure("dmc", day: 3, count: 400, division: 1), measure: people },
    Figure { ..figure("dmc", day: 3, count: 7000), area: Area { district: 1, division: 1 } },
  ])
  expect ledger.total(0, 3, affected_families())?.count == 30
  expect ledger.total(0, 3, people)?.count == 400
  expect ledger.total(1, 3, affected_families())?.count == 7000
  expect ledger.total(1, 3, people) is none
  expect ledger.choice(Area { district: 0, division: 1 }, affected_families()) is none
}

test "a district's figure isn't added to its divisions'" {
  ledger =
    Ledger([figure("dmc", day: 1, count: 100), figure("ngo", day: 1, count: 60, division: 0)])
  expect ledger.total(0, 2, affected_families())?.count == 100
}
