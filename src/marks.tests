// The claims take most marks from the code, so only tests check them.
fn expect_mark_only_for(cell: Str, kinds: [CellKind]) {
  for kind in CellKind.all { expect says_nothing(cell, kind) == kinds.has(kind) }
}

test "an empty cell or a hyphen says nothing in any cell" {
  expect_mark_only_for(each("", "-"), CellKind.all)
}

test "n/a and its like say nothing, except as a place or an untagged count's unit" {
  cell = each("--", "–", "—", "n/a", "NA", "Unknown", "pending")
  expect_mark_only_for(cell, [:count, :listed_name, :source, :cause, :tagged_unit])
}

test "other punctuation isn't a blank count" {
  expect_mark_only_for(each("?", "$", "n.a."), [:listed_name, :source, :cause, :tagged_unit])
}

test "a percent sign is a unit, though it's no name" {
  expect_mark_only_for(each("%", "n/a %"), [:listed_name, :source, :cause])
}

test "zero and nil are never marks" { expect_mark_only_for(each("0", "nil", "none"), []) }
