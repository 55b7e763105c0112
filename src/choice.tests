import ./samples { figure }

test "with no figures there is no choice" { expect choose([]) is none }

test "a newer total replaces its source's older one, even if it's lower or arrives first" {
  older = figure("dmc", day: 1, count: 500)
  newer = figure("dmc", day: 2, count: 0)
  expect choose([older, newer]) == Choice { chosen: newer, conflicts: [] }
  expect choose([newer, older]) == Choice { chosen: newer, conflicts: [] }
}

test "the newest source is chosen, and only the other's last word is a conflict" {
  replaced = figure("ngo", day: 1, count: 900)
  last_word = figure("ngo", day: 2, count: 700)
  newest = figure("dmc", day: 3, count: 500)
  expect choose([replaced, newest, last_word]) == Choice { chosen: newest, conflicts: [last_word] }
}

test "a tie goes to the higher figure, and is a conflict even within one source" {
  low = figure(each("dmc", "ngo"), day: 1, count: 10)
  high = figure("dmc", day: 1, count: 20)
  expect choose([low, high]) == Choice { chosen: high, conflicts: [low] }
}

test "sources that agree aren't in conflict" {
  newest = figure("dmc", day: 2, count: 10)
  older = figure("ngo", day: 1, count: 10)
  expect choose([older, newest]) == Choice { chosen: newest, conflicts: [], agreeing: [older] }
}
