import ./samples { lines_from }

test "a unit may be named in any of the three languages" {
  expect unit_named(each("Families", "පවුල්", "குடும்பங்கள்")) == :families
  expect unit_named(each("Persons", "පුද්ගලයින්", "පුද්ගලයන්", "நபர்கள்")) == :people
}

test "a row may give its own unit, but not against its column's" {
  report = "#date,#adm2,#unit,#affected,#affected+killed\n2025-11-28,M"
  expect lines_from("{report},Families,5,1") == ["M 5 families r.csv", "M 1 people r.csv"]
  expect lines_from("{report},houses,5") == [`r.csv row 2: "houses" isn't families or people`]
  expect lines_from("#date,#adm2,#unit,#affected+ind\n2025-11-28,M,Families,5")
    == ["r.csv row 2: the row says families, but its column is #affected+ind"]
}

// The claims take the meaning of these words from the code, so only these tests check it.
table Word   | cell: Str       | is_mark: Bool | unit: Unit? {
  blank      | ""              | true          | none
  dash       | "–"             | true          | none
  n_a        | "N/A"           | true          | none
  unknown    | "Unknown"       | true          | none
  family     | "Family"        | false         | :families
  households | "households"    | false         | :families
  individual | "Individual"    | false         | :people
  tamil      | "நபர்கள்"         | false         | :people
  houses     | "Houses"        | false         | none
  phrase     | "No. of people" | false         | none
  percent    | "%"             | false         | none
  share      | "Families (%)"  | false         | none
}

test "a tagged count is used just when its row gives its unit, or gives none" {
  (tag, unit, other) = each(
    ("#affected+hh", Unit.families, "people"),
    ("#reached+ind", Unit.people, "families"),
    ("#affected+killed", Unit.people, "families"),
  )
  words = [each(Word.all), each(Word.all)]
  lines =
    lines_from("#date,#adm2,{tag},#unit,#unit\n2025-11-28,M,5,{words[0].cell},{words[1].cell}")

  given = words.filter(word => not word.is_mark)
  expect lines == [
    if given.is_empty() or given.any(word => word.unit == unit) {
      "M 5 {unit.name} r.csv"
    } else if given.first_where(word => word.unit is none) is some(word) {
      "r.csv row 2: \"{word.cell}\" isn't families or people"
    } else {
      "r.csv row 2: the row says {other}, but its column is {tag}"
    },
  ]
}

test "a unit that another count needs is that count's alone" {
  word = each(Word.all)
  lines = lines_from("#date,#adm2,#affected+hh,#reached,#unit\n2025-11-28,M,5,70,{word.cell}")
  expect lines == [
    "M 5 families r.csv",
    if word.unit is some(unit) {
      "M 70 {unit.name} r.csv"
    } else {
      "r.csv row 2: \"{word.cell}\" isn't families or people"
    },
  ]
}

test "a count doesn't take its unit from the first of several columns that differ" {
  report = "#date,#adm2,#affected,#affected+unit,#inneed,#inneed+unit\n2025-11-28,M"
  problem = `r.csv row 2: "families / people" don't all mean families, or all mean people`
  expect lines_from("#date,#adm2,#affected,#unit,#inneed,#unit\n2025-11-28,M,5,families,70,people")
    == [problem, problem]
  expect lines_from("{report},5,families,70,people") == ["M 5 families r.csv", "M 70 people r.csv"]
  expect lines_from("{report},5,families,7,පවුල්") == ["M 5 families r.csv", "M 7 families r.csv"]
  expect lines_from("{report},,,70,people") == ["M 70 people r.csv"]
}

test "a count doesn't take the unit that was given for another count" {
  expect lines_from("#date,#adm2,#affected,#reached,#reached+unit\n2025-11-28,M,5000,70,families")
    == [
      "M 70 families r.csv",
      "r.csv: the column #affected needs +hh for families or +ind for people",
    ]
  tags = "#date,#adm2,#affected,#affected+unit,#inneed,#inneed+unit"
  expect lines_from("{tags}\n2025-11-28,M,5,,70,people")
    == ["M 70 people r.csv", `r.csv row 2: "" isn't families or people`]
}

test "what's said of one count's unit never changes another count" {
  (own, other) =
    each(("affected", "reached"), ("affected+displaced", "affected"), ("inneed", "inneed+f+rural"))
  style = each("#*+unit", "#unit+*", "#meta+unit+*")
  own_unit = each("", "families", "people")
  tags = "#date,#adm2,#{own}{each("", "+hh")},{style.replace("*", own)}"
  alone = lines_from("{tags}\n2025-11-28,M,5,{own_unit}")

  other_tags = "#{other},{style.replace("*", other)}"
  other_unit = each("families", "people", "houses")
  expect lines_from("{tags},{other_tags}\n2025-11-28,M,5,{own_unit},,{other_unit}") == alone
}
