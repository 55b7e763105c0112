import ./figures { Unit }

fn layout_of(tags: Str) -> Layout { read(sheet.read("#adm2,{tags}")) }

fn counted_by(tags: Str) -> List<(Text, Unit?)> {
  layout_of("#date,{tags}").counts.map(count => (count.topic, count.unit))
}

test "different tags for the same thing give the same measure" {
  expect counted_by(each("#affected+hh", "#affected+families+total")) == [("affected", :families)]
  expect counted_by(each("#affected+f+displaced", "#affected+ind+displaced+f"))
    == [("affected+displaced+f", :people)]
}

test "households headed by women are still families" {
  expect counted_by("#affected+f+hh") == [("affected+f", :families)]
}

test "a column of units lets each row give its own" {
  expect counted_by("#affected,#affected+killed,{each("#unit", "#meta+unit", "#affected+unit")}")
    == [("affected", none), ("affected+killed", :people)]
}

test "a misspelled hashtag isn't dropped" {
  expect counted_by("#afected+hh") == [("afected", :families)]
}

test "a column that can't safely be added up is left out" {
  layout = layout_of("#date,#affected,#affected+hh+ind,#affected+new+ind")
  expect layout.counts.is_empty()
  expect layout.left_out == [
    "the column #affected needs +hh for families or +ind for people",
    "the column #affected+hh+ind says both families and people",
    "the column #affected+new+ind isn't a running total",
  ]
}

fn sources_in(tags: Str) -> List<Text> {
  layout_of("#affected+hh,#date,{tags}").sources.map(column => column.tag())
}

test "the date and the source are picked from among similar columns" {
  expect layout_of("#affected+hh,#date+start,#date").date.tag() == "#date"
  expect layout_of("#affected+hh,#date+end,#date+reported").date.tag() == "#date+reported"
  expect sources_in("#org+type,#org+name") == ["#org+name"]
  expect sources_in("#org,#meta+source") == ["#meta+source", "#org"]
}

fn refusal(tags: Str) -> Text {
  _ = layout_of(tags) catch e { return e.reason }
  "accepted"
}

test "a report needs counts, and one date for them" {
  expect refusal("#date") == "it has no column of counts, such as #affected+hh"
  expect refusal("#affected+hh,#date+start")
    == "it has no #date column to say how new its figures are"
  expect refusal("#affected+hh,#date,#date+end")
    == "it has several #date columns, so tag one as #date+reported"
}
