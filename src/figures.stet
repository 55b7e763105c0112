// What the reports say, once their places, dates and numbers have been read.

pub type Count = Int where it >= 0

pub table Unit | attribute: Str {
  families     | "hh"
  people       | "ind"
}

// What a figure counts. The topic is a hashtag with its attributes, such as "affected+displaced".
pub data Measure { topic: Text, unit: Unit }

// The topic of all who are affected. A narrower count, such as of the displaced, has a longer one.
pub const affected = "affected"

pub fn Measure.is_all_affected(self) -> Bool { @topic == affected }

// A whole district or one of its divisions, by position in the list of places.
pub data Area { district: Size, division: Size? = none }

// Where a figure can be looked up, with its source's name as it's spelled there.
pub data Origin { source: Text, file: Text, row: Int }

// One source's running total. A blank cell has no Figure, so it can't be mistaken for a zero.
pub data Figure {
  area: Area,
  measure: Measure,
  source_key: Text,  // The same for every spelling of one source's name.
  cause_key: Text?,  // Likewise for its cause, such as a landslide, if its row gives one.
  as_of: Moment,
  count: Count,
  origin: Origin,
}
