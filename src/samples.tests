// The figures, places and clock that several modules' tests use.
import ./dates
import ./figures { Area, Count, Figure, Measure, Origin }
import ./findings { Findings }
import ./periods { Period }
import ./places { Places }
import ./sheet

pub fn affected_families() -> Measure { Measure { topic: "affected", unit: :families } }

// A count of affected families in the first district, or in one of its divisions.
pub fn figure(source: Str, day: u8, count: Count, division: Size? = none) -> Figure {
  Figure {
    area: Area { district: 0, division },
    measure: affected_families(),
    source_key: source,
    cause_key: none,
    as_of: Moment.epoch() + 24h * Int(day),
    count,
    origin: Origin { source, file: "report.csv", row: 3 },
  }
}

// For tests of figures: one district of three divisions, each with one name.
pub const plain_places = """
  #adm2+code,#adm2+name+i_en,#adm3+code,#adm3+name+i_en
  MAN,Mannar,MAN3,Madhu
  MAN,Mannar,MAN4,Nanattan
  MAN,Mannar,MAN5,Musali
  """

// For tests of names: two districts with several spellings and languages. Both have a division
// called Town, and Mannar has one called Mannar.
pub const ambiguous_places = """
  #adm2+code,#adm2+name+i_en,#adm2+name+i_si,#adm2+name+i_ta,#adm3+code,#adm3+name+i_en,#adm3+name+i_ta
  M,Mannar,මන්නාරම,மன்னார்,M1,Town,
  M,,,,M2,Madhu,மடு
  V,Vavuniya,වවුනියාව,வவுனியா,V1,Town,
  M,Manar,,,M2,Madu,
  M,,,,M3,Mannar,
  """

pub fn places_in(list: Str) -> Places { places.read(sheet.read(list)) }

pub fn moment(cell: Str) -> Moment { dates.read(cell) else panic("{cell} should be a date") }

// Reads reports, each given by its file's name and its contents, at noon on 2025-11-30.
pub fn findings_in(files: [(Str, [u8])], known: Places, period: Period = Period {}) -> Findings {
  now = moment("2025-11-30 12:00")
  var findings = Findings {}
  for (name, bytes) in files { findings.add_report(name, bytes, known, now, period) }
  findings
}

// Returns a line for each figure in the report, and then one for each problem.
pub fn lines_from(report: Str, list: Str = ambiguous_places) -> List<Text> {
  known = places_in(list)
  findings = findings_in([("r.csv", report)], known)
  findings.figures.map(each => {
    "{known.place(each.area).code} {each.count} {each.measure.unit.name} {each.origin.source}"
  }) + findings.problems.map(problem => problem.describe())
}
