// Short ways to write figures in tests.
import ./figures { Area, Count, Figure, Measure, Origin }

pub fn affected_families() -> Measure { Measure { topic: "affected", unit: :families } }

// A count of affected families in the first district, or in one of its divisions.
pub fn figure(source: Str, day: u8, count: Count, division: Size? = none) -> Figure {
  Figure {
    area: Area { district: 0, division },
    measure: affected_families(),
    source_key: source,
    as_of: Moment.epoch() + 24h * Int(day),
    count,
    origin: Origin { source, file: "report.csv", row: 3 },
  }
}
