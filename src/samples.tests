// Figures and places that several modules' tests use.
import ./figures { Area, Count, Figure, Measure, Origin }

pub fn affected_families() -> Measure { Measure { topic: "affected", unit: :families } }

// A count of affected families in the first district, or in one of its divisions.
pub fn figure(source: Str, day: u8, count: Count, division: Size? = none) -> Figure {
  Figure {
    area: Area { district: 0, division },
    measure: affected_families(),
    source_key: source,
    cause_key: none,
    as_of: Moment.epoch() + 24h * Int(day),
    count,
    origin: Origin { source, file: "report.csv", row: 3 },
  }
}

// Both districts have a division called Town, and Mannar has one called Mannar.
pub const place_list = """
  #adm2+code,#adm2+name+i_en,#adm2+name+i_si,#adm2+name+i_ta,#adm3+code,#adm3+name+i_en,#adm3+name+i_ta
  M,Mannar,මන්නාරම,மன்னார்,M1,Town,
  M,,,,M2,Madhu,மடு
  V,Vavuniya,වවුනියාව,வவுனியா,V1,Town,
  M,Manar,,,M2,Madu,
  M,,,,M3,Mannar,
  """

pub const mannar = """
  #adm2+code,#adm2+name+i_en,#adm3+code,#adm3+name+i_en
  MAN,Mannar,MAN3,Madhu
  MAN,Mannar,MAN4,Nanattan
  MAN,Mannar,MAN5,Musali
  """
