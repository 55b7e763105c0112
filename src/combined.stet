// Writes the combined table as CSV.
import csv
import ./active { active_lines }
import ./columns
import ./findings { Findings }
import ./history { History }
import ./lines { lines_of, measures_in }
import ./periods { Period }
import ./places { Language, Places }

pub data Written { text: Text, rows_hidden: Size }

pub fn to_csv(
  findings: Findings,
  known: Places,
  language: Language,
  period: Period = Period {},
  active_only: Bool = false,
) -> Written {
  // A figure or a note about any other place would have no line to be in.
  proved require findings.fits_list(known)

  // Only stale figures are set apart here, so any from after the period would be counted.
  proved require every figure in findings.figures { not period.ends_before(figure.as_of) }

  measures = measures_in(findings.figures)
  lines = lines_of(History(findings.figures, period), findings.problems, known, measures)
  full_size = lines.size
  shown = if active_only { active_lines(lines) } else { take lines }

  fields = columns.fields_for(measures, has_last_known: period.from is not none)
  var writer = csv.Writer.for_people(',', line_ending: :lf)
  writer.write_row(fields.map(field => field.heading()))
  writer.write_row(fields.map(field => field.tag(language)))
  for line in shown {
    writer.write_row(fields.map(field => field.cell(line, known, language)))
  }

  // Without a byte-order mark, Excel garbles Sinhala and Tamil.
  Written { text: "\u{feff}{writer.take_text()}", rows_hidden: full_size - shown.size }
}
