// floodtable --places FILE REPORT...
//
// Reads the files and the clock, and writes the table. No other module reaches outside.
import cli
import io
import system
import ./combined
import ./findings { Findings }
import ./periods { Period }
import ./places { Language, Places }
import ./sheet
import ./silence

type Reports = List<cli.File> where it.size > 0

// Combines agencies' hashtag-labeled flood reports into one table that counts nobody twice.
data Options {
  reports: Reports,          // CSV reports, each with a row of hashtags
  places: cli.File,          // the list of districts and divisions, with their spellings
  out: cli.File?,            // where to write the table, in place of standard output
  language: Language = :en,  // the language of the place names in the table
  from: Text?,               // count only figures from this day or time on
  to: Text?,                 // skip rows dated after this day or time
  active_only: Bool,         // hide places with 0 affected, only zeros and nothing in doubt
}

Options is cli.Cli {
  reports as "REPORT",
  places as "-p --places",
  out as "-o --out",
  language as "-l --language",
  from as "--from TIME",
  to as "--to TIME"
}

table Exit           | code: u8 {
  all_used           | 0
  something_left_out | 1
  bad_input          | 2
  output_lost        | 3
}

data Stopped { exit: Exit, message: Text }

fn refuse_to_overwrite_inputs(options: Options) {
  out = options.out else return
  for input in options.reports + [options.places] {
    if io.is_same_file(out.path(), input.path()) {
      fail Stopped { exit: :bad_input, message: "--out would overwrite the input {input.text()}" }
    }
  }
}

fn read_places(file: cli.File) -> Places {
  bytes = io.read(file.path())
  places.read(sheet.read(bytes)) catch e {
    fail Stopped { exit: :bad_input, message: "{file.text()}: {e.reason}" }
  }
}

// Goes by name, so that the table doesn't depend on the order of the command line.
fn read_reports(files: [cli.File], known: Places, period: Period) -> Findings {
  claim if succeeds { result.fits_list(known) }
  claim if succeeds {
    every figure in result.figures { not period.ends_before(figure.as_of) }
  }

  var in_order = files.sorted_by(file => file.text())
  in_order.dedup_by(file => copy file.text())
  now = Clock.now()
  var findings = Findings {}
  for file in in_order {
    findings.add_report(file.text(), io.read(file.path()), known, now, period)
  }

  findings
}

fn tell(message: Str) { Log.line("floodtable: {system.unquoted_line(message)}") }

fn run(options: Options) -> Exit {
  period = periods.read(options.from, options.to) catch e {
    fail Stopped { exit: :bad_input, message: e.reason }
  }

  refuse_to_overwrite_inputs(options)
  known = read_places(options.places)
  findings = read_reports(options.reports, known, period)
  written = combined.to_csv(findings, known, options.language, period, options.active_only)
  io.save_or_print(options.out?.path(), add => add(written.text)) catch e {
    fail Stopped { exit: :output_lost, message: "couldn't write the table: {e.unquoted()}" }
  }

  for problem in findings.problems { tell("left out {problem.describe()}") }
  if findings.rows_after_period > 0 { tell("rows after the period: {findings.rows_after_period}") }
  for last in silence.last_heard(findings.figures, period) { tell(silence.describe(last)) }
  if written.rows_hidden > 0 { tell("rows hidden: {written.rows_hidden}") }
  if findings.problems.is_empty() { :all_used } else { :something_left_out }
}

fn main() -> u8 {
  options = cli.read<Options>("floodtable") catch e { return cli.report(e) }
  exit = run(options) catch e {
    stopped = match e {
      Stopped(known) => known
      io.Error(error) => Stopped { exit: :bad_input, message: "{error.unquoted()}" }
    }

    tell(stopped.message)
    stopped.exit
  }

  exit.code
}
