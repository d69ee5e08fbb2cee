// The command: reads the operator's files, and prints the report a day at a time.
import cli
import io
import streams
import system
import time
import ./calendar
import ./credit_table { CreditTable }
import ./day
import ./input { BadInput, Rows }
import ./logs { Logs }
import ./period { Period }
import ./plant { Plant }
import ./report
import ./shutdown_file
import ./table_file
import ./tally { Tally }
import ./time_set { TimeSet }

// Reports each day's disinfection credit at its worst moment, and the gaps in the logs.
data Options {
  plant: cli.File,       // the basins and their sensors, as JSON
  credits: cli.File,     // the credit table, as CSV: temperature_c,ph,ct,credit
  shutdowns: cli.File?,  // when the plant may have been off, as CSV: from,until
  from: ReportDate?,     // the first day to report, or else that of the first reading
  to: ReportDate?,       // the last day to report, or else that of the last reading
  summary: Bool,         // print just one line for each day
  logs: LogFiles,        // the sensor logs, as CSV: time,sensor,value
} where not (from is some(first) and to is some(last) and first > last), "--from is after --to"

type ReportDate = time.Date
  where calendar.is_supported_year(it.year), "must be in the years 1 to 9998"

type LogFiles = List<cli.File> where it.size > 0

Options is cli.Cli {
  credits as "--table", from as "--from DATE", to as "--to DATE", logs as "LOG"
}

// Each case holds the message for the user.
type Failure = bad_input(Text) | output_lost(Text)

fn warn(message: Str) { Log.line("contact-credit: {system.unquoted_line(message)}") }

// Runs `read`, and names the file in any failure.
fn reading<T: Owned>(file: cli.File, read: fn(Path) -> T fails BadInput | io.Error) -> T {
  read(file.path()) catch e {
    fail Failure.bad_input(match e {
      BadInput(mistake) => "{file.text()}: {mistake.message}"
      io.Error(error) => "{error.unquoted()}"
    })
  }
}

// CSV allows a last line with no line break, but that's also the only sign that a flow of 24 was
// going to be 2400. `lines` is one or more of the file's lines, with their endings.
fn warn_if_cut_short(file: cli.File, lines: [u8]) {
  if lines.last() is some(last) and last != '\n' {
    warn("{file.text()}: the last line has no line break, so it may have been cut short")
  }
}

// A file that's overwritten while it's read can be taken partly from each version. This asks the
// open file and not its path, since one that's renamed over or deleted is still read as it was.
fn warn_if_changed(file: cli.File, opened: io.File, before: io.Stat) {
  if before.kind is not :file { return }  // A pipe's time changes whenever it's written to.
  after = opened.stat()
  if after.size != before.size or after.modified != before.modified {
    warn("{file.text()}: it changed while it was being read, so the report may be wrong")
  }
}

// Passes on each line with its ending, which `io.Reader.each_line` would drop.
fn each_line<E>(opened: io.File, handle: fn([u8]) fails E) {
  var source = opened.reader(), lines = streams.LineReader.new(system.no_limit)
  while lines.next(() => source.next()) catch streams.LineTooLong(_) { panic("there's no limit") } {
    handle(lines.line_with_ending())
  }
}

fn each_row(file: cli.File, take rows: Rows, handle: fn(Rows) fails BadInput) {
  reading(file, path => {
    opened = io.open(path)
    before = opened.stat()
    each_line(opened, line => {
      if rows.add_line(line) { handle(rows) }
      warn_if_cut_short(file, line)
    }) catch e {
      warn_if_changed(file, opened, before)  // The change may be why it's refused.
      fail e
    }

    warn_if_changed(file, opened, before)
    rows.finish()
  })
}

fn read_table(file: cli.File) -> CreditTable {
  reading(file, path => {
    text = io.read_text(path)
    warn_if_cut_short(file, text)
    table_file.parse(text)
  })
}

fn read_shutdowns(file: cli.File, site: Plant) -> TimeSet {
  var listed = List<Period>()
  each_row(file, shutdown_file.new_rows(), row => {
    listed.push(shutdown_file.read_period(row, site.time_zone))
  })

  TimeSet(listed)
}

fn read_logs(files: [cli.File], site: Plant) -> Logs {
  var gathered = Logs()
  for file in files {
    each_row(file, logs.new_rows(), row => gathered.add_row(row, site))
  }

  gathered
}

// Returns the first and the last day to report. A day that the user names is always among them,
// whether or not it has readings.
fn days_to_report(options: Options, gathered: Logs, site: Plant) -> (time.Date, time.Date) {
  var dates: List<time.Date> = [options.from, options.to].filter_map(date => date)
  if gathered.extent() is some((first, last)) {
    for moment in [first, last] { dates.push(calendar.date_of(moment, site.time_zone)) }
  }

  (some(earliest), some(latest)) = (dates.min(), dates.max())
    else fail Failure.bad_input("the logs have no readings from the plant's sensors")
  (options.from else earliest, options.to else latest)
}

fn run(options: Options) -> Tally {
  site = reading(options.plant, path => plant.parse(io.read_text(path)))
  credits = read_table(options.credits)
  listed = if options.shutdowns is some(file) { read_shutdowns(file, site) } else { TimeSet([]) }
  gathered = read_logs(options.logs, site)

  // One of these may be a misspelling.
  if not gathered.ignored_sensors.is_empty() {
    names = gathered.ignored_sensors.map(name => "\"{name}\"").join(", ")
    warn("ignored sensors that no basin names: {names}")
  }

  (first, last) = days_to_report(options, gathered, site)
  basins = gathered.into_basins(site)
  var tally = Tally()
  io.with_stdout(add => {
    for each_day in calendar.days(first, last, site.time_zone) {
      rated =
        day.rate(each_day.date, each_day.period, basins, credits, listed, site.required_credit)
      tally.add(rated)
      add(
        if options.summary {
          report.headline(rated, site.time_zone)
        } else {
          report.full(rated, site.time_zone)
        }
      )
    }

    if site.required_credit is some(required) { add(report.last_line(required, tally)) }
  }) catch e {
    fail Failure.output_lost("the report is incomplete: {e}")
  }

  tally
}

fn report_error(exit_code: u8, message: Str) -> u8 {
  io.report(exit_code, "contact-credit: {system.unquoted_line(message)}")
}

fn main() -> u8 {
  options = cli.read<Options>("contact-credit", reject_repeats: true) catch e {
    return cli.report(e)
  }

  tally = run(options) catch failure {
    return match failure {
      :bad_input(message) => report_error(2, message)
      :output_lost(message) => report_error(3, message)
    }
  }

  if tally.count(:short) > 0 { 1 } else { 0 }
}
