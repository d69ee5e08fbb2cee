// The command: takes the options, prints the report a day at a time, and chooses the exit code.
import cli
import io
import time
import ./calendar
import ./day
import ./files
import ./logs { Logs }
import ./messages { Failure, report_error, warn }
import ./plant { Plant }
import ./report
import ./tally { Tally }
import ./time_set { TimeSet }

// Reports each day's disinfection credit at its worst moment, and the gaps in the logs.
data Options {
  plant: cli.File,       // the basins and their sensors, as JSON
  credits: cli.File,     // the credit table, as CSV: temperature_c,ph,ct,credit
  shutdowns: cli.File?,  // when the plant may have been off, as CSV: from,until
  from: ReportDate?,     // the first day to report, or else that of the first reading
  to: ReportDate?,       // the last day to report, or else that of the last reading
  summary: Bool,         // print just one line for each day
  logs: LogFiles,        // the sensor logs, as CSV: time,sensor,value
} where not (from is some(first) and to is some(last) and first > last), "--from is after --to"

type ReportDate = time.Date
  where calendar.is_supported_year(it.year), "must be in the years 1 to 9998"

type LogFiles = List<cli.File> where it.size > 0

Options is cli.Cli {
  credits as "--table", from as "--from DATE", to as "--to DATE", logs as "LOG"
}

// Returns the first and the last day to report. A day that the user names is always among them,
// whether or not it has readings.
fn days_to_report(options: Options, gathered: Logs, site: Plant) -> (time.Date, time.Date) {
  var dates: List<time.Date> = [options.from, options.to].filter_map(date => date)
  if gathered.extent() is some((first, last)) {
    for moment in [first, last] { dates.push(calendar.date_of(moment, site.time_zone)) }
  }

  (some(earliest), some(latest)) = (dates.min(), dates.max())
    else fail Failure.bad_input("the logs have no readings from the plant's sensors")
  (options.from else earliest, options.to else latest)
}

fn run(options: Options) -> Tally {
  site = files.read_plant(options.plant)
  credits = files.read_table(options.credits)
  listed = if options.shutdowns is some(file) {
    files.read_shutdowns(file, site)
  } else {
    TimeSet([])
  }

  gathered = files.read_logs(options.logs, site)

  // One of these may be a misspelling.
  if not gathered.ignored_sensors.is_empty() {
    names = gathered.ignored_sensors.map(name => "\"{name}\"").join(", ")
    warn("ignored sensors that no basin names: {names}")
  }

  (first, last) = days_to_report(options, gathered, site)
  basins = gathered.into_basins(site)
  var tally = Tally()
  io.with_stdout(add => {
    for each_day in calendar.days(first, last, site.time_zone) {
      rated =
        day.rate(each_day.date, each_day.period, basins, credits, listed, site.required_credit)
      tally.add(rated)
      add(
        if options.summary {
          report.headline(rated, site.time_zone)
        } else {
          report.full(rated, site.time_zone)
        }
      )
    }

    if site.required_credit is some(required) { add(report.last_line(required, tally)) }
  }) catch e {
    fail Failure.output_lost("the report is incomplete: {e}")
  }

  tally
}

fn main() -> u8 {
  options = cli.read<Options>("contact-credit", reject_repeats: true) catch e {
    return cli.report(e)
  }

  tally = run(options) catch failure {
    return match failure {
      :bad_input(message) => report_error(2, message)
      :output_lost(message) => report_error(3, message)
    }
  }

  if tally.count(:short) > 0 { 1 } else { 0 }
}
