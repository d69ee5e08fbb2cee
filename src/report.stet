// Writes the report as text.
import decimal
import unicode
import zone
import ./basin { Cause }
import ./day { BasinState, Day, Verdict }
import ./period { Period }
import ./quantities { Number, Quantity, RequiredCredit, plain }
import ./series { Status }
import ./tally { Tally }

pub fn headline(day: Day, time_zone: zone.Zone) -> Text {
  gap_count = day.gaps.sum(basin => basin.gaps.size)
  gaps = if gap_count == 0 { "no gaps" } else { gap_count.with_noun("gap", "gaps") }
  worst = day.worst else return "{day.date}  off all day, {gaps}\n"

  var line =
    "{day.date}  credit {plain(worst.credit)}, worst at {clock(worst.at, time_zone)}, {gaps}"
  if not day.off.periods.is_empty() { line.add(", off for {length(day.off.length())}") }
  if day.verdict is some(:met) { line.add(", met") }
  if day.verdict is some(:short) {
    line.add(", short for {length(day.shortfalls.sum(shortfall => shortfall.period.length()))}")
  }

  "{line}\n"
}

// The headline, each basin at the worst moment, the gaps, and when the plant was off or short.
pub fn full(day: Day, time_zone: zone.Zone) -> Text {
  var text = "{headline(day, time_zone)}\n"
  if day.worst is not none { text.add("{indent(basin_table(day))}\n") }
  if day.gaps.any(basin => not basin.gaps.is_empty()) {
    text.add("{indent(gap_table(day, time_zone))}\n")
  }

  if not (day.off.periods.is_empty() and day.shortfalls.is_empty()) {
    text.add("{indent(plant_table(day, time_zone))}\n")
  }

  text
}

pub fn last_line(required: RequiredCredit, tally: Tally) -> Text {
  counts = Verdict.all.map(verdict => "{tally.count(verdict)} {verdict.name}").join(", ")
  var line = "required {plain(required)}: {counts}"
  short_time = tally.short_time()
  if short_time.longest() is some(longest) {
    line.add("; short for {length(short_time.length())} in all, {length(longest)} at longest")
  }

  "{line}\n"
}

fn basin_table(day: Day) -> Text {
  var rows: List<List<Text>> = [
    ["basin", "flow m³/h", "level m", "°C", "pH", "residual mg/L", "contact min", "CT", "credit"],
  ]
  for basin in day.basins { rows.push(basin_row(basin)) }
  unicode.format_table(rows, rows[0].map(title => if title == "basin" {
    unicode.Align.left
  } else {
    :right
  }))
}

fn basin_row(basin: BasinState) -> List<Text> {
  var row: List<Text> = [basin.name]
  for quantity in Quantity.all {
    mark = if quantity is :residual and basin.uses_backup { " (backup)" } else { "" }
    row.push("{status_text(basin.statuses.get(quantity))}{mark}")
  }

  row.push(if basin.contact_minutes is some(minutes) { two_places(minutes) } else { "-" })
  row.push(if basin.outcome is :rated(ct, _) { two_places(ct) } else { "-" })
  row.push(plain(basin.outcome.credit()))
  row
}

fn status_text(status: Status<Number>) -> Text {
  match status {
    :good(value) => plain(value)
    :bad(fault) => fault.name
  }
}

fn gap_table(day: Day, time_zone: zone.Zone) -> Text {
  var rows: List<List<Text>> = [["gap in", "from", "until", "length", "cause"]]
  for basin in day.gaps {
    for gap in basin.gaps {
      rows.push(period_row(basin.name, gap.period, cause_text(gap.cause), day, time_zone))
    }
  }

  unicode.format_table(rows, [:left, :left, :left, :right])
}

fn plant_table(day: Day, time_zone: zone.Zone) -> Text {
  var stretches = List<(Text, Period, Text)>()
  for period in day.off.periods { stretches.push(("off", period, "-")) }
  for shortfall in day.shortfalls {
    stretches.push(("short", shortfall.period, plain(shortfall.worst.credit)))
  }

  var rows: List<List<Text>> = [["plant", "from", "until", "length", "lowest"]]
  for (state, period, lowest) in stretches.sorted_by(((_, period, _)) => period.from) {
    rows.push(period_row(state, period, lowest, day, time_zone))
  }

  unicode.format_table(rows, [:left, :left, :left, :right, :right])
}

fn period_row(
  label: Str,
  period: Period,
  detail: Str,
  day: Day,
  time_zone: zone.Zone,
) -> List<Text> {
  until: Text = if period.until == day.period.until {
    "end of day"
  } else {
    clock(period.until, time_zone)
  }

  [label, clock(period.from, time_zone), until, length(period.length()), detail]
}

fn cause_text(cause: Cause) -> Text {
  match cause {
    :sensors(faults) => Quantity.all
      .filter_map(quantity => faults.get(quantity).map(fault => "{quantity.label} {fault.name}"))
      .join(", ")
    :no_flow => "no flow"
    :overfull => "level above the basin's depth"
    :outside_table => "temperature or pH outside the table"
  }
}

// The zone's abbreviation tells apart the two times that a clock shows when it goes back.
fn clock(moment: Moment, time_zone: zone.Zone) -> Text {
  "{time_zone.format("%H:%M:%S", moment)}{fraction(moment.micros())} {time_zone.format("%Z", moment)}"
}

fn length(span: Duration) -> Text {
  "{span / 1h}:{(span / 1m % 60).zero_pad(2)}:{(span / 1s % 60).zero_pad(2)}{fraction(span.micros())}"
}

// The part of a second, such as ".25", or nothing if there's none.
fn fraction(micros: Int) -> Text {
  plain(Number.units(micros.floor_mod(1_000_000))).trim_prefix("0")
}

// Rounds down, so that a CT never looks as if it had reached an entry.
fn two_places(number: Number) -> Text { decimal.text(number.units / 10_000, 2) }

fn indent(table_text: Str) -> Text { table_text.lines().map(line => "  {line}\n").join("") }
