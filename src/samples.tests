// Small basins, a small table and other samples, for the tests of several modules.
import time
import tzdata
import zone
import ./basin { Basin }
import ./contact { Tank }
import ./credit_table { CreditTable, Entry }
import ./input { BadInput, Rows }
import ./measured { Measured }
import ./period { Period }
import ./quantities { PerQuantity }
import ./series { Reading, Series }

// Takes a time such as "2027-01-05 20:30".
pub fn utc(text: Str) -> Moment {
  time.parse("{text.replace(" ", "T")}:00Z") else panic("that's a time")
}

pub fn zone_named(name: Str) -> zone.Zone { tzdata.load(name) else panic("that's a time zone") }

pub fn minute(count: Int) -> Moment { Moment.epoch() + 1m * count }

pub fn minutes(from: Int, until: Int) -> Period {
  Period { from: minute(from), until: minute(until) }
}

// Takes pairs of a minute and a value. Each goes stale after an hour.
pub fn sensor(logged: [(Int, Measured)]) -> Frozen<Series> {
  readings = logged.map(((at, value)) => Reading { at: minute(at), status: :good(value) })
  Frozen.of(Series(readings, stale_after: 1h))
}

// For the first hour, its contact time is 40 minutes and its residual is 1 mg/L.
pub fn steady_basin() -> Basin {
  Basin {
    name: "clearwell",
    tank: Tank { floor_area: 200, depth: 5, baffling_factor: 0.5 },
    sensors: PerQuantity {
      flow: sensor([(0, 600)]),
      level: sensor([(0, 4)]),
      temperature: sensor([(0, 10)]),
      ph: sensor([(0, 7)]),
      residual: sensor([(0, 1)]),
    },
  }
}

pub fn with_residuals(residuals: [(Int, Measured)]) -> Basin {
  var basin = steady_basin()
  basin.sensors.residual = sensor(residuals)
  basin
}

// At 10 °C and pH 7, each 40 of CT earns 1 log, up to 3.
pub fn one_column() -> CreditTable {
  CreditTable([
    Entry { temperature: 10, ph: 7, ct: 40, credit: 1 },
    Entry { temperature: 10, ph: 7, ct: 80, credit: 2 },
    Entry { temperature: 10, ph: 7, ct: 120, credit: 3 },
  ])
}

pub fn each_row_in(text: Str, take rows: Rows, handle: fn(Rows) fails BadInput) {
  for line in text.lines() {
    if rows.add_line(line) { handle(rows) }
  }

  rows.finish()
}

// All that Unicode calls white space, except for the two that end a line of CSV.
pub const spaces: List<Text> = [
  "\t",
  "\u{b}",
  "\u{c}",
  " ",
  "\u{85}",
  "\u{a0}",
  "\u{1680}",
  "\u{2000}",
  "\u{2001}",
  "\u{2002}",
  "\u{2003}",
  "\u{2004}",
  "\u{2005}",
  "\u{2006}",
  "\u{2007}",
  "\u{2008}",
  "\u{2009}",
  "\u{200a}",
  "\u{2028}",
  "\u{2029}",
  "\u{202f}",
  "\u{205f}",
  "\u{3000}",
]
