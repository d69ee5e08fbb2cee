// Gathers the readings from any number of log files, and hands them to the basins.
import ./basin { Basin }
import ./input { Rows }
import ./plant { Plant }
import ./series { Reading, Series }
import ./time_cell
import ./value_cell

pub type Logs {
  readings: Map<Text, List<Reading>>,
  pub readonly ignored_sensors: Set<Text>,  // those that no basin names
}

pub fn Logs.new() -> Logs { Logs { readings: Map(), ignored_sensors: Set() } }

// Each file needs its own.
pub fn new_rows() -> Rows { Rows(["time", "sensor", "value"]) }

pub fn Logs.add_row(edit self, row: Rows, plant: Plant) {
  name = row.cell("sensor")
  if not plant.sensors.has(name) {
    @ignored_sensors.add(name)
    return
  }

  // Without its time, there's no telling which day a low reading belongs to, so it can't be
  // skipped.
  logged_time = time_cell.read_time(row.cell("time"), plant.time_zone) catch problem {
    fail row.bad_cell("time", problem.message)
  }

  edit readings = @readings.get_or_insert(name, [])
  match logged_time {
    :exact(at) => readings.push(Reading { at, status: value_cell.read_status(row.cell("value")) })
    // A guess could hide a low reading, so the sensor counts as faulty at both.
    :either(first, second) => for at in [first, second] {
      readings.push(Reading { at, status: :bad(:ambiguous) })
    }
  }
}

// Returns the times of the first and the last reading.
pub fn Logs.extent(self) -> (Moment, Moment)? {
  firsts = @readings.filter_map((_, readings) => readings.map(reading => reading.at).min())
  lasts = @readings.filter_map((_, readings) => readings.map(reading => reading.at).max())
  (try firsts.min(), try lasts.max())
}

pub fn Logs.into_basins(take self, plant: Plant) -> List<Basin> {
  var readings = take @readings, by_name = Map<Text, Frozen<Series>>()
  for name, sensor in plant.sensors {
    logged = readings.swap_remove(name) else List<Reading>()
    by_name[name] = Frozen.of(Series(logged, sensor.stale_after))
  }

  plant.basins.map(plan => Basin {
    name: plan.name,
    tank: plan.tank,
    sensors: plan.sensor_names.map(name => series_named(name, by_name)),
    backup_residual: plan.backup_residual.map(name => series_named(name, by_name)),
  })
}

fn series_named(name: Str, by_name: Map<Text, Frozen<Series>>) -> Frozen<Series> {
  by_name.get(name) else panic("the plant lists every sensor")
}
