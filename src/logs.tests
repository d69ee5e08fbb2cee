import ./input { BadInput }
import ./plant as plant_file
import ./samples { each_row_in, spaces, utc }

const example: Str = embed "../example/plant.json"

fn logs_of(files: [Str]) -> Logs {
  plant = plant_file.parse(example)
  var logs = Logs()
  for file in files {
    each_row_in(file, new_rows(), row => logs.add_row(row, plant))
  }

  logs
}

test "readings from several files reach each basin that names their sensor" {
  logs = logs_of([
    "time,sensor,value\n2027-01-05 03:00,FT-1,700\n2027-01-05 02:30,CL-2,1.1\n",
    "sensor,value,time\nFT-1,600,2027-01-05T08:00Z\n",
  ])
  expect logs.extent() == (utc("2027-01-05 08:00"), utc("2027-01-05 09:00"))

  basins = logs.into_basins(plant_file.parse(example))
  expect basins.map(basin => basin.all_rounded_in_use(utc("2027-01-05 08:45")).flow)
    == [:good(600), :good(600)]
  expect basins.map(basin => basin.all_rounded_in_use(utc("2027-01-05 08:45")).residual)
    == [:bad(:missing), :good(1.1)]
  expect basins[1].all_rounded_in_use(utc("2027-01-05 12:30")).residual == :bad(:stale)
}

test "other sensors are ignored, and remembered" {
  logs = logs_of(["time,sensor,value\n2027-01-05 03:00,turbidity,0.1\n"])
  expect logs.ignored_sensors.keys() == ["turbidity"]
  expect logs.extent() is none
}

test "a reading counts whatever spaces are around its cells, in quotes or not" {
  space = each(spaces)
  (before, after) = each((space, ""), ("", space), (" {space}", "{space}{space} "))
  quote = each("", `"`)
  cells = ["2027-01-05T08:00Z", "CL-1", "0.1"].map(cell => "{quote}{before}{cell}{after}{quote}")
  logs = logs_of(["time,sensor,value\n{cells.join(",")}\n"])
  expect logs.ignored_sensors.is_empty()
  expect logs.readings.get("CL-1") == [Reading { at: utc("2027-01-05 08:00"), status: :good(0.1) }]
}

test "a value that's only a space is a blank, and a space inside a sensor's name stays" {
  space = each(spaces)
  logs = logs_of([
    "time,sensor,value\n2027-01-05T08:00Z,CL-1,{space}\n2027-01-05T08:00Z,CL{space}-1,2\n",
  ])
  expect logs.readings.get("CL-1")
    == [Reading { at: utc("2027-01-05 08:00"), status: :bad(:missing) }]
  expect logs.ignored_sensors.keys() == ["CL{space}-1"]
}

test "a reading in the hour that comes twice is a fault both times, until the next reading" {
  logs = logs_of([
    "time,sensor,value\n2026-11-01 00:30,FT-1,5\n2026-11-01 01:30,FT-1,6\n2026-11-01 02:30,FT-1,7\n",
  ])
  basins = logs.into_basins(plant_file.parse(example))
  start = utc("2026-11-01 05:30")
  expect [0h, 1h, 2h, 3h].map(later => basins[0].all_rounded_in_use(start + later).flow)
    == [:good(5), :bad(:ambiguous), :bad(:ambiguous), :good(7)]
}

test "a reading with a bad time is refused" {
  expect logs_of(["time,sensor,value\n2026-03-08 02:30,FT-1,600\n"]) fails BadInput {
    message: `line 2: time "2026-03-08 02:30" was skipped when the clocks went forward`,
  }
}

test "a line with a cell too many or too few is refused, as where a number has a comma" {
  line = each("2027-01-05 03:00,FT-1,1,200", "2027-01-05 03:00,FT-1")
  expect logs_of(["time,sensor,value\n{line}\n"]) fails BadInput {
    message: "line 2: a row has a different number of cells than the header",
  }
}

test "a log with another column is refused" {
  expect logs_of(["time,sensor,value,quality\n2027-01-05 03:00,FT-1,600,bad\n"]) fails BadInput {
    message: "the first line must name just these columns: time,sensor,value",
  }
}
