// These tests run the real main on a simulated machine. This file has those of the example and the
// command line, and the helpers for scenes/, which has a file for each other subject.
import server/scenarios { CommandResult, run_command, start_command, write_file }

pub const plant_json: Str = embed "../example/plant.json"
const table_csv: Str = embed "../example/table.csv"
const hydraulics_csv: Str = embed "../example/hydraulics.csv"
const analyzers_csv: Str = embed "../example/analyzers.csv"
pub const example_report: Str = embed "../example/report.txt"

pub fn with_example(scene: fn()) {
  scenarios.run(
    main,
    autostart: false,
    files: [
      ("plant.json", plant_json),
      ("table.csv", table_csv),
      ("hydraulics.csv", hydraulics_csv),
      ("analyzers.csv", analyzers_csv),
    ],
    scene,
  )
}

// At 800 m³/h and a level of 4 m, its contact time is 30 minutes. `residual` and `backup` are the
// names of its analyzers.
pub fn basin_json(
  name: Str,
  least_flow: Str? = none,
  residual: Str = "CL-1",
  backup: Str? = none,
) -> Text {
  least_flow_field = least_flow.map(flow => "\"least_flow_m3h\": {flow},") else ""
  backup_field = backup.map(analyzer => "\"backup_residual\": \"{analyzer}\",") else ""
  """
    \{
      "name": "{name}", {least_flow_field} {backup_field}
      "length_m": 20, "width_m": 10, "depth_m": 5, "baffling_factor": 0.5,
      "sensors": \{
        "flow": "FT-1", "level": "LT-1", "temperature": "TT-1", "ph": "PH-1", "residual": "{residual}"
      }
    }
    """
}

// Runs the scene on a small plant, which has these files:
// - plant.json, in which a reading lasts ten days by default
// - table.csv, in which a CT of 15 earns 0.5, and each 30 earns 1, up to 3
// - log.csv, with the level, temperature and pH at midnight on `start`, and then `readings`
// - stops.csv, with `stops` as its rows
pub fn with_plant(
  readings: [Str],
  stops: [Str] = [],
  basins: [Text] = [basin_json("tank", least_flow: "20")],
  start: Str = "2027-01-04",
  required: Str? = none,
  flow_stale_after: Int = 864000,
  residual_stale_after: Int = 864000,
  scene: fn(),
) {
  required_field = required.map(credit => "\"required_credit\": {credit},") else ""
  plant_text = """
    \{
      "time_zone": "America/Chicago", {required_field}
      "stale_after_seconds": \{
        "flow": {flow_stale_after}, "residual": {residual_stale_after},
        "level": 864000, "temperature": 864000, "ph": 864000
      },
      "basins": [{basins.join(",")}]
    }
    """
  log = """
    time,sensor,value
    {start} 00:00,LT-1,4
    {start} 00:00,TT-1,10
    {start} 00:00,PH-1,7
    {readings.join("\n")}

    """
  scenarios.run(
    main,
    autostart: false,
    files: [
      ("plant.json", plant_text),
      ("table.csv", "temperature_c,ph,ct,credit\n10,7,15,0.5\n10,7,30,1\n10,7,60,2\n10,7,90,3\n"),
      ("log.csv", log),
      ("stops.csv", "from,until\n{stops.join("\n")}\n"),
    ],
    scene,
  )
}

pub const settings = "--plant plant.json --table table.csv"
pub const example_logs = "hydraulics.csv analyzers.csv"

pub fn summary(arguments: Str) -> Text { run_command("{settings} --summary {arguments}").stdout }

pub fn refusal(message: Str) -> CommandResult {
  CommandResult { exit_code: 2, stderr: "contact-credit: {message}\n" }
}

test "the example's report, whatever the order of its logs and however often they're given"
    with scenarios {
  with_example(() => {
    for files in [example_logs, "analyzers.csv hydraulics.csv analyzers.csv"] {
      expect run_command("{settings} {files}") == CommandResult { stdout: example_report }
    }
  })
}

test "a mistake in a file is named, and no report is printed" with scenarios {
  with_example(() => {
    write_file("empty.csv", "time,sensor,value\n")
    write_file("cut.csv", "time,sensor,value\n2027-01-04 07:50,CL-1,1\n2027-01-,CL-1,1\n")
    expect run_command("{settings} absent.csv") == refusal("absent.csv: no such file or folder")
    expect run_command("{settings} empty.csv")
      == refusal("the logs have no readings from the plant's sensors")
    expect run_command("{settings} {example_logs} cut.csv") == refusal(
      `cut.csv: line 3: time "2027-01-" must be a time such as 2027-01-05 14:30:00, with or without an offset, and the time of day is needed`
    )
    expect run_command("--plant plant.json --table empty.csv {example_logs}") == refusal(
      "empty.csv: the first line must name just these columns: temperature_c,ph,ct,credit"
    )
  })
}

test "a low reading can't be lost between two stray quotes" with scenarios {
  with_example(() => {
    write_file(
      "ditto.csv",
      [
        "time,sensor,value",
        `2027-01-04 09:00,turbidity,"`,
        "2027-01-04 09:01,CL-1,0",
        `2027-01-04 10:00,turbidity,"`,
        "",
      ].join("\n"),
    )
    expect run_command("{settings} --summary {example_logs} ditto.csv")
      == refusal("ditto.csv: line 2: a quote isn't closed")
  })
}

test "a wrong command line is refused" with scenarios {
  with_example(() => {
    for (arguments, message) in [
      ("--from 2027-01-05 --to 2027-01-04 analyzers.csv", "--from is after --to"),
      ("--to 9999-12-31 analyzers.csv", "must be in the years 1 to 9998"),
      ("", "LOG"),
    ] {
      refused = run_command("{settings} {arguments}")
      expect refused.exit_code == 2 and refused.stdout == "" and refused.stderr.contains(message)
    }
  })
}

test "a reader that goes away ends the tool with 141" with scenarios {
  with_example(() => {
    process = start_command("{settings} {example_logs}")
    process.close_output()
    expect process.wait_for_exit(1m) == 141
  })
}
