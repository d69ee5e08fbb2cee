// These tests run the real main on a simulated machine. This file has those of the example and the
// command line, and the helpers for scenes/, which has a file for each other subject.
import server/scenarios { CommandResult, run_command, start_command, write_file }

const plant_json: Str = embed "../example/plant.json"
const table_csv: Str = embed "../example/table.csv"
const hydraulics_csv: Str = embed "../example/hydraulics.csv"
const analyzers_csv: Str = embed "../example/analyzers.csv"
pub const example_report: Str = embed "../example/report.txt"

pub fn with_example(scene: fn()) {
  scenarios.run(
    main,
    autostart: false,
    files: [
      ("plant.json", plant_json),
      ("table.csv", table_csv),
      ("hydraulics.csv", hydraulics_csv),
      ("analyzers.csv", analyzers_csv),
    ],
    scene,
  )
}

// At 800 m³/h and a level of 4 m, its contact time is 30 minutes. `residual` and `backup` are the
// names of its analyzers.
pub fn basin_json(
  name: Str,
  least_flow: Str? = none,
  residual: Str = "CL-1",
  backup: Str? = none,
) -> Text {
  least_flow_field = least_flow.map(flow => "\"least_flow_m3h\": {flow},") else ""
  backup_field = backup.map(analyzer => "\"backup_residual\": \"{analyzer}\",") else ""
  """
    \{
      "name": "{name}", {least_flow_field} {backup_field}
      "length_m": 20, "width_m": 10, "depth_m": 5, "baffling_factor": 0.5,
      "sensors": \{
        "flow": "FT-1", "level": "LT-1", "temperature": "TT-1", "ph": "PH-1", "residual": "{residual}"
      }
    }
    """
}

// Runs the scene on a small plant, which has these files:
// - plant.json, in which a reading lasts ten days by default
// - table.csv, in which a CT of 15 earns 0.5, and each 30 earns 1, up to 3
// - log.csv, with the level, temperature and pH at midnight on `start`, and then `readings`
// - stops.csv, with `stops` as its rows
pub fn with_plant(
  readings: [Str],
  stops: [Str] = [],
  basins: [Text] = [basin_json("tank", least_flow: "20")],
  start: Str = "2027-01-04",
  required: Str? = none,
  flow_stale_after: Int = 864000,
  residual_stale_after: Int = 864000,
  scene: fn(),
) {
  required_field = required.map(credit => "\"required_credit\": {credit},") else ""
  plant_text = """
    \{
      "time_zone": "America/Chicago", {required_field}
      "stale_after_seconds": \{
        "flow": {flow_stale_after}, "residual": {residual_stale_after},
        "level": 864000, "temperature": 864000, "ph": 864000
      },
      "basins": [{basins.join(",")}]
    }
    """
  log = """
    time,sensor,value
    {start} 00:00,LT-1,4
    {start} 00:00,TT-1,10
    {start} 00:00,PH-1,7
    {readings.join("\n")}

    """
  scenarios.run(
    main,
    autostart: false,
    files: [
      ("plant.json", plant_text),
      ("table.csv", "temperature_c,ph,ct,credit\n10,7,15,0.5\n10,7,30,1\n10,7,60,2\n10,7,90,3\n"),
      ("log.csv", log),
      ("stops.csv", "from,until\n{stops.join("\n")}\n"),
    ],
    scene,
  )
}

pub const settings = "--plant plant.json --table table.csv"
pub const example_logs = "hydraulics.csv analyzers.csv"

pub fn summary(arguments: Str) -> Text { run_command("{settings} --summary {arguments}").stdout }

pub fn refusal(message: Str) -> CommandResult {
  CommandResult { exit_code: 2, stderr: "contact-credit: {message}\n" }
}

test "the example's report, whatever the order of its logs and however often they're given"
    with scenarios {
  with_example(() => {
    for files in [example_logs, "analyzers.csv hydraulics.csv analyzers.csv"] {
      expect run_command("{settings} {files}") == CommandResult { stdout: example_report }
    }
  })
}

test "the days can be chosen, and one with no readings is reported as a gap" with scenarios {
  with_example(() => {
    expect summary("--to 2027-01-04 {example_logs}")
      == "2027-01-04  credit 2, worst at 08:00:00 CST, no gaps\n"
    expect summary("--from 2027-01-05 {example_logs}")
      == "2027-01-05  credit 1, worst at 11:50:00 CST, 1 gap\n"
    expect summary("--to 2026-07-01 {example_logs}")
      == "2026-07-01  credit 0, worst at 00:00:00 CDT, 2 gaps\n"
    expect summary("--from 2027-02-01 --to 2027-02-02 {example_logs}") == """
      2027-02-01  credit 0, worst at 00:00:00 CST, 2 gaps
      2027-02-02  credit 0, worst at 00:00:00 CST, 2 gaps

      """
  })
}

test "a reading whose offset puts it just outside the years 1 to 9998 is still reported"
    with scenarios {
  with_example(() => {
    write_file("first.csv", "time,sensor,value\n0001-01-01 00:00+14:00,FT-1,600\n")
    write_file("last.csv", "time,sensor,value\n9998-12-31 23:59-12:00,FT-1,600\n")
    expect summary("first.csv") == "0000-12-31  credit 0, worst at 00:00:00 LMT, 6 gaps\n"
    expect summary("last.csv") == "9999-01-01  credit 0, worst at 00:00:00 CST, 6 gaps\n"
  })
}

test "a second log that contradicts the first can't raise the credit" with scenarios {
  with_example(() => {
    // The contact tank earns nothing from 07:50, and the clearwell drops to 1 when flow rises at
    // 08:00.
    write_file("better.csv", "time,sensor,value\n2027-01-04 07:50,CL-1,4\n")
    expect summary("--to 2027-01-04 {example_logs} better.csv")
      == "2027-01-04  credit 1, worst at 08:00:00 CST, 1 gap\n"
  })
}

test "a long reading isn't rounded out of a gap" with scenarios {
  with_example(() => {
    for (lines, cause) in [
      ("2027-01-04 09:01,LT-1,5.0000009", "level above the basin's depth"),
      ("2027-01-04 09:01,CL-1,100.0000009", "residual invalid"),
      ("2027-01-04 09:01,FT-1,-0.0000001", "flow invalid"),
      ("2027-01-04 09:01,CL-1,2\n2027-01-04 09:01,CL-1,2.0000009", "residual conflicting"),
    ] {
      write_file("long.csv", "time,sensor,value\n{lines}\n")
      printed = run_command("{settings} --to 2027-01-04 {example_logs} long.csv").stdout
      expect printed.lines()
        .any(line => line.starts_with("  contact tank  09:01:00") and line.ends_with(cause))
    }
  })
}

test "sensors that the plant doesn't have are pointed out" with scenarios {
  with_example(() => {
    write_file("more.csv", "time,sensor,value\n2027-01-04 07:50,cl-1,0\n")
    expect run_command("{settings} {example_logs} more.csv") == CommandResult {
      stdout: example_report,
      stderr: "contact-credit: ignored sensors that no basin names: \"cl-1\"\n",
    }
  })
}

test "a mistake in a file is named, and no report is printed" with scenarios {
  with_example(() => {
    write_file("empty.csv", "time,sensor,value\n")
    write_file("cut.csv", "time,sensor,value\n2027-01-04 07:50,CL-1,1\n2027-01-,CL-1,1\n")
    expect run_command("{settings} absent.csv") == refusal("absent.csv: no such file or folder")
    expect run_command("{settings} empty.csv")
      == refusal("the logs have no readings from the plant's sensors")
    expect run_command("{settings} {example_logs} cut.csv") == refusal(
      `cut.csv: line 3: time "2027-01-" must be a time such as 2027-01-05 14:30:00, with or without an offset, and the time of day is needed`
    )
    expect run_command("--plant plant.json --table empty.csv {example_logs}") == refusal(
      "empty.csv: the first line must name just these columns: temperature_c,ph,ct,credit"
    )
  })
}

test "a low reading can't be lost between two stray quotes" with scenarios {
  with_example(() => {
    write_file(
      "ditto.csv",
      [
        "time,sensor,value",
        `2027-01-04 09:00,turbidity,"`,
        "2027-01-04 09:01,CL-1,0",
        `2027-01-04 10:00,turbidity,"`,
        "",
      ].join("\n"),
    )
    expect run_command("{settings} --summary {example_logs} ditto.csv")
      == refusal("ditto.csv: line 2: a quote isn't closed")
  })
}

test "a span of hours isn't taken for a time with an offset" with scenarios {
  with_example(() => {
    write_file("hourly.csv", "time,sensor,value\n2027-01-04 20:00-21:00,CL-1,0\n")
    expect run_command("{settings} --summary {example_logs} hourly.csv") == refusal(
      `hourly.csv: line 2: time "2027-01-04 20:00-21:00" must have an offset from -12:00 to +14:00, or none`
    )
  })
}

test "a number counts as one however large it is, and however its exponent is written"
    with scenarios {
  with_example(() => {
    write_file("huge.csv", "time,sensor,value\n2027-01-05 07:51,CL-2,3.4028235E+38\n")
    expect run_command("{settings} {example_logs} huge.csv").stdout
      .contains("11:51:00 CST  15:50:00 CST  3:59:00  residual stale")

    write_file("padded.csv", "time,sensor,value\n2027-01-04 09:01,FT-1,9.00E+0002\n")
    expect run_command("{settings} {example_logs} padded.csv").stdout == example_report
  })
}

test "a reading's day is reported, even if the clocks had gone back across midnight"
    with scenarios {
  with_example(() => {
    // At 00:01 on the 7th, the clocks went back to 23:01 on the 6th.
    write_file("plant.json", plant_json.replace("America/Chicago", "America/St_Johns"))
    write_file("late.csv", "time,sensor,value\n2010-11-06 23:30-03:30,FT-1,600\n")
    expect summary("late.csv") == "2010-11-07  credit 0, worst at 00:00:00 NDT, 6 gaps\n"
  })
}

test "a dead flow meter that doesn't quite read 0 earns nothing" with scenarios {
  with_example(() => {
    // It's dead until the example's next reading, at 12:00.
    write_file("dead.csv", "time,sensor,value\n2027-01-04 10:00,FT-1,0.01\n")
    expect summary("--to 2027-01-04 {example_logs} dead.csv")
      == "2027-01-04  credit 0, worst at 10:00:00 CST, 2 gaps\n"
  })
}

test "a flow below the least is shown as it was logged, in one gap with a flow of 0"
    with scenarios {
  readings = [
    "2027-01-04 00:00,FT-1,800",
    "2027-01-04 00:00,CL-1,1.2",
    "2027-01-04 10:00,FT-1,0.01",
    "2027-01-04 10:30,FT-1,0",
    "2027-01-04 11:00,FT-1,800",
  ]
  with_plant(readings, basins: [basin_json("tank", least_flow: "50")], scene: () => {
    expect run_command("{settings} log.csv") == CommandResult {
      stdout: """
        2027-01-04  credit 0, worst at 10:00:00 CST, 1 gap

          basin  flow m³/h  level m  °C  pH  residual mg/L  contact min  CT  credit
          tank        0.01        4  10   7            1.2            -   -       0

          gap in  from          until          length  cause
          tank    10:00:00 CST  11:00:00 CST  1:00:00  no flow


        """,
    }
  })
}

test "a flow at the least earns, and one below it by however little doesn't" with scenarios {
  readings = [
    "2027-01-04 00:00,FT-1,50",
    "2027-01-04 00:00,CL-1,0.2",
    "2027-01-05 06:00,FT-1,49.9999999",
  ]
  with_plant(readings, basins: [basin_json("tank", least_flow: "50")], scene: () => {
    expect summary("log.csv") == """
      2027-01-04  credit 3, worst at 00:00:00 CST, no gaps
      2027-01-05  credit 0, worst at 06:00:00 CST, 1 gap

      """
  })
}

test "a least flow belongs to its own basin, even where the meter is shared" with scenarios {
  basins = [basin_json("tank", least_flow: "50"), basin_json("clearwell", residual: "CL-2")]
  readings = ["2027-01-04 00:00,FT-1,40", "2027-01-04 00:00,CL-1,1.2", "2027-01-04 00:00,CL-2,0.1"]
  with_plant(readings, basins: basins, scene: () => {
    expect run_command("{settings} log.csv") == CommandResult {
      stdout: """
        2027-01-04  credit 2, worst at 00:00:00 CST, 1 gap

          basin      flow m³/h  level m  °C  pH  residual mg/L  contact min     CT  credit
          tank              40        4  10   7            1.2            -      -       0
          clearwell         40        4  10   7            0.1       600.00  60.00       2

          gap in  from          until         length  cause
          tank    00:00:00 CST  end of day  24:00:00  no flow


        """,
    }
  })
}

test "a least flow that's out of range is refused" with scenarios {
  with_plant([], basins: [basin_json("tank", least_flow: "-1")], scene: () => {
    expect run_command("{settings} log.csv")
      == refusal(`plant.json: "basins[0].least_flow_m3h": must be 0 to 1000000000`)
  })
}

test "a sample that's logged with its date alone is refused" with scenarios {
  (options, samples, line) = each(
    (
      "--from 2027-01-04",
      "2027-01-03 15:00,CL-1,0.2\n2027-01-04,CL-1,1.2\n",
      `3: time "2027-01-04"`,
    ),
    ("", "20270104,CL-1,1.2\n", `2: time "20270104"`),
  )
  with_plant(["2027-01-04 00:00,FT-1,800"], basins: [basin_json("tank")], scene: () => {
    write_file("lab.csv", "time,sensor,value\n{samples}")
    expect run_command("{settings} --summary {options} log.csv lab.csv")
      == refusal("lab.csv: line {line} is a date alone, and the time of day is needed")
  })
}

test "a written midnight is fine, as is a date alone for an ignored sensor or an option"
    with scenarios {
  with_plant(["2027-01-04 00:00,FT-1,800"], basins: [basin_json("tank")], scene: () => {
    write_file(
      "lab.csv",
      "time,sensor,value\n2027-01-04 00:00,CL-1,1.2\n2027-01-04,TURBIDITY,0.1\n",
    )
    expect summary("--from 2027-01-04 --to 2027-01-04 log.csv lab.csv")
      == "2027-01-04  credit 1, worst at 00:00:00 CST, no gaps\n"
  })
}

test "a basin that's copied with its residual sensor is refused" with scenarios {
  basins = [basin_json("tank"), basin_json("clearwell").replace("LT-1", "LT-2")]
  readings = ["2027-01-04 00:00,LT-2,4", "2027-01-04 00:00,FT-1,800", "2027-01-04 00:00,CL-1,1.2"]
  with_plant(readings, basins: basins, scene: () => {
    expect run_command("{settings} --summary log.csv") == refusal(
      `plant.json: sensor "CL-1" can't measure the residual of both "tank" and "clearwell"`
    )
  })
}

test "an analyzer's name with a no-break space is refused, as is a backup's that's a wide space"
    with scenarios {
  (basin, field) = each(
    (basin_json("tank", residual: `CL-1\u00a0`, backup: "CL-1B"), "sensors.residual"),
    (basin_json("tank", backup: `\u3000`), "backup_residual"),
  )
  readings = ["2027-01-04 00:00,FT-1,800", "2027-01-04 00:00,CL-1,0.1", "2027-01-04 00:00,CL-1B,2"]
  with_plant(readings, basins: [basin], required: "2", scene: () => {
    expect run_command("{settings} log.csv")
      == refusal("plant.json: \"basins[0].{field}\": can't be blank or have spaces around it")
  })
}

test "a low reading counts though its sensor's name has a no-break space after it" with scenarios {
  readings = [
    "2027-01-04 00:00,FT-1,800",
    "2027-01-04 00:00,CL-1,2",
    "2027-01-04 08:00,CL-1\u{a0},0.1",
    "2027-01-04 12:00,\u{3000}CL-1,2\u{a0}",
  ]
  with_plant(readings, required: "2", scene: () => {
    expect run_command("{settings} --summary log.csv") == CommandResult {
      exit_code: 1,
      stdout: """
        2027-01-04  credit 0, worst at 08:00:00 CST, no gaps, short for 4:00:00
        required 2: 0 met, 1 short, 0 off; short for 4:00:00 in all, 4:00:00 at longest

        """,
    }
  })
}

test "a wrong command line is refused" with scenarios {
  with_example(() => {
    for (arguments, message) in [
      ("--from 2027-01-05 --to 2027-01-04 analyzers.csv", "--from is after --to"),
      ("--to 9999-12-31 analyzers.csv", "must be in the years 1 to 9998"),
      ("", "LOG"),
    ] {
      refused = run_command("{settings} {arguments}")
      expect refused.exit_code == 2 and refused.stdout == "" and refused.stderr.contains(message)
    }
  })
}

test "a reader that goes away ends the tool with 141" with scenarios {
  with_example(() => {
    process = start_command("{settings} {example_logs}")
    process.close_output()
    expect process.wait_for_exit(1m) == 141
  })
}
