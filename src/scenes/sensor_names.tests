// Matching the sensors' names in the logs with those in the plant.
import server/scenarios { CommandResult, run_command, write_file }
import ../main {
  basin_json, example_logs, example_report, refusal, settings, with_example, with_plant,
}

test "sensors that the plant doesn't have are pointed out" with scenarios {
  with_example(() => {
    write_file("more.csv", "time,sensor,value\n2027-01-04 07:50,cl-1,0\n")
    expect run_command("{settings} {example_logs} more.csv") == CommandResult {
      stdout: example_report,
      stderr: "contact-credit: ignored sensors that no basin names: \"cl-1\"\n",
    }
  })
}

test "a basin that's copied with its residual sensor is refused" with scenarios {
  basins = [basin_json("tank"), basin_json("clearwell").replace("LT-1", "LT-2")]
  readings = ["2027-01-04 00:00,LT-2,4", "2027-01-04 00:00,FT-1,800", "2027-01-04 00:00,CL-1,1.2"]
  with_plant(readings, basins: basins, scene: () => {
    expect run_command("{settings} --summary log.csv") == refusal(
      `plant.json: sensor "CL-1" can't measure the residual of both "tank" and "clearwell"`
    )
  })
}

test "an analyzer's name with a no-break space is refused, as is a backup's that's a wide space"
    with scenarios {
  (basin, field) = each(
    (basin_json("tank", residual: `CL-1\u00a0`, backup: "CL-1B"), "sensors.residual"),
    (basin_json("tank", backup: `\u3000`), "backup_residual"),
  )
  readings = ["2027-01-04 00:00,FT-1,800", "2027-01-04 00:00,CL-1,0.1", "2027-01-04 00:00,CL-1B,2"]
  with_plant(readings, basins: [basin], required: "2", scene: () => {
    expect run_command("{settings} log.csv")
      == refusal("plant.json: \"basins[0].{field}\": can't be blank or have spaces around it")
  })
}

test "a low reading counts though its sensor's name has a no-break space after it" with scenarios {
  readings = [
    "2027-01-04 00:00,FT-1,800",
    "2027-01-04 00:00,CL-1,2",
    "2027-01-04 08:00,CL-1\u{a0},0.1",
    "2027-01-04 12:00,\u{3000}CL-1,2\u{a0}",
  ]
  with_plant(readings, required: "2", scene: () => {
    expect run_command("{settings} --summary log.csv") == CommandResult {
      exit_code: 1,
      stdout: """
        2027-01-04  credit 0, worst at 08:00:00 CST, no gaps, short for 4:00:00
        required 2: 0 met, 1 short, 0 off; short for 4:00:00 in all, 4:00:00 at longest

        """,
    }
  })
}
