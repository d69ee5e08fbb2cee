// A backup analyzer, and when it stands in for the usual one.
import server/scenarios { CommandResult, run_command }
import ../main { basin_json, refusal, settings, summary, with_plant }

const backed_up_tank = basin_json("tank", backup: "CL-1B")

test "a day is met on the backup's reading, which is marked" with scenarios {
  readings = [
    "2027-01-04 00:00,FT-1,800",
    "2027-01-04 00:00,CL-1,2",
    "2027-01-04 09:55,CL-1B,1.2",
    "2027-01-04 10:00,CL-1,",
    "2027-01-04 10:30,CL-1,2",
  ]
  with_plant(readings, basins: [backed_up_tank], required: "1", scene: () => {
    expect run_command("{settings} log.csv") == CommandResult {
      stdout: """
        2027-01-04  credit 1, worst at 10:00:00 CST, no gaps, met

          basin  flow m³/h  level m  °C  pH  residual mg/L  contact min     CT  credit
          tank         800        4  10   7   1.2 (backup)        30.00  36.00       1

        required 1: 1 met, 0 short, 0 off

        """,
    }
  })
}

test "each basin's own backup is rounded and judged as usual" with scenarios {
  readings = [
    "2027-01-04 00:00,FT-1,800",
    "2027-01-04 00:00,CL-1,2",
    "2027-01-04 00:00,CL-2,2",
    "2027-01-04 00:00,CL-1B,1.9999999",
    "2027-01-04 00:00,CL-2B,1",
    "2027-01-04 08:00,CL-1,",
    "2027-01-04 09:00,CL-2,",
    "2027-01-04 10:00,CL-1,2",
    "2027-01-04 11:00,CL-2,2",
  ]
  basins = [
    basin_json("tank", backup: "CL-1B"),
    basin_json("clearwell", residual: "CL-2", backup: "CL-2B"),
  ]
  with_plant(readings, basins: basins, required: "3", scene: () => {
    expect run_command("{settings} log.csv") == CommandResult {
      exit_code: 1,
      stdout: """
        2027-01-04  credit 2, worst at 09:00:00 CST, no gaps, short for 1:00:00

          basin      flow m³/h  level m  °C  pH      residual mg/L  contact min     CT  credit
          tank             800        4  10   7  1.999999 (backup)        30.00  59.99       1
          clearwell        800        4  10   7         1 (backup)        30.00  30.00       1

          plant  from          until          length  lowest
          short  09:00:00 CST  10:00:00 CST  1:00:00       2

        required 3: 0 met, 1 short, 0 off; short for 1:00:00 in all, 1:00:00 at longest

        """,
    }
  })
}

test "a backup's reading is marked during another sensor's gap too" with scenarios {
  readings = [
    "2027-01-04 00:00,FT-1,800",
    "2027-01-04 00:00,CL-1B,2",
    "2027-01-04 06:00,PH-1,Bad",
    "2027-01-04 07:00,PH-1,7",
  ]
  with_plant(readings, basins: [backed_up_tank], scene: () => {
    expect run_command("{settings} log.csv") == CommandResult {
      stdout: """
        2027-01-04  credit 0, worst at 06:00:00 CST, 1 gap

          basin  flow m³/h  level m  °C       pH  residual mg/L  contact min  CT  credit
          tank         800        4  10  invalid     2 (backup)        30.00   -       0

          gap in  from          until          length  cause
          tank    06:00:00 CST  07:00:00 CST  1:00:00  pH invalid


        """,
    }
  })
}

test "a backup's first reading ends a gap that began with a blank" with scenarios {
  readings = [
    "2027-01-04 00:00,FT-1,800",
    "2027-01-04 00:00,CL-1,2",
    "2027-01-04 23:00,CL-1,",
    "2027-01-05 00:00,CL-1B,1.2",
  ]
  with_plant(readings, basins: [backed_up_tank], scene: () => {
    expect summary("log.csv") == """
      2027-01-04  credit 0, worst at 23:00:00 CST, 1 gap
      2027-01-05  credit 1, worst at 00:00:00 CST, no gaps

      """
  })
}

test "an analyzer that logs Bad hands over to its backup only when it logs a blank" with scenarios {
  readings = [
    "2027-01-04 00:00,FT-1,800",
    "2027-01-04 00:00,CL-1,2",
    "2027-01-04 09:55,CL-1B,2",
    "2027-01-04 10:00,CL-1,Bad",
    "2027-01-04 10:05,CL-1,",
    "2027-01-04 10:30,CL-1,2",
  ]
  with_plant(readings, basins: [backed_up_tank], required: "2", scene: () => {
    expect run_command("{settings} --summary log.csv") == CommandResult {
      exit_code: 1,
      stdout: """
        2027-01-04  credit 0, worst at 10:00:00 CST, 1 gap, short for 0:05:00
        required 2: 0 met, 1 short, 0 off; short for 0:05:00 in all, 0:05:00 at longest

        """,
    }
  })
}

test "a backup's reading counts in finding the last day, and it isn't listed as ignored"
    with scenarios {
  readings = [
    "2027-01-04 00:00,FT-1,800",
    "2027-01-04 00:00,CL-1,2",
    "2027-01-04 23:00,CL-1,Bad",
    "2027-01-05 00:00,CL-1B,1.2",
  ]
  with_plant(readings, basins: [backed_up_tank], scene: () => {
    expect run_command("{settings} --summary log.csv") == CommandResult {
      stdout: """
        2027-01-04  credit 0, worst at 23:00:00 CST, 1 gap
        2027-01-05  credit 0, worst at 00:00:00 CST, 1 gap

        """,
    }
  })
}

test "a backup changes nothing while the usual analyzer is good" with scenarios {
  readings = [
    "2027-01-04 00:00,FT-1,800",
    "2027-01-04 00:00,CL-1,2",
    "2027-01-04 00:00,CL-1B,0.1",
    "2027-01-04 06:00,CL-1B,Bad",
    "2027-01-04 12:00,CL-1B,3",
    "2027-01-04 14:00,CL-1,1.2",
  ]
  with_plant(readings, basins: [backed_up_tank], scene: () => {
    expect run_command("{settings} log.csv") == CommandResult {
      stdout: """
        2027-01-04  credit 1, worst at 14:00:00 CST, no gaps

          basin  flow m³/h  level m  °C  pH  residual mg/L  contact min     CT  credit
          tank         800        4  10   7            1.2        30.00  36.00       1


        """,
    }
  })
}

test "there's one gap, with the usual analyzer's cause, while the backup is at fault too"
    with scenarios {
  readings = [
    "2027-01-04 00:00,FT-1,800",
    "2027-01-04 00:00,CL-1,2",
    "2027-01-04 02:00,CL-1B,1.2",
    "2027-01-04 11:00,CL-1B,-9999",
    "2027-01-04 12:00,CL-1B,1.5",
    "2027-01-04 16:00,CL-1,2",
  ]
  with_plant(
    readings,
    basins: [backed_up_tank],
    required: "1",
    residual_stale_after: 28800,
    scene: () => {
      expect run_command("{settings} log.csv") == CommandResult {
        exit_code: 1,
        stdout: """
          2027-01-04  credit 0, worst at 10:00:00 CST, 1 gap, short for 2:00:00

            basin  flow m³/h  level m  °C  pH  residual mg/L  contact min  CT  credit
            tank         800        4  10   7          stale        30.00   -       0

            gap in  from          until          length  cause
            tank    10:00:00 CST  12:00:00 CST  2:00:00  residual stale

            plant  from          until          length  lowest
            short  10:00:00 CST  12:00:00 CST  2:00:00       0

          required 1: 0 met, 1 short, 0 off; short for 2:00:00 in all, 2:00:00 at longest

          """,
      }
    },
  )
}

test "each basin has a gap with its own analyzer's cause, though both backups are good"
    with scenarios {
  readings = [
    "2027-01-04 00:00,FT-1,800",
    "2027-01-04 00:00,CL-1,2",
    "2027-01-04 00:00,CL-2,2",
    "2027-01-04 00:00,CL-1B,1.9999999",
    "2027-01-04 00:00,CL-2B,1",
    "2027-01-04 08:00,CL-1,-9999",
    "2027-01-04 09:00,CL-2,2",
    "2027-01-04 09:00,CL-2,2.1",
    "2027-01-04 10:00,CL-1,2",
    "2027-01-04 11:00,CL-2,2",
  ]
  basins = [
    basin_json("tank", backup: "CL-1B"),
    basin_json("clearwell", residual: "CL-2", backup: "CL-2B"),
  ]
  with_plant(readings, basins: basins, required: "3", scene: () => {
    expect run_command("{settings} log.csv") == CommandResult {
      exit_code: 1,
      stdout: """
        2027-01-04  credit 0, worst at 09:00:00 CST, 2 gaps, short for 3:00:00

          basin      flow m³/h  level m  °C  pH  residual mg/L  contact min  CT  credit
          tank             800        4  10   7        invalid        30.00   -       0
          clearwell        800        4  10   7    conflicting        30.00   -       0

          gap in     from          until          length  cause
          tank       08:00:00 CST  10:00:00 CST  2:00:00  residual invalid
          clearwell  09:00:00 CST  11:00:00 CST  2:00:00  residual conflicting

          plant  from          until          length  lowest
          short  08:00:00 CST  11:00:00 CST  3:00:00       0

        required 3: 0 met, 1 short, 0 off; short for 3:00:00 in all, 3:00:00 at longest

        """,
    }
  })
}

test "a backup doesn't hide a residual that's too low to measure" with scenarios {
  readings = [
    "2027-01-04 00:00,FT-1,800",
    "2027-01-04 00:00,CL-1,2",
    "2027-01-04 00:00,CL-1B,2",
    "2027-01-04 08:00,CL-1,<0.05",
    "2027-01-04 12:00,CL-1,2",
  ]
  with_plant(readings, basins: [backed_up_tank], required: "2", scene: () => {
    expect run_command("{settings} log.csv") == CommandResult {
      exit_code: 1,
      stdout: """
        2027-01-04  credit 0, worst at 08:00:00 CST, 1 gap, short for 4:00:00

          basin  flow m³/h  level m  °C  pH  residual mg/L  contact min  CT  credit
          tank         800        4  10   7        invalid        30.00   -       0

          gap in  from          until          length  cause
          tank    08:00:00 CST  12:00:00 CST  4:00:00  residual invalid

          plant  from          until          length  lowest
          short  08:00:00 CST  12:00:00 CST  4:00:00       0

        required 2: 0 met, 1 short, 0 off; short for 4:00:00 in all, 4:00:00 at longest

        """,
    }
  })
}

test "a backup covers an impossible number only once that's stale, and doesn't cover a conflict"
    with scenarios {
  readings = [
    "2027-01-04 00:00,FT-1,800",
    "2027-01-04 00:00,CL-1,2",
    "2027-01-04 00:00,CL-1B,2",
    "2027-01-04 06:00,CL-1,-0.01",
    "2027-01-04 07:00,CL-1B,2",
    "2027-01-04 13:00,CL-1B,1.5",
    "2027-01-04 18:00,CL-1,0.1",
    "2027-01-04 18:00,CL-1,0.2",
    "2027-01-04 19:00,CL-1,2",
  ]
  with_plant(
    readings,
    basins: [backed_up_tank],
    required: "1",
    residual_stale_after: 28800,
    scene: () => {
      expect run_command("{settings} log.csv") == CommandResult {
        exit_code: 1,
        stdout: """
          2027-01-04  credit 0, worst at 06:00:00 CST, 2 gaps, short for 9:00:00

            basin  flow m³/h  level m  °C  pH  residual mg/L  contact min  CT  credit
            tank         800        4  10   7        invalid        30.00   -       0

            gap in  from          until          length  cause
            tank    06:00:00 CST  14:00:00 CST  8:00:00  residual invalid
            tank    18:00:00 CST  19:00:00 CST  1:00:00  residual conflicting

            plant  from          until          length  lowest
            short  06:00:00 CST  14:00:00 CST  8:00:00       0
            short  18:00:00 CST  19:00:00 CST  1:00:00       0

          required 1: 0 met, 1 short, 0 off; short for 9:00:00 in all, 8:00:00 at longest

          """,
      }
    },
  )
}

test "a backup doesn't hide a low reading in the hour that comes twice" with scenarios {
  readings = [
    "2026-11-01 00:00,FT-1,800",
    "2026-11-01 00:00,CL-1,2",
    "2026-11-01 00:00,CL-1B,2",
    "2026-11-01 01:30,CL-1,0.1",
    "2026-11-01 03:00,CL-1,2",
  ]
  with_plant(readings, basins: [backed_up_tank], start: "2026-11-01", required: "2", scene: () => {
    expect run_command("{settings} log.csv") == CommandResult {
      exit_code: 1,
      stdout: """
        2026-11-01  credit 0, worst at 01:30:00 CDT, 1 gap, short for 2:30:00

          basin  flow m³/h  level m  °C  pH  residual mg/L  contact min  CT  credit
          tank         800        4  10   7      ambiguous        30.00   -       0

          gap in  from          until          length  cause
          tank    01:30:00 CDT  03:00:00 CST  2:30:00  residual ambiguous

          plant  from          until          length  lowest
          short  01:30:00 CDT  03:00:00 CST  2:30:00       0

        required 2: 0 met, 1 short, 0 off; short for 2:30:00 in all, 2:30:00 at longest

        """,
    }
  })
}

test "a backup that's null, or is the pH sensor, is refused" with scenarios {
  (basin, message) = each(
    (
      backed_up_tank.replace(`"CL-1B"`, "null"),
      `basin "tank" needs a sensor's name for backup_residual, and not null`,
    ),
    (basin_json("tank", backup: "PH-1"), `sensor "PH-1" can't measure both pH and residual`),
  )
  readings = ["2027-01-04 00:00,FT-1,800", "2027-01-04 00:00,CL-1,2"]
  with_plant(readings, basins: [basin], scene: () => {
    expect run_command("{settings} log.csv") == refusal("plant.json: {message}")
  })
}

test "one spare can't earn credit for two basins" with scenarios {
  basins = [backed_up_tank, basin_json("clearwell", residual: "CL-2", backup: "CL-1B")]
  readings = ["2027-01-04 00:00,FT-1,800", "2027-01-04 00:00,CL-1B,2"]
  with_plant(readings, basins: basins, scene: () => {
    expect run_command("{settings} log.csv") == refusal(
      `plant.json: sensor "CL-1B" can't measure the residual of both "tank" and "clearwell"`
    )
  })
}
