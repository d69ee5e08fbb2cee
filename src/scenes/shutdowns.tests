// The list of shutdowns, and the time when the plant is off.
import server/scenarios { CommandResult, run_command, write_file }
import ../main {
  basin_json, example_logs, example_report, refusal, settings, summary, with_example, with_plant,
}

const with_stops = "--shutdowns stops.csv log.csv"

test "generous hours, in any order, leave out just the time with no flow" with scenarios {
  readings = [
    "2027-01-04 00:00,CL-1,1.2",
    "2027-01-04 00:00,FT-1,0.01",
    "2027-01-04 06:00,FT-1,400",
    "2027-01-04 12:00,FT-1,800",
    "2027-01-04 22:00,FT-1,0",
  ]
  stops = [
    "2027-01-04 21:30,2027-01-05 06:30",
    "2027-01-03 21:30,2027-01-04 03:00",
    "2027-01-04 02:00,2027-01-04 06:30",
  ]
  with_plant(readings, stops, scene: () => {
    expect run_command("{settings} {with_stops}") == CommandResult {
      stdout: """
        2027-01-04  credit 1, worst at 12:00:00 CST, no gaps, off for 8:00:00

          basin  flow m³/h  level m  °C  pH  residual mg/L  contact min     CT  credit
          tank         800        4  10   7            1.2        30.00  36.00       1

          plant  from          until          length  lowest
          off    00:00:00 CST  06:00:00 CST  6:00:00       -
          off    22:00:00 CST  end of day    2:00:00       -


        """,
    }

    expect summary("log.csv") == "2027-01-04  credit 0, worst at 00:00:00 CST, 2 gaps\n"
  })
}

test "the plant isn't off outside the listed time, or while its meter is stale" with scenarios {
  readings = [
    "2027-01-04 00:00,CL-1,1.2",
    "2027-01-04 00:00,FT-1,800",
    "2027-01-04 06:00,FT-1,800",
    "2027-01-04 09:50,FT-1,0",
    "2027-01-04 19:00,FT-1,0",
    "2027-01-04 20:10,FT-1,800",
  ]
  stops = ["2027-01-04 10:00,2027-01-04 20:00"]
  with_plant(readings, stops, required: "1", flow_stale_after: 28800, scene: () => {
    expect run_command("{settings} {with_stops}") == CommandResult {
      exit_code: 1,
      stdout: """
        2027-01-04  credit 0, worst at 09:50:00 CST, 3 gaps, off for 8:50:00, short for 1:30:00

          basin  flow m³/h  level m  °C  pH  residual mg/L  contact min  CT  credit
          tank           0        4  10   7            1.2            -   -       0

          gap in  from          until          length  cause
          tank    09:50:00 CST  10:00:00 CST  0:10:00  no flow
          tank    17:50:00 CST  19:00:00 CST  1:10:00  flow stale
          tank    20:00:00 CST  20:10:00 CST  0:10:00  no flow

          plant  from          until          length  lowest
          short  09:50:00 CST  10:00:00 CST  0:10:00       0
          off    10:00:00 CST  17:50:00 CST  7:50:00       -
          short  17:50:00 CST  19:00:00 CST  1:10:00       0
          off    19:00:00 CST  20:00:00 CST  1:00:00       -
          short  20:00:00 CST  20:10:00 CST  0:10:00       0

        required 1: 0 met, 1 short, 0 off; short for 1:30:00 in all, 1:10:00 at longest

        """,
    }
  })
}

test "the plant isn't off once any basin has its least flow" with scenarios {
  basins = [
    basin_json("tank", least_flow: "50"),
    basin_json("clearwell", least_flow: "20", residual: "CL-2"),
  ]
  readings = [
    "2027-01-04 00:00,CL-1,1.2",
    "2027-01-04 00:00,CL-2,0.01",
    "2027-01-04 00:00,FT-1,19.9999999",
    "2027-01-04 05:00,FT-1,20",
    "2027-01-04 05:15,FT-1,800",
    "2027-01-04 05:15,CL-2,1.2",
  ]
  stops = ["2027-01-04 00:00,2027-01-04 06:00"]
  with_plant(readings, stops, basins, required: "2", scene: () => {
    expect run_command("{settings} --summary {with_stops}") == CommandResult {
      exit_code: 1,
      stdout: """
        2027-01-04  credit 0, worst at 05:00:00 CST, 1 gap, off for 5:00:00, short for 0:15:00
        required 2: 0 met, 1 short, 0 off; short for 0:15:00 in all, 0:15:00 at longest

        """,
    }
  })
}

test "a 25-hour day that's wholly off still lists a sensor's gap" with scenarios {
  readings = [
    "2026-11-01 00:00,FT-1,0",
    "2026-11-01 00:00,CL-1,1.2",
    "2026-11-01 08:00,CL-1,",
    "2026-11-01 09:00,CL-1,1.2",
  ]
  stops = ["2026-11-01T05:00:00Z,2026-11-01 01:30-06:00", "2026-11-01 01:30-06:00,2026-11-02 00:00"]
  with_plant(readings, stops, start: "2026-11-01", required: "1", scene: () => {
    expect run_command("{settings} {with_stops}") == CommandResult {
      stdout: """
        2026-11-01  off all day, 1 gap

          gap in  from          until          length  cause
          tank    08:00:00 CST  09:00:00 CST  1:00:00  residual missing

          plant  from          until         length  lowest
          off    00:00:00 CDT  end of day  25:00:00       -

        required 1: 0 met, 0 short, 1 off

        """,
    }
  })
}

test "a shutdown that ends in the hour that comes twice is refused" with scenarios {
  readings = ["2026-11-01 00:00,FT-1,0", "2026-11-01 00:00,CL-1,1.2"]
  with_plant(readings, ["2026-10-31 22:00,2026-11-01 01:30"], start: "2026-11-01", scene: () => {
    expect run_command("{settings} {with_stops}") == refusal(
      `stops.csv: line 2: until "2026-11-01 01:30" comes twice when the clocks go back, so it needs an offset`
    )
  })
}

test "the list of shutdowns follows a log's rules for its lines" with scenarios {
  with_example(() => {
    command = "{settings} --shutdowns stops.csv {example_logs}"
    expect run_command(command) == refusal("stops.csv: no such file or folder")

    write_file("stops.csv", "")
    expect run_command(command)
      == refusal("stops.csv: the first line must name just these columns: from,until")

    write_file("stops.csv", "from,until\n\n2030-01-01 06:00,2030-01-01 06:00\n")
    expect run_command(command)
      == refusal(`stops.csv: line 3: until "2030-01-01 06:00" must be after from`)

    write_file("stops.csv", "from,until\n")
    expect run_command(command) == CommandResult { stdout: example_report }

    write_file("stops.csv", "\u{feff}until,from\r\n2030-01-01 00:00,2020-01-01 00:00")
    expect run_command(command) == CommandResult {
      stdout: example_report,
      stderr: "contact-credit: stops.csv: the last line has no line break, so it may have been cut short\n",
    }
  })
}
