// What the logged values earn, and the gaps that they cause.
import server/scenarios { CommandResult, run_command, write_file }
import ../main {
  basin_json, example_logs, example_report, settings, summary, with_example, with_plant,
}

// It covers 10 to 15 °C, and pH 7 to 8.
const wide_table = """
  temperature_c,ph,ct,credit
  10,7,30,1
  10,7,60,2
  10,7,90,3
  10,8,45,1
  10,8,90,2
  10,8,135,3
  15,7,20,1
  15,7,40,2
  15,7,60,3
  15,8,30,1
  15,8,60,2
  15,8,90,3

  """

test "a round basin between table entries gets the least favorable one" with scenarios {
  readings = [
    "2027-01-04 00:00,FT-1,800",
    "2027-01-04 00:00,CL-1,1.5",
    "2027-01-04 06:00,TT-1,15",
    "2027-01-04 09:00,TT-1,14.9",
    "2027-01-04 12:00,PH-1,7.1",
  ]
  round_tank = basin_json("tank").replace(`"length_m": 20, "width_m": 10`, `"diameter_m": 20`)
  with_plant(readings, basins: [round_tank], scene: () => {
    write_file("table.csv", wide_table)
    expect run_command("{settings} log.csv") == CommandResult {
      stdout: """
        2027-01-04  credit 1, worst at 12:00:00 CST, no gaps

          basin  flow m³/h  level m    °C   pH  residual mg/L  contact min     CT  credit
          tank         800        4  14.9  7.1            1.5        47.12  70.68       1


        """,
    }
  })
}

test "basins' credits are added at each moment, from logs with different times and columns"
    with scenarios {
  basins = [basin_json("tank"), basin_json("clearwell", residual: "CL-2")]
  readings = [
    "2027-01-04 00:00,FT-1,800",
    "2027-01-04 00:00,CL-1,5",
    "2027-01-04 08:00,CL-1,1",
    "2027-01-04 16:00,CL-1,2",
  ]
  lab = """
    value,time,sensor
    1,2027-01-04T22:00Z,CL-2
    0,2027-01-04 09:00,cl-2
    5,2027-01-04 08:00-06:00,CL-2
    1,2027-01-04 00:00,CL-2

    """
  with_plant(readings, basins: basins, scene: () => {
    write_file("lab.csv", lab)
    expect run_command("{settings} lab.csv log.csv") == CommandResult {
      stdout: """
        2027-01-04  credit 3, worst at 16:00:00 CST, no gaps

          basin      flow m³/h  level m  °C  pH  residual mg/L  contact min     CT  credit
          tank             800        4  10   7              2        30.00  60.00       2
          clearwell        800        4  10   7              1        30.00  30.00       1


        """,
      stderr: "contact-credit: ignored sensors that no basin names: \"cl-2\"\n",
    }
  })
}

test "a gap with several causes shows the one that takes precedence" with scenarios {
  readings = [
    "2027-01-04 00:00,FT-1,800",
    "2027-01-04 00:00,CL-1,2",
    "2027-01-04 02:00,TT-1,15.1",
    "2027-01-04 03:00,LT-1,5.01",
    "2027-01-04 04:00,FT-1,0",
    "2027-01-04 05:00,PH-1,",
    "2027-01-04 05:00,CL-1,Bad",
    "2027-01-04 06:00,PH-1,7",
    "2027-01-04 06:00,CL-1,2",
    "2027-01-04 06:00,FT-1,800",
    "2027-01-04 06:00,LT-1,5",
    "2027-01-04 06:00,TT-1,15",
  ]
  with_plant(readings, basins: [basin_json("tank")], scene: () => {
    write_file("table.csv", wide_table)
    expect run_command("{settings} log.csv") == CommandResult {
      stdout: """
        2027-01-04  credit 0, worst at 02:00:00 CST, 4 gaps

          basin  flow m³/h  level m    °C  pH  residual mg/L  contact min  CT  credit
          tank         800        4  15.1   7              2        30.00   -       0

          gap in  from          until          length  cause
          tank    02:00:00 CST  03:00:00 CST  1:00:00  temperature or pH outside the table
          tank    03:00:00 CST  04:00:00 CST  1:00:00  level above the basin's depth
          tank    04:00:00 CST  05:00:00 CST  1:00:00  no flow
          tank    05:00:00 CST  06:00:00 CST  1:00:00  pH missing, residual invalid


        """,
    }
  })
}

test "a second log that contradicts the first can't raise the credit" with scenarios {
  with_example(() => {
    // The contact tank earns nothing from 07:50, and the clearwell drops to 1 when flow rises at
    // 08:00.
    write_file("better.csv", "time,sensor,value\n2027-01-04 07:50,CL-1,4\n")
    expect summary("--to 2027-01-04 {example_logs} better.csv")
      == "2027-01-04  credit 1, worst at 08:00:00 CST, 1 gap\n"
  })
}

test "a long reading isn't rounded out of a gap" with scenarios {
  with_example(() => {
    for (lines, cause) in [
      ("2027-01-04 09:01,LT-1,5.0000009", "level above the basin's depth"),
      ("2027-01-04 09:01,CL-1,100.0000009", "residual invalid"),
      ("2027-01-04 09:01,FT-1,-0.0000001", "flow invalid"),
      ("2027-01-04 09:01,CL-1,2\n2027-01-04 09:01,CL-1,2.0000009", "residual conflicting"),
    ] {
      write_file("long.csv", "time,sensor,value\n{lines}\n")
      printed = run_command("{settings} --to 2027-01-04 {example_logs} long.csv").stdout
      expect printed.lines()
        .any(line => line.starts_with("  contact tank  09:01:00") and line.ends_with(cause))
    }
  })
}

test "a number counts as one however large it is, and however its exponent is written"
    with scenarios {
  with_example(() => {
    write_file("huge.csv", "time,sensor,value\n2027-01-05 07:51,CL-2,3.4028235E+38\n")
    expect run_command("{settings} {example_logs} huge.csv").stdout
      .contains("11:51:00 CST  15:50:00 CST  3:59:00  residual stale")

    write_file("padded.csv", "time,sensor,value\n2027-01-04 09:01,FT-1,9.00E+0002\n")
    expect run_command("{settings} {example_logs} padded.csv").stdout == example_report
  })
}
