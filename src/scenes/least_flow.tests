// A basin's least flow, below which it earns nothing.
import server/scenarios { CommandResult, run_command, write_file }
import ../main { basin_json, example_logs, refusal, settings, summary, with_example, with_plant }

test "a dead flow meter that doesn't quite read 0 earns nothing" with scenarios {
  with_example(() => {
    // It's dead until the example's next reading, at 12:00.
    write_file("dead.csv", "time,sensor,value\n2027-01-04 10:00,FT-1,0.01\n")
    expect summary("--to 2027-01-04 {example_logs} dead.csv")
      == "2027-01-04  credit 0, worst at 10:00:00 CST, 2 gaps\n"
  })
}

test "a flow below the least is shown as it was logged, in one gap with a flow of 0"
    with scenarios {
  readings = [
    "2027-01-04 00:00,FT-1,800",
    "2027-01-04 00:00,CL-1,1.2",
    "2027-01-04 10:00,FT-1,0.01",
    "2027-01-04 10:30,FT-1,0",
    "2027-01-04 11:00,FT-1,800",
  ]
  with_plant(readings, basins: [basin_json("tank", least_flow: "50")], scene: () => {
    expect run_command("{settings} log.csv") == CommandResult {
      stdout: """
        2027-01-04  credit 0, worst at 10:00:00 CST, 1 gap

          basin  flow m³/h  level m  °C  pH  residual mg/L  contact min  CT  credit
          tank        0.01        4  10   7            1.2            -   -       0

          gap in  from          until          length  cause
          tank    10:00:00 CST  11:00:00 CST  1:00:00  no flow


        """,
    }
  })
}

test "a flow at the least earns, and one below it by however little doesn't" with scenarios {
  readings = [
    "2027-01-04 00:00,FT-1,50",
    "2027-01-04 00:00,CL-1,0.2",
    "2027-01-05 06:00,FT-1,49.9999999",
  ]
  with_plant(readings, basins: [basin_json("tank", least_flow: "50")], scene: () => {
    expect summary("log.csv") == """
      2027-01-04  credit 3, worst at 00:00:00 CST, no gaps
      2027-01-05  credit 0, worst at 06:00:00 CST, 1 gap

      """
  })
}

test "a least flow belongs to its own basin, even where the meter is shared" with scenarios {
  basins = [basin_json("tank", least_flow: "50"), basin_json("clearwell", residual: "CL-2")]
  readings = ["2027-01-04 00:00,FT-1,40", "2027-01-04 00:00,CL-1,1.2", "2027-01-04 00:00,CL-2,0.1"]
  with_plant(readings, basins: basins, scene: () => {
    expect run_command("{settings} log.csv") == CommandResult {
      stdout: """
        2027-01-04  credit 2, worst at 00:00:00 CST, 1 gap

          basin      flow m³/h  level m  °C  pH  residual mg/L  contact min     CT  credit
          tank              40        4  10   7            1.2            -      -       0
          clearwell         40        4  10   7            0.1       600.00  60.00       2

          gap in  from          until         length  cause
          tank    00:00:00 CST  end of day  24:00:00  no flow


        """,
    }
  })
}

test "a least flow that's out of range is refused" with scenarios {
  with_plant([], basins: [basin_json("tank", least_flow: "-1")], scene: () => {
    expect run_command("{settings} log.csv")
      == refusal(`plant.json: "basins[0].least_flow_m3h": must be 0 to 1000000000`)
  })
}
