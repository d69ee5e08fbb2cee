// Judging each day against the required credit.
import server/scenarios { CommandResult, run_command }
import ../main { basin_json, refusal, settings, with_plant }

test "a day is short just while its basins' total is below the requirement" with scenarios {
  basins = [basin_json("tank"), basin_json("clearwell", residual: "CL-2")]
  readings = [
    "2027-01-04 00:00,FT-1,800",
    "2027-01-04 00:00,CL-1,2",
    "2027-01-04 00:00,CL-2,1",
    "2027-01-04 03:00,CL-2,Bad",
    "2027-01-04 04:00,CL-2,1",
    "2027-01-04 09:00,CL-1,1",
    "2027-01-04 10:00,CL-1,0.5",
    "2027-01-04 10:20,CL-2,0.5",
    "2027-01-04 10:30,CL-1,2",
    "2027-01-04 11:00,CL-2,1",
    "2027-01-04 23:59:59,CL-1,0.99",
    "2027-01-04 23:59:59,CL-2,1",
  ]
  with_plant(readings, basins: basins, required: "2", scene: () => {
    expect run_command("{settings} log.csv") == CommandResult {
      exit_code: 1,
      stdout: """
        2027-01-04  credit 1, worst at 10:20:00 CST, 1 gap, short for 0:30:01

          basin      flow m³/h  level m  °C  pH  residual mg/L  contact min     CT  credit
          tank             800        4  10   7            0.5        30.00  15.00     0.5
          clearwell        800        4  10   7            0.5        30.00  15.00     0.5

          gap in     from          until          length  cause
          clearwell  03:00:00 CST  04:00:00 CST  1:00:00  residual invalid

          plant  from          until          length  lowest
          short  10:00:00 CST  10:30:00 CST  0:30:00       1
          short  23:59:59 CST  end of day    0:00:01     1.5

        required 2: 0 met, 1 short, 0 off; short for 0:30:01 in all, 0:30:00 at longest

        """,
    }
  })
}

test "the longest short stretch runs on across midnight, until the plant is off" with scenarios {
  readings = [
    "2027-01-04 00:00,FT-1,800",
    "2027-01-04 00:00,CL-1,2",
    "2027-01-04 08:00,CL-1,1",
    "2027-01-04 11:00,CL-1,2",
    "2027-01-04 22:00,CL-1,1",
    "2027-01-05 02:30,FT-1,0",
    "2027-01-05 03:00,FT-1,800",
    "2027-01-05 04:00,CL-1,2",
    "2027-01-05 20:00,FT-1,0",
    "2027-01-07 06:00,FT-1,800",
  ]
  stops = [
    "2027-01-05 02:00,2027-01-05 03:30",
    "2027-01-05 20:00,2027-01-07 06:00",
    "2027-01-20 00:00,2027-01-21 00:00",
  ]
  with_plant(readings, stops, required: "1.5", scene: () => {
    expect run_command("{settings} --summary --shutdowns stops.csv log.csv") == CommandResult {
      exit_code: 1,
      stdout: """
        2027-01-04  credit 1, worst at 08:00:00 CST, no gaps, short for 5:00:00
        2027-01-05  credit 1, worst at 00:00:00 CST, no gaps, off for 4:30:00, short for 3:30:00
        2027-01-06  off all day, no gaps
        2027-01-07  credit 2, worst at 06:00:00 CST, no gaps, off for 6:00:00, met
        required 1.5: 1 met, 2 short, 1 off; short for 8:30:00 in all, 4:30:00 at longest

        """,
    }
  })
}

test "only the reported days count toward the last line and the exit code" with scenarios {
  readings = [
    "2027-01-04 00:00,FT-1,800",
    "2027-01-04 00:00,CL-1,2",
    "2027-01-05 23:00,CL-1,1",
    "2027-01-07 02:00,CL-1,2",
  ]
  (days, exit_code, counts) = each(
    ("", u8(1), "1 met, 3 short, 0 off; short for 27:00:00 in all, 27:00:00 at longest"),
    ("--from 2027-01-07", 1, "0 met, 1 short, 0 off; short for 2:00:00 in all, 2:00:00 at longest"),
    ("--to 2027-01-04", 0, "1 met, 0 short, 0 off"),
  )
  with_plant(readings, required: "2", scene: () => {
    printed = run_command("{settings} {days} log.csv")
    expect printed.exit_code == exit_code and printed.stdout.ends_with("\nrequired 2: {counts}\n")
  })
}

test "days before and after the readings are short for their whole length, even if that's 23 hours"
    with scenarios {
  readings = ["2026-03-07 00:00,FT-1,800", "2026-03-07 00:00,CL-1,2"]
  with_plant(
    readings,
    start: "2026-03-07",
    required: "2",
    flow_stale_after: 86400,
    residual_stale_after: 86400,
    scene: () => {
      expect run_command("{settings} --summary --from 2026-03-06 --to 2026-03-08 log.csv")
        == CommandResult {
          exit_code: 1,
          stdout: """
            2026-03-06  credit 0, worst at 00:00:00 CST, 1 gap, short for 24:00:00
            2026-03-07  credit 2, worst at 00:00:00 CST, no gaps, met
            2026-03-08  credit 0, worst at 00:00:00 CST, 1 gap, short for 23:00:00
            required 2: 1 met, 2 short, 0 off; short for 47:00:00 in all, 24:00:00 at longest

            """,
        }
    },
  )
}

test "a required credit of 0 is refused" with scenarios {
  readings = ["2027-01-04 00:00,FT-1,800", "2027-01-04 00:00,CL-1,1.2"]
  with_plant(readings, required: "0", scene: () => {
    expect run_command("{settings} log.csv")
      == refusal(`plant.json: "required_credit": must be more than 0 and at most 1000`)
  })
}

test "a required credit of null is refused, and doesn't turn off the check" with scenarios {
  readings = ["2027-01-04 00:00,FT-1,800", "2027-01-04 00:00,CL-1,2"]
  with_plant(readings, required: "null", scene: () => {
    printed = run_command("{settings} log.csv")
    expect printed.exit_code == 2 and printed.stdout == ""
    expect printed.stderr.starts_with(`contact-credit: plant.json: "required_credit": `)
  })
}
