// Which days are reported, and which times a log may have.
import server/scenarios { run_command, write_file }
import ../main {
  basin_json, example_logs, plant_json, refusal, settings, summary, with_example, with_plant,
}

test "the days can be chosen, and one with no readings is reported as a gap" with scenarios {
  with_example(() => {
    expect summary("--to 2027-01-04 {example_logs}")
      == "2027-01-04  credit 2, worst at 08:00:00 CST, no gaps\n"
    expect summary("--from 2027-01-05 {example_logs}")
      == "2027-01-05  credit 1, worst at 11:50:00 CST, 1 gap\n"
    expect summary("--to 2026-07-01 {example_logs}")
      == "2026-07-01  credit 0, worst at 00:00:00 CDT, 2 gaps\n"
    expect summary("--from 2027-02-01 --to 2027-02-02 {example_logs}") == """
      2027-02-01  credit 0, worst at 00:00:00 CST, 2 gaps
      2027-02-02  credit 0, worst at 00:00:00 CST, 2 gaps

      """
  })
}

test "a reading whose offset puts it just outside the years 1 to 9998 is still reported"
    with scenarios {
  with_example(() => {
    write_file("first.csv", "time,sensor,value\n0001-01-01 00:00+14:00,FT-1,600\n")
    write_file("last.csv", "time,sensor,value\n9998-12-31 23:59-12:00,FT-1,600\n")
    expect summary("first.csv") == "0000-12-31  credit 0, worst at 00:00:00 LMT, 6 gaps\n"
    expect summary("last.csv") == "9999-01-01  credit 0, worst at 00:00:00 CST, 6 gaps\n"
  })
}

test "a reading's day is reported, even if the clocks had gone back across midnight"
    with scenarios {
  with_example(() => {
    // At 00:01 on the 7th, the clocks went back to 23:01 on the 6th.
    write_file("plant.json", plant_json.replace("America/Chicago", "America/St_Johns"))
    write_file("late.csv", "time,sensor,value\n2010-11-06 23:30-03:30,FT-1,600\n")
    expect summary("late.csv") == "2010-11-07  credit 0, worst at 00:00:00 NDT, 6 gaps\n"
  })
}

test "a span of hours isn't taken for a time with an offset" with scenarios {
  with_example(() => {
    write_file("hourly.csv", "time,sensor,value\n2027-01-04 20:00-21:00,CL-1,0\n")
    expect run_command("{settings} --summary {example_logs} hourly.csv") == refusal(
      `hourly.csv: line 2: time "2027-01-04 20:00-21:00" must have an offset from -12:00 to +14:00, or none`
    )
  })
}

test "a sample that's logged with its date alone is refused" with scenarios {
  (options, samples, line) = each(
    (
      "--from 2027-01-04",
      "2027-01-03 15:00,CL-1,0.2\n2027-01-04,CL-1,1.2\n",
      `3: time "2027-01-04"`,
    ),
    ("", "20270104,CL-1,1.2\n", `2: time "20270104"`),
  )
  with_plant(["2027-01-04 00:00,FT-1,800"], basins: [basin_json("tank")], scene: () => {
    write_file("lab.csv", "time,sensor,value\n{samples}")
    expect run_command("{settings} --summary {options} log.csv lab.csv")
      == refusal("lab.csv: line {line} is a date alone, and the time of day is needed")
  })
}

test "a written midnight is fine, as is a date alone for an ignored sensor or an option"
    with scenarios {
  with_plant(["2027-01-04 00:00,FT-1,800"], basins: [basin_json("tank")], scene: () => {
    write_file(
      "lab.csv",
      "time,sensor,value\n2027-01-04 00:00,CL-1,1.2\n2027-01-04,TURBIDITY,0.1\n",
    )
    expect summary("--from 2027-01-04 --to 2027-01-04 log.csv lab.csv")
      == "2027-01-04  credit 1, worst at 00:00:00 CST, no gaps\n"
  })
}
