// Files that are cut short.
import server/scenarios { CommandResult, run_command, write_file }
import ../main { example_logs, example_report, settings, with_example, with_plant }

test "a log whose last line has no line break is pointed out" with scenarios {
  with_example(() => {
    // A flow of 2400 would have brought the day's credit down to 0.
    write_file("cut.csv", "time,sensor,value\n2027-01-04 22:00,FT-1,24")
    expect run_command("{settings} {example_logs} cut.csv") == CommandResult {
      stdout: example_report,
      stderr: "contact-credit: cut.csv: the last line has no line break, so it may have been cut short\n",
    }
  })
}

test "a table whose last line has no line break is pointed out, and used as it stands"
    with scenarios {
  readings = ["2027-01-04 00:00,FT-1,800", "2027-01-04 00:00,CL-1,2"]
  with_plant(readings, required: "3", scene: () => {
    // The basin's CT is 60, so a CT of 65 here would have made the day short.
    write_file("table.csv", "temperature_c,ph,credit,ct\n10,7,3,6")
    expect run_command("{settings} --summary log.csv") == CommandResult {
      stdout: """
        2027-01-04  credit 3, worst at 00:00:00 CST, no gaps, met
        required 3: 1 met, 0 short, 0 off

        """,
      stderr: "contact-credit: table.csv: the last line has no line break, so it may have been cut short\n",
    }
  })
}

test "a log is questioned if it's cut anywhere but at the end of a line" with scenarios {
  whole = each(
    "time,sensor,value\n2027-01-04 22:00,FT-1,2400\n",
    "\u{feff}value,sensor,time\r\n7.9,PH-1,2027-01-04 22:30Z\r\n",
    "time,value,sensor\n2027-01-04 22:00,\"0\",CL-1\n",
  )
  with_example(() => {
    for size in 0..=whole.size {
      kept = whole.bytes[..size]
      write_file("cut.csv", kept)
      printed = run_command("{settings} --summary cut.csv {example_logs}")
      if kept.ends_with("\n") {
        expect printed.exit_code == 0 and printed.stderr == ""
      } else {
        expect printed.stderr.starts_with("contact-credit: cut.csv: ")
      }
    }
  })
}

test "a table, log or list of shutdowns is used with a warning just if it ends within a line"
    with scenarios {
  (arguments, lines) = each(
    ("--table cut.csv", ["temperature_c,ph,credit,ct", "10,7,2,45", "10,7,3,65"]),
    ("--table cut.csv", ["\u{feff}temperature_c,ph,ct,credit", "", `10,7,65,"2.5"`]),
    ("--table table.csv cut.csv", ["time,sensor,value", "2027-01-04 22:00,FT-1,2400"]),
    ("--table table.csv --shutdowns cut.csv", ["until,from", "2027-01-05 06:30,2027-01-04 21:30"]),
  )
  whole = "{lines.join(each("\n", "\r\n"))}\n"
  warning =
    "contact-credit: cut.csv: the last line has no line break, so it may have been cut short\n"
  with_example(() => {
    for size in 1..=whole.size {
      kept = whole.bytes[..size]
      write_file("cut.csv", kept)
      printed = run_command("--plant plant.json --summary {arguments} {example_logs}")
      if printed.exit_code == 2 {
        expect size < whole.size and printed.stdout == ""
        expect printed.stderr.starts_with("contact-credit: cut.csv: ")
      } else {
        expect printed.stderr == if kept.ends_with("\n") { "" } else { warning }
      }
    }
  })
}
