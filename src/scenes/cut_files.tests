// Files that are cut short.
import server/scenarios { CommandResult, run_command, write_file }
import ../main {
  basin_json, example_logs, example_report, refusal, settings, with_example, with_plant,
}

fn cut_warning(file: Str) -> Text {
  "contact-credit: {file}: the last line has no line break, so it may have been cut short\n"
}

test "a log whose last line has no line break is pointed out" with scenarios {
  with_example(() => {
    // A flow of 2400 would have brought the day's credit down to 0.
    write_file("cut.csv", "time,sensor,value\n2027-01-04 22:00,FT-1,24")
    expect run_command("{settings} {example_logs} cut.csv")
      == CommandResult { stdout: example_report, stderr: cut_warning("cut.csv") }
  })
}

test "a cut flow is used as it stands, in a plant with quoted numbers and a null dimension"
    with scenarios {
  tank = basin_json("tank", backup: "CL-1")
    .replace(`"length_m": 20`, `"length_m": "20", "diameter_m": null`)
  readings = ["2027-01-04 00:00,FT-1,800", "2027-01-04 00:00,CL-1,2"]
  with_plant(readings, basins: [tank], required: `"2"`, scene: () => {
    write_file("cut.csv", "time,sensor,value\n2027-01-04 22:00,FT-1,24")
    expect run_command("{settings} --summary log.csv cut.csv") == CommandResult {
      stdout: """
        2027-01-04  credit 2, worst at 00:00:00 CST, no gaps, met
        required 2: 1 met, 0 short, 0 off

        """,
      stderr: cut_warning("cut.csv"),
    }
  })
}

test "a table whose last line has no line break is pointed out, and used as it stands"
    with scenarios {
  readings = ["2027-01-04 00:00,FT-1,800", "2027-01-04 00:00,CL-1,2"]
  with_plant(readings, required: "3", scene: () => {
    // The basin's CT is 60, so a CT of 65 here would have made the day short.
    write_file("table.csv", "temperature_c,ph,credit,ct\n10,7,3,6")
    expect run_command("{settings} --summary log.csv") == CommandResult {
      stdout: """
        2027-01-04  credit 3, worst at 00:00:00 CST, no gaps, met
        required 3: 1 met, 0 short, 0 off

        """,
      stderr: cut_warning("table.csv"),
    }
  })
}

test "a table that's refused for a cut last line gets the warning, and such a log doesn't"
    with scenarios {
  with_plant(["2027-01-04 00:00,FT-1,800", "2027-01-04 00:00,CL-1,2"], scene: () => {
    problem = "a row has a different number of cells than the header"
    write_file("cut.csv", "temperature_c,ph,ct,credit\n10,7,15,0.5\n10,7,30,1\n10,7,60,2\n10,7,90")
    expect run_command("--plant plant.json --table cut.csv log.csv") == CommandResult {
      exit_code: 2,
      stderr: cut_warning("cut.csv") + refusal("cut.csv: line 5: {problem}").stderr,
    }

    write_file("cut.csv", "time,sensor,value\n2027-01-04 22:00,FT-1")
    expect run_command("{settings} log.csv cut.csv") == refusal("cut.csv: line 2: {problem}")
  })
}

// The arguments give cut.csv as that kind of file.
table FileKind | arguments: Str {
  credits      | "--table cut.csv"
  log          | "--table table.csv cut.csv"
  shutdowns    | "--table table.csv --shutdowns cut.csv"
}

// What's said of a cut.csv that's used. A log that's cut within CL-1's name has an unknown sensor.
fn warnings_for(kept: [u8]) -> Text {
  if kept.ends_with("\n") { return "" }

  var warnings = cut_warning("cut.csv")
  if ["", "C", "CL", "CL-"].first_where(name => kept.ends_with("\"0\",{name}")) is some(name) {
    warnings.add("contact-credit: ignored sensors that no basin names: \"{name}\"\n")
  }

  warnings
}

test "a file that's cut at any byte is refused or warned of, unless it ends with a whole line"
    with scenarios {
  (kind, lines) = each(
    (FileKind.credits, "temperature_c,ph,credit,ct\n10,7,2,45\n10,7,3,65"),
    (:credits, "\u{feff}temperature_c,ph,ct,credit\n\n10,7,65,\"2.5\""),
    (:log, "time,sensor,value\n2027-01-04 22:00,FT-1,2400"),
    (:log, "\u{feff}value,sensor,time\n7.9,PH-1,2027-01-04 22:30Z\r"),
    (:log, "time,value,sensor\n2027-01-04 22:00,\"0\",CL-1"),
    (:shutdowns, "until,from\n2027-01-05 06:30,2027-01-04 21:30"),
  )
  whole = "{lines.replace("\n", each("\n", "\r\n"))}\n"
  with_example(() => {
    for size in 0..=whole.size {
      kept = whole.bytes[..size]
      write_file("cut.csv", kept)
      printed = run_command("--plant plant.json --summary {kind.arguments} {example_logs}")
      if printed.exit_code == 0 {
        expect printed.stderr == warnings_for(kept)
      } else {
        expect printed.exit_code == 2 and printed.stdout == ""
        expect printed.stderr.starts_with("contact-credit: cut.csv: ")

        // Only a table can be refused for losing whole lines, since it needs an entry.
        expect size < whole.size and (kind is :credits or not kept.ends_with("\n"))
      }
    }
  })
}
