// What the logged values earn, and the gaps that they cause.
import server/scenarios { run_command, write_file }
import ../main { example_logs, example_report, settings, summary, with_example }

test "a second log that contradicts the first can't raise the credit" with scenarios {
  with_example(() => {
    // The contact tank earns nothing from 07:50, and the clearwell drops to 1 when flow rises at
    // 08:00.
    write_file("better.csv", "time,sensor,value\n2027-01-04 07:50,CL-1,4\n")
    expect summary("--to 2027-01-04 {example_logs} better.csv")
      == "2027-01-04  credit 1, worst at 08:00:00 CST, 1 gap\n"
  })
}

test "a long reading isn't rounded out of a gap" with scenarios {
  with_example(() => {
    for (lines, cause) in [
      ("2027-01-04 09:01,LT-1,5.0000009", "level above the basin's depth"),
      ("2027-01-04 09:01,CL-1,100.0000009", "residual invalid"),
      ("2027-01-04 09:01,FT-1,-0.0000001", "flow invalid"),
      ("2027-01-04 09:01,CL-1,2\n2027-01-04 09:01,CL-1,2.0000009", "residual conflicting"),
    ] {
      write_file("long.csv", "time,sensor,value\n{lines}\n")
      printed = run_command("{settings} --to 2027-01-04 {example_logs} long.csv").stdout
      expect printed.lines()
        .any(line => line.starts_with("  contact tank  09:01:00") and line.ends_with(cause))
    }
  })
}

test "a number counts as one however large it is, and however its exponent is written"
    with scenarios {
  with_example(() => {
    write_file("huge.csv", "time,sensor,value\n2027-01-05 07:51,CL-2,3.4028235E+38\n")
    expect run_command("{settings} {example_logs} huge.csv").stdout
      .contains("11:51:00 CST  15:50:00 CST  3:59:00  residual stale")

    write_file("padded.csv", "time,sensor,value\n2027-01-04 09:01,FT-1,9.00E+0002\n")
    expect run_command("{settings} {example_logs} padded.csv").stdout == example_report
  })
}
