import ./input { BadInput }
import ./samples { utc, zone_named }

fn period_on(line: Str, header: Str = "from,until") -> Period {
  var rows = new_rows()
  _ = rows.add_line(header)
  _ = rows.add_line(line)
  read_period(rows, zone_named("America/Chicago"))
}

fn problem(line: Str) -> Text {
  _ = period_on(line) catch e { return e.message }
  "none"
}

test "a time is local unless it has an offset, and the columns come in either order" {
  expected = Period { from: utc("2026-11-01 03:00"), until: utc("2026-11-01 07:30") }
  expect period_on("2026-10-31 22:00,2026-11-01 01:30-06:00") == expected
  expect period_on("2026-11-01T07:30Z, 2026-10-31 22:00", header: "until,from") == expected
  expect period_on("\u{a0}2026-10-31 22:00,2026-11-01T07:30Z\u{3000}") == expected
}

test "a local time in the hour that comes twice is refused" {
  expect problem("2026-11-01 01:00,2026-11-01 06:00")
    == `line 2: from "2026-11-01 01:00" comes twice when the clocks go back, so it needs an offset`
  expect problem("2026-10-31 22:00,2026-11-01 01:59")
    == `line 2: until "2026-11-01 01:59" comes twice when the clocks go back, so it needs an offset`
  expect problem("2026-11-01 00:59,2026-11-01 02:00") == "none"
}

test "a row has to end after it starts, whatever its offsets" {
  until = each("2027-01-04 22:00", "2027-01-04 06:00", "2027-01-05 03:00Z")
  expect problem("2027-01-04 22:00,{until}") == "line 2: until \"{until}\" must be after from"
  expect problem("2027-01-04 22:00Z,2027-01-04 16:00:00.000001") == "none"
}

test "a time that a log can't have is refused in either column" {
  bad = each("", "2027-01-04", "2026-03-08 02:30", "2027-01-04 20:00-21:00", "9999-01-01 00:00")
  expect problem("{bad},2028-01-01 00:00").starts_with("line 2: from \"{bad}\" ")
  expect problem("2020-01-01 00:00,{bad}").starts_with("line 2: until \"{bad}\" ")
}

test "a file with another column is refused" {
  expect period_on(
    "2027-01-04 22:00,2027-01-05 06:00,night",
    header: "from,until,why",
  ) fails BadInput { message: "the first line must name just these columns: from,until" }
}
