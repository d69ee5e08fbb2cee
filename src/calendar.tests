import ./samples { zone_named }

fn hours_in(date: Str, zone_name: Str) -> Int? {
  time_zone = zone_named(zone_name)
  period = try period_of(time.Date.parse(date) else panic("that's a date"), time_zone)
  (period.until - period.from) / 1h
}

test hours_in {
  "2026-03-08", "America/Havana"     => 23
  "2025-11-02", "America/Havana"     => 25
  "0001-01-01", "Pacific/Kiritimati" => 24
  "9998-12-31", "America/Chicago"    => 24
  "2027-01-05", "America/Chicago"    => 24
  "2026-03-08", "America/Chicago"    => 23
  "2026-11-01", "America/Chicago"    => 25
  "2011-12-30", "Pacific/Apia"       => none
}

// Returns each day's date, with its start and its end in UTC.
fn boundaries(first: Str, last: Str, zone_name: Str) -> List<Text> {
  time_zone = zone_named(zone_name)
  (some(from), some(to)) =
    (time.Date.parse(first), time.Date.parse(last)) else panic("those are dates")
  days(from, to, time_zone)
    .map(day => "{day.date}: {format_in_utc(day.period.from)} to {format_in_utc(day.period.until)}")
}

fn format_in_utc(moment: Moment) -> Text { zone.format("%d %H:%M", moment) }

test "the days on either side of a skipped date meet" {
  expect boundaries("2011-12-29", "2011-12-31", "Pacific/Apia")
    == ["2011-12-29: 29 10:00 to 30 10:00", "2011-12-31: 30 10:00 to 31 10:00"]
}

test "where the clocks go back across midnight, the day starts at the first one" {
  expect boundaries("2010-11-06", "2010-11-07", "America/St_Johns")
    == ["2010-11-06: 06 02:30 to 07 02:30", "2010-11-07: 07 02:30 to 08 03:30"]
}
