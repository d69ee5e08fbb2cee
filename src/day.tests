import tzdata

fn hours_in(date: Str, zone_name: Str) -> Int? {
  time_zone = tzdata.load(zone_name) else panic("that's a time zone")
  period = try period_of(time.Date.parse(date) else panic("that's a date"), time_zone)
  (period.until - period.from) / 1h
}

test hours_in {
  "2027-01-05", "America/Chicago" => 24
  "2026-03-08", "America/Chicago" => 23
  "2026-11-01", "America/Chicago" => 25
  "2011-12-30", "Pacific/Apia"    => none
}
