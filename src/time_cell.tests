import tzdata
import ./samples { utc, zone_named }

fn in_chicago(text: Str) -> WrittenTime { read_time(text, zone_named("America/Chicago")) }

test "a time is local unless it has an offset" {
  expect in_chicago(each("2027-01-05 14:30", "2027-01-05T20:30:00Z", "2027-01-05 21:30:00+01:00"))
    == :exact(utc("2027-01-05 20:30"))
}

test "midnight has to be written" {
  expect in_chicago("2027-01-05 00:00") == :exact(utc("2027-01-05 06:00"))
  expect in_chicago("2027-01-05") fails :date_alone
}

// From 0002-01-01 to the year 9992, counted from 1970.
type DayNumber = Int where -718_797 <= it <= 2_930_000
type Hour = Int where 0 <= it <= 23

fn problem_with(text: Str) -> Str {
  _ = in_chicago(text) catch problem { return problem.message }
  "none"
}

test "in every ISO 8601 form, a time counts from the hour that's written, and needs one" (
  day: DayNumber,
  hour: Hour,
) {
  moment = Moment.epoch() + 24h * day + 1h * hour
  for (dates, clocks) in [
    (["%Y-%m-%d", "%G-W%V-%u", "%Y-%j"], [" %H:%M", "T%H:%M:%S", "t%H"]),
    (["%Y%m%d", "%GW%V%u", "%Y%j"], ["T%H%M", "T%H%M%SZ", "t%H"]),
  ] {
    for date in dates {
      expect problem_with(zone.format(date, moment)).contains("the time of day is needed")
      for clock in clocks {
        expect read_time(zone.format("{date}{clock}", moment), zone.Zone.new_utc())
          == :exact(moment)
      }
    }
  }
}

test "a date alone needs its time of day in any other spelling too" {
  date =
    each("2027-01-04", "20270104", "1/4/2027", "4.1.27", "4 Jan 2027", "Monday, January 4, 2027")
  ending = each("", "T", "Z", "TZ", "-06:00", " -06:00", " CST", "[America/Chicago]")
  expect problem_with("{date}{ending}").contains("the time of day is needed")
}

test "a time that can't be placed isn't guessed" {
  expect in_chicago("2026-11-01 01:30") == :either(utc("2026-11-01 06:30"), utc("2026-11-01 07:30"))
  expect in_chicago("2026-11-01 01:30-06:00") == :exact(utc("2026-11-01 07:30"))
  expect in_chicago("2026-03-08 02:30") fails :skipped
  expect in_chicago(each("", "1/5/2027 14:30", "2027-02-30 00:00")) fails :malformed
  expect in_chicago(each("0000-01-01 00:00", "9999-12-31 23:59")) fails :out_of_range
}

test "an offset is accepted just if it's within those of the world's clocks" {
  noon = utc("2027-01-05 12:00")
  real = tzdata.names().filter_map(name => tzdata.load(name)?.offset_at(noon).seconds)
  (some(lowest), some(highest)) = (real.min(), real.max()) else panic("there are time zones")
  for minutes in -1439..=1439 {
    sign = if minutes < 0 { "-" } else { "+" }
    text =
      "2027-01-05 12:00{sign}{(minutes.abs() / 60).zero_pad(2)}:{(minutes.abs() % 60).zero_pad(2)}"
    if lowest <= minutes * 60 <= highest {
      expect in_chicago(text) == :exact(noon - 1m * minutes)
    } else {
      expect in_chicago(text) fails :unreal_offset
    }
  }
}
