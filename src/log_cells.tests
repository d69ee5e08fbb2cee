import time
import tzdata

fn in_chicago(text: Str) -> LoggedTime {
  read_time(text, tzdata.load("America/Chicago") else panic("that's a time zone"))
}

fn utc(text: Str) -> Moment { time.parse(text) else panic("that's a time") }

test "a time is local unless it has an offset" {
  expect in_chicago(each("2027-01-05 14:30", "2027-01-05T20:30:00Z", "2027-01-05 21:30:00+01:00"))
    == :exact(utc("2027-01-05T20:30:00Z"))
}

test "a time that can't be placed isn't guessed" {
  expect in_chicago("2026-11-01 01:30")
    == :either(utc("2026-11-01T06:30:00Z"), utc("2026-11-01T07:30:00Z"))
  expect in_chicago("2026-11-01 01:30-06:00") == :exact(utc("2026-11-01T07:30:00Z"))
  expect in_chicago("2026-03-08 02:30") fails :skipped
  expect in_chicago(each("", "1/5/2027 14:30", "2027-02-30 00:00")) fails :malformed
  expect in_chicago(each("0000-01-01 00:00", "9999-12-31 23:59")) fails :out_of_range
}

test read_status {
  "1.25", :residual              => :good(1.25)
  "1.2E+3", :flow                => :good(1200)
  "", :flow                      => :bad(:missing)
  "Bad", :flow                   => :bad(:invalid)
  "NaN", :ph                     => :bad(:invalid)
  "1e30", :flow                  => :bad(:invalid)
  "9223372036854.7758071", :flow => :bad(:invalid)
}

test "extra places are rounded against the plant" {
  expect read_status("600.00000000000000000001", :flow) == :good(600.000001)
  expect read_status("3.9999999", :level) == :good(3.999999)
  expect read_status("1e-9", :residual) == :good(0)
  expect read_status("-1e-9", :residual) == :good(-0.000001)
}

test "extra places never round a temperature or a pH onto a table entry" {
  quantity = each(Quantity.temperature, Quantity.ph)
  expect read_status("7.0000001", quantity) == :good(7.000001)
  expect read_status("6.9999999", quantity) == :good(6.999999)
  expect read_status("-0.0000001", quantity) == :good(-0.000001)
  expect read_status("7.00000000", quantity) == :good(7)
}

test "a long reading is rounded to a Number next to it" (billionths: i32, quantity: Quantity) {
  :good(value) = read_status("{billionths}e-9", quantity) else panic("that's a number")
  error = value.units * 1000 - billionths
  expect error.abs() < 1000
  if quantity is :flow { expect error >= 0 }
  if quantity is :level | :residual { expect error <= 0 }
}
