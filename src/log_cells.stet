// Reads the time and the value on a line of a sensor log.
import decimal
import zone
import ./measured { Measured }
import ./quantities { Number }
import ./series { Status }

pub table TimeProblem | message: Str {
  malformed           | "must be a time such as 2027-01-05 14:30:00, with or without an offset"
  skipped             | "was skipped when the clocks went forward"
  out_of_range        | "must be in the years 1 to 9998"
  unreal_offset       | "must have an offset from -12:00 to +14:00, or none"
}

// Every day in these years has a start and an end in every time zone.
pub fn is_supported_year(year: Int) -> Bool { 1 <= year <= 9998 }

// A local time comes twice when the clocks go back.
pub type LoggedTime = exact(Moment) | either(Moment, Moment)

// A time with no offset is the plant's local time.
pub fn read_time(text: Str, time_zone: zone.Zone) -> LoggedTime {
  parsed = zone.parse_iso8601(text) else fail TimeProblem.malformed
  if not is_supported_year(parsed.local_time().date.year) { fail TimeProblem.out_of_range }

  // No clock has another offset, but a span of hours such as 20:00-21:00 looks like one.
  if parsed.offset is some(seconds) and not (-12h <= 1s * seconds <= 14h) {
    fail TimeProblem.unreal_offset
  }

  match parsed.moment_in(time_zone) {
    :unique(moment) => :exact(moment)
    :ambiguous(first, second) => :either(first, second)
    :skipped(_, _) => fail TimeProblem.skipped
  }
}

// Anything but a number is the sensor's fault and not the file's, as with a historian's "Bad".
pub fn read_status(text: Str) -> Status<Measured> {
  if text.is_empty() { return :bad(:missing) }
  :good(read_number(text) else return :bad(:invalid))
}

fn read_number(text: Str) -> Measured? {
  number = Number.read(text) else return read_long_number(text)
  Measured.units(try number.units.checked_mul(10))
}

// Reads a number that has more places than a Number, as halfway between those on either side.
fn read_long_number(text: Str) -> Measured? {
  written = try decimal.split(text)
  (digits, exponent) = written.significant()
  extra_places = -exponent - Number.places
  if extra_places <= 0 { return none }  // It's too large, and not too long.

  kept = digits[..max(digits.size - extra_places, 0)]
  magnitude = try "{kept}5".to_int()
  Measured.units(if written.is_negative { -magnitude } else { magnitude })
}
