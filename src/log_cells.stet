// Reads the time and the value on a line of a sensor log.
import decimal
import zone
import ./measured { Measured }
import ./quantities { Number }
import ./series { Status }

pub table TimeProblem | message: Str {
  malformed           | "must be a time such as 2027-01-05 14:30:00, with or without an offset, and the time of day is needed"
  date_alone          | "is a date alone, and the time of day is needed"
  skipped             | "was skipped when the clocks went forward"
  out_of_range        | "must be in the years 1 to 9998"
  unreal_offset       | "must have an offset from -12:00 to +14:00, or none"
}

// Every day in these years has a start and an end in every time zone.
pub fn is_supported_year(year: Int) -> Bool { 1 <= year <= 9998 }

// A local time comes twice when the clocks go back.
pub type LoggedTime = exact(Moment) | either(Moment, Moment)

// In every ISO 8601 form, one of these comes before the time of day, and no date has any of them.
const time_separators = ascii_set("Tt ")

// A time with no offset is the plant's local time.
pub fn read_time(text: Str, time_zone: zone.Zone) -> LoggedTime {
  parsed = zone.parse_iso8601(text) else fail TimeProblem.malformed

  // The library takes a date alone for midnight, which may be before the reading was taken.
  if text.find_in(time_separators) is none { fail TimeProblem.date_alone }
  if not is_supported_year(parsed.local_time().date.year) { fail TimeProblem.out_of_range }

  // No clock has another offset, but a span of hours such as 20:00-21:00 looks like one.
  if parsed.offset is some(seconds) and not (-12h <= 1s * seconds <= 14h) {
    fail TimeProblem.unreal_offset
  }

  match parsed.moment_in(time_zone) {
    :unique(moment) => :exact(moment)
    :ambiguous(first, second) => :either(first, second)
    :skipped(_, _) => fail TimeProblem.skipped
  }
}

// Anything but a number is the sensor's fault and not the file's, as with a historian's "Bad".
pub fn read_status(text: Str) -> Status<Measured> {
  // Nothing but a blank lets a backup stand in at once.
  claim (result is :bad(:missing | :stale)) == text.is_empty()

  if text.is_empty() { return :bad(:missing) }
  :good(read_number(text) else return :bad(:invalid))
}

// A number with more whole digits than this is far outside every range, and may not fit a Measured.
const max_whole_digits = 11

// A number with more places than a Number is read as halfway between those on either side, and one
// that's too large as 10¹¹. So each stays on its own side of every limit and table entry.
fn read_number(text: Str) -> Measured? {
  written = try decimal.split(text)
  (digits, exponent) = written.significant()
  extra_places = -exponent - Number.places
  units = if digits.size + exponent > max_whole_digits {
    10.pow(max_whole_digits + Measured.places)
  } else if extra_places > 0 {
    value_of(digits[..max(digits.size - extra_places, 0)]) * 10 + 5
  } else {
    value_of(digits) * 10.pow(exponent + Measured.places)
  }

  Measured.units(if written.is_negative { -units } else { units })
}

fn value_of(digits: Str) -> Int {
  if digits.is_empty() { 0 } else { digits.to_int() else panic("there are at most 17 digits") }
}
