// Reads the time and the value on a line of a sensor log.
import decimal
import zone
import ./quantities { Number, Quantity }
import ./series { Status }

pub table TimeProblem | message: Str {
  malformed           | "must be a time such as 2027-01-05 14:30:00, with or without an offset"
  skipped             | "was skipped when the clocks went forward"
  out_of_range        | "must be in the years 1 to 9998"
}

// Every day in these years has a start and an end in every time zone.
pub fn is_supported_year(year: Int) -> Bool { 1 <= year <= 9998 }

// A local time comes twice when the clocks go back.
pub type LoggedTime = exact(Moment) | either(Moment, Moment)

// A time with no offset is the plant's local time.
pub fn read_time(text: Str, time_zone: zone.Zone) -> LoggedTime {
  parsed = zone.parse_iso8601(text) else fail TimeProblem.malformed
  if not is_supported_year(parsed.local_time().date.year) { fail TimeProblem.out_of_range }
  match parsed.moment_in(time_zone) {
    :unique(moment) => :exact(moment)
    :ambiguous(first, second) => :either(first, second)
    :skipped(_, _) => fail TimeProblem.skipped
  }
}

// Anything but a number is the sensor's fault and not the file's, as with a historian's "Bad".
pub fn read_status(text: Str, quantity: Quantity) -> Status {
  if text.is_empty() { return :bad(:missing) }
  value = Number.read(text) else read_long_number(text, quantity) else return :bad(:invalid)
  :good(value)
}

// Reads a number that has more places than a Number, such as 7.19999980926514, and rounds it so
// that it can't earn more.
fn read_long_number(text: Str, quantity: Quantity) -> Number? {
  written = try decimal.split(text)
  (digits, exponent) = written.significant()
  extra_places = -exponent - Number.places
  if extra_places <= 0 { return none }  // It's too large, and not too long.

  magnitude = if extra_places >= digits.size {
    0
  } else {
    try digits[..digits.size - extra_places].to_int()
  }

  below = if written.is_negative { -magnitude - 1 } else { magnitude }
  above = try below.checked_add(1)
  Number.units(match quantity {
    :flow => above
    :level | :residual => below
    // Either side of these may be the less favorable. No table entry ends in an odd last place, so
    // the odd choice has the same neighbors as the reading itself.
    :temperature | :ph => if below % 2 == 0 { above } else { below }
  })
}
