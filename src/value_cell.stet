// Reads a sensor's value from a cell of a log.
import decimal
import ./measured { Measured }
import ./quantities { Number }
import ./series { Status }

// Anything but a number is the sensor's fault and not the file's, as with a historian's "Bad".
pub fn read_status(text: Str) -> Status<Measured> {
  // Nothing but a blank lets a backup stand in at once.
  claim (result is :bad(:missing | :stale)) == text.is_empty()

  if text.is_empty() { return :bad(:missing) }
  :good(read_number(text) else return :bad(:invalid))
}

// A number with more whole digits than this is far outside every range, and may not fit a Measured.
const max_whole_digits = 11

// A number with more places than a Number is read as halfway between those on either side, and one
// that's too large as 10¹¹. So each stays on its own side of every limit and table entry.
fn read_number(text: Str) -> Measured? {
  written = try decimal.split(text)
  (digits, exponent) = written.significant()
  extra_places = -exponent - Number.places
  units = if digits.size + exponent > max_whole_digits {
    10.pow(max_whole_digits + Measured.places)
  } else if extra_places > 0 {
    value_of(digits[..max(digits.size - extra_places, 0)]) * 10 + 5
  } else {
    value_of(digits) * 10.pow(exponent + Measured.places)
  }

  Measured.units(if written.is_negative { -units } else { units })
}

fn value_of(digits: Str) -> Int {
  if digits.is_empty() { 0 } else { digits.to_int() else panic("there are at most 17 digits") }
}
