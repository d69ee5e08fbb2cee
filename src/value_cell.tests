import ./measured
import ./quantities { Quantity }

test read_status {
  "1.25"                    => :good(1.25)
  "1.2E+3"                  => :good(1200)
  "5.0000009"               => :good(5.0000005)
  "-1e-400"                 => :good(-0.0000005)
  ""                        => :bad(:missing)
  "Bad"                     => :bad(:invalid)
  "NaN"                     => :bad(:invalid)
  "1e30"                    => :good(100_000_000_000)
  "9223372036854"           => :good(100_000_000_000)
  "9223372036854.7758071"   => :good(100_000_000_000)
  "-1e99999999999999999999" => :good(-100_000_000_000)
  "0e99999999999999999999"  => :good(0)
  "99999999999.9999999"     => :good(99_999_999_999.9999995)
}

// Returns the number that a basin 5 m deep works with, or none if it's impossible.
fn as_used(text: Str, quantity: Quantity) -> Number? {
  :good(reading) = read_status(text) else panic("that's a number")
  measured.round(reading, quantity, depth: 5, least_flow: 0)
}

test "extra places are rounded against the plant" {
  expect as_used("600.00000000000000000001", :flow) == 600.000001
  expect as_used("3.9999999", :level) == 3.999999
  expect as_used("5.0000009", :level) == 5.000001
  expect as_used("1e-9", :residual) == 0
  expect as_used(each("-1e-9", "100.0000009"), :residual) is none
}

test "extra places never round a temperature or a pH onto a table entry" {
  quantity = each(Quantity.temperature, Quantity.ph)
  expect as_used("7.0000001", quantity) == 7.000001
  expect as_used("6.9999999", quantity) == 6.999999
  expect as_used("7.00000000", quantity) == 7
  expect as_used("-0.0000001", :temperature) == -0.000001
  expect as_used("-0.0000001", :ph) is none
}

test "a long reading is rounded to a Number next to it" (billionths: i32, quantity: Quantity) {
  used = as_used("{billionths}e-9", quantity)
  expect (used is none) == (billionths < 0 and quantity is not :temperature)
  value = used else return
  error = value.units * 1000 - billionths
  expect error.abs() < 1000
  if quantity is :flow { expect error >= 0 }
  if quantity is :level | :residual { expect error <= 0 }
}

test "a number is read exactly, or as halfway between the Numbers around it" (
  is_negative: Bool,
  millionths: u32,
  more_digits: List<u8>,
) {
  tail = more_digits.map(digit => "{digit % 10}").join("")
  units = Int(millionths) * 10 + if more_digits.any(digit => digit % 10 != 0) { 5 } else { 0 }
  expect read_status("{if is_negative { "-" } else { "" }}{decimal.text(millionths, 6)}{tail}")
    == :good(Measured.units(if is_negative { -units } else { units }))
}

type Padding = Int where 1 <= it <= 6

test "any number is read, the same with an exponent as written out, and keeps its side of a limit" (
  digits: i32,
  exponent: i8,
  padding: Padding,
) {
  zeros = Int(exponent).abs()
  text = "{digits}E{if exponent < 0 { "-" } else { "+" }}{zeros.zero_pad(padding)}"
  written_out: Text = if exponent < 0 {
    "{if digits < 0 { "-" } else { "" }}{shifted(Int(digits).abs(), zeros)}"
  } else {
    "{digits}{"0".repeat(zeros)}"
  }

  expect read_status(text) is :good(_)
  expect read_status(text) == read_status(written_out)

  value = text.to_float() else panic("that's a number")
  expect (as_used(text, :flow) is not none) == (0.0 <= value <= 1e9)
  expect (as_used(text, :temperature) is not none) == (-100.0 <= value <= 100.0)
}

fn shifted(number: Int, places: Int) -> Text {
  padded = number.zero_pad(places + 1)
  "{padded[..padded.size - places]}.{padded[padded.size - places..]}"
}
