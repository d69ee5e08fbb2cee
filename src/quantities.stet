// The numbers that the program works with. All are exact decimals, so a reading that equals a table
// entry is seen to equal it. Each range is far wider than any plant needs, and keeps the arithmetic
// from overflowing.

pub type Number = Decimal(6)

pub type Temperature = Number where -100 <= it <= 100  // °C
pub type Ph = Number where 0 <= it <= 14
pub type Ct = Number where it >= 0  // residual times contact time, in mg·min/L
pub type Credit = Number where 0 <= it <= 1000  // logs of inactivation

// Writes a number without its trailing zeros.
pub fn plain(number: Number) -> Text { number.text().without_trailing_zeros() }

expect plain(7.5) == "7.5"
expect plain(100) == "100"
