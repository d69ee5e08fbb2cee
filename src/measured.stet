// A sensor's reading as it was logged, and how it's rounded to a Number so that it can't earn more.
import ./credit_table
import ./quantities { Number, Quantity }

// It has one more place than a Number. A long reading, such as 7.19999980926514, is kept as the
// point halfway between the Numbers on either side. So it's on the same side of every limit and
// table entry as what was logged.
pub type Measured = Decimal(7)

fn below(reading: Measured) -> Number { Number.units(reading.units.floor_div(10)) }
fn above(reading: Measured) -> Number { Number.units(reading.units.ceil_div(10)) }

// The ranges are written out again from NOTES.md, so that a slip in the types is caught.
spec fn is_possible(reading: Measured, quantity: Quantity) -> Bool {
  match quantity {
    :flow => 0 <= reading <= 1_000_000_000
    :level => 0 <= reading <= 1000
    :temperature => -100 <= reading <= 100
    :ph => 0 <= reading <= 14
    :residual => 0 <= reading <= 100
  }
}

// How far the reading is above the number, in a Measured's units.
pub spec fn excess(reading: Measured, number: Number) -> Int { reading.units - number.units * 10 }

// Returns none if the reading is impossible. The limits are those of the basin it's used for.
pub fn round(reading: Measured, quantity: Quantity, depth: Number, least_flow: Number) -> Number? {
  claim (result is not none) == is_possible(reading, quantity)
  claim if result is some(value) { quantity.allows(value) and -10 < excess(reading, value) < 10 }

  // Rounding never favors the plant, and never changes which side of a limit or an entry it's on.
  claim if result is some(value) {
    match quantity {
      :flow => if excess(reading, least_flow) < 0 {
        value < least_flow
      } else {
        excess(reading, value) <= 0
      }
      :level => if excess(reading, depth) > 0 { value > depth } else { excess(reading, value) >= 0 }
      :residual => excess(reading, value) >= 0
      :temperature | :ph => every listed: Number {
        if credit_table.has_five_places(listed) {
          (value < listed) == (excess(reading, listed) < 0)
            and (value > listed) == (excess(reading, listed) > 0)
        }
      }
    }
  }

  low = below(reading)
  high = above(reading)
  if not (quantity.allows(low) and quantity.allows(high)) { return none }

  match quantity {
    :flow => if high == least_flow { low } else { high }  // One that's too low has to stay so.
    :level => if high > depth { high } else { low }       // One that's too high has to stay so.
    :residual => low
    // Either side of these may be the less favorable. No table entry ends in an odd last place, so
    // the odd choice has the same neighbors as the reading itself.
    :temperature | :ph => if low.units % 2 == 0 { high } else { low }
  }
}
