// A sensor's reading as it was logged, and how it's rounded to a Number so that it can't earn more.
import ./quantities { Number, Quantity }

// It has one more place than a Number. A long reading, such as 7.19999980926514, is kept as the
// point halfway between the Numbers on either side. So it's on the same side of every limit and
// table entry as what was logged.
pub type Measured = Decimal(7)

fn below(reading: Measured) -> Number { Number.units(reading.units.floor_div(10)) }
fn above(reading: Measured) -> Number { Number.units(reading.units.ceil_div(10)) }

// Returns none if the reading is impossible. `depth` is that of the basin it's used for.
pub fn round(reading: Measured, quantity: Quantity, depth: Number) -> Number? {
  low = below(reading)
  high = above(reading)
  if not (quantity.allows(low) and quantity.allows(high)) { return none }

  match quantity {
    :flow => high
    :level => if high > depth { high } else { low }  // One that's too high has to stay so.
    :residual => low
    // Either side of these may be the less favorable. No table entry ends in an odd last place, so
    // the odd choice has the same neighbors as the reading itself.
    :temperature | :ph => if low.units % 2 == 0 { high } else { low }
  }
}
