// Finds a period's worst moment. The plant's credit only changes when a reading arrives or goes
// stale, so visiting those moments covers all the time between them too.
import ./basin { Basin }
import ./credit_table { CreditTable }
import ./period { Period }
import ./quantities { Number }
import ./time_set { TimeSet }

pub data Worst { at: Moment, credit: Number }

// What all the basins earn at one and the same moment, in a Number's units.
pub spec fn earned(basins: [Basin], credits: CreditTable, moment: Moment) -> Int {
  basins.sum(basin => basin.outcome(credits, moment).credit().units)
}

// Credits add across basins in series.
fn plant_credit(basins: [Basin], credits: CreditTable, now: Moment) -> Number {
  claim result.units == earned(basins, credits, now)

  basins.sum(basin => Number(basin.outcome(credits, now).credit()))
}

fn next_change(basins: [Basin], now: Moment, limit: Moment) -> Moment {
  proved require now < limit
  claim now < result <= limit
  claim every basin in basins {
    every later: Moment {
      if now <= later < result {
        basin.all_rounded_in_use(later) == basin.all_rounded_in_use(now)
      }
    }
  }

  var change = limit
  for basin in basins { change = basin.next_change(now, change) }
  change
}

proof fn credit_holds(basins: [Basin], credits: CreditTable, now: Moment, next: Moment) {
  require every basin in basins {
    every later: Moment {
      if now <= later < next {
        basin.all_rounded_in_use(later) == basin.all_rounded_in_use(now)
      }
    }
  }

  claim every later: Moment {
    if now <= later < next {
      earned(basins, credits, later) == earned(basins, credits, now)
    }
  }
}

// Returns the plant's credit at `now`, and a moment up to which it holds.
pub fn steady_credit(
  basins: [Basin],
  credits: CreditTable,
  now: Moment,
  limit: Moment,
) -> (Number, Moment) {
  proved require now < limit
  claim now < result.1 <= limit
  claim every later: Moment {
    if now <= later < result.1 { earned(basins, credits, later) == result.0.units }
  }

  next = next_change(basins, now, limit)
  proof credit_holds(basins, credits, now, next)
  (plant_credit(basins, credits, now), next)
}

// Whether it's what the basins earned together at one moment of the period that isn't off, no such
// moment was worse, and of those that tie, it's the first.
pub spec fn Worst.is_of(
  self,
  basins: [Basin],
  credits: CreditTable,
  period: Period,
  off: TimeSet,
) -> Bool {
  period.has(@at)
    and not off.has(@at)
    and @credit.units == earned(basins, credits, @at)
    and (every moment: Moment {
      if period.has(moment) and not off.has(moment) {
        @credit.units <= earned(basins, credits, moment)
      }
    })
    and every moment: Moment {
      if period.from <= moment < @at and not off.has(moment) {
        @credit.units < earned(basins, credits, moment)
      }
    }
}

// Returns none if the plant was off for the whole period.
pub fn worst_moment(basins: [Basin], credits: CreditTable, period: Period, off: TimeSet) -> Worst? {
  claim match result {
    some(worst) => worst.is_of(basins, credits, period, off)
    none => every moment: Moment {
      if period.has(moment) { off.has(moment) }
    }
  }

  var worst: Worst? = none, now = period.from
  while now < period.until {
    // Nothing before `now` was worse, even between the moments that were visited.
    invariant match worst {
      some(found) => period.from < now
        and found.is_of(basins, credits, Period { from: period.from, until: now }, off)
      none => every moment: Moment {
        if period.from <= moment < now { off.has(moment) }
      }
    }

    var next = off.next_change(now, period.until)
    if not off.has(now) {
      (credit, until) = steady_credit(basins, credits, now, next)
      if not (worst is some(found) and found.credit <= credit) { worst = Worst { at: now, credit } }
      next = until
    }

    now = next
  }

  worst
}
