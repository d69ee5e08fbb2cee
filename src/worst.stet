// Finds a period's worst moment. The plant's credit only changes when a reading arrives or goes
// stale, so visiting those moments covers all the time between them too.
import ./basin { Basin }
import ./credit_table { CreditTable }
import ./period { Period }
import ./quantities { Number }

pub data Worst { at: Moment, credit: Number }

// What all the basins earn at one and the same moment, in a Number's units.
pub spec fn earned(basins: [Basin], credits: CreditTable, moment: Moment) -> Int {
  basins.sum(basin => basin.outcome(credits, moment).credit().units)
}

// Credits add across basins in series.
fn plant_credit(basins: [Basin], credits: CreditTable, now: Moment) -> Number {
  claim result.units == earned(basins, credits, now)

  basins.sum(basin => Number(basin.outcome(credits, now).credit()))
}

fn next_change(basins: [Basin], now: Moment, limit: Moment) -> Moment {
  proved require now < limit
  claim now < result <= limit
  claim every basin in basins {
    every later: Moment {
      if now <= later < result { basin.statuses(later) == basin.statuses(now) }
    }
  }

  var change = limit
  for basin in basins { change = basin.next_change(now, change) }
  change
}

proof fn credit_holds(basins: [Basin], credits: CreditTable, now: Moment, next: Moment) {
  require every basin in basins {
    every later: Moment {
      if now <= later < next { basin.statuses(later) == basin.statuses(now) }
    }
  }

  claim every later: Moment {
    if now <= later < next {
      earned(basins, credits, later) == earned(basins, credits, now)
    }
  }
}

pub fn worst_moment(basins: [Basin], credits: CreditTable, period: Period) -> Worst {
  // The credit is what the basins earned together at one moment of the period.
  claim period.has(result.at)
  claim result.credit.units == earned(basins, credits, result.at)

  // No moment was worse, and of those that tie, this is the first.
  claim every moment: Moment {
    if period.has(moment) { result.credit.units <= earned(basins, credits, moment) }
  }

  claim every moment: Moment {
    if period.from <= moment < result.at { result.credit.units < earned(basins, credits, moment) }
  }

  var worst = Worst { at: period.from, credit: plant_credit(basins, credits, period.from) }
  var now = next_change(basins, period.from, period.until)
  proof credit_holds(basins, credits, period.from, now)
  while now < period.until {
    // Nothing before `now` was worse, even between the moments that were visited.
    invariant every moment: Moment {
      if period.from <= moment < now { worst.credit.units <= earned(basins, credits, moment) }
    }

    credit = plant_credit(basins, credits, now)
    if credit < worst.credit { worst = Worst { at: now, credit } }
    next = next_change(basins, now, period.until)
    proof credit_holds(basins, credits, now, next)
    now = next
  }

  worst
}
