// Lists the times at which the plant ran with less than its required credit.
import ./basin { Basin }
import ./credit_table { CreditTable }
import ./period { Period }
import ./quantities { RequiredCredit }
import ./time_set { TimeSet }
import ./worst { Worst }

pub data Shortfall { period: Period, worst: Worst }

pub spec fn is_short(
  basins: [Basin],
  credits: CreditTable,
  off: TimeSet,
  required: RequiredCredit,
  moment: Moment,
) -> Bool {
  not off.has(moment) and worst.earned(basins, credits, moment) < required.units
}

pub spec fn shows(shortfalls: [Shortfall], moment: Moment) -> Bool {
  any shortfall in shortfalls { shortfall.period.has(moment) }
}

// Each comes after those before it, and no two touch. So none is listed twice or split.
spec fn are_apart(shortfalls: [Shortfall]) -> Bool {
  every j in 0..shortfalls.size {
    every i in 0..j { shortfalls[i].period.until < shortfalls[j].period.from }
  }
}

// Every short moment of the period is listed once, nothing else is, and each stretch has its own
// worst moment.
pub spec fn are_exact(
  shortfalls: [Shortfall],
  basins: [Basin],
  credits: CreditTable,
  period: Period,
  off: TimeSet,
  required: RequiredCredit,
) -> Bool {
  are_apart(shortfalls)
    and (every shortfall in shortfalls {
      shortfall.worst.is_of(basins, credits, shortfall.period, off)
    })
    and every moment: Moment {
      shows(shortfalls, moment)
        == (period.has(moment) and is_short(basins, credits, off, required, moment))
    }
}

// A shortfall runs until the plant meets the requirement or is off, and is cut at the period's
// ends.
pub fn find(
  basins: [Basin],
  credits: CreditTable,
  period: Period,
  off: TimeSet,
  required: RequiredCredit,
) -> List<Shortfall> {
  claim are_exact(result, basins, credits, period, off, required)

  var shortfalls = List<Shortfall>(), now = period.from
  while now < period.until {
    // The last stretch may still grow, but its worst moment is right for the part so far.
    invariant every shortfall in shortfalls {
      shortfall.period.until <= now
        and shortfall.worst.is_of(basins, credits, shortfall.period, off)
    }

    invariant every moment: Moment {
      shows(shortfalls, moment)
        == (period.from <= moment < now and is_short(basins, credits, off, required, moment))
    }

    var next = off.next_change(now, period.until)
    if not off.has(now) {
      (credit, until) = worst.steady_credit(basins, credits, now, next)
      if credit < required {
        here = Worst { at: now, credit }
        if shortfalls.last() is some(last) and last.period.until == now {
          shortfalls[shortfalls.size - 1] = Shortfall {
            period: Period { from: last.period.from, until },
            worst: if credit < last.worst.credit { here } else { last.worst },
          }
        } else {
          shortfalls.push(Shortfall { period: Period { from: now, until }, worst: here })
        }
      }

      next = until
    }

    now = next
  }

  shortfalls
}
