// Lists the times at which a basin couldn't earn anything, and why.
import ./basin { Basin, Cause }
import ./credit_table { CreditTable }
import ./period { Period }
import ./time_set { TimeSet }

pub data Gap { period: Period, cause: Cause }

// No flow isn't a gap while the plant is off, but any other cause still is.
spec fn is_gap(
  basin: Basin,
  credits: CreditTable,
  off: TimeSet,
  moment: Moment,
  cause: Cause,
) -> Bool {
  basin.outcome(credits, moment) == :gap(cause) and not (cause is :no_flow and off.has(moment))
}

spec fn shows(gaps: [Gap], moment: Moment, cause: Cause) -> Bool {
  any gap in gaps { gap.period.has(moment) and gap.cause == cause }
}

spec fn is_real(gap: Gap, basin: Basin, credits: CreditTable, off: TimeSet) -> Bool {
  every moment: Moment {
    if gap.period.has(moment) { is_gap(basin, credits, off, moment, gap.cause) }
  }
}

// Each comes after those before it, and two only touch if their causes differ. So none is listed
// twice or split, and their count is right.
spec fn are_separate(gaps: [Gap]) -> Bool {
  every j in 0..gaps.size {
    every i in 0..j {
      gaps[i].period.until <= gaps[j].period.from
        and (gaps[i].period.until < gaps[j].period.from or gaps[i].cause != gaps[j].cause)
    }
  }
}

// Every gap in the period is listed once with its cause, and nothing else is.
pub spec fn are_exact(
  gaps: [Gap],
  basin: Basin,
  credits: CreditTable,
  period: Period,
  off: TimeSet,
) -> Bool {
  are_separate(gaps)
    and (every gap in gaps { is_real(gap, basin, credits, off) })
    and (every gap in gaps {
      period.from <= gap.period.from and gap.period.until <= period.until
    })
    and every moment: Moment {
      if period.has(moment)
          and basin.outcome(credits, moment) is :gap(cause)
          and is_gap(basin, credits, off, moment, cause) {
        shows(gaps, moment, cause)
      }
    }
}

// A gap runs for as long as its cause stays the same, and is cut off at the period's ends.
pub fn find(basin: Basin, credits: CreditTable, period: Period, off: TimeSet) -> List<Gap> {
  claim are_exact(result, basin, credits, period, off)

  var gaps = List<Gap>(), now = period.from
  while now < period.until {
    invariant every gap in gaps { is_real(gap, basin, credits, off) }

    // No gap reaches past `now`, so a new one can't overlap it.
    invariant every gap in gaps { period.from <= gap.period.from and gap.period.until <= now }
    invariant every moment: Moment {
      if period.from <= moment < now
          and basin.outcome(credits, moment) is :gap(cause)
          and is_gap(basin, credits, off, moment, cause) {
        shows(gaps, moment, cause)
      }
    }

    next = basin.next_change(now, off.next_change(now, period.until))
    if basin.outcome(credits, now) is :gap(cause) and not (cause is :no_flow and off.has(now)) {
      if gaps.last() is some(last) and last.period.until == now and last.cause == cause {
        gaps[gaps.size - 1].period = Period { from: last.period.from, until: next }
      } else {
        gaps.push(Gap { period: Period { from: now, until: next }, cause })
      }
    }

    now = next
  }

  gaps
}
