// Lists the times at which a basin couldn't earn anything, and why.
import ./basin { Basin, Cause }
import ./credit_table { CreditTable }
import ./period { Period }

pub data Gap { period: Period, cause: Cause }

spec fn shows(gaps: [Gap], moment: Moment, cause: Cause) -> Bool {
  any gap in gaps { gap.period.has(moment) and gap.cause == cause }
}

spec fn is_real(gap: Gap, basin: Basin, credits: CreditTable) -> Bool {
  every moment: Moment {
    if gap.period.has(moment) { basin.outcome(credits, moment) == :gap(gap.cause) }
  }
}

// A gap runs for as long as its cause stays the same, and is cut off at the period's ends.
pub fn find(basin: Basin, credits: CreditTable, period: Period) -> List<Gap> {
  // Every gap is listed with its cause, and nothing else is.
  claim every moment: Moment {
    if period.has(moment) and basin.outcome(credits, moment) is :gap(cause) {
      shows(result, moment, cause)
    }
  }

  claim every gap in result { is_real(gap, basin, credits) }
  claim every gap in result {
    period.from <= gap.period.from and gap.period.until <= period.until
  }

  var gaps = List<Gap>(), now = period.from
  while now < period.until {
    invariant every moment: Moment {
      if period.from <= moment < now and basin.outcome(credits, moment) is :gap(cause) {
        shows(gaps, moment, cause)
      }
    }

    next = basin.next_change(now, period.until)
    if basin.outcome(credits, now) is :gap(cause) {
      if gaps.last() is some(last) and last.period.until == now and last.cause == cause {
        gaps[gaps.size - 1].period = Period { from: last.period.from, until: next }
      } else {
        gaps.push(Gap { period: Period { from: now, until: next }, cause })
      }
    }

    now = next
  }

  gaps
}
