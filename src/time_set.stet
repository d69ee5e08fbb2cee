// A set of moments, such as the listed shutdowns, kept as its unbroken stretches in time order.
import ./period { Period }

pub type TimeSet { pub readonly periods: List<Period> }
  claim are_apart(@periods)

// Each comes after those before it, and no two touch. So none is listed twice or split.
spec fn are_apart(periods: [Period]) -> Bool {
  every j in 0..periods.size {
    every i in 0..j { periods[i].until < periods[j].from }
  }
}

pub spec fn cover(periods: [Period], moment: Moment) -> Bool {
  any period in periods { period.has(moment) }
}

// Takes the periods in any order, and joins those that overlap or touch.
pub fn TimeSet.new(given: [Period]) -> TimeSet {
  claim every moment: Moment { cover(result.periods, moment) == cover(given, moment) }

  sorted = given.sorted_by(period => period.from)
  var periods = List<Period>()
  for done, period in sorted {
    invariant every kept in periods {
      every later in sorted[done..] { kept.from <= later.from }
    }

    invariant every moment: Moment { cover(periods, moment) == cover(sorted[..done], moment) }

    if periods.last() is some(last) and period.from <= last.until {
      periods[periods.size - 1] = Period { from: last.from, until: max(last.until, period.until) }
    } else {
      periods.push(period)
    }
  }

  TimeSet { periods }
}

pub fn TimeSet.length(self) -> Duration { @periods.sum(period => period.length()) }

pub fn TimeSet.longest(self) -> Duration? {
  claim match result {
    some(longest) => (any period in @periods { period.length() == longest })
      and every period in @periods { period.length() <= longest }
    none => @periods.is_empty()
  }

  @periods.map(period => period.length()).max()
}

fn TimeSet.count_ended(self, now: Moment) -> Int {
  claim 0 <= result <= @periods.size
  claim every at, period in @periods { (at < result) == (period.until <= now) }

  @periods.partition_point(period => period.until <= now)
}

pub fn TimeSet.has(self, now: Moment) -> Bool {
  claim result == cover(@periods, now)

  @periods.get(@count_ended(now)) is some(period) and period.from <= now
}

// Returns the next moment at which a stretch starts or ends, or `limit` if that comes first.
pub fn TimeSet.next_change(self, now: Moment, limit: Moment) -> Moment {
  proved require now < limit
  claim now < result <= limit
  claim every later: Moment {
    if now <= later < result { @has(later) == @has(now) }
  }

  period = @periods.get(@count_ended(now)) else return limit
  min(limit, if now < period.from { period.from } else { period.until })
}
