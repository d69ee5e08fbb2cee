// Works out everything that's reported for one of the plant's calendar days.
import time
import zone
import ./basin { Basin, Outcome }
import ./credit_table { CreditTable }
import ./gaps { Gap }
import ./period { Period }
import ./quantities { Number, PerQuantity }
import ./series { Status }
import ./worst { Worst }

pub data Day { date: time.Date, period: Period, worst: Worst, basins: List<BasinDay> }

// The gaps are the whole day's, and the rest is as it was at the plant's worst moment.
pub data BasinDay {
  name: Text,
  statuses: PerQuantity<Status<Number>>,
  contact_minutes: Number?,
  outcome: Outcome,
  gaps: List<Gap>,
}

// A day runs from one local midnight to the next, which isn't always 24 hours. Returns none for a
// date that the zone skipped, as Samoa did in 2011.
pub fn period_of(date: time.Date, time_zone: zone.Zone) -> Period? {
  from = time_zone.start_of_day(date)
  until = time_zone.start_of_day(date.plus_days(1) else panic("dates after 9998 are refused"))
  if from < until { Period { from, until } } else { none }
}

pub fn rate(date: time.Date, period: Period, basins: [Basin], credits: CreditTable) -> Day {
  // The basins' credits that are shown add up to the day's.
  claim result.basins.sum(basin => basin.outcome.credit().units) == result.worst.credit.units

  lowest = worst.worst_moment(basins, credits, period)
  Day {
    date,
    period,
    worst: lowest,
    basins: basins.map(basin => BasinDay {
      name: basin.name,
      statuses: basin.statuses(lowest.at),
      contact_minutes: contact_minutes(basin, lowest.at),
      outcome: basin.outcome(credits, lowest.at),
      gaps: gaps.find(basin, credits, period),
    }),
  }
}

fn contact_minutes(basin: Basin, now: Moment) -> Number? {
  statuses = basin.statuses(now)
  if statuses.level is :good(level)
      and statuses.flow is :good(flow)
      and flow > 0
      and level <= basin.tank.depth {
    basin.tank.contact_minutes(level, flow)
  } else {
    none
  }
}
