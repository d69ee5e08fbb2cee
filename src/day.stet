// Works out everything that's reported for one of the plant's calendar days.
import time
import ./basin { Basin, Outcome }
import ./credit_table { CreditTable }
import ./gaps { Gap }
import ./period { Period }
import ./quantities { Number, PerQuantity }
import ./series { Status }
import ./worst { Worst }

pub data Day { date: time.Date, period: Period, worst: Worst, basins: List<BasinDay> }

// The gaps are the whole day's, and the rest is as it was at the plant's worst moment.
pub data BasinDay {
  name: Text,
  statuses: PerQuantity<Status<Number>>,
  contact_minutes: Number?,
  outcome: Outcome,
  gaps: List<Gap>,
}

// Whether a basin's part of the report has its own readings and rating at `moment`.
spec fn BasinDay.shows(self, basin: Basin, credits: CreditTable, moment: Moment) -> Bool {
  @name == basin.name
    and @statuses == basin.statuses(moment)
    and @outcome == basin.outcome(credits, moment)
    and is_shown_time(@contact_minutes, basin, moment)
}

// There's a contact time whenever the flow and the level allow one, even during a gap.
spec fn is_shown_time(shown: Number?, basin: Basin, moment: Moment) -> Bool {
  statuses = basin.statuses(moment)
  if statuses.level is :good(level)
      and statuses.flow is :good(flow)
      and flow > 0
      and flow >= basin.tank.least_flow
      and level <= basin.tank.depth {
    shown is some(minutes) and basin.tank.is_contact_time(minutes, level, flow)
  } else {
    shown is none
  }
}

pub fn rate(date: time.Date, period: Period, basins: [Basin], credits: CreditTable) -> Day {
  claim result.date == date and result.period == period

  // The credit is what the basins earned together at one moment of the day. No moment was worse,
  // and of those that tie, this is the first.
  claim period.has(result.worst.at)
  claim result.worst.credit.units == worst.earned(basins, credits, result.worst.at)
  claim every moment: Moment {
    if period.has(moment) {
      result.worst.credit.units <= worst.earned(basins, credits, moment)
    }
  }

  claim every moment: Moment {
    if period.from <= moment < result.worst.at {
      result.worst.credit.units < worst.earned(basins, credits, moment)
    }
  }

  // Each basin is shown as it was at that moment, with its gaps from the whole day.
  claim result.basins.size == basins.size
  claim every at, basin in basins { result.basins[at].shows(basin, credits, result.worst.at) }
  claim every at, basin in basins {
    gaps.are_exact(result.basins[at].gaps, basin, credits, period)
  }

  // The basins' credits that are shown add up to the day's.
  claim result.basins.sum(basin => basin.outcome.credit().units) == result.worst.credit.units

  lowest = worst.worst_moment(basins, credits, period)
  Day {
    date,
    period,
    worst: lowest,
    basins: basins.map(basin => BasinDay {
      name: basin.name,
      statuses: basin.statuses(lowest.at),
      contact_minutes: contact_minutes(basin, lowest.at),
      outcome: basin.outcome(credits, lowest.at),
      gaps: gaps.find(basin, credits, period),
    }),
  }
}

// A basin with no least flow has one of 0, so this covers setting one too.
pub proof fn raising_a_least_flow_never_raises_credit(
  date: time.Date,
  period: Period,
  basins: [Basin],
  raised: [Basin],
  credits: CreditTable,
) {
  require raised.size == basins.size
  require every at, basin in basins { basin.is_raised_to(raised[at]) }

  claim rate(date, period, raised, credits).worst.credit
    <= rate(date, period, basins, credits).worst.credit

  // The day's old worst moment is no better now.
  moment = rate(date, period, basins, credits).worst.at
  prove every at in 0..basins.size {
    raised[at].outcome(credits, moment).credit() <= basins[at].outcome(credits, moment).credit()
  } by {
    basin.raised_earns_no_more(basins[at], raised[at], credits, moment)
  }

  prove worst.earned(raised, credits, moment) <= worst.earned(basins, credits, moment)
}

fn contact_minutes(basin: Basin, now: Moment) -> Number? {
  claim is_shown_time(result, basin, now)

  statuses = basin.statuses(now)
  if statuses.level is :good(level)
      and statuses.flow is :good(flow)
      and basin.tank.has_flow(flow)
      and level <= basin.tank.depth {
    basin.tank.contact_minutes(level, flow)
  } else {
    none
  }
}
