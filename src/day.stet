// Works out everything that's reported for one of the plant's calendar days.
import time
import ./basin { Basin, Outcome }
import ./credit_table { CreditTable }
import ./gaps { Gap }
import ./measured
import ./period { Period }
import ./quantities { Number, PerQuantity, RequiredCredit }
import ./series { Status }
import ./shortfalls { Shortfall }
import ./shutdowns
import ./time_set { TimeSet }
import ./worst { Worst }

part proofs/day

pub data Day {
  date: time.Date,
  period: Period,
  worst: Worst?,             // none if the plant was off all day
  basins: List<BasinState>,  // as they were at the worst moment, if there was one
  gaps: List<BasinGaps>,
  off: TimeSet,
  verdict: Verdict?,  // none if no credit is required
  shortfalls: List<Shortfall>,
}

pub type Verdict = met | short | off

pub data BasinGaps { name: Text, gaps: List<Gap> }

pub data BasinState {
  name: Text,
  statuses: PerQuantity<Status<Number>>,  // rounded, and from the sensors in use
  uses_backup: Bool,                      // whether the residual is the backup's
  contact_minutes: Number?,
  outcome: Outcome,
}

pub fn rate(
  date: time.Date,
  period: Period,
  basins: [Basin],
  credits: CreditTable,
  listed: TimeSet,
  requirement: RequiredCredit?,
) -> Day {
  claim result.date == date and result.period == period
  claim every moment: Moment {
    result.off.has(moment) == (period.has(moment) and shutdowns.is_off(basins, listed, moment))
  }

  // The credit is that of the worst moment that wasn't off, and each basin is shown as it was then.
  claim match result.worst {
    some(lowest) => lowest.is_of(basins, credits, period, result.off)
      and result.basins.size == basins.size
      and every at, basin in basins { result.basins[at].shows(basin, credits, lowest.at) }
    none => result.basins.is_empty() and every moment: Moment {
      if period.has(moment) { result.off.has(moment) }
    }
  }

  // The basins' credits that are shown add up to the day's.
  claim if result.worst is some(lowest) {
    result.basins.sum(basin => basin.outcome.credit().units) == lowest.credit.units
  }

  // Each basin has its gaps from the whole day.
  claim result.gaps.size == basins.size
  claim every at, basin in basins {
    result.gaps[at].name == basin.name
      and gaps.are_exact(result.gaps[at].gaps, basin, credits, period, result.off)
  }

  // With a requirement, the day has a verdict, and all its short time is listed.
  claim match requirement {
    some(required) => result.verdict is some(verdict)
      and verdict.is_of(basins, credits, period, result.off, required)
      and shortfalls.are_exact(result.shortfalls, basins, credits, period, result.off, required)
    none => result.verdict is none and result.shortfalls.is_empty()
  }

  off = shutdowns.off_time(basins, listed, period)
  lowest = worst.worst_moment(basins, credits, period, off)
  verdict = requirement.map(required => judge(lowest, required))
  Day {
    date,
    period,
    worst: lowest,
    basins: if lowest is some(found) { states_at(basins, credits, found.at) } else { [] },
    gaps: basins.map(basin => BasinGaps {
      name: basin.name,
      gaps: gaps.find(basin, credits, period, off),
    }),
    off,
    verdict,
    shortfalls: if verdict is some(:short) and requirement is some(required) {
      shortfalls.find(basins, credits, period, off, required)
    } else {
      []
    },
  }
}

fn judge(lowest: Worst?, required: RequiredCredit) -> Verdict {
  found = lowest else return :off
  if found.credit < required { :short } else { :met }
}

fn states_at(basins: [Basin], credits: CreditTable, now: Moment) -> List<BasinState> {
  basins.map(basin => BasinState {
    name: basin.name,
    statuses: basin.all_rounded_in_use(now),
    uses_backup: basin.uses_backup(now),
    contact_minutes: basin.contact_minutes(now),
    outcome: basin.outcome(credits, now),
  })
}

// The rest of this file defines the terms that the claims use. It repeats some of the working code
// on purpose, so that a slip in one doesn't change the other.

// Whether a basin's part of the report has its own readings and rating at `moment`.
spec fn BasinState.shows(self, basin: Basin, credits: CreditTable, moment: Moment) -> Bool {
  @name == basin.name
    and @statuses == basin.all_rounded_in_use(moment)
    and @uses_backup == basin.uses_backup(moment)
    and @outcome == basin.outcome(credits, moment)
    and basin.is_shown_time(@contact_minutes, moment)
}

// A day is short if any moment is, off if it's wholly off, and otherwise met.
spec fn Verdict.is_of(
  self,
  basins: [Basin],
  credits: CreditTable,
  period: Period,
  off: TimeSet,
  required: RequiredCredit,
) -> Bool {
  (self is :short) == (any moment: Moment {
    period.has(moment) and shortfalls.is_short(basins, credits, off, required, moment)
  })
    and (self is :off) == every moment: Moment {
      if period.has(moment) { off.has(moment) }
    }
}
