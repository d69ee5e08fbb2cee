// What follows from the claims in ../day.stet, about off time and least flows.
part of day

// What must never happen, whatever the rules for off time and verdicts say: that water went out
// with too little credit, and the day doesn't own up to it.
pub proof fn a_moment_counts_unless_listed_and_every_meter_showed_no_flow(
  date: time.Date,
  period: Period,
  basins: [Basin],
  credits: CreditTable,
  listed: TimeSet,
  requirement: RequiredCredit?,
  moment: Moment,
) {
  require period.has(moment)
  require not listed.has(moment) or any basin in basins { may_have_flowed(basin, moment) }

  claim rate(date, period, basins, credits, listed, requirement).worst is some(lowest)
    and lowest.credit.units <= worst.earned(basins, credits, moment)
  claim if requirement is some(required)
      and worst.earned(basins, credits, moment) < required.units {
    rate(date, period, basins, credits, listed, requirement).verdict is some(:short)
      and shortfalls.shows(
        rate(date, period, basins, credits, listed, requirement).shortfalls,
        moment,
      )
  }
}

spec fn may_have_flowed(basin: Basin, moment: Moment) -> Bool {
  match basin.sensors.flow.status(moment) {
    :good(flow) => flow < 0 or (flow > 0 and measured.excess(flow, basin.tank.least_flow) >= 0)
    :bad(_) => true
  }
}

// A basin with no least flow has one of 0, so this covers setting one too.
pub proof fn raising_a_least_flow_only_helps_by_turning_listed_time_off(
  date: time.Date,
  period: Period,
  basins: [Basin],
  raised: [Basin],
  credits: CreditTable,
  listed: TimeSet,
  requirement: RequiredCredit?,
) {
  require raised.size == basins.size
  require every at, basin in basins { basin.is_raised_to(raised[at]) }

  // The day is no better, unless its old worst moment was listed and is now off.
  claim if rate(date, period, basins, credits, listed, requirement).worst is some(before) {
    (listed.has(before.at) and shutdowns.is_off(raised, listed, before.at))
      or (rate(date, period, raised, credits, listed, requirement).worst is some(after)
        and after.credit <= before.credit)
  }

  // A day that was wholly off stays so.
  claim if rate(date, period, basins, credits, listed, requirement).worst is none {
    rate(date, period, raised, credits, listed, requirement).worst is none
  }

  if rate(date, period, basins, credits, listed, requirement).worst is some(before) {
    // The day's old worst moment is no better now.
    moment = before.at
    prove every at in 0..basins.size {
      raised[at].outcome(credits, moment).credit() <= basins[at].outcome(credits, moment).credit()
    } by {
      basin.raised_earns_no_more(basins[at], raised[at], credits, moment)
    }

    prove worst.earned(raised, credits, moment) <= worst.earned(basins, credits, moment)
  }
}
