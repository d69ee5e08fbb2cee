// Finds when the plant was off. The operator's list isn't enough: the flow meters have to agree.
import ./basin { Basin }
import ./period { Period }
import ./time_set { TimeSet }

pub spec fn is_off(basins: [Basin], listed: TimeSet, moment: Moment) -> Bool {
  listed.has(moment) and every basin in basins { basin.is_idle(moment) }
}

pub fn off_time(basins: [Basin], listed: TimeSet, period: Period) -> TimeSet {
  claim every moment: Moment {
    result.has(moment) == (period.has(moment) and is_off(basins, listed, moment))
  }

  var pieces = List<Period>(), now = period.from
  while now < period.until {
    invariant every moment: Moment {
      time_set.cover(pieces, moment)
        == (period.from <= moment < now and is_off(basins, listed, moment))
    }

    var next = listed.next_change(now, period.until)
    if listed.has(now) {
      next = next_flow_change(basins, now, next)
      if basins.all(basin => basin.is_idle(now)) { pieces.push(Period { from: now, until: next }) }
    }

    now = next
  }

  TimeSet(pieces)
}

fn next_flow_change(basins: [Basin], now: Moment, limit: Moment) -> Moment {
  proved require now < limit
  claim now < result <= limit
  claim every basin in basins {
    every later: Moment {
      if now <= later < result { basin.is_idle(later) == basin.is_idle(now) }
    }
  }

  var change = limit
  for basin in basins { change = basin.sensors.flow.next_change(now, change) }
  change
}
