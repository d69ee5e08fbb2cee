// One sensor's readings over time. This is how logs with different timestamps are lined up: a
// reading holds from its own time until the sensor's next one, or until it goes stale. Nothing is
// interpolated, and no reading counts before it was taken.
import ./measured { Measured }

pub type Fault =
  | missing      // nothing has been logged yet, or a blank was
  | stale        // the latest reading is too old
  | invalid      // it isn't a number, or is an impossible one
  | conflicting  // different values were logged for the same instant
  | ambiguous    // the log's local time came twice, so the reading may belong to the other

pub type Status<T> = good(T) | bad(Fault)

pub fn Status.fault(self) -> Fault? {
  if self is :bad(fault) { fault } else { none }
}

pub data Reading { at: Moment, status: Status<Measured> }

pub type Series { pub readonly readings: List<Reading>, pub readonly stale_after: Duration }
  claim is_rising(@readings)

spec fn is_rising(readings: [Reading]) -> Bool {
  every j in 0..readings.size {
    every i in 0..j { readings[i].at < readings[j].at }
  }
}

// Whether a logged reading is there, either as it was or marked as a conflict.
spec fn keeps(readings: [Reading], logged: Reading) -> Bool {
  any kept in readings {
    kept.at == logged.at and (kept.status == logged.status or kept.status == :bad(:conflicting))
  }
}

spec fn is_conflict(logged: [Reading], kept: Reading) -> Bool {
  kept.status == :bad(:conflicting) and any a in logged {
    any b in logged { a.at == kept.at and b.at == kept.at and a.status != b.status }
  }
}

// Takes the readings in any order. One that's repeated, as where two exports overlap, counts once.
pub fn Series.new(logged: [Reading], stale_after: Duration) -> Series {
  claim result.stale_after == stale_after

  // No reading is lost or made up.
  claim every reading in logged { keeps(result.readings, reading) }
  claim every kept in result.readings { logged.has(kept) or is_conflict(logged, kept) }

  sorted = logged.sorted_by(reading => reading.at)
  var readings = List<Reading>()
  for done, reading in sorted {
    invariant every kept in readings {
      every later in sorted[done..] { kept.at <= later.at }
    }

    if readings.last() is some(last) and last.at == reading.at {
      if last.status != reading.status { readings[readings.size - 1].status = :bad(:conflicting) }
    } else {
      readings.push(reading)
    }
  }

  Series { readings, stale_after }
}

pub spec fn Series.is_latest(self, reading: Reading, now: Moment) -> Bool {
  reading.at <= now and every other in @readings { not (reading.at < other.at <= now) }
}

// Whether the latest reading is a number that hasn't gone stale.
pub spec fn Series.is_fresh(self, now: Moment) -> Bool {
  any reading in @readings {
    @is_latest(reading, now) and reading.status is :good(_) and now - reading.at < @stale_after
  }
}

fn Series.count_until(self, now: Moment) -> Int {
  claim 0 <= result <= @readings.size
  claim every at, reading in @readings { (at < result) == (reading.at <= now) }

  @readings.partition_point(reading => reading.at <= now)
}

pub fn Series.status(self, now: Moment) -> Status<Measured> {
  claim (result is :good(_)) == @is_fresh(now)

  // It's what the latest reading said, unless that was a number that has gone stale.
  claim every reading in @readings {
    if @is_latest(reading, now) {
      if reading.status is :good(_) and now - reading.at >= @stale_after {
        result == :bad(:stale)
      } else {
        result == reading.status
      }
    }
  }

  claim if @readings.all(reading => reading.at > now) { result == :bad(:missing) }

  latest = @readings.get(@count_until(now) - 1) else return :bad(:missing)
  if latest.status is :good(_) and now - latest.at >= @stale_after { return :bad(:stale) }
  latest.status
}

// Returns the next moment at which the status may change, or `limit` if that comes first.
pub fn Series.next_change(self, now: Moment, limit: Moment) -> Moment {
  proved require now < limit
  claim now < result <= limit
  claim every later: Moment {
    if now <= later < result { @status(later) == @status(now) }
  }

  count = @count_until(now)
  var change = limit
  if @readings.get(count) is some(next) { change = min(change, next.at) }
  if @readings.get(count - 1) is some(latest) and now - latest.at < @stale_after {
    change = min(change, latest.at + @stale_after)
  }

  change
}
