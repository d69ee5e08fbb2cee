// Adds up the reported days against the required credit.
import ./day { Day, Verdict }
import ./period { Period }
import ./shortfalls
import ./time_set { TimeSet }

pub type Tally { verdicts: List<Verdict> = [], short_periods: List<Period> = [] }

pub fn Tally.new() -> Tally {
  claim every verdict: Verdict { result.count(verdict) == 0 }
  claim every moment: Moment { not result.short_time().has(moment) }

  Tally {}
}

pub fn Tally.add(edit self, day: Day) {
  claim every verdict: Verdict {
    @count(verdict) == (old @count(verdict)) + if day.verdict == verdict { 1 } else { 0 }
  }

  claim every moment: Moment {
    @short_time().has(moment)
      == ((old @short_time()).has(moment) or shortfalls.shows(day.shortfalls, moment))
  }

  if day.verdict is some(verdict) { @verdicts.push(verdict) }
  @short_periods.append(day.shortfalls.map(shortfall => shortfall.period))
}

pub fn Tally.count(self, verdict: Verdict) -> Int { @verdicts.count(given => given == verdict) }

// Stretches that were cut at midnight are joined again.
pub fn Tally.short_time(self) -> TimeSet { TimeSet(@short_periods) }
