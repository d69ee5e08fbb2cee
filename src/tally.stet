// Adds up the reported days against the required credit.
import ./day { Day, Verdict }
import ./period { Period }
import ./time_set { TimeSet }

pub type Tally { verdicts: List<Verdict> = [], short_periods: List<Period> = [] }

pub fn Tally.new() -> Tally { Tally {} }

pub fn Tally.add(edit self, day: Day) {
  if day.verdict is some(verdict) { @verdicts.push(verdict) }
  @short_periods.append(day.shortfalls.map(shortfall => shortfall.period))
}

pub fn Tally.count(self, verdict: Verdict) -> Int { @verdicts.count(given => given == verdict) }

// Stretches that were cut at midnight are joined again.
pub fn Tally.short_time(self) -> TimeSet { TimeSet(@short_periods) }
