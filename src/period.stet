// A stretch of time, such as a day or a gap.

// It includes `from`, and ends just before `until`.
pub data Period { from: Moment, until: Moment } where from < until

pub spec fn Period.has(self, moment: Moment) -> Bool { @from <= moment < @until }

pub fn Period.length(self) -> Duration { @until - @from }
