// Divides time into the plant's calendar days.
import time
import zone
import ./period { Period }

pub data CalendarDay { date: time.Date, period: Period }

// Every day in these years has a start and an end in every time zone.
pub fn is_supported_year(year: Int) -> Bool { 1 <= year <= 9998 }

fn next_date(date: time.Date) -> time.Date {
  claim result.day_number() == date.day_number() + 1

  date.plus_days(1) else panic("dates after 9998 are refused")
}

spec fn date_at(moment: Moment, time_zone: zone.Zone) -> time.Date {
  time_zone.to_local(moment).date
}

// Whether the period starts when the clocks first show `date`, and ends when they first show a
// later one.
spec fn is_day(period: Period, date: time.Date, time_zone: zone.Zone) -> Bool {
  date_at(period.from, time_zone).day_number() == date.day_number()
    and date_at(period.until, time_zone).is_after(date)
    and (every moment: Moment {
      if moment < period.from { date_at(moment, time_zone).is_before(date) }
    })
    and every moment: Moment {
      if period.has(moment) { not date_at(moment, time_zone).is_after(date) }
    }
}

// A day runs from one local midnight to the next, which isn't always 24 hours. Returns none for a
// date that the zone skipped, as Samoa did in 2011.
fn period_of(date: time.Date, time_zone: zone.Zone) -> Period? {
  // The library doesn't say where the first day of 9999 starts.
  claim if result is some(period) and 0 < date.year < 9998 { is_day(period, date, time_zone) }

  from = time_zone.start_of_day(date)
  until = time_zone.start_of_day(next_date(date))
  if from < until { Period { from, until } } else { none }
}

// Returns the date of the day that a moment belongs to.
pub fn date_of(moment: Moment, time_zone: zone.Zone) -> time.Date {
  claim if 0 < date_at(moment, time_zone).year < 9999 {
    period_of(result, time_zone) is some(period) and period.has(moment)
  }

  // Clocks that go back across midnight show a date again after its day has ended.
  var date = time_zone.to_local(moment).date
  while time_zone.start_of_day(next_date(date)) <= moment {
    invariant if 0 < date_at(moment, time_zone).year < 9999 {
      time_zone.start_of_day(date) <= moment
    }

    date = next_date(date)
  }

  date
}

// Lists the days from `first` to `last`, including both.
pub fn days(first: time.Date, last: time.Date, time_zone: zone.Zone) -> List<CalendarDay> {
  claim every day in result {
    not day.date.is_before(first)
      and not day.date.is_after(last)
      and period_of(day.date, time_zone) == day.period
  }

  // Each moment belongs to a day, and to just one.
  claim every moment: Moment {
    if time_zone.start_of_day(first) <= moment < time_zone.start_of_day(next_date(last))
        and not last.is_before(first) {
      any day in result { day.period.has(moment) }
    }
  }

  claim if 0 < first.year and last.year < 9999 {
    every j in 0..result.size {
      every i in 0..j { result[i].period.until <= result[j].period.from }
    }
  }

  var listed = List<CalendarDay>()
  dates = first.through(last)
  for done, date in dates {
    invariant every day in listed {
      first.day_number() <= day.date.day_number() < first.day_number() + done
        and period_of(day.date, time_zone) == day.period
    }

    invariant every j in 0..listed.size {
      every i in 0..j { listed[i].date.is_before(listed[j].date) }
    }

    invariant every moment: Moment {
      if done > 0
          and time_zone.start_of_day(first)
            <= moment
            < time_zone.start_of_day(next_date(dates[done - 1])) {
        any day in listed { day.period.has(moment) }
      }
    }

    proof same_day_number(date, first)

    if period_of(date, time_zone) is some(period) { listed.push(CalendarDay { date, period }) }
  }

  // No two days overlap, since each ends where the next date starts.
  prove every j in 0..listed.size {
    every i in 0..j {
      if 0 < first.year and last.year < 9999 { listed[i].period.until <= listed[j].period.from }
    }
  } by {
    ends_before(first, listed[i].date, listed[j].date, last, time_zone)
  }

  listed
}

proof fn same_day_number(a: time.Date, b: time.Date) {
  claim if a.day_number() == b.day_number() { a == b }
}

// A later date never starts sooner, even where the clocks go back across midnight.
proof fn ends_before(
  first: time.Date,
  earlier: time.Date,
  later: time.Date,
  last: time.Date,
  time_zone: zone.Zone,
) {
  require first.day_number() <= earlier.day_number() < later.day_number() <= last.day_number()

  claim if 0 < first.year and last.year < 9999 {
    time_zone.start_of_day(next_date(earlier)) <= time_zone.start_of_day(later)
  }
}
