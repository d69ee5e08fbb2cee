// Reads a time from a cell of a log or of the list of shutdowns.
import zone
import ./calendar

pub table TimeProblem | message: Str {
  malformed           | "must be a time such as 2027-01-05 14:30:00, with or without an offset, and the time of day is needed"
  date_alone          | "is a date alone, and the time of day is needed"
  skipped             | "was skipped when the clocks went forward"
  out_of_range        | "must be in the years 1 to 9998"
  unreal_offset       | "must have an offset from -12:00 to +14:00, or none"
}

// A local time comes twice when the clocks go back.
pub type WrittenTime = exact(Moment) | either(Moment, Moment)

// In every ISO 8601 form, one of these comes before the time of day, and no date has any of them.
const time_separators = ascii_set("Tt ")

// A time with no offset is the plant's local time.
pub fn read_time(text: Str, time_zone: zone.Zone) -> WrittenTime {
  parsed = zone.parse_iso8601(text) else fail TimeProblem.malformed

  // The library takes a date alone for midnight, which may be before the reading was taken.
  if text.find_in(time_separators) is none { fail TimeProblem.date_alone }
  if not calendar.is_supported_year(parsed.local_time().date.year) { fail TimeProblem.out_of_range }

  // No clock has another offset, but a span of hours such as 20:00-21:00 looks like one.
  if parsed.offset is some(seconds) and not (-12h <= 1s * seconds <= 14h) {
    fail TimeProblem.unreal_offset
  }

  match parsed.moment_in(time_zone) {
    :unique(moment) => :exact(moment)
    :ambiguous(first, second) => :either(first, second)
    :skipped(_, _) => fail TimeProblem.skipped
  }
}
