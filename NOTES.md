# Notes

## Open questions for the owner
None.

## Rules that must always hold
1. A reading between table entries gets the least favorable neighboring value.
2. Nothing is extrapolated: I never get a credit that my table doesn't give.
3. Contact time is volume over flow, times the baffling factor, and rounding never adds to it.
4. A basin earns nothing while any of its sensors is missing or stale, unless that's its usual
   residual sensor and its backup has a fresh, valid reading.
5. The report shows every gap, except for no flow while the plant is off. Time that a backup covers
   isn't a residual gap.
6. A day is reported at its worst moment while the plant wasn't off, however brief that moment was.
7. Credits are only added across basins at one and the same moment.
8. Each moment belongs to just one day.
9. A basin earns nothing while its flow is below its least flow, and the report shows that gap
   unless the plant is off.
10. Setting or raising a least flow never raises a day's credit, except by turning listed time off.
11. No reading counts from a time of day that the log didn't give. Any real offset is taken as one,
    even in `08:00-09:00`.
12. No residual sensor earns credit for two basins, whether as the usual one or as a backup.
13. No moment is left out of a day unless I listed it and every basin's meter showed no flow.
14. A day is met only if it reached the required credit at every moment when the plant wasn't off.
15. Every short moment is shown and counted once, and no other is.
16. A backup changes nothing while the usual residual sensor has a fresh, valid reading.
17. A basin earns nothing while its usual analyzer is invalid, conflicting or ambiguous.
18. No table, log or list of shutdowns whose last line has no line break is used without a warning.
19. Spaces around a sensor's name never cause a reading to be ignored.

## Other rules
- If the clocks show midnight twice, the day starts at the first. A date that they skip isn't
  reported.
- Of the moments that tie for worst, the first is reported.
- A gap is cut at midnight and whenever its cause changes. It's counted once for each basin that it
  affects.
- Off time cuts a "no flow" gap, so the parts before and after it count as two.
- If a gap has several causes, it gets the first of these: every sensor that's at fault, no flow, a
  level above the depth, and a temperature or pH outside the table.
- While a residual sensor and its backup are both at fault, the gap has the usual one's cause, so a
  change in the backup's fault doesn't cut it.
- A basin may name its own residual sensor as its backup, which changes nothing.
- A zero-width character, such as U+200B, isn't white space in Unicode, so it's part of a name.
- Spaces aren't dropped from a CSV file's header, or from outside a cell's quotes, and only an
  ordinary one can come between a date and its time. Such a file is refused.
- Only a number goes stale, even an impossible one such as -9999. Any other fault lasts until the
  next reading.
- A reading is invalid outside these ranges: flow 0 to 1,000,000,000 m³/h, level 0 to 1000 m,
  temperature -100 to 100 °C, pH 0 to 14 and residual 0 to 100 mg/L.
- A reading with over six decimal places is rounded so that it can't earn more. It's never rounded
  into its range, down to the basin's depth or up to its least flow. So with a least flow of 50,
  49.9999999 is shown as 49.999999.
- Floor area is rounded down to six places, and the contact time and CT that are shown to two. Both
  stop at 10¹².
- A basin's dimensions are above 0 and at most 1000 m. The plant's numbers have at most six decimal
  places, and the table's five. A table's credits are 0 to 1000.
- A dimension, a baffling factor, a least flow or a required credit may be written in quotes, as in
  `"50"`. A least flow or a required credit of `null` is refused.
- A table is refused if, for one temperature and pH, a CT is listed twice or more CT earns less.
- A table or a log with any other column is refused, since that column could be a reason to give less
  credit. So is a plant with an unknown field, two basins of one name or a sensor that measures two
  things.
- A row of a table or a log is one line, so a quote that isn't closed on its own line is refused.
- A line of a log that's malformed, or whose time can't be read, was skipped by a clock change or is
  outside the years 1 to 9998, stops the run before anything is reported.
- So does an offset outside -12:00 to +14:00, as in the span `20:00-21:00`.
- A file that's refused still gets its warning if it changed while it was read, or if it's a table
  whose last line has no line break, since that may be why.
- A bad row of shutdowns stops the run too, even if it's outside the reported days. A file with just
  its header lists no time.
- A time is cut down to a whole microsecond, in a log and in the shutdowns.
- An hour with no minutes, as in `2027-01-04 15`, is a time of day, and means 15:00.
- A report that couldn't be written gives exit code 3 or 141, even if a day was short.
- A reading that's repeated exactly counts once. So do two long ones for the same instant that only
  differ after the sixth decimal place, or two beyond 10¹¹ on the same side of 0, since either would
  earn the same.
- Readings of sensors that no basin names are ignored, whatever their times, and those names are
  listed on standard error.
- A day that's chosen with `--from` or `--to` is reported even if it has no readings. With neither,
  logs with no readings are an error.
