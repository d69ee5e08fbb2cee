# Notes

## Open questions for the owner
None.

## Rules that must always hold
1. A reading between table entries gets the least favorable neighboring value, and nothing is
   extrapolated, so no basin gets a credit that the table doesn't give.
2. Contact time is volume over flow, times the baffling factor, and rounding never adds to it.
3. A basin earns nothing while any of its sensors is missing, stale, invalid, conflicting or
   ambiguous. The one exception is that a backup's fresh, valid reading stands in while the usual
   analyzer is missing or stale. At any other moment, a backup changes nothing.
4. The report shows every gap, except for no flow while the plant is off. A flow below a basin's least
   flow is no flow, and earns nothing. Time that a backup covers isn't a residual gap.
5. A day is reported at its worst moment, however brief. No moment is left out unless the plant was
   off, which means that the operator listed it and every basin's meter showed no flow.
6. Credits are only added across basins at one and the same moment.
7. Each moment belongs to just one day.
8. Setting or raising a least flow never raises a day's credit, except by turning listed time off.
9. No reading counts from a time of day that the log didn't give.
10. No analyzer earns credit for two basins, whether as the usual one or as a backup.
11. A day is met only if it reached the required credit at every moment when the plant wasn't off.
    Every short moment is shown and counted once, and no other is.
12. No table, log or list of shutdowns whose last line has no line break is used without a warning.
13. Spaces around a sensor's name never cause a reading to be ignored.

## Other rules
### The plant and the table
- A basin's dimensions are above 0 and at most 1000 m. The plant's numbers have at most six decimal
  places, and the table's five. A table's credits are 0 to 1000.
- A dimension, a baffling factor, a least flow or a required credit may be written in quotes, as in
  `"50"`. A least flow or a required credit of `null` is refused, but a dimension that the basin
  doesn't use may be `null`.
- A plant is refused if it has an unknown field, two basins of one name or a sensor that measures two
  things.
- A basin may name its usual analyzer as its backup.
- A table is refused if, for one temperature and pH, a CT is listed twice or more CT earns less.

### Lines of CSV
- A CSV file with an extra column is refused, since that column could be a reason to give less credit.
- A row is one line, so a quote that isn't closed on its own line is refused.
- A bad line in a log or the shutdowns stops the run before anything is reported, even if it's outside
  the reported days. A line is bad if it's malformed, or if its time can't be read, was skipped by a
  clock change, is outside the years 1 to 9998 or has an offset outside -12:00 to +14:00, as the span
  `20:00-21:00` does.
- A file that's refused still gets its warning if it changed while it was read, or if it's a table
  whose last line has no line break, since that may be why. A log or list of shutdowns whose cut last
  line is refused gets just the refusal.

### Readings
- A time is cut down to a whole microsecond, in a log and in the shutdowns.
- An hour with no minutes, as in `2027-01-04 15`, is a time of day, and means 15:00.
- A reading is invalid outside these ranges: flow 0 to 1,000,000,000 m³/h, level 0 to 1000 m,
  temperature -100 to 100 °C, pH 0 to 14 and residual 0 to 100 mg/L.
- A reading that's repeated exactly counts once. So do two long ones for the same instant that only
  differ after the sixth decimal place, or two beyond 10¹¹ on the same side of 0, since either would
  earn the same.
- Readings of sensors that no basin names are ignored, whatever their times, and those names are
  listed on standard error.
- Only a number goes stale. Any other fault lasts until the next reading.

### Rounding
- A reading with over six decimal places is rounded to six so that it can't earn more: a flow up, a
  level or residual down, and a temperature or pH to an odd last digit. But a flow that would reach
  the least flow, or a level that's above the depth, is rounded the other way. So with a least flow of
  50, 49.9999999 is shown as 49.999999.
- Floor area is rounded down to six places, and the contact time and CT that are shown to two. Both
  stop at 10¹².

### The report
- A day that's chosen with `--from` or `--to` is reported even if it has no readings. With neither,
  logs with no readings are an error.
- A date that the clocks skip isn't reported.
- A gap is cut at midnight and whenever its cause changes, and a "no flow" gap is cut by off time too.
  Each part counts as one gap, for each basin that it affects.
- If a gap has several causes, it gets the first of these: every sensor that's at fault, no flow, a
  level above the depth, and a temperature or pH outside the table.
