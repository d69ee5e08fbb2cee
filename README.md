# contact-credit

Computes a water plant's daily disinfection credit from its basins' sensor logs. Each day is reported
at its worst moment, your table is read conservatively, and a basin earns nothing during a gap. It
can also leave out your shutdowns, and judge each day against the credit that your permit requires.

Build it with `stet build`, which writes tmp/main. Then:

    cd example
    ../tmp/main --plant plant.json --table table.csv hydraulics.csv analyzers.csv

```text
2027-01-04  credit 2, worst at 08:00:00 CST, no gaps

  basin         flow m³/h  level m    °C   pH  residual mg/L  contact min     CT  credit
  contact tank        900        4  11.2  7.4            1.8        26.66  48.00       1
  clearwell           900        6  11.2  7.4            1.5        37.69  56.54       1

2027-01-05  credit 1, worst at 11:50:00 CST, 1 gap

  basin         flow m³/h  level m    °C   pH  residual mg/L  contact min     CT  credit
  contact tank        800        4  12.1  7.5            1.9        30.00  57.00       1
  clearwell           800        6  12.1  7.5          stale        42.41      -       0

  gap in     from          until          length  cause
  clearwell  11:50:00 CST  15:50:00 CST  4:00:00  residual stale
```

The report covers the days from the first reading to the last, or those that `--from 2027-01-05` and
`--to 2027-01-31` choose. `--summary` prints just each day's first line. The exit code is 0 if the
report was printed, with or without gaps, or 1 if a day in it fell short of your required credit. It's
2 for a mistake in the options or a file, and 3 if the report couldn't be written, except that a
closed pipe gives 141.

## Your files
**The plant** is JSON, as in [example/plant.json](example/plant.json). It has:
- `time_zone`, such as `America/Chicago`. A day runs from midnight to midnight there.
- `stale_after_seconds`, the age at which each kind of reading stops counting.
- `required_credit`, if you want each day judged. It's above 0 and up to 1000, with at most six
  decimal places.
- `basins`, which are in series and have vertical walls. Each has a `name`, either `length_m` and
  `width_m` or `diameter_m`, a `depth_m`, a `baffling_factor` above 0 and up to 1 for the water that
  takes shortcuts, and the names of its five `sensors`. It may also have a `least_flow_m3h` and a
  `backup_residual`.

**Each basin needs its own residual sensor,** at its outlet, and a plant in which two name the same
one is refused. If you have one analyzer, list only the basin whose outlet it's at. Basins can share
the other four sensors.

**A basin may have a backup analyzer,** named beside its `baffling_factor`, as in
`"backup_residual": "CL-1B"`. Its readings follow a residual's rules for range, rounding and age, and
count in finding the first and last day.
- While the usual sensor has a fresh, valid reading, that's used, whatever the backup shows.
- While the usual one is missing or stale, the backup's fresh, valid reading is used, even if
  it was taken before the fault began. That isn't a residual gap. At a day's worst moment, the table
  of basins shows it as `1.2 (backup)`.
- While the usual one is invalid, conflicting or ambiguous, it's a gap with that cause, whatever the
  backup shows, since an odd reading such as `<0.05` may mean "low". An impossible number, such as
  `-9999`, still goes stale, and then the backup may stand in.
- While both are at fault, it's a gap with the usual sensor's cause.

**An analyzer that logs `Bad` during calibration needs a blank to hand over,** logged after the `Bad`.
One that just stops logging keeps its last reading until that goes stale, so log a blank for it to
hand over at once. A `backup_residual` is refused if it's blank, `null` or not text, or names a flow,
level, temperature or pH sensor.

**Basins can't share a backup,** or use each other's analyzers as one, since a log doesn't say which
outlet a reading came from. If you move one spare between basins, log it under a different name at
each, and log a blank when you take it away.

**Give each basin a `least_flow_m3h`,** below which its flow counts as none. A dead meter often reads
a little above 0, and without this, that trickle earns your table's top credit. Choose a flow that's
above what the meter shows when it's dead or idle, and below any that you run at. It can be 0 to
1,000,000,000, and applies to that basin alone, even if others share the meter.

**The table** is CSV with the columns `temperature_c,ph,ct,credit`. CT is in mg·min/L, and credit is
in logs. Every temperature needs at least one row with every pH, and each such pair can have its own
CTs. If your published table also varies by residual, copy the part that demands the most CT.
**The numbers in example/table.csv are made up.**

A temperature or pH outside the table earns nothing, even on the side that's usually favorable. To
cover a published "25 °C and above", add a copy of the rows for 25 °C at a higher temperature, such
as 40. For "pH 6 and below", add a copy of the rows for pH 6 at a lower pH, such as 4.

**The logs** are CSV with the columns `time,sensor,value`, in any number of files and in any order.
A time such as `2027-01-04 08:00` is local, unless it ends with `Z` or an offset such as `-06:00`.
A date alone is refused, since it doesn't say when the reading was taken, so write midnight as
`00:00`. Flow is in m³/h, level in m above the floor, temperature in °C and residual in mg/L.

**Don't log a span of hours as a time.** `2027-01-04 08:00-09:00` is read as 08:00 at the offset
-09:00, which is 11:00 in Chicago, and there's no warning. **Nor write `03-00` for 03:00,** which is
read as 03:00 UTC.

**An error code within range counts as a reading.** A residual of 99.9 earns credit like any other,
so have your logger write such a code as `Bad`.

When the clocks go back, a local time in the hour that comes twice is a gap, whatever the order of
the lines. Log with offsets, or in UTC with a `Z`, to avoid losing that day.

**The shutdowns** are optional. `--shutdowns stops.csv` takes CSV with the columns `from,until`:

```text
from,until
2027-01-04 21:30,2027-01-05 06:30
```

A row includes its `from`, but not its `until`, which has to be later. Rows may come in any order,
overlap and span days, and they don't change which days are reported. Lines and times are written as
in a log, except that a local time in the hour that comes twice is refused, so give it an offset.

**You can list generous hours.** The plant is *off* only while a row covers the moment and every
basin's flow reading is fresh, valid, and either 0 or below that basin's least flow. Every other
moment counts as usual, listed or not. So keep logging the flow while the plant is stopped: once that
reading goes stale, the plant is no longer off. **A meter that idles just below 0 is invalid,** so the
plant isn't off then either.

**Any Unicode white space counts as a space,** including a no-break one. A basin's or sensor's name
in the plant is refused if it's blank or has spaces around it. Around a cell in a CSV row, they're
dropped. Inside a name they stay, and have to match exactly.

**If the last line of a table, a log or the shutdowns has no line break,** it's used as it stands,
with a warning on standard error. Check that line: a flow of 2400 that was cut short reads as 24, or
a table's CT of 65 as 6, and earns too much. A file that lost whole lines gets no warning.

**If a log or the shutdowns file changes while it's being read,** there's a warning on standard error,
even if it only grew. The report and the exit code are for what was read, which may be partly from
each version, so run it again once the file is finished. One that ends early is refused.

That check only compares the file's size and modification time before and after it's read. So it
misses a change that keeps both, as when the time is put back or the disk's clock hasn't ticked, and
a writer that's paused halfway for the whole read. A pipe isn't checked. A file that's renamed over
or deleted is read as it was when it was opened, with no warning.

## How the credit is worked out
1. Each reading holds from its own time until that sensor's next one, or until it goes stale. So
   include the readings from just before the first day, or that day starts with a gap.
2. Contact time is floor area × level ÷ flow × baffling factor, and CT is that times the residual.
3. The basin gets the lowest credit among the table entries on either side of its temperature, pH
   and CT. A CT below the lowest entry earns 0, and one above the highest earns that entry's credit.
4. The basins' credits are added at every moment, and the day gets the lowest total from the time
   when the plant wasn't off. A day that's wholly off has no credit.

A basin earns nothing during a gap, which the report lists with one of these causes:

| Cause | Meaning |
|-|-|
| missing | The sensor has no reading yet, or its latest is blank |
| stale | Its latest reading has reached the age limit |
| invalid | Its latest isn't a number, as with `Bad`, or is impossible, as with `-9999` |
| conflicting | It has different values for the same instant |
| ambiguous | Its time has no offset, and is in the hour that comes twice when the clocks go back |
| no flow | The flow is 0, or below the basin's `least_flow_m3h`, and the plant isn't off |
| level above the basin's depth | The level is more than `depth_m` |
| temperature or pH outside the table | Nothing is extrapolated, in either direction |

A residual sensor that's missing or stale isn't a gap while its backup has a fresh, valid reading.

If the flow stops at a time that you haven't listed, that day's credit is 0. A sensor's fault is a gap
even while the plant is off. Only a reading's age makes it stale, so a frozen sensor that keeps
logging one value goes on earning.

A year of one-minute readings from 15 sensors (7.9 million lines) takes about 200 MB, and about 20
seconds if no two sensors share a timestamp. It takes up to twice as long if every day is short.

## How a day is judged
With a `required_credit`, a moment is *short* when the plant isn't off and its basins' total is below
that. Equal is enough, and during one basin's gap the others may still meet it. A day is short if any
moment is, off if it's wholly off, and otherwise met. With `--summary`, that looks like this:

```text
2027-01-04  credit 1, worst at 08:00:00 CST, no gaps, short for 5:00:00
2027-01-05  credit 1, worst at 00:00:00 CST, no gaps, off for 4:30:00, short for 3:30:00
2027-01-06  off all day, no gaps
2027-01-07  credit 2, worst at 06:00:00 CST, no gaps, off for 6:00:00, met
required 1.5: 1 met, 2 short, 1 off; short for 8:30:00 in all, 4:30:00 at longest
```

The last line counts days. Its longest stretch runs on across midnight, within the reported days,
until the plant meets the requirement or is off. All lengths are elapsed time.

**With long age limits, a day can be met before its logs end,** since the latest readings count until
they go stale. Check that your logs cover the whole day.

In the full report, a day with off or short time ends with each unbroken stretch, cut at midnight,
and each short one's lowest total:

```text
  plant  from          until          length  lowest
  short  00:00:00 CST  02:30:00 CST  2:30:00       1
  off    02:30:00 CST  03:00:00 CST  0:30:00       -
  short  03:00:00 CST  04:00:00 CST  1:00:00       1
  off    20:00:00 CST  end of day    4:00:00       -
```

## What's proved, and what's tested
Proved, for any table, basins, readings and shutdowns once they've been read from the files:
- **The table.** A credit is that of the least favorable neighboring entry, or 0 if the CT is below
  all the entries of a neighboring temperature and pH. A temperature or pH outside the table gets
  none, and less CT never earns more.
- **Contact time.** A floor area, rectangular or round, is never above the true one. Given that area
  and the rounded readings, contact time is the formula's rounded down, and a CT reaches just the
  entries that the exact formula's does. More flow, a lower level or less residual never raises it.
- **Long readings.** A basin's CT is never more than its unrounded readings give. Rounding never
  brings a reading into its range, a level down to the depth or a flow up to the least flow, and
  never moves a temperature or pH onto, off or past a table entry.
- **Sensors.** Putting a sensor's readings in order loses none and makes none up, except that those
  which disagree about one instant become a conflict. A sensor is missing before its first reading,
  stale once its latest number reaches the age limit, and otherwise has its latest reading. A fresh
  number is invalid just when it's outside its range.
- **A basin.** It earns nothing while any of its sensors is missing, stale or otherwise at fault, and
  the gap names just those sensors. With five good readings, it earns what the table gives for
  their CT, or else has a gap with the right cause: no flow, too high a level, or outside the table.
  Here a backup that's standing in counts as the residual sensor.
- **A backup.** While the usual sensor has a fresh, valid reading, a backup changes none of the
  basin's readings, CT, credit or gaps. While the usual one is missing or stale and the backup has
  such a reading, the basin is rated on that. While the usual one is invalid, conflicting or
  ambiguous, or both are at fault, the basin earns nothing, and the gap has the usual sensor's cause.
  So a backup hides nothing that the usual one last logged, except a blank, before its age limit.
  A backup never lowers a basin's credit at any moment. But its readings can add days to the report,
  and those may be short.
- **The least flow.** While a basin's logged flow is below it, by however little, that basin earns
  nothing, and has a gap unless the plant is off. A flow exactly at it counts as usual, unless it's
  0. Setting or raising a least flow never raises a day's credit, unless the day's worst moment was
  listed and is now off.
- **Off time.** A moment is off just when a row covers it and every basin's flow reading is fresh,
  valid, and either 0 or below that basin's least flow. No other moment is left out of a day.
- **A day.** Its credit is the lowest total that the basins earned at any one moment when the plant
  wasn't off, and only a wholly off day has none. Of moments that tie, the first is taken, and each
  basin's readings, contact time, CT and credit are from that moment. Every gap in the day is listed
  once, in order and with its cause, and nothing else is. No flow isn't a gap while the plant is off.
- **The requirement.** A day is short just when one of its moments is, and off just when all are off.
  So it's met only if it reached the required credit whenever the plant wasn't off. Each short
  moment is in just one of its day's stretches, and no other moment is. A stretch is never split
  within a day, and has its own lowest total.
- **The report's last line.** Each day that's counted adds one to its own verdict, and adds its short
  moments and no others. Stretches that touch at midnight are joined, and the longest is found.
- **The calendar.** In the years 1 to 9998, each moment from the first day to the last belongs to
  just one day, and the right day is found for a reading's moment. Before 9998, a day
  is also proved to run from when the clocks first show its date until they first show a later one.
  This relies on the time zone rules that are built into the program, which miss any later change
  in the law.

It's also proved that no plant is accepted in which two basins name the same residual sensor, whether
as the usual one or as a backup.

The other proofs start after the files are read, and all stop before anything is printed.
Only tested:
- reading the files, which includes placing a local time, calling it ambiguous, calling a cell blank
  or not a number, and keeping a long reading as halfway between the six-place numbers around it,
  and a huge one as out of range
- that a good file is accepted and a bad one refused, such as a log with a date alone, and the
  warning about a table, log or list of shutdowns that's cut short
- dropping the spaces around a cell, and refusing a name that's blank or has spaces around it
- the warning about a log or list of shutdowns that changes while it's read
- giving each basin its own sensors' readings and age limits, including its backup's
- finding the first and last reading, applying `--from` and `--to`, and that the command reports
  and counts each day between them, with your shutdowns and your requirement
- working out the stretches' lengths, and adding them up
- the report's text, which includes rounding to two places and `(backup)`, and the exit codes

test/model.py compares the exit code and every figure, gap and stretch that the built program prints
with an independent model's, on 750 random plants. They have round and rectangular basins, with and
without a least flow, a backup, shutdowns and a requirement, times with and without an offset, and
six kinds of clock change. test/year.py runs it on a year of readings, with and without shutdowns, a
requirement and a backup.
