# contact-credit

A drinking water plant kills germs by holding water in basins with a disinfectant. This command reads
the basins' sensor logs, and tells the operator how much disinfection each day can be credited with.

- The **residual** is the concentration of disinfectant that's left at a basin's outlet, in mg/L. The
  sensor that measures it is called an analyzer.
- **CT** is the residual times the contact time, which is how many minutes the water spends in the
  basin.
- **Credit** measures germ kill, in powers of ten: 1 is 90%, 2 is 99% and 3 is 99.9%. You supply a
  table that gives the credit for each CT, temperature and pH.

The basins' credits are added, and each day is reported at its worst moment. Your table is read
conservatively, and a basin earns nothing during a **gap**, such as when a sensor has stopped logging.

## Running it
Build it with `stet build`, which writes tmp/main. The daily job judges each day against the credit
that your permit requires, and leaves out the time when the plant was shut down. In this example, the
plant needs a credit of 1.5. Run it from the project's top folder:

```sh
tmp/main --plant example/daily/plant.json --table example/table.csv \
  --shutdowns example/daily/stops.csv --summary example/daily/log.csv
```
```text
2027-01-04  credit 1, worst at 08:00:00 CST, no gaps, short for 5:00:00
2027-01-05  credit 1, worst at 00:00:00 CST, no gaps, off for 4:30:00, short for 3:30:00
2027-01-06  off all day, no gaps
2027-01-07  credit 2, worst at 06:00:00 CST, no gaps, off for 6:00:00, met
required 1.5: 1 met, 2 short, 1 off; short for 8:30:00 in all, 4:30:00 at longest
```

Without `--summary`, each day also shows its basins at the worst moment, its gaps, and each stretch
when it was off or short. This second plant has two basins, with no requirement or shutdowns:

```sh
tmp/main --plant example/plant.json --table example/table.csv \
  example/hydraulics.csv example/analyzers.csv
```
```text
2027-01-04  credit 2, worst at 08:00:00 CST, no gaps

  basin         flow m³/h  level m    °C   pH  residual mg/L  contact min     CT  credit
  contact tank        900        4  11.2  7.4            1.8        26.66  48.00       1
  clearwell           900        6  11.2  7.4            1.5        37.69  56.54       1

2027-01-05  credit 1, worst at 11:50:00 CST, 1 gap

  basin         flow m³/h  level m    °C   pH  residual mg/L  contact min     CT  credit
  contact tank        800        4  12.1  7.5            1.9        30.00  57.00       1
  clearwell           800        6  12.1  7.5          stale        42.41      -       0

  gap in     from          until          length  cause
  clearwell  11:50:00 CST  15:50:00 CST  4:00:00  residual stale
```

The report covers the days from the first reading to the last, or those that `--from 2027-01-05` and
`--to 2027-01-31` choose. The exit code is 0 if the report was printed, with or without gaps, or 1 if
a day in it was short, as in the first example. It's 2 for a mistake in the options or a file, and 3
if the report couldn't be written, even if a day was short. A closed pipe gives 141 instead of 3.

Read the [warnings](#warnings) before you rely on a report.

## Your files
### The plant
The plant is described in JSON, as in [example/daily/plant.json](example/daily/plant.json).
- `time_zone` is a name such as `America/Chicago`. A day runs from midnight to midnight there.
- `stale_after_seconds` gives the age limit at which each kind of reading stops counting.
- `required_credit` is optional, and has each day judged. It's above 0 and up to 1000, with at most
  six decimal places.
- `basins` lists the basins, which are in series and have vertical walls.

Each basin has a `name`, either `length_m` and `width_m` or `diameter_m`, a `depth_m`, and these fields:
- `baffling_factor` scales down the contact time for water that takes shortcuts. It's above 0 and up
  to 1.
- `sensors` names its sensors for `flow`, `level`, `temperature`, `ph` and `residual`. Basins can
  share the first four. The last is the basin's usual analyzer, and a plant in which two basins share
  one is refused.
- `least_flow_m3h` is optional, and any lower flow counts as none. It can be 0 to 1,000,000,000, and
  applies to that basin alone, even if others share the meter.
- `backup_residual` is optional, and names a backup analyzer, as in `"CL-1B"`. It's refused if it's
  `null` or not text, or names another kind of sensor or another basin's analyzer or backup.

A basin's or sensor's name is refused if it's blank or has spaces around it.

### The table
The table is CSV with the columns `temperature_c,ph,ct,credit`. CT is in mg·min/L, and credit is what
published tables call log inactivation. Every temperature needs at least one row with every pH, and
each such pair can have its own CTs.

### The logs
The logs are CSV with the columns `time,sensor,value`, in any number of files and in any order. Flow
is in m³/h, level in m above the floor, temperature in °C and residual in mg/L.

A time such as `2027-01-04 08:00` is local, unless it ends with `Z` or an offset such as `-06:00`. A
date alone is refused, since it doesn't say when the reading was taken, so write midnight as `00:00`.

In every CSV file, the spaces around a row's cells are dropped. Those inside a name stay, and have to
match exactly. Here and in the plant, any Unicode white space is a space, including a no-break one.

### The shutdowns
The optional list of shutdowns is CSV with the columns `from,until`, as in
[example/daily/stops.csv](example/daily/stops.csv). A row includes its `from`, but not its `until`,
which has to be later. A file with just its header lists no time. Rows may come in any order, overlap
and span days, and they don't change which days are reported. Lines and times are written as in a log,
except that a local time needs an offset if it comes twice when the clocks go back.

## How the credit is worked out
1. Each reading holds from its own time until that sensor's next one, or until it goes stale.
2. Contact time is floor area × level ÷ flow × baffling factor, and CT is that times the residual.
3. The basin gets the lowest credit among the table entries on either side of its temperature, pH
   and CT. A CT below the lowest entry earns 0, and one above the highest earns that entry's credit.
4. The basins' credits are added at every moment, and the day gets the lowest total from the time
   when the plant wasn't off. A day that's wholly off has no credit.

A basin earns nothing during a gap, which the report lists with one of these causes:

| Cause | Meaning |
|-|-|
| missing | The sensor has no reading yet, or its latest is blank |
| stale | Its latest reading has reached the age limit |
| invalid | Its latest isn't a number, as with `Bad`, or is impossible, as with `-9999` |
| conflicting | It has different values for the same instant |
| ambiguous | Its time has no offset, and is in the hour that comes twice when the clocks go back |
| no flow | The flow is 0, or below the basin's `least_flow_m3h`, and the plant isn't off |
| level above the basin's depth | The level is more than `depth_m` |
| temperature or pH outside the table | Nothing is extrapolated, in either direction |

A backup stands in only while the usual analyzer is missing or stale, and that time isn't a residual
gap. Its reading has to be fresh and valid, but may be from before the fault began. At a day's worst
moment, it's shown as `1.2 (backup)`. A backup's readings follow a residual's rules for range, rounding
and age, and count in finding the first and last day.

While the usual analyzer is invalid, conflicting or ambiguous, there's a gap whatever the backup shows,
since an odd reading such as `<0.05` may mean "low". An impossible number, such as `-9999`, still goes
stale, and then the backup may stand in. While both are at fault, the gap has the usual one's cause.

## How a day is judged
The plant is *off* only while a row of the shutdowns covers the moment and every basin's flow reading
is fresh, valid, and either 0 or below that basin's least flow. Every other moment counts as usual, so
you can list generous hours. A sensor's fault is a gap even while the plant is off.

With a `required_credit`, a moment is *short* when the plant isn't off and its basins' total is below
that. Equal is enough, and during one basin's gap the others may still meet it. A day is short if any
moment is, off if it's wholly off, and otherwise *met*.

In the full report, a day ends with each unbroken stretch of off or short time, cut at midnight, and
each short one's lowest total. The report's last line counts days. Its longest stretch runs on across
midnight, within the reported days, until the plant meets the requirement or is off. All lengths are
elapsed time.

## Warnings
### When you describe the plant
- Give each basin a `least_flow_m3h`. A dead meter often reads a little above 0, and without this,
  that trickle earns your table's top credit. Choose a flow that's above what the meter shows when
  it's dead or idle, and below any that you run at.
- Each basin needs its own analyzer. If you have just one, list only the basin whose outlet it's at.
- If you copy a basin and forget to change its level sensor, that isn't caught, and it earns credit on
  the other basin's level.

### When you write the table
- **The numbers in example/table.csv are made up.**
- A mistyped top credit, such as 30 for 3 at the highest CT, isn't caught, and can make a short day met.
- If your published table also varies by residual, copy the part that demands the most CT.
- A temperature or pH outside the table earns nothing, even on the side that's usually favorable. To
  cover a published "25 °C and above", add a copy of the rows for 25 °C at a higher temperature, such
  as 40. For "pH 6 and below", add a copy of the rows for pH 6 at a lower pH, such as 4.

### When you set up the logging
- Don't log a span of hours as a time. `2027-01-04 08:00-09:00` is read as 08:00 at the offset -09:00,
  which is 11:00 in Chicago, and there's no warning. Nor should you write `03-00` for 03:00, since
  that's read as 03:00 UTC.
- When the clocks go back, a local time in the hour that comes twice is a gap, whatever the order of
  the lines. Log with offsets, or in UTC with a `Z`, to avoid losing that day.
- An error code within range counts as a reading. A residual of 99.9 earns credit like any other, so
  have your logger write such a code as `Bad`.
- Only a reading's age makes it stale, so a frozen sensor that keeps logging one value goes on earning.
- A zero-width character, such as U+200B, isn't a space, so it makes a sensor's name a different one.
- A file is refused if it has spaces in its header or outside a cell's quotes, or an unusual space
  between a date and its time.

### When you use a backup
- Time on a backup is shown only at the day's worst moment, and not at all with `--summary`. So the
  usual analyzer can be out for hours with no sign of it in the report.
- An analyzer that logs `Bad` during calibration needs a blank to hand over, logged after the `Bad`.
  One that just stops logging keeps its last reading until that goes stale, so log a blank for it to
  hand over at once.
- Basins can't share a backup, since a log doesn't say which outlet a reading came from. If you move
  one spare between basins, log it under a different name at each, and log a blank when you take it
  away.

### When the plant stops
- If the flow stops at a time that you haven't listed, that day's credit is 0.
- Keep logging the flow while the plant is stopped. Once that reading goes stale, the plant is no
  longer off. A meter that idles just below 0 is invalid, so the plant isn't off then either.
- A mistyped year in a shutdown, such as 2072 for 2027, isn't caught. For all that time, a dead meter
  that logs 0 is taken for the plant being off.

### When you run the report
- Include the readings from just before the first day, or that day starts with a gap.
- With long age limits, a day can be met before its logs end, since the latest readings count until
  they go stale. Check that your logs cover the whole day.
- If the last line of a table, a log or the shutdowns has no line break, it's used as it stands, with
  a warning on standard error. Check that line: a flow of 2400 that was cut short reads as 24, or a
  table's CT of 65 as 6, and earns too much. A file that lost whole lines gets no warning.
- If a log or the shutdowns file changes while it's being read, there's a warning on standard error,
  even if it only grew. The report and the exit code are for what was read, which may be partly from
  each version, so run it again once the file is finished. One that ends early is refused.
- That check only compares the file's size and modification time before and after it's read. So it
  misses a change that keeps both, as when the time is put back or the disk's clock hasn't ticked, and
  a writer that's paused halfway for the whole read. A pipe isn't checked. A file that's renamed over
  or deleted is read as it was when it was opened, with no warning.

## What's proved, and what's only tested
The compiler proves these rules for any table, basins, readings and shutdowns, once they've been read
from the files:
- **The table.** A credit is that of the least favorable neighboring entry, or 0 if the CT is below
  all the entries of a neighboring temperature and pH. A temperature or pH outside the table gets
  none, and less CT never earns more.
- **Contact time.** A floor area, rectangular or round, is never above the true one. Given that area
  and the rounded readings, contact time is the formula's rounded down, and a CT reaches just the
  entries that the exact formula's does. More flow, a lower level or less residual never raises it.
- **Long readings.** A basin's CT is never more than its unrounded readings give. Rounding never
  brings a reading into its range, a level down to the depth or a flow up to the least flow, and
  never moves a temperature or pH onto, off or past a table entry.
- **Sensors.** Putting a sensor's readings in order loses none and makes none up, except that those
  which disagree about one instant become a conflict. A sensor is missing before its first reading,
  stale once its latest number reaches the age limit, and otherwise has its latest reading. A fresh
  number is invalid just when it's outside its range.
- **A basin.** It earns nothing while any of its sensors is missing, stale or otherwise at fault, and
  the gap names just those sensors. With five good readings, it earns what the table gives for
  their CT, or else has a gap with the right cause: no flow, too high a level, or outside the table.
  Here a backup that's standing in counts as the basin's analyzer.
- **A backup.** While the usual analyzer has a fresh, valid reading, a backup changes none of the
  basin's readings, CT, credit or gaps. While the usual one is missing or stale and the backup has
  such a reading, the basin is rated on that. While the usual one is invalid, conflicting or
  ambiguous, or both are at fault, the basin earns nothing, and the gap has the usual analyzer's cause.
  So a backup hides nothing that the usual one last logged, except a blank, before its age limit.
  A backup never lowers a basin's credit at any moment. But its readings can add days to the report,
  and those may be short.
- **The least flow.** While a basin's logged flow is below it, by however little, that basin earns
  nothing, and has a gap unless the plant is off. A flow exactly at it counts as usual, unless it's
  0. Setting or raising a least flow never raises a day's credit, unless the day's worst moment was
  listed and is now off.
- **Off time.** A moment is off just when a row covers it and every basin's flow reading is fresh,
  valid, and either 0 or below that basin's least flow. No other moment is left out of a day.
- **A day.** Its credit is the lowest total that the basins earned at any one moment when the plant
  wasn't off, and only a wholly off day has none. Of moments that tie, the first is taken, and each
  basin's readings, contact time, CT and credit are from that moment. Every gap in the day is listed
  once, in order and with its cause, and nothing else is. No flow isn't a gap while the plant is off.
- **The requirement.** A day is short just when one of its moments is, and off just when all are off.
  So it's met only if it reached the required credit whenever the plant wasn't off. Each short
  moment is in just one of its day's stretches, and no other moment is. A stretch is never split
  within a day, and has its own lowest total.
- **The report's last line.** Each day that's counted adds one to its own verdict, and adds its short
  moments and no others. Stretches that touch at midnight are joined, and the longest is found.
- **The calendar.** In the years 1 to 9998, each moment from the first day to the last belongs to
  just one day, and the right day is found for a reading's moment. Before 9998, a day
  is also proved to run from when the clocks first show its date until they first show a later one.
  This relies on the time zone rules that are built into the program, which miss any later change
  in the law.

It's also proved that no plant is accepted in which two basins name the same analyzer, whether
as the usual one or as a backup.

The other proofs start after the files are read, and all stop before anything is printed. So these
jobs are only tested:
- The program reads the files, accepts good ones and refuses bad ones, such as a log with a date alone.
  That includes placing a local time or calling it ambiguous, calling a cell blank or not a number,
  and keeping a long reading as halfway between the six-place numbers around it, and a huge one as out
  of range.
- It drops the spaces around a cell, and refuses a name that's blank or has spaces around it.
- It warns of a CSV file that's cut short, and of a log or list of shutdowns that changes while it's
  read.
- It gives each basin its own sensors' readings and age limits, including its backup's.
- It finds the first and last reading, applies `--from` and `--to`, and reports and counts each day
  between them, with your shutdowns and your requirement.
- It works out the stretches' lengths, and adds them up.
- It writes the report's text, which includes rounding to two places and `(backup)`, and chooses the
  exit code.

test/model.py compares the exit code and every figure, gap and stretch that the built program prints
with an independent model's, on 750 random plants. They have round and rectangular basins, with and
without a least flow, a backup, shutdowns and a requirement, times with and without an offset, and
six kinds of clock change. test/year.py runs it on a year of readings, with and without shutdowns, a
requirement and a backup.

## Speed and memory
A year of one-minute readings from 15 sensors (7.9 million lines) takes about 200 MB, and about 20
seconds if no two sensors share a timestamp. It takes up to twice as long if every day is short.
