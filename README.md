# contact-credit

Computes a water plant's daily disinfection credit from its basins' sensor logs. Each day is reported
at its worst moment, your table is read conservatively, and a basin earns nothing during a gap.

Build it with `stet build`, which writes tmp/main. Then:

    cd example
    ../tmp/main --plant plant.json --table table.csv hydraulics.csv analyzers.csv

```text
2027-01-04  credit 2, worst at 08:00:00 CST, no gaps

  basin         flow m³/h  level m    °C   pH  residual mg/L  contact min     CT  credit
  contact tank        900        4  11.2  7.4            1.8        26.66  48.00       1
  clearwell           900        6  11.2  7.4            1.5        37.69  56.54       1

2027-01-05  credit 1, worst at 11:50:00 CST, 1 gap

  basin         flow m³/h  level m    °C   pH  residual mg/L  contact min     CT  credit
  contact tank        800        4  12.1  7.5            1.9        30.00  57.00       1
  clearwell           800        6  12.1  7.5          stale        42.41      -       0

  gap in     from          until          length  cause
  clearwell  11:50:00 CST  15:50:00 CST  4:00:00  residual stale
```

The report covers the days from the first reading to the last, or those that `--from 2027-01-05` and
`--to 2027-01-31` choose. `--summary` prints just each day's first line. The exit code is 0 if the
report was printed, with or without gaps, 2 for a mistake in the options or a file, and 3 if the
report couldn't be written.

## Your files
**The plant** is JSON, as in [example/plant.json](example/plant.json). It has:
- `time_zone`, such as `America/Chicago`. A day runs from midnight to midnight there.
- `stale_after_seconds`, the age at which each kind of reading stops counting.
- `basins`, which are in series and have vertical walls. Each has a `name`, either `length_m` and
  `width_m` or `diameter_m`, a `depth_m`, a `baffling_factor` above 0 and up to 1 for the water that
  takes shortcuts, and the names of its five `sensors`. Basins can share a sensor.

**The table** is CSV with the columns `temperature_c,ph,ct,credit`. CT is in mg·min/L, and credit is
in logs. Every temperature needs at least one row with every pH, and each such pair can have its own
CTs. If your published table also varies by residual, copy the part that demands the most CT.
**The numbers in example/table.csv are made up.**

**The logs** are CSV with the columns `time,sensor,value`, in any number of files and in any order.
A time such as `2027-01-04 08:00` is local, unless it ends with `Z` or an offset such as `-06:00`.
Flow is in m³/h, level in m above the floor, temperature in °C and residual in mg/L.

## How the credit is worked out
1. Each reading holds from its own time until that sensor's next one, or until it goes stale. So
   include the readings from just before the first day, or that day starts with a gap.
2. Contact time is floor area × level ÷ flow × baffling factor, and CT is that times the residual.
3. The basin gets the lowest credit among the table entries on either side of its temperature, pH
   and CT. A CT below the lowest entry earns 0, and one above the highest earns that entry's credit.
4. The basins' credits are added at every moment, and the day gets the lowest total.

A basin earns nothing during a gap, which the report lists with one of these causes:

| Cause | Meaning |
|-|-|
| missing | The sensor has no reading yet, or its latest is blank |
| stale | Its latest reading has reached the age limit |
| invalid | Its latest isn't a number, as with `Bad`, or is impossible, as with `-9999` |
| conflicting | It has different values for the same instant |
| ambiguous | Its time has no offset, and is in the hour that comes twice when the clocks go back |
| no flow | The flow is 0 |
| level above the basin's depth | The level is more than `depth_m` |
| temperature or pH outside the table | Nothing is extrapolated, in either direction |

A year of one-minute readings from 15 sensors (7.9 million lines) takes about 200 MB, and about 20
seconds if no two sensors share a timestamp.

## What's proved, and what's tested
Proved, for any table, basins and readings once they've been read from the files:
- A credit is that of the least favorable neighboring entry, or 0 if the CT is below all the entries
  of a neighboring temperature and pH. A temperature or pH outside the table gets none.
- Given the floor area, a CT reaches just the entries that the exact formula's does. More flow, a
  lower level or less residual never raises it.
- Putting a sensor's readings in order loses none and makes none up, except that those which
  disagree about one instant become a conflict.
- A basin earns nothing while any of its sensors is missing or stale. With five good readings, some
  flow and a level within its depth, it earns what the table gives for the latest readings.
- A period's credit is what the basins earned together at one moment in it, and no moment was worse.
- A basin's list of gaps covers every moment at which it had one, with the cause, and no other.

Only tested: reading the files, rounding readings that have over six decimal places, a round basin's
area, the ranges of possible readings, where days begin and end, which kind of fault a sensor is
said to have, and putting the report together and printing it. The tests compare the built program's
daily credits and gaps with an independent model's on 200 random plants, and run it on a year of
readings.
