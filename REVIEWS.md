# Reviews

## 2027-01-06, at eaae7e3
One bug, which needs an unusual table. None was found in `backup_residual`.

### Bug: a table that's cut short turns short days into met ones, with no warning
A table's columns are accepted in any order. Here `ct` is last, and cut.csv has lost its last two
bytes, so a CT of 65 reads as 6. In a copy of example/:

    printf 'temperature_c,ph,credit,ct\n15,7,3,30\n15,8,3,45\n10,7,3,45\n10,8,3,65\n' > whole.csv
    head -c -2 whole.csv > cut.csv
    sed 's/^{/{"required_credit":3,/' plant.json > permit.json
    ../tmp/main --plant permit.json --table cut.csv --summary hydraulics.csv analyzers.csv

- **The right answer** is a warning or a refusal. With whole.csv, both days get credit 0 and are
  short, and the exit code is 1. A log or a list of shutdowns that's cut in this way gets a warning
  that its last line has no line break, because a cut number can earn too much.
- **The program** gave credits of 6 and 3, `required 3: 2 met, 0 short, 0 off` and exit code 0, with
  nothing on standard error.

A table with its columns in README.md's order was cut at every byte, and never earned more.

### For the owner to decide
Each of these follows the rules as written, but could hurt. Each was seen on a basin whose residual
of 2 earns credit 2.
1. **A backup can hide a real loss of residual.** With 2 required, the backup logs 2 at 00:00. The
   usual analyzer logs `<0.05` at 08:00, and 2 again at 12:00. That counts as a fault, so the older
   reading is used for as long as it's fresh, and the day is `credit 2, … no gaps, met`. The same
   happens for `-0.01`, for 0.1 and 0.2 at one instant, and for 0.1 in the hour that comes twice. A
   logged `0` is short for 4:00:00. Should a backup cover these faults?
2. **A backup's use can leave no trace.** It's only marked at the worst moment, so the full report of
   that day mentions neither the backup nor the four-hour fault. With `--summary`, an analyzer that
   never logs at all goes unnoticed. Should the time on a backup be shown?
3. **An analyzer that's pulled without logging a blank outranks its spare.** Its last reading was 2,
   and the spare logged 0.1 during the half hour. The day was met, since that 2 was still fresh. With
   a blank, it was short for 0:30:00. Does your logger write one?
4. **A spare that moves can still earn for two basins.** Naming it in both is refused, which is the
   open question in NOTES.md. Under two names, as README.md advises, its last reading at the first
   basin goes on counting until it's stale. Forgetting the blank gave credit 4 and no gaps, in place
   of 2 and a gap.
5. **A meter that idles just below 0 is never off.** In a listed shutdown, a flow of -0.01 is
   invalid, even with a least flow of 20, so the day is short.

These were settled before, and still behave as README.md warns: `08:00-09:00` counts from 11:00 in
Chicago, a trickle earns the top credit if there's no least flow, a frozen sensor goes on earning,
and a log's flow that's cut from 2400 to 24 is used, with a warning.

### What was tried
- **Backups:** each kind of fault in the usual analyzer, both at fault, a backup during a shutdown,
  one that adds a day, shared ones, and a dozen odd values of the field.
- **Text:** about 60 spellings of a time and 35 of a value, byte-order marks, line endings, other
  encodings, joined exports, wrong numbers of cells, repeated JSON names and odd basin names.
- **Files:** empty, cut short, given twice, linked and piped, and a closed or full output.
- **Time:** the years 1 and 9998, huge age limits, and each day's length in 2026 and 2027 in every
  zone, against Python's. Those differ only in parts of Canada, Cuba and Morocco from late 2026, and
  the built-in rules (2026f) are newer than Python's were (2025b).
- **The model:** test/model.py agreed on 600 new seeds, and test/year.py passed.
- **Size:** 300,000 gaps, 200,000 shutdowns, a million repeats, 500,000 ignored names, a 30 MB number
  and a year mistyped as 9027 each took under 7 seconds. With no shared timestamps, time grows with
  about the square of the basins: three short days took 3 seconds for 10 basins, and 61 for 40.

## 2027-01-06, second review, at 913b0be
Two small bugs: one needs unlucky timing, and the other an invisible character. None was found in how
credit is worked out. The code hasn't changed, so the bug above is still open.

### Bug: a log that's overwritten while it's read can give a met day that neither version supports
Here old.csv and new.csv have the same rows, with a residual of 0 last in one and first in the other.
In a copy of example/:

    sed 's/^{/{"required_credit":2,/' plant.json > permit.json
    low='2027-01-04 09:00,CL-1,0'
    yes '2027-01-04 00:00,CL-1,2' | head -n 3000000 > repeats
    { echo time,sensor,value; cat repeats; echo "$low"; } > old.csv
    { echo time,sensor,value; echo "$low"; cat repeats; } > new.csv
    cp old.csv live.csv
    (sleep 0.2; dd if=new.csv of=live.csv bs=1M conv=notrunc status=none) &
    ../tmp/main --plant permit.json --table table.csv --summary --to 2027-01-04 \
      hydraulics.csv analyzers.csv live.csv

- **The right answer** is that of either file, which is credit 1, short for 2:50:00 and exit code 1,
  or else a warning or a refusal. A log that's emptied while it's read is refused with `it's busy`.
- **The program** gave credit 2, `met` and exit code 0, with nothing on standard error.

An ordinary rewrite, which empties the file first, was refused in three tries. It too went unnoticed
when the program was paused until the rewrite was done.

### Bug: a sensor's name that's blank or padded is accepted if the space is a no-break one
Such a space can come with a name that's pasted from a web page. In a copy of example/:

    sed 's/0\.5,/& "backup_residual": "\\u00a0",/' plant.json > blank.json
    ../tmp/main --plant blank.json --table table.csv --summary hydraulics.csv analyzers.csv

- **The right answer** is exit code 2, naming the field, as for `" "`. README.md says that a blank
  backup is refused, and NOTES.md that any sensor's name with spaces around it is.
- **The program** printed the report, with exit code 0 and no warning. It did the same for `"\u3000"`
  and `"CL-1B\u00a0"`.

This usually just loses credit. But with the usual analyzer named `"R\u00a0"`, its reading of 0.1 under
`R` was ignored, and the backup's 2 made a short day met. `R` was listed as ignored.

### For the owner to decide
Each of these follows the rules as written, but could hurt. All were seen with exit code 0.
1. **An analyzer's error code can earn credit.** A residual of 99.9 is in range. With it, a flow of
   20,000 m³/h was `credit 2, … no gaps, met`, where a residual of 2 earned 0. Should a basin have a
   highest believable residual?
2. **A copied basin can earn on another's water level.** With the residual sensor changed but the
   level sensor forgotten, a basin at 1 m was rated at 4 m, and the day went from 2 and short to 4 and
   met. The only sign is that its own level sensor is listed as ignored.
3. **A day can be met before it's over.** With age limits of a day and readings up to 11:00, a report
   that was run before noon called that same day met. Nothing says where the logs end.
4. **A mistyped shutdown hides a dead meter.** With `2072` for `2027` in a row's `until`, and a meter
   that logs 0, a day went from `short for 18:00:00` to `off all day`. A row can be of any length.
5. **A slip in the credit of a table's highest CT isn't caught.** With 30 for 3, a day went from 3 and
   short to 30 and met.
6. **An hourly log that writes `03-00` for 03:00 is read as UTC,** with no warning. In Chicago, that
   moved a low hour into the day before, and its own day was met. This follows the settled rule on
   offsets, but README.md only warns of spans.

### What was tried
- **Files in use:** a log that's renamed over, deleted or added to while it's read gives the answer for
  the file as it was opened. Also 14,400 logs with only 256 open files allowed, a pipe that stalls for
  70 seconds, and the report fed back as a log.
- **Interruptions:** three signals while reading and while writing, a full, closed or slow standard
  error, and a slow output that doesn't block. No unfinished report had exit code 0 or 1.
- **Damage:** 20,000 runs with random bytes changed in the plant, table, log or shutdowns. None
  panicked, printed a report with exit code 2, or passed on an escape character.
- **Numbers:** 100,000 long readings near the limits, in four spellings, were all shown as exact
  fractions say they should be rounded.
- **Times and options:** zone tags, leap seconds, 24:00 at a clock change, an analyzer and its backup
  both in the hour that comes twice, and 35 odd options and plant values.
- **Size:** a table of 1.4 million rows, with 200 days of one-minute readings, took 2 seconds.
