# Reviews

## 2027-01-06, at eaae7e3
One bug, which needs an unusual table. None was found in `backup_residual`.

### Bug: a table that's cut short turns short days into met ones, with no warning
A table's columns are accepted in any order. Here `ct` is last, and cut.csv has lost its last two
bytes, so a CT of 65 reads as 6. In a copy of example/:

    printf 'temperature_c,ph,credit,ct\n15,7,3,30\n15,8,3,45\n10,7,3,45\n10,8,3,65\n' > whole.csv
    head -c -2 whole.csv > cut.csv
    sed 's/^{/{"required_credit":3,/' plant.json > permit.json
    ../tmp/main --plant permit.json --table cut.csv --summary hydraulics.csv analyzers.csv

- **The right answer** is a warning or a refusal. With whole.csv, both days get credit 0 and are
  short, and the exit code is 1. A log or a list of shutdowns that's cut in this way gets a warning
  that its last line has no line break, because a cut number can earn too much.
- **The program** gave credits of 6 and 3, `required 3: 2 met, 0 short, 0 off` and exit code 0, with
  nothing on standard error.

A table with its columns in README.md's order was cut at every byte, and never earned more.

### For the owner to decide
Each of these follows the rules as written, but could hurt. Each was seen on a basin whose residual
of 2 earns credit 2.
1. **A backup can hide a real loss of residual.** With 2 required, the backup logs 2 at 00:00. The
   usual analyzer logs `<0.05` at 08:00, and 2 again at 12:00. That counts as a fault, so the older
   reading is used for as long as it's fresh, and the day is `credit 2, … no gaps, met`. The same
   happens for `-0.01`, for 0.1 and 0.2 at one instant, and for 0.1 in the hour that comes twice. A
   logged `0` is short for 4:00:00. Should a backup cover these faults?
2. **A backup's use can leave no trace.** It's only marked at the worst moment, so the full report of
   that day mentions neither the backup nor the four-hour fault. With `--summary`, an analyzer that
   never logs at all goes unnoticed. Should the time on a backup be shown?
3. **An analyzer that's pulled without logging a blank outranks its spare.** Its last reading was 2,
   and the spare logged 0.1 during the half hour. The day was met, since that 2 was still fresh. With
   a blank, it was short for 0:30:00. Does your logger write one?
4. **A spare that moves can still earn for two basins.** Naming it in both is refused, which is the
   open question in NOTES.md. Under two names, as README.md advises, its last reading at the first
   basin goes on counting until it's stale. Forgetting the blank gave credit 4 and no gaps, in place
   of 2 and a gap.
5. **A meter that idles just below 0 is never off.** In a listed shutdown, a flow of -0.01 is
   invalid, even with a least flow of 20, so the day is short.

These were settled before, and still behave as README.md warns: `08:00-09:00` counts from 11:00 in
Chicago, a trickle earns the top credit if there's no least flow, a frozen sensor goes on earning,
and a log's flow that's cut from 2400 to 24 is used, with a warning.

### What was tried
- **Backups:** each kind of fault in the usual analyzer, both at fault, a backup during a shutdown,
  one that adds a day, shared ones, and a dozen odd values of the field.
- **Text:** about 60 spellings of a time and 35 of a value, byte-order marks, line endings, other
  encodings, joined exports, wrong numbers of cells, repeated JSON names and odd basin names.
- **Files:** empty, cut short, given twice, linked and piped, and a closed or full output.
- **Time:** the years 1 and 9998, huge age limits, and each day's length in 2026 and 2027 in every
  zone, against Python's. Those differ only in parts of Canada, Cuba and Morocco from late 2026, and
  the built-in rules (2026f) are newer than Python's were (2025b).
- **The model:** test/model.py agreed on 600 new seeds, and test/year.py passed.
- **Size:** 300,000 gaps, 200,000 shutdowns, a million repeats, 500,000 ignored names, a 30 MB number
  and a year mistyped as 9027 each took under 7 seconds. With no shared timestamps, time grows with
  about the square of the basins: three short days took 3 seconds for 10 basins, and 61 for 40.
