#!/bin/sh
# Runs the built program, $PROGRAM, on the example, on a missing file and on a full disk.
set -eu

cp "$(dirname "$0")"/../example/* .

"$PROGRAM" --plant plant.json --table table.csv hydraulics.csv analyzers.csv > out
diff report.txt out

code=0
"$PROGRAM" --plant plant.json --table table.csv absent.csv > out 2> err || code=$?
[ "$code" = 2 ]
[ ! -s out ]
grep -qF 'absent.csv: no such file or folder' err

# A report that couldn't be written mustn't look like a success.
if [ -e /dev/full ]; then
  code=0
  "$PROGRAM" --plant plant.json --table table.csv hydraulics.csv analyzers.csv > /dev/full 2> err || code=$?
  [ "$code" = 3 ]
  grep -qF 'the report is incomplete' err
fi
