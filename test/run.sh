#!/bin/sh
# Runs the built program, $PROGRAM, on the example and on a missing file.
set -eu

cp "$(dirname "$0")"/../example/* .

"$PROGRAM" --plant plant.json --table table.csv hydraulics.csv analyzers.csv > out
diff report.txt out

code=0
"$PROGRAM" --plant plant.json --table table.csv absent.csv > out 2> err || code=$?
[ "$code" = 2 ]
[ ! -s out ]
grep -qF 'absent.csv: no such file or folder' err
