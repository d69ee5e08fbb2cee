#!/bin/sh
# Runs the built program, $PROGRAM, on the example, a missing file, a full disk and a named pipe.
set -eu

cp "$(dirname "$0")"/../example/*.* .

"$PROGRAM" --plant plant.json --table table.csv hydraulics.csv analyzers.csv > out
diff report.txt out

code=0
"$PROGRAM" --plant plant.json --table table.csv absent.csv > out 2> err || code=$?
[ "$code" = 2 ]
[ ! -s out ]
grep -qF 'absent.csv: no such file or folder' err

# A report that couldn't be written mustn't look like a success.
if [ -e /dev/full ]; then
  code=0
  "$PROGRAM" --plant plant.json --table table.csv hydraulics.csv analyzers.csv > /dev/full 2> err || code=$?
  [ "$code" = 3 ]
  grep -qF 'the report is incomplete' err
fi

# A named pipe's modification time changes while it's read, which is no reason for a warning.
mkfifo pipe
timeout 60 sh -c '{ head -n 5 analyzers.csv; sleep 1; tail -n +6 analyzers.csv; } > pipe' &
"$PROGRAM" --plant plant.json --table table.csv hydraulics.csv pipe > out 2> err
wait
diff report.txt out
[ ! -s err ]
