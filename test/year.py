#!/usr/bin/env python3
"""Runs the built program on a year of readings: 7.9 million, from 15 sensors on three basins.

No two sensors share a timestamp. One residual dips for a single reading, and another goes silent.
The flow stops for one hour. It's run three times: plainly, with nightly shutdowns and a requirement,
and with a backup for the analyzer that goes silent.
"""
import json
import os
import re
import subprocess
from datetime import date, timedelta

VALUES = {"flow": 600, "level": 4, "temperature": 12, "ph": 7.2, "residual": 1.5}
basins = [{"name": name, "length_m": 20, "width_m": 10, "depth_m": 5, "baffling_factor": 0.5,
           "sensors": {quantity: f"{name}-{quantity}" for quantity in VALUES}} for name in "abc"]
plant = {"time_zone": "UTC", "basins": basins, "stale_after_seconds": dict.fromkeys(VALUES, 300)}
with open("plant.json", "w") as file:
    json.dump(plant, file)
with open("permit.json", "w") as file:
    json.dump({**plant, "required_credit": 6}, file)
with open("backup.json", "w") as file:
    json.dump({**plant, "basins": [*basins[:2], {**basins[2], "backup_residual": "spare"}]}, file)

# The usual CT is 60, which earns 2 in each basin.
with open("table.csv", "w") as file:
    file.write("temperature_c,ph,ct,credit\n")
    file.writelines(f"{temperature},{ph / 2},{15 * step},{step / 2}\n"
                    for temperature in range(1, 26) for ph in range(12, 19) for step in range(1, 7))

sensors = [(name, VALUES[quantity]) for basin in basins for quantity, name in basin["sensors"].items()]
one_day = "".join(f"DATE {minute // 60:02}:{minute % 60:02}:{second:02},{name},{value}\n"
                  for minute in range(1440) for second, (name, value) in enumerate(sensors))
days = [str(date(2026, 1, 1) + timedelta(days=count)) for count in range(-1, 365)]
expected = {day: "credit 6, worst at 00:00:00 UTC, no gaps" for day in days[1:]}
expected["2026-03-03"] = "credit 5, worst at 13:37:04 UTC, no gaps"
expected["2026-09-09"] = "credit 4, worst at 10:04:14 UTC, 1 gap"
expected["2026-11-11"] = "credit 0, worst at 22:00:10 UTC, 3 gaps"

with open("log.csv", "w") as file:
    file.write("time,sensor,value\n")
    for day in days:
        rows = one_day
        if day == "2026-03-03":
            rows = rows.replace("13:37:04,a-residual,1.5", "13:37:04,a-residual,1")
        if day == "2026-09-09":
            rows = "".join(row for row in rows.splitlines(keepends=True)
                           if not (row.startswith("DATE 10:") and "c-residual" in row))
        if day == "2026-11-11":
            rows = re.sub(r"(DATE 22:.*-flow),600", r"\1,0", rows)
        file.write(rows.replace("DATE", day))

# The spare reads low all year, and earns 1, which only shows while it's in use.
with open("spare.csv", "w") as file:
    file.write("time,sensor,value\n")
    file.writelines(f"{day} {minute // 60:02}:{minute % 60:02}:30,spare,1\n"
                    for day in days for minute in range(1440))
backed_up = {**expected, "2026-09-09": "credit 5, worst at 10:04:14 UTC, no gaps"}

with open("stops.csv", "w") as file:
    file.write("from,until\n")
    file.writelines(f"{day} 21:00,{next_day} 07:00\n" for day, next_day in zip(days, days[1:]))

# The three meters stop five seconds apart, and the plant is off only while all of them show no flow.
judged = {day: f"{line}, met" for day, line in expected.items()}
judged["2026-03-03"] = f"{expected['2026-03-03']}, short for 0:01:00"
judged["2026-09-09"] = f"{expected['2026-09-09']}, short for 0:56:00"
judged["2026-11-11"] = "credit 2, worst at 22:00:05 UTC, 4 gaps, off for 0:59:50, short for 0:00:20"
tally = "required 6: 362 met, 3 short, 0 off; short for 0:57:20 in all, 0:56:00 at longest"


def start(arguments):
    arguments += " --table table.csv --summary --from 2026-01-01 log.csv"
    return subprocess.Popen([os.environ["PROGRAM"], *arguments.split()], stdout=subprocess.PIPE, encoding="utf-8")


def finish(process):
    return process.communicate()[0].splitlines(), process.returncode


def lines(by_day):
    return [f"{day}  {line}" for day, line in by_day.items()]


plain, full, spare = map(finish, [start("--plant plant.json"), start("--plant permit.json --shutdowns stops.csv"),
                                  start("--plant backup.json spare.csv")])
assert plain == (lines(expected), 0), plain
assert full == (lines(judged) + [tally], 1), full
assert spare == (lines(backed_up), 0), spare
