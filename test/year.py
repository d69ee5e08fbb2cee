#!/usr/bin/env python3
"""Runs the built program on a year of readings: 7.9 million, from 15 sensors on three basins.

No two sensors share a timestamp. One residual dips for a single reading, and another goes silent.
"""
import json
import os
import subprocess
from datetime import date, timedelta

VALUES = {"flow": 600, "level": 4, "temperature": 12, "ph": 7.2, "residual": 1.5}
basins = [{"name": name, "length_m": 20, "width_m": 10, "depth_m": 5, "baffling_factor": 0.5,
           "sensors": {quantity: f"{name}-{quantity}" for quantity in VALUES}} for name in "abc"]
with open("plant.json", "w") as file:
    json.dump({"time_zone": "UTC", "basins": basins,
               "stale_after_seconds": dict.fromkeys(VALUES, 300)}, file)

# The usual CT is 60, which earns 2 in each basin.
with open("table.csv", "w") as file:
    file.write("temperature_c,ph,ct,credit\n")
    file.writelines(f"{temperature},{ph / 2},{15 * step},{step / 2}\n"
                    for temperature in range(1, 26) for ph in range(12, 19) for step in range(1, 7))

sensors = [(name, VALUES[quantity]) for basin in basins for quantity, name in basin["sensors"].items()]
one_day = "".join(f"DATE {minute // 60:02}:{minute % 60:02}:{second:02},{name},{value}\n"
                  for minute in range(1440) for second, (name, value) in enumerate(sensors))
days = [str(date(2026, 1, 1) + timedelta(days=count)) for count in range(-1, 365)]
expected = {day: "credit 6, worst at 00:00:00 UTC, no gaps" for day in days[1:]}
expected["2026-03-03"] = "credit 5, worst at 13:37:04 UTC, no gaps"
expected["2026-09-09"] = "credit 4, worst at 10:04:14 UTC, 1 gap"

with open("log.csv", "w") as file:
    file.write("time,sensor,value\n")
    for day in days:
        rows = one_day
        if day == "2026-03-03":
            rows = rows.replace("13:37:04,a-residual,1.5", "13:37:04,a-residual,1")
        if day == "2026-09-09":
            rows = "".join(row for row in rows.splitlines(keepends=True)
                           if not (row.startswith("DATE 10:") and "c-residual" in row))
        file.write(rows.replace("DATE", day))

arguments = "--plant plant.json --table table.csv --summary --from 2026-01-01 log.csv"
report = subprocess.check_output([os.environ["PROGRAM"], *arguments.split()], encoding="utf-8")
assert report.splitlines() == [f"{day}  {line}" for day, line in expected.items()], report
