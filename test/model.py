#!/usr/bin/env python3
"""Compares the built program's report with a slow model's, on random plants, tables and logs.

The model is written from SPEC.md and README.md. It uses exact fractions, and looks at every quarter
of an hour, which is enough because all the generated times and age limits are multiples of that.
"""
import json
import os
import random
import re
import subprocess
from collections import Counter
from datetime import datetime, timedelta, timezone
from fractions import Fraction
from itertools import groupby

STEP = timedelta(minutes=15)
# Chicago's clocks went back on the second of these days, so it has 25 hours.
START = datetime(2026, 10, 31, 5, tzinfo=timezone.utc)
DAYS = {"2026-10-31": range(0, 96), "2026-11-01": range(96, 196)}
CLOCK_CHANGE = 104

LABELS = {"flow": "flow", "level": "level", "temperature": "temperature", "ph": "pH",
          "residual": "residual"}
RANGES = {"flow": (0, 10**9), "level": (0, 1000), "temperature": (-100, 100), "ph": (0, 14),
          "residual": (0, 100)}
USUAL = {
    "flow": ["300", "600", "900", "750.5", "600.00000001"],
    "level": ["2", "4", "5", "3.99999999"],
    "temperature": ["5", "7.5", "10", "15", "10.00000001", "9.99999999"],
    "ph": ["6", "6.5", "7", "8", "7.00000001"],
    "residual": ["0.5", "1", "1.5", "2", "0.99999999"],
}
ODD = ["", "Bad", "-9999", "0", "0.0", "5.5", "15.00000001"]


def local(step):
    zone = timezone(timedelta(hours=-5), "CDT") if step < CLOCK_CHANGE else timezone(
        timedelta(hours=-6), "CST")
    return (START + step * STEP).astimezone(zone)


def clock(step):
    return local(step).strftime("%H:%M:%S %Z")


def sensor_value(readings, quantity, stale_after, step):
    """Returns a number, or the name of the fault."""
    latest = max((at for at, _ in readings if at <= step), default=None)
    if latest is None:
        return "missing"
    values = {"missing" if text == "" else "invalid" if text == "Bad" else Fraction(text)
              for at, text in readings if at == latest}
    if len(values) > 1:
        return "conflicting"
    value = values.pop()
    if isinstance(value, str):
        return value
    if (step - latest) * STEP.seconds >= stale_after:
        return "stale"
    low, high = RANGES[quantity]
    return value if low <= value <= high else "invalid"


def either_side(listed, reading):
    below = [value for value in listed if value <= reading]
    above = [value for value in listed if value >= reading]
    return ([max(below)] if below else []), ([min(above)] if above else [])


def table_credit(table, temperature, ph, ct):
    colder, warmer = either_side({row[0] for row in table}, temperature)
    lower, higher = either_side({row[1] for row in table}, ph)
    if not (colder and warmer and lower and higher):
        return None
    credits = []
    for near_temperature in colder + warmer:
        for near_ph in lower + higher:
            column = {row[2]: row[3] for row in table if row[:2] == (near_temperature, near_ph)}
            less, more = either_side(column, ct)
            credits += [column[listed] for listed in less + more] if less else [0]
    return min(credits)


def rate(plant, basin, table, logs, step):
    """Returns the credit, and the cause of the gap if there is one."""
    now = {quantity: sensor_value(logs[name], quantity, plant["stale_after_seconds"][quantity], step)
           for quantity, name in basin["sensors"].items()}
    faults = [f"{LABELS[quantity]} {now[quantity]}" for quantity in LABELS
              if isinstance(now[quantity], str)]
    if faults:
        return 0, ", ".join(faults)
    if now["flow"] == 0:
        return 0, "no flow"
    if now["level"] > basin["depth_m"]:
        return 0, "level above the basin's depth"
    volume = basin["length_m"] * basin["width_m"] * now["level"]
    minutes = volume / now["flow"] * 60 * Fraction(str(basin["baffling_factor"]))
    credit = table_credit(table, now["temperature"], now["ph"], now["residual"] * minutes)
    return (0, "temperature or pH outside the table") if credit is None else (credit, None)


def expected_report(plant, table, logs):
    lines = []
    for date, steps in DAYS.items():
        rated = {basin["name"]: {step: rate(plant, basin, table, logs, step) for step in steps}
                 for basin in plant["basins"]}
        total, worst = min((sum(each[step][0] for each in rated.values()), step) for step in steps)
        lines.append(("day", date, total, clock(worst)))
        lines += [("basin", name, each[worst][0]) for name, each in rated.items()]
        for name, each in rated.items():
            for cause, run in groupby(steps, lambda step: each[step][1]):
                run = list(run)
                until = "end of day" if run[-1] == steps[-1] else clock(run[-1] + 1)
                length = f"{len(run) // 4}:{len(run) % 4 * 15:02}:00"
                if cause:
                    lines.append(("gap", name, clock(run[0]), until, length, cause))
    return lines


def read_report(text):
    lines = []
    for line in text.splitlines():
        cells = re.split(r"\s{2,}", line.strip())
        if headline := re.fullmatch(r"(\S+)  credit (\S+), worst at (\S+ \w+), .*", line):
            lines.append(("day", headline[1], Fraction(headline[2]), headline[3]))
        elif cells[0] in ("", "basin", "gap in"):
            continue
        elif len(cells) == 9:
            lines.append(("basin", cells[0], Fraction(cells[-1])))
        else:
            lines.append(("gap", *cells))
    return lines


def random_case(rng):
    basins = [{
        "name": f"basin {number}", "length_m": rng.choice([20, 30]), "width_m": 10, "depth_m": 5,
        "baffling_factor": rng.choice([0.3, 0.5, 1]),
        "sensors": {quantity: f"{quantity}-{rng.randrange(2)}" for quantity in LABELS},
    } for number in range(rng.randint(1, 3))]
    plant = {"time_zone": "America/Chicago", "basins": basins,
             "stale_after_seconds": {quantity: STEP.seconds * rng.randint(22, 40) for quantity in LABELS}}

    # The columns are unrelated, so any corner may be the least favorable.
    table = [(temperature, ph, ct, Fraction(credit, 4))
             for temperature in (5, 10, 15) for ph in (6, 7, 8)
             for ct, credit in zip(sorted(rng.sample([5, 10, 15, 20, 30, 40, 60, 80], 5)),
                                   sorted(rng.choices(range(1, 17), k=5)))]
    rng.shuffle(table)

    odd_share = rng.choice([0, 0, 0.03, 0.2])
    logs = {}
    for basin in basins:
        for quantity, name in basin["sensors"].items():
            readings, step = [], rng.randint(-20, 1)
            while step < 200:
                text = rng.choice(ODD if rng.random() < odd_share else USUAL[quantity])
                readings.append((step, text))
                if rng.random() < odd_share:
                    readings.append((step, rng.choice([text, "1"])))
                step += rng.randint(1, 24)
            logs[name] = readings
    return plant, table, logs


def run_program(rng, plant, table, logs):
    rows = [f"{rng.choice([local(step), START + step * STEP]).isoformat()},{name},{text}"
            for name, readings in logs.items() for step, text in readings]
    rng.shuffle(rows)
    files = {
        "plant.json": [json.dumps(plant)],
        "table.csv": ["temperature_c,ph,ct,credit"] + [",".join(str(float(cell)) for cell in row)
                                                       for row in table],
        "a.csv": ["time,sensor,value"] + rows[::2],
        "b.csv": ["time,sensor,value"] + rows[1::2],
    }
    for name, lines in files.items():
        with open(name, "w") as file:
            file.write("\n".join(lines) + "\n")
    arguments = "--plant plant.json --table table.csv --from 2026-10-31 --to 2026-11-01 a.csv b.csv"
    return subprocess.check_output([os.environ["PROGRAM"], *arguments.split()], encoding="utf-8")


seen = Counter()
for seed in range(200):
    rng = random.Random(seed)
    case = random_case(rng)
    expected, actual = expected_report(*case), read_report(run_program(rng, *case))
    assert actual == expected, f"seed {seed}: expected {expected}, but got {actual}"
    seen["days with credit"] += sum(line[0] == "day" and line[2] > 0 for line in expected)
    seen.update(word for line in expected if line[0] == "gap" for word in re.findall(r"\w+", line[-1]))

# The cases would show little if every day earned nothing, or if a kind of gap never came up.
for kind in ["days with credit", "missing", "stale", "invalid", "conflicting", "no", "depth", "table"]:
    assert seen[kind] >= 20, f"only {seen[kind]} of {kind}"
