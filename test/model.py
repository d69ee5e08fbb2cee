#!/usr/bin/env python3
"""Compares the built program's report with a slow model's, on random plants, tables and logs.

The model is written from SPEC.md and README.md. It uses exact fractions, and looks at every quarter
of an hour, which is enough because all the generated times and age limits are multiples of that.
It rates each moment twice: rounded as NOTES.md says, which the report has to match, and with nothing
rounded, which must give the same gaps and never less credit.
"""
import json
import math
import multiprocessing
import os
import random
import re
import subprocess
import tempfile
from collections import Counter, defaultdict, namedtuple
from dataclasses import make_dataclass
from datetime import datetime, timedelta, timezone
from fractions import Fraction
from itertools import groupby

STEP = timedelta(minutes=15)
# A zone's clocks change at step 0, which is `change` in UTC, from one offset in hours and its name
# to another. The logs start about a day before that, and end up to three days after.
ClockChange = namedtuple("ClockChange", "time_zone change before after")
CLOCK_CHANGES = [
    ClockChange("America/Chicago", "2026-11-01 07:00", (-5, "CDT"), (-6, "CST")),
    ClockChange("America/Chicago", "2026-03-08 08:00", (-6, "CST"), (-5, "CDT")),
    ClockChange("America/Havana", "2025-11-02 05:00", (-4, "CDT"), (-5, "CST")),  # repeats midnight
    ClockChange("America/Havana", "2025-03-09 05:00", (-5, "CST"), (-4, "CDT")),  # skips midnight
    ClockChange("Australia/Lord_Howe", "2025-04-05 15:00", (11, "+11"), (10.5, "+1030")),
    ClockChange("Pacific/Apia", "2011-12-30 10:00", (-10, "-10"), (14, "+14")),  # skips a date
]
ALL_STEPS = range(-300, 400)

LABELS = {"flow": "flow", "level": "level", "temperature": "temperature", "ph": "pH",
          "residual": "residual"}
RANGES = {"flow": (0, 10**9), "level": (0, 1000), "temperature": (-100, 100), "ph": (0, 14),
          "residual": (0, 100)}
USUAL = {
    "flow": ["300", "600", "900", "750.5", "600.00000001", "599.99999999"],
    "level": ["2", "4", "5", "3.99999999", "4.99999999"],
    "temperature": ["5", "7.5", "10", "15", "10.00000001", "9.99999999"],
    "ph": ["6", "6.5", "7", "8", "7.00000001"],
    "residual": ["0.5", "1", "1.5", "2", "0.99999999", "1.00000001"],
}
ODD = ["", "Bad", "-9999", "0", "0.0", "0.01", "5.5", "15.00000001", "5.0000009", "100.0000009",
       "-0.0000001"]
LEAST_FLOWS = [{}, {}, *({"least_flow_m3h": flow} for flow in (0, 50, 300, 600))]
SHAPES = [{"length_m": 20, "width_m": 10}, {"length_m": 30, "width_m": 10},
          {"diameter_m": 16}, {"diameter_m": 19.999999}]
LAST_PLACE = Fraction(1, 10**6)
PI = Fraction("3.14159265358979323846")
ROUNDED_PI = Fraction("3.141592653")

Rating = namedtuple("Rating", "readings minutes ct credit cause on_backup", defaults=[False])

# The report's lines. They aren't tuples, so that two of different kinds are never equal.
DayLine = make_dataclass("DayLine", ["date", "credit", "worst_at", "ending"])
OffDayLine = make_dataclass("OffDayLine", ["date", "ending"])
BasinLine = make_dataclass("BasinLine", ["basin", *LABELS, "minutes", "ct", "credit"])
GapLine = make_dataclass("GapLine", ["basin", "start", "until", "length", "cause"])
StretchLine = make_dataclass("StretchLine", ["state", "start", "until", "length", "lowest"])
LastLine = make_dataclass("LastLine", ["required", "ending"])
OnBackup = make_dataclass("OnBackup", ["reading"])  # a cell that's marked "(backup)"

# Each outage is what the usual analyzer logs as it's taken out. An odd reading is a gap, which is
# usually the day's worst moment, so some plants only log blanks, to have the backup's reading shown.
ANY_OUTAGES = [[], [""], ["Bad"], ["-9999"], ["1", "2"]]
BLANK_OUTAGES = [[""]]

# A plant with `operation` may have shutdowns and a requirement, and one with `outages` may have
# backups. Its position in this list is its seed.
PlantKind = namedtuple("PlantKind", "operation outages")
PLANTS = (200 * [PlantKind(operation=False, outages=None)]
          + 200 * [PlantKind(operation=True, outages=None)]
          + 200 * [PlantKind(operation=True, outages=ANY_OUTAGES)]
          + 150 * [PlantKind(operation=True, outages=BLANK_OUTAGES)])


class Calendar:
    def __init__(self, clock_change):
        change = datetime.fromisoformat(clock_change.change).replace(tzinfo=timezone.utc)
        self.time_zone = clock_change.time_zone
        self.local, self.days, self.steps_showing = {}, defaultdict(list), defaultdict(list)
        for step in ALL_STEPS:
            hours, name = clock_change.before if step < 0 else clock_change.after
            self.local[step] = (change + step * STEP).astimezone(timezone(timedelta(hours=hours), name))
            self.days[self.date(step)].append(step)
            self.steps_showing[self.wall_time(step)].append(step)

    def date(self, step):
        return self.local[step].strftime("%Y-%m-%d")

    def clock(self, step):
        return self.local[step].strftime("%H:%M:%S %Z")

    def wall_time(self, step):
        return self.local[step].strftime("%Y-%m-%d %H:%M")

    def write(self, step, style):
        return {"wall": self.wall_time(step), "offset": self.local[step].isoformat(),
                "utc": self.local[step].astimezone(timezone.utc).isoformat()}[style]


def read_log(calendar, lines):
    """Returns pairs of a step and a number, or the name of a fault."""
    readings = []
    for step, style, text in lines:
        steps = calendar.steps_showing[calendar.wall_time(step)] if style == "wall" else [step]
        value = "missing" if text == "" else "invalid" if text == "Bad" else Fraction(text)
        readings += [(at, "ambiguous" if len(steps) > 1 else value) for at in steps]
    return readings


def sensor_value(readings, quantity, stale_after, step):
    """Returns a number, or the name of the fault."""
    latest = max((at for at, _ in readings if at <= step), default=None)
    if latest is None:
        return "missing"
    values = {value for at, value in readings if at == latest}
    if len(values) > 1:
        return "conflicting"
    value = values.pop()
    if isinstance(value, str):
        return value
    if (step - latest) * STEP.seconds >= stale_after:
        return "stale"
    low, high = RANGES[quantity]
    return value if low <= value <= high else "invalid"


def either_side(listed, reading):
    below = [value for value in listed if value <= reading]
    above = [value for value in listed if value >= reading]
    return ([max(below)] if below else []), ([min(above)] if above else [])


def table_credit(table, temperature, ph, ct):
    colder, warmer = either_side({row[0] for row in table}, temperature)
    lower, higher = either_side({row[1] for row in table}, ph)
    if not (colder and warmer and lower and higher):
        return None
    credits = []
    for near_temperature in colder + warmer:
        for near_ph in lower + higher:
            column = {row[2]: row[3] for row in table if row[:2] == (near_temperature, near_ph)}
            less, more = either_side(column, ct)
            credits += [column[listed] for listed in less + more] if less else [0]
    return min(credits)


def round_down(number, place=LAST_PLACE):
    return math.floor(number / place) * place


def round_reading(value, quantity, basin):
    down, up = round_down(value), -round_down(-value)
    if quantity in ("temperature", "ph"):
        return down if down / LAST_PLACE % 2 == 1 else up
    if quantity == "flow":
        return down if value < least_flow(basin) <= up else up
    return up if quantity == "level" and value > basin["depth_m"] else down


def least_flow(basin):
    return basin.get("least_flow_m3h", 0)


def floor_area(basin, pi):
    if "diameter_m" in basin:
        return pi * (Fraction(str(basin["diameter_m"])) / 2) ** 2
    return Fraction(str(basin["length_m"])) * basin["width_m"]


def rate(basin, area, table, now):
    faults = [f"{LABELS[quantity]} {now[quantity]}" for quantity in LABELS
              if isinstance(now[quantity], str)]
    flow, level, minutes = now["flow"], now["level"], None
    if not isinstance(flow, str) and flow < least_flow(basin):
        flow = 0
    if not isinstance(flow, str) and not isinstance(level, str) and flow > 0 and level <= basin["depth_m"]:
        minutes = area * level / flow * 60 * Fraction(str(basin["baffling_factor"]))

    unrated = Rating(now, minutes, ct=None, credit=0, cause=None)
    if faults:
        return unrated._replace(cause=", ".join(faults))
    if flow == 0:
        return unrated._replace(cause="no flow")
    if level > basin["depth_m"]:
        return unrated._replace(cause="level above the basin's depth")
    ct = now["residual"] * minutes
    credit = table_credit(table, now["temperature"], now["ph"], ct)
    if credit is None:
        return unrated._replace(cause="temperature or pH outside the table")
    return unrated._replace(ct=ct, credit=credit)


def rate_both_ways(basin, table, logged):
    """Returns the rounded rating, having checked that it's no better than the exact one."""
    used = {quantity: value if isinstance(value, str) else round_reading(value, quantity, basin)
            for quantity, value in logged.items()}
    exact = rate(basin, floor_area(basin, PI), table, logged)
    rounded = rate(basin, round_down(floor_area(basin, ROUNDED_PI)), table, used)
    assert rounded.cause == exact.cause and rounded.credit <= exact.credit, (rounded, exact)
    assert (rounded.minutes or 0) <= (exact.minutes or 0) and (rounded.ct or 0) <= (exact.ct or 0)
    return rounded


def rate_steps(plant, basin, table, logs, steps):
    """Returns each step's rating. A run of steps with the same readings is rated once, to save time."""
    def value(name, quantity, step):
        return sensor_value(logs[name], quantity, plant["stale_after_seconds"][quantity], step)

    def readings_at(step):
        logged = {quantity: value(name, quantity, step) for quantity, name in basin["sensors"].items()}
        if "backup_residual" in basin and logged["residual"] in ("missing", "stale"):
            spare = value(basin["backup_residual"], "residual", step)
            if not isinstance(spare, str):
                return {**logged, "residual": spare}, True
        return logged, False

    ratings = {}
    for (logged, on_backup), run in groupby(steps, readings_at):
        ratings.update(dict.fromkeys(run, rate_both_ways(basin, table, logged)._replace(on_backup=on_backup)))
    return ratings


def basin_cells(rating):
    worked_out = ["-" if number is None else round_down(number, Fraction(1, 100))
                  for number in (rating.minutes, rating.ct)]
    readings = [OnBackup(rating.readings[quantity]) if quantity == "residual" and rating.on_backup
                else rating.readings[quantity] for quantity in LABELS]
    return *readings, *worked_out, rating.credit


def is_off(plant, logs, stops, step):
    flows = [(sensor_value(logs[basin["sensors"]["flow"]], "flow", plant["stale_after_seconds"]["flow"], step),
              least_flow(basin)) for basin in plant["basins"]]
    return any(start <= step < until for (start, _), (until, _) in stops or []) and all(
        not isinstance(flow, str) and (flow == 0 or flow < least) for flow, least in flows)


def length(step_count):
    return f"{step_count // 4}:{step_count % 4 * 15:02}:00"


def runs(steps, kind_of):
    """Returns each unbroken run of steps that have a kind, with that kind."""
    return [(kind, list(run)) for kind, run in groupby(steps, kind_of) if kind]


def expected_day(calendar, plant, table, logs, stops, date):
    """Returns the day's lines, its verdict and its short steps."""
    steps, clock = calendar.days[date], calendar.clock
    required = Fraction(str(plant.get("required_credit", 0)))
    rated = {basin["name"]: rate_steps(plant, basin, table, logs, steps) for basin in plant["basins"]}
    off = [step for step in steps if is_off(plant, logs, stops, step)]
    totals = {step: sum(each[step].credit for each in rated.values()) for step in steps if step not in off}
    short = [step for step, total in totals.items() if total < required]
    verdict = "short" if short else "met" if totals else "off"

    def times(run):
        return clock(run[0]), "end of day" if run[-1] == steps[-1] else clock(run[-1] + 1), length(len(run))

    def gap_cause(rating, step):
        return None if rating.cause == "no flow" and step in off else rating.cause

    gaps = [GapLine(name, *times(run), cause) for name, each in rated.items()
            for cause, run in runs(steps, lambda step: gap_cause(each[step], step))]
    stretches = [StretchLine(state, *times(run), "-" if state == "off" else min(totals[step] for step in run))
                 for state, run in runs(steps, lambda step: "off" if step in off else step in short and "short")]
    ending = {0: "no gaps", 1: "1 gap"}.get(len(gaps), f"{len(gaps)} gaps")
    if not totals:
        return [OffDayLine(date, ending), *gaps, *stretches], verdict, short

    if off:
        ending += f", off for {length(len(off))}"
    if required:
        ending += f", short for {length(len(short))}" if short else ", met"
    total, worst = min((total, step) for step, total in totals.items())
    basins = [BasinLine(name, *basin_cells(each[worst])) for name, each in rated.items()]
    return [DayLine(date, total, clock(worst), ending), *basins, *gaps, *stretches], verdict, short


def expected_report(calendar, plant, table, written, dates, stops):
    """Returns the exit code and the lines."""
    logs = {name: read_log(calendar, lines) for name, lines in written.items()}
    logged_dates = [calendar.date(at) for readings in logs.values() for at, _ in readings]
    first, last = dates or (min(logged_dates), max(logged_dates))
    lines, verdicts, short = [], Counter(), set()
    for date in calendar.days:
        if first <= date <= last:
            day_lines, verdict, day_short = expected_day(calendar, plant, table, logs, stops, date)
            lines += day_lines
            verdicts[verdict] += 1
            short.update(day_short)

    if "required_credit" in plant:
        ending = f"{verdicts['met']} met, {verdicts['short']} short, {verdicts['off']} off"
        if short:
            longest = max(len(run) for _, run in runs(ALL_STEPS, lambda step: step in short))
            ending += f"; short for {length(len(short))} in all, {length(longest)} at longest"
        lines.append(LastLine(Fraction(str(plant["required_credit"])), ending))
    return (1 if short else 0), lines


def read_cell(cell):
    if cell.endswith(" (backup)"):
        return OnBackup(Fraction(cell.removesuffix(" (backup)")))
    return Fraction(cell) if cell[-1].isdigit() else cell


def read_report(text):
    lines = []
    for line in text.splitlines():
        cells = re.split(r"\s{2,}", line.strip())
        if headline := re.fullmatch(r"(\S+)  credit (\S+), worst at (\S+ \S+), (.*)", line):
            lines.append(DayLine(headline[1], Fraction(headline[2]), headline[3], headline[4]))
        elif headline := re.fullmatch(r"(\S+)  off all day, (.*)", line):
            lines.append(OffDayLine(headline[1], headline[2]))
        elif tally := re.fullmatch(r"required (\S+): (.*)", line):
            lines.append(LastLine(Fraction(tally[1]), tally[2]))
        elif cells[0] in ("", "basin", "gap in", "plant"):
            continue
        elif cells[0] in ("off", "short"):
            lines.append(StretchLine(*cells[:-1], read_cell(cells[-1])))
        elif len(cells) == 9:
            lines.append(BasinLine(cells[0], *map(read_cell, cells[1:])))
        else:
            lines.append(GapLine(*cells))
    return lines


def random_case(rng):
    calendar = rng.choice(CALENDARS)
    basins = [{
        "name": f"basin {number}", "depth_m": rng.choice([5, 5, 8]), **rng.choice(SHAPES),
        "baffling_factor": rng.choice([0.3, 0.5, 1]), **rng.choice(LEAST_FLOWS),
        "sensors": {quantity: f"{quantity}-{number if quantity == 'residual' else rng.randrange(2)}"
                    for quantity in LABELS},
    } for number in range(rng.randint(1, 3))]
    plant = {"time_zone": calendar.time_zone, "basins": basins,
             "stale_after_seconds": {quantity: STEP.seconds * rng.randint(22, 40) for quantity in LABELS}}

    # The columns are unrelated, so any corner may be the least favorable.
    table = [(temperature, ph, ct, Fraction(credit, 4))
             for temperature in (5, 10, 15) for ph in (6, 7, 8)
             for ct, credit in zip(sorted(rng.sample([5, 10, 15, 20, 30, 40, 60, 80], 5)),
                                   sorted(rng.choices(range(1, 17), k=5)))]
    rng.shuffle(table)

    odd_share = rng.choice([0, 0, 0.03, 0.2])
    styles = rng.choice([["wall"], ["offset", "utc"], ["wall", "offset", "utc"]])
    logs = {}
    for basin in basins:
        for quantity, name in basin["sensors"].items():
            readings, step = [], rng.randint(-130, -103)
            while step < 100:
                text = rng.choice(ODD if rng.random() < odd_share else USUAL[quantity])
                readings.append((step, rng.choice(styles), text))
                if rng.random() < odd_share:
                    readings.append((step, rng.choice(styles), rng.choice([text, "1", "2.0000009"])))
                step += rng.randint(1, 24)
            logs[name] = readings
    dates = rng.choice([None, (calendar.date(-60), calendar.date(60))])
    return calendar, plant, table, logs, dates


def add_operation(rng, calendar, plant, logs):
    """Stops the plant now and then, and may give it a requirement. Returns the listed shutdowns."""
    def written(step):
        comes_twice = len(calendar.steps_showing[calendar.wall_time(step)]) > 1
        return step, rng.choice(["offset", "utc"] if comes_twice else ["wall", "offset", "utc"])

    if required := rng.choice([None, 0.25, 0.25, 0.250001, 0.5, 0.75, 1, 3]):
        plant["required_credit"] = required

    if rng.random() < 0.7:  # so that days are often met
        plant["stale_after_seconds"] = dict.fromkeys(LABELS, STEP.seconds * 300)

    stops = []
    idle = rng.choice([["0"], ["0"], ["0", "0.01", "49.9999999", "50", "0.0000001", "Bad"]])
    for _ in range(rng.randint(0, 4)):
        start = rng.randint(-140, 40)
        until = start + rng.choice([1, 4, 12, 32, 200, 200])
        stops.append((written(start - rng.randint(0, 4)), written(until + rng.randint(0, 4))))
        for name in logs:
            if name.startswith("flow") and rng.random() < 0.9:
                logs[name] = [line for line in logs[name] if not start <= line[0] < until] + [
                    (step, "utc", rng.choice(idle)) for step in range(start, until, rng.choice([8, 8, 36]))
                ] + [(until + rng.choice([0, 0, 6]), "utc", "600")]
    return rng.choice([stops, stops, stops, None])


def add_backups(rng, plant, logs, outages):
    """Gives most basins a spare, which logs for a while, and takes their own analyzers out at times."""
    for basin in plant["basins"]:
        if rng.random() < 0.8:
            usual = basin["sensors"]["residual"]
            basin["backup_residual"] = spare = f"{usual}-spare"
            odd_share = rng.choice([0, 0, 0.2])
            steps = range(rng.randint(-200, -90), rng.choice([-50, 20, 100, 200]), rng.choice([3, 12, 12, 45]))
            logs[spare] = [(step, rng.choice(["wall", "utc"]),
                            rng.choice(ODD if rng.random() < odd_share else USUAL["residual"]))
                           for step in steps for _ in range(2 if rng.random() < odd_share else 1)]
            for _ in range(rng.randint(0, 4)):
                start = rng.randint(-130, 90)
                until = start + rng.choice([2, 12, 60])
                logs[usual] = [line for line in logs[usual] if not start <= line[0] < until] + [
                    (start, "utc", text) for text in rng.choice(outages)]


def run_program(rng, calendar, plant, table, logs, dates, stops):
    rows = [f"{calendar.write(step, style)},{name},{text}"
            for name, readings in logs.items() for step, style, text in readings]
    rng.shuffle(rows)
    files = {
        "plant.json": [json.dumps(plant)],
        "table.csv": ["temperature_c,ph,ct,credit"] + [",".join(str(float(cell)) for cell in row)
                                                       for row in table],
        "a.csv": ["time,sensor,value"] + rows[::2],
        "b.csv": ["time,sensor,value"] + rows[1::2],
        "stops.csv": ["from,until"] + [f"{calendar.write(*start)},{calendar.write(*until)}"
                                       for start, until in stops or []],
    }
    for name, lines in files.items():
        with open(name, "w") as file:
            file.write("\n".join(lines) + "\n")
    arguments = "--plant plant.json --table table.csv a.csv b.csv"
    if dates:
        arguments += f" --from {dates[0]} --to {dates[1]}"
    if stops is not None:
        arguments += " --shutdowns stops.csv"
    ran = subprocess.run([os.environ["PROGRAM"], *arguments.split()], stdout=subprocess.PIPE, encoding="utf-8")
    return ran.returncode, read_report(ran.stdout)


def coverage(plant, lines):
    """Counts each thing that the reports should often show."""
    days, off_days, basins, gaps, stretches = (
        [line for line in lines if isinstance(line, kind)]
        for kind in (DayLine, OffDayLine, BasinLine, GapLine, StretchLine))
    earning = [line for line in basins if line.credit > 0]
    short = [line for line in stretches if line.state == "short"]
    round_basins = {basin["name"] for basin in plant["basins"] if "diameter_m" in basin}
    backed_up = {basin["name"] for basin in plant["basins"] if "backup_residual" in basin}
    causes = ["missing", "stale", "invalid", "conflicting", "ambiguous", "no flow",
              "above the basin's depth", "outside the table"]
    return {
        "days with credit": sum(day.credit > 0 for day in days),
        "days met though partly off": sum("off for" in day.ending and day.ending.endswith("met")
                                          for day in days),
        "days wholly off": len(off_days),
        "round basins with credit": sum(line.basin in round_basins for line in earning),
        "backups with credit": sum(isinstance(line.residual, OnBackup) for line in earning),
        "flows just below the least": sum(line.flow == Fraction("599.999999") for line in basins),
        "residual gaps despite a backup": sum(gap.basin in backed_up and "residual" in gap.cause
                                              for gap in gaps),
        "off stretches": sum(line.state == "off" for line in stretches),
        "short stretches": len(short),
        "short stretches until midnight": sum(line.until == "end of day" for line in short),
        **{f"gaps that say '{cause}'": sum(cause in gap.cause for gap in gaps) for cause in causes},
        **{f"plants in {each.time_zone}": int(plant["time_zone"] == each.time_zone) for each in CALENDARS},
    }


def check(seed, kind):
    """Compares one random plant's report with the model's, and returns its coverage."""
    rng = random.Random(seed)
    case = random_case(rng)
    calendar, plant, _, logs, _ = case
    stops = add_operation(rng, calendar, plant, logs) if kind.operation else None
    if kind.outages:
        add_backups(rng, plant, logs, kind.outages)
    (exit_code, expected), actual = expected_report(*case, stops), run_program(rng, *case, stops)
    assert actual == (exit_code, expected), f"seed {seed}: expected {exit_code, expected}, but got {actual}"
    return coverage(plant, expected)


def enter_own_folder():
    os.chdir(tempfile.mkdtemp(dir="."))


CALENDARS = [Calendar(clock_change) for clock_change in CLOCK_CHANGES]
seen = Counter()
with multiprocessing.get_context("fork").Pool(4, enter_own_folder) as pool:
    for counts in pool.starmap(check, enumerate(PLANTS), chunksize=1):
        seen.update(counts)  # Unlike +, this keeps a count of 0.

# The cases would show little if every day earned nothing, or if a kind of gap never came up.
for what, count in seen.items():
    assert count >= 20, f"only {count} {what}"
