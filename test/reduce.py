#!/usr/bin/env python3
"""Uses the built program, $PROGRAM, as a student would: reduces a survey from its readings alone,
and has the answer scored. This shows that the readings hold enough to recover the truth."""
import csv
import os
import subprocess
from datetime import datetime
from itertools import groupby
from math import cos, pi, radians, sin, sqrt
from statistics import mean, median


def gravsim(arguments):
    return subprocess.check_output([os.environ["PROGRAM"], *arguments.split()], text=True)


def read(path):
    with open(path, newline="") as file:
        return list(csv.DictReader(file))


def write(path, rows):
    with open(path, "w", newline="") as file:
        csv.writer(file).writerows(rows)


def days_since_2000(row):
    return (datetime.fromisoformat(row["time"].replace("Z", "+00:00")).timestamp() - 946728000) / 86400


def tide(row):
    """A rough tide in microgals, from the largest terms of the almanac's moon and sun."""
    days = days_since_2000(row)

    def angle(at_epoch, per_day):
        return radians(at_epoch + per_day * days)

    latitude = radians(float(row["latitude"]))
    sidereal = angle(280.46062 + float(row["longitude"]), 360.98564737)
    x, y, z = cos(latitude) * cos(sidereal), cos(latitude) * sin(sidereal), sin(latitude)
    y, z = 0.9175 * y + 0.3978 * z, 0.9175 * z - 0.3978 * y

    def lift(longitude, above_ecliptic):
        cosine = cos(above_ecliptic) * (x * cos(longitude) + y * sin(longitude)) + z * sin(above_ecliptic)
        return 3 * cosine**2 - 1

    anomaly, evection = angle(135.0, 13.064993), angle(259.3, -11.316506)
    moon = angle(218.32, 13.176396) + 0.1098 * sin(anomaly) - 0.0222 * sin(evection)
    nearness = 1 + 0.0545 * cos(anomaly) + 0.01 * cos(evection)
    sun = angle(280.46, 0.9856474) + 0.0334 * sin(angle(357.53, 0.9856))
    lunar = 54.9 * nearness**3 * lift(moon, 0.0895 * sin(angle(93.3, 13.22935)))
    return -1.16 * (lunar + 25.2 * lift(sun, 0))


def reduce_steps(readings):
    """In the step pattern a tie is measured out, back and out again, so a tare is outvoted."""
    names, days, times, values = [], [], [], []
    for _, group in groupby(readings, key=lambda row: row["occupation"]):
        rows = list(group)
        names.append(rows[0]["station"])
        days.append(rows[0].get("day"))
        times.append(days_since_2000(rows[0]))
        values.append(mean(int(row["gravity_ugal"]) - tide(row) for row in rows))

    legs = range(len(names) - 1)
    rates = {
        leg: (values[leg + 2] - values[leg]) / (times[leg + 2] - times[leg])
        for leg in legs[:-1]
        if names[leg] == names[leg + 2]
    }

    def drift(leg):
        # A night has no tare and doesn't move the meter, so all of its change is drift.
        if days[leg] != days[leg + 1]:
            return values[leg + 1] - values[leg]

        # The rate wanders, so it's taken from close by, and from the same day.
        nearby = (rate for other, rate in rates.items() if abs(other - leg) <= 6 and days[other] == days[leg])
        return median(nearby) * (times[leg + 1] - times[leg])

    drifts = [drift(leg) for leg in legs]
    changes = [values[leg + 1] - values[leg] - drifts[leg] for leg in legs]

    gravity, leg_rows = {"BASE": 0.0}, []
    for leg in legs:
        start, end = names[leg], names[leg + 1]
        if end not in gravity:
            gravity[end] = gravity[start] + median([changes[leg], -changes[leg + 1], changes[leg + 2]])
        jump = changes[leg] - (gravity[end] - gravity[start])
        leg_rows.append((leg + 1, start, end, drifts[leg], jump if abs(jump) > 10 else 0))

    return gravity.items(), leg_rows


def check_recovery(folder):
    stations, legs = reduce_steps(read(f"{folder}/readings.csv"))
    os.makedirs("answer", exist_ok=True)
    write("answer/stations.csv", [("station", "gravity_ugal"), *stations])
    write("answer/legs.csv", [("leg", "from", "to", "drift_ugal", "tare_ugal"), *legs])

    summary = gravsim(f"score {folder}/truth answer").splitlines()[-4:]
    print("\n".join(summary))
    tares = sum(leg["tare_ugal"] != "0" for leg in read(f"{folder}/truth/legs.csv"))
    assert tares > 0 and summary[3] == f"tares: {tares} found, 0 missed, 0 spurious"
    assert all(float(line.split()[2]) < 4 for line in summary[:3])


def check_parts(folder):
    """Each reading's tide and signal follow from the place and time that are printed beside it."""
    bodies = [list(map(float, body.values())) for body in read(f"{folder}/truth/bodies.csv")]
    readings, all_parts = read(f"{folder}/readings.csv"), read(f"{folder}/truth/parts.csv")
    assert len(readings) == len(all_parts) > 0
    for row, parts in zip(readings, all_parts):
        assert abs(int(parts["tide_ugal"]) - tide(row)) < 6, row

        east, north, elevation = (float(row[name]) for name in ("east_m", "north_m", "elevation_m"))
        s = sin(radians(float(row["latitude"]))) ** 2
        signal = 978032677.15 * (1 + 0.0052790414 * s + 0.0000232718 * s**2 + 0.0000001262 * s**3)
        signal += (0.0419359 * 2670 - 308.6) * elevation
        for x, y, z, radius, contrast in bodies:
            distance = sqrt((east - x) ** 2 + (north - y) ** 2 + (elevation - z) ** 2)
            signal += 6.6743e-3 * 4 / 3 * pi * radius**3 * contrast * (elevation - z) / distance**3
        assert abs(int(parts["signal_ugal"]) - signal) < 0.7, row


gravsim("generate survey --seed 7")
check_recovery("survey")
check_parts("survey")

gravsim("generate days --seed 7 --day-hours 8")
check_recovery("days")
check_parts("days")

# The README's lesson with one tare.
gravsim("generate lesson --seed 7 --size 3x1 --tare-chance 0 --tare 10:80")
check_recovery("lesson")

# On a wide grid, the tide and normal gravity differ from one station to the next.
for name, options in [
    ("widest", "--seed 1 --size 6x6 --spacing 200000 --pattern circuit"),
    ("west_to_east", "--seed 2 --size 21x1 --spacing 50000 --pattern ladder"),
    ("south_to_north", "--seed 3 --size 1x21 --spacing 50000 --pattern step"),
    ("regional", "--seed 4 --size 12x9 --spacing 5000 --pattern circuit"),
    ("indoors", "--seed 5 --size 5x5 --spacing 0.5 --pattern circuit"),
]:
    gravsim(f"generate {name} {options}")
    check_parts(name)
