#!/usr/bin/env python3
"""Runs the built program on 100,000 animals, and checks the chart's counts and medians, and each
day's shares, against the stays that the records were made from. It does that with and without
--from and --split, and for a roster that has placements for its intakes and moves."""
import csv
import os
import random
import subprocess
from collections import Counter, defaultdict
from datetime import date, timedelta
from fractions import Fraction
from itertools import product
from xml.etree import ElementTree

AS_OF = date(2025, 12, 31)
FROM, SPLIT = date(2018, 1, 1), date(2023, 1, 1)
HEADER = ["animal", "date", "event", "species", "born"]
SPECIES = ["cat", "dog"]
DAYS_OLD = {"under 1 year": 100, "1 to 7 years": 1000, "8 years and up": 4000}
OUTCOMES = {"adoption": "adopted", "return": "returned", "transfer": "transferred", "death": "died"}


def make_records():
    """Returns the rows, and each stay's species, age, start, and length with its last event."""
    rng = random.Random(1)
    stays, rows = [], []
    for animal in range(100_000):
        species, age = rng.choice(SPECIES), rng.choice(list(DAYS_OLD))
        seen, length = rng.randrange(3650), int(rng.expovariate(1 / 150))
        # Too few of the oldest are adopted for them to have a median.
        [ending] = rng.choices(list(OUTCOMES), [2 if age == "8 years and up" else 9, 1, 1, 1])
        start = AS_OF - timedelta(seen)
        born = start - timedelta(DAYS_OLD[age])
        for day, event in [(0, "intake"), (rng.randint(0, length), "move"), (length, ending)]:
            rows.append((animal, start + timedelta(day), event, species, born))
        stays.append((species, age, start, (length, ending) if length <= seen else (seen, None)))
    return rows, stays


def as_roster(returns, animal, day, event, *details):
    # A return can't come straight after that day's placement, so such a move is left as it is.
    if event in OUTCOMES or (event == "move" and (animal, day) in returns):
        return animal, day, event, *details, ""
    return animal, day, "placement", *details, f"home of {day}"


def write_records(header, rows):
    with open("in.csv", "w", newline="") as file:
        writer = csv.writer(file)
        writer.writerow(header)
        writer.writerows(sorted(rows, key=lambda row: row[1], reverse=True))


def remaining(stays, day):
    return sum(count for (length, _), count in stays.items() if length >= day)


def shares_by_day(stays):
    days, shares = [], dict.fromkeys(OUTCOMES, Fraction(0))
    for day in range(max(length for length, _ in stays) + 1):
        each = (1 - sum(shares.values())) / remaining(stays, day)
        shares = {event: share + each * stays[day, event] for event, share in shares.items()}
        days.append(shares)
    return days


def check(groups, columns, *options):
    """`groups` counts each length and last event, for each group in order. Its keys are the group's
    cells in these columns of the sheet."""
    outputs = ["--chart", "out.svg", "--daily", "out.csv"]
    command = [os.environ["PROGRAM"], "in.csv", "--as-of", str(AS_OF), *outputs, *options]
    subprocess.run(command, check=True, stdout=subprocess.DEVNULL)

    texts = defaultdict(list)
    for element in ElementTree.parse("out.svg").iter("{http://www.w3.org/2000/svg}text"):
        texts[element.get("class").split()[0]].append((element.text or "").replace(",", ""))
    with open("out.csv", encoding="utf-8-sig", newline="") as file:
        sheet = {(*map(row.get, columns), int(row["day"])): row for row in csv.DictReader(file)}

    ticks = sorted({int(day) for day in texts["day"]})
    counts, medians = [], []
    for group, stays in groups.items():
        counts += [str(remaining(stays, day)) for day in ticks]
        curve = shares_by_day(stays)
        reached = [day for day, shares in enumerate(curve) if 2 * shares["adoption"] >= 1]
        medians.append("Median wait: " + (f"{reached[0]} days" if reached else "not reached"))
        for day, shares in enumerate(curve):
            row = sheet.pop((*group, day))
            for event, outcome in OUTCOMES.items():
                rounded_off = shares[event] - Fraction(row["share_" + outcome])
                assert 0 <= rounded_off < Fraction(1, 10_000), row

    assert not sheet, "the sheet has days that no stay reached"
    assert ticks and texts["count"] == counts, (texts["count"], counts)
    assert texts["wait"] == medians, (texts["wait"], medians)


all_rows, all_stays = make_records()
whole = {group: Counter() for group in product(SPECIES, DAYS_OLD)}
by_period = {group: Counter() for group in product(SPECIES, DAYS_OLD, ["before", "since"])}
for species, age, start, end in all_stays:
    whole[species, age][end] += 1
    if start >= FROM:
        by_period[species, age, "before" if start < SPLIT else "since"][end] += 1

all_returns = {(animal, day) for animal, day, event, *_ in all_rows if event == "return"}
roster = [as_roster(all_returns, *row) for row in all_rows]
for records in [(HEADER, all_rows), (HEADER + ["home"], roster)]:
    write_records(*records)
    check(whole, ["species", "age"])
    check(by_period, ["species", "age", "period"], "--from", str(FROM), "--split", str(SPLIT))
