#!/usr/bin/env python3
"""Gives the built program a year of a large made-up office, whose true flows are known."""
import json
import os
import random
import subprocess
import time

MINUTE, HOUR, DAY = 60, 3600, 86400
DAYS = 365
CHAINS = int(os.environ.get("CHAINS", 40))  # Each adds five series.

rng = random.Random(1)
start = 1_735_689_600  # 1 January 2025
end = start + DAYS * DAY
outages = [(at, at + rng.uniform(0, DAY)) for at in range(start + 9 * DAY, end - 9 * DAY, 30 * DAY)]
updates, flows = [], set()

for n in range(CHAINS):
    flows |= {(f"in/d{n}_{{date}}.csv", f"clean/d{n}.csv"), (f"clean/d{n}.csv", f"out/d{n}.pdf")}
    extract_time, backup_time = rng.uniform(0, 6 * HOUR), rng.uniform(0, 6 * HOUR)
    for day in range(start, end, DAY):
        updates.append((day + backup_time + rng.uniform(0, 5 * MINUTE), f"backup/b{n}.tar"))
        if rng.random() < 0.5:
            updates.append((day + rng.uniform(8 * HOUR, 17 * HOUR), f"notes/n{n}.txt"))

        # Extracts are nightly, but now and then one is hours late.
        at = day + extract_time + rng.uniform(0, MINUTE)
        if rng.random() < 0.05:
            at += rng.uniform(HOUR, 9 * HOUR)
        updates.append((at, time.strftime(f"in/d{n}_%Y%m%d.csv", time.gmtime(day))))
        for name in (f"clean/d{n}.csv", f"out/d{n}.pdf"):
            breaks = name == "out/d7.pdf" if day == end - DAY else rng.random() < 0.02
            if breaks:
                break
            at += rng.uniform(10 * MINUTE, 14 * MINUTE)
            updates.append((at, name))


def stamp(seconds):
    return time.strftime("%Y-%m-%dT%H:%M:%SZ", time.gmtime(seconds))


records = [{"type": "started", "at": stamp(start), "folder": "/office", "settle": 30, "survey_every": 60}]
edges = [start] + [at for outage in outages for at in outage] + [end]
records += [{"type": "watched", "from": stamp(a), "to": stamp(b)} for a, b in zip(edges[::2], edges[1::2])]
records += [
    {"type": "updated", "at": stamp(at), "file": name}
    for at, name in sorted(updates)
    if not any(a <= at <= b for a, b in outages)
]
os.mkdir(".upnext")
with open(".upnext/journal.jsonl", "w") as journal:
    journal.writelines(json.dumps(record) + "\n" for record in records)


def run(command):
    began = time.monotonic()
    result = subprocess.run(
        [os.environ["PROGRAM"], command], stdout=subprocess.PIPE, text=True, env={**os.environ, "TZ": "UTC"}
    )
    print(f"{command}: {len(records)} records in {time.monotonic() - began:.1f} s")
    return result.stdout


table = run("map").split("\n\n")[0].splitlines()[2:]
found = {tuple(row.split()[:2]) for row in table}
assert found == flows, f"missing: {flows - found}, made up: {found - flows}"

overdue = [line.split()[-1] for line in run("check").splitlines() if line.startswith("OVERDUE")]
assert overdue == ["out/d7.pdf"], overdue
