#!/usr/bin/env python3
"""Gives the built program a year of a large made-up office, whose true flows are known."""
import json
import os
import random
import subprocess
import time

MINUTE, HOUR, DAY = 60, 3600, 86400
DAYS = 365
CHAINS = int(os.environ.get("CHAINS", 40))  # Each adds five series.

rng = random.Random(1)
start = 1_735_689_600  # 1 January 2025
end = start + DAYS * DAY
outages = [(at, at + rng.uniform(0, DAY)) for at in range(start + 9 * DAY, end - 9 * DAY, 30 * DAY)]
updates, flows = [], set()

for n in range(CHAINS):
    flows |= {(f"in/d{n}_{{date}}.csv", f"clean/d{n}.csv"), (f"clean/d{n}.csv", f"out/d{n}.pdf")}
    extract_time, backup_time = rng.uniform(0, 6 * HOUR), rng.uniform(0, 6 * HOUR)
    for day in range(start, end, DAY):
        updates.append((day + backup_time + rng.uniform(0, 5 * MINUTE), f"backup/b{n}.tar"))
        if rng.random() < 0.5:
            updates.append((day + rng.uniform(8 * HOUR, 17 * HOUR), f"notes/n{n}.txt"))

        # Extracts are nightly, but now and then one is hours late.
        at = day + extract_time + rng.uniform(0, MINUTE)
        if rng.random() < 0.05:
            at += rng.uniform(HOUR, 9 * HOUR)
        updates.append((at, time.strftime(f"in/d{n}_%Y%m%d.csv", time.gmtime(day))))
        for name in (f"clean/d{n}.csv", f"out/d{n}.pdf"):
            breaks = name == "out/d7.pdf" if day == end - DAY else rng.random() < 0.02
            if breaks:
                break
            at += rng.uniform(10 * MINUTE, 14 * MINUTE)
            updates.append((at, name))


def stamp(seconds):
    return time.strftime("%Y-%m-%dT%H:%M:%SZ", time.gmtime(seconds))


records = [{"type": "started", "at": stamp(start), "folder": "/office", "settle": 30, "survey_every": 60}]
edges = [start] + [at for outage in outages for at in outage] + [end]
records += [{"type": "watched", "from": stamp(a), "to": stamp(b)} for a, b in zip(edges[::2], edges[1::2])]
records += [
    {"type": "updated", "at": stamp(at), "file": name}
    for at, name in sorted(updates)
    if not any(a <= at <= b for a, b in outages)
]
os.mkdir(".upnext")


def save_journal():
    with open(".upnext/journal.jsonl", "w") as journal:
        journal.writelines(json.dumps(record) + "\n" for record in records)


def run(*command):
    """Returns the output, and the processor time, which other work on the machine barely changes."""
    began = os.times().children_user
    result = subprocess.run(
        [os.environ["PROGRAM"], *command], stdout=subprocess.PIPE, text=True, env={**os.environ, "TZ": "UTC"}
    )
    seconds = os.times().children_user - began
    print(f"{command[0]}: {len(records)} records in {seconds:.1f} s")
    return result.stdout, seconds


save_journal()
plain_map, plain_seconds = run("map")
table = plain_map.split("\n\n")[0].splitlines()[2:]
found = {tuple(row.split()[:2]) for row in table}
assert found == flows, f"missing: {flows - found}, made up: {found - flows}"

overdue = [line.split()[-1] for line in run("check")[0].splitlines() if line.startswith("OVERDUE")]
assert overdue == ["out/d7.pdf"], overdue

# Each kind of record that piles up over a year, and has nothing to do with any flow.
times = [rng.uniform(start, end - 4 * DAY) for _ in range(20_000)]
clutter = {
    "files that were saved once": [
        {"type": "updated", "at": stamp(at), "file": f"docs/once{n:05}"} for n, at in enumerate(times)
    ],
    "files that were edited for a day or two": [
        {"type": "updated", "at": stamp(at + edit * 9 * HOUR), "file": f"docs/draft{n:05}"}
        for n, at in enumerate(times[:5000])
        for edit in range(3)
    ],
    "files that were held open": [
        {"type": "unwatched", "path": f"docs/once{n:05}", "from": stamp(at), "to": stamp(at + HOUR)}
        for n, at in enumerate(times[:1000])
    ],
    "files that changed unseen": [
        {"type": "missed", "at": stamp(at), "file": f"share/f{n:05}", "from": stamp(at), "to": stamp(at + MINUTE)}
        for n, at in enumerate(times)
    ],
}
for kind, more in clutter.items():
    records += more
    save_journal()
    cluttered_map, seconds = run("map")
    assert cluttered_map == plain_map, f"{kind} changed the map"
    assert seconds < 4 * plain_seconds, f"{kind} slowed the map from {plain_seconds:.1f} s to {seconds:.1f} s"
