#!/usr/bin/env python3
"""Watches with a journal that a year of odds and ends has cluttered, to see that it keeps its sight."""
import json
import os
import subprocess
import time

DAY = 86400
start = time.time() - 400 * DAY


def stamp(seconds):
    return time.strftime("%Y-%m-%dT%H:%M:%SZ", time.gmtime(seconds))


# Staff saved 20,000 files once each, and left a spreadsheet open for an hour each day.
records = [{"type": "updated", "at": stamp(start + n * 1500), "file": f"docs/once{n:05}"} for n in range(20_000)]
records += [
    {"type": "unwatched", "path": "budget.xlsx", "from": stamp(at), "to": stamp(at + 3600)}
    for at in (start + day * DAY for day in range(365))
]
os.mkdir("office")
os.mkdir(".upnext")
with open(".upnext/journal.jsonl", "w") as journal:
    journal.writelines(json.dumps(record) + "\n" for record in records)

command = [os.environ["PROGRAM"], "watch", "office", "--settle", "1s", "--survey-every", "1s"]
watcher = subprocess.Popen(command, stderr=subprocess.PIPE, text=True)
try:
    assert "watching" in watcher.stderr.readline()
    time.sleep(2)  # By now it's looking for overdue reports.
    with open("office/report", "w") as report:
        report.write("x")
    deadline = time.monotonic() + 20
    while '"report"' not in open(".upnext/journal.jsonl").read():
        assert time.monotonic() < deadline, "the report wasn't recorded"
        time.sleep(0.2)
finally:
    watcher.kill()
    watcher.wait()

assert watcher.stderr.read() == ""
