#!/usr/bin/env python3
"""Runs test/large.py, and then confirms its flows. Run it in an empty folder, with $PROGRAM set."""
import json
import pathlib
import runpy

large = runpy.run_path(str(pathlib.Path(__file__).parent.parent / "test/large.py"))
flows, run, plain_map, plain_seconds = (large[name] for name in ("flows", "run", "plain_map", "plain_seconds"))

# Every true flow is confirmed, among all the clutter. One goes through the command.
with open(".upnext/confirmed.json", "w") as confirmed:
    json.dump({"pairs": [[pair, {}] for pair in flows]}, confirmed)
run("confirm", "clean/d7.csv", "out/d7.pdf", "--within", "1h")
confirmed_map, seconds = run("map")
table, rest = confirmed_map.split("\n\n", 1)
assert [tuple(row.split()[:2]) for row in table.splitlines()[2:]] == sorted(flows)
assert rest == "No likely flows yet.\n\n" + plain_map.split("\n\n", 1)[1], rest
assert seconds < 4 * plain_seconds, f"confirming slowed the map from {plain_seconds:.1f} s to {seconds:.1f} s"

warnings = run("check")[0].splitlines()
assert len(warnings) == 4 and warnings[0].endswith("out/d7.pdf"), warnings
assert warnings[2].endswith("; confirmed by staff."), warnings
