#!/usr/bin/env python3
"""Runs test/large.py, and then renames its series. Run it in an empty folder, with $PROGRAM set."""
import json
import pathlib
import re
import runpy

large = runpy.run_path(str(pathlib.Path(__file__).parent.parent / "test/large.py"))
records, run, plain_map, plain_seconds = (large[name] for name in ("records", "run", "plain_map", "plain_seconds"))
plain_check, plain_status = run("check")[0], run("status")[0]

# Until July, every series was in another folder, and so was the clutter.
current_names = {}
for record in records:
    if record["type"] == "updated" and record["at"] < "2025-07":
        name = re.sub(r"_\d{8}", "_{date}", record["file"])
        current_names["old/" + name] = name
        record["file"] = "old/" + record["file"]
large["save_journal"]()

# One of them goes through the command.
del current_names["old/out/d7.pdf"]
with open(".upnext/renamed.json", "w") as renamed:
    json.dump({"current_names": current_names}, renamed)
assert run("rename", "old/out/d7.pdf", "out/d7.pdf")[0] == "Renamed: old/out/d7.pdf is now out/d7.pdf\n"

renamed_map, seconds = run("map")
assert renamed_map == plain_map and run("check")[0] == plain_check and run("status")[0] == plain_status
assert seconds < 4 * plain_seconds, f"{len(current_names)} renames slowed the map to {seconds:.1f} s"
