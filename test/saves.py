#!/usr/bin/env python3
"""Saves files slowly on the real kernel, to see that each is one update, and only once it's closed."""
import json
import os
import subprocess
import time

FALSE_ENDS = {
    "plain": lambda path: None,
    "renamed": lambda path: os.rename(path + ".tmp", path),
    "touched": lambda path: subprocess.run(["touch", path], check=True),
    "reopened": lambda path: open(path, "a").close(),
}


def updates():
    with open(".upnext/journal.jsonl") as journal:
        records = [json.loads(line) for line in journal if line.endswith("\n")]
    return sorted(record["file"] for record in records if record["type"] == "updated")


def pass_marker(name):
    """Waits until a new file is recorded, by when everything before it has had time to settle."""
    with open(f"office/{name}", "w") as marker:
        marker.write("x")
    deadline = time.monotonic() + 30
    while name not in updates():
        assert time.monotonic() < deadline, f"{name} wasn't recorded"
        time.sleep(0.1)


os.mkdir("office")
command = [os.environ["PROGRAM"], "watch", "office", "--settle", "1s"]
watcher = subprocess.Popen(command, stderr=subprocess.PIPE, text=True)
try:
    assert "watching" in watcher.stderr.readline()
    files = []
    for name, false_end in FALSE_ENDS.items():
        files.append(open(f"office/{name}" + (".tmp" if name == "renamed" else ""), "wb", buffering=0))
        files[-1].write(b"first half\n")
        false_end(f"office/{name}")

    pass_marker("during")
    assert updates() == ["during"], updates()

    for file in files:
        file.write(b"second half\n")
        file.close()

    pass_marker("after")
    assert updates() == sorted(["during", "after", *FALSE_ENDS]), updates()

    # Each `ln -sf` is one update, though the link is made under another name.
    for count in range(1, 5):
        subprocess.run(["ln", "-sf", f"census_{count}.pdf", "office/latest.pdf"], check=True)
        pass_marker(f"link{count}")
        assert updates().count("latest.pdf") == count, updates()
finally:
    watcher.kill()
    watcher.wait()
