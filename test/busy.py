#!/usr/bin/env python3
"""Keeps files busy on the real kernel, to see that the watcher doesn't get in a script's way."""
import ctypes
import json
import os
import struct
import subprocess
import time

QUICK = os.O_WRONLY | os.O_NONBLOCK
SETTLE = 2
IN_CLOSE_NOWRITE, IN_ISDIR = 0x10, 0x40000000


def reopen_new_files():
    """Opens each new file again within 0.3 ms, as `truncate` does. A failure raises an error."""
    for n in range(10_000):
        path = f"office/new{n}x"
        os.close(os.open(path, os.O_WRONLY | os.O_CREAT))
        until = time.perf_counter() + n % 300 / 1e6
        while time.perf_counter() < until:
            pass
        os.close(os.open(path, QUICK))


def append(path):
    with open(path, "a") as file:
        file.write("x")


def reopen(path):
    os.close(os.open(path, QUICK))


def opened_to_read(inotify):
    """The files that were opened since the last call, and not for writing, which only the watcher does."""
    try:
        events = os.read(inotify, 1 << 20)
    except BlockingIOError:
        return
    while events:
        _, mask, _, size = struct.unpack("iIII", events[:16])
        if not mask & IN_ISDIR:
            yield events[16 : 16 + size].rstrip(b"\0")
        events = events[16 + size :]


def updates():
    with open(".upnext/journal.jsonl") as journal:
        records = [json.loads(line) for line in journal if line.endswith("\n")]
    return sorted(record["file"] for record in records if record["type"] == "updated")


def keep_files_busy():
    """However a file arrives and is used, the watcher mustn't even open it until it's left alone."""
    uses = {
        "appended": append,
        "reopened": reopen,
        "truncated": lambda path: os.truncate(path, 1),
        "aliased": lambda path: append(os.path.basename(path)),
    }
    libc = ctypes.CDLL(None)
    inotify = libc.inotify_init1(os.O_NONBLOCK)
    os.mkdir("folder")
    for folder in (b"office", b"folder"):
        assert libc.inotify_add_watch(inotify, folder, IN_CLOSE_NOWRITE) > 0

    files, rounds = {}, [time.monotonic()]
    for name, use in uses.items():
        for way in ("made", "linked", "renamed", "listed"):
            alias = f"{name}_{way}"
            first = {"made": f"office/{alias}", "listed": f"folder/{alias}"}.get(way, f"{alias}.first")
            append(first)
            os.link(first, alias)
            if way in ("linked", "renamed"):
                (os.link if way == "linked" else os.rename)(first, f"office/{alias}")
            files[f"folder/{alias}" if way == "listed" else alias] = use
    os.rename("folder", "office/folder")

    while rounds[-1] < rounds[0] + 3 * SETTLE:
        for name, use in files.items():
            use(f"office/{name}")
        opened = list(opened_to_read(inotify))
        rounds.append(time.monotonic())
        if rounds[-1] - rounds[-3:][0] > SETTLE * 0.9:
            return  # This script was held up, so the files were left alone after all.
        assert not opened, opened
        time.sleep(0.05)

    deadline = time.monotonic() + 30
    while updates() != sorted(files):
        assert time.monotonic() < deadline, f"each should be one update: {updates()}"
        time.sleep(0.1)


os.mkdir("office")
command = [os.environ["PROGRAM"], "watch", "office", "--settle", f"{SETTLE}s", "--survey-every", "500ms"]
watcher = subprocess.Popen(command, stderr=subprocess.PIPE, text=True)
try:
    assert "watching" in watcher.stderr.readline()
    keep_files_busy()
    reopen_new_files()
    assert watcher.poll() is None
finally:
    watcher.kill()
    watcher.wait()
