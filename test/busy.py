#!/usr/bin/env python3
"""Keeps files busy on the real kernel, to see that the watcher doesn't get in a script's way."""
import os
import subprocess
import time

QUICK = os.O_WRONLY | os.O_NONBLOCK


def reopen_new_files():
    """Opens each new file again within 0.3 ms, as `truncate` does. A failure raises an error."""
    for n in range(10_000):
        path = f"office/new{n}x"
        os.close(os.open(path, os.O_WRONLY | os.O_CREAT))
        until = time.perf_counter() + n % 300 / 1e6
        while time.perf_counter() < until:
            pass
        os.close(os.open(path, QUICK))


os.mkdir("office")
command = [os.environ["PROGRAM"], "watch", "office", "--settle", "2s", "--survey-every", "500ms"]
watcher = subprocess.Popen(command, stderr=subprocess.PIPE, text=True)
try:
    assert "watching" in watcher.stderr.readline()
    reopen_new_files()
    assert watcher.poll() is None
finally:
    watcher.kill()
    watcher.wait()
