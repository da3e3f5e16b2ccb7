#!/usr/bin/env python3
"""Checks large recordings, and confirms from the report's own text that what it says is true."""
import random

from recordings import check, check_series, confirm_relief
from recordings import overlapping, runs, scattered, series, thread

# 20,000 threads in overlapping sets on half of 256 processors, with some of them fixed.
rng = random.Random(1)
threads = {}
for id in range(1, 20_001):
    first = rng.randrange(120)
    allowed = "0-255" if id % 4 == 0 else f"{first}-{first + rng.randrange(8)}"
    demand = rng.choice([0, 0, 1, 2, 5, rng.randrange(90)])
    threads[id] = thread(id, demand, allowed, "sensor" if id % 5 == 0 else "worker")
confirm_relief([threads], 256, "--fixed", "sensor")

# Long plans for overlapping sets. slow/timings.py has these at ten times the size.
assert confirm_relief([overlapping(2000, 50, runs(4, among=32))], 64) > 300
assert confirm_relief([overlapping(2000, 50, scattered(4, among=32))], 64) > 300

# A pile on one processor, which takes a suggestion for nearly every thread.
confirm_relief([{id: thread(id, 1000, "0") for id in range(1, 501)}], 8192)

# The most threads that Linux can have would take too long here, so this has a twentieth.
result = check({id: thread(id, 1000, "0-3") for id in range(1, 210_001)}, 4)
assert result.returncode == 1 and "Demand 210000000, capacity 4000," in result.stdout
assert "No processor has time to spare." in result.stdout and "taskset" not in result.stdout

# Every one of the most processors that Linux can have is in doubt, and so are all these threads.
threads = {id: thread(id, 0, f"{id % 8191}-{id % 8191 + 1}") for id in range(70_000, 0, -1)}
for each in threads.values():
    each.update(waited=100, cpuset="0-8191")
result = check(threads, 8192, isolated="0-8191", used=[1000] * 8192)
first, *others = [line for line in result.stdout.splitlines() if line.startswith("No verdict")]
assert result.returncode == 2 and first.endswith("crowding processors 0-8191."), result.stderr
assert [int(line.split()[3]) for line in others] == sorted(threads)

# 600 windows of 500 threads, with a burst in every tenth.
assert confirm_relief(series(lambda at: 20 if at % 10 else 40, runs(4, among=8)), 16) > 50

# A long series, in which each window has a thread of its own that crowds the one that lasts.
windows = [{1: thread(1, 600, "0"), id: thread(id, 600, "0")} for id in range(2, 100_002)]
result = check_series(windows, 2, "--fixed", "1")
assert result.returncode == 1 and result.stdout.count("taskset") == 1, result.stderr
assert "Window 1 (also 2-100000):\nOverloaded" in result.stdout
assert "Window 1 (also 2-99999):\nNo added permission" in result.stdout

# Picked windows keep their numbers, which go far beyond any processor's.
result = check_series(windows, 2, "--fixed", "1", "--pick", "9000-99999,8192")
assert result.stdout.startswith("91001 of 100000 windows (8192,9000-99999) on "), result.stderr
assert result.returncode == 1 and "Window 8192 (also 9000-99999):\nOverloaded" in result.stdout
assert "is gone by the last window" in result.stdout and "taskset" not in result.stdout
