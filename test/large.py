#!/usr/bin/env python3
"""Checks large recordings, and confirms from the report's own text that what it says is true."""
import json
import os
import random
import re
import subprocess


def check(threads, cpu_count, *options):
    recording = json.dumps({"online": f"0-{cpu_count - 1}", "threads": list(threads.values())})
    command = [os.environ["PROGRAM"], "check", "--from", "-", *options]
    return subprocess.run(command, input=recording, capture_output=True, text=True, timeout=50)


def thread(id, demand, allowed, name="worker"):
    return dict(
        id=id, name=name, process_id=id, process_name=name, ran=demand, waited=0, allowed=allowed
    )


def expand(cpus):
    ranges = [part.split("-") for part in cpus.split(",")]
    return {cpu for ends in ranges for cpu in range(int(ends[0]), int(ends[-1]) + 1)}


def confirm_relief(threads, cpu_count, *options):
    result = check(threads, cpu_count, *options)
    assert result.returncode == 1, result.stderr
    groups = [part for part in result.stdout.split("\n\n") if part.startswith("Overloaded")]
    assert groups
    for group in groups:
        heading, _, *rows = group.splitlines()
        members = [threads[id] for id in {int(row.split()[0]) for row in rows}]
        demand = sum(member["ran"] for member in members)
        capacity = 1000 * len(set().union(*(expand(member["allowed"]) for member in members)))
        assert demand > capacity and f"Demand {demand}, capacity {capacity}," in heading, heading

    for cpus, id in re.findall(r"taskset -pc (\S+) (\d+)", result.stdout):
        widened = threads[int(id)]
        assert widened["name"] != "sensor" and expand(cpus) > expand(widened["allowed"])
        widened["allowed"] = cpus
    assert check(threads, cpu_count).returncode == 0


# 20,000 threads in overlapping sets on half of 256 processors, with some of them fixed.
rng = random.Random(1)
threads = {}
for id in range(1, 20_001):
    first = rng.randrange(120)
    allowed = "0-255" if id % 4 == 0 else f"{first}-{first + rng.randrange(8)}"
    demand = rng.choice([0, 0, 1, 2, 5, rng.randrange(90)])
    threads[id] = thread(id, demand, allowed, "sensor" if id % 5 == 0 else "worker")
confirm_relief(threads, 256, "--fixed", "sensor")

# A pile on one processor, which takes a suggestion for nearly every thread.
confirm_relief({id: thread(id, 1000, "0") for id in range(1, 501)}, 8192)

# The most threads that Linux can have would take too long here, so this has a twentieth.
result = check({id: thread(id, 1000, "0-3") for id in range(1, 210_001)}, 4)
assert result.returncode == 1 and "Demand 210000000, capacity 4000," in result.stdout
assert "No processor has time to spare." in result.stdout and "taskset" not in result.stdout
