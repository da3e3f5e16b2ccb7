#!/usr/bin/env python3
"""Times the cases in README.md's table, and fails if one takes three times what that says.

    stet build && PROGRAM=tmp/main slow/timings.py
"""
import pathlib
import sys
import time

sys.path.insert(0, str(pathlib.Path(__file__).resolve().parent.parent / "test"))
from recordings import confirm_relief, overlapping, runs, scattered, thread


def timed(title, threads, cpu_count, seconds):
    start = time.monotonic()
    added = confirm_relief(threads, cpu_count, seconds=3 * seconds)
    took = time.monotonic() - start
    print(f"{len(threads)} threads, {title}: {added} suggestions in {took:.1f} s", flush=True)


timed("short runs", overlapping(2000, 50, runs(4, among=32)), 64, seconds=1)
timed("short runs", overlapping(20_000, 13, runs(4, among=128)), 256, seconds=4)
timed("short runs", overlapping(20_000, 20, runs(4, among=128)), 256, seconds=90)
timed("scattered", overlapping(20_000, 20, scattered(4, among=128)), 256, seconds=200)
timed("long runs", overlapping(20_000, 13, runs(64, among=128)), 256, seconds=17)
timed("one pile", {id: thread(id, 1000, "0") for id in range(1, 5002)}, 8192, seconds=60)
