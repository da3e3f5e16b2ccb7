#!/usr/bin/env python3
"""Times the cases in README.md's tables, and fails if one takes three times what that says.

    stet build && PROGRAM=tmp/main slow/timings.py
"""
import pathlib
import sys
import time

sys.path.insert(0, str(pathlib.Path(__file__).resolve().parent.parent / "test"))
from recordings import check_series, confirm_relief
from recordings import overlapping, runs, scattered, series, thread


def timed(title, threads, cpu_count, seconds):
    start = time.monotonic()
    added = confirm_relief([threads], cpu_count, seconds=3 * seconds)
    took = time.monotonic() - start
    print(f"{len(threads)} threads, {title}: {added} suggestions in {took:.1f} s", flush=True)


def timed_series(title, windows, cpu_count, seconds):
    start = time.monotonic()
    added = confirm_relief(windows, cpu_count, seconds=3 * seconds)
    took = time.monotonic() - start
    print(f"600 windows, {title}: {added} suggestions in {took:.1f} s", flush=True)


assert check_series(series(lambda _: 10, runs(4, among=8)), 16, seconds=1.5).returncode == 0
timed_series("bursts", series(lambda at: 20 if at % 10 else 40, runs(4, among=8)), 16, seconds=1.5)
timed_series("all overloaded", series(lambda _: 40, runs(4, among=8)), 16, seconds=5)
timed_series("scattered", series(lambda _: 200, scattered(4, among=32)), 64, seconds=25)

timed("short runs", overlapping(2000, 50, runs(4, among=32)), 64, seconds=1)
timed("short runs", overlapping(20_000, 13, runs(4, among=128)), 256, seconds=4)
timed("short runs", overlapping(20_000, 20, runs(4, among=128)), 256, seconds=90)
timed("scattered", overlapping(20_000, 20, scattered(4, among=128)), 256, seconds=200)
timed("long runs", overlapping(20_000, 13, runs(64, among=128)), 256, seconds=17)
timed("one pile", {id: thread(id, 1000, "0") for id in range(1, 5002)}, 8192, seconds=60)
