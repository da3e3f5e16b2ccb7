#!/usr/bin/env python3
"""Crowds a real processor, measures it, runs the suggested command, and measures again."""
import json
import os
import re
import signal
import subprocess
import sys
import time

from recordings import expand

PROGRAM = os.environ["PROGRAM"]
cpus = sorted(os.sched_getaffinity(0))
if len(cpus) < 2:
    with open(os.environ["SKIP_FILE"], "w") as reason:
        reason.write("needs two processors")
    sys.exit(0)

# Each helper says when it's ready, and stops by itself even if this script is killed.
SPIN = """
import signal, sys
signal.alarm(60)
open("/proc/self/comm", "w").write(sys.argv[1])
print(flush=True)
while True: pass
"""
CHURN = """
import os, signal, threading
signal.alarm(60)
print(flush=True)
while True:
    thread = threading.Thread()
    thread.start()
    thread.join()
    if os.fork() == 0: os._exit(0)
    os.wait()
"""
BURSTS = """
import signal, time
signal.alarm(60)
print(flush=True)
while True:
    end = time.monotonic() + 0.3
    while time.monotonic() < end: pass
    time.sleep(1.2)
"""
SHORT_JOBS = """
import os, signal, sys, time
signal.alarm(60)
os.sched_setaffinity(0, [int(sys.argv[1])])
print(flush=True)
while True:
    if os.fork() == 0:
        end = time.monotonic() + 0.02
        while time.monotonic() < end: pass
        os._exit(0)
    os.wait()
"""
TURNS = """
import signal, sys, time
signal.alarm(60)
print(flush=True)
while True:
    time.sleep((float(sys.argv[1]) - time.monotonic()) % 1)
    end = time.monotonic() // 1 + float(sys.argv[2])
    while time.monotonic() < end: pass
"""
SLEEPERS = """
import threading, time
threading.stack_size(1 << 16)
for _ in range(2000): threading.Thread(target=time.sleep, args=[60], daemon=True).start()
print(flush=True)
time.sleep(60)
"""
HEADLESS = """
import ctypes, threading, time
threading.Thread(target=time.sleep, args=[60]).start()
open("/proc/self/comm", "w").write("rig")
print(flush=True)
ctypes.CDLL(None).pthread_exit(None)
"""
WORK_THEN_EXEC = """
import os, threading, time
def work():
    while time.thread_time() < 0.3: pass
    print(flush=True)
    time.sleep(0.25)
    os.execvp("sleep", ["sleep", "60"])
threading.Thread(target=work).start()
time.sleep(60)
"""
helpers = []


def start(code, *arguments):
    helper = subprocess.Popen([sys.executable, "-c", code, *arguments], stdout=subprocess.PIPE)
    helpers.append(helper)
    helper.stdout.readline()
    return helper.pid


def run(*arguments, stdin=None):
    return subprocess.run([PROGRAM, *arguments], input=stdin, capture_output=True, text=True)


def record_all():
    result = run("record", "--window", "500ms")
    assert result.returncode == 0, result
    return json.loads(result.stdout)


def record_series(window, count):
    result = run("record", "--window", window, "--count", str(count))
    assert result.returncode == 0, result
    return [json.loads(text + "]}") for text in result.stdout.split("]}\n")[:-1]]


def stop_helpers():
    while helpers:
        helper = helpers.pop()
        helper.kill()
        helper.wait()


def record(ids):
    return only(ids, record_all())


def only(ids, recording):
    """Keeps only these threads, so that other work on this machine can't change the verdict."""
    del recording["used"]  # It has that other work in it too.
    recording["threads"] = [thread for thread in recording["threads"] if thread["id"] in ids]
    return recording


def check(recording):
    return run("check", "--from", "-", "--fixed", "can) R (rx", stdin=json.dumps(recording))


try:
    # Two that take turns can't run for more than the whole of a window, give or take Linux's steps.
    acquire, _, compress = start(TURNS, "0", "0.3"), start(SLEEPERS), start(TURNS, "0.31", "0.6")
    for pid in acquire, compress:
        os.sched_setaffinity(pid, cpus[:1])
    for window in record_series("200ms", 15):
        pair = only([acquire, compress], window)["threads"]
        assert len(pair) == 2 and sum(thread["ran"] for thread in pair) <= 1100, pair
    stop_helpers()

    fixed, free = start(SPIN, "can) R (rx"), start(SPIN, "logger")
    for pid in fixed, free:
        os.sched_setaffinity(pid, cpus[:1])
    time.sleep(0.2)

    result = run("check", "--window", "500ms")
    assert result.returncode == 1, result
    assert f"logger ({free})" in result.stdout and f"can) R (rx ({fixed})" in result.stdout, result
    assert os.sched_getaffinity(fixed) == os.sched_getaffinity(free) == {cpus[0]}

    recording = record([fixed, free])
    assert [thread["ran"] + thread["waited"] for thread in recording["threads"]] == [1000, 1000]
    assert all(thread["ran"] < 750 for thread in recording["threads"]), recording

    result = check(recording)
    assert result.returncode == 1 and "Demand 2000, capacity 1000" in result.stdout, result
    [command] = [line.split() for line in result.stdout.splitlines() if "taskset" in line]
    assert command[-1] == str(free), command
    subprocess.run(command, check=True, stdout=subprocess.DEVNULL)

    result = check(record([fixed, free]))
    assert result.returncode == 0 and "Fits" in result.stdout, result

    # A logger that works in bursts overloads some windows of a series, and leaves others alone.
    logger = start(BURSTS)
    os.sched_setaffinity(logger, cpus[:1])
    windows = record_series("200ms", 15)
    series = "".join(json.dumps(only([fixed, logger], window)) for window in windows)
    result = run("check", "--from", "-", "--fixed", str(fixed), stdin=series)
    counts = re.match(r"15 windows .*: (\d+) overloaded, 0 in doubt, (\d+) fitting", result.stdout)
    assert result.returncode == 1 and int(counts[1]) > 0 and int(counts[2]) > 0, result
    assert result.stdout.count("Overloaded") == 1, result
    assert re.findall(r"taskset -pc \S+ (\d+)", result.stdout) == [str(logger)], result

    # A pause puts the window that it falls in in doubt.
    command = [PROGRAM, "record", "--window", "300ms", "--count", "4"]
    tool = subprocess.Popen(command, stdout=subprocess.PIPE, text=True)
    helpers.append(tool)
    time.sleep(0.6)
    tool.send_signal(signal.SIGSTOP)
    time.sleep(1)
    tool.send_signal(signal.SIGCONT)
    assert '"overran":true' in tool.communicate()[0] and tool.returncode == 0

    # A process whose first thread has ended keeps its others. One that isn't reaped is gone.
    headless, zombie = start(HEADLESS), start("print(flush=True)")
    os.waitid(os.P_PID, zombie, os.WEXITED | os.WNOWAIT)
    [other] = [one for one in record_all()["threads"] if one["process_id"] in (headless, zombie)]
    assert other["id"] != other["process_id"] == headless and other["process_name"] == "rig", other

    # A second thread works, and then calls exec during the window. None of that work is charged.
    job = start(WORK_THEN_EXEC)
    assert all(thread["ran"] < 200 for thread in record([job])["threads"])

    # Linux cuts this name in the middle of its ü. A mark that missed it would give the exit code 2.
    cut_short = json.dumps(record([start(SPIN, "drehzahlsensorü-rx")]))
    for mark in "drehzahlsensorü-rx", "drehzahlsensorü*", "dreh*":
        result = run("check", "--from", "-", "--fixed", mark, stdin=cut_short)
        assert result.returncode == 0, result

    # Short jobs fill a processor, and the one thread there that lasts has next to no demand.
    parent = start(SHORT_JOBS, str(cpus[-1]))
    recording = record_all()
    recording["threads"] = [thread for thread in recording["threads"] if thread["id"] == parent]
    result = run("check", "--from", "-", stdin=json.dumps(recording))
    doubt = re.search(r"No verdict: uncounted work .* processors? (.*)\.", result.stdout)
    assert result.returncode == 2 and cpus[-1] in expand(doubt[1]), result

    # Threads and processes that end while they're being read mustn't stop a measurement.
    start(CHURN)
    for _ in range(100):
        result = run("record", "--window", "1ms")
        assert result.returncode == 0, result.stderr
    result = run("record", "--window", "1ms", "--count", "100")
    assert result.returncode == 0 and result.stdout.count('"online"') == 100, result.stderr
finally:
    stop_helpers()
