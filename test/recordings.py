"""Makes large recordings, and confirms what the built tool says about them."""
import json
import os
import random
import re
import subprocess


def check(threads, cpu_count, *options, seconds=50, **fields):
    return check_series([threads], cpu_count, *options, seconds=seconds, **fields)


def check_series(windows, cpu_count, *options, seconds=50, **fields):
    fields.update(online=f"0-{cpu_count - 1}")
    recording = "".join(json.dumps({**fields, "threads": list(one.values())}) for one in windows)
    command = [os.environ["PROGRAM"], "check", "--from", "-", *options]
    return subprocess.run(command, input=recording, capture_output=True, text=True, timeout=seconds)


def thread(id, demand, allowed, name="worker"):
    return dict(
        id=id, name=name, process_id=id, process_name=name, ran=demand, waited=0, allowed=allowed
    )


def expand(cpus):
    ranges = [part.split("-") for part in cpus.split(",")]
    return {cpu for ends in ranges for cpu in range(int(ends[0]), int(ends[-1]) + 1)}


def confirm_groups(windows, report):
    """Each group has to ask for more than its threads' processors have, in its own window."""
    groups = re.findall(r"^(?:Window (\d+).*\n)?(Overloaded.*)\n.*\n((?:.+\n)+)", report, re.M)
    assert groups and len(groups) == report.count("Overloaded")
    for number, heading, rows in groups:
        threads = windows[int(number or 1) - 1]
        members = [threads[id] for id in {int(row.split()[0]) for row in rows.splitlines()}]
        demand = sum(member["ran"] for member in members)
        capacity = 1000 * len(set().union(*(expand(member["allowed"]) for member in members)))
        assert demand > capacity and f"Demand {demand}, capacity {capacity}," in heading, heading


def confirm_relief(windows, cpu_count, *options, seconds=50):
    """Every window has to fit once the commands are run. Returns how many permissions they add."""
    result = check_series(windows, cpu_count, *options, seconds=seconds)
    assert result.returncode == 1 and "all the demand fits" in result.stdout, result.stderr
    confirm_groups(windows, result.stdout)

    added = 0
    for cpus, id in re.findall(r"taskset -pc (\S+) (\d+)", result.stdout):
        widened = windows[-1][int(id)]
        assert widened["name"] != "sensor" and expand(cpus) > expand(widened["allowed"])
        added += len(expand(cpus) - expand(widened["allowed"]))
        for threads in windows:
            threads[int(id)]["allowed"] = cpus
    assert check_series(windows, cpu_count).returncode == 0
    return added


def series(most_demand, choose_set):
    """600 windows of the same 500 threads. `most_demand` is given each window's position."""
    rng = random.Random(1)
    sets = {id: choose_set(rng) for id in range(1, 501)}
    return [
        {id: thread(id, rng.randint(0, most_demand(at)), allowed) for id, allowed in sets.items()}
        for at in range(600)
    ]


def overlapping(count, most_demand, choose_set):
    rng = random.Random(1)
    ids = range(1, count + 1)
    return {id: thread(id, rng.randint(0, most_demand), choose_set(rng)) for id in ids}


def runs(longest, among):
    def choose(rng):
        more = rng.randrange(longest)
        first = rng.randrange(among - more)
        return f"{first}-{first + more}"

    return choose


def scattered(most, among):
    return lambda rng: ",".join(map(str, rng.sample(range(among), rng.randint(1, most))))
