#!/usr/bin/env python3
"""Runs the built program on a large recirculating plant with planted faults, and times a
hundred figures on it.

usage: large.py [MACHINES MATERIALS FAULTS]
"""
import os
import random
import re
import resource
import subprocess
import sys
import time
from collections import defaultdict

machine_count, material_count, fault_count = map(int, sys.argv[1:] or [60, 8, 5])
rng = random.Random(1)
machines = [f"m{index}" for index in range(machine_count)]
materials = [f"k{index}" for index in range(material_count)]

# The true flows are a sum of routes through the plant. Some steps go back, which makes loops.
truth = defaultdict(lambda: dict.fromkeys(materials, 0.0))
for last in range(machine_count):
    route = [0]
    while route[-1] < last:
        route.append(min(last, max(0, route[-1] + rng.choice([1, 1, 1, 2, 2, -3]))))
    stops = ["outside"] + [machines[index] for index in route] + ["outside"]
    amounts = {material: rng.uniform(1, 10) for material in materials}
    for source, target in zip(stops, stops[1:]):
        for material in materials:
            truth[source, target][material] += amounts[material]

lines = [f"materials {' '.join(materials)}", f"machines {' '.join(machines)}"]
weighings, true_flow = [], {}
for (source, target), amounts in truth.items():
    stream = f"{source}-{target}"
    lines.append(f"stream {stream} {source} -> {target}")
    for part, amount in [("total", sum(amounts.values())), *amounts.items()]:
        true_flow[stream, part] = amount
        if rng.random() < 0.8:
            uncertainty = rng.uniform(0.1, 1)
            weighings.append([stream, part, rng.gauss(amount, uncertainty), uncertainty])

faults = rng.sample(range(len(weighings)), fault_count)
for index, (stream, part, reading, uncertainty) in enumerate(weighings):
    if index in faults:
        # The sizes differ, since equal errors along a route would look just like a real flow.
        reading += rng.uniform(50, 500)
    lines.append(f"weigh {stream} {part} {reading} +- {uncertainty} scale scale{index}")

started = time.monotonic()
run = subprocess.run(
    [os.environ["PROGRAM"], "--threshold", "5", "--drop-suspects", "--decimals", "6"],
    input="\n".join(lines), capture_output=True, text=True,
)
print(f"{len(truth)} streams, {len(weighings)} weighings: {time.monotonic() - started:.1f} s")
assert run.returncode == (1 if faults else 0), run.stderr
flow_table, weighing_table, verdict = run.stdout.split("\n\n")

rows = [row.split() for row in weighing_table.splitlines()[2:-1]]
for index in faults:
    assert rows[index][-1] == "suspect", rows[index]
assert sum(row[-1] == "suspect" for row in rows) <= 4 * fault_count
if len(weighings) > 300:
    assert ("Not every set of scales was tried" in verdict) == (fault_count > 1)

# The one line names the same suspects, and keeps the report's warning.
brief = subprocess.run(
    run.args + ["--brief"], input="\n".join(lines), capture_output=True, text=True,
)
assert brief.returncode == run.returncode
assert brief.stdout.endswith("\n") and brief.stdout.count("\n") == 1
assert sorted(re.findall(r"scale\d+", brief.stdout)) == sorted(re.findall(r"scale\d+", verdict))
assert ("not every set" in brief.stdout) == ("Not every set" in verdict)

# With honest noise, each flow is near the truth, and its error is as large as the report says.
errors = []
for stream, part, flow, *rest in (row.split() for row in flow_table.splitlines()[2:]):
    if flow != "undetermined":
        errors.append((float(flow) - true_flow[stream, part]) / float(rest[0]))
assert len(errors) > 0.9 * len(true_flow)
assert max(map(abs, errors)) < 5
assert 0.8 < sum(error * error for error in errors) / len(errors) < 1.2


def hundred_figures(stream_count):
    def some(names, count):
        return " + ".join(rng.sample(names, min(count, len(names))))

    names = [f"{source}-{target}" for source, target in truth]
    figures = []
    for _ in range(50):
        streams, sources, targets = (some(names, stream_count) for _ in range(3))
        figures.append(f"purity {some(materials, 4)} in {streams}")
        figures.append(f"recovery total from {sources} to {targets}")
    return [f"{figure} at least 50%" for figure in figures]


def processor_time(figures):
    """The suspects are kept, so that the figures have to be worked out without them too."""
    before = resource.getrusage(resource.RUSAGE_CHILDREN)
    timed = subprocess.run(
        [os.environ["PROGRAM"], "--threshold", "5"],
        input="\n".join(lines + figures), capture_output=True, text=True,
    )
    after = resource.getrusage(resource.RUSAGE_CHILDREN)
    assert (timed.returncode, timed.stdout.count("at least 50%")) == (run.returncode, len(figures))
    return after.ru_utime + after.ru_stime - before.ru_utime - before.ru_stime


# A busy machine only ever adds time, so this compares the quickest of several runs.
inputs = [[], hundred_figures(2), hundred_figures(60)]
rounds = [[processor_time(figures) for figures in inputs] for _ in range(5)]
plain, short_lists, long_lists = map(min, zip(*rounds))
print(f"plain: {plain:.2f} s, short lists: {short_lists:.2f} s, long lists: {long_lists:.2f} s")
assert max(short_lists, long_lists) <= 2 * plain
