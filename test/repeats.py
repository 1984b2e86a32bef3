#!/usr/bin/env python3
"""Runs the built program on plants whose streams are weighed thousands of times."""
import itertools
import math
import os
import random
import resource
import subprocess


def report(lines, *options):
    """Returns the rows of the report's two tables. A run gets 20 s of processor time."""
    run = subprocess.run(
        [os.environ["PROGRAM"], *options], input="\n".join(lines), capture_output=True, text=True,
        preexec_fn=lambda: resource.setrlimit(resource.RLIMIT_CPU, (20, 20)),
    )
    assert run.returncode in (0, 1), run.stderr or "it ran out of time"
    flows, weighings, _ = (section.splitlines() for section in run.stdout.split("\n\n"))
    return [row.split() for row in flows[2:]], [row.split() for row in weighings[2:-1]]


STREAMS = [
    ("feed", "outside -> screen", 20),
    ("fiber", "screen -> outside", 14),
    ("unders", "screen -> optical", 8),
    ("bottles", "optical -> outside", 6),
    ("rejects", "optical -> screen", 2),
]
LAYOUT = ["machines screen optical"] + [f"stream {name} {ends}" for name, ends, _ in STREAMS]


def check_log_of_sound_scales():
    """Five belt scales log 800 readings each. By chance, a few of those are over the threshold."""
    rng = random.Random(1)
    lines = LAYOUT.copy()
    for name, _, flow in STREAMS * 800:
        lines.append(f"weigh {name} total {rng.gauss(flow, 0.3):.2f} +- 0.3")

    flows, weighings = report(lines)
    assert [round(float(row[2]), 1) for row in flows] == [flow for *_, flow in STREAMS]
    assert 2 < sum(row[-1] == "suspect" for row in weighings) < 30


def check_log_with_faults(gains, wild, blamed):
    """Five scales log 800 noisy readings each, times their gains, after some near-zero ones. Those
    are named, and so are the blamed scales' readings, and otherwise only the few that noise puts
    over the threshold.
    """
    rng = random.Random(1)
    lines = LAYOUT + [f"weigh {name} total 0.01 +- 2%" for name in wild]
    for name, _, flow in STREAMS * 800:
        lines.append(f"weigh {name} total {flow * gains.get(name, 1) * rng.gauss(1, 0.02)} +- 2%")

    _, weighings = report(lines)
    assert all(row[-1] == "suspect" for row in weighings[:len(wild)])
    for name, *_ in STREAMS:
        count = sum(row[2] == name and row[-1] == "suspect" for row in weighings[len(wild):])
        assert count == 800 if name in blamed else count < 10, (gains, wild, name, count)


def check_random_plant(rng):
    """However thousands of weighings are spread over a few flows, the run is quick, and the flows
    are those that each one's weighted mean would give. Some readings are faulty, and are dropped.
    """
    stops = ["outside"] + rng.choices("abc", k=rng.randint(1, 4))
    layout = ["materials paper pet", "machines a b c"]
    layout += [f"stream {at} {stop} -> {stops[at - 1]}" for at, stop in enumerate(stops)]
    truth = {"total": 50, "paper": 30, "pet": 20}
    flows = rng.sample(list(itertools.product(range(len(stops)), truth)), rng.randint(1, 6))
    weighings = []
    for stream, part in rng.choices(flows, [rng.random() ** 3 for _ in flows], k=3000):
        uncertainty = 10 ** rng.uniform(-1, 1)
        error = rng.uniform(-1, 1) + (50 if rng.random() < 0.003 else 0)
        weighings.append((stream, part, truth[part] + error * uncertainty, uncertainty))

    def run(weighings):
        lines = layout + ["weigh {} {} {} +- {}".format(*weighing) for weighing in weighings]
        return report(lines, "--drop-suspects", "--decimals", "12")

    flow_rows, weighing_rows = run(weighings)
    kept = []
    for (stream, part, reading, uncertainty), row in zip(weighings, weighing_rows):
        assert ("dropped" in row) == (reading - truth[part] > 40 * uncertainty)
        if "dropped" not in row:
            kept.append(((stream, part), reading, uncertainty ** -2))

    means = []
    for flow, repeats in itertools.groupby(sorted(kept), key=lambda each: each[0]):
        _, readings, weights = zip(*repeats)
        mean = sum(reading * weight for reading, weight in zip(readings, weights)) / sum(weights)
        means.append((*flow, mean, sum(weights) ** -0.5))
    for row, expected in zip(flow_rows, run(means)[0], strict=True):
        for shown, right in zip(row, expected, strict=True):
            assert shown == right or math.isclose(float(shown), float(right), abs_tol=1e-9)


for seed in range(8):
    try:
        check_random_plant(random.Random(seed))
    except AssertionError as error:
        raise AssertionError(f"the plant from seed {seed} failed") from error
check_log_of_sound_scales()
check_log_with_faults({}, ["feed"] * 2, blamed=[])
check_log_with_faults({}, ["feed", "feed", "fiber", "bottles"], blamed=[])
check_log_with_faults({"fiber": 1.3}, [], blamed=["feed", "fiber"])
check_log_with_faults({"feed": 0.0005}, [], blamed=["feed", "fiber"])
check_log_with_faults({"bottles": 0.5}, [], blamed=["bottles"])
check_log_with_faults({"bottles": 0.5}, ["feed", "fiber"], blamed=["bottles"])
