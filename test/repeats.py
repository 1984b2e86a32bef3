#!/usr/bin/env python3
"""Runs the built program on plants whose streams are weighed thousands of times."""
import itertools
import math
import random
from dataclasses import astuple

from program import Report

MAX_SECONDS = 20
STREAMS = [
    ("feed", "outside -> screen", 20),
    ("fiber", "screen -> outside", 14),
    ("unders", "screen -> optical", 8),
    ("bottles", "optical -> outside", 6),
    ("rejects", "optical -> screen", 2),
]
LAYOUT = ["machines screen optical"] + [f"stream {name} {ends}" for name, ends, _ in STREAMS]


def check_log_of_sound_scales():
    """Five belt scales log 800 readings each. By chance, a few of those are over the threshold."""
    rng = random.Random(1)
    lines = LAYOUT.copy()
    for name, _, flow in STREAMS * 800:
        lines.append(f"weigh {name} total {rng.gauss(flow, 0.3):.2f} +- 0.3")

    report = Report(lines, max_seconds=MAX_SECONDS)
    assert [round(float(row.amount), 1) for row in report.flows] == [flow for *_, flow in STREAMS]
    assert 2 < sum(row.is_suspect for row in report.weighings) < 30


def check_log_with_faults(gains, wild, blamed):
    """Five scales log 800 noisy readings each, times their gains, after some near-zero ones. Those
    are named, and so are the blamed scales' readings, and otherwise only the few that noise puts
    over the threshold.
    """
    rng = random.Random(1)
    lines = LAYOUT + [f"weigh {name} total 0.01 +- 2%" for name in wild]
    for name, _, flow in STREAMS * 800:
        lines.append(f"weigh {name} total {flow * gains.get(name, 1) * rng.gauss(1, 0.02)} +- 2%")

    weighings = Report(lines, max_seconds=MAX_SECONDS).weighings
    assert all(row.is_suspect for row in weighings[:len(wild)])
    for name, *_ in STREAMS:
        count = sum(row.stream == name and row.is_suspect for row in weighings[len(wild):])
        assert count == 800 if name in blamed else count < 10, (gains, wild, name, count)


def check_random_plant(rng):
    """However thousands of weighings are spread over a few flows, the run is quick, and the flows
    are those that each one's weighted mean would give. Some readings are faulty, and are dropped.
    """
    stops = ["outside"] + rng.choices("abc", k=rng.randint(1, 4))
    layout = ["materials paper pet", "machines a b c"]
    layout += [f"stream {at} {stop} -> {stops[at - 1]}" for at, stop in enumerate(stops)]
    truth = {"total": 50, "paper": 30, "pet": 20}
    flows = rng.sample(list(itertools.product(range(len(stops)), truth)), rng.randint(1, 6))
    weighings = []
    for stream, part in rng.choices(flows, [rng.random() ** 3 for _ in flows], k=3000):
        uncertainty = 10 ** rng.uniform(-1, 1)
        error = rng.uniform(-1, 1) + (50 if rng.random() < 0.003 else 0)
        weighings.append((stream, part, truth[part] + error * uncertainty, uncertainty))

    def report_on(weighings):
        lines = layout + ["weigh {} {} {} +- {}".format(*weighing) for weighing in weighings]
        return Report(lines, "--drop-suspects", "--decimals", "12", max_seconds=MAX_SECONDS)

    report = report_on(weighings)
    kept = []
    for (stream, part, reading, uncertainty), row in zip(weighings, report.weighings):
        assert (row.adjustment == "dropped") == (reading - truth[part] > 40 * uncertainty)
        if row.adjustment != "dropped":
            kept.append(((stream, part), reading, uncertainty ** -2))

    means = []
    for flow, repeats in itertools.groupby(sorted(kept), key=lambda each: each[0]):
        _, readings, weights = zip(*repeats)
        mean = sum(reading * weight for reading, weight in zip(readings, weights)) / sum(weights)
        means.append((*flow, mean, sum(weights) ** -0.5))
    for row, expected in zip(report.flows, report_on(means).flows, strict=True):
        for shown, right in zip(astuple(row), astuple(expected), strict=True):
            assert shown == right or math.isclose(float(shown), float(right), abs_tol=1e-9)


for seed in range(8):
    try:
        check_random_plant(random.Random(seed))
    except AssertionError as error:
        raise AssertionError(f"the plant from seed {seed} failed") from error
check_log_of_sound_scales()
check_log_with_faults({}, ["feed"] * 2, blamed=[])
check_log_with_faults({}, ["feed", "feed", "fiber", "bottles"], blamed=[])
check_log_with_faults({"fiber": 1.3}, [], blamed=["feed", "fiber"])
check_log_with_faults({"feed": 0.0005}, [], blamed=["feed", "fiber"])
check_log_with_faults({"bottles": 0.5}, [], blamed=["bottles"])
check_log_with_faults({"bottles": 0.5}, ["feed", "fiber"], blamed=["bottles"])
