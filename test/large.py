#!/usr/bin/env python3
"""Runs the built program on a large recirculating plant with planted faults, and times a
hundred figures on it.

usage: large.py [MACHINES MATERIALS FAULTS]
"""
import random
import re
import sys
from collections import defaultdict
from dataclasses import dataclass

from program import Report, run

THRESHOLD = ["--threshold", "5"]
WITHOUT_SUSPECTS = [*THRESHOLD, "--drop-suspects", "--decimals", "6"]


@dataclass
class Plant:
    lines: list
    materials: list
    streams: list
    true_flows: dict  # by stream and part
    faults: list  # the faulty weighings' positions


def random_routes(rng, machines, materials):
    """Returns what each stream carries, as a sum of routes. Some steps go back, to make loops."""
    carried = defaultdict(lambda: dict.fromkeys(materials, 0.0))
    for last in range(len(machines)):
        route = [0]
        while route[-1] < last:
            route.append(min(last, max(0, route[-1] + rng.choice([1, 1, 1, 2, 2, -3]))))
        stops = ["outside"] + [machines[index] for index in route] + ["outside"]
        amounts = {material: rng.uniform(1, 10) for material in materials}
        for source, target in zip(stops, stops[1:]):
            for material in materials:
                carried[source, target][material] += amounts[material]
    return carried


def random_plant(rng, machine_count, material_count, fault_count):
    machines = [f"m{index}" for index in range(machine_count)]
    materials = [f"k{index}" for index in range(material_count)]
    lines = [f"materials {' '.join(materials)}", f"machines {' '.join(machines)}"]
    streams, weighings, true_flows = [], [], {}
    for (source, target), amounts in random_routes(rng, machines, materials).items():
        stream = f"{source}-{target}"
        streams.append(stream)
        lines.append(f"stream {stream} {source} -> {target}")
        for part, amount in [("total", sum(amounts.values())), *amounts.items()]:
            true_flows[stream, part] = amount
            if rng.random() < 0.8:
                uncertainty = rng.uniform(0.1, 1)
                weighings.append((stream, part, rng.gauss(amount, uncertainty), uncertainty))

    faults = rng.sample(range(len(weighings)), fault_count)
    for index, (stream, part, reading, uncertainty) in enumerate(weighings):
        if index in faults:
            # The sizes differ, since equal errors along a route would look just like a real flow.
            reading += rng.uniform(50, 500)
        lines.append(f"weigh {stream} {part} {reading} +- {uncertainty} scale scale{index}")
    return Plant(lines, materials, streams, true_flows, faults)


def hundred_figures(rng, plant, stream_count):
    def some(names, count):
        return " + ".join(rng.sample(names, min(count, len(names))))

    figures = []
    for _ in range(50):
        streams, sources, targets = (some(plant.streams, stream_count) for _ in range(3))
        figures.append(f"purity {some(plant.materials, 4)} in {streams}")
        figures.append(f"recovery total from {sources} to {targets}")
    return [f"{figure} at least 50%" for figure in figures]


def check_faults_are_named(plant, report):
    assert report.exit_code == (1 if plant.faults else 0)
    for index in plant.faults:
        assert report.weighings[index].is_suspect, report.weighings[index]
    assert sum(row.is_suspect for row in report.weighings) <= 4 * len(plant.faults)
    if len(report.weighings) > 300:
        assert report.is_complete == (len(plant.faults) <= 1)


def check_brief_line(plant, report):
    """It names the same suspects as the report, and keeps its warning."""
    brief = run(plant.lines, *WITHOUT_SUSPECTS, "--brief")
    assert brief.exit_code == report.exit_code
    assert brief.output.endswith("\n") and brief.output.count("\n") == 1
    suspects = [scale for heading in report.headings for scale in heading.suspects]
    assert sorted(re.findall(r"scale\d+", brief.output)) == sorted(suspects)
    assert ("not every set" in brief.output) == (not report.is_complete)


def check_flows(plant, report):
    """With honest noise, each is near the truth, and its error is as large as the report says."""
    errors = [
        (float(row.amount) - plant.true_flows[row.stream, row.part]) / float(row.uncertainty)
        for row in report.flows
        if row.amount != "undetermined"
    ]
    assert len(errors) > 0.9 * len(plant.true_flows)
    assert max(map(abs, errors)) < 5
    assert 0.8 < sum(error * error for error in errors) / len(errors) < 1.2


def check_time_of_figures(rng, plant):
    """The suspects are kept, so that the figures have to be worked out without them too."""
    def seconds_with(figures):
        report = Report(plant.lines + figures, *THRESHOLD)
        assert report.exit_code == (1 if plant.faults else 0)
        assert [row.target for row in report.figures] == ["at least 50%"] * len(figures)
        return report.seconds

    # A busy machine only ever adds time, so this compares the quickest of several runs.
    inputs = [[], hundred_figures(rng, plant, 2), hundred_figures(rng, plant, 60)]
    rounds = [[seconds_with(figures) for figures in inputs] for _ in range(5)]
    plain, short_lists, long_lists = map(min, zip(*rounds))
    print(f"plain: {plain:.2f} s, short lists: {short_lists:.2f} s, long lists: {long_lists:.2f} s")
    assert max(short_lists, long_lists) <= 2 * plain


def main():
    rng = random.Random(1)
    plant = random_plant(rng, *map(int, sys.argv[1:] or [60, 8, 5]))
    report = Report(plant.lines, *WITHOUT_SUSPECTS)
    size = f"{len(plant.streams)} streams, {len(report.weighings)} weighings"
    print(f"{size}: {report.seconds:.1f} s")
    check_faults_are_named(plant, report)
    check_brief_line(plant, report)
    check_flows(plant, report)
    check_time_of_figures(rng, plant)


main()
