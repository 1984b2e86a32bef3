#!/usr/bin/env python3
"""Runs the built program on the hardest plants that it has to search in full: 100 weighings, of
which three are faulty.
"""
import itertools
import random

from program import Report

rng = random.Random(1)


def headings(streams, is_complete=True):
    """Takes (source, target, reading, uncertainty) for each stream. Returns the headings."""
    assert len(streams) == 100
    machines = sorted({end for stream in streams for end in stream[:2]} - {"outside"})
    lines = [f"machines {' '.join(machines)}"]
    for index, (source, target, reading, uncertainty) in enumerate(streams):
        lines.append(f"stream s{index} {source} -> {target}")
        lines.append(f"weigh s{index} total {reading} +- {uncertainty}")

    report = Report(lines, max_seconds=10)
    print(f"{report.seconds:.1f} s")
    assert report.exit_code == 1 and report.is_complete == is_complete
    return [heading.text for heading in report.headings]


def chain(source, target, name, readings):
    stops = [source] + [f"{name}{index}" for index in range(1, len(readings))] + [target]
    return [(*ends, reading, 1) for ends, reading in zip(zip(stops, stops[1:]), readings)]


def long_line(errors):
    """Each of the 99 machines is a check, which makes every fit as slow as it can be."""
    readings = [100 + rng.uniform(-1, 1) for _ in range(100)]
    for index, error in zip(rng.sample(range(100), len(errors)), errors):
        readings[index] += error
    return chain("outside", "outside", "m", readings)


def side_by_side(sources, targets, total, count):
    ends = itertools.islice(itertools.cycle(itertools.product(sources, targets)), count)
    return [(source, target, total / count, 1) for source, target in ends]


def twins():
    """Three machines lose material, and nothing tells any of a machine's streams from another."""
    streams = []
    for machine, count in [("a", 16), ("b", 16), ("c", 17)]:
        streams += side_by_side(["outside"], [machine], 1000, count)
        streams += side_by_side([machine], ["outside"], 900, 33 - count)
    return streams + [("outside", "outside", 1, 1)]


def nearly_twins():
    """The same, but each machine is several, with scales between them too rough to help."""
    streams = []
    for machine in "abc":
        parts = [f"{machine}{index}" for index in range(5)]
        streams += [(source, target, 10, 1000) for source, target in zip(parts, parts[1:])]
        streams += side_by_side(["outside"], parts, 1000, 15)
        streams += side_by_side(parts, ["outside"], 900, 14)
    return streams + [("outside", "outside", 1, 1)]


def tangle():
    """Four such machines, each joined to every other. Some 44,000 sets of three explain it."""
    machines = [[f"{machine}{index}" for index in range(4)] for machine in "abcd"]
    streams = []
    for parts in machines:
        streams += [(source, target, 10, 1e5) for source, target in zip(parts, parts[1:] + parts[:1])]
    for one, other in itertools.combinations(machines, 2):
        for ends in list(itertools.product(one, other))[:14]:
            streams.append((*rng.sample(ends, 2), rng.uniform(0, 1000), 1))
    return streams


assert headings(long_line([5, 6, -7])) == ["Faulty:"] * 3
assert headings(long_line([5, 1e4, -1e9])) == ["Faulty:"] * 3
assert headings(long_line([6] * 10), is_complete=False) == ["Faulty:"] * 10
assert headings(twins()) == ["The data can't tell which 1 of these 33 is faulty:"] * 3
assert headings(nearly_twins()) == ["The data can't tell which 1 of these 29 is faulty:"] * 3
assert headings(tangle()) == ["The data can't tell which 3 of these 84 are faulty:"]
