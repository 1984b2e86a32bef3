#!/usr/bin/env python3
"""Runs the built program on plants whose streams are weighed thousands of times."""
import os
import random
import resource
import subprocess


def report(lines, *options):
    """Returns the rows of the report's two tables. A run gets 20 s of processor time."""
    run = subprocess.run(
        [os.environ["PROGRAM"], *options], input="\n".join(lines), capture_output=True, text=True,
        preexec_fn=lambda: resource.setrlimit(resource.RLIMIT_CPU, (20, 20)),
    )
    assert run.returncode in (0, 1), run.stderr or "it ran out of time"
    flows, weighings, _ = (section.splitlines() for section in run.stdout.split("\n\n"))
    return [row.split() for row in flows[2:]], [row.split() for row in weighings[2:-1]]


def check_log_of_sound_scales():
    """Five belt scales log 800 readings each. By chance, a few of those are over the threshold."""
    streams = [
        ("feed", "outside -> screen", 20),
        ("fiber", "screen -> outside", 14),
        ("unders", "screen -> optical", 8),
        ("bottles", "optical -> outside", 6),
        ("rejects", "optical -> screen", 2),
    ]
    rng = random.Random(1)
    lines = ["machines screen optical"] + [f"stream {name} {ends}" for name, ends, _ in streams]
    for name, _, flow in streams * 800:
        lines.append(f"weigh {name} total {rng.gauss(flow, 0.3):.2f} +- 0.3")

    flows, weighings = report(lines)
    assert [round(float(row[2]), 1) for row in flows] == [flow for *_, flow in streams]
    assert 2 < sum(row[-1] == "suspect" for row in weighings) < 30


check_log_of_sound_scales()
