#!/usr/bin/env python3
"""Compares the built program with textbook least squares, worked out in exact fractions.

The plants are random, and their uncertainties are up to 14 orders of magnitude apart.
"""
import math
import random
from collections import Counter
from fractions import Fraction

from program import Report


def random_plant(rng):
    """Returns the materials, machines, streams and weighings of a plant made of round trips."""
    materials = ["paper", "pet", "tin"][: rng.randint(1, 3)]
    machines = ["a", "b", "c"][: rng.randint(1, 3)]
    streams = []
    for _ in range(rng.randint(1, 3)):
        stops = rng.choices(["outside"] + machines, k=rng.randint(2, 4))
        streams += [ends for ends in zip(stops, stops[1:] + stops[:1]) if ends not in streams]

    weighings = []
    for _ in range(rng.randint(1, len(streams) * (len(materials) + 1))):
        part = rng.choice(["total"] + materials)
        uncertainty = f"{rng.randint(1, 9)}e{rng.choice([0, 0, rng.randint(-7, 6)])}"
        weighings.append((rng.randrange(len(streams)), part, rng.randint(-5, 200), uncertainty))
    return materials, machines, streams, weighings


def dot(left, right):
    return sum(a * b for a, b in zip(left, right) if a and b)


def row_reduce(rows, width):
    """Returns the reduced rows by their pivots, which are among the first `width` columns."""
    reduced = {}
    for row in rows:
        for pivot, other in reduced.items():
            row = subtract(row, row[pivot], other)
        pivot = next((column for column in range(width) if row[column]), None)
        if pivot is not None:
            row = [Fraction(entry) / row[pivot] for entry in row]
            reduced = {key: subtract(other, other[pivot], row) for key, other in reduced.items()}
            reduced[pivot] = row
    return reduced


def subtract(row, factor, other):
    return [a - factor * b for a, b in zip(row, other)] if factor else row


class Model:
    """Solves Lagrange's conditions, [HᵀWH Bᵀ; B 0] [x; λ] = [HᵀW y; 0], for any readings y."""

    def __init__(self, materials, machines, streams, weighings):
        self.flows = [(index, name) for index in range(len(streams)) for name in materials]
        self.readings = [reading for _, _, reading, _ in weighings]
        self.variances = [Fraction(uncertainty) ** 2 for *_, uncertainty in weighings]
        weighed = [self.selector(stream, part) for stream, part, _, _ in weighings]
        balances = [
            [
                (name == material) * ((streams[at][1] == machine) - (streams[at][0] == machine))
                for at, name in self.flows
            ]
            for machine in machines
            for material in materials
        ]
        rows = []
        for index in range(len(self.flows)):
            pulls = [row[index] / variance for row, variance in zip(weighed, self.variances)]
            normal = [dot(pulls, (row[at] for row in weighed)) for at in range(len(self.flows))]
            rows.append(normal + [balance[index] for balance in balances] + pulls)
        rows += [balance + [0] * (len(balances) + len(weighings)) for balance in balances]
        self.width = len(self.flows) + len(balances)
        self.reduced = row_reduce(rows, self.width)

    def selector(self, stream, part):
        return [int(at == stream and part in ("total", name)) for at, name in self.flows]

    def estimate(self, stream, part):
        """Returns a flow and its variance, or None if it differs from one solution to another."""
        return self.estimate_sum([(1, (stream, part))])

    def estimate_sum(self, terms):
        """The same, for a sum of (sign, flow) terms."""
        row = [0] * (self.width + len(self.readings))
        for sign, flow in terms:
            for column, entry in enumerate(self.selector(*flow)):
                row[column] += sign * entry
        for pivot, other in self.reduced.items():
            row = subtract(row, row[pivot], other)
        if any(row[: self.width]):
            return None
        weights = [-entry for entry in row[self.width :]]
        return dot(weights, self.readings), dot([w * w for w in weights], self.variances)


def determined_sums(model, materials, machines, streams):
    """Yields the undetermined flows of each balance that has them all on one side, with their sum
    and its variance. Those come from the balance's other flows.
    """
    balances = [
        [(1, (at, "total"))] + [(-1, (at, material)) for material in materials]
        for at in range(len(streams))
    ]
    for machine in machines:
        signs = [(target == machine) - (source == machine) for source, target in streams]
        for part in ["total"] + materials:
            balances.append([(sign, (at, part)) for at, sign in enumerate(signs) if sign])

    for balance in balances:
        unknown = {flow: sign for sign, flow in balance if model.estimate(*flow) is None}
        if len(set(unknown.values())) == 1:
            [side] = set(unknown.values())
            others = [(-side * sign, flow) for sign, flow in balance if flow not in unknown]
            yield set(unknown), *model.estimate_sum(others)


def report_on(plant, options, figure_lines=()):
    materials, machines, streams, weighings = plant
    lines = [f"materials {' '.join(materials)}", f"machines {' '.join(machines)}"]
    lines += [f"stream {at} {source} -> {target}" for at, (source, target) in enumerate(streams)]
    lines += ["weigh {} {} {} +- {}".format(*weighing) for weighing in weighings]
    return Report([*lines, *figure_lines], "--decimals", "30", *options)


def report_without_suspects(plant):
    """The threshold is too high to name anyone."""
    report = report_on(plant, ["--threshold", "1e30"])
    assert not report.headings and report.notes[0].startswith("None")
    return report


def compare(plant):
    materials, _, streams, weighings = plant
    model = Model(*plant)
    report = report_without_suspects(plant)
    assert len(report.flows) == len(streams) * (len(materials) + 1)

    for row in report.flows:
        expected = model.estimate(int(row.stream), row.part)
        assert (row.amount == "undetermined") == (expected is None)
        if expected:
            uncertainty = math.sqrt(expected[1])
            assert abs(float(row.amount) - expected[0]) <= 1e-5 * uncertainty
            assert math.isclose(float(row.uncertainty), uncertainty, rel_tol=1e-12)

    for (stream, part, reading, uncertainty), row in zip(weighings, report.weighings, strict=True):
        flow, variance = model.estimate(stream, part)
        assert abs(float(row.adjustment) - (flow - reading)) <= 1e-5 * float(uncertainty)
        spare = Fraction(uncertainty) ** 2 - variance
        if spare:
            assert abs(float(row.disagreement) - abs(flow - reading) / math.sqrt(spare)) <= 0.0051
        else:
            assert row.disagreement == "unchecked"


def compare_marks(plant):
    """Scaling the readings scales each sum, but not its uncertainty. So besides the plant as it is,
    this tries each sum just short of three standard deviations below 0, and just beyond.
    Returns how many of those plants had a mark.
    """
    *layout, weighings = plant
    sums = list(determined_sums(Model(*plant), *layout))
    scales = {1} | {
        Fraction(-deviations * math.sqrt(variance) / amount)
        for _, amount, variance in sums if amount
        for deviations in (2.99, 3.01)
    }
    mark = "negative in sum: check the layout and the scales"
    marked_count = 0
    for scale in scales:
        scaled = [(*flow, float(scale * reading), spread) for *flow, reading, spread in weighings]
        if any(float(spread) < 1e-12 * abs(reading) for *_, reading, spread in scaled):
            continue  # README.md rules these out.
        expected = {
            flow
            for flows, amount, variance in sums
            if scale * amount < 0 and (scale * amount) ** 2 > 9 * variance
            for flow in flows
        }
        for row in report_without_suspects((*layout, scaled)).flows:
            if (int(row.stream), row.part) in expected:
                assert (row.amount, row.mark) == ("undetermined", mark), f"{row} isn't marked"
            elif row.amount == "undetermined":
                assert not row.mark, row
            else:
                assert "sum:" not in row.mark, row
        marked_count += bool(expected)
    return marked_count


def random_figure(rng, materials, streams):
    """Returns a line with no target, and the flows in its top and in its bottom."""
    def some(names):
        return rng.sample(names, rng.choice([1, rng.randint(1, len(names))]))

    def listed(names):
        return " + ".join(map(str, names))

    def flows(indexes, parts):
        return [(at, part) for at in indexes for part in parts]

    parts, sources, targets = some(materials), some(range(len(streams))), some(range(len(streams)))
    if rng.random() < 0.5:
        line = f"purity {listed(parts)} in {listed(sources)}"
        return line, flows(sources, parts), flows(sources, ["total"])
    parts = rng.choice([parts, ["total"]])
    line = f"recovery {listed(parts)} from {listed(sources)} to {listed(targets)}"
    return line, flows(targets, parts), flows(sources, parts)


def estimate_figure(model, top, bottom):
    """Returns a percentage and its variance, or the words that stand in their place."""
    sums = [model.estimate_sum([(1, flow) for flow in flows]) for flows in (top, bottom)]
    if None in sums:
        return "undetermined"
    (top_amount, _), (amount, variance) = sums
    if not is_beyond(amount, 3, variance):
        return "too little flow"
    ratio = top_amount / amount
    gap = [(1, flow) for flow in top] + [(-ratio, flow) for flow in bottom]
    _, spread = model.estimate_sum(gap)
    return 100 * ratio, spread * (100 / amount) ** 2


def is_beyond(gap, deviations, variance):
    return gap > 0 and gap**2 > deviations**2 * variance


def judge(line, estimate, side, target):
    """Returns the verdict from one fit."""
    if isinstance(estimate, str):
        return None
    percent, variance = estimate
    outside = max(-percent, percent - 100) if line.startswith("purity") else -percent
    if is_beyond(outside, 3, variance):
        return "impossible: check the layout and the scales"
    if not is_beyond(abs(percent - target), 2, variance):
        return "too close to call"
    return "met" if (percent > target) == (side == "least") else "missed"


def random_target(rng, line, estimate):
    """Most targets are just short of two standard deviations from the figure, or just beyond."""
    if isinstance(estimate, str):
        return "50"
    percent, variance = estimate
    if not variance:
        return str(round(percent))
    deviations = rng.choice([-1, 1]) * rng.choice([1.99, 2.01, 30])
    target = max(0, percent + deviations * math.sqrt(variance))
    return str(min(target, 100) if line.startswith("purity") else target)


def compare_figures(plant, rng):
    """Compares the table of figures with and without the suspects, which it takes from the report.
    Returns how often each verdict came up.
    """
    materials, machines, streams, weighings = plant
    options = ["--threshold", rng.choice(["3", "15", "40"])]
    rows = report_on(plant, options).weighings
    kept = [weighing for weighing, row in zip(weighings, rows) if not row.is_suspect]
    models = Model(*plant), Model(materials, machines, streams, kept)

    lines, expected = [], []
    for _ in range(8):
        line, top, bottom = random_figure(rng, materials, streams)
        estimates = [estimate_figure(model, top, bottom) for model in models]
        side = rng.choice(["least", "most"])
        target = random_target(rng, line, rng.choice(estimates))
        verdicts = [judge(line, estimate, side, Fraction(target)) for estimate in estimates]
        if verdicts[0] in ("met", "missed", "too close to call") and verdicts[0] != verdicts[1]:
            verdicts[0] = "depends on the suspects"
        lines.append(f"{line} at {side} {target}%")
        expected.append(zip(estimates, verdicts))

    seen = Counter()
    for flags, figures in zip([[], ["--drop-suspects"]], zip(*expected)):
        rows = report_on(plant, options + flags, lines).figures
        for row, (estimate, verdict) in zip(rows, figures, strict=True):
            seen[verdict or estimate] += 1
            if isinstance(estimate, str):
                assert (row.percent, row.verdict) == (estimate, "") and row.target, row
                continue
            assert row.verdict == verdict, (row, verdict)
            if uncertainty := math.sqrt(estimate[1]):
                assert abs(float(row.percent) - estimate[0]) <= 1e-5 * uncertainty, row
                assert math.isclose(float(row.uncertainty), uncertainty, rel_tol=1e-6), row
            else:
                assert math.isclose(float(row.percent), estimate[0], rel_tol=1e-15), row
                assert row.uncertainty.startswith("<"), row
    return seen


marked_count, verdict_counts = 0, Counter()
for seed in range(400):
    try:
        rng = random.Random(seed)
        plant = random_plant(rng)
        compare(plant)
        marked_count += compare_marks(plant)
        verdict_counts += compare_figures(plant, rng)
    except AssertionError as error:
        raise AssertionError(f"the plant from seed {seed} differs") from error
print(f"{marked_count} plants had a negative sum")
assert marked_count > 100
print(dict(verdict_counts))
assert len(verdict_counts) == 7 and min(verdict_counts.values()) > 100
