#!/usr/bin/env python3
"""Compares the built program with textbook least squares, worked out in exact fractions.

The plants are random, and their uncertainties are up to 14 orders of magnitude apart.
"""
import math
import os
import random
import subprocess
from fractions import Fraction


def random_plant(rng):
    """Returns the materials, machines, streams and weighings of a plant made of round trips."""
    materials = ["paper", "pet", "tin"][: rng.randint(1, 3)]
    machines = ["a", "b", "c"][: rng.randint(1, 3)]
    streams = []
    for _ in range(rng.randint(1, 3)):
        stops = rng.choices(["outside"] + machines, k=rng.randint(2, 4))
        streams += [ends for ends in zip(stops, stops[1:] + stops[:1]) if ends not in streams]

    weighings = []
    for _ in range(rng.randint(1, len(streams) * (len(materials) + 1))):
        part = rng.choice(["total"] + materials)
        uncertainty = f"{rng.randint(1, 9)}e{rng.choice([0, 0, rng.randint(-7, 6)])}"
        weighings.append((rng.randrange(len(streams)), part, rng.randint(-5, 200), uncertainty))
    return materials, machines, streams, weighings


def dot(left, right):
    return sum(a * b for a, b in zip(left, right) if a and b)


def row_reduce(rows, width):
    """Returns the reduced rows by their pivots, which are among the first `width` columns."""
    reduced = {}
    for row in rows:
        for pivot, other in reduced.items():
            row = subtract(row, row[pivot], other)
        pivot = next((column for column in range(width) if row[column]), None)
        if pivot is not None:
            row = [Fraction(entry) / row[pivot] for entry in row]
            reduced = {key: subtract(other, other[pivot], row) for key, other in reduced.items()}
            reduced[pivot] = row
    return reduced


def subtract(row, factor, other):
    return [a - factor * b for a, b in zip(row, other)] if factor else row


class Model:
    """Solves Lagrange's conditions, [HᵀWH Bᵀ; B 0] [x; λ] = [HᵀW y; 0], for any readings y."""

    def __init__(self, materials, machines, streams, weighings):
        self.flows = [(index, name) for index in range(len(streams)) for name in materials]
        self.readings = [reading for _, _, reading, _ in weighings]
        self.variances = [Fraction(uncertainty) ** 2 for *_, uncertainty in weighings]
        weighed = [self.selector(stream, part) for stream, part, _, _ in weighings]
        balances = [
            [
                (name == material) * ((streams[at][1] == machine) - (streams[at][0] == machine))
                for at, name in self.flows
            ]
            for machine in machines
            for material in materials
        ]
        rows = []
        for index in range(len(self.flows)):
            pulls = [row[index] / variance for row, variance in zip(weighed, self.variances)]
            normal = [dot(pulls, column) for column in zip(*weighed)]
            rows.append(normal + [balance[index] for balance in balances] + pulls)
        rows += [balance + [0] * (len(balances) + len(weighings)) for balance in balances]
        self.width = len(self.flows) + len(balances)
        self.reduced = row_reduce(rows, self.width)

    def selector(self, stream, part):
        return [int(at == stream and part in ("total", name)) for at, name in self.flows]

    def estimate(self, stream, part):
        """Returns a flow and its variance, or None if it differs from one solution to another."""
        return self.estimate_sum([(1, (stream, part))])

    def estimate_sum(self, terms):
        """The same, for a sum of (sign, flow) terms."""
        row = [0] * (self.width + len(self.readings))
        for sign, flow in terms:
            for column, entry in enumerate(self.selector(*flow)):
                row[column] += sign * entry
        for pivot, other in self.reduced.items():
            row = subtract(row, row[pivot], other)
        if any(row[: self.width]):
            return None
        weights = [-entry for entry in row[self.width :]]
        return dot(weights, self.readings), dot([w * w for w in weights], self.variances)


def determined_sums(model, materials, machines, streams):
    """Yields the undetermined flows of each balance that has them all on one side, with their sum
    and its variance. Those come from the balance's other flows.
    """
    balances = [
        [(1, (at, "total"))] + [(-1, (at, material)) for material in materials]
        for at in range(len(streams))
    ]
    for machine in machines:
        signs = [(target == machine) - (source == machine) for source, target in streams]
        for part in ["total"] + materials:
            balances.append([(sign, (at, part)) for at, sign in enumerate(signs) if sign])

    for balance in balances:
        unknown = {flow: sign for sign, flow in balance if model.estimate(*flow) is None}
        if len(set(unknown.values())) == 1:
            [side] = set(unknown.values())
            others = [(-side * sign, flow) for sign, flow in balance if flow not in unknown]
            yield set(unknown), *model.estimate_sum(others)


def run_program(materials, machines, streams, weighings):
    """Returns the rows of the report's two tables. The threshold is too high to name anyone."""
    lines = [f"materials {' '.join(materials)}", f"machines {' '.join(machines)}"]
    lines += [f"stream {at} {source} -> {target}" for at, (source, target) in enumerate(streams)]
    lines += ["weigh {} {} {} +- {}".format(*weighing) for weighing in weighings]
    report = subprocess.run(
        [os.environ["PROGRAM"], "--decimals", "30", "--threshold", "1e30"],
        input="\n".join(lines), capture_output=True, text=True, check=True,
    ).stdout
    flows, adjusted, _ = (section.splitlines() for section in report.split("\n\n"))
    return [row.split() for row in flows[2:]], [row.split() for row in adjusted[2:-1]]


def compare(plant):
    materials, _, streams, weighings = plant
    model = Model(*plant)
    flow_rows, weighing_rows = run_program(*plant)
    assert (len(flow_rows), len(weighing_rows)) == (len(streams) * (len(materials) + 1), len(weighings))

    for stream, part, amount, *rest in flow_rows:
        expected = model.estimate(int(stream), part)
        assert (amount == "undetermined") == (expected is None)
        if expected:
            uncertainty = math.sqrt(expected[1])
            assert abs(float(amount) - expected[0]) <= 1e-5 * uncertainty
            assert math.isclose(float(rest[0]), uncertainty, rel_tol=1e-12)

    for (stream, part, reading, uncertainty), row in zip(weighings, weighing_rows):
        flow, variance = model.estimate(stream, part)
        assert abs(float(row[-2]) - (flow - reading)) <= 1e-5 * float(uncertainty)
        spare = Fraction(uncertainty) ** 2 - variance
        if spare:
            assert abs(float(row[-1]) - abs(flow - reading) / math.sqrt(spare)) <= 0.0051
        else:
            assert row[-1] == "unchecked"


def compare_marks(plant):
    """Scaling the readings scales each sum, but not its uncertainty. So besides the plant as it is,
    this tries each sum just short of three standard deviations below 0, and just beyond.
    Returns how many of those plants had a mark.
    """
    *layout, weighings = plant
    sums = list(determined_sums(Model(*plant), *layout))
    scales = {1} | {
        Fraction(-deviations * math.sqrt(variance) / amount)
        for _, amount, variance in sums if amount
        for deviations in (2.99, 3.01)
    }
    mark = "undetermined negative in sum: check the layout and the scales"
    marked_count = 0
    for scale in scales:
        scaled = [(*flow, float(scale * reading), spread) for *flow, reading, spread in weighings]
        if any(float(spread) < 1e-12 * abs(reading) for *_, reading, spread in scaled):
            continue  # README.md rules these out.
        expected = {
            flow
            for flows, amount, variance in sums
            if scale * amount < 0 and (scale * amount) ** 2 > 9 * variance
            for flow in flows
        }
        for stream, part, *rest in run_program(*layout, scaled)[0]:
            if (int(stream), part) in expected:
                assert " ".join(rest) == mark, f"{stream} {part} isn't marked"
            else:
                assert rest == ["undetermined"] or not {"undetermined", "sum:"} & set(rest)
        marked_count += bool(expected)
    return marked_count


marked_count = 0
for seed in range(400):
    try:
        plant = random_plant(random.Random(seed))
        compare(plant)
        marked_count += compare_marks(plant)
    except AssertionError as error:
        raise AssertionError(f"the plant from seed {seed} differs") from error
print(f"{marked_count} plants had a negative sum")
assert marked_count > 100
