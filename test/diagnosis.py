#!/usr/bin/env python3
"""Compares the built program's diagnosis with one that's found by trying every set, on plants of
each size in README.md's table.

The model has its own arithmetic. Counted in standard deviations, the readings that balance form a
subspace, and setting a weighing aside adds that weighing's axis to it. A disagreement is the part
of a reading that's outside the subspace, over the standard deviation of that part.
"""
import itertools
import math
import random
from operator import mul

from program import Report

THRESHOLD = 3
MATERIALS = ["paper", "pet"]
ROUNDING = 1e-9


def random_plant(rng, weighing_count, fault_count):
    """Returns a plant's lines, its readings and some balanced readings that span all the others."""
    # A tree of streams reaches every machine, and each further stream closes one loop with it.
    machines = [f"m{index}" for index in range(weighing_count // 5)]
    streams, route_to = [], {"outside": set()}
    for machine in machines:
        source = rng.choice(list(route_to)[-3:])
        route_to[machine] = route_to[source] | {len(streams)}
        streams.append((source, machine))
    streams += [(machine, "outside") for machine in machines]
    streams += [rng.sample(machines, 2) for _ in machines[::4]]
    loops = [
        (route_to[source] | {index}, route_to[target])
        for index, (source, target) in enumerate(streams)
        if index >= len(machines)
    ]

    parts = ["total"] + MATERIALS
    weighed = rng.sample(list(itertools.product(range(len(streams)), parts)), weighing_count)
    effects = [
        [((at in forward) - (at in back)) * (part in ("total", material)) for at, part in weighed]
        for forward, back in loops
        for material in MATERIALS
    ]
    amounts = [rng.uniform(10, 100) for _ in effects]
    errors = [rng.uniform(-1.5, 1.5) for _ in weighed]
    for index in rng.sample(range(weighing_count), fault_count):
        errors[index] += rng.choice([-1, 1]) * rng.uniform(8, 60)

    lines = [f"materials {' '.join(MATERIALS)}", f"machines {' '.join(machines)}"]
    lines += [f"stream s{at} {source} -> {target}" for at, (source, target) in enumerate(streams)]
    uncertainties = [rng.uniform(0.2, 2) for _ in weighed]
    readings = []
    for index, ((at, part), uncertainty) in enumerate(zip(weighed, uncertainties)):
        reading = dot(amounts, [effect[index] for effect in effects]) + errors[index] * uncertainty
        lines.append(f"weigh s{at} {part} {reading} +- {uncertainty} scale w{index}")
        readings.append(reading / uncertainty)
    balanced = [[a / b for a, b in zip(effect, uncertainties)] for effect in effects]
    return lines, readings, balanced


def dot(left, right):
    return sum(map(mul, left, right))


def without_part_along(vector, unit, length):
    return [a - length * b for a, b in zip(vector, unit)]


class Fit:
    """Holds the parts of the readings, and of each weighing's axis, that are outside the subspace."""

    def __init__(self, axes, residuals, variances, added=()):
        # `added` has a unit vector for each weighing that's been set aside since `axes` was found.
        self.axes, self.residuals, self.variances, self.added = axes, residuals, variances, added

    @staticmethod
    def of(readings, balanced):
        units = []
        for vector in balanced:
            for unit in units:
                vector = without_part_along(vector, unit, dot(vector, unit))
            if dot(vector, vector) > ROUNDING:
                units.append([entry / math.hypot(*vector) for entry in vector])
        columns = list(zip(*units))
        axes = [[(i == j) - dot(a, b) for j, b in enumerate(columns)] for i, a in enumerate(columns)]
        return Fit(axes, [dot(axis, readings) for axis in axes], [a[i] for i, a in enumerate(axes)])

    def without(self, *weighings):
        fit = self
        for weighing in weighings:
            if fit.variances[weighing] < ROUNDING:
                continue
            axis, length = fit.axes[weighing], math.sqrt(fit.variances[weighing])
            for unit in fit.added:
                axis = without_part_along(axis, unit, unit[weighing])
            unit = [entry / length for entry in axis]
            residuals = without_part_along(fit.residuals, unit, fit.residuals[weighing] / length)
            variances = [variance - entry * entry for variance, entry in zip(fit.variances, unit)]
            fit = Fit(fit.axes, residuals, variances, (*fit.added, unit))
        return fit

    def disagreements(self):
        return {
            weighing: abs(residual) / math.sqrt(variance)
            for weighing, (residual, variance) in enumerate(zip(self.residuals, self.variances))
            if variance >= ROUNDING
        }

    def accused(self):
        return {each: found for each, found in self.disagreements().items() if found > THRESHOLD}


def smallest_explanations(start, max_faults):
    """Returns none if it takes more faults than that."""
    if not start.accused():
        return [frozenset()]
    for size in range(1, max_faults + 1):
        found = []
        for others in itertools.combinations(range(len(start.axes)), size - 1):
            fit = start.without(*others)
            for last in fit.accused():
                faults = frozenset([*others, last])
                if last > max(others, default=-1) and not fit.without(last).accused():
                    if all(each in start.without(*faults - {each}).accused() for each in others):
                        found.append(faults)
        if found:
            return found
    return None


def diagnose(start, explanations):
    """Returns the headings, as (fault count, suspects), and each checked weighing's disagreement."""
    as_fault, as_rival, groups = {}, {}, []
    for faults in explanations:
        for fault in faults:
            restored = start.without(*faults - {fault})
            group = set()
            for rival, found in restored.accused().items():
                if fault not in restored.without(rival).accused():
                    largest = as_fault if rival == fault else as_rival
                    largest[rival] = max(largest.get(rival, 0), found)
                    group.add(rival)
            joined = group.union(*(other for other in groups if other & group))
            groups = [other for other in groups if not other & group] + [joined]

    def choices(side):
        return len({faults & side for faults in explanations})

    suspects = set().union(*groups)
    sides = [set().union(*itertools.compress(groups, mask))
             for mask in itertools.product([0, 1], repeat=len(groups))]
    sides = [side for side in sides if choices(side) * choices(suspects - side) == len(explanations)]
    headings = {frozenset(min((side for side in sides if each in side), key=len)) for each in suspects}
    best = min((start.without(*faults) for faults in explanations),
               key=lambda fit: dot(fit.residuals, fit.residuals))
    return ({(len(heading & explanations[0]), heading) for heading in headings},
            best.disagreements() | as_rival | as_fault)


def compare(rng, weighing_count, max_faults):
    """Returns how many faults the plant's smallest explanations have."""
    lines, readings, balanced = random_plant(rng, weighing_count, max_faults + rng.randint(0, 1))
    report = Report(lines)
    start = Fit.of(readings, balanced)
    explanations = smallest_explanations(start, max_faults)
    assert report.is_complete == (explanations is not None)
    if explanations is None:
        return None

    headings, disagreements = diagnose(start, explanations)
    assert report.exit_code == (1 if headings else 0)
    assert headings == {
        (each.fault_count, frozenset(int(scale.removeprefix("w")) for scale in each.suspects))
        for each in report.headings
    }
    assert len(report.weighings) == weighing_count
    for weighing, row in enumerate(report.weighings):
        assert row.is_suspect == any(weighing in suspects for _, suspects in headings)
        if weighing in disagreements:
            assert abs(float(row.disagreement) - disagreements[weighing]) <= 0.0051
        else:
            assert row.disagreement == "unchecked"
    return len(explanations[0])


SIZES = [(24, 5, 5), (40, 4, 2), (100, 3, 2), (300, 2, 2), (400, 1, 2)]
for weighing_count, max_faults, plant_count in SIZES:
    fault_counts = []
    for seed in range(plant_count):
        try:
            fault_counts.append(compare(random.Random(seed), weighing_count, max_faults))
        except AssertionError as error:
            raise AssertionError(f"the {weighing_count} weighings from seed {seed} differ") from error
    print(f"{weighing_count} weighings: {fault_counts} faults")
    assert max_faults in fault_counts, "no plant was as hard as the table allows"
