"""Runs the built program, $PROGRAM, for the scripts beside this file, and cuts up its report."""
import os
import re
import resource
import subprocess
from dataclasses import dataclass

NOT_ALL_TRIED = "Not every set of scales was tried, so others may explain the data as well."


@dataclass
class Run:
    exit_code: int
    output: str
    seconds: float  # of the processor, since the clock's depend on what else the machine is doing


def run(lines, *options, max_seconds=None):
    """Takes a plant's lines. The run has to end in a report or a --brief line, within the limit."""
    def stop_at_limit():
        resource.setrlimit(resource.RLIMIT_CPU, (max_seconds, max_seconds))

    before = processor_seconds()
    process = subprocess.run(
        [os.environ["PROGRAM"], *options], input="\n".join(lines), capture_output=True, text=True,
        preexec_fn=stop_at_limit if max_seconds else None,
    )
    seconds = processor_seconds() - before
    assert process.returncode in (0, 1), process.stderr or f"it was stopped after {seconds:.0f} s"
    return Run(process.returncode, process.stdout, seconds)


def processor_seconds():
    usage = resource.getrusage(resource.RUSAGE_CHILDREN)
    return usage.ru_utime + usage.ru_stime


@dataclass
class Flow:
    stream: str
    part: str
    amount: str
    uncertainty: str = ""
    mark: str = ""


@dataclass
class Figure:
    line: str
    wording: str
    percent: str
    uncertainty: str = ""
    target: str = ""
    verdict: str = ""


@dataclass
class Weighing:
    line: str
    scale: str
    stream: str
    part: str
    reading: str
    uncertainty: str
    adjustment: str
    disagreement: str
    mark: str = ""

    @property
    def is_suspect(self):
        return self.mark == "suspect"


@dataclass
class Heading:
    text: str
    suspects: list  # each one's scale, or else its stream

    @property
    def fault_count(self):
        return 1 if self.text == "Faulty:" else int(re.search(r"which (\d+) of", self.text)[1])


class Report:
    """Runs the program as `run` does. The cells are text, as they were printed."""

    def __init__(self, lines, *options, max_seconds=None):
        finished = run(lines, *options, max_seconds=max_seconds)
        self.exit_code, self.seconds = finished.exit_code, finished.seconds
        flows, *figures, weighings, suspects = (
            section.splitlines() for section in finished.output.split("\n\n")
        )
        assert len(figures) == any(line.startswith(("purity", "recovery")) for line in lines)
        self.flows = [Flow(*cells(row)) for row in flows[2:]]
        self.figures = [Figure(*cells(row)) for table in figures for row in table[2:]]
        self.weighings = [Weighing(*cells(row)) for row in weighings[2:-1]]
        self.headings, self.notes = headings_and_notes(suspects[1:])
        self.is_complete = NOT_ALL_TRIED not in self.notes
        assert self.exit_code == any(weighing.is_suspect for weighing in self.weighings)


def cells(row):
    """Words that stand in place of a number leave the next cell, its uncertainty, empty."""
    found = []
    for cell in re.split(" {2,}", row.strip()):
        found += [cell, ""] if cell in ("undetermined", "too little flow") else [cell]
    return found


def headings_and_notes(lines):
    headings, notes = [], []
    for line in lines:
        if line.endswith(":"):
            headings.append(Heading(line, []))
        elif line.startswith("  "):
            headings[-1].suspects.append(line.split()[0])
        else:
            notes.append(line)
    return headings, notes
