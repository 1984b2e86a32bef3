# Notes

## Open questions
- **Should the corrected flows leave out a suspect scale?** SPEC.md doesn't say. They use every
  weighing, and the report warns of that, unless the user passes `--drop-suspects`.
- **What about a scale that could explain a fault, but is itself just under the threshold?** It
  isn't named. "Only when its disagreement exceeds the threshold" wins over "both are named".
- **How far does "both are named" go with several faults at once?** Trying every set of scales is
  too slow, so the program searches, and can miss a rival set. README.md says how often.
- **What is a scale?** Each weighing is tested by itself, and its error is taken to be independent
  of the others, even where several weighings name the same scale.

## Rules that must always hold
1. Every material balances at every machine, including around loops.
2. The corrected flows are the smallest overall adjustment that balances the plant, so the readings
   I trust most move least.
3. A flow that my weighings can't determine never gets a number, and one that they can always does.
4. The uncertainty beside a flow is what my scales' uncertainties really imply.
5. No scale is called faulty unless its disagreement exceeds my threshold.
6. If the data can't tell two suspects apart, both are named.

## Other rules
- A negative flow is printed as it is, and marked. Within three standard deviations of 0 the mark
  says that it could be 0, whatever the threshold. It doesn't change the exit code.
- An uncertainty that would round to 0 is printed as, for example, `<0.01`.
- A disagreement has to pass the threshold by a billionth of it, and by at least 1e-9, so that
  rounding doesn't accuse a scale that's exactly on it.
