# Notes

## Rules that must always hold
1. Every material balances at every machine, including around loops.
2. The corrected flows are the smallest overall adjustment that balances the plant, so the readings
   I trust most move least.
3. A flow gets a number exactly when my weighings determine it, whether or not it's marked. A purity
   or a recovery gets one exactly when they determine both its sums and its bottom is clearly
   above 0.
4. The uncertainty beside a flow or a figure is what my scales' uncertainties really imply, allowing
   for the errors that flows share.
5. No scale is called faulty unless its disagreement exceeds my threshold.
6. If the data can't tell two suspects or two series apart, both are named, whichever was read more
   often. That goes by README.md's rules for rivals, and stops at the limits that it gives.
7. Unless the report says that not every set was tried, every scale in a smallest explanation is
   named, and one stands alone under "Faulty:" only if every smallest explanation has it.
8. Swapping an ordinary space for another kind of space never changes the answer.
9. An undetermined flow is marked exactly when one balance shows that it's part of a negative sum,
   by the rule in README.md.
10. No target is called met or missed unless it still would be with the suspects dropped.
11. `--brief` prints exactly one line wherever I'd have had a report, with the same exit code. It
    says to check the layout and the scales exactly when the report does.

## Other rules

### Input
- Lines end with LF or CR LF. Any other line break inside a line is refused, even in a comment.
- In a purity or a recovery, a word's place decides whether it's a name, so even `+` can be one. The
  `%` has to follow P with no space.

### Suspects
- Where every set is tried, rivals are named for the faults of every smallest explanation, and not
  just the one that fits best.
- A rival that's in no smallest explanation goes under its fault's heading, with the largest
  disagreement that it has as a rival. It isn't counted as a choice when headings are split, but a
  weighing that belongs under two headings joins them, so that it's named once.
- A rival series' reading shows its disagreement with all of that series set aside. If nothing else
  checks its flow then, it isn't over the threshold, so it isn't named.
- Where the search stops short, the suspects and their disagreements come from the explanations that
  it found, and suspects share a heading if they were seen to change together.
- Where the search stops short, single weighings are only tried in place of a series' 16 mildest
  faults, and a fault of the first explanation only has them tried in that one. Rival series are
  tried in place of all of a series' faults.
- With `--brief`, the suspects of one heading are in the list's order among themselves, and their
  entry goes where its first would.

### Rounding
- A number has to pass its limit by a billionth of that limit, and by at least 1e-9, so that
  rounding doesn't decide a case that's exactly on it. That goes for a disagreement, a negative flow
  or sum, a figure and a figure's bottom. The margin can be too small where an uncertainty is under
  about a millionth of its reading.
- A figure that the balances fix exactly on its target is `too close to call`.
- Weighings that are only ever checked together show the same disagreement, so rounding at the
  threshold names all of them or none.
- Where the search stops short, a weighing that rounding puts over the threshold while it's kept,
  but not once it's set aside, is kept and isn't named as a fault.
- If `--drop-suspects` would exit with 4, it would give no verdict. So without it, a figure that
  would be judged against its target `depends on the suspects`, and the report is still printed.

### The report
- Within three standard deviations of 0, a negative flow's mark says that it could be 0, whatever
  the threshold. No such mark changes the exit code.
- An uncertainty that would round to 0 is printed as, for example, `<0.01`.
