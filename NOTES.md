# Notes

## Open questions
- **In a very large plant, is it enough to seek a lone fault's rivals in one explanation?** You
  asked for rival series in any explanation that's found, and for nothing to get much slower. Those
  clash where the search stops short in a plant of over 100 series: with 61 faults among 1,650
  weighings, trying them all took seven times as long. So there, a fault that's the only one in its
  series is just tried in the first explanation that has it, as it is in a plant without repeats.
  That can leave out a rival that rule 17 would name. The report always has the search's warning
  then.
- **Should one wild reading be able to hide a rival series?** Say feed is off all shift, the data
  can't tell it from fiber, and fiber also reads almost nothing once. Fiber's readings alone are
  then the smallest explanation. Putting them back brings the wild one too, so by your rule feed
  isn't a rival, and only fiber is named. The program follows the rule.

## Rules that must always hold
1. Every material balances at every machine, including around loops.
2. The corrected flows are the smallest overall adjustment that balances the plant, so the readings
   I trust most move least.
3. A flow that my weighings can't determine never gets a number, marked or not, and one that they
   can always does.
4. The uncertainty beside a flow is what my scales' uncertainties really imply.
5. No scale is called faulty unless its disagreement exceeds my threshold.
6. If the data can't tell two suspects apart, both are named.
7. Unless the report says that not every set was tried, every scale in a smallest explanation is
   named.
8. Unless it says so, a scale stands alone under "Faulty:" only if every smallest explanation has it.
9. Swapping an ordinary space for another kind of space never changes the answer.
10. An undetermined flow is marked exactly when one balance shows that it's part of a negative sum,
    by the rule in README.md.
11. A purity or a recovery gets a number exactly when my weighings determine both its sums and its
    bottom is clearly above 0.
12. A figure's uncertainty allows for the errors that its flows share.
13. No target is called met or missed unless it still would be with the suspects dropped.
14. `--brief` prints exactly one line wherever I'd have had a report.
15. The exit code is the same with `--brief` as without.
16. `--brief` says to check the layout and the scales exactly when the report does.
17. If the data can't tell two series apart, by the rule in README.md, both are named, whichever was
    read more often.

## Other rules
- Lines end with LF or CR LF. Any other line break inside a line is refused, even in a comment.
- Rivals are named for the faults of every smallest explanation, and not just the one that fits
  best.
- A rival that's in no smallest explanation goes under its fault's heading, with the largest
  disagreement that it has as a rival. It isn't counted as a choice when headings are split, but a
  weighing that belongs under two headings joins them, so that it's named once.
- A rival series' reading shows its disagreement with all of that series set aside. If nothing else
  checks its flow then, it isn't over the threshold, so it isn't named.
- Where the search stops short, the suspects and their disagreements come from the explanations that
  it found, and suspects share a heading if they were seen to change together.
- Where the search stops short, a series with more than 16 faults only has single weighings tried in
  place of its 16 mildest. Rival series are tried in place of them all.
- Weighings that are only ever checked together show the same disagreement, so rounding at the
  threshold names all of them or none.
- Where the search stops short, a weighing that rounding puts over the threshold while it's kept,
  but not once it's set aside, is kept and isn't named as a fault.
- A negative flow is printed as it is, and marked. Within three standard deviations of 0 the mark
  says that it could be 0, whatever the threshold. It doesn't change the exit code.
- An uncertainty that would round to 0 is printed as, for example, `<0.01`.
- A disagreement has to pass the threshold by a billionth of it, and by at least 1e-9, so that
  rounding doesn't accuse a scale that's exactly on it. That margin can be too small where an
  uncertainty is under about a millionth of its reading.
- A negative flow or sum has to pass three standard deviations by the same margin, so that rounding
  doesn't pick the mark of one that's exactly on the limit.
- A figure and its bottom have to pass each of their limits by that margin too. A figure that the
  balances fix exactly on its target is `too close to call`.
- If `--drop-suspects` would exit with 4, it would give no verdict. So without it, a figure that
  would be judged against its target `depends on the suspects`, and the report is still printed.
- In a purity or a recovery, a word's place decides whether it's a name, so even `+` can be one. The
  `%` has to follow P with no space.
- With `--brief`, suspects that share a heading in the report are one entry in the list. They're in
  the list's order among themselves, and the entry goes where its first would.
