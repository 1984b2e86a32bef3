# Reviews

## 2027-01-06: independent review

**Tried:** the code and its claims against the spec; odd text, numbers, options and input files;
flows and uncertainties against exact fractions on 3,600 more plants; the verdict against an exact
brute force on 12,000 small plants with ties, repeats, huge faults and uncertainties 10 orders of
magnitude apart; `stet test --for 4m`; and timings up to 20,000 weighings. The arithmetic and the
full search never gave a wrong answer on those plants.

### Bugs, all fixed
1. **A `#` inside a name cut the line short.** With `materials paper pet#1 hdpe#2`, a total of 10
   and 4 of paper, PET is undetermined. The program lost the HDPE, and gave PET as 6.0. It also
   reported the scale `belt#3` as `belt`.
2. **Repeated weighings took minutes.** 4,000 sound readings of five streams hadn't finished after
   7 minutes. They now take 0.2 s.
3. **Lines that end with a bare CR vanished after a comment,** in a file whose other lines end with
   LF. Their weighings were left out, and the exit code was 0. Such a line is now refused.

### What the claims permit
- They let `--drop-suspects` list the suspects as dropped and still fit them. A new claim rules that
  out.
- They permit any wrong arithmetic that balances, an input that's misread, and a search that misses
  a set's last member. README.md says so, and tests cover each.

### For the owner to decide
The owner has since settled them all. 3 and 6 are faults to mend, and the rest stay as they are.
README.md and NOTES.md have today's rules.

1. **Is the search good enough where it stops short?** Above 300 weighings, that's whenever there
   are two faults. I forced it on 998 plants of 40 weighings with three planted faults. It left out
   one of the full search's suspects in 16, and in 15 a scale stood under "Faulty:" that the full
   search doesn't single out. The report warned each time. The alternative is to search each
   cluster of faults in full.
2. **Is it fast enough with hundreds of suspects?** With every uncertainty at a third of the truth,
   1,600 weighings of different flows take 8 s, but 5,800 hadn't finished after 9 minutes. With a
   scale that drifts for 400 of a log's 4,000 readings, it takes 17 s. The alternatives are to stop
   early and say that the uncertainties look too small, or to update each fit in place of redoing
   it, which risks more rounding.
3. **Should a flow that has to be negative be marked when it's undetermined?** A stream of three
   materials, with a total of 10 ± 0.1 and 15 ± 0.1 of paper, gets no mark and exits with 0, though
   the other two add up to -5. With two materials, the -5 is printed and marked. Marking it would
   take a search for flows that are all 0 or more.
4. **Should `--drop-suspects` warn if what's left disagrees?** It drops the rivals too, which can
   take away the reading that held the others together. In 3 of the 12,000 plants, a weighing that
   was left then disagreed by 3.1 to 3.5. The table shows it under 3, since that's measured with
   only the faults set aside.
5. **Does the threshold have to be exact for extremely fine scales?** 10000000.1 ± 0.003 and
   10000000.115 ± 0.004 disagree by exactly 3, but rounding the readings gets both named. The margin
   could grow with the readings' precision. No belt scale comes near needing that.
6. **Should a no-break space part two words?** It doesn't, so `materials paper pet` pasted with one
   declares a single material, and the report shows it as `paper pet`.

Two more gaps are named in README.md, and I'd leave them. Errors that add up to a balanced flow
can't be seen by any method. And a sound plant can exit with 4, but only the tests' contrived
amplifier did. NOTES.md's two questions on rivals are unchanged, and the program does as it says.
