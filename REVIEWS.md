# Reviews

## 2027-01-06: independent review

**Tried:** the code and its claims against the spec; odd text, numbers, options and input files;
flows and uncertainties against exact fractions on 3,600 more plants; the verdict against an exact
brute force on 12,000 small plants with ties, repeats, huge faults and uncertainties 10 orders of
magnitude apart; `stet test --for 4m`; and timings up to 20,000 weighings. The arithmetic and the
full search never gave a wrong answer on those plants.

### Bugs, all fixed
1. **A `#` inside a name cut the line short.** With `materials paper pet#1 hdpe#2`, a total of 10
   and 4 of paper, PET is undetermined. The program lost the HDPE, and gave PET as 6.0. It also
   reported the scale `belt#3` as `belt`.
2. **Repeated weighings took minutes.** 4,000 sound readings of five streams hadn't finished after
   7 minutes. They now take 0.2 s.
3. **Lines that end with a bare CR vanished after a comment,** in a file whose other lines end with
   LF. Their weighings were left out, and the exit code was 0. Such a line is now refused.

### What the claims permit
- They let `--drop-suspects` list the suspects as dropped and still fit them. A new claim rules that
  out.
- They permit any wrong arithmetic that balances, an input that's misread, and a search that misses
  a set's last member. README.md says so, and tests cover each.

### For the owner to decide
The owner has since settled them all. 3 and 6 are faults to mend, and the rest stay as they are.
README.md and NOTES.md have today's rules.

1. **Is the search good enough where it stops short?** Above 300 weighings, that's whenever there
   are two faults. I forced it on 998 plants of 40 weighings with three planted faults. It left out
   one of the full search's suspects in 16, and in 15 a scale stood under "Faulty:" that the full
   search doesn't single out. The report warned each time. The alternative is to search each
   cluster of faults in full.
2. **Is it fast enough with hundreds of suspects?** With every uncertainty at a third of the truth,
   1,600 weighings of different flows take 8 s, but 5,800 hadn't finished after 9 minutes. With a
   scale that drifts for 400 of a log's 4,000 readings, it takes 17 s. The alternatives are to stop
   early and say that the uncertainties look too small, or to update each fit in place of redoing
   it, which risks more rounding.
3. **Should a flow that has to be negative be marked when it's undetermined?** A stream of three
   materials, with a total of 10 ± 0.1 and 15 ± 0.1 of paper, gets no mark and exits with 0, though
   the other two add up to -5. With two materials, the -5 is printed and marked. Marking it would
   take a search for flows that are all 0 or more.
4. **Should `--drop-suspects` warn if what's left disagrees?** It drops the rivals too, which can
   take away the reading that held the others together. In 3 of the 12,000 plants, a weighing that
   was left then disagreed by 3.1 to 3.5. The table shows it under 3, since that's measured with
   only the faults set aside.
5. **Does the threshold have to be exact for extremely fine scales?** 10000000.1 ± 0.003 and
   10000000.115 ± 0.004 disagree by exactly 3, but rounding the readings gets both named. The margin
   could grow with the readings' precision. No belt scale comes near needing that.
6. **Should a no-break space part two words?** It doesn't, so `materials paper pet` pasted with one
   declares a single material, and the report shows it as `paper pet`.

Two more gaps are named in README.md, and I'd leave them. Errors that add up to a balanced flow
can't be seen by any method. And a sound plant can exit with 4, but only the tests' contrived
amplifier did. NOTES.md's two questions on rivals are unchanged, and the program does as it says.

## 2027-01-06: second review, after purity, recovery and `--brief`

**Tried:** 8,690 small plants with ties, repeats, empty streams and huge faults, against exact
fractions and a search of every set, with and without `--drop-suspects`. The flows, figures,
verdicts, suspects and `--brief` lines all matched. Also odd names, numbers and options; a
byte-order mark, links, pipes, a full disk, a file given twice and a report fed back in; both sides
of the search's limits; plants of up to 300 machines or 30 materials; and shift logs of up to 4,000
readings with a biased scale or a few bad readings.

### Bugs, since fixed
1. **Two near-zero readings in a shift log take minutes, and get 1,600 sound ones blamed in their
   place.** The feed belt reads almost nothing twice, and every other reading balances exactly:

       machines screen
       stream feed outside -> screen
       stream fiber screen -> outside
       stream rest screen -> outside
       weigh feed total 0.01 +- 2%
       weigh feed total 0.01 +- 2%

   These three lines follow, 800 times over:

       weigh feed total 20 +- 2%
       weigh fiber total 14 +- 2%
       weigh rest total 6 +- 2%

   - **Right:** lines 5 and 6 are faulty and nothing else is, since without them the other 2,400
     agree exactly. It should take seconds at most. With 99 rounds the program gives that answer,
     and with 1,333 rounds it does so in 3 s.
   - **Seen:** it took 129 s with `--brief`, and 159 s for the report. Each sound reading of feed
     and of fiber stands alone under "Faulty:", 1,600 in all, and lines 5 and 6 aren't named. The
     `--brief` line is 38 KB long, and sends maintenance to the fiber scale first.
   - **Smaller cases** are quick, and as wrong. With 100 rounds it names 200, and `--drop-suspects`
     keeps the two bad readings, giving feed as 0.01000 ± 0.00014 and fiber as -5.99, for 20 and 14.
     With four such readings and 13 rounds, which is 43 weighings, it names 26 sound ones and none
     of the four. A noisy log of five scales and 2,400 readings, with two such, names 958 in 90 s.
   - It does say that not every set was tried, and the owner has accepted both that limit and the
     speed with hundreds of suspects. I count it all the same. This log has two faults and not
     hundreds, and "others may explain the data as well" doesn't warn that every name is wrong.

### For the owner to decide
The owner has since settled them all. 2, 3 and the repeats in 1 were faults, and are mended. The
small bias in 1 stays as it is. README.md and NOTES.md have today's rules.

1. **Should a scale's readings also be tested together?** You settled that each is tested by itself.
   In a log of five scales with 480 readings each, all ± 2%, I made the feed scale read 4% high all
   shift. The line was `No suspects`, and the feed was 20.262 ± 0.011 for a true 20. Repeats also
   outvote a sound scale: with `in` at 110 ± 1 twice and `out` at 100 ± 1 once, the line is
   `Faulty: out (line 6)`, though one bad `in` would explain it. A line pasted twice does the same.
2. **Should `--brief` say when the readings are impossible?** With a total of 10 ± 0.1 and 15 ± 0.1
   of paper, the report marks a flow `negative` and a purity `impossible`, and says to check the
   scales. The line is `No suspects, 2 unchecked; targets met: 0 of 1`, and the exit code is 0.
3. **Should these two ways to lose a material be refused?** `materials paper pet# hdpe#` declares
   just paper and PET, since a `#` at the end of a word starts a comment. And a zero-width space
   between `pet` and `hdpe` makes one name of them. With a total of 10 and 4 of paper, each gives
   6.00 for a flow that should be undetermined.

## 2027-01-06: third review, where the second didn't look

**Tried:** mostly plants too large for the last review's brute force, with loops, absent materials
weighed as 0 ± as little as 1e-50, and dead scales, wrong signs, wrong units and error codes among
the readings. On 1,500 of up to 166 weighings, at thresholds of 1 to 4, the flows, uncertainties,
negative sums and figures matched least squares in 300 digits, with and without the program's
suspects. Another 900, of up to 1,002 weighings, gave no panic, exit code 4 or run over 8 s. On 600,
shuffling the lines or changing the unit never changed who was named, though it changed the headings
of one where the search stopped short. Also both examples cut short at every byte, an idle plant, a
stoppage in mid-shift, logs of up to 144,000 readings, and one scale that's badly off all shift.

### Bugs, since fixed
1. **One scale that's off all shift gets a sound scale blamed in its place, and a missed target
   called `met`.** The true flows are 20, 14, 8, 6 and 2, so the recovery is 70%. The fiber scale
   reads 17 for 14:

       machines screen optical
       stream feed outside -> screen
       stream fiber screen -> outside
       stream unders screen -> optical
       stream bottles optical -> outside
       stream rejects optical -> screen

   These five lines follow, five times over:

       weigh feed total 20 +- 2% scale feed-belt
       weigh fiber total 17 +- 2% scale fiber-belt
       weigh unders total 8 +- 2% scale unders-belt
       weigh bottles total 6 +- 2% scale bottles-belt
       weigh rejects total 2 +- 2% scale rejects-belt

   The last line is `recovery total from feed to fiber at least 72%`.

   - **Right:** both feed-belt and fiber-belt are named. Without either one's five readings the rest
     balance exactly, so the data can't tell them apart. SPEC.md and rule 6 in NOTES.md then ask for
     both. The verdict is `depends on the suspects`, and with `--drop-suspects` both flows are
     undetermined. With four rounds, the program gives just that.
   - **Seen:** each feed-belt reading stands alone under "Faulty:", and fiber-belt isn't named. The
     target is `met`, with or without `--drop-suspects`, which gives feed as 23.000 ± 0.158. The
     `--brief` line lists feed-belt five times, and ends with `targets met: 1 of 1`.
   - **Two scales are enough.** Take one machine, with `in` at 100 ± 1 and `out` at 110 ± 1 in turn,
     nine times each. Only the scale whose line comes first is named, so `--drop-suspects` gives
     110.0 ± 0.3 or 100.0 ± 0.3 by the order of the lines. With eight of each, both are named.
   - **Noisy logs do it too.** With fiber 20% high, every reading of feed was blamed, in logs of 6,
     8, 16, 48 and 480 rounds.
   - It does say that not every set was tried, and the owner has accepted that limit. I count it
     because SPEC.md and rule 6, unlike rules 7 and 8, make no exception for the warning, and one
     bad scale that's read hourly is an ordinary fault. It differs from the second review's bug:
     there a smaller explanation is missed, and here one of the same size.

### For the owner to decide
The owner has since settled them all as the program has them. README.md gives 1 and 2 as limits.

1. **Should a percentage be of the flow, and not of each reading?** A low reading gets a smaller
   uncertainty, so it counts for more, and repeats come out low. Weigh a stream's total as
   100 ± 0.1, and its PET as `1.65 +- 20%` and `2.45 +- 20%`, 50 times each. Those average 2.05, but
   the purity is 1.90 ± 0.04, and `at most 2%` is `met`, with no suspects and no warning.
2. **Is 11 minutes all right for a long log of sound scales?** Five scales read every second for
   eight hours give 144,000 readings. Ordinary noise made 387 of them suspects, and `--brief` took
   660 s. 57,600 readings took 52 s, and 28,800 took 7 s. You've accepted the speed with hundreds of
   suspects, but here no scale or uncertainty is wrong. With `--threshold 5` it takes 0.4 s.
3. **Should a last line with no newline get a warning?** It's the only sign of a file that was cut
   short inside a number. With `in` at 500 ± 2 and `out` at `515 +- 2%` there are no suspects, but
   without the file's final `%` both are named.
