# Notes

## Open questions
None.

## Rules that must always hold
1. Every two parts in a set meet that circuit's tolerance at every test current. They still do when
   its standby replaces any one of them.
2. No part is used twice, in a set or as a standby, however often it was measured and however its
   position was spelled.
3. Shortages are stated: for each circuit, the sets made and the sets missing add up to the order.
4. Differences in whole microvolts match a plain version exactly.
5. Room drift that the reference part saw never passes for a difference between two parts.
6. A dead part, or one whose reading can't be trusted, is never in a set or on standby, and I'm told
   about it. README.md says when a dead part or tester can go unnoticed.
7. Without `--bridge`, no part is ever judged against a flat reference. A part whose latest reading
   is flat is never in a set or on standby, and I'm told about it.
8. No position that starts with the word `REF` or `REFERENCE` is ever in a set.
9. A time means the same with or without its hour's leading zero.
10. With a list of instruments, every part picked is in a whole unit, which has exactly the sets
    that its instrument needs.
11. For each instrument, the units made and missing add up to the order.
12. The sets, the units, the shortages, the parts to measure again and the exit code are the same
    with `--standby` as without it.
13. A part that's listed under MEASURE AGAIN is never a standby.
14. Pasting a part's row twice never changes the sheet.

## Other rules
- In a plain list, the circuit with the tightest tolerance is served first. At equal tolerances
  quartets come before pairs, and then the build list's order decides.
- Instruments are served in the order of their first rows, whatever their tolerances. An earlier one
  keeps its number of units, but not particular parts.
- An instrument is short only if two plain lists are: one more unit along with those made of it and
  of earlier instruments, on all the trusted parts, and one unit on the spare parts. Both have their
  rows in the build list's order.
- A circuit's sets are dealt round the units closest first, and then by earliest tray position.
- For holding back and kinks, the tightest tolerance is among all that's ordered, made or not.
- Circuits' names within an instrument are compared without regard to ASCII case, as instruments'
  are. The rows of an instrument of 0 units are checked like any others.
- A wrong header is told the instruments' form if it has an `instrument` or a `units` column, and
  otherwise the plain form. A list that orders nothing is refused at line 1.
- A doubtful part stays out of every set until it's measured again, even if that leaves a circuit
  short.
- A tolerance applies to the corrected readings in whole microvolts, and a difference equal to it
  passes.
- A near-best division is enough. The search needn't be exhaustive or directed, and any sets that
  keep the rules will do, so it can state a small shortage that another arrangement would avoid.
- A last row with no line ending is complete.
- A voltage is rounded to the nearest microvolt, with ties to even. One beyond 100 V is refused, as
  being in the wrong unit, and so is a tolerance beyond 100 V.
- Times may repeat but never go backward, and one file writes them all in one way. `9:59` and
  `09:59` are the same way. A part with the same time as both of its references is corrected by
  their average.
- A session with no reference row, a reference row with an empty cell, a column that isn't a test
  current, and a build list that asks for no sets are refused.
- One reference row that strays or is flat refuses the whole session. A row that does both is
  reported as straying. Where several rows are at fault, the first is reported.
- A position is made of ASCII letters and digits. Case, leading zeros and the choice of separator
  (space, `-`, `_`, `.`, `/` or `:`) don't matter, so `A1` and `a-01` are one part. The sheet uses the
  latest spelling, and sorts A9 before A10 and Z1 before AA1.
- A position that differs from an earlier part's only in separators between letters is quoted with
  that part's first spelling. `R-EF2` is a part, as without them it would be `REF2` and not `REF`.
- A pasted row's time is compared to the millisecond, and the sheet doesn't use its spelling.
- A part whose readings disagree is released by one more that agrees with the later of them, and not
  by one that only agrees with the earlier.
- A circuit that wants no sets is listed, but its tolerance affects nothing.
- Making more sets comes before making closer ones. Swaps then lower the sum of the squares of each
  set's share of its tolerance.
- The same files always give the same sheet, on any number of cores.
- A near miss is at most a fifth over the tolerance, and no more are listed than sets are missing.
- A kink is a step between two neighboring currents that differs from the batch's median step by
  more than the tightest tolerance, and by more than ten times as much as the median part's does.
- A set's standby is the closest spare part that's within tolerance and that no other set has taken,
  by its worst difference from the set's parts, and then by earliest tray position.
- Sets choose their standbys in the order that a plain list serves their circuits, and then by set
  number. With instruments, all of an earlier instrument's sets choose before a later one's. That
  holds even where another order would give more sets a standby.
- What a short instrument's next unit lacks is worked out before standbys are chosen, so it may count
  on a part that's now on standby.
- The times that README.md gives for its slowest lists and orders are acceptable.
