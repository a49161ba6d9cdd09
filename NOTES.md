# Notes

## Open questions
None.

## Rules that must always hold
1. Every two parts in a set meet that circuit's tolerance at every test current. They still do when
   its standby replaces any one of them.
2. No part is used twice, in a set or as a standby, however often it was measured and however its
   position was spelled.
3. Shortages are stated: what's made and what's missing add up to the order, in sets for each
   circuit and in units for each instrument.
4. Differences in whole microvolts match a plain version exactly.
5. Room drift that the reference part saw never passes for a difference between two parts.
6. A dead part, or one whose reading can't be trusted, is never in a set or on standby, and the user
   is told about it. Without `--bridge`, that includes a part whose latest reading is flat, and no
   part is judged against a flat reference. README.md says when a dead part or tester can go
   unnoticed.
7. No position that starts with the word `REF` or `REFERENCE` is ever in a set.
8. A time means the same with or without its hour's leading zero.
9. Pasting a part's row twice never changes the sheet.
10. With a list of instruments, every part picked is in a whole unit, which has exactly the sets
    that its instrument needs.
11. The sets, the units, the shortages, the parts to measure again and the exit code are the same
    with `--standby` as without it, and a part that's to be measured again is never a standby.

## Other rules
These are the ones that neither SPEC.md nor README.md gives.

### The session
- A session is refused if it has no reference row, a reference row with an empty cell, or a column
  that isn't a test current.
- Where several rows are at fault, the first is reported. A reference row that both strays and is
  flat is reported as straying.
- A voltage is rounded to the nearest microvolt, with ties to even. One beyond 100 V is refused, as
  being in the wrong unit, and so is a tolerance beyond 100 V.
- One file writes all its times in one way: as seconds, as clock times, or with dates.
- A part with the same time as both of its references is corrected by their average.
- A position is made of ASCII letters and digits, and its separators are space, `-`, `_`, `.`, `/`
  and `:`. The sheet uses a part's latest spelling, and sorts A9 before A10 and Z1 before AA1.
- A position that differs from an earlier part's only in separators between letters is quoted with
  that part's first spelling. `R-EF2` is a part, as without them it would be `REF2` and not `REF`.
- A pasted row's time is compared to the millisecond, and the sheet doesn't use its spelling.

### The build list
- A wrong header is told the instruments' form if it has an `instrument` or a `units` column, and
  otherwise the circuits' form.
- A list of either form that orders nothing is refused at line 1.
- A circuit that wants no sets is listed, but its tolerance affects nothing.
- The rows of an instrument of 0 units are checked like any others.

### Sets and units
- A tolerance applies to the corrected readings in whole microvolts, and a difference equal to it
  passes.
- At equal tolerances, quartets are served before pairs, and then the build list's order decides.
  That goes for the trials that decide whether an instrument is short too.
- Making more sets comes before making closer ones. Swaps then lower the sum of the squares of each
  set's share of its tolerance.
- Equally close sets are dealt round the units by earliest tray position.
- The same files always give the same sheet, on any number of cores.

### Spare parts
- A near miss is at most a fifth over the tolerance, and no more are listed than sets are missing.
- A kink is a step between two neighboring currents that differs from the batch's median step by
  more than the tightest tolerance, and by more than ten times as much as the median part's does.
- Sets choose their standbys in the order that their circuits are served, even where another order
  would give more sets a standby.
