# Notes

## Open questions
SPEC.md is a brief, so these are decisions that the owner may want to change.

- **Who goes short?** The circuit with the tightest tolerance is served first. At equal tolerances
  quartets come before pairs, and then the build list's order decides.
- **Is a doubtful part still used?** No. A part whose reading can't be trusted stays out of every
  set until it's measured again, even if that leaves a circuit short.
- **Does a tolerance allow for the meter's noise?** No. It applies to the corrected readings in
  whole microvolts, and a difference equal to it passes.

## Rules that must always hold
1. Every two parts in a set meet that circuit's tolerance at every test current.
2. No part is used twice, however often it was measured and however its position was spelled.
3. Shortages are stated: for each circuit, the sets made and the sets missing add up to the order.
4. Differences in whole microvolts match a plain version exactly.
5. Room drift that the reference part saw never passes for a difference between two parts.
6. A dead part, or one whose reading can't be trusted, is never in a set, and I'm told about it.
