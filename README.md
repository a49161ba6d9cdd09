# matchsets

Divides a batch of measured transistors into matched pairs and quartets. It corrects the readings
for room drift, finds the worst difference between every two curves with SIMD, forms the sets on a
build list, improves them by swapping, and prints a picking sheet. A build list can also order
[whole instruments](#whole-instruments), and each unit then gets a kit. `--standby` adds
[a standby part](#standby-parts) to each set's bag.

    stet build -o tmp/matchsets
    tmp/matchsets samples/session.csv samples/build.csv

prints

    PICKING SHEET
    14 parts: 10 in sets, 2 spare, 2 held back

    No shortages.

    BUILD LIST
    Circuit        Kind     Wanted  Made  Tolerance   Worst
    VCO converter  pair          3     3      50 uV   35 uV
    Ladder filter  quartet       1     1     250 uV  160 uV

    SETS
    Set  Circuit         Worst  Parts
     #1  VCO converter   15 uV  A1, A3
     #2  VCO converter   33 uV  A5, B1
     #3  VCO converter   35 uV  A7, A9
     #4  Ladder filter  160 uV  A2, A6, A8, A10

    PICK BY TRAY POSITION
         Position  Set  Circuit
    [ ]  A1         #1  VCO converter
    [ ]  A2         #4  Ladder filter
    [ ]  A3         #1  VCO converter
    [ ]  A5         #2  VCO converter
    [ ]  A6         #4  Ladder filter
    [ ]  A7         #3  VCO converter
    [ ]  A8         #4  Ladder filter
    [ ]  A9         #3  VCO converter
    [ ]  A10        #4  Ladder filter
    [ ]  B1         #2  VCO converter

    MEASURE AGAIN
    Position  Why
    A4        held back: it's 660,736 uV from the reference, so may be dead
    B2        held back: a voltage is missing
    B3        spare: its curve has a kink of 8,070 uV, so check its contacts

It exits with 0 if the list is filled, 1 if a circuit or an instrument is short, 2 for bad input and
3 if the sheet couldn't be written.

## The session
A CSV file with a row for each reading, in the order that they were taken.

    time,position,10uA,100uA,1mA
    09:00:00,REF,0.541200,0.600870,0.660960
    09:00:30,A1,0.541840,0.601515,0.661620

- **time** is `09:30`, `09:30:15`, `2027-01-07 09:30:15` or a number of seconds. An hour may have
  one digit, as in `9:30`, and one file may have both. Minutes and seconds need two. Zones, AM and
  PM, and other forms of date are refused, and so is a number of 10,000,000,000 or more, such as
  `20270107095800`. **Any smaller number is seconds, even `0958` or `9.58`,** and drift would be
  corrected wrongly if you meant 09:58.
- **position** is the part's place in its tray, such as `A1` or `T2-C07`, or `REF` for the reference
  part. Read the reference first, last, and every so often in between. A part is judged by its offset
  from the reference, which is interpolated by time between the readings on either side.
  Any other position that starts with the word `REF` or `REFERENCE`, in any case, is refused. The
  word is the first run of letters, with only separators before it, so `REF2`, `ref-b` and
  `Reference` are refused, while `REFILL1` and `T1-REF` are parts.
  Two positions that differ only in separators between letters, such as `B-C07` and `BC07`, may be
  one part, so the second is refused. So is one that differs from `REF` in that way, such as
  `R.E.F.`. A separator between digits does count, so `1-11`, `11-1` and `111` are three parts.
- **Each other column** is a test current, and holds volts. Leave a failed reading empty.

To measure a part again, add its row to the end, with a `REF` row before and after it.

A part's row is ignored if an earlier one has the same time, position and voltages, as when it was
pasted twice. They're compared as they're read, so `a-01` is `A1` and `0.66` is `0.660000`, and an
empty cell equals only an empty cell. Times still can't go backward. The same voltages at a later
time are a new reading, and every `REF` row counts.

A last row needs no line ending, so **a file that was cut off inside its last number is read as it
stands.** That goes for the build list too. If a copy or a save was interrupted, check the last row.

A session is refused if a `REF` row is more than 0.1 V from the first one, as when a lead has fallen
off. Remove the rows that were taken like that, and measure those parts again.

A live transistor's voltage changes with its current, so a session is also refused if a `REF` row is
**flat**: its highest and lowest voltages differ by 1,000 uV or less, or with only one test current,
it's 1,000 uV or less from 0 V. Check the leads, which may be shorted or open.
A part that reads flat is [held back](#parts-to-measure-again). A bridge tester's readings are
flat anyway, so `--bridge` turns off these two checks.

**A dead part or tester can go unnoticed whenever it doesn't read flat,** as with a short through
some resistance, one dead current, or open leads with only one test current. **It can under
`--bridge` too.**

## The build list
A CSV file with a row for each circuit. A tolerance is the most that two parts of a set may differ
at any test current, in microvolts. When parts run short, the tightest circuit is served first.
A list that names a circuit twice, in any ASCII case, is refused even if a row wants 0 sets.

    circuit,kind,sets,tolerance_uv
    VCO converter,pair,3,50
    Ladder filter,quartet,1,250

## Whole instruments
A build list with this header orders instruments, and a unit gets all of its sets or none.

    instrument,units,circuit,kind,sets,tolerance_uv
    Voice,2,VCO,pair,2,50
    Voice,2,Filter,quartet,1,250
    Fuzz,1,Input,pair,1,1000

- **units** is how many are ordered, from 0 to 1,000,000, and has to be the same in all of an
  instrument's rows. An instrument of 0 units is listed and affects nothing, but a list has to order
  something.
- **sets** is how many one unit needs, from 1 to 1,000.
- Names are compared without regard to ASCII case. An instrument's rows needn't be together, and
  can't name a circuit twice. Different instruments may share a circuit's name.

`tmp/matchsets samples/session.csv samples/instruments.csv` prints

    PICKING SHEET
    14 parts: 10 in sets, 2 spare, 2 held back

    SHORTAGES
    Voice  short by 1 unit: the next lacks 2 pairs for VCO, 1 quartet for Filter

    INSTRUMENTS
    Instrument  Wanted  Made
    Voice            2     1
    Fuzz             1     1

    BUILD LIST
    Instrument  Circuit  Kind     Wanted  Made  Tolerance   Worst
    Voice       VCO      pair          4     2      50 uV   33 uV
    Voice       Filter   quartet       2     1     250 uV  160 uV
    Fuzz        Input    pair          1     1   1,000 uV   35 uV

    SETS
    Set  Unit     Circuit   Worst  Parts
     #1  Voice 1  VCO       15 uV  A1, A3
     #2  Voice 1  VCO       33 uV  A5, B1
     #3  Voice 1  Filter   160 uV  A2, A6, A8, A10
     #4  Fuzz 1   Input     35 uV  A7, A9

    PICK BY TRAY POSITION
         Position  Set  Unit     Circuit
    [ ]  A1         #1  Voice 1  VCO
    [ ]  A2         #3  Voice 1  Filter
    [ ]  A3         #1  Voice 1  VCO
    ...

**Instruments are served in the order of their first rows,** whatever their tolerances. Each gets as
many units as can be made, even if an earlier one is short. An earlier one keeps its number of
units, but gives up particular parts if others will do. There's one exception: **a later
instrument's tighter tolerance can hold back a part** whose readings disagree, and so cost an
earlier instrument a unit.

An instrument is only called short if a circuit list would be short too, when asked for one more unit
along with those made of it and of earlier instruments. What the next unit lacks is what a circuit
list for one unit is short of, on the spare parts. That trial picks nothing.

Each circuit's sets are dealt round the units like cards, closest first, so that the worst are
spread out.

## Parts to measure again
A part is **held back** from every set if:
- a voltage is missing, or the reference wasn't read both before and after it
- the reference moved by more than `--max-drift` between those readings (500 uV by default)
- it's more than `--max-offset` from the reference, as a dead part is (100,000 uV by default, which
  suits bipolar parts, so raise it for JFETs)
- its own voltages are flat, before any correction, by the rule for a `REF` row (unless `--bridge`
  is given)
- its latest reading differs by more than the tightest tolerance from the last earlier one that had
  none of those faults

The sheet gives the first of these reasons that applies.

A **spare** part is listed if it nearly makes a missing set, or if its curve has a kink. With
instruments, the missing sets are those that the first short one's next unit lacks, and the tightest
tolerance is among all that's ordered, made or not.

## Standby parts
With either form of build list, `--standby` adds one part to each set's bag. Solder it in for
whichever one you ruin, without measuring anything. The sheet changes in three places:

    9 parts: 6 in sets, 2 on standby, 1 spare, 0 held back
    ...
    SETS
    Set  Circuit        Worst  Parts           Standby
     #1  VCO            10 uV  A1, A4          A3
     #2  Ladder filter  60 uV  A2, A5, A6, A8  A7

    PICK BY TRAY POSITION
         Position  Set  Circuit
    [ ]  A1         #1  VCO
    [ ]  A2         #2  Ladder filter
    [ ]  A3         #1  VCO (standby)
    ...

A set's standby is the closest spare part, by its worst difference from any of the set's parts at
any test current, and then the earliest in the trays. A part that's listed under MEASURE AGAIN is
never one. Worst is still that of the set's own parts.

**A standby has to be within the circuit's tolerance of every part in its set.** If no spare part
is, the set shows `-`, which isn't a shortage.

A part goes in only one bag. The tightest circuit's sets choose first, by set number. With
instruments, that holds within each one, and an earlier instrument chooses before a later one.

Standbys are chosen last, so the sets, the units, the shortages, the parts to measure again and the
exit code don't change. What a short instrument's next unit lacks still treats them as spare.

## What's proved, and what's tested
The checks and proofs cover what the program decides. Splitting the files into rows and cells,
reading times and the build list, telling that two spellings are or may be one position, and writing
the sheet's text are only tested.

**Checked on every run.** Each check is proved to come before the sheet, and to catch any breach of
its rule. The program would then stop and print no sheet.
- Each set has its circuit's number of parts, and every two of their corrected curves meet its
  tolerance at every test current. Its worst difference is exact.
- No tray position is used twice.
- For each circuit, the sets made and the sets missing add up to the order.
- In a circuit list, no circuit is short of a set that could be made from the spare parts and the
  parts of circuits that are served after it. Telling which circuits those are is only tested.
- With instruments, every set is in a unit, which has exactly the sets that its instrument needs.
- For each instrument, the units made and the units missing add up to the order.

The first three checks are also proved never to refuse good sets. For the rest, that's only tested.

**Proved,** for every run that finishes:
- **Differences.** The SIMD difference between two curves, a set's worst difference and each part's
  least difference from another all equal a plain version's.
- **Voltages.** The fast reader gives the plain one's answer for any cell. A voltage is read as its
  nearest microvolt, with ties to even, and is only refused beyond 100 V. That's only tested for one
  with over 16 decimal places or over three digits of exponent, or beyond 900 V.
- **Drift.** Each reading keeps its row's time and voltages. A part is corrected by the last
  reference before it and the first after it, to within half a microvolt of the straight line
  between them, so steady drift is removed. Every reference row is within 0.1 V of the first.
- **Pasted rows.** A row is only ignored if an earlier reading has its time and position, and either
  has the same voltages or, like the row, has an empty cell. That every pasted row is ignored, and
  how two rows with empty cells compare, are only tested.
- **A dead tester.** Without `--bridge`, no part is judged in a session that has a flat `REF` row.
  The check refuses just the rows that are flat. That `--bridge` turns it off is only tested.
- **A dead part.** Without `--bridge`, a part whose latest reading is flat is held back, whatever
  `--max-offset` is.
- **A misnamed reference.** No position that starts with the word `REF` or `REFERENCE` is among the
  parts that the sets are picked from. That check refuses no other name. Refusing `R.E.F.` and the
  like is only tested.
- **Holding back.** Every part that was read is either trusted or held back, and never both. It's
  held back just when one of the reasons above applies to its latest reading, and only trusted
  parts can be in a set. Which reason is given, and its number, are only tested.
- **The search's shortcuts.** The quick search for near parts misses none, and the search around a
  part finds a set if there is one. The estimate of how many more sets swapping could make is never
  too low. How the swapping uses these is only tested.
- **A short instrument.** An instrument is only called short if a circuit list with one more unit is
  short too, or needs more parts than there are. That list gets the same search, which can miss a
  set. Drawing it up, and counting its parts, are only tested.
- **What the next unit lacks** is worked out for just the short instruments, and is at least one
  set. Which sets those are, and how many, is only tested.
- **Standbys.** A standby is a trusted part, and is within its circuit's tolerance of each of its
  set's parts at every test current. It's in no set and no other bag, and isn't among the parts to
  measure again. If a part that's left spare could have been a set's standby, the set has a closer
  one, or an earlier one that's as close. Which set gets a part that several could use is only
  tested.
- **The exit code** after a whole sheet is 1 if a circuit or an instrument is short, and otherwise 0.

**Only tested:**
- That a time means the same with or without its hour's leading zero, and that a number is seconds
  just if it's under 10,000,000,000.
- That a circuit's name isn't repeated.
- Choosing the spare parts to measure again.
- The order in which sets are dealt, and that a later instrument doesn't cost an earlier one a unit
  unless its tolerance holds back a part.
- That `--standby` changes the sheet in just three places.
- That the program finishes, and doesn't stop at one of its checks.
- The rest of the search. It doesn't try everything, so **a list that could only just be filled may
  still be called short.** In trials on 1,000 parts, that was by up to about 1 in 100 of the list's
  sets, or 4 in 100 of one circuit's. It can happen with only eight parts. Tests compare the search
  with exact answers on small batches.
- The fast search finds the same sets as the plain one in src/plain_search.tests, on any number of
  cores.

`stet prove --list-claims` lists the claims. src/plain.stet and src/batch_rules.stet define their
main terms, and src/proofs/ has the lemmas.

test/thousand.py checks whole sheets for a thousand parts in a drifting room, and
test/production.py checks that the loads below get the plain search's sheets.
test/instruments.py checks whole sheets of kits against circuit lists, and slow/large_orders.py, which
is run by hand, does the same for 10,000 parts. test/standby.py compares sheets with and without
`--standby` for up to 10,000 parts, and works the standbys out again.

## Speed
`bench/loads.py tmp/loads` writes production runs with eight currents. On four cores they take about:

| Parts | 5 circuits, just filled | 20 circuits, some short |
|-|-|-|
| 1,000 | 5 ms, 5 MB | 35 ms, 4 MB |
| 5,000 | 10 ms, 5 MB | 170 ms, 14 MB |
| 10,000 | 22 ms, 8 MB | 340 ms, 41 MB |

Most of a short list's time goes to random swaps, so it varies from batch to batch. They're skipped
where no arrangement could make another set, and take up to half as long again without AVX-512.

Memory grows in step with the batch, until a circuit needs those swaps. Each part then takes two
bytes for every other that's within that circuit's tolerance, for up to four tolerances at once.
For 10,000 parts that's about 35 MB at 500 uV, and 130 MB at 2,000 uV.

`--standby` adds under 0.2 s for 10,000 such parts, even when a tolerance is so loose that every
spare part suits every set. With 100 currents, that case adds up to 0.9 s.

Five instruments from 10,000 such parts usually take from 0.1 to 5 s, however many units are
ordered. Each short instrument costs a search of its own, so it's slower when a circuit of 40 uV or
less takes nearly all that the batch can give it. Such orders took 15 to 50 s in trials, and the
worst took 80 s. A single circuit list for that one's units takes 14 s.

On 10,000 parts, a list with hundreds of short rows, or instruments from readings that mostly tie,
can take a minute or two.
