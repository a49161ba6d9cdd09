# matchsets

Some synthesizer circuits, such as an oscillator's exponential converter or a ladder filter, only
work well if their transistors behave almost identically. So a builder measures a large batch, and
then has to work out which parts belong together, although the room warmed or cooled meanwhile.

matchsets does that job. You give it your measurements and a list of the pairs and quartets that you
need. It corrects for room drift, and prints a picking sheet that says which tray positions make
each set, what's short, and which parts to measure again. Every two parts in a set meet their
circuit's tolerance at every test current, and no part is used twice.
[What's proved, and what's only tested](#whats-proved-and-whats-only-tested) says how sure that is.

## Running it
Build the program, and give it a [session](#the-session) of measurements and a
[build list](#the-build-list):

    stet build -o tmp/matchsets
    tmp/matchsets samples/session.csv samples/build.csv

It prints this sheet. A set's Worst is the most that two of its parts differ at any test current, in
microvolts (uV).

    PICKING SHEET
    14 parts: 10 in sets, 2 spare, 2 held back

    No shortages.

    BUILD LIST
    Circuit        Kind     Wanted  Made  Tolerance   Worst
    VCO converter  pair          3     3      50 uV   35 uV
    Ladder filter  quartet       1     1     250 uV  160 uV

    SETS
    Set  Circuit         Worst  Parts
     #1  VCO converter   15 uV  A1, A3
     #2  VCO converter   33 uV  A5, B1
     #3  VCO converter   35 uV  A7, A9
     #4  Ladder filter  160 uV  A2, A6, A8, A10

    PICK BY TRAY POSITION
         Position  Set  Circuit
    [ ]  A1         #1  VCO converter
    [ ]  A2         #4  Ladder filter
    [ ]  A3         #1  VCO converter
    [ ]  A5         #2  VCO converter
    [ ]  A6         #4  Ladder filter
    [ ]  A7         #3  VCO converter
    [ ]  A8         #4  Ladder filter
    [ ]  A9         #3  VCO converter
    [ ]  A10        #4  Ladder filter
    [ ]  B1         #2  VCO converter

    MEASURE AGAIN
    Position  Why
    A4        held back: it's 660,736 uV from the reference, so may be dead
    B2        held back: a voltage is missing
    B3        spare: its curve has a kink of 8,070 uV, so check its contacts

The program exits with 0 if the list is filled, 1 if a circuit or an instrument is short, 2 for bad
input and 3 if the sheet couldn't be written.

It forms the closest sets first and improves them by swapping parts, but it doesn't try everything.
So **a list that could only just be filled may still be called short.** In trials on 1,000 parts,
that was by up to about 1 in 100 of the list's sets, or 4 in 100 of one circuit's. It can happen
with only eight parts.

## The session
The session is a CSV file with a row for each reading, in the order that they were taken. A row has
a time, a position, and the volts at each test current. Leave a failed reading's cell empty.
samples/session.csv begins like this:

    time,position,10uA,100uA,1mA
    09:00:00,REF,0.541200,0.600870,0.660960
    09:00:30,A1,0.541840,0.601515,0.661620

A last row needs no line ending, so **a file that was cut off inside its last number is read as it
stands.** That goes for the build list too. If a copy or a save was interrupted, check the last row.

### The reference
Keep one part as the reference, and read it first, last, and every so often in between, with the
position `REF`. Each other part is judged by its offset from the reference, which is interpolated by
time between the readings on either side.

A session is refused if a `REF` row is more than 0.1 V from the first one, as when a lead has fallen
off. Remove the rows that were taken like that, and measure those parts again.

### Times
A time is `09:30`, `09:30:15`, `2027-01-07 09:30:15` or a number of seconds. Times may repeat, but
can't go backward. An hour may have one digit or two, even within one file, while minutes and
seconds need two. Zones, AM and PM, and other forms of date are refused, and so is a number of
10,000,000,000 or more, such as `20270107095800`. **Any smaller number is seconds, even `0958` or
`9.58`,** and drift would be corrected wrongly if you meant 09:58.

### Positions
A position is the part's place in its tray, such as `A1` or `T2-C07`. Case, leading zeros and the
choice of separator don't matter, so `a-01` is `A1`. A separator between digits does count, so
`1-11`, `11-1` and `111` are three parts. Two kinds of position are refused, as they may be slips:
- **It may be the reference.** No part's position can start with the word `REF` or `REFERENCE`, in
  any case. The word is the first run of letters, with only separators before it, so `REF2`, `ref-b`
  and `Reference` are refused, while `REFILL1` and `T1-REF` are parts. `REF` with separators between
  its letters, such as `R.E.F.`, is refused too.
- **It may be an earlier part.** If two positions differ only in separators between letters, as
  `B-C07` and `BC07` do, the second is refused.

### Pasted rows
A part's row is ignored if an earlier one has the same time, position and voltages, as when it was
pasted twice. They're compared as they're read, so `0.66` is `0.660000`, and an empty cell equals
only an empty cell. A pasted row's time still can't go backward. The same voltages at a later time
are a new reading, and every `REF` row counts.

### Flat readings
A live transistor's voltage changes with its current. A reading is **flat** if its highest and
lowest voltages differ by 1,000 uV or less, or with only one test current, if it's 1,000 uV or less
from 0 V. A part that reads flat is [held back](#parts-to-measure-again). A session with a flat
`REF` row is refused, and you should check the leads, which may be shorted or open. A bridge
tester's readings are flat anyway, so `--bridge` turns off both checks.

**A dead part or tester can go unnoticed whenever it doesn't read flat,** as with a short through
some resistance, one dead current, or open leads with only one test current. **It can under
`--bridge` too.**

## The build list
The build list is a CSV file in one of two forms, which its header tells apart.

### A circuit list
This form has a row for each circuit, as samples/build.csv does:

    circuit,kind,sets,tolerance_uv
    VCO converter,pair,3,50
    Ladder filter,quartet,1,250

A tolerance is the most that two parts of a set may differ at any test current, in microvolts. When
parts run short, the tightest circuit is served first. A list that names a circuit twice, in any
ASCII case, is refused even if a row wants 0 sets.

### Whole instruments
This form orders units of instruments, and a unit gets all of its sets or none. Here is
samples/instruments.csv:

    instrument,units,circuit,kind,sets,tolerance_uv
    Voice,2,VCO,pair,2,50
    Voice,2,Filter,quartet,1,250
    Fuzz,1,Input,pair,1,1000

- **units** is how many are ordered, from 0 to 1,000,000, and has to be the same in all of an
  instrument's rows. An instrument of 0 units is listed and affects nothing, but a list has to order
  something.
- **sets** is how many one unit needs, from 1 to 1,000.
- Names are compared without regard to ASCII case. An instrument's rows needn't be together, and
  can't name a circuit twice. Different instruments may share a circuit's name.

The sample session has too few parts for this order:

    tmp/matchsets samples/session.csv samples/instruments.csv

So the sheet says what the second voice lacks, and the fuzz is still made.

    PICKING SHEET
    14 parts: 10 in sets, 2 spare, 2 held back

    SHORTAGES
    Voice  short by 1 unit: the next lacks 2 pairs for VCO, 1 quartet for Filter

    INSTRUMENTS
    Instrument  Wanted  Made
    Voice            2     1
    Fuzz             1     1

    BUILD LIST
    Instrument  Circuit  Kind     Wanted  Made  Tolerance   Worst
    Voice       VCO      pair          4     2      50 uV   33 uV
    Voice       Filter   quartet       2     1     250 uV  160 uV
    Fuzz        Input    pair          1     1   1,000 uV   35 uV

    SETS
    Set  Unit     Circuit   Worst  Parts
     #1  Voice 1  VCO       15 uV  A1, A3
     #2  Voice 1  VCO       33 uV  A5, B1
     #3  Voice 1  Filter   160 uV  A2, A6, A8, A10
     #4  Fuzz 1   Input     35 uV  A7, A9

    PICK BY TRAY POSITION
         Position  Set  Unit     Circuit
    [ ]  A1         #1  Voice 1  VCO
    [ ]  A2         #3  Voice 1  Filter
    [ ]  A3         #1  Voice 1  VCO
    [ ]  A5         #2  Voice 1  VCO
    [ ]  A6         #3  Voice 1  Filter
    [ ]  A7         #4  Fuzz 1   Input
    [ ]  A8         #3  Voice 1  Filter
    [ ]  A9         #4  Fuzz 1   Input
    [ ]  A10        #3  Voice 1  Filter
    [ ]  B1         #2  Voice 1  VCO

    MEASURE AGAIN
    Position  Why
    A4        held back: it's 660,736 uV from the reference, so may be dead
    B2        held back: a voltage is missing
    B3        spare: its curve has a kink of 8,070 uV, so check its contacts

**Instruments are served in the order of their first rows,** whatever their tolerances. Each gets as
many units as can be made, even if an earlier one is short. An earlier one keeps its number of
units, but gives up particular parts if others will do. There's one exception: **a later
instrument's tighter tolerance can hold back a part** whose readings disagree, and so cost an
earlier instrument a unit.

An instrument is only called short if a circuit list would be short too, when asked for one more
unit along with those made of it and of earlier instruments. What the next unit lacks is what a
circuit list for one unit is short of, on the spare parts. That trial picks nothing.

Each circuit's sets are dealt round the units like cards, closest first, so that the worst are
spread out.

## Parts to measure again
To measure a part again, add its row to the end of the session, with a `REF` row before and after
it. A part is judged by its latest reading. It's **held back** from every set, even if that leaves a
circuit short, for any of these reasons, and the sheet gives the first that applies:
- A voltage is missing, or the reference wasn't read both before and after it.
- The reference moved by more than `--max-drift` between those readings. The default is 500 uV.
- It's more than `--max-offset` from the reference, as a dead part is. The default is 100,000 uV,
  which suits bipolar parts, so raise it for JFETs.
- Its own voltages are [flat](#flat-readings), before any correction, and `--bridge` isn't given.
- It differs by more than the tightest tolerance from the part's last earlier reading that had none
  of those faults.

A **spare** part is listed if it nearly makes a missing set, or if its curve has a kink.

With instruments, the missing sets are those that the first short one's next unit lacks, and the
tightest tolerance is among all that's ordered, made or not.

## Standby parts
With either form of build list, `--standby` adds one part to each set's bag. Solder it in for
whichever one you ruin, without measuring anything.

    tmp/matchsets samples/session.csv samples/two_pairs.csv --standby

The sheet changes in three places. The summary counts the standbys, SETS has a column for them, and
they're picked along with the other parts.

    PICKING SHEET
    14 parts: 4 in sets, 1 on standby, 7 spare, 2 held back

    No shortages.

    BUILD LIST
    Circuit         Kind  Wanted  Made  Tolerance  Worst
    VCO converter   pair       1     1      50 uV  15 uV
    Current mirror  pair       1     1   1,000 uV  30 uV

    SETS
    Set  Circuit         Worst  Parts    Standby
     #1  VCO converter   15 uV  A1, A3   -
     #2  Current mirror  30 uV  A6, A10  A2

    PICK BY TRAY POSITION
         Position  Set  Circuit
    [ ]  A1         #1  VCO converter
    [ ]  A2         #2  Current mirror (standby)
    [ ]  A3         #1  VCO converter
    [ ]  A6         #2  Current mirror
    [ ]  A10        #2  Current mirror

    MEASURE AGAIN
    Position  Why
    A4        held back: it's 660,736 uV from the reference, so may be dead
    B2        held back: a voltage is missing
    B3        spare: its curve has a kink of 8,070 uV, so check its contacts

**A standby has to be within the circuit's tolerance of every part in its set.** If no spare part
is, the set shows `-`, which isn't a shortage. Otherwise it gets the closest, by its worst
difference from any of the set's parts, and then the earliest in the trays. A part that's listed
under MEASURE AGAIN is never a standby. Worst is still that of the set's own parts.

A part goes in only one bag. The tightest circuit's sets choose first, by set number. With
instruments, that holds within each one, and an earlier instrument chooses before a later one.

Standbys are chosen last, so the sets, the units, the shortages, the parts to measure again and the
exit code don't change. What a short instrument's next unit lacks still treats them as spare, so it
may count on a part that's now in a bag.

## What's proved, and what's only tested
The checks and proofs cover what the program decides, and little of how it reads and writes text.

### Checked on every run
Each of these checks is proved to come before the sheet, and to catch any breach of its rule. The
program would then stop and print no sheet. The first three are also proved never to refuse good
sets.
- Each set has its circuit's number of parts, and every two of their corrected curves meet its
  tolerance at every test current. Its worst difference is exact.
- No tray position is used twice.
- For each circuit, the sets made and the sets missing add up to the order.
- In a circuit list, no circuit is short of a set that could be made from the spare parts and the
  parts of circuits that are served after it.
- With instruments, every set is in a unit, which has exactly the sets that its instrument needs.
- For each instrument, the units made and the units missing add up to the order.

### Proved
These hold for every run that finishes. The next section says where each one stops.
- **Voltages.** A voltage is read as its nearest microvolt, with ties to even, and is only refused
  beyond 100 V. That's proved for numbers within 900 V that have up to 16 decimal places and three
  digits of exponent. The fast reader gives the plain one's answer for any cell.
- **Drift.** Each reading keeps its row's time and voltages. A part is corrected by the last
  reference before it and the first after it, to within half a microvolt of the straight line
  between them, so steady drift is removed. Every reference row is within 0.1 V of the first.
- **Positions.** No position that starts with the word `REF` or `REFERENCE` is among the parts that
  the sets are picked from. The check for those words refuses no other name.
- **Pasted rows.** A row is only ignored if an earlier reading has its time, its position, its
  voltages and its empty cells.
- **Flat readings.** Without `--bridge`, no part is judged in a session that has a flat `REF` row,
  and that check refuses just the rows that are flat. A part whose latest reading is flat is then
  held back too, whatever `--max-offset` is.
- **Holding back.** Every part that was read is either trusted or held back, and never both. It's
  held back just when one of the reasons above applies to its latest reading, and only trusted
  parts can be in a set.
- **Differences.** The difference between two curves, which is found with SIMD, equals a plain
  version's. So do a set's worst difference and each part's least difference from another.
- **The search.** The quick search for near parts misses none, and the search around a part finds a
  set if there is one. The estimate of how many more sets swapping could make is never too low.
- **Instruments.** An instrument is only called short if a circuit list with one more unit is short
  too, or needs more parts than there are. That list gets the same search, which can miss a set.
  What the next unit lacks is worked out for just the short instruments, and is at least one set.
- **Standbys.** A standby is a trusted part, and is within its circuit's tolerance of each of its
  set's parts at every test current. It's in no set and no other bag, and isn't among the parts to
  measure again. If a part that's left spare could have been a set's standby, the set has a closer
  one, or an earlier one that's as close.
- **The exit code.** After a whole sheet it's 1 if a circuit or an instrument is short, and
  otherwise 0.

### Only tested
- **Text.** Tests cover splitting the files into rows and cells, reading the build list and refusing
  a repeated circuit, reading a voltage that's too long or too large for the proof, and writing the
  sheet.
- **Times.** Tests cover all the reading of times. That includes an hour's leading zero making no
  difference, and a number being seconds just if it's under 10,000,000,000.
- **Positions.** Tests cover telling that two spellings are or may be one position, and refusing
  `R.E.F.` and the like.
- **Pasted rows and flat readings.** Tests show that every pasted row is ignored, and that
  `--bridge` lets a flat reference through.
- **Parts to measure again.** Tests cover which reason is given for holding a part back, the number
  in it, and the choice of spare parts to list.
- **The search.** Tests cover how the swapping uses the proved shortcuts, and all the rest of the
  search. They compare it with exact answers on small batches, and with the plain search in
  src/plain_search.tests, whose sets it has to find on any number of cores.
- **Instruments.** Tests cover drawing up the list with one more unit and counting its parts, which
  sets the next unit lacks and how many, and the order in which sets are dealt. They also show that
  a later instrument doesn't cost an earlier one a unit, unless its tolerance holds back a part.
- **Standbys.** Tests cover which set gets a part that several could use, and show that `--standby`
  changes the sheet in just three places.
- **The checks.** Tests show that the program finishes, and doesn't stop at one of its checks. They
  also cover how the fourth check tells which circuits are served later.

## Speed
`bench/loads.py tmp/loads` writes production runs with eight currents. On four cores they take
about:

| Parts | 5 circuits, just filled | 20 circuits, some short |
|-|-|-|
| 1,000 | 5 ms, 5 MB | 35 ms, 4 MB |
| 5,000 | 10 ms, 5 MB | 170 ms, 14 MB |
| 10,000 | 22 ms, 8 MB | 340 ms, 41 MB |

Most of a short list's time goes to random swaps, so it varies from batch to batch. They're skipped
where no arrangement could make another set, and take up to half as long again without AVX-512.

Memory grows in step with the batch, until a circuit needs those swaps. Each part then takes two
bytes for every other that's within that circuit's tolerance, for up to four tolerances at once.
For 10,000 parts that's about 35 MB at 500 uV, and 130 MB at 2,000 uV.

`--standby` adds under 0.2 s for 10,000 such parts, even when a tolerance is so loose that every
spare part suits every set. With 100 currents, that case adds up to 0.9 s.

Five instruments from 10,000 such parts usually take from 0.1 to 5 s, however many units are
ordered. Each short instrument costs a search of its own, so it's slower when a circuit of 40 uV or
less takes nearly all that the batch can give it. Such orders took 15 to 50 s in trials, and the
worst took 80 s. A single circuit list for that order's units takes 14 s.

On 10,000 parts, a list with hundreds of short rows, or instruments from readings that mostly tie,
can take a minute or two.

## Working on it
These two commands prove the claims and run the tests. `stet prove --list-claims` lists the claims,
and NOTES.md has the rules that a change has to keep.

    stet prove --thorough
    stet test --thorough --scripts

Start at `run` in src/main.stet, which takes these steps in order:
1. session_file.stet and build_list.stet read the two files.
2. batch.stet corrects each part's curve, or holds the part back.
3. division.stet makes the sets, by matching.stet for a circuit list or allotment.stet for
   instruments. plan.stet, shortage.stet and kits.stet check what those propose.
4. advice.stet and standby.stet choose among the spare parts.
5. sheet.stet writes the sheet.

src/plain.stet and src/batch_rules.stet define the claims' main terms, and src/proofs/ has the
lemmas. In the code, "plain" marks a slow and obvious version that other code is checked against.
Such a version, like any spec function or check, has to stay apart from the code that it checks,
however alike they look.

src/main.tests and src/end_to_end/ run the whole command on small files, and these scripts run the
built program on large ones:
- test/thousand.py checks whole sheets for a thousand parts in a drifting room.
- test/production.py checks that the loads above get the plain search's sheets.
- test/instruments.py checks whole sheets of kits against circuit lists. slow/large_orders.py, which
  is run by hand, does the same for 10,000 parts.
- test/standby.py compares sheets with and without `--standby` for up to 10,000 parts, and works the
  standbys out again.
- test/run.sh checks the exit codes, and a batch of over 65,536 parts.
