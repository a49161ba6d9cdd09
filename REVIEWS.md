# Reviews

## 2027-01-08, of ee577db

### Bugs, worst first

**1. Shorted parts are picked as the best set, and as its standby, with no warning.** A3, A4 and A5
are shorted in this session of JFETs:

    time,position,10uA,100uA,1mA
    0,REF,-0.900000,-0.800000,-0.500000
    1,A1,-1.700000,-1.600000,-1.250000
    2,A2,-1.700400,-1.600300,-1.250200
    3,A3,0.000001,0.000002,0.000004
    4,A4,0.000002,0.000001,0.000003
    5,A5,0.000000,0.000000,0.000000
    6,A6,-1.200000,-1.100000,-0.780000
    7,A7,-0.700000,-0.600000,-0.320000
    8,REF,-0.900000,-0.800000,-0.500000

Run it with the plain list `Input,pair,1,1000`, and `--max-offset 1000000 --standby`. README.md says
to raise that limit for JFETs, and the default holds back all seven parts.
- **Right:** the pair is A1, A2 at 400 uV with no standby, and A3, A4 and A5 are held back. Rule 6 in
  NOTES.md says that a dead part is never in a set or on standby, and that I'm told about it. This is
  neither of its two exceptions: the tester is live, and the readings show the fault.
- **Seen:** `#1  Input  1 uV  A3, A4  A5`, `0 held back`, `No shortages.`, no MEASURE AGAIN, and exit
  code 0.

It also happens with no options, for germanium parts at low currents. With the same list, this gives
`A3, A4` at 0 uV and no warning, where the right pair is A1, A2 at 300 uV:

    time,position,10uA,100uA
    0,REF,0.035000,0.092000
    1,A1,0.036000,0.093000
    2,A2,0.036200,0.093300
    3,A3,0.000000,0.000000
    4,A4,0.000000,0.000000
    5,A5,0.040000,0.097000
    6,REF,0.035000,0.092000

**2. Five instruments from 10,000 parts take two minutes when many readings tie.** This writes a
close lot that's read to the millivolt, and an order with a loose tolerance:

    import random
    r = random.Random(1)
    with open("session.csv", "w") as f:
        print("time,position,1uA,3uA,10uA,30uA,100uA,300uA,1mA,3mA", file=f)
        for t in range(10002):
            name, uv = ("REF", 0) if t in (0, 10001) else (f"A{t}", r.gauss(0, 300))
            volts = [0.48 + 0.03 * k + (uv + r.gauss(0, 5)) / 1e6 for k in range(8)]
            print(t, name, *(f"{v:.3f}" for v in volts), sep=",", file=f)
    with open("order.csv", "w") as f:
        print("instrument,units,circuit,kind,sets,tolerance_uv", file=f)
        for i in range(5):
            for c in range(20):
                print(f"I{i},35,C{c},{'pair' if c < 10 else 'quartet'},1,2000", file=f)

- **Right:** a few seconds. The instruments' ticket asks for "seconds, not minutes". The same order
  takes 1.1 s with `.6f` for `.3f`, and a plain list for the same sets on the tied readings takes
  2.3 s.
- **Seen:** 115 s on four cores, with the right numbers of units. A similar order with ten circuits to
  an instrument took 58 s. The owner has accepted README.md's times for nearly a whole batch, but
  those end at 80 s, and are for circuits of 40 uV or less. It's much less serious than the first:
  no run on 1,000 parts took 4 s.

### Known gaps that could hurt, for the owner to decide
README.md or NOTES.md names each of these, and I saw each happen.
- **A session that's cut off in its last number can make a false pair.** With one current, take
  `0,REF,0.660450`, `1,A1,0.661150`, `2,A2,0.661000` and `3,REF,0.660450`, and cut the last to
  `0.660`. Two parts that are 150 uV apart become a 0 uV pair for a 50 uV circuit, with no warning.
- **A dead tester can still match everything.** One current that reads 5 V in every row gives a 0 uV
  pair, and so does 0 V in every row under `--bridge`.
- **An avoidable shortage can be over README.md's 1 set in 100.** Parts at 0, 26, 44, 45, 54, 57, 70
  and 71 uV make a 50 uV quartet (the first four) and a 20 uV one (the rest), but the program makes
  only one. From 1,000 parts that were built to make 250 pairs at 25 uV and 125 quartets at 100 uV,
  it was short by 2 to 5 quartets.
- **A set can go without a standby that it could have had.** With parts at 0, 1, 70, 72, 35 and
  -40 uV and two pairs at 50 uV, the first pair takes 35 and the second gets `-`, though -40 would
  have done for the first.
- **"The next lacks" can understate what's lacking once the standbys are bagged.** On those parts,
  `Fuzz,1,In,pair,1,1000` and `Voice,1,VCO,pair,3,100` with `--standby` say that Voice lacks 1 pair.
  Only three parts stay in the tray, so it lacks 2.

### What else I tried, and found no bug in
- About 63,000 random sessions of up to 300 parts and 17 currents, with drift, ties, respelled
  positions, repeated and failed readings, and both forms of list. Each ran with and without
  `--standby`. A separate model checked the held-back parts, sets, units, near misses, standbys, picks,
  counts and exit code. Those of up to 12 parts were also solved exactly, and six had an avoidable
  shortage.
- About 24,000 orders, each run again with other numbers of units and with a later instrument. Neither
  cost the first instrument a unit.
- About 8,000 timed runs on 1,000 parts and 180 on 10,000, with mixed lots, sorted trays and coarse
  meters. None panicked. In separate runs with up to 100 currents, standbys for 10,000 parts added
  under 0.4 s.
- Odd times, voltages, positions and names, the limits of each number, byte-order marks and line
  endings, a file that's given twice over, links, pipes, and output that's full or closed.

## 2027-01-08, of f5156f0
The code is the same as in the review above, so its two bugs are still open. This one looked
elsewhere.

### Bugs, worst first

**1. A date that's written without separators is accepted, and gives sets that are out of
tolerance.** These times are 09:58 to 10:02, as a logger's `%Y%m%d%H%M%S` writes them. The room
drifts by a steady 100 uV a minute:

    time,position,1mA
    20270107095800,REF,0.660000
    20270107095900,A1,0.661100
    20270107100100,A2,0.661482
    20270107100200,REF,0.660400

Run it with the plain list `VCO,pair,1,50`.
- **Right:** line 2 is refused, with exit code 2. README.md says that other forms of date are
  refused, and as a number of seconds this would be 640,000 years. If it's read at all, there's no
  pair, since the parts are 182 uV apart (rules 1 and 5 in NOTES.md). With `09:58` and so on, the
  program does say that VCO is short.
- **Seen:** `#1  VCO  0 uV  A1, A2`, `No shortages.`, no warning, and exit code 0.

It doesn't need chosen numbers. I took session-1000.csv and short-1000.csv from `bench/loads.py`, and
wrote the times in this way from 09:00:00. Of the 333 sets, 16 were out of tolerance, and one that
was shown as 15 uV for a 30 uV circuit was really 47 uV. None was with `2027-01-07 09:00:00`.

`202701070958` gives the same false pair. So do the clock times `0958` and `9.58`, though those could
fairly be seconds.

**2. A plain list with rows for each voice takes two minutes, where its totals take a second.**

    bench/loads.py tmp/loads
    (echo circuit,kind,sets,tolerance_uv
     for v in $(seq 1250); do echo "VCO $v,pair,3,50"; echo "Filter $v,quartet,1,250"; done
    ) > tmp/voices.csv
    tmp/main tmp/loads/session-10000.csv tmp/voices.csv

- **Right:** a few seconds. The same sets in two rows, `VCO,pair,3750,50` and
  `Filter,quartet,1250,250`, take 0.9 s and are short by the same 628 quartets.
- **Seen:** 128 s on four cores, and over six minutes of processor time. On session-5000.csv, 1,250
  rows of one 30 uV quartet took 64 s, against 1.5 s as one row. The times that the owner has accepted
  end at 80 s, and are for circuits of 40 uV or less. It's much less serious than the first, as it
  needs hundreds of short rows: 125 voices from 1,000 parts took 3.4 s.

### Known gaps that could hurt, for the owner to decide
Each of these follows a rule in README.md or NOTES.md, or lies at its edge, and I saw each happen.
- **More than README.md's two faults of a tester go unnoticed.** Leads that are shorted through
  0.2 ohm read about `0.000020,0.000200,0.002000` in every row at `100uA,1mA,10mA`. That isn't flat,
  so I got a 2 uV pair of parts that were never measured. One current that reads 0 V in every row,
  beside a live one, also gives a pair with no warning.
- **A part can be paired with itself if a separator between letters is left out.** `B-C07` and `BC07`
  are two parts, as are `Tray A1` and `TrayA1`, and each made a 2 uV pair. `T2-C07` and `T2C7` are one
  part. Rule 2 says "however its position was spelled". A row typed as `R.E.F.` is picked as a part
  too.
- **A row that's pasted twice releases a doubtful part.** A1 was held back for two readings that
  differ by 3,990 uV. With a copy of its last row, at the same time, it went into a 50 uV pair.
- **A later instrument can cost an earlier one a unit,** though README.md lists "never" as tested.
  Read A1 at 1,000 and then 1,060 uV, and A2 at 1,300 uV. `Fuzz,1,In,pair,1,1000` is made. With
  `Voice,1,VCO,pair,1,50` below it, A1 is held back by Voice's tolerance, and neither is made. The
  instruments' ticket asks for that, and the sheet does list A1.

### What else I tried, and found no bug in
- About 4,400 sessions of up to 1,000 parts, with offsets of up to 90 V, and numbers of parts and
  currents on either side of a vector's width. Each gave the same sheet on one core, with quoted cells
  and CRLF under `--bridge`, and with its currents shuffled and its voltages negated and written with
  exponents. A row of 0 sets or 0 units changed no set, standby or advice.
- About 63,000 orders at the very limit of what their batch can make, alone and with a later
  instrument that can't be filled. No part was read twice, and the first never lost a unit.
- Quartets from `bench/loads.py`'s sessions, in 13 cases from 20 to 100 uV, against a separate
  annealing search. That won only once, by 652 to 644. On 1,000 contrived parts, whose planted sets
  were all exactly at the tolerance, the program was short by up to a fifth.
- 2,300 timed runs on 1,000 parts whose differences are mostly meter noise, with kinks and up to 100
  currents. None took 3 s. Short lists from 65,536 and 65,537 parts, where a part's number outgrows
  16 bits, both finished in about 100 s on a busy machine. I stopped one from 70,000 at 120 s.
- Times across midnight, a leap day and 1970, a repeated column, stray quotes, and control, wide and
  right-to-left characters in circuits' names.
