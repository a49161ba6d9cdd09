#!/usr/bin/env python3
"""Runs the built program on a thousand parts in a drifting room, and checks the printed sheet.

The checks share no code with the program. They use the true curves that the readings were made
from, so they cover the drift correction and the vector code as it runs on this processor.
"""
import random

from helpers import CIRCUIT_HEADER, SIZES, number_in, rows_of, run, write_csv

CURRENTS = ["1uA", "10uA", "100uA", "1mA", "5mA"]
POSITIONS = [f"T{tray}-{row}{column}"
             for tray in range(1, 11) for row in "ABCDEFGHIJ" for column in range(1, 11)]


def make_session(rng):
    """Writes session.csv. Returns each working part's true curve, in microvolts."""
    curves = {}
    for position in POSITIONS:
        offset, slope = rng.gauss(0, 1500), rng.gauss(0, 20)
        curves[position] = [round(offset + slope * (i - 2) + rng.gauss(0, 7)) for i in range(5)]
    for position in rng.sample(POSITIONS, 10):
        del curves[position]

    # Parts are measured out of tray order, and a few of them twice.
    order = POSITIONS + rng.sample(POSITIONS, 25)
    rng.shuffle(order)
    rows, room = [], [480_000 + 60_000 * i for i in range(5)]

    def read(position, curve):
        microvolts = [base + offset for base, offset in zip(room, curve)] if curve else [3] * 5
        rows.append([str(20 * len(rows)), position] + [f"{v / 1e6:.6f}" for v in microvolts])

    # The room drifts at a steady rate between references, so the correction should be exact.
    read("REF", [0] * 5)
    for start in range(0, len(order), 25):
        rates = [rng.randint(-19, 19) for _ in CURRENTS]
        for position in order[start:start + 25] + ["REF"]:
            room = [base + rate for base, rate in zip(room, rates)]
            read(position, [0] * 5 if position == "REF" else curves.get(position))

    write_csv("session.csv", [["time", "position"] + CURRENTS] + rows)
    return curves


def check(curves, build_list):
    """Checks the sheet for a build list. Returns how many sets each circuit got."""
    write_csv("build.csv", [CIRCUIT_HEADER] + build_list)
    sheet, exit_code, seconds = run("session.csv", "build.csv")
    assert run("session.csv", "build.csv").sheet == sheet

    circuits = {name: (kind, tolerance) for name, kind, _, tolerance in build_list}
    made, picks = dict.fromkeys(circuits, 0), {}
    for label, name, worst, parts in rows_of(sheet, "SETS"):
        kind, tolerance = circuits[name]
        parts = parts.split(", ")
        plain = max(abs(x - y) for a in parts for b in parts for x, y in zip(curves[a], curves[b]))
        assert len(parts) == SIZES[kind] and number_in(worst) == plain <= tolerance, label
        made[name] += 1
        for part in parts:
            assert part not in picks, f"{part} is used twice"
            picks[part] = ["[ ]", part, label, name]

    in_tray_order = [picks[position] for position in POSITIONS if position in picks]
    assert rows_of(sheet, "PICK BY") == in_tray_order

    short = {name: sets - made[name] for name, _, sets, _ in build_list if made[name] != sets}
    stated = {name: number_in(text) for name, text in rows_of(sheet, "SHORTAGES")}
    assert stated == short and exit_code == (1 if short else 0)

    again = dict(rows_of(sheet, "MEASURE AGAIN"))
    held_back = {position for position, why in again.items() if why.startswith("held back")}
    assert held_back == set(POSITIONS) - set(curves) and not set(again) & set(picks)

    print(f"{made} in {seconds:.2f} s")
    return made


curves = make_session(random.Random(1))
synth = [["VCO", "pair", 100, 25], ["VCA", "quartet", 90, 60],
         ["Filter", "quartet", 50, 200], ["Mirror", "pair", 100, 500]]
assert check(curves, synth) == {name: sets for name, _, sets, _ in synth}

# These ask for more than there is. Without swapping, the first two get under 390 and 190.
assert check(curves, [["Tight", "pair", 500, 40]])["Tight"] >= 410
assert check(curves, [["Tight", "quartet", 250, 80]])["Tight"] >= 205
assert check(curves, [["Loose", "quartet", 999, 50_000]]) == {"Loose": 990 // 4}
