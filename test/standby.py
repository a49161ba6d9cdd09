#!/usr/bin/env python3
"""Runs the built program with and without --standby on up to 10,000 parts, and compares the sheets.

The standbys are worked out again from the curves that the readings were made from.
"""
import bisect
import random
import re

from helpers import CIRCUIT_HEADER, INSTRUMENT_HEADER, number_in, rows_of, run, write_csv
from kits import catalog


def write_session(parts):
    """Returns each working part's curve, by its number. Some are dead, and some have a kink."""
    rng, curves = random.Random(parts), {}
    rows = [["time", "position"] + [f"{3 ** at}uA" for at in range(8)]]

    def read(position, curve):
        volts = [f"{0.48 + 0.03 * at + offset / 1e6:.6f}" for at, offset in enumerate(curve)]
        rows.append([0, position] + volts)

    read("REF", [0] * 8)
    for part in rng.sample(range(parts), parts):
        offset = rng.gauss(0, 1500)
        curve = [round(offset + rng.gauss(0, 9)) for _ in range(8)]
        curve[3] += 400 * (part % 50 == 0)
        if part % 97:
            curves[part] = curve
        read(f"A{part}", curves.get(part, [-400_000] * 8))
    read("REF", [0] * 8)

    write_csv("session.csv", rows)
    return curves


def parts_in(cell):
    return [int(name[1:]) for name in cell.split(", ")]


def turns(sets, rows):
    """Yields each set's label, parts and tolerance, in the order that they choose."""
    instruments = [row[:-4] for row in rows]
    served = sorted(rows, key=lambda row: (instruments.index(row[:-4]), row[-1], row[-3] == "pair"))
    for *instrument, circuit, _, _, tolerance in served:
        for label, *unit, name, _, cell in sets:
            if name == circuit and (not unit or unit[0].split()[0] == instrument[0]):
                yield label, parts_in(cell), tolerance


def plain_standbys(sheet, curves, rows):
    """Returns the standbys by their sets' labels."""
    sets = rows_of(sheet, "SETS")
    cells = [row[-1] for row in sets] + [row[0] for row in rows_of(sheet, "MEASURE AGAIN")]
    taken = {part for cell in cells for part in parts_in(cell)}
    free = sorted((curve[0], part) for part, curve in curves.items() if part not in taken)

    standbys = {}
    for label, parts, tolerance in turns(sets, rows):
        own = [curves[part] for part in parts]
        first, end = (bisect.bisect(free, (own[0][0] + by,)) for by in (-tolerance, tolerance + 1))
        near = [(max(abs(x - y) for curve in own for x, y in zip(curve, curves[part])), part)
                for _, part in free[first:end]]
        if near and min(near)[0] <= tolerance:
            _, part = min(near)
            standbys[label] = f"A{part}"
            free.remove((curves[part][0], part))
    return standbys


def other_sections(sheet):
    return [section for section in sheet.split("\n\n") if not section.startswith(("PICK", "SETS"))]


def check(curves, header, rows):
    write_csv("build.csv", [header] + rows)
    without, code_without, seconds_without = run("session.csv", "build.csv")
    sheet, code, seconds = run("session.csv", "build.csv", "--standby")
    assert code == code_without and other_sections(sheet) == other_sections(without)

    standbys, sets = plain_standbys(without, curves, rows), rows_of(without, "SETS")
    assert 0 < len(standbys) < len(sets)
    assert rows_of(sheet, "SETS") == [row + [standbys.get(row[0], "-")] for row in sets]

    picks = rows_of(without, "PICK BY") + [
        ["[ ]", standbys[label], label, *unit, f"{circuit} (standby)"]
        for label, *unit, circuit, _, _ in sets if label in standbys]
    assert rows_of(sheet, "PICK BY") == sorted(picks, key=lambda pick: parts_in(pick[1]))

    before, spare, after = re.split(r"(\d[\d,]*) spare", without.splitlines()[1])
    left = number_in(spare) - len(standbys)
    assert sheet.splitlines()[1] == f"{before}{len(standbys):,} on standby, {left:,} spare{after}"
    print(f"{len(standbys)} standbys for {len(sets)} sets add {seconds - seconds_without:.2f} s")


batch = write_session(1000)
check(batch, CIRCUIT_HEADER, [["Mirror", "pair", 200, 1000], ["VCO", "pair", 300, 15]])
check(batch, INSTRUMENT_HEADER, catalog(20) + [["Comb", 300, "Taps", "pair", 2, 14]])

batch = write_session(10_000)
check(batch, CIRCUIT_HEADER, [["Mirror", "pair", 1000, 250], ["Filter", "quartet", 500, 250],
                              ["VCO", "pair", 1500, 30]])
check(batch, INSTRUMENT_HEADER, catalog(200))
