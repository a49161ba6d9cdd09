#!/usr/bin/env python3
"""Orders instruments from the sessions in bench/, and checks the printed sheets.

Each shortage is checked by running the program on the two plain lists that have to be short too.
"""
import os
import re
import subprocess
import sys
import time

PLAIN = "circuit,kind,sets,tolerance_uv"


def run(session, header, rows, cores="4"):
    with open("build.csv", "w") as file:
        file.writelines(",".join(map(str, row)) + "\n" for row in [[header]] + rows)
    result = subprocess.run([os.environ["PROGRAM"], session, "build.csv"], capture_output=True,
                            text=True, env=os.environ | {"STET_CORES": cores})
    assert result.stderr == "", result.stderr
    assert result.returncode == ("SHORTAGES" in result.stdout)
    return result.stdout


def rows_of(sheet, title, skip=2):
    section = next((part for part in sheet.split("\n\n") if part.startswith(title)), "")
    return [re.split(r" {2,}", line.strip()) for line in section.splitlines()[skip:]]


def number_in(text):
    return int(re.sub(r"\D", "", text))


def plain_shortages(session, order, units):
    """Two instruments may share a circuit's name, but two rows of a plain list may not."""
    rows = [[f"{name}/{circuit}", kind, sets * units[name], tolerance]
            for name, _, circuit, kind, sets, tolerance in order if units.get(name)]
    return rows_of(run(session, PLAIN, rows), "SHORTAGES", 1)


def check_kits(sheet, order, made):
    """Returns the parts that are picked."""
    sets = rows_of(sheet, "SETS")
    needed = [[f"{name} {unit + 1}", circuit] for name in made for unit in range(made[name])
              for owner, _, circuit, _, count, _ in order if owner == name for _ in range(count)]
    assert [row[:3] for row in sets] == [[f"#{at + 1}"] + need for at, need in enumerate(needed)]

    for name, _, circuit, kind, count, tolerance in order:
        ours = [row for row in sets if row[1].split()[0] == name and row[2] == circuit]
        as_dealt = [number_in(row[3]) for turn in range(count) for row in ours[turn::count]]
        assert as_dealt == sorted(as_dealt) and all(worst <= tolerance for worst in as_dealt)
        assert all(len(row[4].split(", ")) == {"pair": 2, "quartet": 4}[kind] for row in ours)

    picks = [["[ ]", part] + row[:3] for row in sets for part in row[4].split(", ")]
    picked = {pick[1] for pick in picks}
    assert sorted(rows_of(sheet, "PICK BY")) == sorted(picks) and len(picked) == len(picks)
    return picked


def check(session, order):
    """Returns how many units each instrument got."""
    started = time.monotonic()
    sheet = run(session, f"instrument,units,{PLAIN}", order)
    seconds = time.monotonic() - started

    wanted = {row[0]: row[1] for row in order}
    made = {name: number_in(count) for name, _, count in rows_of(sheet, "INSTRUMENTS")}
    assert list(made) == list(wanted)

    picked = check_kits(sheet, order, made)
    with open(session) as whole, open("spares.csv", "w") as spares:
        spares.writelines(line for line in whole if line.split(",")[1] not in picked)

    earlier, shortages = {}, []
    for name, count in made.items():
        if missing := wanted[name] - count:
            assert plain_shortages(session, order, earlier | {name: count + 1}), name
            lacks = [f"{text.removeprefix('short by ')} for {label.removeprefix(name + '/')}"
                     for label, text in plain_shortages("spares.csv", order, {name: 1})]
            assert lacks, name
            units = f"{missing:,} unit{'s' * (missing > 1)}"
            shortages.append([name, f"short by {units}: the next lacks {', '.join(lacks)}"])
        earlier[name] = count

    assert rows_of(sheet, "SHORTAGES", 1) == shortages
    print(f"{made} in {seconds:.2f} s")
    return list(made.values())


def voices(units):
    return [["Voice", units, "VCO", "pair", 3, 50], ["Voice", units, "Filter", "quartet", 1, 250]]


def catalog(units):
    return [["Lead", units, "VCO", "pair", 2, 25], *voices(units),
            ["Drone", units, "Ring", "quartet", 2, 100], ["Lead", units, "VCA", "quartet", 1, 75],
            ["Mixer", units, "Core", "quartet", 1, 500], ["Fuzz", units, "Input", "pair", 1, 1000]]


def write_sessions():
    loads = os.path.dirname(__file__) + "/../bench/loads.py"
    subprocess.run([sys.executable, loads, "."], check=True)


if __name__ == "__main__":
    write_sessions()
    assert check("session-1000.csv", catalog(20)) == [20] * 5
    assert check("session-1000.csv", catalog(50))[:2] == [50, 50]

    # A voice takes ten parts, so this is all but 1 in 100 of them.
    assert check("session-1000.csv", voices(1_000_000))[0] >= 99

    on_cores = [run("session-1000.csv", f"instrument,units,{PLAIN}", catalog(50), n) for n in "14"]
    assert on_cores[0] == on_cores[1]
