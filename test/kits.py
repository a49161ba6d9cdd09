"""Some orders of instruments, and a check of the sheet that one gets.

Each shortage is checked by running the program on the two circuit lists that have to be short too.
"""
import time

from helpers import CIRCUIT_HEADER, INSTRUMENT_HEADER, SIZES, number_in, rows_of, run, write_csv


def sheet_for(session, header, rows, cores=4):
    write_csv("build.csv", [header] + rows)
    return run(session, "build.csv", cores=cores).sheet


def circuit_shortages(session, order, units):
    """Two instruments may share a circuit's name, but two rows of a circuit list may not."""
    rows = [[f"{name}/{circuit}", kind, sets * units[name], tolerance]
            for name, _, circuit, kind, sets, tolerance in order if units.get(name)]
    return rows_of(sheet_for(session, CIRCUIT_HEADER, rows), "SHORTAGES")


def check_kits(sheet, order, made):
    """Returns the parts that are picked."""
    sets = rows_of(sheet, "SETS")
    needed = [[f"{name} {unit + 1}", circuit] for name in made for unit in range(made[name])
              for owner, _, circuit, _, count, _ in order if owner == name for _ in range(count)]
    assert [row[:3] for row in sets] == [[f"#{at + 1}"] + need for at, need in enumerate(needed)]

    for name, _, circuit, kind, count, tolerance in order:
        ours = [row for row in sets if row[1].split()[0] == name and row[2] == circuit]
        as_dealt = [number_in(row[3]) for turn in range(count) for row in ours[turn::count]]
        assert as_dealt == sorted(as_dealt) and all(worst <= tolerance for worst in as_dealt)
        assert all(len(row[4].split(", ")) == SIZES[kind] for row in ours)

    picks = [["[ ]", part] + row[:3] for row in sets for part in row[4].split(", ")]
    picked = {pick[1] for pick in picks}
    assert sorted(rows_of(sheet, "PICK BY")) == sorted(picks) and len(picked) == len(picks)
    return picked


def check(session, order):
    """Returns how many units each instrument got."""
    started = time.monotonic()
    sheet = sheet_for(session, INSTRUMENT_HEADER, order)
    seconds = time.monotonic() - started

    wanted = {row[0]: row[1] for row in order}
    made = {name: number_in(count) for name, _, count in rows_of(sheet, "INSTRUMENTS")}
    assert list(made) == list(wanted)

    picked = check_kits(sheet, order, made)
    with open(session) as whole, open("spares.csv", "w") as spares:
        spares.writelines(line for line in whole if line.split(",")[1] not in picked)

    earlier, shortages = {}, []
    for name, count in made.items():
        if missing := wanted[name] - count:
            assert circuit_shortages(session, order, earlier | {name: count + 1}), name
            lacks = [f"{text.removeprefix('short by ')} for {label.removeprefix(name + '/')}"
                     for label, text in circuit_shortages("spares.csv", order, {name: 1})]
            assert lacks, name
            units = f"{missing:,} unit{'s' * (missing > 1)}"
            shortages.append([name, f"short by {units}: the next lacks {', '.join(lacks)}"])
        earlier[name] = count

    assert rows_of(sheet, "SHORTAGES") == shortages
    print(f"{made} in {seconds:.2f} s")
    return list(made.values())


def voices(units):
    return [["Voice", units, "VCO", "pair", 3, 50], ["Voice", units, "Filter", "quartet", 1, 250]]


def catalog(units):
    return [["Lead", units, "VCO", "pair", 2, 25], *voices(units),
            ["Drone", units, "Ring", "quartet", 2, 100], ["Lead", units, "VCA", "quartet", 1, 75],
            ["Mixer", units, "Core", "quartet", 1, 500], ["Fuzz", units, "Input", "pair", 1, 1000]]
