#!/usr/bin/env python3
"""Orders instruments from the 1,000 parts in bench/, and checks the printed sheets."""
from helpers import INSTRUMENT_HEADER, write_loads
from kits import catalog, check, sheet_for, voices

write_loads()
assert check("session-1000.csv", catalog(20)) == [20] * 5
assert check("session-1000.csv", catalog(50))[:2] == [50, 50]

# A voice takes ten parts, so this is all but 1 in 100 of them.
assert check("session-1000.csv", voices(1_000_000))[0] >= 99

on_cores = [sheet_for("session-1000.csv", INSTRUMENT_HEADER, catalog(50), n) for n in (1, 4)]
assert on_cores[0] == on_cores[1]
