#!/usr/bin/env python3
"""Makes test/instruments.py's checks on 10,000 parts. It needs a build that's optimized.

    stet build -o tmp/matchsets && PROGRAM=$PWD/tmp/matchsets slow/large_orders.py
"""
import os
import sys
import tempfile

sys.path.insert(0, os.path.dirname(os.path.abspath(__file__)) + "/../test")
from helpers import write_loads
from kits import catalog, check

with tempfile.TemporaryDirectory() as folder:
    os.chdir(folder)
    write_loads()
    assert check("session-10000.csv", catalog(300)) == [300] * 5
    assert check("session-10000.csv", catalog(500))[:2] == [500, 500]

    # A lead takes eight parts, so this is all but about 1 in 100 of them.
    assert check("session-10000.csv", catalog(1_000_000))[0] >= 1237
