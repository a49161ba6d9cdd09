#!/usr/bin/env python3
"""Writes a production run's session and two build lists, at three sizes, into a folder.

    bench/loads.py tmp/loads [SEED]
"""
import math
import os
import random
import sys

sys.path.insert(0, os.path.dirname(os.path.abspath(__file__)) + "/../test")
from helpers import CIRCUIT_HEADER, write_csv

CURRENTS = ["1uA", "3uA", "10uA", "30uA", "100uA", "300uA", "1mA", "3mA"]
TOLERANCES = [25, 30, 40, 50, 60, 75, 100, 150, 250, 500]

# Each row is a kind, the sets that are wanted from a thousand parts, and a tolerance.
SHORT = [(kind, 18, tolerance) for tolerance in TOLERANCES for kind in ("pair", "quartet")]
FULL = [("pair", 100, 50), ("quartet", 60, 100), ("pair", 100, 250), ("quartet", 50, 500),
        ("quartet", 39, 2000)]


def session(parts, rng):
    rows = []

    def read(position, curve):
        seconds = 20 * len(rows)
        room = 1500 * math.sin(seconds / 9000)
        microvolts = [480_000 + 30_000 * at + room + offset + rng.gauss(0, 5)
                      for at, offset in enumerate(curve)]
        rows.append([seconds, position] + [f"{value / 1e6:.6f}" for value in microvolts])

    read("REF", [0] * 8)
    for part in range(parts):
        offset, slope, bend = rng.gauss(0, 1500), rng.gauss(0, 30), rng.gauss(0, 15)
        curve = [offset + slope * x + bend * (x * x - 0.5) for x in (at / 3.5 - 1 for at in range(8))]
        read(f"T{part // 100 + 1}-{'ABCDEFGHIJ'[part // 10 % 10]}{part % 10 + 1}", curve)
        if part % 20 == 19:
            read("REF", [0] * 8)
    return [["time", "position"] + CURRENTS] + rows


def build_list(parts, circuits):
    return [CIRCUIT_HEADER] + [
        [f"{kind} {tolerance}", kind, sets * parts // 1000, tolerance]
        for kind, sets, tolerance in circuits]


folder = sys.argv[1]
os.makedirs(folder, exist_ok=True)
seed = int(sys.argv[2]) if len(sys.argv) > 2 else 1
for size in (1000, 5000, 10_000):
    write_csv(f"{folder}/session-{size}.csv", session(size, random.Random(seed)))
    write_csv(f"{folder}/short-{size}.csv", build_list(size, SHORT))
    write_csv(f"{folder}/full-{size}.csv", build_list(size, FULL))
