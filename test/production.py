#!/usr/bin/env python3
"""Checks that the loads in bench/ get the sheets that the program printed before it was tuned.

They take tens of millions of random moves, which is too many for the plain search in the tests.
"""
import hashlib
import os
import subprocess
import sys

DIGESTS = {
    ("short", 1000): "4add6f6b0e4fb022",
    ("short", 5000): "a9b6d2c60b9ab100",
    ("short", 10000): "c6019fd81bd20d5a",
    ("full", 1000): "ab790301f2fa3ba6",
    ("full", 5000): "3371558aff3ea0fc",
    ("full", 10000): "e9d8c08fea2d33aa",
}

subprocess.run([sys.executable, os.path.dirname(__file__) + "/../bench/loads.py", "."], check=True)
for (name, size), digest in DIGESTS.items():
    command = [os.environ["PROGRAM"], f"session-{size}.csv", f"{name}-{size}.csv"]
    for cores in ("1", "4") if size == 1000 else ("4",):
        run = subprocess.run(command, capture_output=True, env=os.environ | {"STET_CORES": cores})
        assert run.stderr == b"", run.stderr
        assert hashlib.sha256(run.stdout).hexdigest()[:16] == digest, (name, size, cores)
