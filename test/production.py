#!/usr/bin/env python3
"""Checks that the loads in bench/ get the sheets that the plain search gives.

They take tens of millions of random moves, which is too many for it to make in the tests. If the
search changes, get new digests from a build whose main calls src/plain_search.tests's `divide`.
"""
import hashlib
import os
import subprocess
import sys

DIGESTS = {
    ("short", 1000): "e323c45749294bb5",
    ("short", 5000): "cffcf0d943695afc",
    ("short", 10000): "79dfc34a5b5e6737",
    ("full", 1000): "478fe44bcf16f7ad",
    ("full", 5000): "3371558aff3ea0fc",
    ("full", 10000): "e9d8c08fea2d33aa",
}

subprocess.run([sys.executable, os.path.dirname(__file__) + "/../bench/loads.py", "."], check=True)
for (name, size), digest in DIGESTS.items():
    command = [os.environ["PROGRAM"], f"session-{size}.csv", f"{name}-{size}.csv"]
    for cores in ("1", "4") if size == 1000 else ("4",):
        run = subprocess.run(command, capture_output=True, env=os.environ | {"STET_CORES": cores})
        assert run.stderr == b"", run.stderr
        assert hashlib.sha256(run.stdout).hexdigest()[:16] == digest, (name, size, cores)
