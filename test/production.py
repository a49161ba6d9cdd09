#!/usr/bin/env python3
"""Checks that the loads in bench/ get the sheets that the plain search gives.

They take tens of millions of random moves, which is too many for it to make in the tests. If the
search changes, get new digests from a build whose main calls src/plain_search.tests's `divide`.
"""
import hashlib

from helpers import run, write_loads

DIGESTS = {
    ("short", 1000): "e323c45749294bb5",
    ("short", 5000): "cffcf0d943695afc",
    ("short", 10000): "79dfc34a5b5e6737",
    ("full", 1000): "478fe44bcf16f7ad",
    ("full", 5000): "3371558aff3ea0fc",
    ("full", 10000): "e9d8c08fea2d33aa",
}

write_loads()
for (name, size), digest in DIGESTS.items():
    for cores in (1, 4) if size == 1000 else (4,):
        sheet = run(f"session-{size}.csv", f"{name}-{size}.csv", cores=cores).sheet
        assert hashlib.sha256(sheet.encode()).hexdigest()[:16] == digest, (name, size, cores)
