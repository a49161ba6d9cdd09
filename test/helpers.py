"""What the scripts share: writing the input files, running $PROGRAM, and reading its sheet."""
import collections
import os
import re
import subprocess
import sys
import time

CIRCUIT_HEADER = ["circuit", "kind", "sets", "tolerance_uv"]
INSTRUMENT_HEADER = ["instrument", "units"] + CIRCUIT_HEADER
SIZES = {"pair": 2, "quartet": 4}

Run = collections.namedtuple("Run", "sheet exit_code seconds")


def write_csv(path, rows):
    with open(path, "w") as file:
        file.writelines(",".join(map(str, row)) + "\n" for row in rows)


def write_loads():
    """Writes the sessions and build lists of bench/loads.py in the working folder."""
    loads = os.path.dirname(__file__) + "/../bench/loads.py"
    subprocess.run([sys.executable, loads, "."], check=True)


def run(*arguments, cores=None):
    """Runs the program, which has to print a sheet and exit with the code that goes with it."""
    env = os.environ | ({"STET_CORES": str(cores)} if cores else {})
    started = time.monotonic()
    result = subprocess.run([os.environ["PROGRAM"], *arguments], capture_output=True, env=env)
    seconds = time.monotonic() - started

    assert result.stderr == b"", result.stderr
    assert result.returncode == (b"SHORTAGES" in result.stdout)
    return Run(result.stdout.decode(), result.returncode, seconds)


def rows_of(sheet, title):
    """Returns the cells of a section's rows, without its title or its headings."""
    section = next((part for part in sheet.split("\n\n") if part.startswith(title)), "")
    first = 1 if title == "SHORTAGES" else 2
    return [re.split(r" {2,}", line.strip()) for line in section.splitlines()[first:]]


def number_in(text):
    return int(re.sub(r"\D", "", text))
