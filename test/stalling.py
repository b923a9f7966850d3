#!/usr/bin/env python3
"""Has the built program, $PROGRAM, score small files that are shaped to stall it. Each has to be
scored or refused in under a second."""
import os
import resource
import shutil
import subprocess
import sys
from pathlib import Path

MANY = 100_000


def gravsim(arguments):
    command = [os.environ["PROGRAM"], *arguments.split()]
    result = subprocess.run(command, capture_output=True, timeout=20)
    return result.returncode, result.stdout.decode(), result.stderr.decode()


# The time on the clock would also count the other scripts, which run alongside this one.
def seconds_used():
    usage = resource.getrusage(resource.RUSAGE_CHILDREN)
    return usage.ru_utime + usage.ru_stime


def score_quickly(case, file, lines, folders="s/truth odd"):
    """Scores the folders, where `odd` is the truth but for the lines of one file."""
    shutil.copytree("s/truth", "odd", dirs_exist_ok=True)
    Path("odd", file).write_bytes("\n".join(lines).encode())
    before = seconds_used()
    try:
        result = gravsim(f"score {folders}")
    except subprocess.TimeoutExpired:
        sys.exit(f"{file}, {case}: score {folders} stalled")
    seconds = seconds_used() - before
    assert seconds < 1, f"{file}, {case}: score {folders} took {seconds:.1f} seconds"
    return result


def true_lines(file):
    return Path("s/truth", file).read_text().splitlines()


def check_padded_headings(file, filled_row, extra):
    header, *rows = true_lines(file)
    first, others = header.split(",", 1)
    spaces, tabs = " " * MANY, "\t" * MANY
    for case, padded, form in [
        ("spaces first", spaces + header, "{}"),
        ("spaces last", header + spaces, "{}"),
        ("tabs first", tabs + header, "{}"),
        ("quoted spaces", f'"{spaces}{first}",{others}', "{}"),
        ("a first heading of spaces", f"{spaces},{header}", ",{}"),
        ("a last heading of spaces", f"{header},{spaces}", "{},"),
    ]:
        empty = ["," * header.count(",")] * MANY
        lines = [padded, *map(form.format, empty + rows)]
        for folders in "s/truth odd", "odd s/truth":
            assert score_quickly(case, file, lines, folders) == perfect, case

        filled = [filled_row.format(number) for number in range(10, MANY + 10)]
        lines = [padded, *map(form.format, filled + rows)]
        refusal = f"gravsim: the answer has {extra}, which isn't in the survey\n"
        assert score_quickly(case, file, lines) == (1, "", refusal), case


gravsim("generate s --seed 7 --size 3x1")
perfect = gravsim("score s/truth s/truth")
assert perfect[0] == 0

check_padded_headings("stations.csv", "S{},1", "station S10")
check_padded_headings("legs.csv", "{},A,B,1,0", "leg 10")
