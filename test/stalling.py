#!/usr/bin/env python3
"""Has the built program, $PROGRAM, score small files that are shaped to stall it. Each has to be
scored or refused in under a second."""
import os
import resource
import shutil
import subprocess
import sys
from itertools import product
from pathlib import Path

MANY = 100_000


def gravsim(arguments):
    command = [os.environ["PROGRAM"], *arguments.split()]
    result = subprocess.run(command, capture_output=True, timeout=20)
    return result.returncode, result.stdout.decode(), result.stderr.decode()


# The time on the clock would also count the other scripts, which run alongside this one.
def seconds_used():
    usage = resource.getrusage(resource.RUSAGE_CHILDREN)
    return usage.ru_utime + usage.ru_stime


def score_quickly(case, file, lines, folders="s/truth odd"):
    """Scores the folders, where `odd` is the truth but for the lines of one file."""
    shutil.copytree("s/truth", "odd", dirs_exist_ok=True)
    Path("odd", file).write_bytes("\n".join(lines).encode())
    before = seconds_used()
    try:
        result = gravsim(f"score {folders}")
    except subprocess.TimeoutExpired:
        sys.exit(f"{file}, {case}: score {folders} stalled")
    seconds = seconds_used() - before
    assert seconds < 1, f"{file}, {case}: score {folders} took {seconds:.1f} seconds"
    return result


def true_lines(file):
    return Path("s/truth", file).read_text().splitlines()


def check_padded_headings(file, filled_row, extra):
    header, *rows = true_lines(file)
    first, others = header.split(",", 1)
    spaces, tabs = " " * MANY, "\t" * MANY
    for case, padded, form in [
        ("spaces first", spaces + header, "{}"),
        ("spaces last", header + spaces, "{}"),
        ("tabs first", tabs + header, "{}"),
        ("quoted spaces", f'"{spaces}{first}",{others}', "{}"),
        ("a first heading of spaces", f"{spaces},{header}", ",{}"),
        ("a last heading of spaces", f"{header},{spaces}", "{},"),
    ]:
        empty = ["," * header.count(",")] * MANY
        lines = [padded, *map(form.format, empty + rows)]
        for folders in "s/truth odd", "odd s/truth":
            assert score_quickly(case, file, lines, folders) == perfect, case

        filled = [filled_row.format(number) for number in range(10, MANY + 10)]
        lines = [padded, *map(form.format, filled + rows)]
        refusal = f"gravsim: the answer has {extra}, which isn't in the survey\n"
        assert score_quickly(case, file, lines) == (1, "", refusal), case


def quoted(cell):
    return '"' + cell.replace('"', '""') + '"'


def long_lines(line):
    """Yields each way to make a line long: a run of one thing, at either end of one cell."""
    cells = line.split(",")
    runs = [piece * MANY for piece in [" ", " \t", "\f", "x", "0", "é", ",", '"', "\n"]]
    for (column, cell), run in product(enumerate(cells), runs):
        for long_cell in run + cell, cell + run:
            written = quoted(long_cell) if run[0] in ',"\n' else long_cell
            yield f"{long_cell[:3]!r}...{long_cell[-3:]!r}", ",".join(
                [*cells[:column], written, *cells[column + 1:]])


def check_long_and_many(file, filled_row):
    """Work that's done again for each row shows when one thing is long and the rows are many."""
    header, first, *rows = [line + "," for line in true_lines(file)]
    empty = ["," * header.count(",")] * (MANY // 2)
    filled = [filled_row.format(number) + "," for number in range(10, MANY // 2)]
    rest = rows + empty + filled
    cases = [(f"the heading {case}", [line, first, *rest]) for case, line in long_lines(header)]
    cases += [(f"the cell {case}", [header, line, *rest]) for case, line in long_lines(first)]

    # A wide header makes each row wide too, unless the line is blank.
    for case, headings in [
        ("blank", [" "] * MANY),
        ("different", [f"note {number}" for number in range(MANY)]),
        ("repeated", header.split(",")[:1] * MANY),
    ]:
        wide_rows = ["," * MANY + row for row in [first, *rows]]
        lines = [",".join([*headings, header]), *[""] * MANY, *wide_rows]
        cases.append((f"{case} headings", lines))

    for case, lines in cases:
        assert score_quickly(case, file, lines)[0] in (0, 1), case


gravsim("generate s --seed 7 --size 3x1")
perfect = gravsim("score s/truth s/truth")
assert perfect[0] == 0

check_padded_headings("stations.csv", "S{},1", "station S10")
check_padded_headings("legs.csv", "{},A,B,1,0", "leg 10")
check_long_and_many("stations.csv", "S{},1")
check_long_and_many("legs.csv", "{},A,B,1,0")
