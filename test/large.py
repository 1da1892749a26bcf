#!/usr/bin/env python3
# Runs large, wide and deep sheets through the built program, and checks the rows from outside.
import csv
import os
import random
import re
import subprocess
from collections import Counter
from decimal import ROUND_HALF_UP, Decimal


def write_sheet(levels, periods, lines):
    """Each line is its path, and what was typed for each period."""
    with open("sheet", "w") as sheet:
        print(" | ".join([" / ".join(levels), *periods]), file=sheet)
        for path, cells in lines:
            print(" " * (len(path) - 1) + " | ".join([path[-1], *cells]), file=sheet)


def check_conflict(levels, lines, blamed):
    write_sheet(levels, ["Jan"], lines)
    run = subprocess.run([os.environ["PROGRAM"], "sheet"], capture_output=True, text=True, timeout=50)
    assert (run.returncode, run.stdout) == (1, "")
    assert [int(n) for n in re.findall(r"^ *line (\d+):", run.stderr, re.M)] == blamed


def gaps(periods, lines):
    """The number and period of each line that's far from its children. No cell is blank here."""
    for index, period in enumerate(periods):
        figures = [Decimal(cells[index].rstrip("!")) for _, cells in lines]
        unit = Decimal(10) ** min(figure.as_tuple().exponent for figure in figures)
        sums, counts = Counter(), Counter()
        for (path, _), figure in zip(lines, figures):
            sums[path[:-1]] += figure
            counts[path[:-1]] += 1
        for number, ((path, _), figure) in enumerate(zip(lines, figures), 2):
            if counts[path] and abs(figure - sums[path]) > max(figure / 10, counts[path] * unit):
                yield str(number), period


def moves(periods, lines, results, gaps_found):
    """The number and period of each figure that moves far, unless it's at or under a gap."""
    for index, period in enumerate(periods):
        figures = [Decimal(cells[index].rstrip("!")) for _, cells in lines]
        unit = Decimal(10) ** min(figure.as_tuple().exponent for figure in figures)
        gap_paths = {lines[int(number) - 2][0] for number, name in gaps_found if name == period}
        for number, ((path, _), figure) in enumerate(zip(lines, figures), 2):
            if abs(results[path, period] - figure) > max(figure / 4, 2 * unit):
                if not any(path[: depth + 1] in gap_paths for depth in range(len(path))):
                    yield str(number), period


def check(levels, periods, lines):
    write_sheet(levels, periods, lines)

    def run():
        command = [os.environ["PROGRAM"], "sheet"]
        done = subprocess.run(command, capture_output=True, check=True, timeout=50)
        return done.stdout, done.stderr

    output, errors = run()
    assert run() == (output, errors), "two runs differ"

    rows = csv.reader(output.decode().splitlines()[1:])
    results, totals, sums = {}, {}, Counter()
    for path, cells in lines:
        for period, typed in zip(periods, cells):
            *row_path, row_period, kind, figure, _, _ = next(rows)
            assert (tuple(filter(None, row_path)), row_period) == (path, period)
            assert Decimal(figure) >= 0
            results[path, period] = Decimal(figure)
            if typed.endswith("!"):
                assert figure == typed[:-1], (path, period)
            if kind == "total":
                totals[path, period] = Decimal(figure)
            if len(path) > 1:
                sums[path[:-1], period] += Decimal(figure)

    assert next(rows, None) is None
    assert totals == dict(sums), "a parent isn't the sum of its children"

    warned = re.findall(r"^reconcile: warning: line (\d+): (\w+):", errors.decode(), re.M)
    gaps_found = list(gaps(periods, lines))
    assert warned == gaps_found + list(moves(periods, lines, results, gaps_found))


def region_cell():
    return f"{random.randrange(100_000) / 100:.2f}" + ("!" if random.random() < 0.1 else "")


random.seed(1)
months = [f"M{month}" for month in range(1, 13)]
large = []
for family in range(20):
    large.append(((f"F{family}",), ["1000000"] * 12))
    for product in range(50):
        path = (f"F{family}", f"P{product}")
        large.append((path, ["20000"] * 12))
        large += [((*path, f"R{n}"), [region_cell() for _ in months]) for n in range(40)]
check(["Family", "Product", "Region"], months, large)

# These products' locks take nearly all of the total, and their free parts run from 1 to 1,000.
wide = [(("All",), [str(100_000 * 510)])]
for product in range(100_000):
    path = ("All", f"P{product}")
    wide += [(path, ["1000"]), ((*path, "A"), [f"{product % 1000}!"]), ((*path, "B"), ["5"])]
check(["Family", "Product", "Region"], ["Jan"], wide)

# One unit too few for the locks. All of them are named, apart from those of 0.
locks = {n: int(cell[:-1]) for n, (_, [cell]) in enumerate(wide, 2) if cell.endswith("!")}
wide[0] = (("All",), [str(sum(locks.values()) - 1)])
check_conflict(["Family", "Product", "Region"], wide, [2] + [n for n in locks if locks[n] > 0])

deep = [(("x",) * depth, ["7"]) for depth in range(1, 2000)]
deep += [(("x",) * 2000, ["5!"]), (("x",) * 1999 + ("y",), ["1"])]
check([f"L{depth}" for depth in range(2000)], ["Jan"], deep)

# The lock that's to blame is 2,000 levels down.
deep[-2] = (("x",) * 2000, ["8!"])
check_conflict([f"L{depth}" for depth in range(2000)], deep, [2, 2001])


def check_totals(levels, periods, totals, lines):
    """`totals` gives each total's parts. Their cells follow those of the plain periods."""
    names = [*periods, *totals]
    write_sheet(levels, periods + [f"{name} = {' + '.join(totals[name])}" for name in totals], lines)
    run = subprocess.run([os.environ["PROGRAM"], "sheet"], capture_output=True, check=True, timeout=50)
    rows = csv.reader(run.stdout.decode().splitlines()[1:])
    parents, sums = {}, Counter()
    for path, cells in lines:
        figures = {}
        for name, typed in zip(names, cells):
            *_, period, kind, figure, _, _ = next(rows)
            figures[name] = Decimal(figure)
            assert period == name and (kind == "total" or name not in totals)
            if typed.endswith("!") or (len(path) == 1 and name == names[-1]):
                assert figures[name] == Decimal(typed.rstrip("!")), (path, name)
            if len(path) < len(levels):
                parents[path, name] = figures[name]
            if len(path) > 1:
                sums[path[:-1], name] += figures[name]
        assert all(figures[name] == sum(figures[part] for part in totals[name]) for name in totals)

    assert next(rows, None) is None
    assert parents == dict(sums), "a parent isn't the sum of its children"


# Each family has a yearly target, and some regions lock a quarter that has room for its months.
year = {f"Q{n + 1}": months[3 * n : 3 * n + 3] for n in range(4)}
year["Year"] = list(year)
with_year = []
for path, cells in large:
    quarters = [""] * 4
    if len(path) == 3 and not cells[0].endswith("!"):
        quarters[0] = random.choice(["", "1500", "2000!"])
    with_year.append((path, cells + quarters + ["13000000" if len(path) == 1 else ""]))
check_totals(["Family", "Product", "Region"], months, year, with_year)

# Each running total is inside the next, 2,000 deep.
days = [f"D{day}" for day in range(2000)]
to_date = {f"T{day}": [f"T{day - 1}", days[day]] if day else ["D0"] for day in range(2000)}
ones, blanks = ["1"] * 2000, [""] * 1999
running = [(("A",), ones + blanks + ["9000"]), (("A", "B"), ones + blanks + ["5000!"])]
check_totals(["Product", "Region"], days, to_date, running + [(("A", "C"), ones + blanks + [""])])

# The locked total that's to blame is 2,000 levels down. It's a conflict if it's counted in full.
for top, exit_code in ((["", "", "9"], 1), (["4", "", ""], 2)):
    buried = [(("x",) * depth, top if depth == 1 else [""] * 3) for depth in range(1, 2000)]
    buried.append((("x",) * 2000, ["1", "1", "10!"]))
    write_sheet([f"L{depth}" for depth in range(2000)], ["Jan", "Feb", "Q1 = Jan + Feb"], buried)
    run = subprocess.run([os.environ["PROGRAM"], "sheet"], capture_output=True, text=True, timeout=50)
    assert (run.returncode, run.stdout) == (exit_code, "")
    assert re.findall(r"^ *line (\d+):", run.stderr, re.M) == ["2", "2001"]


def check_rounded(levels, header, lines, places):
    """With --places, the figures are those of the same sheet rounded by hand."""

    def run(typed, *options):
        write_sheet(levels, header, typed)
        command = [os.environ["PROGRAM"], *options, "sheet"]
        done = subprocess.run(command, capture_output=True, check=True, timeout=50)
        rows = csv.reader(done.stdout.decode().splitlines()[1:])
        warned = re.findall(r"warning: (line \d+: \w+): .* come to (.*)", done.stderr.decode())
        return [row[-3] for row in rows], warned

    def rounded(cell):
        if not cell or cell.endswith("!"):
            return cell
        return str(Decimal(cell).quantize(Decimal(10) ** -places, ROUND_HALF_UP))

    by_hand = [(path, [rounded(cell) for cell in cells]) for path, cells in lines]
    assert run(lines, "--places", str(places)) == run(by_hand)


def pasted(cell):
    """As a spreadsheet might give it, such as 0.30000000000000004."""
    return cell if not cell or cell.endswith("!") else f"{float(cell) * 1.001:.17f}"


year_header = months + [f"{name} = {' + '.join(year[name])}" for name in year]
pasted_year = [(path, [pasted(cell) for cell in cells]) for path, cells in with_year]
check_rounded(["Family", "Product", "Region"], year_header, pasted_year, 2)
