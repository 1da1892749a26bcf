#!/usr/bin/env python3
# Runs large, wide and deep sheets through the built program, and checks the rows from outside.
# The cases are at the end. Each makes its own sheet, so they can run in any order.
import csv
import os
import random
import re
import subprocess
from collections import Counter
from dataclasses import dataclass, field, replace
from decimal import ROUND_HALF_UP, Decimal

FIRST_LINE = 2  # The header is line 1.


@dataclass
class Sheet:
    levels: list
    plain_periods: list
    lines: list  # Each is its path, and what was typed for each period.
    totals: dict = field(default_factory=dict)  # Each total's parts. Totals are the last periods.

    def periods(self):
        return [*self.plain_periods, *self.totals]

    def text(self):
        totals = [f"{name} = {' + '.join(parts)}" for name, parts in self.totals.items()]
        header = " | ".join([" / ".join(self.levels), *self.plain_periods, *totals])
        lines = [
            " " * (len(path) - 1) + " | ".join([path[-1], *cells]) for path, cells in self.lines
        ]
        return "\n".join([header, *lines, ""])

    def retyped(self, retype):
        """The same sheet, with each unlocked figure passed through `retype`."""

        def cell(typed):
            return typed if not typed or typed.endswith("!") else retype(typed)

        return replace(self, lines=[(path, list(map(cell, cells))) for path, cells in self.lines])


def run(sheet, *options, exit_code=0):
    """Returns what the program writes to standard output and to standard error."""
    with open("sheet", "w") as file:
        file.write(sheet.text())
    command = [os.environ["PROGRAM"], *options, "sheet"]
    done = subprocess.run(command, capture_output=True, timeout=50)
    assert done.returncode == exit_code, (done.returncode, done.stderr[:1000])
    return done.stdout.decode(), done.stderr.decode()


def rows_in(output):
    return csv.reader(output.splitlines()[1:])


# A plain model of the warnings, for sheets that have no totals and no blanks.


def typed_figures(sheet, index):
    """Returns one period's figures, and its smallest unit."""
    figures = [Decimal(cells[index].rstrip("!")) for _, cells in sheet.lines]
    return figures, Decimal(10) ** min(figure.as_tuple().exponent for figure in figures)


def gaps(sheet):
    """The number and period of each line that's far from its children."""
    for index, period in enumerate(sheet.periods()):
        figures, unit = typed_figures(sheet, index)
        sums, counts = Counter(), Counter()
        for (path, _), figure in zip(sheet.lines, figures):
            sums[path[:-1]] += figure
            counts[path[:-1]] += 1
        for number, ((path, _), figure) in enumerate(zip(sheet.lines, figures), FIRST_LINE):
            if counts[path] and abs(figure - sums[path]) > max(figure / 10, counts[path] * unit):
                yield number, period


def moves(sheet, results, gaps_found):
    """The number and period of each figure that moves far, unless it's at or under a gap."""
    for index, period in enumerate(sheet.periods()):
        figures, unit = typed_figures(sheet, index)
        gap_paths = {sheet.lines[n - FIRST_LINE][0] for n, name in gaps_found if name == period}
        for number, ((path, _), figure) in enumerate(zip(sheet.lines, figures), FIRST_LINE):
            if abs(results[path, period] - figure) > max(figure / 4, 2 * unit):
                if not any(path[: depth + 1] in gap_paths for depth in range(len(path))):
                    yield number, period


# The checks.


def check_rows(sheet, output):
    """Checks that the rows keep what they must and add up both ways. Returns their figures."""
    periods, rows = sheet.periods(), rows_in(output)
    parents = {path[:-1] for path, _ in sheet.lines}
    results, sums = {}, Counter()
    for path, cells in sheet.lines:
        figures = {}
        for period, typed in zip(periods, cells):
            *row_path, row_period, kind, figure, _, _ = next(rows)
            assert (tuple(filter(None, row_path)), row_period) == (path, period)
            assert kind == ("total" if path in parents or period in sheet.totals else "detail")
            assert not typed.endswith("!") or figure == typed[:-1], (path, period)
            figures[period] = results[path, period] = Decimal(figure)
            assert figures[period] >= 0
            if len(path) > 1:
                sums[path[:-1], period] += figures[period]

        # The last period is in no total, so its top-level figures are kept.
        assert len(path) > 1 or figures[periods[-1]] == Decimal(cells[-1].rstrip("!")), path
        for total, parts in sheet.totals.items():
            assert figures[total] == sum(figures[part] for part in parts), (path, total)

    assert next(rows, None) is None
    assert all(results[key] == sums[key] for key in sums), "a parent isn't the sum of its children"
    return results


def check_without_totals(sheet):
    output, errors = run(sheet)
    assert run(sheet) == (output, errors), "two runs differ"
    results = check_rows(sheet, output)
    warned = re.findall(r"^reconcile: warning: line (\d+): (\w+):", errors, re.M)
    gaps_found = list(gaps(sheet))
    expected = gaps_found + list(moves(sheet, results, gaps_found))
    assert [(int(number), period) for number, period in warned] == expected


def check_with_totals(sheet):
    output, _ = run(sheet)
    check_rows(sheet, output)


def check_refused(sheet, exit_code, named_lines):
    output, errors = run(sheet, exit_code=exit_code)
    assert output == ""
    assert [int(n) for n in re.findall(r"^ *line (\d+):", errors, re.M)] == named_lines


# The sheets.

LEVELS = ["Family", "Product", "Region"]
MONTHS = [f"M{month}" for month in range(1, 13)]
DEPTH = 2000
DEEP_LEVELS = [f"L{depth}" for depth in range(DEPTH)]


def monthly_sheet(rng):
    """41,000 lines of twelve months, with a tenth of the regions' figures locked."""

    def region_cell():
        return f"{rng.randrange(100_000) / 100:.2f}" + ("!" if rng.random() < 0.1 else "")

    lines = []
    for family in range(20):
        lines.append(((f"F{family}",), ["1000000"] * 12))
        for product in range(50):
            path = (f"F{family}", f"P{product}")
            lines.append((path, ["20000"] * 12))
            lines += [((*path, f"R{n}"), [region_cell() for _ in MONTHS]) for n in range(40)]
    return Sheet(LEVELS, MONTHS, lines)


def yearly_sheet(rng):
    """Each family has a yearly target. Some regions lock a quarter, with room for its months."""
    totals = {f"Q{n + 1}": MONTHS[3 * n : 3 * n + 3] for n in range(4)}
    totals["Year"] = list(totals)
    lines = []
    for path, cells in monthly_sheet(rng).lines:
        quarters = [""] * 4
        if len(path) == 3 and not cells[0].endswith("!"):
            quarters[0] = rng.choice(["", "1500", "2000!"])
        lines.append((path, cells + quarters + ["13000000" if len(path) == 1 else ""]))
    return Sheet(LEVELS, MONTHS, lines, totals)


def wide_sheet(top_figure):
    """100,000 products under one line. Their free parts run from 1 to 1,000."""
    lines = [(("All",), [str(top_figure)])]
    for product in range(100_000):
        path = ("All", f"P{product}")
        lines += [(path, ["1000"]), ((*path, "A"), [f"{product % 1000}!"]), ((*path, "B"), ["5"])]
    return Sheet(LEVELS, ["Jan"], lines)


def deep_sheet(lock):
    """A 7 on every level, down to a lock and a 1 on the last."""
    lines = [(("x",) * depth, ["7"]) for depth in range(1, DEPTH)]
    lines += [(("x",) * DEPTH, [f"{lock}!"]), (("x",) * (DEPTH - 1) + ("y",), ["1"])]
    return Sheet(DEEP_LEVELS, ["Jan"], lines)


def deep_quarter_sheet(top_cells):
    """Blanks on every level, from the top-level line down to a Q1 that's locked at 10."""
    lines = [(("x",) * depth, top_cells if depth == 1 else [""] * 3) for depth in range(1, DEPTH)]
    lines.append((("x",) * DEPTH, ["1", "1", "10!"]))
    return Sheet(DEEP_LEVELS, ["Jan", "Feb"], lines, {"Q1": ["Jan", "Feb"]})


# The cases.


def test_many_lines_of_months():
    check_without_totals(monthly_sheet(random.Random(1)))


def test_many_siblings_whose_locks_take_nearly_all():
    check_without_totals(wide_sheet(100_000 * 510))


def test_one_unit_too_few_names_every_lock_but_those_of_0():
    lines = enumerate(wide_sheet(0).lines, FIRST_LINE)
    locks = {number: int(cell[:-1]) for number, (_, [cell]) in lines if cell.endswith("!")}
    named_lines = [FIRST_LINE] + [number for number in locks if locks[number] > 0]
    check_refused(wide_sheet(sum(locks.values()) - 1), 1, named_lines)


def test_many_levels():
    check_without_totals(deep_sheet(lock=5))


def test_a_lock_on_the_last_level_is_named():
    check_refused(deep_sheet(lock=8), 1, [FIRST_LINE, DEPTH + 1])


def test_many_lines_of_a_year():
    check_with_totals(yearly_sheet(random.Random(1)))


def test_each_running_total_is_inside_the_next():
    days = [f"D{day}" for day in range(DEPTH)]
    to_date = {f"T{day}": [f"T{day - 1}", days[day]] if day else ["D0"] for day in range(DEPTH)}
    cells = ["1"] * DEPTH + [""] * (DEPTH - 1)
    last_totals = {("A",): "9000", ("A", "B"): "5000!", ("A", "C"): ""}
    lines = [(path, cells + [last]) for path, last in last_totals.items()]
    check_with_totals(Sheet(["Product", "Region"], days, lines, to_date))


def test_a_deep_locked_total_that_is_counted_in_full_is_a_conflict():
    check_refused(deep_quarter_sheet(["", "", "9"]), 1, [FIRST_LINE, DEPTH + 1])


def test_a_deep_locked_total_that_is_counted_in_part_does_not_fit():
    check_refused(deep_quarter_sheet(["4", "", ""]), 2, [FIRST_LINE, DEPTH + 1])


def test_places_gives_what_rounding_by_hand_does():
    def figures_and_gaps(sheet, *options):
        output, errors = run(sheet, *options)
        warned = re.findall(r"warning: (line \d+: \w+): .* come to (.*)", errors)
        return [row[-3] for row in rows_in(output)], warned

    # As a spreadsheet might give them, such as 0.30000000000000004.
    pasted = yearly_sheet(random.Random(1)).retyped(lambda cell: f"{float(cell) * 1.001:.17f}")
    hundredth = Decimal("0.01")
    by_hand = pasted.retyped(lambda cell: str(Decimal(cell).quantize(hundredth, ROUND_HALF_UP)))
    assert figures_and_gaps(pasted, "--places", "2") == figures_and_gaps(by_hand)


if __name__ == "__main__":
    for name, case in list(globals().items()):
        if name.startswith("test_"):
            print(name, flush=True)
            case()
