// What holds partway through spreading a line, which the proofs in spreading.stet use.
part of spreading

spec fn is_sound(measure: Measure) -> Bool { not measure.is_pinned or measure.free_part == 0 }

spec fn are_sound(measures: [Measure], count: Int) -> Bool {
  measures.size == count and every measure in measures { is_sound(measure) }
}

// Each line that's there is a spread of its own row.
spec fn are_spreads_of(sheet: Sheet, typed: [List<Figure>], lines: [Spread?]) -> Bool {
  lines.size <= typed.size and typed.size == sheet.rows.size and every row, found in lines {
    if found is some(line) {
      is_spread_of(sheet.totals, typed[row], sheet.rows[row].depth == 0, line)
    }
  }
}

spec fn allows(measure: Measure, amount: Int) -> Bool {
  amount == measure.least or (amount > measure.least and not measure.is_pinned)
}

spec fn measure_at(measured: [Measure], period: Int) -> Measure {
  measured.get(period) else shares.nothing
}

spec fn is_sum_of(sum: Measure, parts: [Size], measured: [Measure]) -> Bool {
  sum.least == parts.sum(part => measure_at(measured, part).least)
    and sum.is_pinned == every part in parts { measure_at(measured, part).is_pinned }
}

spec fn is_measured(
  totals: Totals,
  typed: [Figure],
  line: Spread,
  within: [Measure],
  measured: [Measure],
  period: Int,
) -> Bool {
  0 <= period < typed.size
    and totals.parts.size == typed.size == line.figures.size == within.size == measured.size
    and measured[period] == hierarchy.measure_figure(line.figures[period], within[period])
    and (line.figures[period] is :blank) == (typed[period] is :blank)
    and if totals.parts[period].size == 0 {
      line.figures[period] == typed[period]
    } else {
      is_sum_of(within[period], totals.parts[period], measured)
        and (line.figures[period] == typed[period] or not is_met(line, period))
        and if line.figures[period] is :locked(amount) { allows(within[period], amount) }
    }
}

spec fn has_share(totals: Totals, figures: [Figure], period: Int) -> Bool {
  totals.part_of.get(period) is some(some(total))
    and figures.get(total) is some(figure)
    and figure is not :blank
}

// The period's figure, once the first `done` of the joined periods have been shared out.
spec fn is_on_its_way(
  totals: Totals,
  start: [Figure],
  measured: [Measure],
  figures: [Figure],
  done: Int,
  period: Int,
) -> Bool {
  0 <= period < start.size
    and totals.parts.size == start.size == measured.size == figures.size
    and (start[period] is not :locked(_) or figures[period] == start[period])
    and if totals.part_of[period] is some(total)
        and rank_of(totals, total) < done
        and figures[total] is not :blank {
          figures[period] is not :blank and allows(measured[period], units(figures, period))
        } else if totals.parts[period].size > 0 and rank_of(totals, period) < done {
          (figures[period] is :blank) == (start[period] is :blank)
        } else {
          figures[period] == start[period]
        }
}

proof fn shares_come_from_figures(totals: Totals, typed: [Figure], figures: [Figure], period: Int) {
  require typed.size == totals.parts.size, figures.size == typed.size
  require every each in totals.joined {
    (figures[each] is :blank) == (typed[each] is :blank and not has_share(totals, figures, each))
  }

  decreases rank_of(totals, period)
  claim has_share(totals, figures, period) == is_inside_figure(totals, typed, period)

  if totals.part_of.get(period) is some(some(total)) {
    shares_come_from_figures(totals, typed, figures, total)
  }
}
