// Spreads each line's totals over its plain periods, which is the first step in reconciling them.
part spreading_lemmas

import ./hierarchy { Conflict, Figure }
import ./shares { Amount, Measure }
import ./sheets { Sheet }
import ./ties { Ties }
import ./totals { Totals, rank_of }

// One line, once its totals are spread.
pub data Spread {
  // By period. All that's inside a locked total is locked here too.
  figures: List<Figure>,
  // By period, the typed lock that holds it: its own, or the total that it's a share of.
  holders: List<Size?>,
  // By period, the totals that can't be met. They've given way, so that others can still be found.
  conflicts: Map<Size, Conflict>,
}

// A line whose totals have yet to be spread. Both lists are by period.
data MeasuredLine {
  unspread: Spread,
  // All that a period's figure is shared among, taken together: its parts, or the lines under it.
  within: List<Measure>,
  // The period's own figure, given those.
  measured: List<Measure>,
}

pub spec fn units(figures: [Figure], period: Int) -> Int {
  if figures.get(period) is some(:locked(amount)) | some(:unlocked(amount)) { amount } else { 0 }
}

// Some total that the period is inside has a figure.
pub spec fn is_inside_figure(totals: Totals, typed: [Figure], period: Int) -> Bool {
  decreases rank_of(totals, period)

  some(some(total)) = totals.part_of.get(period) else return false
  (typed.get(total) is some(figure) and figure is not :blank)
    or is_inside_figure(totals, typed, total)
}

pub spec fn is_met(line: Spread, period: Int) -> Bool {
  not (Size.of(period) is some(total) and line.conflicts.has(total))
}

// If the period is a total with a figure, its parts add up to that, and are locked if it is.
pub spec fn is_shared_out(totals: Totals, figures: [Figure], period: Int) -> Bool {
  if figures.size != totals.parts.size or not 0 <= period < figures.size { return false }
  if figures[period] is :blank or totals.parts[period].size == 0 { return true }
  totals.parts[period].sum(part => units(figures, part)) == units(figures, period)
    and every part in totals.parts[period] {
      figures[part] is not :blank
        and (figures[period] is not :locked(_) or figures[part] is :locked(_))
    }
}

// Every total is shared out. A figure that has to be kept is as it was, unless it's a total that
// conflicts.
pub spec fn is_spread_of(
  totals: Totals,
  typed: [Figure],
  is_top_level: Bool,
  line: Spread,
) -> Bool {
  typed.size == totals.parts.size
    and line.figures.size == typed.size
    and every period in totals.joined {
      is_shared_out(totals, line.figures, period)
        and if typed[period] is :locked(_)
            or (is_top_level and not is_inside_figure(totals, typed, period)) {
              line.figures[period] == typed[period]
                or (totals.parts[period].size > 0 and not is_met(line, period))
            }
    }
}

// Takes each line's figures by period. The periods that are joined must add up to no more than an
// Int holds, over all the lines.
pub fn spread(sheet: Sheet, typed: [List<Figure>]) -> List<Spread> {
  proved require typed.size == sheet.rows.size
    and every figures in typed { figures.size == sheet.periods.size }
  claim result.size == typed.size and every row, line in result {
    is_spread_of(sheet.totals, typed[row], sheet.rows[row].depth == 0, line)
  }

  width = sheet.periods.size
  var lowest = spread_lowest_lines(sheet, typed), lines = List<Spread>()

  // For each depth, and then by period, the lines that are still waiting for their parent.
  var waiting = List<List<Measure>>()
  for row, figures in reverse typed {
    invariant every siblings in waiting { are_sound(siblings, width) }
    invariant lines.size == typed.size - row and every done, line in lines {
      is_spread_of(
        sheet.totals,
        typed[typed.size - 1 - done],
        sheet.rows[typed.size - 1 - done].depth == 0,
        line,
      )
    }

    depth = sheet.rows[row].depth
    under = if waiting.size > depth + 1 {
      waiting.remove(depth + 1)
    } else {
      List.filled(width, shares.nothing)
    }

    line = lowest[row].take()
      else spread_parent(sheet.totals, row, figures, under, is_top_level: depth == 0)
    if waiting.size <= depth {
      waiting.grow_to(depth + 1, List.filled(width, shares.locked_at(0)))
    }

    add_line(sheet.totals, line, under, edit waiting[depth])
    lines.push(line)
  }

  lines.reverse()
  lines
}

// Spreads the lines that have nothing under them, and gives none for a parent. They go in the
// sheet's order, since each one's ties are settled by those before it.
fn spread_lowest_lines(sheet: Sheet, typed: [List<Figure>]) -> List<Spread?> {
  proved require typed.size == sheet.rows.size
    and every figures in typed { figures.size == sheet.periods.size }
  claim result.size == typed.size and are_spreads_of(sheet, typed, result)

  under = List.filled(sheet.periods.size, shares.nothing)
  var lines = List<Spread?>(), turns = ties.for_lowest_lines(sheet.totals)
  for row, figures in typed {
    is_top_level = sheet.rows[row].depth == 0
    if is_top_level { turns = ties.for_lowest_lines(sheet.totals) }
    if sheet.is_parent(row) {
      lines.push(none)
    } else {
      lines.push(spread_line(sheet.totals, row, figures, under, is_top_level, edit turns))
    }
  }

  lines
}

fn spread_parent(
  totals: Totals,
  row: Size,
  typed: [Figure],
  under: [Measure],
  is_top_level: Bool,
) -> Spread {
  proved require typed.size == totals.parts.size and are_sound(under, typed.size)
  claim is_spread_of(totals, typed, is_top_level, result)

  var shortfalls = ties.for_parent(totals, under)
  spread_line(totals, row, typed, under, is_top_level, edit shortfalls)
}

// Adds a line to its siblings, in each plain period.
fn add_line(totals: Totals, line: Spread, under: [Measure], edit siblings: List<Measure>) {
  proved require are_sound(under, siblings.size) and are_sound(siblings, siblings.size)
  claim are_sound(siblings, under.size)

  for period in totals.joined {
    if totals.is_total(period) { continue }
    siblings[period].add(hierarchy.measure_figure(line.figures[period], under[period]))
  }
}

// `under` has the lines under this one, taken together in each plain period.
fn spread_line(
  totals: Totals,
  row: Size,
  typed: [Figure],
  under: [Measure],
  is_top_level: Bool,
  edit tie_rule: Ties,
) -> Spread {
  proved require typed.size == totals.parts.size and are_sound(under, typed.size)
  claim is_spread_of(totals, typed, is_top_level, result)

  MeasuredLine { unspread, within, measured } = measure_line(totals, row, typed, under)
  spec before = unspread
  spec start = unspread.figures
  var line = unspread
  for at, period in totals.joined {
    invariant every each in totals.joined {
      is_on_its_way(totals, start, measured, line.figures, at, each)
    }

    invariant every each in totals.joined { is_met(before, each) or not is_met(line, each) }
    invariant every each in totals.joined[..at] { is_shared_out(totals, line.figures, each) }
    invariant every each in totals.joined[..at] {
      if is_top_level and not has_share(totals, line.figures, each) and is_met(line, each) {
        line.figures[each] == typed[each]
      }
    }

    if not totals.is_total(period) { continue }
    is_share = totals.part_of[period] is some(total) and line.figures[total] is not :blank
    if line.figures[period] is :unlocked(amount) and not is_share {
      if is_top_level and typed[period] is :unlocked(_) and not within[period].allows(amount) {
        line.conflicts[period] = conflict_in_total(row, amount, within[period])
      }

      line.figures[period] = :unlocked(measured[period].least + measured[period].free_part)
    }

    line.share_out(period, totals.parts[period], measured, edit tie_rule)
  }

  prove every period in totals.joined {
    has_share(totals, line.figures, period) == is_inside_figure(totals, typed, period)
  } by {
    shares_come_from_figures(totals, typed, line.figures, period)
  }

  line
}

// Measures what each period is shared among, and then the period itself, from the inside out.
fn measure_line(totals: Totals, row: Size, typed: [Figure], under: [Measure]) -> MeasuredLine {
  proved require typed.size == totals.parts.size and are_sound(under, typed.size)
  claim result.unspread.figures.size == typed.size
    and are_sound(result.within, typed.size)
    and are_sound(result.measured, typed.size)
  claim every period in totals.joined {
    is_measured(totals, typed, result.unspread, result.within, result.measured, period)
  }

  var line = Spread { figures: copy typed, holders: typed.map(_ => none), conflicts: Map() }
  var within = copy under, measured = copy under
  for at, period in reverse totals.joined {
    invariant line.figures.size == typed.size
      and are_sound(within, typed.size)
      and are_sound(measured, typed.size)
    invariant every rank, each in totals.joined {
      if rank < at {
        line.figures[each] == typed[each]
      } else {
        is_measured(totals, typed, line, within, measured, each)
      }
    }

    if totals.is_total(period) { within[period] = together(totals.parts[period], measured) }
    if typed[period] is :locked(amount) {
      // A plain period's own conflicts are found when it's reconciled.
      if not totals.is_total(period) or within[period].allows(amount) {
        line.holders[period] = period
      } else {
        line.conflicts[period] = conflict_in_total(row, amount, within[period])
        line.figures[period] = :unlocked(amount)
      }
    }

    measured[period] = hierarchy.measure_figure(line.figures[period], within[period])
  }

  MeasuredLine { unspread: line, within, measured }
}

fn conflict_in_total(row: Size, amount: Amount, within: Measure) -> Conflict {
  Conflict { row, amount, lock_rows: [], locked_total: within.least }
}

fn together(parts: [Size], measured: [Measure]) -> Measure {
  proved require are_sound(measured, measured.size)
  claim is_sum_of(result, parts, measured) and is_sound(result)

  var sum = shares.locked_at(0)
  for part in parts { sum.add(measured[part]) }
  sum
}

// Replaces the figures of a total's parts with their shares of it, unless it's blank.
fn Spread.share_out(
  edit self,
  total: Size,
  parts: [Size],
  measured: [Measure],
  edit tie_rule: Ties,
) {
  proved require total < @figures.size and are_sound(measured, @figures.size)
  proved require every later, part in parts {
    part < @figures.size and part != total and every earlier in 0..later { parts[earlier] < part }
  }

  proved require @figures[total] is :blank
    or shares.is_shareable(units(@figures, total), parts.map(part => measure_at(measured, part)))

  spec was = old @figures
  claim @figures.size == was.size and identical(@conflicts, old @conflicts)
  claim every period, figure in was {
    if was[total] is :blank or not parts.has(period) {
      @figures[period] == figure
    } else {
      @figures[period] is not :blank
        and (@figures[period] is :locked(_)) == (figure is :locked(_) or was[total] is :locked(_))
        and allows(measured[period], units(@figures, period))
    }
  }

  claim was[total] is :blank or parts.sum(part => units(@figures, part)) == units(was, total)

  figure = @figures[total]
  amount = figure.amount() else return
  amounts = tie_rule.settle(parts, shares.round_down(amount, parts.map(part => measured[part])))
  for at, part in parts {
    invariant every i, each in parts {
      if i >= at {
        @figures[each] == was[each]
      } else {
        @figures[each] is not :blank
          and units(@figures, each) == amounts[i]
          and (@figures[each] is :locked(_)) == (was[each] is :locked(_) or figure is :locked(_))
      }
    }

    is_held = figure is :locked(_) or @figures[part] is :locked(_)
    @figures[part] = if is_held { :locked(amounts[at]) } else { :unlocked(amounts[at]) }
    if not measured[part].is_pinned { @holders[part] = @holders[total] }
  }

  prove parts.map(part => units(@figures, part)) == amounts
}

// The amount of a period that's locked or held.
pub fn Spread.amount(self, period: Size) -> Amount {
  :locked(amount) = @figures[period] else panic("only a locked or held period is asked for")
  amount
}
