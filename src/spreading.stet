// Spreads each line's totals over its plain periods, which is the first step in reconciling them.
import ./hierarchy { Figure }
import ./shares { Amount, Part }
import ./sheets { Sheet }
import ./totals { Totals }

// A figure that has to be kept, and what the locks and held shares in it come to instead.
pub data Clash { row: Size, period: Size, amount: Amount, locked_total: Amount }

// One line, once its totals are spread.
pub data Spread {
  // By period. All that's inside a locked total is locked here too.
  figures: List<Figure>,
  // By period, the typed lock that holds it: its own, or the total that it's a share of.
  holders: List<Size?>,
  // The totals that can't be met. They've given way, so that other clashes can still be found.
  clashes: List<Clash>,
}

// Takes each line's figures by period. The periods that are joined must add up to no more than an
// Int holds, over all the lines.
pub fn spread(sheet: Sheet, typed: [List<Figure>]) -> List<Spread> {
  width = sheet.periods.size
  var lines = List<Spread>()

  // For each depth, and then by period, the lines that are still waiting for their parent.
  var waiting = List<List<Part>>()
  for row, figures in reverse typed {
    depth = sheet.rows[row].depth
    under = if waiting.size > depth + 1 {
      waiting.remove(depth + 1)
    } else {
      List.filled(width, shares.nothing)
    }

    line = spread_line(sheet.totals, row, figures, under, is_top_level: depth == 0)
    while waiting.size <= depth { waiting.push(List.filled(width, shares.locked_at(0))) }
    for period in sheet.totals.joined {
      if sheet.totals.is_total(period) { continue }
      waiting[depth][period].add(hierarchy.measure_figure(line.figures[period], under[period]))
    }

    lines.push(line)
  }

  lines.reverse()
  lines
}

// `under` has the lines under this one, taken together in each plain period.
fn spread_line(
  sums: Totals,
  row: Size,
  typed: [Figure],
  under: [Part],
  is_top_level: Bool,
) -> Spread {
  var line = Spread { figures: copy typed, holders: typed.map(_ => none), clashes: [] }
  var within = copy under, measured = copy under
  for period in reverse sums.joined {
    if sums.is_total(period) {
      within[period] = shares.locked_at(0)
      for part in sums.parts[period] { within[period].add(measured[part]) }
    }

    if typed[period] is :locked(amount) {
      // A plain period's own conflicts are found when it's reconciled.
      if not sums.is_total(period) or within[period].allows(amount) {
        line.holders[period] = period
      } else {
        line.clashes.push(Clash { row, period, amount, locked_total: within[period].least })
        line.figures[period] = :unlocked(amount)
      }
    }

    measured[period] = hierarchy.measure_figure(line.figures[period], within[period])
  }

  for period in sums.joined {
    if not sums.is_total(period) { continue }
    has_share = sums.part_of[period] is some(total) and line.figures[total] is not :blank
    if line.figures[period] is :unlocked(amount) and not has_share {
      if is_top_level and typed[period] is :unlocked(_) and not within[period].allows(amount) {
        line.clashes.push(Clash { row, period, amount, locked_total: within[period].least })
      }

      line.figures[period] = :unlocked(measured[period].least + measured[period].size)
    }

    line.share_out(period, sums.parts[period], measured)
  }

  line
}

// Replaces the figures of a total's parts with their shares of it, unless it's blank.
fn Spread.share_out(edit self, total: Size, parts: [Size], measured: [Part]) {
  figure = @figures[total]
  :locked(amount) | :unlocked(amount) = figure else return
  amounts = shares.share(amount, parts.map(part => measured[part]))
  for i, part in parts {
    is_held = figure is :locked(_) or @figures[part] is :locked(_)
    @figures[part] = if is_held { :locked(amounts[i]) } else { :unlocked(amounts[i]) }
    if not measured[part].is_pinned { @holders[part] = @holders[total] }
  }
}

// The amount of a period that's locked or held.
pub fn Spread.amount(self, period: Size) -> Amount {
  :locked(amount) = @figures[period] else panic("only a locked or held period is asked for")
  amount
}
