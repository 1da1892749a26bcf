// Counts a sheet's cells as figures, each in its period's smallest unit.
part reading_lemmas

import ./cells
import ./hierarchy { Figure }
import ./messages
import ./rules
import ./sheets { BadSheet, Sheet }
import ./totals { Totals, rank_of }

// The most decimal places that can be chosen.
pub const max_places = 9

// Both lists are by period. Its figures are by row, in units of that many decimal places.
pub data Typed { places: List<Size>, figures: List<List<Figure>> }

// Rounding to the chosen places would change a locked figure. Holds a report on each such lock, and
// whether `max_places` would keep them all.
pub data Unroundable { reports: List<Text>, fits_max_places: Bool }

// Each period has its own figures, in the same units as any total that it's a part of.
pub spec fn is_read_from(sheet: Sheet, typed: Typed) -> Bool {
  are_places_of(sheet, typed.places)
    and typed.figures.size == sheet.periods.size
    and every period, figures in typed.figures {
      rules.are_figures_of(sheet, period, typed.places[period], figures)
    }
}

spec fn are_places_of(sheet: Sheet, places: [Size]) -> Bool {
  places.size == sheet.periods.size and every period, parts in sheet.totals.parts {
    every part in parts { places[part] == places[period] }
  }
}

pub spec fn is_too_large(sheet: Sheet, chosen: Size?) -> Bool {
  any period in 0..sheet.periods.size {
    any places: Size {
      rules.works_in(sheet, chosen, period, places)
        and rules.lines_of(sheet, period, places).sum(line => line.units) > Int.max_value()
    }
  }
}

// Every period works in the chosen number of decimal places, or else in the most that it or a
// period joined to it has.
pub fn read(sheet: Sheet, chosen: Size?) -> Typed fails BadSheet | Unroundable {
  claim if succeeds {
    is_read_from(sheet, result) and every period, places in result.places {
      rules.works_in(sheet, chosen, period, places) and rules.are_locks_exact(sheet, period, places)
    }
  }

  claim (fails Unroundable { .. }) == rules.rounds_a_lock(sheet, chosen)
  claim if fails BadSheet { .. } { sheet.totals.joined.size > 0 or is_too_large(sheet, chosen) }

  if chosen is some(places) { check_locks(sheet, places) }
  var typed = Typed {
    places: places_by_period(sheet, chosen),
    figures: List.filled(sheet.periods.size, List<Figure>()),
  }

  spec by_period = typed.places

  // This order decides which period is named, if several are too large.
  var running_sums = List.filled(sheet.periods.size, 0)
  typed.read_periods(sheet, chosen, sheet.totals.joined, edit running_sums)
  for period in 0..sheet.periods.size {
    invariant typed.places == by_period and typed.figures.size == by_period.size
    invariant running_sums.size == by_period.size and every each, figures in typed.figures {
      if each < period or sheet.totals.is_joined(each) {
        rules.are_figures_of(sheet, each, by_period[each], figures)
      } else {
        figures.size == 0 and running_sums[each] == 0
      }
    }

    if sheet.totals.is_joined(period) { continue }
    typed.read_periods(sheet, chosen, [period], edit running_sums)
  }

  typed
}

// A locked figure has to come out as it was typed, so it can't be rounded like the others.
fn check_locks(sheet: Sheet, places: Size) fails Unroundable {
  claim fails == rules.rounds_a_lock(sheet, places)

  var reports = List<Text>(), fits_max_places = true
  for row in sheet.rows {
    for period, cell in row.cells {
      if cell.is_locked and not cell.fits(places) {
        if not cell.fits(max_places) { fits_max_places = false }
        reports.push(messages.describe_lock(sheet, row, period))
      }
    }
  }

  if not reports.is_empty() { fail Unroundable { reports, fits_max_places } }
}

fn places_by_period(sheet: Sheet, chosen: Size?) -> List<Size> {
  claim are_places_of(sheet, result)
  claim every period, places in result { rules.works_in(sheet, chosen, period, places) }

  if chosen is some(places) { return List.filled(sheet.periods.size, places) }

  var finest = List.filled(sheet.periods.size, Size(0))
  for period, outermost in sheet.totals.outermost {
    invariant every done in 0..period {
      every row in sheet.rows {
        cells.places_in(row.cells[done].text) <= finest[sheet.totals.outermost[done]]
      }
    }

    invariant every total, places in finest {
      places == 0 or any other in 0..period {
        sheet.totals.outermost[other] == total and rules.is_finest(sheet, other, places)
      }
    }

    finest[outermost] = max(finest[outermost], finest_places(sheet, period))
  }

  by_period = sheet.totals.outermost.map(outermost => finest[outermost])
  prove every period, places in by_period { rules.works_in(sheet, chosen, period, places) } by {
    finest_is_used(sheet, period, places)
  }

  by_period
}

fn finest_places(sheet: Sheet, period: Size) -> Size {
  proved require period < sheet.periods.size
  claim rules.is_finest(sheet, period, result)

  sheet.rows.map(row => row.cells[period].places()).max() else 0
}

// Reads these periods a line at a time. The figures of those that share an outermost period have
// one running sum, which has to fit in an Int, so that no later sum can overflow.
fn Typed.read_periods(
  edit self,
  sheet: Sheet,
  chosen: Size?,
  periods: [Size],
  edit running_sums: List<Int>,
) fails BadSheet {
  proved require @places.size == @figures.size == running_sums.size == sheet.periods.size
  proved require every later, period in periods {
    period < @figures.size
      and @figures[period].size == 0
      and every earlier in 0..later { periods[earlier] != period }
  }

  spec was = old self
  spec old_sums = old running_sums
  claim if succeeds {
    leaves_the_rest(sheet, periods, was, self, old_sums, running_sums)
      and every period in periods { is_read_to(sheet, self, period, sheet.rows.size) }
  }

  spec is_alone = periods.size == 1
    and sheet.totals.outermost[periods[0]] == periods[0]
    and old_sums[periods[0]] == 0
  claim if fails and is_alone {
    units_before(sheet, was, periods[0], sheet.rows.size) > Int.max_value()
  }

  for period in periods {
    invariant self == was

    @figures[period].reserve(sheet.rows.size)
  }

  for done, row in sheet.rows {
    invariant leaves_the_rest(sheet, periods, was, self, old_sums, running_sums)
    invariant every period in periods { is_read_to(sheet, self, period, done) }
    invariant if is_alone {
      running_sums[periods[0]] == units_before(sheet, was, periods[0], done)
    }

    for at, period in periods {
      invariant leaves_the_rest(sheet, periods, was, self, old_sums, running_sums)
      invariant every i, each in periods {
        is_read_to(sheet, self, each, if i < at { done + 1 } else { done })
      }

      invariant if is_alone {
        running_sums[periods[0]] == units_before(sheet, was, periods[0], done + at)
      }

      proof units_only_grow(sheet, was, period, done)
      proof outermost_is_joined(sheet.totals, period)
      (outermost, places) = (sheet.totals.outermost[period], @places[period])
      figure = row.cells[period].figure(places)
        else fail messages.too_large(sheet, chosen, outermost, places, row.line)
      if figure.amount() is some(amount) {
        running_sums[outermost] = running_sums[outermost].checked_add(amount)
          else fail messages.too_large(sheet, chosen, outermost, places, row.line)
      }

      @figures[period].push(figure)
    }
  }
}
