// Traces a conflict back to the locks that were typed.
//
// A conflict is about a sum of plain periods. Going down from its line, each lock accounts for some
// of that sum, and passes the rest to the lines under it. What's left is a weight for each plain
// period: 1 if it's counted, and 0 if it isn't. Where all of a total's shares are counted but not
// the locks beside them, those shares are the total less the locks, so the locks get a weight
// of -1.
import ./hierarchy { Conflict }
import ./shares { Amount }
import ./sheets { Sheet }
import ./spreading { Spread }

// `some_shares` lists the shares that a conflict counts, if they're only some of a locked total's.
// Otherwise it's empty, and the lock bears on the conflict however the totals are spread.
pub data Lock { row: Size, period: Size, some_shares: List<Share> }

// What a locked total's spread holds in one plain period.
pub data Share { period: Size, amount: Amount }

type Search { sheet: read Sheet, lines: [Spread], is_over: Bool, found: List<Lock> = [] }

// They're just the locks that the conflict lists.
pub spec fn are_own_locks(period: Int, conflict: Conflict, locks: [Lock]) -> Bool {
  locks.map(lock => lock.row) == conflict.lock_rows
    and every lock in locks { lock.period == period and lock.some_shares.size == 0 }
}

// Returns the first locks on each way down from the conflict, in the sheet's order.
pub fn locks_behind(sheet: Sheet, lines: [Spread], period: Size, conflict: Conflict) -> List<Lock> {
  claim sheet.totals.is_joined(period) or are_own_locks(period, conflict, result)

  // Only a total's spread can make a figure act as a lock though it wasn't typed as one.
  if not sheet.totals.is_joined(period) {
    return conflict.lock_rows.map(row => Lock { row, period, some_shares: [] })
  }

  totals = sheet.totals
  var search = Search { sheet, lines, is_over: conflict.locked_total > conflict.amount }
  var counted = List.filled(sheet.periods.size, 0)
  for plain in totals.plain_periods(period) { counted[plain] = 1 }
  search.account_for(conflict.row, totals.with_all_inside(period)[1..], edit counted)

  // What each line on the way down has left, for as far as any is left.
  var passed_down: List<List<Int>> = [counted]
  periods = totals.with_all_inside(totals.outermost[period])
  for row in conflict.row + 1..sheet.rows.size {
    level = sheet.rows[row].depth - sheet.rows[conflict.row].depth
    if level <= 0 { break }
    if level > passed_down.size { continue }

    passed_down.truncate(level)
    var weights = copy passed_down[level - 1]
    search.account_for(row, periods, edit weights)
    if weights.any(weight => weight != 0) { passed_down.push(weights) }
  }

  search.found.sorted_by(lock => (lock.row, lock.period))
}

// Takes a line's locks out of the weights. Of the periods, each total comes before its parts.
fn Search.account_for(edit self, row: Size, periods: [Size], edit weights: List<Int>) {
  line = @lines[row]
  for period in periods {
    if line.holders[period] != period { continue }
    plain = @sheet.totals.plain_periods(period)
    held = plain.filter(each => line.holders[each] == period)
    counted = held.filter(each => @bears_on_conflict(weights[each], line.amount(each)))
    if are_equal(weights, plain) {
      if @bears_on_conflict(weights[plain[0]], line.amount(period)) {
        @found.push(Lock { row, period, some_shares: [] })
      }

      for each in plain { weights[each] = 0 }
    } else if counted.first() is some(share)
        and are_equal(weights, held)
        and weights[share].abs() == 1 {
      // Only taking off 1 or -1 keeps the weights from doubling on the way down.
      @found.push(Lock { row, period, some_shares: [] })
      weight = weights[share]
      for each in plain { weights[each] -= weight }
    } else {
      if not counted.is_empty() {
        some_shares =
          counted.sorted().map(each => Share { period: each, amount: line.amount(each) })
        @found.push(Lock { row, period, some_shares })
      }

      for each in held { weights[each] = 0 }
    }
  }
}

// A lock of 0 can't help to overshoot a figure, though it can help to fall short of one.
fn Search.bears_on_conflict(self, weight: Int, amount: Amount) -> Bool {
  weight != 0 and not (@is_over and weight > 0 and amount == 0)
}

fn are_equal(weights: [Int], periods: [Size]) -> Bool {
  periods.all(period => weights[period] == weights[periods[0]])
}
