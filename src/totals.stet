// Works out which periods are totals of which, from a header's `Q1 = Jan + Feb + Mar`.
import unicode
import ./looks

// A period is given by its position in the header, and all but `joined` are indexed by that.
pub type Totals {
  // A total's parts, in the header's order. A plain period has none.
  pub readonly parts: List<List<Size>>,
  // The total that names a period as a part.
  pub readonly part_of: List<Size?>,
  // The largest total that a period is inside, or else itself. Those that share one are joined.
  pub readonly outermost: List<Size>,
  // The periods that are totals or parts. Each total comes before its parts.
  pub readonly joined: List<Size>,
  // Where a period is in `joined`.
  pub readonly ranks: List<Size?>,
}
  claim are_parts_of(@parts, @part_of)
  claim @outermost.size == @parts.size and @ranks.size == @parts.size
  claim are_ranks_of(@ranks, @joined)
  claim every period, above in @part_of {
    if above is some(total) {
      is_before(@ranks[total], @ranks[period]) and @outermost[period] == @outermost[total]
    } else {
      (@ranks[period] is none) == (@parts[period].size == 0) and @outermost[period] == period
    }
  }

  claim every period in @outermost { period < @parts.size }

pub spec fn are_parts_of(parts: [List<Size>], part_of: [Size?]) -> Bool {
  parts.size == part_of.size
    and (every period, above in part_of {
      if above is some(total) { total < parts.size and parts[total].has(period) }
    })
    and every total, listed in parts {
      every later, part in listed {
        part < parts.size
          and part_of[part] == total
          and every earlier in 0..later { listed[earlier] < part }
      }
    }
}

pub spec fn are_ranks_of(ranks: [Size?], joined: [Size]) -> Bool {
  (every rank, period in joined { period < ranks.size and ranks[period] == rank })
    and every period, found in ranks {
      if found is some(rank) { rank < joined.size and joined[rank] == period }
    }
}

pub spec fn is_before(rank: Size?, other: Size?) -> Bool {
  rank is some(first) and other is some(second) and first < second
}

// A total's is lower than its parts', so a spec can go inward or outward and come to an end.
pub spec fn rank_of(totals: Totals, period: Int) -> Int {
  if totals.ranks.get(period) is some(some(rank)) { rank } else { 0 }
}

pub data BadTotal { message: Text }

// Takes each period's name, and its formula, which is what follows its = if it has one.
pub fn parse(names: [Str], formulas: [Str?]) -> Totals fails BadTotal {
  claim if succeeds { result.parts.size == names.size }

  part_of = find_totals_of_parts(names, formulas)
  parts = list_parts(part_of)
  var joined = List<Size>(), ranks = List<Size?>()
  for period, above in part_of {
    invariant ranks.size == period and are_ranks_of(ranks, joined)
    invariant every earlier, rank in ranks {
      (rank is not none) == (part_of[earlier] is none and parts[earlier].size > 0)
    }

    is_outermost_total = above is none and not parts[period].is_empty()
    ranks.push(if is_outermost_total { joined.size } else { none })
    if is_outermost_total { joined.push(period) }
  }

  var outermost = List.filled_by(names.size, period => Size(period))
  var done: Size = 0
  while done < joined.size {
    invariant are_ranks_of(ranks, joined) and done <= joined.size
    invariant every period in 0..names.size {
      is_placed(parts, part_of, ranks, outermost, period)
        and if part_of[period] is some(total) {
          (ranks[period] is not none) == is_before(ranks[total], done)
        }
    }

    total = joined[done]
    for part in parts[total] {
      invariant every period in 0..names.size {
        is_placed(parts, part_of, ranks, outermost, period)
          and if part_of[period] is some(other) and other != total {
            (ranks[period] is not none) == is_before(ranks[other], done)
          }
      }

      outermost[part] = outermost[total]
      ranks[part] = joined.size
      joined.push(part)
    }

    done += 1
  }

  // A part that wasn't reached from an outermost total is in a circle of them, or inside one.
  for period, above in part_of {
    if above is not none and ranks[period] is none {
      fail BadTotal {
        message: "the total \"{names[circle_above(part_of, period)]}\" is inside itself",
      }
    }
  }

  Totals { parts, part_of, outermost, joined, ranks }
}

// If the period has been reached, it's where Totals says that it should be.
spec fn is_placed(
  parts: [List<Size>],
  part_of: [Size?],
  ranks: [Size?],
  outermost: [Size],
  period: Int,
) -> Bool {
  0 <= period < parts.size
    and parts.size == part_of.size == ranks.size == outermost.size
    and outermost[period] < parts.size
    and if part_of[period] is some(total) {
      total < parts.size
        and (ranks[period] is none
          or (is_before(ranks[total], ranks[period]) and outermost[period] == outermost[total]))
    } else {
      (ranks[period] is none) == (parts[period].size == 0) and outermost[period] == period
    }
}

fn list_parts(part_of: [Size?]) -> List<List<Size>> {
  claim are_parts_of(result, part_of)

  var parts = List.filled(part_of.size, List<Size>())
  for period, above in part_of {
    invariant every total, listed in parts {
      every later, part in listed {
        part < period
          and part_of[part] == total
          and every earlier in 0..later { listed[earlier] < part }
      }
    }

    if above is some(total) { parts[total].push(period) }
  }

  parts
}

fn find_totals_of_parts(names: [Str], formulas: [Str?]) -> List<Size?> {
  claim if succeeds { result.size == names.size }

  var positions = Map<Text, Size>()
  for period, name in names { positions[looks.name_key(name)] = period }

  var part_of = List<Size?>()
  part_of.grow_to(names.size, none)
  for total, formula in formulas {
    some(fields) = formula else continue
    for field in fields.split('+') {
      name = unicode.trim(field)
      key = looks.name_key(name)
      if key.is_empty() {
        fail BadTotal { message: "{names[total]}: a part has no name" }
      }

      part = positions.get(key)
        else fail BadTotal { message: "{names[total]}: there's no period called \"{name}\"" }

      if part_of[part] is some(earlier) {
        fail BadTotal {
          message: "{names[total]}: \"{name}\" is already a part of {names[earlier]}",
        }
      }

      part_of[part] = total
    }
  }

  part_of
}

// Goes outward for as many steps as there are periods, which is enough to get into the circle.
fn circle_above(part_of: [Size?], period: Size) -> Size {
  var reached = period
  for _ in part_of {
    reached = part_of[reached] else panic("there's no outermost total")
  }

  reached
}

pub fn Totals.is_total(self, period: Size) -> Bool { not @parts[period].is_empty() }

pub fn Totals.is_joined(self, period: Size) -> Bool { @ranks[period] is not none }

// The period and all that's inside it. Each total comes before its parts.
pub fn Totals.with_all_inside(self, period: Size) -> List<Size> {
  var found: List<Size> = [period], done: Size = 0
  while done < found.size {
    found.extend(@parts[found[done]])
    done += 1
  }

  found
}

// The plain periods that add up to a period.
pub fn Totals.plain_periods(self, period: Size) -> List<Size> {
  @with_all_inside(period).filter(each => not @is_total(each))
}
