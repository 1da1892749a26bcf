// Works out which periods are totals of which, from a header's `Q1 = Jan + Feb + Mar`.
import unicode
import ./looks

// A period is given by its position in the header, and the first three lists are indexed by that.
pub type Totals {
  // A total's parts, in the header's order. A plain period has none.
  pub readonly parts: List<List<Size>>,
  // The total that names a period as a part.
  pub readonly part_of: List<Size?>,
  // The largest total that a period is inside, or else itself. Those that share one are joined.
  pub readonly outermost: List<Size>,
  // The periods that are totals or parts. Each total comes before its parts.
  pub readonly joined: List<Size>,
}

pub data BadTotal { message: Text }

// Takes each period's name, and what follows its = if it has one.
pub fn parse(names: [Str], sums: [Str?]) -> Totals fails BadTotal {
  part_of = find_totals_of_parts(names, sums)
  var parts = List.filled(names.size, List<Size>())
  for period, above in part_of {
    if above is some(total) { parts[total].push(period) }
  }

  var outermost = List.filled_by(names.size, period => Size(period))
  var joined = outermost.filter(period => part_of[period] is none and not parts[period].is_empty())
  var done: Size = 0
  while done < joined.size {
    total = joined[done]
    for part in parts[total] {
      outermost[part] = outermost[total]
      joined.push(part)
    }

    done += 1
  }

  // A part that wasn't reached from an outermost total is in a circle of them, or inside one.
  for period, above in part_of {
    if above is not none and outermost[period] == period {
      fail BadTotal {
        message: "the total \"{names[circle_above(part_of, period)]}\" is inside itself",
      }
    }
  }

  Totals { parts, part_of, outermost, joined }
}

fn find_totals_of_parts(names: [Str], sums: [Str?]) -> List<Size?> {
  var positions = Map<Text, Size>()
  for period, name in names { positions[looks.name_key(name)] = period }

  var part_of = List<Size?>()
  part_of.grow_to(names.size, none)
  for total, sum in sums {
    some(fields) = sum else continue
    for field in fields.split('+') {
      name = unicode.trim(field)
      key = looks.name_key(name)
      if key.is_empty() {
        fail BadTotal { message: "{names[total]}: a part has no name" }
      }

      part = positions.get(key)
        else fail BadTotal { message: "{names[total]}: there's no period called \"{name}\"" }

      if part_of[part] is some(earlier) {
        fail BadTotal {
          message: "{names[total]}: \"{name}\" is already a part of {names[earlier]}",
        }
      }

      part_of[part] = total
    }
  }

  part_of
}

// Goes outward for as many steps as there are periods, which is enough to get into the circle.
fn circle_above(part_of: [Size?], period: Size) -> Size {
  var reached = period
  for _ in part_of {
    reached = part_of[reached] else panic("there's no outermost total")
  }

  reached
}

pub fn Totals.is_total(self, period: Size) -> Bool { not @parts[period].is_empty() }

pub fn Totals.is_joined(self, period: Size) -> Bool {
  @is_total(period) or @part_of[period] is not none
}

// The period and all that's inside it. Each total comes before its parts.
pub fn Totals.with_all_inside(self, period: Size) -> List<Size> {
  var found: List<Size> = [period], done: Size = 0
  while done < found.size {
    found.extend(@parts[found[done]])
    done += 1
  }

  found
}

// The plain periods that add up to a period.
pub fn Totals.plain_periods(self, period: Size) -> List<Size> {
  @with_all_inside(period).filter(each => not @is_total(each))
}
