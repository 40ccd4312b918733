// Compares the gauges' heights for one time.
import ./station { Gauge, Millimeters, gauge_count }
import ./times { Second }

// A reading plus its offset.
pub type Height = Int where -2_000_000_000 <= it <= 2_000_000_000

// A gauge has none here if it has no reading that's fit to compare.
pub type Heights = [Height?; gauge_count]

pub data Dispute {
  time: Second,
  outvoted: Gauge?,  // It's none if the time is undecided.
  spread: Int,       // The highest of the heights, less the lowest.
}

pub spec fn agree(a: Height?, b: Height?, tolerance: Int) -> Bool {
  a is some(x) and b is some(y) and x - y <= tolerance and y - x <= tolerance
}

// There are three, and the other two agree, and this one agrees with neither.
pub spec fn is_outvoted(heights: Heights, gauge: Gauge, tolerance: Int) -> Bool {
  own = heights[gauge]
  next = heights[(gauge + 1) % 3]
  last = heights[(gauge + 2) % 3]
  own is not none
    and agree(next, last, tolerance)
    and not agree(own, next, tolerance)
    and not agree(own, last, tolerance)
}

spec fn spread_of(heights: Heights) -> Int? {
  match heights {
    [some(a), some(b), some(c)] => max(a, max(b, c)) - min(a, min(b, c))
    [some(a), some(b), none] | [some(a), none, some(b)] | [none, some(a), some(b)] =>
      max(a, b) - min(a, b)
    else => none
  }
}

// The whole rule. A dispute takes two or three heights, of which one is outvoted or no two agree.
pub spec fn verdict(time: Second, heights: Heights, tolerance: Int) -> Dispute? {
  spread = spread_of(heights) else return none
  if is_outvoted(heights, 0, tolerance) { return Dispute { time, outvoted: 0, spread } }
  if is_outvoted(heights, 1, tolerance) { return Dispute { time, outvoted: 1, spread } }
  if is_outvoted(heights, 2, tolerance) { return Dispute { time, outvoted: 2, spread } }
  [a, b, c] = heights
  if agree(a, b, tolerance) or agree(a, c, tolerance) or agree(b, c, tolerance) { return none }
  Dispute { time, outvoted: none, spread }
}

pub fn compare(time: Second, heights: Heights, tolerance: Millimeters) -> Dispute? {
  claim result == verdict(time, heights, tolerance)

  // It takes two to outvote one, and the height in the middle never loses.
  claim if result?.outvoted is some(loser) {
    heights is [some(a), some(b), some(c)]
      and heights[loser] is some(lost)
      and ([a, b, c].count(it => it < lost - tolerance) == 2
        or [a, b, c].count(it => it > lost + tolerance) == 2)
  }

  match heights {
    [some(a), some(b), some(c)] => {
      (ab, ac, bc) = ((a - b).abs(), (a - c).abs(), (b - c).abs())
      outvoted: Gauge? = match (ab <= tolerance, ac <= tolerance, bc <= tolerance) {
        (false, false, true) => 0
        (false, true, false) => 1
        (true, false, false) => 2
        (false, false, false) => none
        else => return none
      }

      Dispute { time, outvoted, spread: max(ab, max(ac, bc)) }
    }
    [some(a), some(b), none] | [some(a), none, some(b)] | [none, some(a), some(b)] => {
      spread = (a - b).abs()
      if spread > tolerance { Dispute { time, outvoted: none, spread } } else { none }
    }
    else => none
  }
}
