// A slow, plain version of the whole store. It has no blocks, works out each query from all that
// has happened, and calls nothing of the program's.
import time

// Four steps a day, around the start of 1970, so that nearly every change is close to a midnight.
pub const step_seconds = 6 * 3600
const first_slot = -12
const end_slot = 28
pub const names: [Str; 3] = ["a", "b", "c"]

pub type Rank = Int where 0 <= it <= 2

pub data Rules { stuck: Int, spike: Int, settle: Int }

pub type Event =
  // Each row is a slot and a height.
  | delivered(gauge: Rank, is_card: Bool, rows: List<(Int, Int)>)
  | corrected(gauge: Rank, from: Int, mm: Int)
  | marked(gauge: Rank, from: Int, until: Int)
  | withdrew(Int)

pub data Model { rules: Rules, events: List<Event> = [] }

data Found { number: Int, line: Int, height: Int }

pub fn slot_text(slot: Int) -> Text {
  time.format(Moment.from_seconds(slot * step_seconds)).replace(".000", "")
}

fn Model.live(self) -> List<(Int, Event)> {
  List
    .filled_by(@events.size, at => (at + 1, @events[at]))
    .filter(((number, _)) => not @events.has(:withdrew(number)))
}

// The copy that counts for each gauge and slot.
fn Model.merged(self) -> Map<(Int, Int), Found> {
  var found = Map<(Int, Int), Found>()
  for wants_card in [false, true] {
    for (number, event) in @live() {
      if event is :delivered(gauge, is_card, rows) and is_card == wants_card {
        for at, (slot, height) in rows {
          found[(gauge, slot)] = Found { number, line: at + 1, height }
        }
      }
    }
  }

  found
}

// Counts the equal readings that follow on from this one in a direction.
fn run_from(merged: Map<(Int, Int), Found>, gauge: Int, slot: Int, direction: Int) -> Int {
  for distance in 1..=3 {
    next = slot + direction * distance
    other = merged.get((gauge, next)) else continue
    if other.height != merged[(gauge, slot)].height { return 0 }
    return 1 + run_from(merged, gauge, next, direction)
  }

  0
}

fn Model.is_usable(self, merged: Map<(Int, Int), Found>, gauge: Int, slot: Int) -> Bool {
  height = merged.get((gauge, slot))?.height else return false
  is_stuck =
    run_from(merged, gauge, slot, -1) + 1 + run_from(merged, gauge, slot, 1) >= @rules.stuck
  near = [-3, -2, -1, 1, 2, 3].filter_map(distance => merged.get((gauge, slot + distance))?.height)
  most = max(near.size / 2 + 1, 2)
  is_spike = near.count(it => it < height - @rules.spike) >= most
    or near.count(it => it > height + @rules.spike) >= most
  is_marked = @live().any(((_, event)) => {
    event is :marked(which, from, until) and which == gauge and from <= slot < until
  })

  not (is_stuck or is_spike or is_marked)
}

// Returns the offset and its entry.
fn Model.offset(self, gauge: Int, slot: Int) -> (Int, Text) {
  for earlier in reverse first_slot..slot + 1 {
    for _, (number, event) in reverse @live() {
      if event is :corrected(which, from, mm) and which == gauge and from == earlier {
        return (mm, "{number}")
      }
    }
  }

  (0, "")
}

// Returns the rows of a query, given that every file was delivered as in.csv.
pub fn Model.rows(self) -> Text {
  merged = @merged()
  var rows = "", in_use: Int? = none, streaks = [0, 0, 0]
  for slot in first_slot..end_slot {
    for gauge in 0..3 {
      streaks[gauge] = if @is_usable(merged, gauge, slot) { streaks[gauge] + 1 } else { 0 }
    }

    if streaks == [0, 0, 0] { continue }
    best_steady = streaks.find_where(streak => streak >= @rules.settle)
    gauge = if in_use is some(was) and streaks[was] > 0 {
      min(was, best_steady else was)
    } else {
      best_steady else streaks.find(streaks.max() else 0) else panic("one is the longest")
    }

    in_use = gauge
    Found { number, line, height } = merged[(gauge, slot)]
    (mm, entry) = @offset(gauge, slot)
    rows.add("{slot_text(slot)},{height + mm},{names[gauge]},in.csv,")
    rows.add("{number},{line},{height},{mm},{entry}\n")
  }

  rows
}
