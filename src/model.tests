// A slow, plain version of the whole store. It has no blocks, works out each query from all that
// has happened, and calls nothing of the program's.
import time

// A slot is a number of steps from the start of 1970, and every reading is in one of these.
const first_slot = -12
const end_slot = 28
pub const names: [Str; 3] = ["a", "b", "c"]

pub type Rank = Int where 0 <= it <= 2

pub data Rules { step: Int, stuck: Int, spike: Int, settle: Int }

pub data File {
  gauge: Rank,
  is_card: Bool,
  name: Text,
  rows: List<(Int, Int)>,  // Each is a slot and a height.
  is_unended: Bool,        // The last row has no line end.
  is_old: Bool = false,    // It was recorded by a version that trusted such a row, and -9999.
}

// These times are in seconds, and needn't fall on a step.
pub type Event =
  | delivered(File)
  | corrected(gauge: Rank, from: Int, mm: Int)
  | tolerated(from: Int, mm: Int)
  | marked(gauge: Rank, from: Int, until: Int)
  | preferred(gauge: Rank, from: Int, until: Int)
  | withdrew(Int)

pub data Model { rules: Rules, events: List<Event> = [] }

data Found { name: Text, number: Int, line: Int, height: Int }

pub fn time_text(second: Int) -> Text {
  time.format(Moment.from_seconds(second)).replace(".000", "")
}

pub fn Model.slot_text(self, slot: Int) -> Text { time_text(slot * @rules.step) }

fn Model.live(self) -> List<(Int, Event)> {
  List
    .filled_by(@events.size, at => (at + 1, @events[at]))
    .filter(((number, _)) => not @events.has(:withdrew(number)))
}

// Returns what the command has to say first.
pub fn Model.record(edit self, event: Event) -> Text {
  if @find_repeat(event) is some(number) { return "already recorded as entry {number}" }
  @events.push(event)
  "recorded as entry {@events.size}"
}

fn Model.find_repeat(self, event: Event) -> Int? {
  for _, (number, had) in reverse @live() {
    if had == event { return number }
    if event is :delivered(new)
        and had is :delivered(file)
        and File { ..file, name: new.name, is_old: new.is_old } == new {
      return number
    }

    if event is :corrected(gauge, from, _) and had is :corrected(which, since, _) {
      if (which, since) == (gauge, from) { return none }
    }

    if event is :tolerated(from, _) and had is :tolerated(since, _) and since == from {
      return none
    }
  }

  none
}

// Returns a row's slot and height, or none if it gives no reading.
fn File.reading(self, at: Size) -> (Int, Int)? {
  is_cut = at == @rows.size - 1 and @is_unended
  if (is_cut or @rows[at].1 == -9999) and not @is_old { none } else { @rows[at] }
}

// Returns the earliest slot at which one of the file's readings hides a different one.
pub fn File.first_clash(self) -> Int? {
  given = List.filled_by(@rows.size, at => @reading(at)).filter_map(it => it)
  given.filter(a => given.any(b => a.0 == b.0 and a.1 != b.1)).map(it => it.0).min()
}

// Every copy of a gauge's reading, with the one that counts last.
fn Model.copies(self, gauge: Int, slot: Int) -> List<Found> {
  var found = List<Found>()
  live = @live()
  for wants_card in [false, true] {
    for (number, event) in live {
      if event is :delivered(file) and file.gauge == gauge and file.is_card == wants_card {
        for at in 0..file.rows.size {
          (row_slot, height) = file.reading(at) else continue
          if row_slot == slot {
            found.push(Found { name: file.name, number, line: at + 1, height })
          }
        }
      }
    }
  }

  found
}

// The copy that counts for each gauge and slot.
fn Model.merged(self) -> Map<(Int, Int), Found> {
  var found = Map<(Int, Int), Found>()
  for gauge in 0..3 {
    for slot in first_slot..end_slot {
      if @copies(gauge, slot).last() is some(last) { found[(gauge, slot)] = last }
    }
  }

  found
}

// Counts the equal readings that follow on from this one in a direction.
fn run_from(merged: Map<(Int, Int), Found>, gauge: Int, slot: Int, direction: Int) -> Int {
  for distance in 1..=3 {
    next = slot + direction * distance
    other = merged.get((gauge, next)) else continue
    if other.height != merged[(gauge, slot)].height { return 0 }
    return 1 + run_from(merged, gauge, next, direction)
  }

  0
}

fn Model.own_status(self, merged: Map<(Int, Int), Found>, gauge: Int, slot: Int) -> Text {
  height = merged.get((gauge, slot))?.height else return "missing"
  is_stuck =
    run_from(merged, gauge, slot, -1) + 1 + run_from(merged, gauge, slot, 1) >= @rules.stuck
  near = [-3, -2, -1, 1, 2, 3].filter_map(distance => merged.get((gauge, slot + distance))?.height)
  most = max(near.size / 2 + 1, 2)
  is_spike = near.count(it => it < height - @rules.spike) >= most
    or near.count(it => it > height + @rules.spike) >= most
  is_marked = @live().any(((_, event)) => {
    event is :marked(which, from, until) and which == gauge and from <= slot * @rules.step < until
  })

  if is_marked {
    "marked bad"
  } else if is_stuck {
    "stuck"
  } else if is_spike {
    "spike"
  } else {
    "usable"
  }
}

// Returns the offset and its entry.
fn Model.offset(self, gauge: Int, slot: Int) -> (Int, Text) {
  var found: (Int, Text) = (0, ""), since = Int.min_value()
  for (number, event) in @live() {
    if event is :corrected(which, from, mm)
        and which == gauge
        and since <= from <= slot * @rules.step {
      (found, since) = ((mm, "{number}"), from)
    }
  }

  found
}

fn Model.tolerance(self, slot: Int) -> Int? {
  var found: Int? = none, since = Int.min_value()
  for (_, event) in @live() {
    if event is :tolerated(from, mm) and since <= from <= slot * @rules.step {
      (found, since) = (mm, from)
    }
  }

  found
}

// Returns the outvoted gauge's name, which is empty if the time is undecided, and the spread.
fn Model.dispute(self, merged: Map<(Int, Int), Found>, slot: Int) -> (Text, Int)? {
  tolerance = try @tolerance(slot)
  heights = [0, 1, 2]
    .filter(gauge => @own_status(merged, gauge, slot) == "usable")
    .map(gauge => merged[(gauge, slot)].height + @offset(gauge, slot).0)
  allies = heights.map(own => heights.count(it => (it - own).abs() <= tolerance) - 1)
  spread = (try heights.max()) - (try heights.min())
  if allies.sorted() == [0, 1, 1] { return (names[try allies.find(0)], spread) }
  if heights.size >= 2 and allies.sum() == 0 { ("", spread) } else { none }
}

fn Model.status(self, merged: Map<(Int, Int), Found>, gauge: Int, slot: Int) -> Text {
  own = @own_status(merged, gauge, slot)
  if own == "usable" and @dispute(merged, slot) is some((name, _)) and name == names[gauge] {
    return "outvoted"
  }

  own
}

// Returns the gauges, best first.
fn Model.ranking(self, slot: Int) -> List<Int> {
  var order: List<Int> = [0, 1, 2]
  for (_, event) in @live() {
    if event is :preferred(gauge, from, until) and from <= slot * @rules.step < until {
      order = [0, 1, 2].sorted_by(it => it != gauge)
    }
  }

  order
}

// The gauge that's chosen for each slot that isn't a gap, from one time until another.
fn Model.choices(self, merged: Map<(Int, Int), Found>, from: Int, until: Int) -> Map<Int, Int> {
  var chosen = Map<Int, Int>(), in_use: Int? = none, streaks = [0, 0, 0]
  for slot in first_slot..end_slot {
    for gauge in 0..3 {
      streaks[gauge] = if @status(merged, gauge, slot) == "usable" { streaks[gauge] + 1 } else { 0 }
    }

    if streaks == [0, 0, 0] { continue }
    order = @ranking(slot)
    best_steady = order.first_where(it => streaks[it] >= @rules.settle)
    gauge = if in_use is some(was) and streaks[was] > 0 {
      order.first_where(it => it == was or it == best_steady) else panic("all are ranked")
    } else {
      best_steady
        else order.first_where(it => streaks[it] == streaks.max())
        else panic("one is the longest")
    }

    in_use = gauge
    if from <= slot * @rules.step < until { chosen[slot] = gauge }
  }

  chosen
}

fn Found.cells(self) -> Text {
  name = if @name.contains(",") { "\"{@name}\"" } else { @name }
  "{name},{@number},{@line},{@height}"
}

// The rest return what each command prints below its header.

pub fn Model.query(self, from: Int = Int.min_value(), until: Int = Int.max_value()) -> Text {
  merged = @merged()
  var rows = ""
  for slot, gauge in @choices(merged, from, until) {
    found = merged[(gauge, slot)]
    (mm, entry) = @offset(gauge, slot)
    rows.add("{@slot_text(slot)},{found.height + mm},{names[gauge]},{found.cells()},{mm},{entry}\n")
  }

  rows
}

pub fn Model.sources(self, from: Int, until: Int) -> Text {
  chosen = @choices(@merged(), from, until)
  var first = chosen.keys().min() else return ""
  last = chosen.keys().max() else first
  var rows = ""
  for slot in first..=last {
    if chosen.get(slot + 1) == chosen.get(slot) { continue }
    gauge = if chosen.get(slot) is some(rank) { names[rank] } else { "" }
    rows.add("{@slot_text(first)},{@slot_text(slot)},{slot - first + 1},{gauge}\n")
    first = slot + 1
  }

  rows
}

pub fn Model.disputes(self, from: Int = Int.min_value(), until: Int = Int.max_value()) -> Text {
  merged = @merged()
  var left = Map<Int, (Text, Int)>()
  for slot in first_slot..end_slot {
    if from <= slot * @rules.step < until and @dispute(merged, slot) is some(it) { left[slot] = it }
  }

  // The earliest time that's left begins a row, and takes all that join it.
  var rows = ""
  while left.keys().min() is some(first) {
    kind = left[first].0
    var last = first, count = 0, widest = 0
    for slot in first..end_slot {
      (name, spread) = left.get(slot) else continue
      if name != kind or slot - last > @rules.settle { continue }
      (last, count, widest) = (slot, count + 1, max(widest, spread))
      _ = left.swap_remove(slot)
    }

    rows.add("{@slot_text(first)},{@slot_text(last)},{count},{kind},{widest}\n")
  }

  rows
}

pub fn Model.explain(self, slot: Int) -> Text {
  merged = @merged()
  chosen = @choices(merged, Int.min_value(), Int.max_value()).get(slot)
  var rows = ""
  for gauge in 0..3 {
    verdict: Text = if chosen == gauge { "chosen" } else { @status(merged, gauge, slot) }
    for found in @copies(gauge, slot) {
      status = if found == merged[(gauge, slot)] { verdict } else { "superseded" }
      rows.add("{names[gauge]},{found.cells()},{status}\n")
    }
  }

  rows
}
