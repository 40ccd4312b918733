// All that the keepers have recorded, in order. Entries are numbered from 1, and only ever added.
import bytes { Bytes }
import ./readings { Dialect, LastLine, NoValue }
import ./schedule { Parameter, Revision, Schedule }
import ./station { Gauge, Millimeters, ToleranceHeight }
import ./times { Period, Second }

// Where files overlap, a later case here beats an earlier one.
pub type Medium = radio | card

// A file's SHA-256.
pub type Digest = [u8; 32]

pub data Delivery {
  gauge: Gauge,
  medium: Medium,
  name: Text,  // The file's name when it was delivered.
  digest: Digest,
  spans: List<Period>,  // Where it has readings, so that it's only opened when it's needed.

  // These two are its Dialect, which `new` takes apart and `dialect` puts together. They stay
  // separate because stores were saved that way, and an older entry lacks one or both. The defaults
  // are the rules that such an entry was read by.
  last_line: LastLine = :trusted,
  no_value: NoValue = :height,
}

pub fn Delivery.new(
  gauge: Gauge,
  medium: Medium,
  name: Str,
  digest: Digest,
  spans: [Period],
  dialect: Dialect,
) -> Delivery {
  claim result.dialect() == dialect

  Dialect { last_line, no_value } = dialect
  Delivery { gauge, medium, name, digest, spans, last_line, no_value }
}

pub fn Delivery.dialect(self) -> Dialect { Dialect { last_line: @last_line, no_value: @no_value } }

// The gauge's whole correction, from this time until its next offset.
pub data Offset { gauge: Gauge, from: Second, mm: Millimeters }

// Two gauges agree if they differ by this much or less, from this time until the next tolerance.
pub data Tolerance { from: Second, mm: ToleranceHeight }

// Marks a gauge's readings in a period as bad, including those that are delivered later.
pub data Note { gauge: Gauge, period: Period, reason: Text }

// Makes a gauge the best for a period. Where preferences overlap, the one recorded last applies.
pub data Preference { gauge: Gauge, period: Period, reason: Text }

pub type Entry =
  | delivery(Delivery)
  | offset(Offset)
  | tolerance(Tolerance)
  | note(Note)
  | preference(Preference)
  | withdrawal(Int)

// Returns what an offset or a tolerance puts in the schedule, if it's recorded under this number.
pub fn Entry.revision(self, number: Int) -> Revision? {
  match self {
    :offset(it) => Revision {
      entry: number,
      parameter: :offset(it.gauge),
      from: it.from,
      mm: it.mm,
    }
    :tolerance(it) => Revision { entry: number, parameter: :tolerance, from: it.from, mm: it.mm }
    :delivery(_) | :note(_) | :preference(_) | :withdrawal(_) => none
  }
}

pub data CannotWithdraw { number: Int }

pub type Journal { pub readonly entries: List<Entry> = [] }
  claim every method { @entries.starts_with(old @entries) }

  // A withdrawal names an earlier entry, so it can't cancel one that's yet to be recorded.
  claim every index, entry in @entries {
    if entry is :withdrawal(number) { number <= index }
  }

pub Journal is Bytes

pub fn Journal.new() -> Journal { Journal {} }

pub data Recorded { number: Int, is_new: Bool }

// The entry with this number counts, and does all that `entry` asks for. An offset or a tolerance
// that a later one replaced doesn't, but a preference that a later one overlaps does.
pub spec fn Journal.stands_for(self, number: Int, entry: Entry) -> Bool {
  match entry {
    :delivery(new) => @entries.get(number - 1) is some(:delivery(had))
      and @is_in_force(number, :delivery(had))
      and (had.gauge, had.medium, had.digest) == (new.gauge, new.medium, new.digest)
    :offset(new) => @is_in_force(number, entry) and every later in number + 1..=@entries.size {
      if @entries.get(later - 1) is some(:offset(other)) and @is_in_force(later, :offset(other)) {
        other.gauge != new.gauge or other.from != new.from
      }
    }
    :tolerance(new) => @is_in_force(number, entry) and every later in number + 1..=@entries.size {
      if @entries.get(later - 1) is some(:tolerance(other))
          and @is_in_force(later, :tolerance(other)) {
        other.from != new.from
      }
    }
    :note(_) | :preference(_) => @is_in_force(number, entry)
    :withdrawal(_) => @entries.get(number - 1) == entry
  }
}

// An entry that would change nothing isn't added again, so a command can be repeated safely.
pub fn Journal.record(edit self, entry: Entry) -> Recorded {
  claim if succeeds and result.is_new {
    @entries == old @entries + [entry] and result.number == @entries.size
  }

  claim if fails or not result.is_new { @entries == old @entries }

  // The entry counts now, even if it was dropped as a repeat. No repeat is added.
  claim if succeeds { @stands_for(result.number, entry) }
  claim if succeeds and result.is_new {
    every number in 1..@entries.size { not (old self).stands_for(number, entry) }
  }

  // All that's refused is withdrawing a withdrawal, or an entry that isn't there.
  claim fails
    == (entry is :withdrawal(number)
      and (old @entries).get(number - 1) is none | some(:withdrawal(_)))

  if entry is :withdrawal(number) and not @can_withdraw(number) { fail CannotWithdraw { number } }
  if @find_repeat(entry) is some(number) { return Recorded { number, is_new: false } }
  @entries.push(entry)
  Recorded { number: @entries.size, is_new: true }
}

fn Journal.can_withdraw(self, number: Int) -> Bool {
  1 <= number <= @entries.size and @entries[number - 1] is not :withdrawal(_)
}

fn Journal.find_repeat(self, entry: Entry) -> Int? {
  claim if result is some(number) { @stands_for(number, entry) }
  claim if result is none {
    every number in 1..=@entries.size { not @stands_for(number, entry) }
  }

  match entry {
    :delivery(new) => for number, had in @deliveries() {
      if (had.gauge, had.medium, had.digest) == (new.gauge, new.medium, new.digest) {
        return number
      }
    }
    :offset(new) => return @find_applying(entry, :offset(new.gauge), new.from)
    :tolerance(new) => return @find_applying(entry, :tolerance, new.from)
    :note(new) => for number, had in @notes() {
      if had == new { return number }
    }
    :preference(new) => for number, had in @preferences() {
      if had == new { return number }
    }
    :withdrawal(_) => return 1 + try @entries.find(entry)
  }

  none
}

// Returns the entry's number, if it's what sets the parameter at this time.
fn Journal.find_applying(self, entry: Entry, parameter: Parameter, time: Second) -> Int? {
  proved require entry.revision(0) is some(new) and new.parameter == parameter and new.from == time
  claim if result is some(number) { @stands_for(number, entry) }
  claim if result is none {
    every number in 1..=@entries.size { not @stands_for(number, entry) }
  }

  recorded = @schedule()
  prove every number in 1..=@entries.size {
    if @revision_in_force(number) is some(it) { recorded.all.has(it) }
  }

  had = try recorded.at(parameter, time)
  if @entries[had.entry - 1] == entry { had.entry } else { none }
}

// Returns the delivery that a block names by its number.
pub fn Journal.delivery(self, number: Int) -> read Delivery {
  :delivery(found) = @entries[number - 1] else panic("blocks name only deliveries")
  found
}

// Returns the offset or the tolerance that a recipe names by its number.
pub fn Journal.revision(self, number: Int) -> Revision {
  claim result == @revision_numbered(number)

  @entries[number - 1].revision(number) else panic("a recipe's revisions are offsets or tolerances")
}

pub fn Journal.withdrawn(self) -> Set<Int> {
  claim every number: Int { result.has(number) == @entries.has(:withdrawal(number)) }

  var numbers = Set<Int>()
  for entry in @entries {
    if entry is :withdrawal(number) { numbers.add(number) }
  }

  numbers
}

pub spec fn Journal.is_in_force(self, number: Int, entry: Entry) -> Bool {
  @entries.get(number - 1) == entry and not @entries.has(:withdrawal(number))
}

pub spec fn Journal.delivery_in_force(self, number: Int) -> Delivery? {
  some(:delivery(found)) = @entries.get(number - 1) else return none
  if @entries.has(:withdrawal(number)) { none } else { found }
}

pub spec fn Journal.note_in_force(self, number: Int) -> Note? {
  some(:note(found)) = @entries.get(number - 1) else return none
  if @entries.has(:withdrawal(number)) { none } else { found }
}

pub spec fn Journal.preference_in_force(self, number: Int) -> Preference? {
  some(:preference(found)) = @entries.get(number - 1) else return none
  if @entries.has(:withdrawal(number)) { none } else { found }
}

pub spec fn are_rising(numbers: [Int]) -> Bool {
  every i in 0..numbers.size {
    every j in i + 1..numbers.size { numbers[i] < numbers[j] }
  }
}

pub spec fn Journal.revision_numbered(self, number: Int) -> Revision? {
  if not (1 <= number <= Size.largest()) { return none }
  match @entries.get(number - 1) {
    some(:offset(Offset { gauge, from, mm })) => Revision {
      entry: number,
      parameter: :offset(gauge),
      from,
      mm,
    }
    some(:tolerance(Tolerance { from, mm })) => Revision {
      entry: number,
      parameter: :tolerance,
      from,
      mm,
    }
    else => none
  }
}

pub spec fn Journal.revision_in_force(self, number: Int) -> Revision? {
  if @entries.has(:withdrawal(number)) { none } else { @revision_numbered(number) }
}

pub spec fn Journal.revisions_in_force(self) -> List<Revision> {
  opaque

  claim every it: Revision { result.has(it) == (@revision_in_force(it.entry) == it) }
  claim schedule.are_distinct(result)

  @revisions_through(@entries.size)
}

pub spec fn Journal.revisions_through(self, last: Int) -> List<Revision> {
  decreases last
  claim every it: Revision {
    result.has(it) == (it.entry <= last and @revision_in_force(it.entry) == it)
  }

  if last <= 0 { return [] }
  earlier = @revisions_through(last - 1)
  if @revision_in_force(last) is some(it) { earlier + [it] } else { earlier }
}

// The entries that haven't been withdrawn, by their numbers, in the order that they were recorded.

pub fn Journal.deliveries(self) -> Map<Int, Delivery> {
  claim every number: Int { result.get(number) == @delivery_in_force(number) }

  withdrawn = @withdrawn()
  var found = Map<Int, Delivery>()
  for index, entry in @entries {
    invariant every number: Int {
      found.get(number) == if number <= index { @delivery_in_force(number) } else { none }
    }

    if entry is :delivery(delivery) and not withdrawn.has(index + 1) { found[index + 1] = delivery }
  }

  found
}

pub fn Journal.notes(self) -> Map<Int, Note> {
  claim every number: Int { result.get(number) == @note_in_force(number) }

  withdrawn = @withdrawn()
  var found = Map<Int, Note>()
  for index, entry in @entries {
    invariant every number: Int {
      found.get(number) == if number <= index { @note_in_force(number) } else { none }
    }

    if entry is :note(note) and not withdrawn.has(index + 1) { found[index + 1] = note }
  }

  found
}

pub fn Journal.preferences(self) -> Map<Int, Preference> {
  claim every number: Int { result.get(number) == @preference_in_force(number) }
  claim are_rising(result.keys())

  withdrawn = @withdrawn()
  var found = Map<Int, Preference>()
  for index, entry in @entries {
    invariant every number: Int {
      found.get(number) == if number <= index { @preference_in_force(number) } else { none }
    }

    if entry is :preference(it) and not withdrawn.has(index + 1) { found[index + 1] = it }
  }

  found
}

pub fn Journal.schedule(self) -> Schedule {
  claim every revision: Revision {
    result.all.has(revision) == (@revision_in_force(revision.entry) == revision)
  }

  withdrawn = @withdrawn()
  var found = List<Revision>()
  for index, entry in @entries {
    invariant every revision: Revision {
      found.has(revision)
        == (revision.entry <= index and @revision_in_force(revision.entry) == revision)
    }

    if entry.revision(index + 1) is some(revision) and not withdrawn.has(index + 1) {
      found.push(revision)
    }
  }

  Schedule(found)
}
