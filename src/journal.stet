// All that the keepers have recorded, in order. Entries are numbered from 1, and only ever added.
import bytes { Bytes }
import ./offsets { Correction, Offset, Offsets }
import ./readings { LastLine }
import ./station { Gauge }
import ./times { Period }

// Where files overlap, a later case here beats an earlier one.
pub type Medium = radio | card

// A file's SHA-256.
pub type Digest = [u8; 32]

pub data Delivery {
  gauge: Gauge,
  medium: Medium,
  name: Text,  // The file's name when it was delivered.
  digest: Digest,
  spans: List<Period>,  // Where it has readings, so that it's only opened when it's needed.
  last_line: LastLine = :trusted,  // The default is for entries that were saved without this field.
}

// Marks a gauge's readings in a period as bad, including those that are delivered later.
pub data Note { gauge: Gauge, period: Period, reason: Text }

pub type Entry = delivery(Delivery) | offset(Offset) | note(Note) | withdrawal(Int)

pub data CannotWithdraw { number: Int }

pub type Journal { pub readonly entries: List<Entry> = [] }
  claim every method { @entries.starts_with(old @entries) }

  // A withdrawal names an earlier entry, so it can't cancel one that's yet to be recorded.
  claim every index, entry in @entries {
    if entry is :withdrawal(number) { number <= index }
  }

pub Journal is Bytes

pub fn Journal.new() -> Journal { Journal {} }

pub data Recorded { number: Int, is_new: Bool }

// The entry with this number counts, and does all that `entry` asks for. An offset that a later one
// replaced doesn't.
pub spec fn Journal.stands_for(self, number: Int, entry: Entry) -> Bool {
  match entry {
    :delivery(new) => @entries.get(number - 1) is some(:delivery(had))
      and @is_in_force(number, :delivery(had))
      and (had.gauge, had.medium, had.digest) == (new.gauge, new.medium, new.digest)
    :offset(new) => @is_in_force(number, entry) and every other: Correction {
      if @is_in_force(other.entry, :offset(other.offset)) and other.entry > number {
        other.offset.gauge != new.gauge or other.offset.from != new.from
      }
    }
    :note(_) => @is_in_force(number, entry)
    :withdrawal(_) => @entries.get(number - 1) == entry
  }
}

// An entry that would change nothing isn't added again, so a command can be repeated safely.
pub fn Journal.record(edit self, entry: Entry) -> Recorded {
  claim if succeeds and result.is_new {
    @entries == old @entries + [entry] and result.number == @entries.size
  }

  claim if fails or not result.is_new { @entries == old @entries }

  // The entry counts now, even if it was dropped as a repeat. No repeat is added.
  claim if succeeds { @stands_for(result.number, entry) }
  claim if succeeds and result.is_new {
    every number in 1..@entries.size { not (old self).stands_for(number, entry) }
  }

  // All that's refused is withdrawing something other than a delivery, an offset or a note.
  claim fails
    == (entry is :withdrawal(number)
      and (old @entries).get(number - 1) is none | some(:withdrawal(_)))

  if entry is :withdrawal(number) and not @can_withdraw(number) { fail CannotWithdraw { number } }
  if @find_repeat(entry) is some(number) { return Recorded { number, is_new: false } }
  @entries.push(entry)
  Recorded { number: @entries.size, is_new: true }
}

fn Journal.can_withdraw(self, number: Int) -> Bool {
  1 <= number <= @entries.size and @entries[number - 1] is not :withdrawal(_)
}

fn Journal.find_repeat(self, entry: Entry) -> Int? {
  claim if result is some(number) { @stands_for(number, entry) }
  claim if result is none {
    every number in 1..=@entries.size { not @stands_for(number, entry) }
  }

  match entry {
    :delivery(new) => for number, had in @deliveries() {
      if (had.gauge, had.medium, had.digest) == (new.gauge, new.medium, new.digest) {
        return number
      }
    }
    :offset(new) => {
      recorded = @offsets()
      prove every number in 1..=@entries.size {
        @is_in_force(number, entry) == recorded.all.has(Correction { entry: number, offset: new })
      }

      if recorded.at(new.gauge, new.from) is some(had) and had.offset == new { return had.entry }
    }
    :note(new) => for number, had in @notes() {
      if had == new { return number }
    }
    :withdrawal(_) => return 1 + try @entries.find(entry)
  }

  none
}

// Returns the delivery that a block names by its number.
pub fn Journal.delivery(self, number: Int) -> read Delivery {
  :delivery(found) = @entries[number - 1] else panic("blocks name only deliveries")
  found
}

pub fn Journal.withdrawn(self) -> Set<Int> {
  claim every number: Int { result.has(number) == @entries.has(:withdrawal(number)) }

  var numbers = Set<Int>()
  for entry in @entries {
    if entry is :withdrawal(number) { numbers.add(number) }
  }

  numbers
}

pub spec fn Journal.is_in_force(self, number: Int, entry: Entry) -> Bool {
  @entries.get(number - 1) == entry and not @entries.has(:withdrawal(number))
}

pub spec fn Journal.delivery_in_force(self, number: Int) -> Delivery? {
  some(:delivery(found)) = @entries.get(number - 1) else return none
  if @entries.has(:withdrawal(number)) { none } else { found }
}

pub spec fn Journal.note_in_force(self, number: Int) -> Note? {
  some(:note(found)) = @entries.get(number - 1) else return none
  if @entries.has(:withdrawal(number)) { none } else { found }
}

// The entries that haven't been withdrawn, by their numbers.

pub fn Journal.deliveries(self) -> Map<Int, Delivery> {
  claim every number: Int { result.get(number) == @delivery_in_force(number) }

  withdrawn = @withdrawn()
  var found = Map<Int, Delivery>()
  for index, entry in @entries {
    invariant every number: Int {
      found.get(number) == if number <= index { @delivery_in_force(number) } else { none }
    }

    if entry is :delivery(delivery) and not withdrawn.has(index + 1) { found[index + 1] = delivery }
  }

  found
}

pub fn Journal.notes(self) -> Map<Int, Note> {
  claim every number: Int { result.get(number) == @note_in_force(number) }

  withdrawn = @withdrawn()
  var found = Map<Int, Note>()
  for index, entry in @entries {
    invariant every number: Int {
      found.get(number) == if number <= index { @note_in_force(number) } else { none }
    }

    if entry is :note(note) and not withdrawn.has(index + 1) { found[index + 1] = note }
  }

  found
}

pub fn Journal.offsets(self) -> Offsets {
  claim every correction: Correction {
    result.all.has(correction) == @is_in_force(correction.entry, :offset(correction.offset))
  }

  withdrawn = @withdrawn()
  var found = List<Correction>()
  for index, entry in @entries {
    invariant every correction: Correction {
      found.has(correction)
        == (correction.entry <= index
          and @is_in_force(correction.entry, :offset(correction.offset)))
    }

    if entry is :offset(offset) and not withdrawn.has(index + 1) {
      found.push(Correction { entry: index + 1, offset })
    }
  }

  Offsets(found)
}
