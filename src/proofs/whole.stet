part of whole

spec fn all_deliveries(journal: Journal) -> List<Int> {
  deliveries_by(:radio, journal) + deliveries_by(:card, journal)
}

proof fn lists_are_complete(journal: Journal) {
  claim plan.are_ranked(journal, all_deliveries(journal))
  claim every number: Int {
    all_deliveries(journal).has(number) == (journal.delivery_in_force(number) is not none)
  }

  claim every number in all_deliveries(journal) { journal.delivery_in_force(number) is not none }
  claim every number: Int {
    notes_in_force(journal).has(number) == (journal.note_in_force(number) is not none)
  }

  claim are_rising(preferences_in_force(journal))
  claim every number: Int {
    preferences_in_force(journal).has(number) == (journal.preference_in_force(number) is not none)
  }

  numbers = range_list(1, journal.entries.size + 1)
  prove every number in 1..journal.entries.size + 1 {
    numbers[number - 1] == number and numbers.has(number)
  }
}

spec fn copy_among(
  numbers: [Int],
  gauge: Gauge,
  time: Int,
  station: Station,
  journal: Journal,
  files: Files,
) -> Sample? {
  rules.copy_at(
    numbers.map(number => rebuild.source_of(number, station, journal, files)),
    gauge,
    time,
  )
}

spec fn is_silent(
  number: Int,
  time: Int,
  station: Station,
  journal: Journal,
  files: Files,
) -> Bool {
  rules.last_at(rebuild.source_of(number, station, journal, files).readings, time) is none
}

// Leaving out deliveries that have no reading for a time doesn't change which copy counts.
proof fn same_copy(
  all: [Int],
  kept: [Int],
  gauge: Gauge,
  time: Int,
  station: Station,
  journal: Journal,
  files: Files,
) {
  require plan.are_ranked(journal, all), plan.are_ranked(journal, kept)
  require every number in kept { all.has(number) }
  require every number in all {
    kept.has(number) or is_silent(number, time, station, journal, files)
  }

  decreases all.size

  claim copy_among(all, gauge, time, station, journal, files)
    == copy_among(kept, gauge, time, station, journal, files)

  if all.size == 0 { return }

  last = all[all.size - 1]
  copy_step(all, gauge, time, station, journal, files)
  if kept.has(last) {
    prove kept[kept.size - 1] == last
    copy_step(kept, gauge, time, station, journal, files)
    same_copy(all[..all.size - 1], kept[..kept.size - 1], gauge, time, station, journal, files)
  } else {
    same_copy(all[..all.size - 1], kept, gauge, time, station, journal, files)
  }
}

proof fn copy_step(
  numbers: [Int],
  gauge: Gauge,
  time: Int,
  station: Station,
  journal: Journal,
  files: Files,
) {
  require numbers.size > 0

  spec last = rebuild.source_of(numbers[numbers.size - 1], station, journal, files)

  claim copy_among(numbers, gauge, time, station, journal, files)
    == if last.gauge == gauge and rules.last_at(last.readings, time) is some(reading) {
      Sample { delivery: last.delivery, gauge, reading }
    } else {
      copy_among(numbers[..numbers.size - 1], gauge, time, station, journal, files)
    }
}

// A delivery with a reading near a day reaches that day.
proof fn reading_reaches(
  number: Int,
  time: Int,
  day: Int,
  margin: Int,
  station: Station,
  journal: Journal,
  files: Files,
) {
  require spans_are_true(station, journal, files), journal.delivery_in_force(number) is not none
  require day * times.day_seconds - margin <= time < (day + 1) * times.day_seconds + margin

  claim is_silent(number, time, station, journal, files)
    or plan.delivery_reaches(journal, number, day, margin)
}

proof fn recipe_has_the_copy(
  recipe: Recipe,
  gauge: Gauge,
  slot: Int,
  station: Station,
  journal: Journal,
  files: Files,
) {
  spec margin = quality.margin(station)
  spec step = station.step

  require plan.is_complete(recipe, station, journal), spans_are_true(station, journal, files)
  require rules.first_slot(recipe.day, step) - margin
    <= slot
    < rules.first_slot(recipe.day + 1, step) + margin

  claim copy_among(all_deliveries(journal), gauge, slot * step, station, journal, files)
    == copy_among(recipe.deliveries, gauge, slot * step, station, journal, files)

  lists_are_complete(journal)
  slot_in_days(slot, recipe.day, recipe.day + 1, margin, step)

  same_copy(all_deliveries(journal), recipe.deliveries, gauge, slot * step, station, journal, files)
}

proof fn slot_in_days(slot: Int, first: Int, end: Int, margin: Int, step: Step) {
  require rules.first_slot(first, step) - margin <= slot < rules.first_slot(end, step) + margin

  claim first * times.day_seconds - margin * step
    <= slot * step
    < end * times.day_seconds + margin * step
}

proof fn recipe_has_the_notes(recipe: Recipe, sample: Sample, station: Station, journal: Journal) {
  require plan.is_complete(recipe, station, journal)
  require recipe.day * times.day_seconds
    <= sample.reading.time
    < (recipe.day + 1) * times.day_seconds

  claim blocks.is_marked_bad(
    sample,
    notes_in_force(journal).map(it => rebuild.note_of(it, journal)),
  ) == blocks.is_marked_bad(sample, recipe.notes.map(it => rebuild.note_of(it, journal)))

  lists_are_complete(journal)
  prove every number in recipe.notes { notes_in_force(journal).has(number) }
  prove every number in notes_in_force(journal) {
    note = rebuild.note_of(number, journal)
    if note.period.from <= sample.reading.time < note.period.until { recipe.notes.has(number) }
  }
}

proof fn recipe_is_enough(
  recipe: Recipe,
  gauge: Gauge,
  slot: Int,
  station: Station,
  journal: Journal,
  files: Files,
) {
  spec all = everything(station, journal, files)
  spec own = rebuild.own_evidence(recipe, station, journal, files)

  require plan.is_complete(recipe, station, journal), spans_are_true(station, journal, files)
  require rules.first_slot(recipe.day, station.step)
    <= slot
    < rules.first_slot(recipe.day + 1, station.step)

  claim all.eligible(gauge, slot) == own.eligible(gauge, slot)

  margin = quality.margin(station)
  prove every near in slot - margin..slot + margin + 1 {
    rules.copy_at(all.sources, gauge, near * station.step)
      == rules.copy_at(own.sources, gauge, near * station.step)
  } by {
    recipe_has_the_copy(recipe, gauge, near, station, journal, files)
  }

  same_heights(all, own, gauge, slot - margin, slot + margin + 1)
  if rules.copy_at(all.sources, gauge, slot * station.step) is some(sample) {
    recipe_has_the_notes(recipe, sample, station, journal)
  }
}

proof fn recipe_has_the_revision(
  recipe: Recipe,
  parameter: Parameter,
  time: Int,
  journal: Journal,
) {
  spec all = journal.revisions_in_force()
  spec own = recipe.revisions.map(number => rebuild.revision_of(number, journal))

  require plan.lists_revisions(recipe.revisions, recipe.day, all)
  require recipe.day * times.day_seconds <= time < (recipe.day + 1) * times.day_seconds
  require parameter is :tolerance or schedule.applying(all, :tolerance, time) is not none

  claim schedule.applying(own, parameter, time) == schedule.applying(all, parameter, time)

  schedule.still_applies(all, own, parameter, time)
}

spec fn best_among(numbers: [Int], time: Int, journal: Journal) -> Gauge {
  rules.best_at(numbers.map(number => rebuild.preference_of(number, journal)), time)
}

// Leaving out the preferences that don't touch a day doesn't change which gauge is best on it.
proof fn same_best(numbers: [Int], day: Int, time: Int, journal: Journal) {
  spec kept = numbers.filter(number => plan.preference_reaches(journal, number, day))

  require day * times.day_seconds <= time < (day + 1) * times.day_seconds
  require every number in numbers { journal.preference_in_force(number) is not none }

  claim best_among(numbers, time, journal) == best_among(kept, time, journal)

  if numbers.size > 0 { same_best(numbers[..numbers.size - 1], day, time, journal) }
}

proof fn recipe_has_the_best(recipe: Recipe, time: Int, station: Station, journal: Journal) {
  spec all = preferences_in_force(journal)

  require plan.is_complete(recipe, station, journal)
  require recipe.day * times.day_seconds <= time < (recipe.day + 1) * times.day_seconds

  claim best_among(all, time, journal) == best_among(recipe.preferences, time, journal)

  lists_are_complete(journal)
  kept = all.filter(number => plan.preference_reaches(journal, number, recipe.day))
  same_numbers(recipe.preferences, kept)
  same_best(all, recipe.day, time, journal)
}

proof fn recipe_settles_the_slot(
  recipe: Recipe,
  slot: Int,
  station: Station,
  journal: Journal,
  files: Files,
) {
  spec all = everything(station, journal, files)
  spec own = rebuild.own_evidence(recipe, station, journal, files)

  require plan.is_complete(recipe, station, journal), spans_are_true(station, journal, files)
  require rules.first_slot(recipe.day, station.step)
    <= slot
    < rules.first_slot(recipe.day + 1, station.step)

  claim all.dispute(slot) == own.dispute(slot)
  claim all.best(slot) == own.best(slot)
  claim every gauge: Gauge { all.usable(gauge, slot) == own.usable(gauge, slot) }

  recipe_is_enough(recipe, 0, slot, station, journal, files)
  recipe_is_enough(recipe, 1, slot, station, journal, files)
  recipe_is_enough(recipe, 2, slot, station, journal, files)
  time = slot * station.step
  recipe_has_the_best(recipe, time, station, journal)
  recipe_has_the_revision(recipe, :tolerance, time, journal)
  if schedule.applying(all.revisions, :tolerance, time) is none { return }
  recipe_has_the_revision(recipe, :offset(0), time, journal)
  recipe_has_the_revision(recipe, :offset(1), time, journal)
  recipe_has_the_revision(recipe, :offset(2), time, journal)
}

proof fn same_heights(a: Evidence, b: Evidence, gauge: Gauge, from: Int, until: Int) {
  require a.station == b.station
  require every slot in from..until {
    rules.copy_at(a.sources, gauge, slot * a.station.step)
      == rules.copy_at(b.sources, gauge, slot * a.station.step)
  }

  claim a.heights(gauge, from, until) == b.heights(gauge, from, until)
}

proof fn same_series(a: Evidence, b: Evidence, start: Selector, from: Int, until: Int) {
  require a.station == b.station
  require every slot in from..until {
    a.dispute(slot) == b.dispute(slot)
      and a.best(slot) == b.best(slot)
      and every gauge: Gauge { a.usable(gauge, slot) == b.usable(gauge, slot) }
  }

  decreases until - from

  claim a.selector(start, from, until) == b.selector(start, from, until)
  claim a.series(start, from, until) == b.series(start, from, until)
  claim a.disputes(from, until) == b.disputes(from, until)

  if until > from { same_series(a, b, start, from, until - 1) }
}

proof fn series_joins(evidence: Evidence, start: Selector, from: Int, middle: Int, until: Int) {
  spec carried = evidence.selector(start, from, middle)

  require from <= middle <= until
  decreases until - middle

  claim evidence.selector(start, from, until) == evidence.selector(carried, middle, until)
  claim evidence.series(start, from, until)
    == evidence.series(start, from, middle) + evidence.series(carried, middle, until)
  claim evidence.disputes(from, until)
    == evidence.disputes(from, middle) + evidence.disputes(middle, until)

  if until > middle { series_joins(evidence, start, from, middle, until - 1) }
}

proof fn through_a_gap(evidence: Evidence, start: Selector, from: Int, until: Int) {
  require every slot in from..until {
    every gauge: Gauge { evidence.eligible(gauge, slot) is none }
  }

  decreases until - from

  claim evidence.series(start, from, until) == [] and evidence.disputes(from, until) == []
  claim evidence.selector(start, from, until)
    == if until > from { Selector { in_use: start.in_use } } else { start }

  if until > from { through_a_gap(evidence, start, from, until - 1) }
}

// Nothing is eligible on days that have no recipe.
proof fn silent_days(
  recipes: [Recipe],
  first: Int,
  end: Int,
  gauge: Gauge,
  slot: Int,
  station: Station,
  journal: Journal,
  files: Files,
) {
  require plan.is_plan(recipes, station, journal), spans_are_true(station, journal, files)
  require every recipe in recipes { recipe.day < first or recipe.day >= end }
  require first_day <= first, end <= end_day
  require rules.first_slot(first, station.step) <= slot < rules.first_slot(end, station.step)

  claim everything(station, journal, files).eligible(gauge, slot) is none

  time = slot * station.step
  day: Day = first_day + (time - times.earliest) / times.day_seconds
  lists_are_complete(journal)
  prove every number in all_deliveries(journal) {
    is_silent(number, time, station, journal, files)
  } by {
    reading_reaches(number, time, day, 0, station, journal, files)
  }

  same_copy(all_deliveries(journal), [], gauge, time, station, journal, files)
}

// The first `count` blocks are those before `day`, and they hold the series until then.
proof fn hold_until(
  index: [Built],
  count: Int,
  day: Int,
  station: Station,
  journal: Journal,
  files: Files,
) {
  spec all = everything(station, journal, files)
  spec from = rules.first_slot(first_day, station.step)
  spec until = rules.first_slot(day, station.step)

  require plan.is_plan(index.map(built => built.recipe), station, journal)
  require rebuild.are_chained(index), rebuild.are_faithful(index, station, journal, files)
  require spans_are_true(station, journal, files)
  require 0 <= count <= index.size, first_day <= day <= end_day
  require every at, built in index { (at < count) == (built.recipe.day < day) }
  decreases count

  claim index[..count].flat_map(built => rebuild.contents(built, station, journal, files))
    == all.series(Selector {}, from, until)
  claim index[..count].flat_map(built => rebuild.disputes_in(built, station, journal, files))
    == all.disputes(from, until)
  claim rebuild.start_after(index[..count], day) == all.selector(Selector {}, from, until)

  recipes = index.map(built => built.recipe)
  step = station.step
  quiet_day = if count == 0 { first_day } else { index[count - 1].recipe.day + 1 }
  quiet = rules.first_slot(quiet_day, step)
  prove every slot in quiet..until {
    every gauge: Gauge { all.eligible(gauge, slot) is none }
  } by {
    silent_days(recipes, quiet_day, day, 0, slot, station, journal, files)
    silent_days(recipes, quiet_day, day, 1, slot, station, journal, files)
    silent_days(recipes, quiet_day, day, 2, slot, station, journal, files)
  }

  through_a_gap(all, all.selector(Selector {}, from, quiet), quiet, until)
  series_joins(all, Selector {}, from, quiet, until)
  if count == 0 { return }

  last = index[count - 1]
  morning = rules.first_slot(last.recipe.day, step)
  hold_until(index, count - 1, last.recipe.day, station, journal, files)
  prove last.start == all.selector(Selector {}, from, morning)
  block_is_right(last, station, journal, files)
  series_joins(all, Selector {}, from, morning, quiet)
}

proof fn block_is_right(built: Built, station: Station, journal: Journal, files: Files) {
  spec all = everything(station, journal, files)
  spec from = rules.first_slot(built.recipe.day, station.step)
  spec until = rules.first_slot(built.recipe.day + 1, station.step)

  require plan.is_complete(built.recipe, station, journal), spans_are_true(station, journal, files)
  require rebuild.is_faithful(built, station, journal, files)

  claim built.end == all.selector(built.start, from, until)
  claim rebuild.contents(built, station, journal, files) == all.series(built.start, from, until)
  claim rebuild.disputes_in(built, station, journal, files) == all.disputes(from, until)

  own = rebuild.own_evidence(built.recipe, station, journal, files)
  prove every slot in from..until {
    all.dispute(slot) == own.dispute(slot)
      and all.best(slot) == own.best(slot)
      and every gauge: Gauge { all.usable(gauge, slot) == own.usable(gauge, slot) }
  } by {
    recipe_settles_the_slot(built.recipe, slot, station, journal, files)
  }

  same_series(all, own, built.start, from, until)
}

// Journals that have the same revisions in force list them alike.
proof fn same_revisions(a: Journal, b: Journal, last: Int) {
  require every number in 1..last + 1 { a.revision_in_force(number) == b.revision_in_force(number) }

  decreases last

  claim a.revisions_through(last) == b.revisions_through(last)

  if last > 0 { same_revisions(a, b, last - 1) }
}

proof fn same_numbers(a: [Int], b: [Int]) {
  require are_rising(a), are_rising(b), every number: Int { a.has(number) == b.has(number) }

  claim a == b

  if a.size == 0 { return }

  // Each list ends with the largest number.
  prove a[a.size - 1] == b[b.size - 1]
  same_numbers(a[..a.size - 1], b[..b.size - 1])
}
