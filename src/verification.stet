// Checks a store's files against its catalog, and its series against a full rebuild.
import ./catalog { Catalog }
import ./rebuild
import ./store { Problem, Store }

// Returns all that's wrong with the store, and changes nothing.
pub fn find_problems(opened: Store) -> List<Problem> {
  Catalog { station, journal, index } = opened.catalog
  withdrawn = journal.withdrawn()
  var problems = List<Problem>()
  for at, entry in journal.entries {
    :delivery(delivery) = entry else continue
    if opened.read_sealed(delivery.digest) is not none { continue }
    number = at + 1
    if withdrawn.has(number) {
      problems.push(:damaged_withdrawn(number, delivery.digest))
    } else {
      problems.push(:damaged_delivery(number))
    }
  }

  for built in index {
    day = built.recipe.day
    if opened.read_block(day, built.digest) is none { problems.push(:damaged_block(day)) }
  }

  // A full rebuild needs every file that's in force, and nothing else.
  if problems.any(it => it is :damaged_delivery(_)) { return problems }
  from_scratch = rebuild.refresh(
    station,
    journal,
    [],
    number => opened.load_delivery(journal, number),
    (_, _, _) => {},
  )

  if from_scratch != index { problems.push(:stale_index) }
  problems
}
