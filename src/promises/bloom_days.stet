// What a species' `bloom_days` must and mustn't do.
import time { days_between }
import /src/assessment { Assessment }
import /src/causes
import /src/collection { Collection, listed_isolation }
import /src/lineage { comes_from }
import /src/pedigree { LotId }
import /src/pollen
import /src/same_family {
  blend_is_unchanged, descent_is_unchanged, has_same_risks, loop_is_unchanged,
  parents_are_unchanged,
}

// A planting with a start and no end never puts in doubt a neighbor that began to bloom after its
// `bloom_days` had run out. Nor does it flag one.
pub proof fn later_neighbor_is_spared(collection: Collection, id: LotId, neighbor: LotId) {
  require id < collection.lots.size, neighbor < collection.lots.size

  spec lot = collection.lots[id]

  require lot.bloom.end is none
  require lot.bloom.start is some(start)
    and collection.lots[neighbor].bloom.start is some(later)
    and collection.isolations.get(lot.species.key)?.bloom_days is some(most)
    and days_between(start, later) >= most

  claim not causes.find(collection, neighbor, :doubt).has(:maybe_exposed_to(id))
  claim not causes.find(collection, neighbor, :doubt).has(:both_unidentified(id))
  claim not causes.find(collection, neighbor, :flag).has(:exposed_to(id))
}

// Where every planting has both its dates, `bloom_days` changes no grade.
pub proof fn dated_lots_keep_their_grades(before: Assessment, after: Assessment, id: LotId) {
  require changes_only_bloom_days(before.collection, after.collection)
  require is_fully_dated(before.collection), id < before.collection.lots.size

  claim after.grade(id) == before.grade(id)

  loop_is_unchanged(before.collection, after.collection, id)
  prove every source in 0..before.collection.lots.size {
    (comes_from(before.collection.pedigree.parents, id, source)
        == comes_from(after.collection.pedigree.parents, id, source))
      and has_same_risks(before.collection, after.collection, source)
  } by {
    descent_is_unchanged(before.collection, after.collection, id, source)
    dated_causes_stay(before.collection, after.collection, source)
  }
}

// ## Terms that the promises use

spec fn changes_only_bloom_days(before: Collection, after: Collection) -> Bool {
  after.lots == before.lots and every lot in before.lots {
    listed_isolation(after, lot).distance == listed_isolation(before, lot).distance
      and listed_isolation(after, lot).cage_works == listed_isolation(before, lot).cage_works
  }
}

spec fn is_fully_dated(collection: Collection) -> Bool {
  every lot in collection.lots { lot.bloom.start is not none and lot.bloom.end is not none }
}

// ## Steps of the proofs

proof fn dated_causes_stay(before: Collection, after: Collection, id: LotId) {
  require changes_only_bloom_days(before, after), is_fully_dated(before), id < before.lots.size

  claim has_same_risks(before, after, id)

  // No neighbor becomes more or less of a risk.
  spec lot = before.lots[id]
  prove every other in before.lots {
    pollen.exposure(lot, other, listed_isolation(after, lot))
      == pollen.exposure(lot, other, listed_isolation(before, lot))
  }

  parents_are_unchanged(before, after)
  loop_is_unchanged(before, after, id)
  blend_is_unchanged(before, after, id)
}
