// What bags and cages must never do to a grade.
import time { Date, days_between }
import /src/assessment { Assessment }
import /src/cages { covers }
import /src/causes { has_cause }
import /src/collection { Collection, listed_isolation }
import /src/lineage { comes_from, is_lineage }
import /src/pedigree { LotId }
import /src/pollen
import /src/records { Lot }
import /src/same_family {
  blend_is_unchanged, descent_is_unchanged, has_same_risks, loop_is_unchanged,
  parents_are_unchanged,
}
import ./grades { clean_seed_is_safe }

// Seed isn't called clean if it or an ancestor was unbagged, and could have flowered near another
// variety on a day when neither was in a cage that works.
pub proof fn open_flowers_are_never_clean(
  assessment: Assessment,
  line: [LotId],
  other: Lot,
  day: Date,
) {
  require is_lineage(assessment.collection.pedigree.parents, line),
    assessment.collection.lots.has(other)

  spec ancestor = assessment.collection.lots[line[line.size - 1]]
  spec listed = assessment.collection.isolations.get(ancestor.species.key)

  require not ancestor.is_bagged
  require ancestor.species.key == other.species.key, ancestor.variety.key != other.variety.key
  require every lot in [ancestor, other] {
    (lot.bloom.start else day) <= day <= (lot.bloom.end else day)
      and (if (lot.bloom.start is none or lot.bloom.end is none)
          and listed?.bloom_days is some(most) {
            days_between(lot.bloom.start else day, lot.bloom.end else day) < most
          })
      and not (listed?.cage_works == true and covers(lot.cage, day))
  }

  require if ancestor.location is some(here)
      and other.location is some(there)
      and listed?.distance is some(limit) {
    east = here.x.units - there.x.units
    north = here.y.units - there.y.units
    east * east + north * north <= limit.units * limit.units
  }

  claim assessment.grade(line[0]) is not :clean

  if assessment.grade(line[0]) is :clean { clean_seed_is_safe(assessment, line) }
}

// Recording bags or cages never makes a grade worse.
pub proof fn protection_never_hurts(before: Assessment, after: Assessment, id: LotId) {
  require adds_protection(before.collection, after.collection), id < before.collection.lots.size

  claim (after.grade(id) is :error) == (before.grade(id) is :error)
  claim if after.grade(id) is :flagged { before.grade(id) is :flagged }
  claim if before.grade(id) is :clean { after.grade(id) is :clean }

  loop_is_unchanged(before.collection, after.collection, id)
  prove every source in 0..before.collection.lots.size {
    (comes_from(before.collection.pedigree.parents, id, source)
        == comes_from(after.collection.pedigree.parents, id, source))
      and is_no_worse(before.collection, after.collection, source)
  } by {
    descent_is_unchanged(before.collection, after.collection, id, source)
    causes_only_lessen(before.collection, after.collection, source)
  }
}

// Bagging a lot changes no grade but its own and its descendants'.
pub proof fn bag_changes_only_descendants(
  before: Assessment,
  after: Assessment,
  bagged: LotId,
  id: LotId,
) {
  require bags_one_lot(before.collection, after.collection, bagged)
  require id < before.collection.lots.size
  require not comes_from(before.collection.pedigree.parents, id, bagged)

  claim after.grade(id) == before.grade(id)

  loop_is_unchanged(before.collection, after.collection, id)
  prove every source in 0..before.collection.lots.size {
    (comes_from(before.collection.pedigree.parents, id, source)
        == comes_from(after.collection.pedigree.parents, id, source))
      and (source == bagged or has_same_risks(before.collection, after.collection, source))
  } by {
    descent_is_unchanged(before.collection, after.collection, id, source)
    if source != bagged {
      other_causes_stay(before.collection, after.collection, bagged, source)
    }
  }
}

// ## Terms that the promises use

// The records are the same, except that more lots may be bagged, or caged on more days.
spec fn adds_protection(before: Collection, after: Collection) -> Bool {
  identical(after.isolations, before.isolations)
    and after.lots.size == before.lots.size
    and every id, lot in before.lots {
      safer = after.lots[id]
      safer == Lot { ..lot, is_bagged: safer.is_bagged, cage: safer.cage }
        and (if lot.is_bagged { safer.is_bagged })
        and every day: Date {
          if covers(lot.cage, day) { covers(safer.cage, day) }
        }
    }
}

spec fn bags_one_lot(before: Collection, after: Collection, bagged: LotId) -> Bool {
  identical(after.isolations, before.isolations)
    and after.lots.size == before.lots.size
    and every id, lot in before.lots {
      after.lots[id] == Lot { ..lot, is_bagged: lot.is_bagged or id == bagged }
    }
}

// ## Steps of the proofs

// A flag may become a doubt.
spec fn is_no_worse(before: Collection, after: Collection, id: LotId) -> Bool {
  (if has_cause(after, id, :flag) { has_cause(before, id, :flag) })
    and if has_cause(after, id, :doubt) {
      has_cause(before, id, :flag) or has_cause(before, id, :doubt)
    }
}

proof fn causes_only_lessen(before: Collection, after: Collection, id: LotId) {
  require adds_protection(before, after), id < before.lots.size

  claim is_no_worse(before, after, id)

  // No neighbor becomes more of a risk.
  spec isolation = listed_isolation(before, before.lots[id])
  prove every other in 0..before.lots.size {
    was = pollen.exposure(before.lots[id], before.lots[other], isolation)
    now = pollen.exposure(after.lots[id], after.lots[other], isolation)
    now == was or was is :exposed or now is :ruled_out
  }

  parents_are_unchanged(before, after)
  loop_is_unchanged(before, after, id)
  blend_is_unchanged(before, after, id)
}

proof fn other_causes_stay(before: Collection, after: Collection, bagged: LotId, id: LotId) {
  require bags_one_lot(before, after, bagged), id < before.lots.size, id != bagged

  claim has_same_risks(before, after, id)

  parents_are_unchanged(before, after)
  loop_is_unchanged(before, after, id)
  blend_is_unchanged(before, after, id)
}
