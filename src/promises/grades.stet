// What a grade says about a lot and its ancestors. Like the other modules in this folder, it has no
// code, and begins with claims that README.md makes to users.
import /src/assessment { Assessment }
import /src/causes { Risk, has_cause }
import /src/collection { Collection, listed_isolation }
import /src/lineage { comes_from, is_in_loop, is_lineage, is_loop }
import /src/pedigree { LotId }
import /src/pollen
import /src/records { Lot, unidentified }

// The spec's own rule, from the records to the grade: if a lot or any of its ancestors bloomed with
// another variety, within the distance that's listed for its species, the lot is flagged.
pub proof fn crossed_seed_is_flagged(assessment: Assessment, line: [LotId], other: Lot) {
  require is_lineage(assessment.collection.pedigree.parents, line),
    assessment.collection.lots.has(other)

  spec ancestor = assessment.collection.lots[line[line.size - 1]]
  spec isolation = listed_isolation(assessment.collection, ancestor)

  require pollen.was_exposed(ancestor, other, isolation)

  claim assessment.carries(line[0], :flag)
  claim assessment.grade(line[0]) is :flagged | :error

  risk_reaches_descendants(assessment, line, :flag)  // The exposure is a cause for a flag.
}

// A risk reaches every descendant, however many generations down.
pub proof fn risk_reaches_descendants(assessment: Assessment, line: [LotId], risk: Risk) {
  require is_lineage(assessment.collection.pedigree.parents, line)
  require has_cause(assessment.collection, line[line.size - 1], risk)

  claim assessment.carries(line[0], risk)
}

// Seed that's called clean was never put at risk, as far back as the records go.
pub proof fn clean_seed_is_safe(assessment: Assessment, line: [LotId]) {
  require is_lineage(assessment.collection.pedigree.parents, line)
  require assessment.grade(line[0]) is :clean

  claim is_well_kept(assessment.collection, line[line.size - 1])

  well_kept_means_no_cause(assessment.collection, line[line.size - 1])
}

// Good seed is never put in doubt: a lot is clean if it and all its ancestors were well kept.
pub proof fn safe_seed_is_clean(assessment: Assessment, id: LotId) {
  require id < assessment.collection.lots.size
  require every source in 0..assessment.collection.lots.size {
    if comes_from(assessment.collection.pedigree.parents, id, source) {
      is_well_kept(assessment.collection, source)
    }
  }

  claim assessment.grade(id) is :clean

  prove every source in 0..assessment.collection.lots.size {
    is_well_kept(assessment.collection, source)
      == not (has_cause(assessment.collection, source, :flag)
        or has_cause(assessment.collection, source, :doubt))
  } by {
    well_kept_means_no_cause(assessment.collection, source)  // So no risk has a source.
  }
}

// Seed that's called clean has dates that could be true: as far back as the records go, they show
// that each planting began to bloom only after those that it was sown from had finished.
pub proof fn clean_seed_has_possible_dates(assessment: Assessment, line: [LotId], parent: Lot) {
  require is_lineage(assessment.collection.pedigree.parents, line),
    assessment.collection.lots.has(parent)
  require assessment.grade(line[0]) is :clean

  spec ancestor = assessment.collection.lots[line[line.size - 1]]

  require any name in ancestor.parents { name.key == parent.name.key }

  claim parent.bloom.end is some(end) and ancestor.bloom.start is some(start) and end < start

  if assessment.collection.find(parent.name) is some(id) {
    clean_seed_is_safe(assessment, line + [id])  // So the parent's end isn't blank.
  }
}

// An unidentified planting is never trusted to be like its neighbor, even another such. If seed is
// called clean, the records show that each such planting in its past was protected from the other.
pub proof fn clean_seed_met_no_unidentified(assessment: Assessment, line: [LotId], other: LotId) {
  require is_lineage(assessment.collection.pedigree.parents, line),
    other < assessment.collection.lots.size
  require assessment.grade(line[0]) is :clean, other != line[line.size - 1]

  spec ancestor = assessment.collection.lots[line[line.size - 1]]
  spec neighbor = assessment.collection.lots[other]
  spec isolation = listed_isolation(assessment.collection, ancestor)

  require ancestor.species.key == neighbor.species.key
  require ancestor.variety.key == unidentified or neighbor.variety.key == unidentified

  claim pollen.was_protected(ancestor, neighbor, isolation)

  clean_seed_is_safe(assessment, line)
}

// A blend of two unidentified lots is never called clean, and nor are its descendants, whatever
// variety and species the blend is recorded as.
pub proof fn unidentified_blend_is_never_clean(
  assessment: Assessment,
  line: [LotId],
  a: LotId,
  b: LotId,
) {
  spec lots = assessment.collection.lots

  require is_lineage(assessment.collection.pedigree.parents, line)
  require a < lots.size, b < lots.size, a != b
  require lots[a].variety.key == unidentified, lots[b].variety.key == unidentified

  spec blend = lots[line[line.size - 1]]

  require any name in blend.parents { name.key == lots[a].name.key }
  require any name in blend.parents { name.key == lots[b].name.key }

  claim assessment.grade(line[0]) is not :clean

  // If it were clean, both parents would be other lots of its own species and variety.
  if assessment.grade(line[0]) is :clean {
    spec id = line[line.size - 1]
    spec parents = assessment.collection.pedigree.parents[id]
    clean_seed_is_safe(assessment, line)
    prove parents.has(a) and parents.has(b)
    prove pollen.is_unidentified_pair(blend, lots[a])
      and pollen.is_unidentified_pair(blend, lots[b])
    prove causes.is_unidentified_blend(assessment.collection, id)
  }
}

// A lot that's listed as its own ancestor is an error, however long the loop is.
pub proof fn looped_seed_is_an_error(assessment: Assessment, line: [LotId], id: LotId) {
  require is_loop(assessment.collection.pedigree.parents, line, id)

  claim assessment.grade(id) is :error

  lineage.line_shows_descent(assessment.collection.pedigree.parents, line[1..])
}

// ## Terms that the promises use

// The lot's record is complete, it was sown only from listed lots of its own variety, and bloomed
// after them. It isn't a blend of unidentified lots or its own ancestor, and the records show that
// it was isolated from every other planting.
spec fn is_well_kept(collection: Collection, id: LotId) -> Bool {
  lot = collection.lots[id]
  isolation = listed_isolation(collection, lot)
  lot.location is not none
    and lot.bloom.start is not none
    and lot.bloom.end is not none
    and isolation.distance is not none
    and (every name in lot.parents {
      any parent in collection.lots {
        parent.name.key == name.key
          and parent.species.key == lot.species.key
          and parent.variety.key == lot.variety.key
      }
    })
    and (every parent in collection.pedigree.parents[id] {
      if collection.lots[parent].bloom.end is some(end) and lot.bloom.start is some(start) {
        end < start
      }
    })
    and not causes.is_unidentified_blend(collection, id)
    and not is_in_loop(collection.pedigree.parents, id)
    and every other in collection.lots { pollen.was_isolated(lot, other, isolation) }
}

// ## Steps of the proofs

proof fn well_kept_means_no_cause(collection: Collection, id: LotId) {
  require id < collection.lots.size

  claim is_well_kept(collection, id)
    == not (has_cause(collection, id, :flag) or has_cause(collection, id, :doubt))

  lineage.line_shows_descent(collection.pedigree.parents, [id])  // So its own parent is a loop.
}
