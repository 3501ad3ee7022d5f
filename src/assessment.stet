// Carries each risk from the lots that have a cause for it to all their descendants, and grades
// every lot. Flags and doubts travel separately, so that neither can hide the other.
import ./causes { Cause, Risk, has_cause, is_cause }
import ./collection { Collection, listed_isolation }
import ./lineage { comes_from, is_in_loop, is_lineage, is_loop }
import ./pedigree { LotId }
import ./pollen
import ./records { Lot, unidentified }
import ./trails { Trails }

// A lot gets the first of these that applies.
pub type Grade = error | flagged | unknown | clean

// In a crowded field each lot can have every other as a cause, so only a few are kept.
const causes_kept = 3

pub data Findings { first: List<Cause>, count: Size }

// Each lot's own findings for one risk, and the trails from the lots that have any.
type Spread { findings: List<Findings>, trails: Trails }

pub type Assessment { pub readonly collection: Collection, flags: Spread, doubts: Spread }
  claim is_spread_of(@flags, @collection, :flag) and is_spread_of(@doubts, @collection, :doubt)

pub fn assess(take collection: Collection) -> Assessment {
  claim identical(result.collection, old collection)

  flags = spread(collection, :flag)
  doubts = spread(collection, :doubt)
  Assessment { collection, flags, doubts }
}

fn spread(collection: Collection, risk: Risk) -> Spread {
  claim is_spread_of(result, collection, risk)

  findings = List.filled_by(collection.lots.size, id => first_findings(collection, id, risk))
  is_source = findings.map(own => own.count > 0)
  children = pedigree.children(collection.pedigree.parents)
  Spread { findings, trails: trails.search(children, is_source) }
}

fn first_findings(collection: Collection, id: LotId, risk: Risk) -> Findings {
  require id < collection.lots.size
  claim are_findings_of(result, collection, id, risk)

  all = causes.find(collection, id, risk)
  Findings { first: copy all.first_items(causes_kept), count: all.size }
}

fn Assessment.spread_of(self, risk: Risk) -> read Spread {
  match risk {
    :flag => @flags
    :doubt => @doubts
  }
}

pub fn Assessment.findings(self, id: LotId, risk: Risk) -> read Findings {
  require id < @collection.lots.size
  claim are_findings_of(result, @collection, id, risk)

  @spread_of(risk).findings[id]
}

pub fn Assessment.carries(self, id: LotId, risk: Risk) -> Bool {
  require id < @collection.lots.size
  claim result == has_source(@collection, id, risk)

  proof trails_reach_just_descendants(self, id, risk)
  @spread_of(risk).trails.reaches(id)
}

// Returns a shortest line of ancestors from the lot to one that has a cause for the risk.
pub fn Assessment.chain(self, id: LotId, risk: Risk) -> List<LotId> {
  require id < @collection.lots.size and @carries(id, risk)
  claim is_lineage(@collection.pedigree.parents, result) and result[0] == id
  claim has_cause(@collection, result[result.size - 1], risk)

  @spread_of(risk).trails.way_back(id)
}

pub fn Assessment.grade(self, id: LotId) -> Grade {
  require id < @collection.lots.size
  claim (result is :error) == is_in_loop(@collection.pedigree.parents, id)
  claim (result is :flagged) == (has_source(@collection, id, :flag) and result is not :error)
  claim (result is :clean)
    == not (has_source(@collection, id, :flag) or has_source(@collection, id, :doubt))

  proof lineage.line_shows_descent(@collection.pedigree.parents, [id])
  if @collection.pedigree.is_own_ancestor(id) { return :error }
  if @carries(id, :flag) { :flagged } else if @carries(id, :doubt) { :unknown } else { :clean }
}

// Whether the lot or any of its ancestors has a cause for this risk.
pub spec fn has_source(collection: Collection, id: LotId, risk: Risk) -> Bool {
  any source in 0..collection.lots.size {
    comes_from(collection.pedigree.parents, id, source) and has_cause(collection, source, risk)
  }
}

// The causes are the lot's own, at least one is given if it has any, and none is left out unless
// the count says so.
pub spec fn are_findings_of(
  findings: Findings,
  collection: Collection,
  id: LotId,
  risk: Risk,
) -> Bool {
  opaque

  id < collection.lots.size
    and (findings.count > 0) == has_cause(collection, id, risk)
    and (findings.first.size > 0) == (findings.count > 0)
    and findings.first.size <= findings.count
    and (every cause in findings.first { is_cause(collection, id, risk, cause) })
    and if findings.first.size == findings.count {
      every cause: Cause {
        if is_cause(collection, id, risk, cause) { findings.first.has(cause) }
      }
    }
}

spec fn is_spread_of(spread: Spread, collection: Collection, risk: Risk) -> Bool {
  steps = spread.trails.steps
  steps.size == collection.lots.size
    and spread.findings.size == steps.size
    and (every id, own in spread.findings { are_findings_of(own, collection, id, risk) })
    and every id, slot in steps {
      parents = collection.pedigree.parents[id]
      has_cause(collection, id, risk) == (slot is some(step) and step.previous is none)
        and (if slot is some(step) and step.previous is some(previous) { parents.has(previous) })
        and every parent in parents {
          if steps[parent] is not none { slot is not none }
        }
    }
}

proof fn trails_reach_just_descendants(assessment: Assessment, id: LotId, risk: Risk) {
  require id < assessment.collection.lots.size

  spec trails = assessment.spread_of(risk).trails
  spec parents = assessment.collection.pedigree.parents
  claim trails.reaches(id) == has_source(assessment.collection, id, risk)

  if trails.reaches(id) {
    trail_leads_to_source(assessment.spread_of(risk), assessment.collection, risk, id)
  } else {
    // No parent of an unreached lot was reached, so no ancestor was.
    spec ranks = trails.steps.map(slot => if slot is none { 0 } else { 1 })
    prove every source in 0..parents.size {
      if comes_from(parents, id, source) { not has_cause(assessment.collection, source, risk) }
    } by {
      lineage.rank_never_rises(parents, ranks, id, source)
    }
  }
}

proof fn trail_leads_to_source(spread: Spread, collection: Collection, risk: Risk, id: LotId) {
  require is_spread_of(spread, collection, risk),
    id < collection.lots.size,
    spread.trails.reaches(id)
  decreases spread.trails.steps[id]?.depth else 0

  claim has_source(collection, id, risk)

  spec parents = collection.pedigree.parents
  if spread.trails.steps[id]?.previous is some(parent) {
    trail_leads_to_source(spread, collection, risk, parent)
    lineage.line_shows_descent(parents, [id, parent])
    prove every source in 0..parents.size {
      if comes_from(parents, parent, source) { comes_from(parents, id, source) }
    } by {
      lineage.descent_is_transitive(parents, id, parent, source)
    }
  } else {
    lineage.line_shows_descent(parents, [id])
  }
}

pub proof fn risk_comes_through_a_parent(assessment: Assessment, id: LotId, risk: Risk) {
  require id < assessment.collection.lots.size

  spec collection = assessment.collection
  claim if has_source(collection, id, risk) and not has_cause(collection, id, risk) {
    any parent in collection.pedigree.parents[id] { has_source(collection, parent, risk) }
  }

  trails_reach_just_descendants(assessment, id, risk)
  if assessment.spread_of(risk).trails.steps[id]?.previous is some(parent) {
    trails_reach_just_descendants(assessment, parent, risk)
  }
}

// A risk reaches every descendant, however many generations down.
pub proof fn risk_reaches_descendants(assessment: Assessment, line: [LotId], risk: Risk) {
  require is_lineage(assessment.collection.pedigree.parents, line)
  require has_cause(assessment.collection, line[line.size - 1], risk)

  claim assessment.carries(line[0], risk)
}

// The spec's own rule, from the records to the grade: if a lot or any of its ancestors bloomed with
// another variety, within the distance that's listed for its species, the lot is flagged.
pub proof fn crossed_seed_is_flagged(assessment: Assessment, line: [LotId], other: Lot) {
  require is_lineage(assessment.collection.pedigree.parents, line),
    assessment.collection.lots.has(other)

  spec ancestor = assessment.collection.lots[line[line.size - 1]]
  spec isolation = listed_isolation(assessment.collection, ancestor)

  require pollen.was_exposed(ancestor, other, isolation)

  claim assessment.carries(line[0], :flag)
  claim assessment.grade(line[0]) is :flagged | :error

  risk_reaches_descendants(assessment, line, :flag)  // The exposure is a cause for a flag.
}

// Seed that's called clean was never put at risk, as far back as the records go.
pub proof fn clean_seed_is_safe(assessment: Assessment, line: [LotId]) {
  require is_lineage(assessment.collection.pedigree.parents, line)
  require assessment.grade(line[0]) is :clean

  claim is_well_kept(assessment.collection, line[line.size - 1])

  well_kept_means_no_cause(assessment.collection, line[line.size - 1])
}

// Seed that's called clean has dates that could be true: as far back as the records go, they show
// that each planting began to bloom only after those that it was sown from had finished.
pub proof fn clean_seed_has_possible_dates(assessment: Assessment, line: [LotId], parent: Lot) {
  require is_lineage(assessment.collection.pedigree.parents, line),
    assessment.collection.lots.has(parent)
  require assessment.grade(line[0]) is :clean

  spec ancestor = assessment.collection.lots[line[line.size - 1]]

  require any name in ancestor.parents { name.key == parent.name.key }

  claim parent.bloom.end is some(end) and ancestor.bloom.start is some(start) and end < start

  if assessment.collection.find(parent.name) is some(id) {
    clean_seed_is_safe(assessment, line + [id])  // So the parent's end isn't blank.
  }
}

// An unidentified planting is never trusted to be like its neighbor, even another such. If seed is
// called clean, the records show that each such planting in its past was protected from the other.
pub proof fn clean_seed_met_no_unidentified(assessment: Assessment, line: [LotId], other: LotId) {
  require is_lineage(assessment.collection.pedigree.parents, line),
    other < assessment.collection.lots.size
  require assessment.grade(line[0]) is :clean, other != line[line.size - 1]

  spec ancestor = assessment.collection.lots[line[line.size - 1]]
  spec neighbor = assessment.collection.lots[other]
  spec isolation = listed_isolation(assessment.collection, ancestor)

  require ancestor.species.key == neighbor.species.key
  require ancestor.variety.key == unidentified or neighbor.variety.key == unidentified

  claim pollen.was_protected(ancestor, neighbor, isolation)

  clean_seed_is_safe(assessment, line)
}

// A blend of two unidentified lots is never called clean, and nor are its descendants, whatever
// variety and species the blend is recorded as.
pub proof fn unidentified_blend_is_never_clean(
  assessment: Assessment,
  line: [LotId],
  a: LotId,
  b: LotId,
) {
  spec lots = assessment.collection.lots

  require is_lineage(assessment.collection.pedigree.parents, line)
  require a < lots.size, b < lots.size, a != b
  require lots[a].variety.key == unidentified, lots[b].variety.key == unidentified

  spec blend = lots[line[line.size - 1]]

  require any name in blend.parents { name.key == lots[a].name.key }
  require any name in blend.parents { name.key == lots[b].name.key }

  claim assessment.grade(line[0]) is not :clean

  if assessment.grade(line[0]) is :clean { clean_seed_is_safe(assessment, line) }
}

// Good seed is never put in doubt: a lot is clean if it and all its ancestors were well kept.
pub proof fn safe_seed_is_clean(assessment: Assessment, id: LotId) {
  require id < assessment.collection.lots.size
  require every source in 0..assessment.collection.lots.size {
    if comes_from(assessment.collection.pedigree.parents, id, source) {
      is_well_kept(assessment.collection, source)
    }
  }

  claim assessment.grade(id) is :clean

  prove every source in 0..assessment.collection.lots.size {
    is_well_kept(assessment.collection, source)
      == not (has_cause(assessment.collection, source, :flag)
        or has_cause(assessment.collection, source, :doubt))
  } by {
    well_kept_means_no_cause(assessment.collection, source)  // So no risk has a source.
  }
}

proof fn well_kept_means_no_cause(collection: Collection, id: LotId) {
  require id < collection.lots.size

  claim is_well_kept(collection, id)
    == not (has_cause(collection, id, :flag) or has_cause(collection, id, :doubt))

  lineage.line_shows_descent(collection.pedigree.parents, [id])  // So its own parent is a loop.
}

// The lot's record is complete, it was sown only from listed lots of its own variety, and bloomed
// after them. It isn't a blend of unidentified lots or its own ancestor, and the records show that
// it was isolated from every other planting.
spec fn is_well_kept(collection: Collection, id: LotId) -> Bool {
  lot = collection.lots[id]
  isolation = listed_isolation(collection, lot)
  lot.location is not none
    and lot.bloom.start is not none
    and lot.bloom.end is not none
    and isolation.distance is not none
    and (every name in lot.parents {
      any parent in collection.lots {
        parent.name.key == name.key
          and parent.species.key == lot.species.key
          and parent.variety.key == lot.variety.key
      }
    })
    and (every parent in collection.pedigree.parents[id] {
      if collection.lots[parent].bloom.end is some(end) and lot.bloom.start is some(start) {
        end < start
      }
    })
    and not causes.is_unidentified_blend(collection, id)
    and not is_in_loop(collection.pedigree.parents, id)
    and every other in collection.lots { pollen.was_isolated(lot, other, isolation) }
}

// A lot that's listed as its own ancestor is an error, however long the loop is.
pub proof fn looped_seed_is_an_error(assessment: Assessment, line: [LotId], id: LotId) {
  require is_loop(assessment.collection.pedigree.parents, line, id)

  claim assessment.grade(id) is :error

  lineage.line_shows_descent(assessment.collection.pedigree.parents, line[1..])
}
