// Carries each risk from the lots that have a cause for it to all their descendants, and grades
// every lot. Flags and doubts travel separately, so that neither can hide the other.
import ./causes { Cause, Risk, has_cause, is_cause }
import ./collection { Collection }
import ./lineage { comes_from, is_in_loop, is_lineage }
import ./pedigree { LotId }
import ./trails { Trails }

// A lot gets the first of these that applies.
pub type Grade = error | flagged | unknown | clean

// In a crowded field each lot can have every other as a cause, so only a few are kept.
const causes_kept = 3

pub data Findings { first: List<Cause>, count: Size }

// Each lot's own findings for one risk, and the trails from the lots that have any.
type Spread { findings: List<Findings>, trails: Trails }

pub type Assessment { pub readonly collection: Collection, flags: Spread, doubts: Spread }
  claim is_spread_of(@flags, @collection, :flag) and is_spread_of(@doubts, @collection, :doubt)

pub fn assess(take collection: Collection) -> Assessment {
  claim identical(result.collection, old collection)

  flags = spread(collection, :flag)
  doubts = spread(collection, :doubt)
  Assessment { collection, flags, doubts }
}

fn spread(collection: Collection, risk: Risk) -> Spread {
  claim is_spread_of(result, collection, risk)

  findings = List.filled_by(collection.lots.size, id => first_findings(collection, id, risk))
  is_source = findings.map(own => own.count > 0)
  children = pedigree.children(collection.pedigree.parents)
  Spread { findings, trails: trails.search(children, is_source) }
}

fn first_findings(collection: Collection, id: LotId, risk: Risk) -> Findings {
  require id < collection.lots.size
  claim are_findings_of(result, collection, id, risk)

  all = causes.find(collection, id, risk)
  Findings { first: copy all.first_items(causes_kept), count: all.size }
}

fn Assessment.spread_of(self, risk: Risk) -> read Spread {
  match risk {
    :flag => @flags
    :doubt => @doubts
  }
}

pub fn Assessment.findings(self, id: LotId, risk: Risk) -> read Findings {
  require id < @collection.lots.size
  claim are_findings_of(result, @collection, id, risk)

  @spread_of(risk).findings[id]
}

pub fn Assessment.carries(self, id: LotId, risk: Risk) -> Bool {
  require id < @collection.lots.size
  claim result == has_source(@collection, id, risk)

  proof trails_reach_just_descendants(self, id, risk)
  @spread_of(risk).trails.reaches(id)
}

// Returns a shortest line of ancestors from the lot to one that has a cause for the risk.
pub fn Assessment.chain(self, id: LotId, risk: Risk) -> List<LotId> {
  require id < @collection.lots.size and @carries(id, risk)
  claim is_lineage(@collection.pedigree.parents, result) and result[0] == id
  claim has_cause(@collection, result[result.size - 1], risk)

  @spread_of(risk).trails.way_back(id)
}

pub fn Assessment.grade(self, id: LotId) -> Grade {
  require id < @collection.lots.size
  claim (result is :error) == is_in_loop(@collection.pedigree.parents, id)
  claim (result is :flagged) == (has_source(@collection, id, :flag) and result is not :error)
  claim (result is :clean)
    == not (has_source(@collection, id, :flag) or has_source(@collection, id, :doubt))

  proof lineage.line_shows_descent(@collection.pedigree.parents, [id])
  if @collection.pedigree.is_own_ancestor(id) { return :error }
  if @carries(id, :flag) { :flagged } else if @carries(id, :doubt) { :unknown } else { :clean }
}

// ## Terms that the claims use

// Whether the lot or any of its ancestors has a cause for this risk.
pub spec fn has_source(collection: Collection, id: LotId, risk: Risk) -> Bool {
  any source in 0..collection.lots.size {
    comes_from(collection.pedigree.parents, id, source) and has_cause(collection, source, risk)
  }
}

// The causes are the lot's own, at least one is given if it has any, and none is left out unless
// the count says so.
pub spec fn are_findings_of(
  findings: Findings,
  collection: Collection,
  id: LotId,
  risk: Risk,
) -> Bool {
  opaque

  id < collection.lots.size
    and (findings.count > 0) == has_cause(collection, id, risk)
    and (findings.first.size > 0) == (findings.count > 0)
    and findings.first.size <= findings.count
    and (every cause in findings.first { is_cause(collection, id, risk, cause) })
    and if findings.first.size == findings.count {
      every cause: Cause {
        if is_cause(collection, id, risk, cause) { findings.first.has(cause) }
      }
    }
}

spec fn is_spread_of(spread: Spread, collection: Collection, risk: Risk) -> Bool {
  steps = spread.trails.steps
  steps.size == collection.lots.size
    and spread.findings.size == steps.size
    and (every id, own in spread.findings { are_findings_of(own, collection, id, risk) })
    and every id, slot in steps {
      parents = collection.pedigree.parents[id]
      has_cause(collection, id, risk) == (slot is some(step) and step.previous is none)
        and (if slot is some(step) and step.previous is some(previous) { parents.has(previous) })
        and every parent in parents {
          if steps[parent] is not none { slot is not none }
        }
    }
}

// ## Steps of the proofs

proof fn trails_reach_just_descendants(assessment: Assessment, id: LotId, risk: Risk) {
  require id < assessment.collection.lots.size

  spec trails = assessment.spread_of(risk).trails
  spec parents = assessment.collection.pedigree.parents
  claim trails.reaches(id) == has_source(assessment.collection, id, risk)

  if trails.reaches(id) {
    trail_leads_to_source(assessment.spread_of(risk), assessment.collection, risk, id)
  } else {
    // No parent of an unreached lot was reached, so no ancestor was.
    spec ranks = trails.steps.map(slot => if slot is none { 0 } else { 1 })
    prove every source in 0..parents.size {
      if comes_from(parents, id, source) { not has_cause(assessment.collection, source, risk) }
    } by {
      lineage.rank_never_rises(parents, ranks, id, source)
    }
  }
}

proof fn trail_leads_to_source(spread: Spread, collection: Collection, risk: Risk, id: LotId) {
  require is_spread_of(spread, collection, risk),
    id < collection.lots.size,
    spread.trails.reaches(id)
  decreases spread.trails.steps[id]?.depth else 0

  claim has_source(collection, id, risk)

  spec parents = collection.pedigree.parents
  if spread.trails.steps[id]?.previous is some(parent) {
    trail_leads_to_source(spread, collection, risk, parent)
    lineage.line_shows_descent(parents, [id, parent])
    prove every source in 0..parents.size {
      if comes_from(parents, parent, source) { comes_from(parents, id, source) }
    } by {
      lineage.descent_is_transitive(parents, id, parent, source)
    }
  } else {
    lineage.line_shows_descent(parents, [id])
  }
}

pub proof fn risk_comes_through_a_parent(assessment: Assessment, id: LotId, risk: Risk) {
  require id < assessment.collection.lots.size

  spec collection = assessment.collection
  claim if has_source(collection, id, risk) and not has_cause(collection, id, risk) {
    any parent in collection.pedigree.parents[id] { has_source(collection, parent, risk) }
  }

  trails_reach_just_descendants(assessment, id, risk)
  if assessment.spread_of(risk).trails.steps[id]?.previous is some(parent) {
    trails_reach_just_descendants(assessment, parent, risk)
  }
}
