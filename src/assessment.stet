// Carries each risk from the lots that have a cause for it to all their descendants, and grades
// every lot. Flags and doubts travel separately, so that neither can hide the other.
import ./causes { Cause, Risk, has_cause }
import ./collection { Collection }
import ./lineage { is_in_loop, is_lineage, is_loop }
import ./pedigree { LotId }
import ./pollen
import ./records { Lot }
import ./trails { Trails }

// A lot gets the first of these that applies.
pub type Grade = error | flagged | unknown | clean

// In a crowded field each lot can have every other as a cause, so only a few are kept.
const causes_kept = 3

pub data Findings { first: List<Cause>, count: Size }

// Each lot's own findings for one risk, and the trails from the lots that have any.
type Spread { findings: List<Findings>, trails: Trails }

pub type Assessment { pub readonly collection: Collection, flags: Spread, doubts: Spread }
  claim is_spread_of(@flags, @collection, :flag) and is_spread_of(@doubts, @collection, :doubt)

pub fn assess(take collection: Collection) -> Assessment {
  claim identical(result.collection, old collection)

  flags = spread(collection, :flag)
  doubts = spread(collection, :doubt)
  Assessment { collection, flags, doubts }
}

fn spread(collection: Collection, risk: Risk) -> Spread {
  claim is_spread_of(result, collection, risk)

  findings = List.filled_by(collection.lots.size, id => {
    all = causes.find(collection, id, risk)
    Findings { first: copy all.first_items(causes_kept), count: all.size }
  })

  is_source = findings.map(own => own.count > 0)
  children = pedigree.children(collection.pedigree.parents)
  Spread { findings, trails: trails.search(children, is_source) }
}

fn Assessment.spread_of(self, risk: Risk) -> read Spread {
  match risk {
    :flag => @flags
    :doubt => @doubts
  }
}

pub fn Assessment.findings(self, id: LotId, risk: Risk) -> read Findings {
  @spread_of(risk).findings[id]
}

// Whether the lot or any of its ancestors has a cause for this risk.
pub fn Assessment.carries(self, id: LotId, risk: Risk) -> Bool {
  require id < @collection.lots.size
  claim if has_cause(@collection, id, risk) { result }

  @spread_of(risk).trails.reaches(id)
}

// Returns a shortest line of ancestors from the lot to one that has a cause for the risk.
pub fn Assessment.chain(self, id: LotId, risk: Risk) -> List<LotId> {
  require id < @collection.lots.size and @carries(id, risk)
  claim is_lineage(@collection.pedigree.parents, result) and result[0] == id
  claim has_cause(@collection, result[result.size - 1], risk)

  @spread_of(risk).trails.way_back(id)
}

pub fn Assessment.grade(self, id: LotId) -> Grade {
  require id < @collection.lots.size
  claim (result is :error) == is_in_loop(@collection.pedigree.parents, id)
  claim (result is :flagged) == (@carries(id, :flag) and result is not :error)

  if @collection.pedigree.is_own_ancestor(id) { return :error }
  if @carries(id, :flag) { :flagged } else if @carries(id, :doubt) { :unknown } else { :clean }
}

spec fn is_spread_of(spread: Spread, collection: Collection, risk: Risk) -> Bool {
  steps = spread.trails.steps
  steps.size == collection.lots.size
    and spread.findings.size == steps.size
    and every id, slot in steps {
      parents = collection.pedigree.parents[id]
      has_cause(collection, id, risk) == (slot is some(step) and step.previous is none)
        and (if slot is some(step) and step.previous is some(previous) { parents.has(previous) })
        and every parent in parents {
          if steps[parent] is not none { slot is not none }
        }
    }
}

// A risk reaches every descendant, however many generations down.
pub proof fn risk_reaches_descendants(assessment: Assessment, line: [LotId], risk: Risk) {
  require is_lineage(assessment.collection.pedigree.parents, line)
  require has_cause(assessment.collection, line[line.size - 1], risk)

  claim assessment.carries(line[0], risk)

  if line.size > 1 { risk_reaches_descendants(assessment, line[1..], risk) }
}

// The spec's own rule, from the records to the grade: if a lot or any of its ancestors bloomed with
// another variety, within the distance that's listed for its species, the lot is flagged.
pub proof fn crossed_seed_is_flagged(assessment: Assessment, line: [LotId], other: Lot) {
  require is_lineage(assessment.collection.pedigree.parents, line),
    assessment.collection.lots.has(other)

  spec ancestor = assessment.collection.lots[line[line.size - 1]]
  spec distance = assessment.collection.distances.get(ancestor.species.key)

  require pollen.was_exposed(ancestor, other, distance)

  claim assessment.carries(line[0], :flag)
  claim assessment.grade(line[0]) is :flagged | :error

  risk_reaches_descendants(assessment, line, :flag)
}

// Seed that's called clean was never put at risk, as far back as the records go: each ancestor's
// record is complete, and shows that it was isolated from every other planting.
pub proof fn clean_seed_is_safe(assessment: Assessment, line: [LotId], other: Lot) {
  require is_lineage(assessment.collection.pedigree.parents, line),
    assessment.collection.lots.has(other)
  require assessment.grade(line[0]) is :clean

  spec ancestor = assessment.collection.lots[line[line.size - 1]]
  claim ancestor.location is not none
  claim ancestor.bloom.start is not none and ancestor.bloom.end is not none
  claim pollen.was_isolated(
    ancestor,
    other,
    assessment.collection.distances.get(ancestor.species.key),
  )

  if has_cause(assessment.collection, line[line.size - 1], :flag) {
    risk_reaches_descendants(assessment, line, :flag)
  }

  if has_cause(assessment.collection, line[line.size - 1], :doubt) {
    risk_reaches_descendants(assessment, line, :doubt)
  }
}

// A lot that's listed as its own ancestor is an error, however long the loop is.
pub proof fn looped_seed_is_an_error(assessment: Assessment, line: [LotId], id: LotId) {
  require is_loop(assessment.collection.pedigree.parents, line, id)

  claim assessment.grade(id) is :error

  lineage.line_shows_descent(assessment.collection.pedigree.parents, line[1..])
}
