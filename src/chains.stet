// Puts together the lines of ancestors that the report shows.
import ./assessment { Assessment, has_source, risk_comes_through_a_parent }
import ./causes { Risk, has_cause }
import ./collection { Collection }
import ./lineage { comes_from, is_in_loop, is_line_between, is_lineage }
import ./pedigree { LotId, Pedigree }
import ./trails { Trails }

// A line of real parents, from the lot to an ancestor that has a cause for the risk.
pub spec fn is_chain(collection: Collection, chain: [LotId], id: LotId, risk: Risk) -> Bool {
  chain.size > 1
    and is_lineage(collection.pedigree.parents, chain)
    and chain[0] == id
    and has_cause(collection, chain[chain.size - 1], risk)
}

// For each parent that passes on the risk, returns the chain to the nearest lot that it comes from.
pub fn through_parents(assessment: Assessment, id: LotId, risk: Risk) -> List<List<LotId>> {
  require id < assessment.collection.lots.size

  spec parents = assessment.collection.pedigree.parents
  claim every chain in result { is_chain(assessment.collection, chain, id, risk) }
  claim if not is_in_loop(parents, id) {
    every parent in parents[id] {
      if has_source(assessment.collection, parent, risk) {
        any chain in result { chain[1] == parent }
      }
    }
  }

  // So a lot that's FLAGGED or UNKNOWN is never left without a reason.
  claim if has_source(assessment.collection, id, risk) and not is_in_loop(parents, id) {
    has_cause(assessment.collection, id, risk) or not result.is_empty()
  }

  proof risk_comes_through_a_parent(assessment, id, risk)
  var chains = List<List<LotId>>()
  for done, parent in assessment.collection.pedigree.parents[id] {
    invariant every chain in chains { is_chain(assessment.collection, chain, id, risk) }
    invariant if not is_in_loop(parents, id) {
      every earlier in parents[id][..done] {
        if has_source(assessment.collection, earlier, risk) {
          any chain in chains { chain[1] == earlier }
        }
      }
    }

    if not assessment.carries(parent, risk) { continue }
    rest = assessment.chain(parent, risk)
    if rest.find(id) is some(at) {
      // It's the lot's own risk, come back around a loop.
      proof lineage.line_shows_descent(parents, rest[..at + 1])
      continue
    }

    chains.push([id] + rest)
  }

  chains
}

// One lot's whole ancestry. The lines to its ancestors can be long, so they're made one at a time.
pub type Ancestry { pub readonly pedigree: read Pedigree, pub readonly id: LotId, search: Trails }
  claim is_search_from(@search, @pedigree.parents, @id)

pub fn Ancestry.new(pedigree: Pedigree, id: LotId) -> Ancestry {
  require id < pedigree.parents.size
  claim result.id == id and result.pedigree.parents == pedigree.parents

  is_this_lot = List.filled_by(pedigree.parents.size, other => other == id)
  Ancestry { pedigree, id, search: trails.search(pedigree.parents, is_this_lot) }
}

// Returns the lot and all its ancestors.
pub fn Ancestry.nearest_first(self) -> List<LotId> {
  claim every source in result { comes_from(@pedigree.parents, @id, source) }
  claim every source in 0..@pedigree.parents.size {
    if comes_from(@pedigree.parents, @id, source) { result.has(source) }
  }

  proof search_reaches_just_ancestors(self)
  @search.nearest_first()
}

// Returns a shortest line from the lot to one of those.
pub fn Ancestry.line_to(self, source: LotId) -> List<LotId> {
  proved require comes_from(@pedigree.parents, @id, source)
  claim is_line_between(@pedigree.parents, result, @id, source)

  @search.way_back(source).reversed()
}

spec fn is_search_from(search: Trails, parents: [List<LotId>], id: LotId) -> Bool {
  search.steps.size == parents.size and id < parents.size and every lot, slot in search.steps {
    (lot == id) == (slot is some(step) and step.previous is none)
      and (if slot is some(step) and step.previous is some(child) { parents[child].has(lot) })
      and if slot is not none {
        every parent in parents[lot] { parent < parents.size and search.steps[parent] is not none }
      }
  }
}

proof fn search_reaches_just_ancestors(ancestry: Ancestry) {
  spec parents = ancestry.pedigree.parents
  claim every source, slot in ancestry.search.steps {
    (slot is not none) == comes_from(parents, ancestry.id, source)
  }

  // Every parent of a reached lot was reached, so every ancestor was.
  spec ranks = ancestry.search.steps.map(slot => if slot is none { 1 } else { 0 })
  prove every source in 0..parents.size {
    if comes_from(parents, ancestry.id, source) { ancestry.search.steps[source] is not none }
  } by {
    lineage.rank_never_rises(parents, ranks, ancestry.id, source)
  }

  prove every source in 0..parents.size {
    if ancestry.search.steps[source] is not none { comes_from(parents, ancestry.id, source) }
  } by {
    trail_shows_descent(ancestry, source)
  }
}

proof fn trail_shows_descent(ancestry: Ancestry, source: LotId) {
  require source < ancestry.search.steps.size, ancestry.search.steps[source] is not none
  decreases ancestry.search.steps[source]?.depth else 0

  spec parents = ancestry.pedigree.parents
  claim comes_from(parents, ancestry.id, source)

  if ancestry.search.steps[source]?.previous is some(child) {
    trail_shows_descent(ancestry, child)
    lineage.line_shows_descent(parents, [child, source])
    lineage.descent_is_transitive(parents, ancestry.id, child, source)
  } else {
    lineage.line_shows_descent(parents, [source])
  }
}
