// Finds what's wrong with a lot's own planting and record. What it inherits isn't looked at here.
import ./collection { Collection, listed_isolation }
import ./lineage { is_in_loop }
import ./pedigree { LotId }
import ./pollen
import ./records { Lot, unidentified }

// A flag says that the records show a chance to cross, and a doubt that they can't rule one out.
pub type Risk = flag | doubt

pub type Cause =
  // These raise a flag.
  | exposed_to(LotId)
  | parent_of_other_variety(LotId)
  // These raise a doubt.
  | own_ancestor
  | no_location
  | no_bloom_start
  | no_bloom_end
  | no_isolation_distance
  | unlisted_parent(Text)
  | unfinished_parent(LotId)
  | unidentified_blend(LotId, LotId)
  | maybe_exposed_to(LotId)
  | both_unidentified(LotId)

pub fn find(collection: Collection, id: LotId, risk: Risk) -> List<Cause> {
  require id < collection.lots.size
  claim result.is_empty() == not has_cause(collection, id, risk)
  claim every cause in result { is_cause(collection, id, risk, cause) }
  claim every cause: Cause {
    if is_cause(collection, id, risk, cause) { result.has(cause) }
  }

  match risk {
    :flag => flag_causes(collection, id)
    :doubt => doubt_causes(collection, id)
  }
}

fn flag_causes(collection: Collection, id: LotId) -> List<Cause> {
  require id < collection.lots.size
  claim result.is_empty() == not is_suspect(collection, id)
  claim every cause in result { is_cause(collection, id, :flag, cause) }
  claim every cause: Cause {
    if is_cause(collection, id, :flag, cause) { result.has(cause) }
  }

  lot = collection.lots[id]
  strangers = collection.pedigree.parents[id].filter(
    parent => not is_same_species_and_variety(lot, collection.lots[parent])
  )
  strangers.map(parent => Cause.parent_of_other_variety(parent))
    + neighbor_causes(collection, id, :flag)
}

fn doubt_causes(collection: Collection, id: LotId) -> List<Cause> {
  require id < collection.lots.size
  claim result.is_empty() == not is_doubtful(collection, id)
  claim every cause in result { is_cause(collection, id, :doubt, cause) }
  claim every cause: Cause {
    if is_cause(collection, id, :doubt, cause) { result.has(cause) }
  }

  lot = collection.lots[id]
  var causes = List<Cause>()
  if collection.pedigree.is_own_ancestor(id) { causes.push(:own_ancestor) }
  if lot.location is none { causes.push(:no_location) }
  if lot.bloom.start is none { causes.push(:no_bloom_start) }
  if lot.bloom.end is none { causes.push(:no_bloom_end) }
  if collection.isolation(lot).distance is none { causes.push(:no_isolation_distance) }

  unlisted = lot.parents.filter(name => collection.find(name) is none)
  unfinished = collection.pedigree.parents[id].filter(
    parent => parent != id and began_too_early(lot, collection.lots[parent])
  )

  // These are appended one at a time, since the proof isn't found for a sum of five lists.
  causes += unlisted.map(name => Cause.unlisted_parent(name.text))
  causes += unfinished.map(parent => Cause.unfinished_parent(parent))
  causes += blend_causes(collection, id)
  causes += neighbor_causes(collection, id, :doubt)

  causes
}

// Two unidentified parents may be two varieties. However many there are, they make just one cause.
fn blend_causes(collection: Collection, id: LotId) -> List<Cause> {
  require id < collection.lots.size
  claim result.is_empty() == not is_unidentified_blend(collection, id)
  claim every cause in result { is_cause(collection, id, :doubt, cause) }
  claim every first: LotId, second: LotId {
    if are_first_unidentified_parents(collection, id, first, second) {
      result.has(:unidentified_blend(first, second))
    }
  }

  lot = collection.lots[id]
  if lot.variety.key != unidentified { return [] }

  alike = collection.pedigree.parents[id].filter(
    parent => parent != id and is_same_species_and_variety(lot, collection.lots[parent])
  )
  first = alike.first() else return []
  second = alike.first_where(parent => parent != first) else return []
  [:unidentified_blend(first, second)]
}

fn neighbor_causes(collection: Collection, id: LotId, risk: Risk) -> List<Cause> {
  require id < collection.lots.size
  claim result.is_empty()
    == not any other in 0..collection.lots.size { is_risky_neighbor(collection, id, other, risk) }
  claim every cause in result { is_cause(collection, id, risk, cause) }
  claim every cause: Cause {
    if cause is :exposed_to(_) | :maybe_exposed_to(_) | :both_unidentified(_)
        and is_cause(collection, id, risk, cause) {
      result.has(cause)
    }
  }

  lot = collection.lots[id]
  isolation = collection.isolation(lot)
  candidates = collection.same_species(id)

  // With `filter` in place of this loop, the proof comes and goes as other code changes. Making an
  // optional cause for each pair, as `filter_map` would, is slower too.
  var found = List<Cause>()
  for done, other in candidates {
    invariant every cause in found { is_cause(collection, id, risk, cause) }
    invariant every earlier in candidates[..done] {
      every cause in [
        Cause.exposed_to(earlier),
        :maybe_exposed_to(earlier),
        :both_unidentified(earlier),
      ] {
        if is_cause(collection, id, risk, cause) { found.has(cause) }
      }
    }

    invariant found.is_empty()
      == not any earlier in candidates[..done] { is_risky_neighbor(collection, id, earlier, risk) }

    match pollen.exposure(lot, collection.lots[other], isolation) {
      :ruled_out => {}
      :exposed => if risk is :flag { found.push(:exposed_to(other)) }
      :maybe_exposed => if risk is :doubt { found.push(:maybe_exposed_to(other)) }
      :both_unidentified => if risk is :doubt { found.push(:both_unidentified(other)) }
    }
  }

  found
}

fn is_same_species_and_variety(a: Lot, b: Lot) -> Bool {
  a.species.key == b.species.key and a.variety.key == b.variety.key
}

// Seed can't be in flower while the planting that it came from still is, so one of the dates is
// wrong.
fn began_too_early(lot: Lot, parent: Lot) -> Bool {
  lot.bloom.start is some(start) and parent.bloom.end is some(end) and start <= end
}

// ## What counts as a cause

// Whether the records bear out this reason for the risk, including the lot that it names.
pub spec fn is_cause(collection: Collection, id: LotId, risk: Risk, cause: Cause) -> Bool {
  lots = collection.lots
  lot = lots[id]
  isolation = listed_isolation(collection, lot)
  (risk is :flag) == (cause is :exposed_to(_) | :parent_of_other_variety(_)) and match cause {
    :exposed_to(other) => other < lots.size and pollen.was_exposed(lot, lots[other], isolation)
    :parent_of_other_variety(parent) => collection.pedigree.parents[id].has(parent)
      and (lots[parent].species.key != lot.species.key
        or lots[parent].variety.key != lot.variety.key)
    :own_ancestor => is_in_loop(collection.pedigree.parents, id)
    :no_location => lot.location is none
    :no_bloom_start => lot.bloom.start is none
    :no_bloom_end => lot.bloom.end is none
    :no_isolation_distance => isolation.distance is none
    :unlisted_parent(text) => any name in lot.parents {
      name.text == text and every other in lots { other.name.key != name.key }
    }
    :unfinished_parent(parent) =>
      collection.pedigree.parents[id].has(parent) and is_unfinished_parent(collection, id, parent)
    :unidentified_blend(first, second) =>
      are_first_unidentified_parents(collection, id, first, second)
    :maybe_exposed_to(other) => other < lots.size
      and not pollen.was_exposed(lot, lots[other], isolation)
      and not pollen.was_isolated(lot, lots[other], isolation)
      and not pollen.is_unidentified_pair(lot, lots[other])
    :both_unidentified(other) => other < lots.size
      and pollen.is_unidentified_pair(lot, lots[other])
      and not pollen.was_protected(lot, lots[other], isolation)
  }
}

pub spec fn has_cause(collection: Collection, id: LotId, risk: Risk) -> Bool {
  match risk {
    :flag => is_suspect(collection, id)
    :doubt => is_doubtful(collection, id)
  }
}

pub spec fn is_suspect(collection: Collection, id: LotId) -> Bool {
  lot = collection.lots[id]
  (any other in 0..collection.lots.size { is_risky_neighbor(collection, id, other, :flag) })
    or any parent in collection.pedigree.parents[id] {
      collection.lots[parent].species.key != lot.species.key
        or collection.lots[parent].variety.key != lot.variety.key
    }
}

pub spec fn is_doubtful(collection: Collection, id: LotId) -> Bool {
  lot = collection.lots[id]
  is_in_loop(collection.pedigree.parents, id)
    or lot.location is none
    or lot.bloom.start is none
    or lot.bloom.end is none
    or listed_isolation(collection, lot).distance is none
    or (any name in lot.parents { collection.find(name) is none })
    or (any parent in collection.pedigree.parents[id] {
      is_unfinished_parent(collection, id, parent)
    })
    or is_unidentified_blend(collection, id)
    or any other in 0..collection.lots.size { is_risky_neighbor(collection, id, other, :doubt) }
}

// The parent is another lot, and by the records it bloomed until this one's first day or later.
spec fn is_unfinished_parent(collection: Collection, id: LotId, parent: LotId) -> Bool {
  parent != id
    and collection.lots[parent].bloom.end is some(end)
    and collection.lots[id].bloom.start is some(start)
    and end >= start
}

// The lot is unidentified, and so are two other lots of its species that it was sown from.
pub spec fn is_unidentified_blend(collection: Collection, id: LotId) -> Bool {
  opaque

  parents = collection.pedigree.parents[id]
  any a in parents {
    any b in parents {
      a != b
        and are_both_unidentified(collection, id, a)
        and are_both_unidentified(collection, id, b)
    }
  }
}

// They're two such parents, and `first` is the only one that's listed before `second`.
spec fn are_first_unidentified_parents(
  collection: Collection,
  id: LotId,
  first: LotId,
  second: LotId,
) -> Bool {
  parents = collection.pedigree.parents[id]
  first != second and are_both_unidentified(collection, id, second) and any at, parent in parents {
    parent == second and parents[..at].has(first) and every earlier in parents[..at] {
      are_both_unidentified(collection, id, earlier) == (earlier == first)
    }
  }
}

spec fn are_both_unidentified(collection: Collection, id: LotId, other: LotId) -> Bool {
  other < collection.lots.size
    and pollen.is_unidentified_pair(collection.lots[id], collection.lots[other])
}

spec fn is_risky_neighbor(collection: Collection, id: LotId, other: Int, risk: Risk) -> Bool {
  lot = collection.lots[id]
  exposure = pollen.exposure(lot, collection.lots[other], listed_isolation(collection, lot))
  match risk {
    :flag => exposure is :exposed
    :doubt => exposure is :maybe_exposed | :both_unidentified
  }
}
