// All of a seed saver's records, with the lots linked to their parents.
import ./pedigree { LotId, Pedigree }
import ./records { Isolation, Lot, Name, has_unique_names }

pub type Collection {
  pub readonly lots: List<Lot>,
  pub readonly pedigree: Pedigree,
  pub readonly isolations: Map<Text, Isolation>,  // by the species' key
  ids: Map<Text, LotId>,
  by_species: Map<Text, List<LotId>>,
}
  claim is_name_index(@ids, @lots)
  claim is_species_index(@by_species, @lots)
  claim @pedigree.parents.size == @lots.size

  // The pedigree has exactly the listed parents that are in the records.
  claim every id, lot in @lots { @pedigree.parents[id] == known_parents(lot, @ids) }

pub fn Collection.new(take lots: List<Lot>, take isolations: Map<Text, Isolation>) -> Collection {
  proved require has_unique_names(lots)
  claim result.lots == old lots and result.isolations == old isolations

  ids = index_names(lots)
  by_species = index_species(lots)
  parents = lots.map(lot => known_parents(lot, ids))
  Collection { lots, pedigree: Pedigree(parents), isolations, ids, by_species }
}

pub fn Collection.find(self, name: Name) -> LotId? {
  claim if result is some(id) { id < @lots.size and @lots[id].name.key == name.key }
  claim every id, lot in @lots {
    if lot.name.key == name.key { result == id }
  }

  @ids.get(name.key)
}

pub fn Collection.isolation(self, lot: Lot) -> Isolation {
  claim result == listed_isolation(self, lot)

  @isolations.get(lot.species.key) else Isolation {}
}

// A species that isn't listed has no distance, and its cages don't count.
pub spec fn listed_isolation(collection: Collection, lot: Lot) -> Isolation {
  if collection.isolations.has(lot.species.key) {
    collection.isolations[lot.species.key]
  } else {
    Isolation { distance: none, cage_works: false }
  }
}

// The lots of this one's species, including itself.
pub fn Collection.same_species(self, id: LotId) -> [LotId] {
  require id < @lots.size
  claim every other in result { other < @lots.size }
  claim every other, lot in @lots {
    if lot.species.key == @lots[id].species.key { result.has(other) }
  }

  @by_species[@lots[id].species.key]
}

// The pedigree links a lot to just those lots whose names it lists as parents.
pub proof fn parents_are_as_listed(collection: Collection, child: LotId, parent: LotId) {
  require child < collection.lots.size, parent < collection.lots.size

  claim collection.pedigree.parents[child].has(parent)
    == any name in collection.lots[child].parents { name.key == collection.lots[parent].name.key }
}

fn known_parents(lot: Lot, ids: Map<Text, LotId>) -> List<LotId> {
  claim every name in lot.parents {
    if ids.get(name.key) is some(id) { result.has(id) }
  }

  claim every id in result {
    any name in lot.parents { ids.get(name.key) == id }
  }

  lot.parents.filter_map(name => ids.get(name.key))
}

fn index_names(lots: [Lot]) -> Map<Text, LotId> {
  proved require has_unique_names(lots)
  claim is_name_index(result, lots)

  var ids = Map<Text, LotId>()
  for id, lot in lots { ids[lot.name.key] = id }

  ids
}

fn index_species(lots: [Lot]) -> Map<Text, List<LotId>> {
  claim is_species_index(result, lots)

  var groups = Map<Text, List<LotId>>()
  for id, lot in lots {
    invariant is_species_index(groups, lots[..id])

    groups.get_or_insert(lot.species.key, []).push(id)
  }

  groups
}

spec fn is_name_index(ids: Map<Text, LotId>, lots: [Lot]) -> Bool {
  (every key, id in ids { id < lots.size and lots[id].name.key == key })
    and every id, lot in lots { ids.get(lot.name.key) == id }
}

spec fn is_species_index(groups: Map<Text, List<LotId>>, lots: [Lot]) -> Bool {
  (every _, group in groups {
    every id in group { id < lots.size }
  }) and every id, lot in lots { groups.get(lot.species.key) is some(group) and group.has(id) }
}
