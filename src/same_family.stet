// Steps for the proofs in promises/ that compare two sets of records, such as before and after a
// lot is bagged. If the lots have the same names and parents, their descent is the same too.
import ./causes { has_cause, is_unidentified_blend }
import ./collection { Collection }
import ./lineage { comes_from, is_in_loop }
import ./pedigree { LotId }

// The lots have the same names, and list the same parents.
pub spec fn has_same_family(before: Collection, after: Collection) -> Bool {
  after.lots.size == before.lots.size and every id, lot in before.lots {
    after.lots[id].name == lot.name and after.lots[id].parents == lot.parents
  }
}

pub spec fn has_same_risks(before: Collection, after: Collection, id: LotId) -> Bool {
  has_cause(after, id, :flag) == has_cause(before, id, :flag)
    and has_cause(after, id, :doubt) == has_cause(before, id, :doubt)
}

pub proof fn parents_are_unchanged(before: Collection, after: Collection) {
  require has_same_family(before, after)

  claim lineage.keeps_links(before.pedigree.parents, after.pedigree.parents)
  claim lineage.keeps_links(after.pedigree.parents, before.pedigree.parents)

  prove every child in 0..before.lots.size, parent in 0..before.lots.size {
    before.pedigree.parents[child].has(parent) == after.pedigree.parents[child].has(parent)
  }
}

pub proof fn descent_is_unchanged(before: Collection, after: Collection, id: Int, source: Int) {
  require has_same_family(before, after)

  claim comes_from(before.pedigree.parents, id, source)
    == comes_from(after.pedigree.parents, id, source)

  parents_are_unchanged(before, after)
  lineage.descent_is_kept(before.pedigree.parents, after.pedigree.parents, id, source)

  // And the other way, so that no ancestor is gained.
  lineage.descent_is_kept(after.pedigree.parents, before.pedigree.parents, id, source)
}

pub proof fn loop_is_unchanged(before: Collection, after: Collection, id: LotId) {
  require has_same_family(before, after), id < before.lots.size

  claim is_in_loop(before.pedigree.parents, id) == is_in_loop(after.pedigree.parents, id)

  parents_are_unchanged(before, after)
  prove every parent in 0..before.lots.size {
    comes_from(before.pedigree.parents, parent, id)
      == comes_from(after.pedigree.parents, parent, id)
  } by {
    descent_is_unchanged(before, after, parent, id)
  }
}

pub proof fn blend_is_unchanged(before: Collection, after: Collection, id: LotId) {
  require has_same_family(before, after), id < before.lots.size
  require every at, lot in before.lots {
    after.lots[at].species == lot.species and after.lots[at].variety == lot.variety
  }

  claim is_unidentified_blend(before, id) == is_unidentified_blend(after, id)

  parents_are_unchanged(before, after)
}
