const lot_count = 4

// Whether going up from `from` by at least one and at most `generations` steps can end at `goal`.
fn descends_from(parents: [List<LotId>], from: LotId, goal: LotId, generations: Int) -> Bool {
  generations > 0 and parents[from].any(parent => {
    parent == goal or descends_from(parents, parent, goal, generations - 1)
  })
}

test "loops are found exactly, in every pedigree of four lots" {
  set_time_limit(120s)
  all_ids: List<LotId> = List.filled_by(lot_count, id => id)

  // Each bit says whether one lot is a parent of another.
  for bits in 0..(1 << (lot_count * lot_count)) {
    parents =
      all_ids.map(id => all_ids.filter(parent => ((bits >> (id * lot_count + parent)) & 1) == 1))
    pedigree = Pedigree(parents)
    for id in all_ids {
      expect pedigree.is_own_ancestor(id) == descends_from(parents, id, id, lot_count)
      if not pedigree.is_own_ancestor(id) { continue }

      line = pedigree.loop_through(id)
      expect line.size > 1 and line[0] == id and line.last() == id
      for at in 1..line.size { expect parents[line[at - 1]].has(line[at]) }
    }
  }
}
