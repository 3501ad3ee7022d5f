import random

const lot_count = 4

// Whether going up from `from` by at least one and at most `generations` steps can end at `goal`.
fn descends_from(parents: [List<LotId>], from: LotId, goal: LotId, generations: Int) -> Bool {
  generations > 0 and parents[from].any(parent => {
    parent == goal or descends_from(parents, parent, goal, generations - 1)
  })
}

test "loops are found exactly, in every pedigree of four lots" {
  set_time_limit(120s)
  all_ids: List<LotId> = List.filled_by(lot_count, id => id)

  // Each bit says whether one lot is a parent of another.
  for bits in 0..(1 << (lot_count * lot_count)) {
    parents =
      all_ids.map(id => all_ids.filter(parent => ((bits >> (id * lot_count + parent)) & 1) == 1))
    pedigree = Pedigree(parents)
    for id in all_ids {
      expect pedigree.is_own_ancestor(id) == descends_from(parents, id, id, lot_count)
      if not pedigree.is_own_ancestor(id) { continue }

      line = pedigree.loop_through(id)
      expect line.size > 1 and line[0] == id and line.last() == id
      for at in 1..line.size { expect parents[line[at - 1]].has(line[at]) }
    }
  }
}

const large_count = 40

type Link = (LargeId, LargeId)
type LargeId = Size where it < large_count

// The number of links on a shortest line from a lot back to itself, found a generation at a time.
fn shortest_loop(parents: [List<LotId>], id: LotId) -> Int? {
  var generation = Set.of([id])
  for links in 1..=parents.size {
    generation = Set.of(generation.keys().flat_map(lot => parents[lot]))
    if generation.has(id) { return links }
  }

  none
}

// Random links alone seldom make a long loop, so they're added to one long line of descent.
test "loops are found exactly, and shown at their shortest, in larger pedigrees" (
  links: List<Link>,
  seed: u32,
) {
  var order: List<LotId> = List.filled_by(large_count, id => id), rng = random.new(seed)
  rng.shuffle(edit order)
  var parents = List.filled(large_count, List<LotId>())
  for at in 1..large_count {
    if rng.below(10) > 0 { parents[order[at]].push(order[at - 1]) }
  }

  for (child, parent) in links.first_items(12) { parents[child].push(parent) }

  pedigree = Pedigree(parents)
  for id in 0..large_count {
    expected = shortest_loop(parents, id)
    expect pedigree.is_own_ancestor(id) == (expected is not none)
    if expected is some(length) { expect pedigree.loop_through(id).size == length + 1 }
  }
}
