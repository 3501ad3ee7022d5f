// Finds the lots that are their own ancestors. The graph library sorts the lots into groups that
// descend from each other. It claims nothing about those, so they're checked here, in linear time.
import graph { Graph }
import ./lineage { comes_from, descent_is_transitive, is_in_loop, line_shows_descent }
import ./pedigree { LotId, is_linked }
import ./trails { Trails }

// Says of each lot whether it's its own ancestor. `ancestry` has the same links as `parents`.
pub fn find(parents: [List<LotId>], ancestry: Graph) -> List<Bool> {
  proved require is_linked(parents)
  claim result.size == parents.size
  claim every id, is_found in result { is_found == is_in_loop(parents, id) }

  // Each lot's group has a rank, and one of its members as its head.
  groups = ancestry.strongly_connected_components()
  ranks = List.filled_by(parents.size, id => Int(groups.labels[id]))
  heads = List.filled_by(parents.size, id => LotId(groups.root_of(id)))
  if not (keeps_loops_whole(parents, heads, ranks) and is_tied_to_heads(parents, heads)) {
    panic("the groups are the pedigree's strongly connected components")
  }

  proof groups_show_loops(parents, heads, ranks)
  List.filled_by(parents.size, id => parents[id].any(parent => heads[parent] == heads[id]))
}

// Whether every link out of a group goes down in rank, so that no line of ancestors can return.
fn keeps_loops_whole(parents: [List<LotId>], heads: [LotId], ranks: [Int]) -> Bool {
  proved require is_linked(parents) and heads.size == parents.size and ranks.size == parents.size
  claim result == is_ranked(parents, heads, ranks)

  for id, own in parents {
    for parent in own {
      is_inside = heads[parent] == heads[id] and ranks[parent] == ranks[id]
      if not is_inside and ranks[parent] >= ranks[id] { return false }
    }
  }

  true
}

// Whether each lot can be reached from its head both upward and downward, inside its own group.
fn is_tied_to_heads(parents: [List<LotId>], heads: [LotId]) -> Bool {
  proved require is_linked(parents) and heads.size == parents.size
  claim if result { shares_descent(parents, heads) }

  is_head = List.filled_by(heads.size, id => heads[id] == id)
  inner_parents =
    List.filled_by(heads.size, id => parents[id].filter(parent => heads[parent] == heads[id]))
  inner_children = pedigree.children(inner_parents)
  up = trails.search(inner_parents, is_head)
  down = trails.search(inner_children, is_head)
  if up.steps.has(none) or down.steps.has(none) { return false }

  // The search upward shows that each head comes from its group's lots.
  prove follows_links(up, parents, heads, true)
  prove every id in 0..heads.size { comes_from(parents, heads[id], id) } by {
    trail_ties_to_head(up, parents, heads, true, id)
  }

  // The search downward shows that they come from it.
  prove follows_links(down, parents, heads, false)
  prove every id in 0..heads.size { comes_from(parents, id, heads[id]) } by {
    trail_ties_to_head(down, parents, heads, false, id)
  }

  true
}

// ## Why those checks are enough

spec fn is_ranked(parents: [List<LotId>], heads: [LotId], ranks: [Int]) -> Bool {
  heads.size == parents.size and ranks.size == parents.size and every id, own in parents {
    every parent in own {
      parent < parents.size
        and (ranks[parent] < ranks[id]
          or (ranks[parent] == ranks[id] and heads[parent] == heads[id]))
    }
  }
}

spec fn shares_descent(parents: [List<LotId>], heads: [LotId]) -> Bool {
  every id, head in heads {
    comes_from(parents, id, head) and comes_from(parents, head, id)
  }
}

// Every lot was reached from its own head, always by a step to a parent or always by one to a
// child.
spec fn follows_links(
  search: Trails,
  parents: [List<LotId>],
  heads: [LotId],
  is_upward: Bool,
) -> Bool {
  search.steps.size == parents.size
    and heads.size == parents.size
    and every id, slot in search.steps {
      slot is some(step)
        and if step.previous is some(previous) {
          previous < heads.size
            and heads[previous] == heads[id]
            and if is_upward { parents[previous].has(id) } else { parents[id].has(previous) }
        } else {
          heads[id] == id
        }
    }
}

proof fn trail_ties_to_head(
  search: Trails,
  parents: [List<LotId>],
  heads: [LotId],
  is_upward: Bool,
  id: LotId,
) {
  require follows_links(search, parents, heads, is_upward), id < heads.size
  decreases search.steps[id]?.depth else 0

  claim if is_upward {
    comes_from(parents, heads[id], id)
  } else {
    comes_from(parents, id, heads[id])
  }

  if search.steps[id] is some(step) and step.previous is some(previous) {
    trail_ties_to_head(search, parents, heads, is_upward, previous)
    if is_upward {
      line_shows_descent(parents, [previous, id])
      descent_is_transitive(parents, heads[id], previous, id)
    } else {
      line_shows_descent(parents, [id, previous])
      descent_is_transitive(parents, id, previous, heads[id])  // The same, from the other end.
    }
  } else {
    line_shows_descent(parents, [id])
  }
}

// A link is part of a loop exactly when it stays inside a group.
proof fn groups_show_loops(parents: [List<LotId>], heads: [LotId], ranks: [Int]) {
  require is_ranked(parents, heads, ranks), shares_descent(parents, heads)

  claim every id, own in parents {
    every parent in own {
      comes_from(parents, parent, id) == (heads[parent] == heads[id])
    }
  }

  prove every id in 0..parents.size, parent in 0..parents.size {
    if comes_from(parents, parent, id) { ranks[id] <= ranks[parent] }
  } by {
    lineage.rank_never_rises(parents, ranks, parent, id)
  }

  prove every id in 0..parents.size, parent in 0..parents.size {
    if heads[parent] == heads[id] { comes_from(parents, parent, id) }
  } by {
    descent_is_transitive(parents, parent, heads[id], id)
  }
}
