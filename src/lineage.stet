// What descent means, for the claims of other modules. `parents` has each lot's parents.
import ./pedigree { LotId }

// Each lot in `line` is a parent of the one before it.
pub spec fn is_lineage(parents: [List<LotId>], line: [LotId]) -> Bool {
  line.size > 0
    and (every id in line { id < parents.size })
    and every at in 1..line.size { parents[line[at - 1]].has(line[at]) }
}

pub spec fn is_line_between(parents: [List<LotId>], line: [LotId], id: Int, source: Int) -> Bool {
  is_lineage(parents, line) and line[0] == id and line[line.size - 1] == source
}

// Unlike a List, this can be of any length.
spec data Line { lots: [LotId] }

// Whether `source` is the lot itself or one of its ancestors.
pub spec fn comes_from(parents: [List<LotId>], id: Int, source: Int) -> Bool {
  opaque

  claim if result { 0 <= id < parents.size and 0 <= source < parents.size }

  any line: Line { is_line_between(parents, line.lots, id, source) }
}

pub spec fn is_in_loop(parents: [List<LotId>], id: LotId) -> Bool {
  any parent in parents[id] { comes_from(parents, parent, id) }
}

// A line of ancestors that begins and ends with the lot.
pub spec fn is_loop(parents: [List<LotId>], line: [LotId], id: LotId) -> Bool {
  line.size > 1 and is_line_between(parents, line, id, id)
}

pub proof fn line_shows_descent(parents: [List<LotId>], line: [LotId]) {
  require is_lineage(parents, line)

  claim comes_from(parents, line[0], line[line.size - 1])
}

pub proof fn descent_is_transitive(parents: [List<LotId>], id: Int, middle: Int, source: Int) {
  require comes_from(parents, id, middle), comes_from(parents, middle, source)

  claim comes_from(parents, id, source)

  prove every near: Line, far: Line {
    if is_line_between(parents, near.lots, id, middle)
        and is_line_between(parents, far.lots, middle, source) {
      comes_from(parents, id, source)
    }
  } by {
    line_shows_descent(parents, near.lots + far.lots[1..])
  }
}

// If no lot ranks below a parent, none ranks below any ancestor.
pub proof fn rank_never_rises(parents: [List<LotId>], ranks: [Int], id: Int, source: Int) {
  require never_rises(parents, ranks), comes_from(parents, id, source)

  claim ranks[source] <= ranks[id]

  prove every line: Line {
    if is_line_between(parents, line.lots, id, source) { ranks[source] <= ranks[id] }
  } by {
    rank_never_rises_along(parents, ranks, line.lots)
  }
}

proof fn rank_never_rises_along(parents: [List<LotId>], ranks: [Int], line: [LotId]) {
  require never_rises(parents, ranks), is_lineage(parents, line)

  claim ranks[line[line.size - 1]] <= ranks[line[0]]

  if line.size > 1 { rank_never_rises_along(parents, ranks, line[1..]) }
}

pub spec fn never_rises(parents: [List<LotId>], ranks: [Int]) -> Bool {
  ranks.size == parents.size and every id, own in parents {
    every parent in own { parent < ranks.size and ranks[parent] <= ranks[id] }
  }
}

// Every parent in the first pedigree is one in the second.
pub spec fn keeps_links(parents: [List<LotId>], others: [List<LotId>]) -> Bool {
  others.size == parents.size and every id, own in parents {
    every parent in own { others[id].has(parent) }
  }
}

pub proof fn descent_is_kept(parents: [List<LotId>], others: [List<LotId>], id: Int, source: Int) {
  require keeps_links(parents, others)

  claim if comes_from(parents, id, source) { comes_from(others, id, source) }
}
