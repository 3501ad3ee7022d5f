// Which lots were sown from which. A lot is known here only by its place in the records.
import graph { Graph }
import ./lineage { is_in_loop, is_loop }
import ./loops

pub type LotId = Size

pub type Pedigree {
  pub readonly parents: List<List<LotId>>,
  ancestry: Graph,
  is_looped: List<Bool>,
}
  claim is_linked(@parents)
  claim @is_looped.size == @parents.size
  claim every id, is_looped in @is_looped { is_looped == is_in_loop(@parents, id) }

// Every link leads to a lot that exists.
pub spec fn is_linked(links: [List<LotId>]) -> Bool {
  every targets in links {
    every target in targets { target < links.size }
  }
}

pub fn Pedigree.new(take parents: List<List<LotId>>) -> Pedigree {
  proved require is_linked(parents)
  claim result.parents == old parents

  ancestry = Graph.of(parents, (edges, own) => for parent in own { edges.add(parent) })
  is_looped = loops.find(parents, ancestry)
  Pedigree { parents, ancestry, is_looped }
}

pub fn Pedigree.is_own_ancestor(self, id: LotId) -> Bool {
  require id < @parents.size
  claim result == is_in_loop(@parents, id)
  claim never panics

  @is_looped[id]
}

// Returns a shortest line of ancestors that begins and ends with the lot.
pub fn Pedigree.loop_through(self, id: LotId) -> List<LotId> {
  require id < @parents.size and @is_own_ancestor(id)
  claim is_loop(@parents, result, id)

  path = @ancestry.shortest_path(id, ancestor => ancestor == id) else panic("the lot is in a loop")
  line = path.map(ancestor => LotId(ancestor))

  // The library claims nothing about its path.
  if line.size < 2 or line[0] != id or line[line.size - 1] != id { panic("the path is a loop") }
  for at in 1..line.size {
    invariant lineage.is_lineage(@parents, line[..at])

    if not @parents[line[at - 1]].has(line[at]) { panic("the path follows the pedigree") }
  }

  line
}

// Returns the lots that were sown from each lot.
pub fn children(parents: [List<LotId>]) -> List<List<LotId>> {
  proved require is_linked(parents)
  claim result.size == parents.size and is_linked(result)
  claim every child, own in parents {
    every parent in own { result[parent].has(child) }
  }

  claim every parent, sown in result {
    every child in sown { parents[child].has(parent) }
  }

  var sown = List.filled(parents.size, List<LotId>())
  for child, own in parents {
    for parent in own { sown[parent].push(child) }
  }

  sown
}
