// Which lots were sown from which. A lot is known here only by its place in the records.
import graph { Graph }

pub type LotId = Size

pub type Pedigree {
  pub readonly parents: List<List<LotId>>,
  ancestry: Graph,
  is_in_loop: List<Bool>,
}
  claim is_linked(@parents)

// Every link leads to a lot that exists.
pub spec fn is_linked(links: [List<LotId>]) -> Bool {
  every targets in links {
    every target in targets { target < links.size }
  }
}

pub fn Pedigree.new(take parents: List<List<LotId>>) -> Pedigree {
  proved require is_linked(parents)
  claim result.parents == old parents

  ancestry = Graph.of(parents, (edges, own) => for parent in own { edges.add(parent) })
  is_in_loop = ancestry.cycles().map(cycle => cycle is not none)
  Pedigree { parents, ancestry, is_in_loop }
}

pub fn Pedigree.is_own_ancestor(self, id: LotId) -> Bool { @is_in_loop[id] }

// Returns a shortest line of ancestors that begins and ends with the lot.
pub fn Pedigree.loop_through(self, id: LotId) -> List<LotId> {
  require @is_own_ancestor(id)

  line = @ancestry.shortest_path(id, ancestor => ancestor == id) else panic("the lot is in a loop")
  line.map(ancestor => LotId(ancestor))
}

// Returns the lots that were sown from each lot.
pub fn Pedigree.children(self) -> List<List<LotId>> {
  claim result.size == @parents.size and is_linked(result)
  claim every child, parents in @parents {
    every parent in parents { result[parent].has(child) }
  }

  claim every parent, children in result {
    every child in children { @parents[child].has(parent) }
  }

  var children = List.filled(@parents.size, List<LotId>())
  for child, parents in @parents {
    for parent in parents { children[parent].push(child) }
  }

  children
}
