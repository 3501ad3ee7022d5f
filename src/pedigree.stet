// Which lots were sown from which. A lot is known here only by its place in the records.

pub type LotId = Size

pub type Pedigree { pub readonly parents: List<List<LotId>> }
  claim is_linked(@parents)

// Every link leads to a lot that exists.
pub spec fn is_linked(links: [List<LotId>]) -> Bool {
  every targets in links {
    every target in targets { target < links.size }
  }
}

pub fn Pedigree.new(take parents: List<List<LotId>>) -> Pedigree {
  proved require is_linked(parents)
  claim result.parents == old parents

  Pedigree { parents }
}

// Returns the lots that were sown from each lot.
pub fn Pedigree.children(self) -> List<List<LotId>> {
  claim result.size == @parents.size and is_linked(result)
  claim every child, parents in @parents {
    every parent in parents { result[parent].has(child) }
  }

  claim every parent, children in result {
    every child in children { @parents[child].has(parent) }
  }

  var children = List.filled(@parents.size, List<LotId>())
  for child, parents in @parents {
    for parent in parents { children[parent].push(child) }
  }

  children
}
