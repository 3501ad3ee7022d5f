import ./examples { collection_of }

test "parents are found whatever their case, and wherever they're listed" {
  collection = collection_of([
    "Blend,b;gone;A,bean,Pinto,,,,",
    "a,,bean,Pinto,,,,",
    "B,a,bean,Pinto,,,,",
  ])
  expect collection.pedigree.parents == [[2, 1], [], [1]]
  expect collection.find(Name("BLEND")) == 0 and collection.find(Name("gone")) is none
}

test "a species is the same whatever its case" {
  collection = collection_of(["A,,bean,Pinto,,,,", "B,,kale,Nero,,,,", "C,,BEAN,Navy,,,,"])
  expect collection.same_species(2) == [0, 2]
  expect collection.isolation(collection.lots[2]).distance == 6
  expect collection.isolation(collection.lots[1]).distance is none
}
