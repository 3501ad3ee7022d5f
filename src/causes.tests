import ./examples { collection_of }

test "each species has its own isolation distance" {
  collection = collection_of([
    "A,,squash,Delicata,0,0,2025-07-01,2025-07-31",
    "B,,bean,Pinto,0,0,2025-07-01,2025-07-31",
    "C,,squash,Acorn,100,0,2025-07-01,2025-07-31",
    "D,,bean,Navy,100,0,2025-07-01,2025-07-31",
  ])
  expect find(collection, 0, :flag) == [:exposed_to(2)]
  expect find(collection, 2, :flag) == [:exposed_to(0)]
  expect find(collection, each(1, 3), :flag).is_empty()
  expect find(collection, each(0..4), :doubt).is_empty()
}

test "seed of another variety or species in a blend is a cause for a flag" {
  collection = collection_of([
    "A,,bean,Pinto,0,0,2021-07-01,2021-07-31",
    "B,,bean,Navy,0,0,2022-07-01,2022-07-31",
    "C,,squash,Pinto,0,0,2023-07-01,2023-07-31",
    "D,A;B;C,bean,pinto,0,0,2024-07-01,2024-07-31",
  ])
  expect find(collection, 3, :flag) == [:parent_of_other_variety(1), :parent_of_other_variety(2)]
}

test "each gap in a record is a cause for doubt, even with no other lot around" {
  expect find(collection_of(["A,Gone,kale,Nero,,,,"]), 0, :doubt) == [
    :no_location,
    :no_bloom_start,
    :no_bloom_end,
    :no_isolation_distance,
    :unlisted_parent("Gone"),
  ]
}

test "a gap in a neighbor's record is a cause for doubt, but not for a flag" {
  collection = collection_of([
    "A,,bean,Pinto,0,0,2025-07-01,2025-07-31",
    "B,,bean,Navy,,,2025-07-01,2025-07-31",
    "C,,bean,Navy,,,2024-07-01,2024-07-31",
  ])
  expect find(collection, 0, :doubt) == [:maybe_exposed_to(1)]
  expect find(collection, 0, :flag).is_empty()
}
