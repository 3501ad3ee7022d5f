import ./examples { collection_of }

fn grades(assessment: Assessment) -> List<Grade> {
  List.filled_by(assessment.collection.lots.size, id => assessment.grade(id))
}

test "a flag goes down through any parent of a blend, and never up or sideways" {
  assessment = assess(collection_of([
    "Founder,,bean,Pinto,0,0,2020-07-01,2020-07-31",
    "Suspect,Founder,bean,Pinto,0,0,2021-07-01,2021-07-31",
    "Neighbor,,bean,Navy,5,0,2021-07-01,2021-07-31",
    "Sibling,Founder,bean,Pinto,0,0,2022-07-01,2022-07-31",
    "Blend,Sibling;Suspect,bean,Pinto,0,0,2023-07-01,2023-07-31",
    "Latest,Blend,bean,Pinto,0,0,2024-07-01,2024-07-31",
  ]))
  expect grades(assessment) == [:clean, :flagged, :flagged, :clean, :flagged, :flagged]
  expect assessment.chain(5, :flag) == [5, 4, 1]
}

test "a doubt is inherited, and doesn't hide a flag" {
  assessment = assess(collection_of([
    "Undated,,bean,Pinto,900,0,,",
    "Child,Undated,bean,Pinto,0,0,2021-07-01,2021-07-31",
    "Grandchild,Child,bean,Pinto,0,0,2022-07-01,2022-07-31",
    "Neighbor,,bean,Navy,5,0,2022-07-01,2022-07-31",
  ]))
  expect grades(assessment) == [:unknown, :unknown, :flagged, :flagged]
  expect assessment.chain(2, :doubt) == [2, 1, 0]
  expect assessment.chain(2, :flag) == [2]
}

test "a flag passes through a loop" {
  assessment = assess(collection_of([
    "Suspect,,bean,Pinto,0,0,2021-07-01,2021-07-31",
    "Neighbor,,bean,Navy,5,0,2021-07-01,2021-07-31",
    "A,Suspect;B,bean,Pinto,0,0,2022-07-01,2022-07-31",
    "B,A,bean,Pinto,0,0,2023-07-01,2023-07-31",
    "Child,B,bean,Pinto,0,0,2024-07-01,2024-07-31",
  ]))
  expect grades(assessment) == [:flagged, :flagged, :error, :error, :flagged]
  expect assessment.chain(4, :flag) == [4, 3, 2, 0]
}

test "a crowded lot keeps its first causes, and counts them all" {
  rows = List.filled_by(6, n => "L{n},,bean,V{n},0,0,2021-07-01,2021-07-31")
  assessment = assess(collection_of(rows.map(row => row[..])))
  expect assessment.findings(0, :flag)
    == Findings { first: [:exposed_to(1), :exposed_to(2), :exposed_to(3)], count: 5 }
}
