import ./assessment { assess }
import ./examples { collection_of, header, isolation }
import ./reading

fn first_entry(rows: [Str]) -> Text { entry(assess(collection_of(rows)), 0) }

test "a blend has a chain through each parent that passes on a risk" {
  expect first_entry([
    "Blend,Child;Good;Navy;Lost,bean,Pinto,0,0,2024-07-01,2024-07-31",
    "Child,Suspect,bean,Pinto,0,0,2022-07-01,2022-07-31",
    "Suspect,,bean,Pinto,0,0,2021-07-01,2021-07-31",
    "Navy,,bean,Navy,1,-1,2021-07-31,2021-08-09",
    "Good,,bean,Pinto,0,0,2023-07-01,2023-07-31",
    "Lost,,bean,Pinto,,,2023-07-01,2023-07-31",
  ]) == """
    FLAGGED  Blend  Pinto (bean)
      Blend was sown from Navy, which is Navy (bean)
      inherits a flag: Blend <- Child <- Suspect
        Suspect grew 1.414 m from Navy (Navy), within 6 m; both bloomed on 2021-07-31
      inherits a flag: Blend <- Navy
        Navy grew 1.414 m from Suspect (Pinto), within 6 m; both bloomed on 2021-07-31
      inherits a doubt: Blend <- Lost
        Lost has no location

    """
}

test "a history has every suspect ancestor once, with all of its causes" {
  assessment = assess(collection_of([
    "Old,Gone,bean,Pinto,,,,",
    "First,Old,bean,Pinto,0,0,2021-07-01,2021-07-31",
    "Second,First,bean,Pinto,0,0,2022-07-01,2022-07-31",
    "Twin,First,bean,Pinto,50,0,2022-07-01,2022-07-31",
    "Latest,Second;Twin,bean,Pinto,0,0,2023-07-01,",
    "N,,bean,Navy,0,2,2021-07-01,2022-07-01",
  ]))
  var text = ""
  history(assessment, 4, piece => text.add(piece))
  expect text == """
    FLAGGED  Latest  Pinto (bean)
      inherits a flag: Latest <- Second
        Second grew 2 m from N (Navy), within 6 m; both bloomed on 2022-07-01
      inherits a flag: Latest <- Second <- First
        First grew 2 m from N (Navy), within 6 m; both bloomed 2021-07-01 to 2021-07-31
      Latest has no date for the end of its bloom
      inherits a doubt: Latest <- Second <- First <- Old
        Old has no location
        Old has no date for the start of its bloom
        Old has no date for the end of its bloom
        Old was sown from Gone, which isn't in the records
        Old may have bloomed near N (Navy): too little is recorded to tell

    """
}

test "each doubt says what's missing" {
  expect first_entry(["A,Gone,kale,Nero,0,0,2021-07-01,2021-07-31", "B,,kale,Red,0,0,,"]) == """
    UNKNOWN  A  Nero (kale)
      A has no isolation distance for its species, kale
      A was sown from Gone, which isn't in the records
      A may have bloomed near B (Red): too little is recorded to tell

    """
}

test "causes that are left out are counted" {
  expect first_entry(["A,Gone;Lost,bean,Pinto,,,,"]) == """
    UNKNOWN  A  Pinto (bean)
      A has no location
      A has no date for the start of its bloom
      A has no date for the end of its bloom
      and 2 more reasons, which --lot lists

    """
}

test "a lot that's its own parent keeps its flag, but doesn't inherit from itself" {
  expect first_entry([
    "A,A,bean,Pinto,0,0,2021-07-01,2021-07-31",
    "B,,bean,Navy,0,0,2021-07-01,2021-07-31",
  ]) == """
    ERROR    A  Pinto (bean)
      A grew 0 m from B (Navy), within 6 m; both bloomed 2021-07-01 to 2021-07-31
      A is its own ancestor: A <- A

    """
}

test "a name can't fake a line or control the terminal" {
  expect first_entry(["\"A\nCLEAN\",,bean,\u{1b}[2J,0,0,2021-07-01,2021-07-31"])
    == "CLEAN    A\u{fffd}CLEAN  \u{fffd}[2J (bean)\n"
}

test "a heading ends with the bags and cages in its row, even if they didn't help" {
  (cells, ending) = each(
    ("no,no", ""),
    ("yes,", " [bagged]"),
    (",yes", " [caged]"),
    (",1999-01-01", " [caged]"),
    ("yes,yes", " [bagged, caged]"),
  )
  lots = reading.read_lots(
    "{header.trim()},bagged,caged\nA,,bean,Pinto,0,0,2021-07-01,2021-07-31,{cells}"
  )
  expect entry(assess(Collection(lots, reading.read_isolations(isolation))), 0)
    == "CLEAN    A  Pinto (bean){ending}\n"
}
