import ./records { Meters, Name }

const five_meters = Isolation { distance: 5 }

fn planting(variety: Str, location: Location?, start: Str, end: Str) -> Lot {
  Lot {
    name: Name(variety),
    parents: [],
    species: Name("Bean"),
    variety: Name(variety),
    location,
    bloom: Bloom { start: Date.parse(start), end: Date.parse(end) },
  }
}

fn at(x: Meters, y: Meters) -> Location? { Location { x, y } }

fn pinto() -> Lot { planting("Pinto", at(0, 0), "2025-07-10", "2025-07-20") }

// Pinto's exposure to a navy bean, where the isolation distance is 5 m.
fn to_navy(location: Location?, start: Str = "2025-07-01", end: Str = "2025-07-31") -> Exposure {
  exposure(pinto(), planting("Navy", location, start, end), five_meters)
}

test "the isolation distance itself is too close, and a millimeter more isn't" {
  expect to_navy(at(-3, 4)) == :exposed
  expect to_navy(at(-3, 4.001)) == :ruled_out
}

test "one shared day is an overlap" {
  expect to_navy(at(1, 1), "2025-07-20", "2025-08-01") == :exposed
  expect to_navy(at(1, 1), "2025-07-21", "2025-08-01") == :ruled_out
  expect to_navy(at(1, 1), "2024-12-01", "2025-07-10") == :exposed
  expect to_navy(at(1, 1), "2024-07-10", "2024-07-20") == :ruled_out
}

test "a lone start or end is a day in flower" {
  day = each("2025-07-10", "2025-07-15", "2025-07-20")
  expect to_navy(at(1, 1), day, "") == :exposed
  expect to_navy(at(1, 1), "", day) == :exposed
}

test "a planting with no dates shares no known day, even with the longest bloom" {
  endless = planting("Navy", at(1, 1), "0000-01-01", "9999-12-31")
  expect exposure(planting("Pinto", at(0, 0), "", ""), endless, five_meters) == :maybe_exposed
}

test "the same variety and other species are harmless" {
  expect exposure(pinto(), Lot { ..pinto(), variety: Name("PINTO") }, five_meters) == :ruled_out
  expect exposure(
    pinto(),
    Lot { ..pinto(), species: Name("Pea"), variety: Name("Alaska") },
    five_meters,
  ) == :ruled_out
}

test "missing data leaves it in doubt, unless the rest rules a cross out" {
  expect to_navy(none) == :maybe_exposed
  expect to_navy(at(1, 1), "", "") == :maybe_exposed
  expect to_navy(at(1, 1), "2025-07-09", "") == :maybe_exposed
  expect to_navy(at(1, 1), "", "2025-07-21") == :maybe_exposed
  expect to_navy(none, "2025-07-15", "") == :maybe_exposed
  expect exposure(pinto(), planting("Navy", at(0, 0), "2025-07-15", ""), Isolation {})
    == :maybe_exposed
  expect exposure(pinto(), planting("Navy", at(9000, 0), "2025-07-10", "2025-07-20"), Isolation {})
    == :maybe_exposed

  expect to_navy(none, "2025-07-21", "") == :ruled_out
  expect to_navy(at(6, 0), "", "") == :ruled_out
}

// The exposure between two beans in one bed, each with its start and end.
fn with_bloom_days(bloom_days: BloomDays, ours: (Str, Str), theirs: (Str, Str)) -> Exposure {
  exposure(
    planting("Pinto", at(0, 0), ours.0, ours.1),
    planting("Navy", at(0, 0), theirs.0, theirs.1),
    Isolation { ..five_meters, bloom_days },
  )
}

test "a lone start and a lone end may meet halfway" {
  expect with_bloom_days(60, ("2024-01-01", ""), ("", "2024-04-28")) == :maybe_exposed
  expect with_bloom_days(60, ("2024-01-01", ""), ("", "2024-04-29")) == :ruled_out
}

test "with a bloom_days of 1, a lone date is the whole bloom" {
  lone = each(("2024-07-01", ""), ("", "2024-07-01"))
  expect with_bloom_days(1, lone, ("2024-06-01", "2024-06-30")) == :ruled_out
  expect with_bloom_days(1, lone, ("2024-07-01", "2024-07-01")) == :exposed
  expect with_bloom_days(1, lone, ("2024-07-02", "2024-07-31")) == :ruled_out
  expect with_bloom_days(1, lone, ("", "")) == :maybe_exposed
}

test "the longest bloom_days runs for 27 years, or to either end of the calendar" {
  expect with_bloom_days(9999, ("2000-01-01", ""), ("2027-05-17", "")) == :maybe_exposed
  expect with_bloom_days(9999, ("2000-01-01", ""), ("2027-05-18", "")) == :ruled_out
  expect with_bloom_days(9999, ("9999-12-01", ""), ("9999-12-31", "")) == :maybe_exposed
  expect with_bloom_days(9999, ("", "0000-01-31"), ("", "0000-01-01")) == :maybe_exposed
}

test "the largest coordinates don't overflow" {
  high = Meters.units(Int.max_value())
  low = Meters.units(Int.min_value())
  widest = Distance.of(high) else panic("it's positive")
  expect not is_within(Location { x: low, y: low }, Location { x: high, y: high }, widest)
  expect is_within(Location { x: 0, y: high }, Location { x: 0, y: 0 }, widest)
}
