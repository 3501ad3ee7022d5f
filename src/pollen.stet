// Decides whether pollen could have carried between two plantings.
import time { Date, days_between }
import ./cages
import ./records { Bloom, BloomDays, Days, Distance, Isolation, Location, Lot, unidentified }

pub type Exposure =
  | ruled_out
  | exposed
  | maybe_exposed      // the varieties differ, but a date, a location or the distance is missing
  | both_unidentified  // pollen could have carried, and the varieties may or may not differ

// Whether the other planting's pollen could have reached this lot's seed. `isolation` is that of
// the lot's species. This runs for every pair of a species, so it and its larger steps are inline.
pub inline fn exposure(lot: Lot, other: Lot, isolation: Isolation) -> Exposure {
  claim (result is :exposed) == was_exposed(lot, other, isolation)
  claim (result is :ruled_out) == was_isolated(lot, other, isolation)
  claim (result is :both_unidentified)
    == (is_unidentified_pair(lot, other) and not was_protected(lot, other, isolation))

  // The tests that rule out the most for the least work come first. Only the lot's own bags help,
  // since the rest of the other's flowers were open.
  if bloomed_apart(lot.bloom, other.bloom) or lot.is_bagged { return :ruled_out }

  varieties = compare_varieties(lot, other)
  if varieties is :same { return :ruled_out }

  // The species comes late, since the caller has usually matched it already.
  is_near = is_in_reach(lot.location, other.location, isolation.distance)
  if is_near == false
      or lot.species.key != other.species.key
      or not could_share_open_day(lot, other, isolation) {
    return :ruled_out
  }

  if varieties is :both_unidentified {
    :both_unidentified
  } else if is_near == true and did_share_open_day(lot, other, isolation) {
    :exposed
  } else {
    :maybe_exposed
  }
}

type Varieties = same | different | both_unidentified

// Two unidentified plantings may or may not be alike, but a planting is always like itself.
inline fn compare_varieties(lot: Lot, other: Lot) -> Varieties {
  if lot.variety.key != other.variety.key {
    :different
  } else if lot.variety.key == unidentified and lot.name.key != other.name.key {
    :both_unidentified
  } else {
    :same
  }
}

// Whether both could have been in flower on a day when neither was in a cage that works.
inline fn could_share_open_day(lot: Lot, other: Lot, isolation: Isolation) -> Bool {
  proved require not bloomed_apart(lot.bloom, other.bloom)
  claim result == any day: Date {
    could_bloom(lot.bloom, isolation.bloom_days, day)
      and could_bloom(other.bloom, isolation.bloom_days, day)
      and not was_caged(lot, other, isolation, day)
  }

  // This shortcut is only for speed. Blooms that weren't apart have a possible day in common, and
  // only a cage or `bloom_days` can take it away.
  has_cage = has_working_cage(lot, other, isolation)
  if not has_cage and isolation.bloom_days is none {
    spec later_start = max(
      lot.bloom.start else records.all_days.first,
      other.bloom.start else records.all_days.first,
    )
    prove could_bloom(lot.bloom, none, later_start) and could_bloom(other.bloom, none, later_start)
    return true
  }

  possible_overlap(lot.bloom, other.bloom, isolation.bloom_days) is some(days)
    and not (has_cage and are_caged_throughout(lot, other, days))
}

// Whether the records show both in flower on such a day. A planting may not have used all its
// `bloom_days`, so only written dates count.
inline fn did_share_open_day(lot: Lot, other: Lot, isolation: Isolation) -> Bool {
  claim result == any day: Date {
    was_in_bloom(lot.bloom, day)
      and was_in_bloom(other.bloom, day)
      and not was_caged(lot, other, isolation, day)
  }

  known_overlap(lot.bloom, other.bloom) is some(days)
    and not (has_working_cage(lot, other, isolation) and are_caged_throughout(lot, other, days))
}

fn has_working_cage(lot: Lot, other: Lot, isolation: Isolation) -> Bool {
  isolation.cage_works and (lot.cage.is_used() or other.cage.is_used())
}

// One cage protects both plantings, so they may take turns.
fn are_caged_throughout(lot: Lot, other: Lot, days: Days) -> Bool {
  cages.first_open_day(lot.cage, other.cage, days) is none
}

// The days on which both plantings could have been in flower, if there are any.
inline fn possible_overlap(a: Bloom, b: Bloom, bloom_days: BloomDays?) -> Days? {
  overlap(a.possible_days(bloom_days), b.possible_days(bloom_days))
}

// The days on which the records show both plantings in flower, if there are any.
pub fn known_overlap(a: Bloom, b: Bloom) -> Days? {
  claim if result is some(days) { days.first <= days.last }
  claim every day: Date {
    (result is some(days) and days.first <= day <= days.last)
      == (was_in_bloom(a, day) and was_in_bloom(b, day))
  }

  overlap(try a.known_days(), try b.known_days())
}

fn overlap(a: Days, b: Days) -> Days? {
  first = max(a.first, b.first)
  last = min(a.last, b.last)
  if first <= last { Days { first, last } } else { none }
}

// Whether the written dates show that one had finished before the other began.
fn bloomed_apart(a: Bloom, b: Bloom) -> Bool {
  not (records.is_in_order(b.start, a.end) and records.is_in_order(a.start, b.end))
}

// Returns none if too little is recorded to tell.
fn is_in_reach(here: Location?, there: Location?, distance: Distance?) -> Bool? {
  is_within(try here, try there, try distance)
}

fn is_within(a: Location, b: Location, limit: Distance) -> Bool {
  claim result == (squared_gap(a, b) <= limit.units * limit.units)
  claim never panics

  east = (i128(a.x.units) - b.x.units).abs()
  north = (i128(a.y.units) - b.y.units).abs()
  reach = i128(limit.units)

  // The first two tests keep the squares from overflowing.
  east <= reach and north <= reach and east * east <= reach * reach - north * north
}

// ## The rule, in the spec's terms

pub spec fn was_exposed(lot: Lot, other: Lot, isolation: Isolation) -> Bool {
  can_cross(lot, other)
    and not lot.is_bagged
    and lot.location is some(here)
    and other.location is some(there)
    and isolation.distance is some(limit)
    and squared_gap(here, there) <= limit.units * limit.units
    and any day: Date {
      was_in_bloom(lot.bloom, day)
        and was_in_bloom(other.bloom, day)
        and not was_caged(lot, other, isolation, day)
    }
}

// What was recorded is enough to show that the lot's seed wasn't crossed by the other planting.
pub spec fn was_isolated(lot: Lot, other: Lot, isolation: Isolation) -> Bool {
  not (can_cross(lot, other) or is_unidentified_pair(lot, other))
    or was_protected(lot, other, isolation)
}

// The records show that none of the other's pollen reached the lot's seed, whatever their
// varieties.
pub spec fn was_protected(lot: Lot, other: Lot, isolation: Isolation) -> Bool {
  lot.is_bagged or were_apart(lot, other, isolation) or every day: Date {
    if could_bloom(lot.bloom, isolation.bloom_days, day)
        and could_bloom(other.bloom, isolation.bloom_days, day) {
      was_caged(lot, other, isolation, day)
    }
  }
}

// On this day, one or the other was in a cage that works.
spec fn was_caged(lot: Lot, other: Lot, isolation: Isolation, day: Date) -> Bool {
  isolation.cage_works and (cages.covers(lot.cage, day) or cages.covers(other.cage, day))
}

// The records show that they bloomed at different times, or too far from each other.
spec fn were_apart(lot: Lot, other: Lot, isolation: Isolation) -> Bool {
  (lot.bloom.end is some(end) and other.bloom.start is some(other_start) and end < other_start)
    or (other.bloom.end is some(other_end) and lot.bloom.start is some(start) and other_end < start)
    or (lot.location is some(here)
      and other.location is some(there)
      and isolation.distance is some(limit)
      and squared_gap(here, there) > limit.units * limit.units)
}

spec fn can_cross(lot: Lot, other: Lot) -> Bool {
  lot.species.key == other.species.key and lot.variety.key != other.variety.key
}

// Two plantings of one species, where the variety of neither is known.
pub spec fn is_unidentified_pair(lot: Lot, other: Lot) -> Bool {
  lot.name.key != other.name.key
    and lot.species.key == other.species.key
    and lot.variety.key == unidentified
    and other.variety.key == unidentified
}

spec fn was_in_bloom(bloom: Bloom, day: Date) -> Bool {
  bloom.start == day
    or bloom.end == day
    or (bloom.start is some(start) and bloom.end is some(end) and start <= day <= end)
}

spec fn could_bloom(bloom: Bloom, bloom_days: BloomDays?, day: Date) -> Bool {
  (if bloom.start is some(start) { start <= day })
    and (if bloom.end is some(end) { day <= end })
    and if bloom_days is some(most) {
      (if bloom.start is some(start) and bloom.end is none { days_between(start, day) < most })
        and if bloom.end is some(end) and bloom.start is none { days_between(day, end) < most }
    }
}

// In square millimeters.
spec fn squared_gap(a: Location, b: Location) -> Int {
  east = a.x.units - b.x.units
  north = a.y.units - b.y.units
  east * east + north * north
}

// ## Facts that follow from it

pub proof fn sides_are_within_reach(a: Location, b: Location, limit: Distance) {
  require squared_gap(a, b) <= limit.units * limit.units

  claim -limit.units <= a.x.units - b.x.units <= limit.units
  claim -limit.units <= a.y.units - b.y.units <= limit.units
}

// Pollen goes both ways, so only a bag can spare just one of two lots.
pub proof fn exposure_is_mutual(a: Lot, b: Lot, isolation: Isolation) {
  require a.is_bagged == b.is_bagged

  claim exposure(a, b, isolation) == exposure(b, a, isolation)
}
