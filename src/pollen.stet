// Decides whether pollen could have carried between two plantings.
import time { Date, days_between }
import ./cages
import ./records { Bloom, BloomDays, Days, Distance, Isolation, Location, Lot, unidentified }

// It's unresolved if the answer depends on something that wasn't recorded.
pub type Exposure = ruled_out | unresolved | exposed

// Whether the other planting's pollen could have reached this lot's seed. `isolation` is that of
// the lot's species.
pub fn exposure(lot: Lot, other: Lot, isolation: Isolation) -> Exposure {
  claim (result is :exposed) == was_exposed(lot, other, isolation)
  claim (result is :ruled_out) == was_isolated(lot, other, isolation)

  if ends_before(lot.bloom, other.bloom) or ends_before(other.bloom, lot.bloom) {
    return :ruled_out
  }

  // The other's bags don't help, since the rest of its flowers were open.
  if lot.is_bagged { return :ruled_out }

  // Two unidentified plantings may or may not be alike, but a planting is always like itself.
  is_same_name = lot.variety.key == other.variety.key
  if is_same_name and (lot.variety.key != unidentified or lot.name.key == other.name.key) {
    return :ruled_out
  }

  // The species comes late for speed, since the caller has usually matched it already.
  is_near = is_in_reach(lot.location, other.location, isolation.distance)
  if is_near == false or lot.species.key != other.species.key { return :ruled_out }

  has_cage = isolation.cage_works and (lot.cage.is_used() or other.cage.is_used())
  if has_cage or isolation.bloom_days is not none {
    possible = possible_days(lot.bloom, other.bloom, isolation.bloom_days) else return :ruled_out
    if has_cage and are_caged_throughout(lot, other, possible) { return :ruled_out }
  }

  if is_same_name or is_near is none { return :unresolved }

  // A planting may not have used all its `bloom_days`, so only written dates can show an overlap.
  days = shared_days(lot.bloom, other.bloom) else return :unresolved
  if has_cage and are_caged_throughout(lot, other, days) { :unresolved } else { :exposed }
}

// One cage protects both plantings, so they may take turns.
fn are_caged_throughout(lot: Lot, other: Lot, days: Days) -> Bool {
  cages.first_open_day(lot.cage, other.cage, days) is none
}

// The days on which both plantings could have been in flower, if there are any. As a call,
// this slows a bed of cages by a tenth.
inline fn possible_days(a: Bloom, b: Bloom, bloom_days: BloomDays?) -> Days? {
  overlap(a.possible_days(bloom_days), b.possible_days(bloom_days))
}

// The days on which the records show both plantings in flower, if there are any.
pub fn shared_days(a: Bloom, b: Bloom) -> Days? {
  claim if result is some(days) { days.first <= days.last }
  claim every day: Date {
    (result is some(days) and days.first <= day <= days.last)
      == (was_in_bloom(a, day) and was_in_bloom(b, day))
  }

  overlap(try a.known_days(), try b.known_days())
}

fn overlap(a: Days, b: Days) -> Days? {
  first = max(a.first, b.first)
  last = min(a.last, b.last)
  if first <= last { Days { first, last } } else { none }
}

fn ends_before(first: Bloom, second: Bloom) -> Bool {
  not records.is_in_order(second.start, first.end)
}

// Returns none if too little is recorded to tell.
fn is_in_reach(here: Location?, there: Location?, distance: Distance?) -> Bool? {
  is_within(try here, try there, try distance)
}

fn is_within(a: Location, b: Location, limit: Distance) -> Bool {
  claim result == (squared_gap(a, b) <= limit.units * limit.units)
  claim never panics

  east = (i128(a.x.units) - b.x.units).abs()
  north = (i128(a.y.units) - b.y.units).abs()
  reach = i128(limit.units)

  // The first two tests keep the squares from overflowing.
  east <= reach and north <= reach and east * east <= reach * reach - north * north
}

// ## The rule, in the spec's terms

pub spec fn was_exposed(lot: Lot, other: Lot, isolation: Isolation) -> Bool {
  can_cross(lot, other)
    and not lot.is_bagged
    and lot.location is some(here)
    and other.location is some(there)
    and isolation.distance is some(limit)
    and squared_gap(here, there) <= limit.units * limit.units
    and any day: Date {
      was_in_bloom(lot.bloom, day)
        and was_in_bloom(other.bloom, day)
        and not was_caged(lot, other, isolation, day)
    }
}

// What was recorded is enough to show that the lot's seed wasn't crossed by the other planting.
pub spec fn was_isolated(lot: Lot, other: Lot, isolation: Isolation) -> Bool {
  not (can_cross(lot, other) or is_unidentified_pair(lot, other))
    or was_protected(lot, other, isolation)
}

// The records show that none of the other's pollen reached the lot's seed, whatever their
// varieties.
pub spec fn was_protected(lot: Lot, other: Lot, isolation: Isolation) -> Bool {
  lot.is_bagged or were_apart(lot, other, isolation) or every day: Date {
    if could_bloom(lot.bloom, isolation.bloom_days, day)
        and could_bloom(other.bloom, isolation.bloom_days, day) {
      was_caged(lot, other, isolation, day)
    }
  }
}

// On this day, one or the other was in a cage that works.
spec fn was_caged(lot: Lot, other: Lot, isolation: Isolation, day: Date) -> Bool {
  isolation.cage_works and (cages.covers(lot.cage, day) or cages.covers(other.cage, day))
}

// The records show that they bloomed at different times, or too far from each other.
spec fn were_apart(lot: Lot, other: Lot, isolation: Isolation) -> Bool {
  (lot.bloom.end is some(end) and other.bloom.start is some(other_start) and end < other_start)
    or (other.bloom.end is some(other_end) and lot.bloom.start is some(start) and other_end < start)
    or (lot.location is some(here)
      and other.location is some(there)
      and isolation.distance is some(limit)
      and squared_gap(here, there) > limit.units * limit.units)
}

spec fn can_cross(lot: Lot, other: Lot) -> Bool {
  lot.species.key == other.species.key and lot.variety.key != other.variety.key
}

// Two plantings of one species, where the variety of neither is known.
pub spec fn is_unidentified_pair(lot: Lot, other: Lot) -> Bool {
  lot.name.key != other.name.key
    and lot.species.key == other.species.key
    and lot.variety.key == unidentified
    and other.variety.key == unidentified
}

spec fn was_in_bloom(bloom: Bloom, day: Date) -> Bool {
  bloom.start == day
    or bloom.end == day
    or (bloom.start is some(start) and bloom.end is some(end) and start <= day <= end)
}

spec fn could_bloom(bloom: Bloom, bloom_days: BloomDays?, day: Date) -> Bool {
  (if bloom.start is some(start) { start <= day })
    and (if bloom.end is some(end) { day <= end })
    and if bloom_days is some(most) {
      (if bloom.start is some(start) and bloom.end is none { days_between(start, day) < most })
        and if bloom.end is some(end) and bloom.start is none { days_between(day, end) < most }
    }
}

// In square millimeters.
spec fn squared_gap(a: Location, b: Location) -> Int {
  east = a.x.units - b.x.units
  north = a.y.units - b.y.units
  east * east + north * north
}

pub proof fn sides_are_within_reach(a: Location, b: Location, limit: Distance) {
  require squared_gap(a, b) <= limit.units * limit.units

  claim -limit.units <= a.x.units - b.x.units <= limit.units
  claim -limit.units <= a.y.units - b.y.units <= limit.units
}

// Pollen goes both ways, so only a bag can spare just one of two lots.
pub proof fn exposure_is_mutual(a: Lot, b: Lot, isolation: Isolation) {
  require a.is_bagged == b.is_bagged

  claim exposure(a, b, isolation) == exposure(b, a, isolation)
}
