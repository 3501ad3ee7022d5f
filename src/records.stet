// What a seed saver has written down.
import time { Date }
import ./cages { Cage }
import ./spelling

// Lengths are exact to the millimeter, so that rounding never decides whether two plots are too
// close.
pub type Meters = Decimal(3)
pub type Distance = Meters where it >= 0

// The most days that one planting of a species stays in flower, counting the first and the last.
pub type BloomDays = Int where 1 <= it <= 9999

// What keeps two varieties of a species from crossing. Either number may be missing.
pub data Isolation {
  distance: Distance? = none,
  cage_works: Bool = false,
  bloom_days: BloomDays? = none,
}

// A name as it was written, and the key by which it's compared.
pub data Name { text: Text, key: Text }

pub fn Name.new(text: Str) -> Name { Name { text, key: spelling.name_key(text) } }

// The key of the variety of a planting that nobody has identified.
pub const unidentified = "unknown"

// As a variety, "?" is another way to write "unknown".
pub fn Name.of_variety(text: Str) -> Name {
  name = Name(text)
  if name.key == "?" { Name { text, key: unidentified } } else { name }
}

// The middle of a plot, measured from a point that all the records share.
pub data Location { x: Meters, y: Meters }

// The first and last days on which a planting was in flower. Either may be missing.
pub data Bloom { start: Date?, end: Date? } where is_in_order(start, end)

// A run of days that includes both its ends.
pub data Days { first: Date, last: Date }

// Every day that a record can name.
pub const all_days = Days {
  first: Date { year: 0, month: 1, day: 1 },
  last: Date { year: 9999, month: 12, day: 31 },
}

// The days on which the record shows the planting in flower. A lone start or end is one such day.
pub fn Bloom.known_days(self) -> Days? {
  Days { first: try (@start else @end), last: try (@end else @start) }
}

// The days on which the planting could have been in flower, whatever fills its blanks. Only a lone
// start or end is limited by `bloom_days`.
pub fn Bloom.possible_days(self, bloom_days: BloomDays?) -> Days {
  match (@start, @end, bloom_days) {
    (some(first), none, some(most)) => Days {
      first,
      last: first.plus_days(most - 1) else all_days.last,
    }
    (none, some(last), some(most)) => Days {
      first: last.plus_days(1 - most) else all_days.first,
      last,
    }
    else => Days { first: @start else all_days.first, last: @end else all_days.last }
  }
}

pub fn is_in_order(first: Date?, second: Date?) -> Bool {
  if first is some(earlier) and second is some(later) { earlier <= later } else { true }
}

// A batch of seed, and the planting that it was harvested from.
pub data Lot {
  name: Name,
  parents: List<Name>,
  species: Name,
  variety: Name,
  location: Location?,
  bloom: Bloom,
  is_bagged: Bool = false,  // all the seed came from flowers that were kept shut
  cage: Cage = Cage([]),
}

pub spec fn has_unique_names(lots: [Lot]) -> Bool {
  every id, lot in lots {
    every earlier in 0..id { lots[earlier].name.key != lot.name.key }
  }
}
