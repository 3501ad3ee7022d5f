// What leaving a cell blank can and can't do to a lot's exposure to a neighbor.
import time { Date, days_between }
import /src/pollen { exposure, was_exposed }
import /src/records { Bloom, BloomDays, Isolation, Lot }

// Leaving cells blank can't make a real exposure look ruled out, unless a planting that's left with
// one date bloomed for longer than `bloom_days`.
pub proof fn blanks_hide_nothing(
  lot: Lot,
  other: Lot,
  isolation: Isolation,
  lot_record: Lot,
  other_record: Lot,
) {
  require is_partial_record(lot_record, lot), is_partial_record(other_record, other)
  require not is_cut_short(lot_record.bloom, lot.bloom, isolation.bloom_days)
  require not is_cut_short(other_record.bloom, other.bloom, isolation.bloom_days)
  require exposure(lot, other, isolation) is :exposed

  claim exposure(lot_record, other_record, isolation) is not :ruled_out
  claim exposure(lot_record, other_record, Isolation { ..isolation, distance: none })
    is not :ruled_out
}

// If two plantings would be exposed whatever dates filled their blanks, they're exposed already.
pub proof fn blanks_hide_no_sure_cross(lot: Lot, other: Lot, isolation: Isolation) {
  require every bloom: Bloom, other_bloom: Bloom {
    if fills_in(bloom, lot.bloom) and fills_in(other_bloom, other.bloom) {
      was_exposed(Lot { ..lot, bloom }, Lot { ..other, bloom: other_bloom }, isolation)
    }
  }

  // These overlap only because the calendar runs out, and on no day that the records show.
  require not (is_undated(lot.bloom) and spans_the_calendar(other.bloom))
  require not (is_undated(other.bloom) and spans_the_calendar(lot.bloom))

  claim exposure(lot, other, isolation) is :exposed

  // The fillings that overlap least are the shortest, with an undated bloom at either end of time.
  spec early = Lot { ..lot, bloom: shortest(lot.bloom, earliest_day) }
  spec late = Lot { ..lot, bloom: shortest(lot.bloom, latest_day) }
  spec other_early = Lot { ..other, bloom: shortest(other.bloom, earliest_day) }
  spec other_late = Lot { ..other, bloom: shortest(other.bloom, latest_day) }
  prove was_exposed(early, other_late, isolation)  // So this lot didn't finish first.
  prove was_exposed(late, other_early, isolation)  // Nor did the other.
}

// An exposure never rests on a guess: it's still there whatever the blanks turn out to hold.
pub proof fn blanks_invent_nothing(
  lot: Lot,
  other: Lot,
  isolation: Isolation,
  lot_record: Lot,
  other_record: Lot,
) {
  require is_partial_record(lot_record, lot), is_partial_record(other_record, other)
  require exposure(lot_record, other_record, isolation) is :exposed

  claim exposure(lot, other, isolation) is :exposed
}

// ## Terms that the promises use

spec fn is_partial_record(record: Lot, truth: Lot) -> Bool {
  record.species == truth.species
    and record.variety == truth.variety
    and record.is_bagged == truth.is_bagged
    and record.cage == truth.cage
    and (record.location is none or record.location == truth.location)
    and keeps_dates(truth.bloom, record.bloom)
}

// The record has just one date of a bloom that outlasted `bloom_days`.
spec fn is_cut_short(record: Bloom, truth: Bloom, bloom_days: BloomDays?) -> Bool {
  (record.start is none) != (record.end is none)
    and truth.start is some(start)
    and truth.end is some(end)
    and bloom_days is some(most)
    and days_between(start, end) + 1 > most
}

spec fn fills_in(bloom: Bloom, record: Bloom) -> Bool {
  bloom.start is not none and bloom.end is not none and keeps_dates(bloom, record)
}

spec fn keeps_dates(bloom: Bloom, record: Bloom) -> Bool {
  (record.start is none or record.start == bloom.start)
    and (record.end is none or record.end == bloom.end)
}

spec fn is_undated(bloom: Bloom) -> Bool { bloom.start is none and bloom.end is none }

spec fn spans_the_calendar(bloom: Bloom) -> Bool {
  bloom.start == earliest_day and bloom.end == latest_day
}

const earliest_day = Date { year: 0, month: 1, day: 1 }
const latest_day = Date { year: 9999, month: 12, day: 31 }

// ## Steps of the proofs

// Fills in a bloom with as few days as it can. One that has no dates gets just `day`.
spec fn shortest(bloom: Bloom, day: Date) -> Bloom {
  Bloom { start: bloom.start else bloom.end else day, end: bloom.end else bloom.start else day }
}
