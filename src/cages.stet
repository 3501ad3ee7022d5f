// The days on which a planting was caged, and those that the cages of two plantings left open.
// Nothing here goes a day at a time, since a period or a bloom may be thousands of years long.
import time { Date, DayNumber }
import ./records { Days }

// A run of days, by their numbers, that includes both its ends.
data Period { first: DayNumber, last: DayNumber }

pub type Cage { periods: List<Period> }
  claim is_rising(@periods)

// The periods may be in any order, and may overlap.
pub fn Cage.new(periods: [Days]) -> Cage {
  claim every day: Date {
    covers(result, day) == any days in periods { days.first <= day <= days.last }
  }

  numbered =
    periods.map(days => Period { first: days.first.day_number(), last: days.last.day_number() })
  Cage { periods: outermost(numbered.sorted_by(period => period.first)) }
}

// Leaves out each period that lies within an earlier one.
fn outermost(periods: [Period]) -> List<Period> {
  proved require every later, period in periods {
    every earlier in 0..later { periods[earlier].first <= period.first }
  }

  claim is_rising(result)
  claim every period in result { periods.has(period) }
  claim every period in periods { has_period(result, period) }

  var kept = List<Period>()
  for period in periods {
    if kept.last() is some(previous) and period.last <= previous.last { continue }
    kept.push(period)
  }

  kept
}

pub fn Cage.is_used(self) -> Bool { not @periods.is_empty() }

// Returns the first of the days on which neither planting was caged.
pub fn first_open_day(a: Cage, b: Cage, days: Days) -> Date? {
  claim if result is some(open) { days.first <= open <= days.last and is_open(a, b, open) }
  claim every day: Date {
    if days.first <= day <= days.last and is_open(a, b, day) {
      result is some(open) and open <= day
    }
  }

  Date.from_day_number(try first_open(a, b, days.first.day_number(), days.last.day_number()))
}

// Counts the days on which neither planting was caged.
pub fn count_open_days(a: Cage, b: Cage, days: Days) -> Int {
  require days.first <= days.last
  claim result == open_count(a, b, days.first.day_number(), days.last.day_number() + 1)
  claim never panics

  last = days.last.day_number()
  var day: Int = days.first.day_number(), count = 0
  while first_open(a, b, day, last) is some(open) {
    invariant count == open_count(a, b, days.first.day_number(), day)

    shut = min(a.next_caged(open, last + 1), b.next_caged(open, last + 1))
    proof count_grows_by_run(a, b, days.first.day_number(), day, open, shut)
    count += shut - open
    day = shut
  }

  count
}

fn first_open(a: Cage, b: Cage, first: Int, last: DayNumber) -> DayNumber? {
  proved require first >= records.all_days.first.day_number()
  claim if result is some(open) { first <= open <= last and not is_shut(a, b, open) }
  claim every day in first..(result else last + 1) { is_shut(a, b, day) }
  claim never panics

  var day = first, ours = a.count_ended_before(first), theirs = b.count_ended_before(first)
  while day <= last {
    invariant every period in a.periods[..ours] { period.last < day }
    invariant every period in b.periods[..theirs] { period.last < day }

    if a.periods.get(ours) is some(period) and period.first <= day {
      day = max(day, period.last + 1)
      ours += 1
    } else if b.periods.get(theirs) is some(period) and period.first <= day {
      day = max(day, period.last + 1)
      theirs += 1
    } else {
      return day
    }
  }

  none
}

// Returns the first caged day after one that was open, or `limit` if that's earlier.
fn Cage.next_caged(self, open: Int, limit: Int) -> Int {
  proved require not has_day(@periods, open) and open < limit
  claim open < result <= limit
  claim every day in open..result { not has_day(@periods, day) }

  period = @periods.get(@count_ended_before(open)) else return limit
  min(period.first, limit)
}

fn Cage.count_ended_before(self, day: Int) -> Size {
  claim result <= @periods.size
  claim every at, period in @periods { (at < result) == (period.last < day) }

  @periods.partition_point(period => period.last < day)
}

// ## What a cage means

pub spec fn covers(cage: Cage, day: Date) -> Bool { has_day(cage.periods, day.day_number()) }

pub spec fn is_open(a: Cage, b: Cage, day: Date) -> Bool {
  not covers(a, day) and not covers(b, day)
}

// The open days from `first` up to, but not including, `limit`.
spec fn open_count(a: Cage, b: Cage, first: Int, limit: Int) -> Int {
  range_list(first, limit).count(day => not is_shut(a, b, day))
}

proof fn count_grows_by_run(a: Cage, b: Cage, first: Int, from: Int, open: Int, shut: Int) {
  require first <= from <= open <= shut
  require every day in from..shut { is_shut(a, b, day) == (day < open) }
  decreases shut - from

  claim open_count(a, b, first, shut) == open_count(a, b, first, from) + shut - open

  if shut > from {
    count_grows_by_run(a, b, first, from, min(open, shut - 1), shut - 1)
  }
}

spec fn is_shut(a: Cage, b: Cage, day: Int) -> Bool {
  has_day(a.periods, day) or has_day(b.periods, day)
}

spec fn has_period(periods: [Period], inner: Period) -> Bool {
  any outer in periods { outer.first <= inner.first and inner.last <= outer.last }
}

spec fn has_day(periods: [Period], day: Int) -> Bool {
  any period in periods { period.first <= day <= period.last }
}

// Periods may overlap, but they're in order by both their ends, so they can be searched by either.
spec fn is_rising(periods: [Period]) -> Bool {
  every later, period in periods {
    every earlier in 0..later {
      periods[earlier].first <= period.first and periods[earlier].last < period.last
    }
  }
}
