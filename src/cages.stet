// The days on which a planting was caged, and those that the cages of two plantings left open.
// Nothing here goes a day at a time, since a period or a bloom may be thousands of years long.
import time { Date, DayNumber }
import ./records { Days }

// A run of days, by their numbers, that includes both its ends.
data Period { first: DayNumber, last: DayNumber }

pub type Cage { periods: List<Period> }
  claim is_rising(@periods)

// The periods may be in any order, and may overlap.
pub fn Cage.new(periods: [Days]) -> Cage {
  claim every day: Date {
    covers(result, day) == any days in periods { days.first <= day <= days.last }
  }

  in_order = periods
    .map(days => Period { first: days.first.day_number(), last: days.last.day_number() })
    .sorted_by(period => period.first)
  var kept = List<Period>()
  for period in in_order {
    if kept.last() is some(previous) and period.last <= previous.last { continue }
    kept.push(period)
  }

  Cage { periods: kept }
}

pub fn Cage.is_used(self) -> Bool { not @periods.is_empty() }

// Returns the first of the days on which neither planting was caged.
pub fn first_open_day(a: Cage, b: Cage, days: Days) -> Date? {
  claim if result is some(open) { days.first <= open <= days.last and is_open(a, b, open) }
  claim every day: Date {
    if days.first <= day <= days.last and is_open(a, b, day) {
      result is some(open) and open <= day
    }
  }

  Date.from_day_number(try first_open(a, b, days.first.day_number(), days.last.day_number()))
}

// Counts the days on which neither planting was caged.
pub fn count_open_days(a: Cage, b: Cage, days: Days) -> Int {
  last = days.last.day_number()
  var day: Int = days.first.day_number(), count = 0
  while first_open(a, b, day, last) is some(open) {
    day = min(a.next_caged(open, last + 1), b.next_caged(open, last + 1))
    count += day - open
  }

  count
}

fn first_open(a: Cage, b: Cage, first: Int, last: DayNumber) -> DayNumber? {
  var day = first, ours = a.count_ended_before(first), theirs = b.count_ended_before(first)
  while day <= last {
    if a.periods.get(ours) is some(period) and period.first <= day {
      day = max(day, period.last + 1)
      ours += 1
    } else if b.periods.get(theirs) is some(period) and period.first <= day {
      day = max(day, period.last + 1)
      theirs += 1
    } else {
      return day
    }
  }

  none
}

// Returns the first caged day after one that was open, or `limit` if that's earlier.
fn Cage.next_caged(self, open: Int, limit: Int) -> Int {
  period = @periods.get(@count_ended_before(open)) else return limit
  min(period.first, limit)
}

fn Cage.count_ended_before(self, day: Int) -> Size {
  @periods.partition_point(period => period.last < day)
}

// ## What a cage means

pub spec fn covers(cage: Cage, day: Date) -> Bool { has_day(cage.periods, day.day_number()) }

pub spec fn is_open(a: Cage, b: Cage, day: Date) -> Bool {
  not covers(a, day) and not covers(b, day)
}

spec fn has_day(periods: [Period], day: Int) -> Bool {
  any period in periods { period.first <= day <= period.last }
}

// Periods may overlap, but they're in order by both their ends, so they can be searched by either.
spec fn is_rising(periods: [Period]) -> Bool {
  every later, period in periods {
    every earlier in 0..later {
      periods[earlier].first <= period.first and periods[earlier].last < period.last
    }
  }
}
