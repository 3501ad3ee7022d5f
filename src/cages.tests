import ./records { all_days }

// Few enough days that periods often touch and overlap. They include a leap day.
type Offset = Int where 0 <= it <= 11

fn day_at(offset: Int) -> Date { Date.from_day_number(19_777 + offset) }

fn days_of(ends: (Offset, Offset)) -> Days {
  Days { first: day_at(min(ends.0, ends.1)), last: day_at(max(ends.0, ends.1)) }
}

test "the open days are those that a day-by-day search finds" (
  ours: List<(Offset, Offset)>,
  theirs: List<(Offset, Offset)>,
) {
  a = ours.map(ends => days_of(ends))
  b = theirs.map(ends => days_of(ends))
  for first in 0..=11 {
    for last in first..=11 {
      days = days_of((first, last))
      open = days.first.through(days.last)
        .filter(day => not (a + b).any(period => period.first <= day <= period.last))
      expect first_open_day(Cage(a), Cage(b), days) == open.first()
      expect count_open_days(Cage(a), Cage(b), days) == open.size
    }
  }
}

test "a period may reach either end of the calendar" {
  expect first_open_day(Cage([]), Cage([]), all_days) == all_days.first
  expect count_open_days(Cage([]), Cage([]), all_days) == 3_652_425
  expect first_open_day(Cage([]), Cage([all_days]), all_days) is none

  before = Cage([Days { ..all_days, last: day_at(0) }])
  after = Cage([Days { ..all_days, first: day_at(2) }])
  expect first_open_day(before, after, all_days) == day_at(1)
  expect count_open_days(before, after, all_days) == 1
}
