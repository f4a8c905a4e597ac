// What each figure means, in terms of the calendar alone. figures.stet is proved against this, so
// don't have it share code with that.
import time { Date }
import ./figures { Figures, Stay }
import ./homes { Home }
import ./schedule { Agreement }
import ./schedule_meaning { home_on_day }

pub spec fn are_true(counted: Figures, agreements: [Agreement], from: Date, to: Date) -> Bool {
  days = range_list(from.day_number(), to.day_number() + 1)
  counted.first.nights == days.count(day => home_on_day(agreements, day) == :first)
    and counted.second.nights == days.count(day => home_on_day(agreements, day) == :second)
    and counted.handovers == days.count(
      day => is_handover(home_on_day(agreements, day - 1), home_on_day(agreements, day))
    )
    and is_longest_stay(counted.first.longest_away, agreements, :second, from, to)
    and is_longest_stay(counted.second.longest_away, agreements, :first, from, to)
}

pub spec fn is_handover(night_before: Home?, night: Home?) -> Bool {
  night_before is not none and night is not none and night != night_before
}

// It's a whole stay at that home with a night in the period, and no longer run of nights there has
// one.
pub spec fn is_longest_stay(
  found: Stay?,
  agreements: [Agreement],
  home: Home,
  from: Date,
  to: Date,
) -> Bool {
  (if found is some(stay) {
    stay.home == home and is_whole(stay, agreements) and reaches_into(stay, from, to)
  })
    and every first: Int {
      every last: Int {
        if are_all_at(agreements, home, first, last)
            and first <= to.day_number()
            and from.day_number() <= last {
          last - first + 1 <= (found?.nights else 0)
        }
      }
    }
}

// Each of its nights is at its home, and the nights on either side aren't.
pub spec fn is_whole(stay: Stay, agreements: [Agreement]) -> Bool {
  start = stay.first.day_number()
  are_all_at(agreements, stay.home, start, start + stay.nights - 1)
    and home_on_day(agreements, start - 1) != stay.home
    and home_on_day(agreements, start + stay.nights) != stay.home
}

pub spec fn reaches_into(stay: Stay, from: Date, to: Date) -> Bool {
  stay.first.day_number() <= to.day_number()
    and from.day_number() < stay.first.day_number() + stay.nights
}

pub spec fn are_all_at(agreements: [Agreement], home: Home, first: Int, last: Int) -> Bool {
  first <= last and every day in first..=last { home_on_day(agreements, day) == home }
}
