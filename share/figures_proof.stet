// figures.stet counts along a list of nights. This shows that doing so gives the calendar's figures
// and stays.
import time { Date }
import ./figures { Stay }
import ./figures_meaning { are_all_at, is_handover, is_longest_stay, is_whole, reaches_into }
import ./homes { Home }
import ./schedule { Agreement }
import ./schedule_meaning { home_on_day, lists_nights }

pub spec fn handovers_in(nights: [Home?]) -> Int {
  if nights.size < 2 { return 0 }
  last = nights.size - 1
  handovers_in(nights[..last]) + Int(is_handover(nights[last - 1], nights[last]))
}

// Counting along part of a list of nights is the same as counting over their days.
pub proof fn counts_match(
  nights: [Home?],
  agreements: [Agreement],
  first: Int,
  low: Int,
  high: Int,
) {
  require lists_nights(nights, agreements, first) and 1 <= low <= high <= nights.size

  spec days = range_list(first + low, first + high)
  claim nights[low..high].count(it => it == Home.first)
    == days.count(day => home_on_day(agreements, day) == :first)
  claim nights[low..high].count(it => it == Home.second)
    == days.count(day => home_on_day(agreements, day) == :second)
  claim handovers_in(nights[low - 1..high]) == days.count(
    day => is_handover(home_on_day(agreements, day - 1), home_on_day(agreements, day))
  )

  if low < high { counts_match(nights, agreements, first, low, high - 1) }
}

pub spec fn is_run(nights: [Home?], home: Home, start: Int, end: Int) -> Bool {
  0 <= start <= end <= nights.size and every i in start..end { nights[i] == home }
}

pub spec fn has_no_run_over(nights: [Home?], home: Home, size: Int) -> Bool {
  every start in 0..=nights.size {
    every end in start..=nights.size {
      if is_run(nights, home, start, end) { end - start <= size }
    }
  }
}

pub spec fn is_longest_in_list(found: Stay?, nights: [Home?], first: Date, home: Home) -> Bool {
  stay = found else return has_no_run_over(nights, home, 0)
  start = stay.first.day_number() - first.day_number()
  stay.home == home
    and stay.nights > 0
    and is_run(nights, home, start, start + stay.nights)
    and has_no_run_over(nights, home, stay.nights)
}

// The days from `first` to `last` are the period, with just the rest of the stay at each end.
pub spec fn widens_to_whole_stays(
  agreements: [Agreement],
  from: Date,
  to: Date,
  first: Int,
  last: Int,
) -> Bool {
  begins_whole = match home_on_day(agreements, from.day_number()) {
    some(home) => are_all_at(agreements, home, first, from.day_number())
      and home_on_day(agreements, first - 1) != home
    none => first == from.day_number()
  }

  ends_whole = match home_on_day(agreements, to.day_number()) {
    some(home) => are_all_at(agreements, home, to.day_number(), last)
      and home_on_day(agreements, last + 1) != home
    none => last == to.day_number()
  }

  begins_whole and ends_whole
}

// No stay that reaches into the period crosses an end of the widened list.
pub proof fn longest_in_list_is_longest(
  found: Stay?,
  nights: [Home?],
  begins: Date,
  home: Home,
  agreements: [Agreement],
  from: Date,
  to: Date,
) {
  spec low = begins.day_number()
  spec high = low + nights.size - 1

  require from.day_number() <= to.day_number()
  require lists_nights(nights, agreements, low)
  require widens_to_whole_stays(agreements, from, to, low, high)
  require is_longest_in_list(found, nights, begins, home)

  claim is_longest_stay(found, agreements, home, from, to)

  prove every day in low..=high { home_on_day(agreements, day) == nights[day - low] }
  prove every first: Int {
    every last: Int {
      if are_all_at(agreements, home, first, last)
          and first <= to.day_number()
          and from.day_number() <= last {
        last - first + 1 <= (found?.nights else 0)
      }
    }
  } by {
    prove low <= first
    prove last <= high
    prove is_run(nights, home, first - low, last - low + 1)
  }

  if found is some(stay) {
    start = stay.first.day_number() - low
    end = start + stay.nights
    prove not is_run(nights, home, start - 1, end) and not is_run(nights, home, start, end + 1)
    prove are_all_at(agreements, home, low + start, low + end - 1)

    // The run can't be made longer at either end, so it's a whole stay.
    prove home_on_day(agreements, low + start - 1) != home
    prove home_on_day(agreements, low + end) != home
    prove is_whole(stay, agreements)
    prove reaches_into(stay, from, to)
  }
}

pub spec fn includes(stay: Stay, day: Int) -> Bool {
  stay.first.day_number() <= day < stay.first.day_number() + stay.nights
}

pub spec fn are_in_order(stays: [Stay]) -> Bool {
  every i in 0..stays.size {
    every j in 0..i { stays[j].first.day_number() < stays[i].first.day_number() }
  }
}

pub proof fn a_night_has_one_stay(a: Stay, b: Stay, agreements: [Agreement], day: Int) {
  require is_whole(a, agreements)
    and is_whole(b, agreements)
    and includes(a, day)
    and includes(b, day)
  claim a == b
}
