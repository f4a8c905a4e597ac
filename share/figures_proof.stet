// figures.stet counts along a list of nights. This shows that doing so gives the calendar's
// figures.
import time { Date }
import ./figures { Figures, Stay }
import ./figures_meaning {
  are_all_at, are_true, decides_a_night, is_from_a_pattern, holds, home_on_day, is_handover,
  is_longest_stay, is_whole, nights_lost, reaches_into,
}
import ./homes { Home }
import ./schedule { Agreement, Pattern, Terms, is_unreplaced }

pub spec fn lists_nights(nights: [Home?], agreements: [Agreement], first: Int) -> Bool {
  every i in 0..nights.size { nights[i] == home_on_day(agreements, first + i) }
}

pub spec fn handovers_in(nights: [Home?]) -> Int {
  if nights.size < 2 { return 0 }
  last = nights.size - 1
  handovers_in(nights[..last]) + Int(is_handover(nights[last - 1], nights[last]))
}

// Counting along part of a list of nights is the same as counting over their days.
pub proof fn counts_match(
  nights: [Home?],
  agreements: [Agreement],
  first: Int,
  low: Int,
  high: Int,
) {
  require lists_nights(nights, agreements, first) and 1 <= low <= high <= nights.size

  spec days = range_list(first + low, first + high)
  claim nights[low..high].count(it => it == Home.first)
    == days.count(day => home_on_day(agreements, day) == :first)
  claim nights[low..high].count(it => it == Home.second)
    == days.count(day => home_on_day(agreements, day) == :second)
  claim handovers_in(nights[low - 1..high]) == days.count(
    day => is_handover(home_on_day(agreements, day - 1), home_on_day(agreements, day))
  )

  if low < high { counts_match(nights, agreements, first, low, high - 1) }
}

pub spec fn is_run(nights: [Home?], home: Home, start: Int, end: Int) -> Bool {
  0 <= start <= end <= nights.size and every i in start..end { nights[i] == home }
}

pub spec fn has_no_run_over(nights: [Home?], home: Home, size: Int) -> Bool {
  every start in 0..=nights.size {
    every end in start..=nights.size {
      if is_run(nights, home, start, end) { end - start <= size }
    }
  }
}

pub spec fn is_longest_in_list(found: Stay?, nights: [Home?], first: Date, home: Home) -> Bool {
  stay = found else return has_no_run_over(nights, home, 0)
  start = stay.first.day_number() - first.day_number()
  stay.home == home
    and stay.nights > 0
    and is_run(nights, home, start, start + stay.nights)
    and has_no_run_over(nights, home, stay.nights)
}

// The days from `first` to `last` are the period, with just the rest of the stay at each end.
pub spec fn widens_to_whole_stays(
  agreements: [Agreement],
  from: Date,
  to: Date,
  first: Int,
  last: Int,
) -> Bool {
  begins_whole = match home_on_day(agreements, from.day_number()) {
    some(home) => are_all_at(agreements, home, first, from.day_number())
      and home_on_day(agreements, first - 1) != home
    none => first == from.day_number()
  }

  ends_whole = match home_on_day(agreements, to.day_number()) {
    some(home) => are_all_at(agreements, home, to.day_number(), last)
      and home_on_day(agreements, last + 1) != home
    none => last == to.day_number()
  }

  begins_whole and ends_whole
}

// No stay that reaches into the period crosses an end of the widened list.
pub proof fn longest_in_list_is_longest(
  found: Stay?,
  nights: [Home?],
  begins: Date,
  home: Home,
  agreements: [Agreement],
  from: Date,
  to: Date,
) {
  spec low = begins.day_number()
  spec high = low + nights.size - 1

  require from.day_number() <= to.day_number()
  require lists_nights(nights, agreements, low)
  require widens_to_whole_stays(agreements, from, to, low, high)
  require is_longest_in_list(found, nights, begins, home)

  claim is_longest_stay(found, agreements, home, from, to)

  prove every day in low..=high { home_on_day(agreements, day) == nights[day - low] }
  prove every first: Int {
    every last: Int {
      if are_all_at(agreements, home, first, last)
          and first <= to.day_number()
          and from.day_number() <= last {
        last - first + 1 <= (found?.nights else 0)
      }
    }
  } by {
    prove low <= first
    prove last <= high
    prove is_run(nights, home, first - low, last - low + 1)
  }

  if found is some(stay) {
    start = stay.first.day_number() - low
    end = start + stay.nights
    prove not is_run(nights, home, start - 1, end) and not is_run(nights, home, start, end + 1)
    prove are_all_at(agreements, home, low + start, low + end - 1)
    prove home_on_day(agreements, low + start - 1) != home
    prove home_on_day(agreements, low + end) != home
    prove is_whole(stay, agreements)
    prove reaches_into(stay, from, to)
  }
}

// `b` begins with the terms of `a`.
pub proof fn what_holds_decides(a: [Agreement], b: [Agreement], night: Date) {
  require a.size <= b.size and every i in 0..a.size { a[i].terms == b[i].terms }
  require every i in 0..b.size { holds(a, i, night) == holds(b, i, night) }
  claim schedule.night_on(a, night) == schedule.night_on(b, night)
}

pub proof fn only_terms_matter(
  counted: Figures,
  a: [Agreement],
  b: [Agreement],
  from: Date,
  to: Date,
) {
  require a.map(it => it.terms) == b.map(it => it.terms) and are_true(counted, a, from, to)
  claim are_true(counted, b, from, to)

  prove a.size == b.size and every i in 0..a.size { a[i].terms == b[i].terms }
  prove every night: Date { schedule.home_on(a, night) == schedule.home_on(b, night) } by {
    what_holds_decides(a, b, night)
  }

  prove every day: Int { home_on_day(a, day) == home_on_day(b, day) }
}

pub spec fn includes(stay: Stay, day: Int) -> Bool {
  stay.first.day_number() <= day < stay.first.day_number() + stay.nights
}

pub spec fn are_in_order(stays: [Stay]) -> Bool {
  every i in 0..stays.size {
    every j in 0..i { stays[j].first.day_number() < stays[i].first.day_number() }
  }
}

pub proof fn a_night_has_one_stay(a: Stay, b: Stay, agreements: [Agreement], day: Int) {
  require is_whole(a, agreements)
    and is_whole(b, agreements)
    and includes(a, day)
    and includes(b, day)
  claim a == b
}

pub spec fn agree_until(a: [Agreement], b: [Agreement], starts: Date) -> Bool {
  every night: Date {
    if night < starts { schedule.home_on(a, night) == schedule.home_on(b, night) }
  }
}

pub proof fn earlier_nights_stay(before: [Agreement], after: [Agreement], terms: Terms) {
  require after.map(it => it.terms) == before.map(it => it.terms) + [terms]
  claim agree_until(before, after, terms.first_night())

  prove after.size == before.size + 1 and after[before.size].terms == terms
  prove every i in 0..before.size { before[i].terms == after[i].terms }
  prove every night: Date {
    if night < terms.first_night() {
      schedule.home_on(before, night) == schedule.home_on(after, night)
    }
  } by {
    what_holds_decides(before, after, night)
  }
}

pub proof fn only_later_nights_are_lost(
  stay: Stay,
  before: [Agreement],
  after: [Agreement],
  starts: Date,
) {
  require agree_until(before, after, starts) and is_whole(stay, before)
  claim if nights_lost(stay, after) > 0 {
    starts.day_number() < stay.first.day_number() + stay.nights
  }

  start = stay.first.day_number()
  if start + stay.nights <= starts.day_number() {
    prove every day in start..start + stay.nights { home_on_day(after, day) == stay.home }
  }
}

// A pattern that loses all its nights is in force from the new one's first night or later, and
// decides none before that.
pub proof fn a_lost_pattern_is_replaced(
  before: [Agreement],
  after: [Agreement],
  proposed: Pattern,
  position: Int,
) {
  require after.map(it => it.terms) == before.map(it => it.terms) + [Terms.pattern(proposed)]
  require 0 <= position < before.size and before[position].terms is :pattern(_)
  require decides_a_night(before, position) and not decides_a_night(after, position)
  claim if before[position].terms is :pattern(it) {
    is_unreplaced(before, position, max(it.starts, proposed.starts)) and every night: Date {
      if it.starts <= night < proposed.starts { not is_from_a_pattern(before, night) }
    }
  }

  prove after.size == before.size + 1 and after[before.size].terms == :pattern(proposed)
  prove every i in 0..before.size { before[i].terms == after[i].terms }
  prove every night: Date {
    if night < proposed.starts {
      schedule.night_on(before, night) == schedule.night_on(after, night)
    }
  } by {
    what_holds_decides(before, after, night)
  }
}
