// impact.stet compares the calendar with one that has a proposal's terms added. This shows that
// only the terms matter, and which nights and patterns they can't affect.
import time { Date }
import ./figures { Figures, Stay }
import ./figures_meaning { are_true, is_whole }
import ./impact_meaning { nights_lost }
import ./schedule { Agreement, Pattern, Terms }
import ./schedule_meaning { decides_a_night, holds, home_on_day, is_from_a_pattern, is_unreplaced }

// `b` begins with the terms of `a`.
proof fn what_holds_decides(a: [Agreement], b: [Agreement], night: Date) {
  require a.size <= b.size and every i in 0..a.size { a[i].terms == b[i].terms }
  require every i in 0..b.size { holds(a, i, night) == holds(b, i, night) }
  claim schedule.night_on(a, night) == schedule.night_on(b, night)
}

pub proof fn only_terms_matter(
  counted: Figures,
  a: [Agreement],
  b: [Agreement],
  from: Date,
  to: Date,
) {
  require a.map(it => it.terms) == b.map(it => it.terms) and are_true(counted, a, from, to)
  claim are_true(counted, b, from, to)

  prove a.size == b.size and every i in 0..a.size { a[i].terms == b[i].terms }
  prove every night: Date { schedule.home_on(a, night) == schedule.home_on(b, night) } by {
    what_holds_decides(a, b, night)
  }

  prove every day: Int { home_on_day(a, day) == home_on_day(b, day) }
}

pub spec fn agree_until(a: [Agreement], b: [Agreement], starts: Date) -> Bool {
  every night: Date {
    if night < starts { schedule.home_on(a, night) == schedule.home_on(b, night) }
  }
}

pub proof fn earlier_nights_stay(before: [Agreement], after: [Agreement], terms: Terms) {
  require after.map(it => it.terms) == before.map(it => it.terms) + [terms]
  claim agree_until(before, after, terms.first_night())

  prove after.size == before.size + 1 and after[before.size].terms == terms
  prove every i in 0..before.size { before[i].terms == after[i].terms }
  prove every night: Date {
    if night < terms.first_night() {
      schedule.home_on(before, night) == schedule.home_on(after, night)
    }
  } by {
    what_holds_decides(before, after, night)
  }
}

pub proof fn only_later_nights_are_lost(
  stay: Stay,
  before: [Agreement],
  after: [Agreement],
  starts: Date,
) {
  require agree_until(before, after, starts) and is_whole(stay, before)
  claim if nights_lost(stay, after) > 0 {
    starts.day_number() < stay.first.day_number() + stay.nights
  }

  start = stay.first.day_number()
  if start + stay.nights <= starts.day_number() {
    prove every day in start..start + stay.nights { home_on_day(after, day) == stay.home }
  }
}

// A pattern that loses all its nights is in force from the new one's first night or later, and
// decides none before that.
pub proof fn a_lost_pattern_is_replaced(
  before: [Agreement],
  after: [Agreement],
  proposed: Pattern,
  position: Int,
) {
  require after.map(it => it.terms) == before.map(it => it.terms) + [Terms.pattern(proposed)]
  require 0 <= position < before.size and before[position].terms is :pattern(_)
  require decides_a_night(before, position) and not decides_a_night(after, position)
  claim if before[position].terms is :pattern(it) {
    is_unreplaced(before, position, max(it.starts, proposed.starts)) and every night: Date {
      if it.starts <= night < proposed.starts { not is_from_a_pattern(before, night) }
    }
  }

  prove after.size == before.size + 1 and after[before.size].terms == :pattern(proposed)
  prove every i in 0..before.size { before[i].terms == after[i].terms }
  prove every night: Date {
    if night < proposed.starts {
      schedule.night_on(before, night) == schedule.night_on(after, night)
    }
  } by {
    what_holds_decides(before, after, night)
  }
}
