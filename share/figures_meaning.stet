// What each figure means, in terms of the calendar alone. figures.stet and impact.stet are proved
// against this, so don't have it share code with those.
import time { Date }
import ./figures { Figures, Stay }
import ./homes { Home }
import ./impact { BrokenStay, CanceledPattern, Period }
import ./schedule { Agreement, Terms }

// No night of a swap or a turn is left out of the period that's counted, nor are the 14 on either
// side.
pub spec fn are_measured(periods: [Period], before: [Agreement], terms: Terms) -> Bool {
  (every it in periods { comes_true(it, before, terms) }) and match terms {
    :pattern(_) => periods.size == 1
    :swap(moves) => periods.size == 1
      and every move in moves { surrounds(periods[0], move.night, before) }
    :holiday(_) | :holiday_end(_) => every it in periods { surrounds_its_turn(it, before) }
  }
}

pub spec fn surrounds_its_turn(period: Period, agreements: [Agreement]) -> Bool {
  period.turn is some(turn) and every night: Date {
    if turn.includes(night) { surrounds(period, night, agreements) }
  }
}

// The figures are the calendar's now, and as it will be if these terms are agreed next, whoever
// proposed them and whenever.
pub spec fn comes_true(period: Period, before: [Agreement], terms: Terms) -> Bool {
  (period.before is none) == before.is_empty()
    and (if period.before is some(counted) { are_true(counted, before, period.from, period.to) })
    and every real: List<Agreement> {
      if real.map(it => it.terms) == before.map(it => it.terms) + [terms] {
        are_true(period.after, real, period.from, period.to)
      }
    }
}

// The period has the 14 nights on either side of this one, or all of those that the calendar has.
pub spec fn surrounds(period: Period, night: Date, agreements: [Agreement]) -> Bool {
  time.days_between(night, period.to) >= 14
    and (time.days_between(period.from, night) >= 14 or every agreed in agreements {
      if agreed.terms is :pattern(it) { period.from <= it.starts }
    })
}

pub spec fn are_true(counted: Figures, agreements: [Agreement], from: Date, to: Date) -> Bool {
  days = range_list(from.day_number(), to.day_number() + 1)
  counted.first.nights == days.count(day => home_on_day(agreements, day) == :first)
    and counted.second.nights == days.count(day => home_on_day(agreements, day) == :second)
    and counted.handovers == days.count(
      day => is_handover(home_on_day(agreements, day - 1), home_on_day(agreements, day))
    )
    and is_longest_stay(counted.first.longest_away, agreements, :second, from, to)
    and is_longest_stay(counted.second.longest_away, agreements, :first, from, to)
}

// Each night is named by its `Date.day_number`.
pub spec fn home_on_day(agreements: [Agreement], day: Int) -> Home? {
  schedule.home_on(agreements, time.date_of_epoch_day(day))
}

pub spec fn is_handover(night_before: Home?, night: Home?) -> Bool {
  night_before is not none and night is not none and night != night_before
}

// It's a whole stay at that home with a night in the period, and no longer run of nights there has
// one.
pub spec fn is_longest_stay(
  found: Stay?,
  agreements: [Agreement],
  home: Home,
  from: Date,
  to: Date,
) -> Bool {
  (if found is some(stay) {
    stay.home == home and is_whole(stay, agreements) and reaches_into(stay, from, to)
  })
    and every first: Int {
      every last: Int {
        if are_all_at(agreements, home, first, last)
            and first <= to.day_number()
            and from.day_number() <= last {
          last - first + 1 <= (found?.nights else 0)
        }
      }
    }
}

// Each of its nights is at its home, and the nights on either side aren't.
pub spec fn is_whole(stay: Stay, agreements: [Agreement]) -> Bool {
  start = stay.first.day_number()
  are_all_at(agreements, stay.home, start, start + stay.nights - 1)
    and home_on_day(agreements, start - 1) != stay.home
    and home_on_day(agreements, start + stay.nights) != stay.home
}

pub spec fn reaches_into(stay: Stay, from: Date, to: Date) -> Bool {
  stay.first.day_number() <= to.day_number()
    and from.day_number() < stay.first.day_number() + stay.nights
}

pub spec fn are_all_at(agreements: [Agreement], home: Home, first: Int, last: Int) -> Bool {
  first <= last and every day in first..=last { home_on_day(agreements, day) == home }
}

// There's one for each stay that's broken up and for no other, in date order.
pub spec fn are_the_broken_stays(
  found: [BrokenStay],
  before: [Agreement],
  after: [Agreement],
) -> Bool {
  (every stay: Stay {
    if is_broken_up(stay, before, after) { found.any(it => it.stay == stay) }
  })
    and (every it in found {
      is_broken_up(it.stay, before, after) and it.nights_lost == nights_lost(it.stay, after)
    })
    and every i in 1..found.size { found[i - 1].stay.first < found[i].stay.first }
}

// Each pattern that would lose all of its nights is named, and none is named twice.
pub spec fn name_the_lost_patterns(
  found: [CanceledPattern],
  before: [Agreement],
  after: [Agreement],
) -> Bool {
  (every position, agreed in before {
    if agreed.terms is :pattern(pattern)
        and decides_a_night(before, position)
        and not decides_a_night(after, position) {
      found.any(it => it.starts == pattern.starts)
    }
  }) and every i in 1..found.size { found[i - 1].starts < found[i].starts }
}

pub spec fn decides_a_night(agreements: [Agreement], position: Int) -> Bool {
  any night: Date { schedule.night_on(agreements, night)?.source == position }
}

pub spec fn is_from_a_pattern(agreements: [Agreement], night: Date) -> Bool {
  schedule.night_on(agreements, night) is some(it) and agreements[it.source].terms is :pattern(_)
}

pub spec fn is_broken_up(stay: Stay, before: [Agreement], after: [Agreement]) -> Bool {
  is_whole(stay, before) and has_a_swapped_night(stay, before) and nights_lost(stay, after) > 0
}

pub spec fn has_a_swapped_night(stay: Stay, agreements: [Agreement]) -> Bool {
  any night: Date {
    reaches_into(stay, night, night) and is_swapped(agreements, night)
  }
}

pub spec fn is_swapped(agreements: [Agreement], night: Date) -> Bool {
  any agreed in agreements {
    agreed.terms is :swap(_) and agreed.terms.home_on(night) is not none
  }
}

pub spec fn is_in_a_holiday(agreements: [Agreement], night: Date) -> Bool {
  any i in 0..agreements.size {
    agreements[i].terms is :holiday(_) and holds(agreements, i, night)
  }
}

// The agreement at that position gives the night a home, and isn't a holiday that has ended by
// then.
pub spec fn holds(agreements: [Agreement], position: Int, night: Date) -> Bool {
  0 <= position < agreements.size
    and agreements[position].terms.home_on(night) is not none
    and (agreements[position].terms is not :holiday(_) or every i in position + 1..agreements.size {
      if agreements[i].terms is :holiday_end(end) and end.holiday == position { night < end.from }
    })
}

pub spec fn nights_lost(stay: Stay, after: [Agreement]) -> Int {
  start = stay.first.day_number()
  range_list(start, start + stay.nights).count(day => home_on_day(after, day) == stay.home.other())
}

// The terms reach into every later year, and one home has all 40 years from four after they begin.
pub spec fn shuts_a_home_out(after: [Agreement], terms: Terms) -> Bool {
  start = terms.first_night().day_number() + 4 * 365 + 1
  (terms is :pattern(_) | :holiday_end(_) or (terms is :holiday(it) and it.timing is not :once(_)))
    and every day in start..start + 40 * 365 + 10 {
      home_on_day(after, day) == home_on_day(after, start)
    }
}
