// What a proposal's periods and warnings mean, in terms of the calendar without it and with it.
// impact.stet is proved against this, so don't have it share code with that.
import time { Date }
import ./figures { Stay }
import ./figures_meaning { are_true, is_whole, reaches_into }
import ./impact { BrokenStay, CanceledPattern, Period }
import ./schedule { Agreement, Terms }
import ./schedule_meaning { decides_a_night, home_on_day, is_swapped }

// No night of a swap or a turn is left out of the period that's counted, nor are the 14 on either
// side.
pub spec fn are_measured(periods: [Period], before: [Agreement], terms: Terms) -> Bool {
  (every it in periods { comes_true(it, before, terms) }) and match terms {
    :pattern(_) => periods.size == 1
    :swap(moves) => periods.size == 1
      and every move in moves { surrounds(periods[0], move.night, before) }
    :holiday(_) | :holiday_end(_) => every it in periods { surrounds_its_turn(it, before) }
  }
}

pub spec fn surrounds_its_turn(period: Period, agreements: [Agreement]) -> Bool {
  period.turn is some(turn) and every night: Date {
    if turn.includes(night) { surrounds(period, night, agreements) }
  }
}

// The figures are the calendar's now, and as it will be if these terms are agreed next, whoever
// proposed them and whenever.
pub spec fn comes_true(period: Period, before: [Agreement], terms: Terms) -> Bool {
  (period.before is none) == before.is_empty()
    and (if period.before is some(counted) { are_true(counted, before, period.from, period.to) })
    and every real: List<Agreement> {
      if real.map(it => it.terms) == before.map(it => it.terms) + [terms] {
        are_true(period.after, real, period.from, period.to)
      }
    }
}

// The period has the 14 nights on either side of this one, or all of those that the calendar has.
pub spec fn surrounds(period: Period, night: Date, agreements: [Agreement]) -> Bool {
  time.days_between(night, period.to) >= 14
    and (time.days_between(period.from, night) >= 14 or every agreed in agreements {
      if agreed.terms is :pattern(it) { period.from <= it.starts }
    })
}

// There's one for each stay that's broken up and for no other, in date order.
pub spec fn are_the_broken_stays(
  found: [BrokenStay],
  before: [Agreement],
  after: [Agreement],
) -> Bool {
  (every stay: Stay {
    if is_broken_up(stay, before, after) { found.any(it => it.stay == stay) }
  })
    and (every it in found {
      is_broken_up(it.stay, before, after) and it.nights_lost == nights_lost(it.stay, after)
    })
    and every i in 1..found.size { found[i - 1].stay.first < found[i].stay.first }
}

pub spec fn is_broken_up(stay: Stay, before: [Agreement], after: [Agreement]) -> Bool {
  is_whole(stay, before) and has_a_swapped_night(stay, before) and nights_lost(stay, after) > 0
}

pub spec fn has_a_swapped_night(stay: Stay, agreements: [Agreement]) -> Bool {
  any night: Date {
    reaches_into(stay, night, night) and is_swapped(agreements, night)
  }
}

pub spec fn nights_lost(stay: Stay, after: [Agreement]) -> Int {
  start = stay.first.day_number()
  range_list(start, start + stay.nights).count(day => home_on_day(after, day) == stay.home.other())
}

// Each pattern that would lose all of its nights is named, and none is named twice.
pub spec fn name_the_lost_patterns(
  found: [CanceledPattern],
  before: [Agreement],
  after: [Agreement],
) -> Bool {
  (every position, agreed in before {
    if agreed.terms is :pattern(pattern)
        and decides_a_night(before, position)
        and not decides_a_night(after, position) {
      found.any(it => it.starts == pattern.starts)
    }
  }) and every i in 1..found.size { found[i - 1].starts < found[i].starts }
}
