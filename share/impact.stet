// What a proposal would do to the children's nights. The page previews a draft with this, and the
// server uses it for the figures that the other parent answers.
import time { Date }
import ./clashes { Clash }
import ./dates { shifted }
import ./endless { is_endless }
import ./figures { Figures, Stay }
import ./figures_meaning { are_true, reaches_into }
import ./holidays { Turn }
import ./homes { Home }
import ./impact_meaning {
  are_measured, are_the_broken_stays, comes_true, has_a_swapped_night, is_broken_up,
  name_the_lost_patterns, surrounds, surrounds_its_turn,
}
import ./impact_proof {
  a_lost_pattern_is_replaced, agree_until, earlier_nights_stay, only_later_nights_are_lost,
  only_terms_matter,
}
import ./layers
import ./schedule { Agreement, Pattern, Terms, supposing }
import ./schedule_meaning { decides_a_night, is_from_a_pattern, shuts_a_home_out }

const nights_around_a_swap = 14
pub const turns_to_show = 4

// Twelve weeks hold a whole number of cycles of any pattern.
const nights_of_a_pattern = 84

// A pattern can make a long stay beside any swap or holiday. Three years reach past every swap.
const days_to_check_a_pattern = 1096

// A stay that the proposal makes or lengthens, beyond the `usual` longest in the pattern. It's
// listed by itself, since a longer stay nearby would hide it in the figures.
pub data LongStay { stay: Stay, usual: Int }

// A new pattern keeps the children at `home` for longer than the old one, in every cycle. A swap
// that's already agreed would hide that too.
pub data LongerRoutine { home: Home, before: Int, after: Int }

// An agreed pattern that would be left with no night, which may be long after the period that's
// counted. The `longer_routines` compare the new pattern with this one, unless this is in force on
// its first night, when the Impact's own do.
pub data CanceledPattern { starts: Date, longer_routines: List<LongerRoutine> }

// A stay, as it is now, that has a swapped night and would lose nights to a new pattern. A swap
// names only the nights that it moves, so the rest of a trip can be left to the pattern.
pub data BrokenStay { stay: Stay, nights_lost: Int }

// The figures over some nights, without the proposal and with it. `before` is none for a calendar's
// first pattern. `turn` is the turn of a holiday that the nights lie around, if any.
pub data Period { turn: Turn?, from: Date, to: Date, before: Figures?, after: Figures }

// If `is_endless`, there's no stay to measure, and the lists are empty.
pub data Impact {
  is_endless: Bool = false,
  periods: List<Period> = [],
  kept_by_swaps: List<Clash> = [],
  moved_from_holidays: List<Clash> = [],
  broken_stays: List<BrokenStay> = [],
  long_stays: List<LongStay> = [],
  longer_routines: List<LongerRoutine> = [],
  canceled_patterns: List<CanceledPattern> = [],
}

// Whether a parent is shown the same for both. A clash's `source` isn't shown, and moves if it was
// forecast behind a proposal that's then withdrawn.
pub fn Impact.reads_like(self, other: Impact) -> Bool {
  without_sources(self) == without_sources(other)
}

fn without_sources(effect: Impact) -> Impact {
  Impact {
    ..effect,
    kept_by_swaps: effect.kept_by_swaps.map(it => Clash { ..it, source: 0 }),
    moved_from_holidays: effect.moved_from_holidays.map(it => Clash { ..it, source: 0 }),
  }
}

pub fn of(before: [Agreement], terms: Terms) -> Impact {
  claim result.is_endless == shuts_a_home_out(supposing(before, terms), terms)
  claim if not result.is_endless { are_measured(result.periods, before, terms) }

  // No pattern breaks up an agreed stay without a warning, however far ahead that is.
  claim if terms is :pattern(_) and not result.is_endless {
    are_the_broken_stays(result.broken_stays, before, supposing(before, terms))
  } else {
    result.broken_stays.is_empty()
  }

  // Nor does one take every night from an agreed pattern without naming it.
  claim if terms is :pattern(_) and not result.is_endless {
    name_the_lost_patterns(result.canceled_patterns, before, supposing(before, terms))
  }

  // This comes first, since the search for the end of such a stay would never stop.
  if is_endless(before, terms) { return Impact { is_endless: true } }

  after = supposing(before, terms)
  proof earlier_nights_stay(before, after, terms)
  periods = periods_of(before, terms)
  nights = nights_to_check(terms, periods)
  Impact {
    periods,
    kept_by_swaps: clashes.kept_by_swaps(before, terms, nights),
    moved_from_holidays: clashes.moved_from_holidays(before, terms, nights),
    broken_stays: if terms is :pattern(it) { broken_stays(before, after, it.starts) } else { [] },
    long_stays: long_stays(before, after, nights),
    longer_routines: longer_routines(before, terms),
    canceled_patterns: canceled_patterns(before, terms),
  }
}

fn periods_of(before: [Agreement], terms: Terms) -> List<Period> {
  claim are_measured(result, before, terms)

  match terms {
    :pattern(it) => [measure(before, terms, it.starts, shifted(it.starts, nights_of_a_pattern - 1))]
    :swap(moves) => [measure_around(before, terms, moves[0].night, moves[moves.size - 1].night)]
    :holiday(it) => measure_turns(before, terms, it.turns_from(terms.first_night(), turns_to_show))
    :holiday_end(it) => measure_turns(
      before,
      terms,
      schedule.remaining_turns(before, it.holiday, it.from, turns_to_show),
    )
  }
}

fn measure_turns(before: [Agreement], terms: Terms, turns: [Turn]) -> List<Period> {
  claim every period in result {
    comes_true(period, before, terms) and surrounds_its_turn(period, before)
  }

  turns.map(turn => Period { ..measure_around(before, terms, turn.first, turn.last()), turn })
}

fn measure_around(before: [Agreement], terms: Terms, first: Date, last: Date) -> Period {
  claim comes_true(result, before, terms) and result.turn is none
  claim every night: Date {
    if first <= night <= last { surrounds(result, night, before) }
  }

  measure(before, terms, shifted(first, -nights_around_a_swap), shifted(last, nights_around_a_swap))
}

fn measure(before: [Agreement], terms: Terms, earliest: Date, to: Date) -> Period {
  claim comes_true(result, before, terms) and result.turn is none and result.to == to
  claim result.from == earliest or every agreed in before {
    if agreed.terms is :pattern(it) { result.from <= it.starts }
  }

  after = supposing(before, terms)
  from = max(earliest, schedule.first_night(after) else earliest)
  counted = figures.between(after, from, to)
  prove every real: List<Agreement> {
    if real.map(it => it.terms) == after.map(it => it.terms) { are_true(counted, real, from, to) }
  } by {
    only_terms_matter(counted, after, real, from, to)
  }

  Period {
    turn: none,
    from,
    to,
    before: if before.is_empty() { none } else { figures.between(before, from, to) },
    after: counted,
  }
}

// The stay that the pattern starts in is always looked at, since its swapped night may be earlier.
fn broken_stays(before: [Agreement], after: [Agreement], starts: Date) -> List<BrokenStay> {
  proved require agree_until(before, after, starts)
  claim are_the_broken_stays(result, before, after)

  last_swapped = schedule.last_swapped_night(before) else return []
  stays = figures.stays_between(before, starts, max(starts, last_swapped))
  prove every stay: Stay {
    if is_broken_up(stay, before, after) { stays.has(stay) }
  } by {
    only_later_nights_are_lost(stay, before, after, starts)

    // It has a lost night from `starts` on, and a swapped one no later than `last_swapped`.
    prove reaches_into(stay, starts, max(starts, last_swapped))
  }

  var found = List<BrokenStay>()
  for i, stay in stays {
    invariant every it in found {
      is_broken_up(it.stay, before, after)
        and it.nights_lost == impact_meaning.nights_lost(it.stay, after)
    }

    invariant every j in 0..i {
      if is_broken_up(stays[j], before, after) { found.any(it => it.stay == stays[j]) }
    }

    invariant every it in found {
      every j in i..stays.size { it.stay.first.day_number() < stays[j].first.day_number() }
    }

    invariant every j in 1..found.size { found[j - 1].stay.first < found[j].stay.first }

    if not includes_a_swap(stay, before) { continue }
    nights_lost = count_lost(stay, after)
    if nights_lost > 0 { found.push(BrokenStay { stay, nights_lost }) }
  }

  found
}

fn includes_a_swap(stay: Stay, agreements: [Agreement]) -> Bool {
  claim result == has_a_swapped_night(stay, agreements)

  last = stay.last()
  agreements.any(
    it => it.terms is :swap(moves) and moves.any(move => stay.first <= move.night <= last)
  )
}

fn count_lost(stay: Stay, after: [Agreement]) -> Int {
  claim result == impact_meaning.nights_lost(stay, after)

  layers.homes_from(after, stay.first, stay.nights).count(it => it == stay.home.other())
}

// The nights that warnings are given for, in date order.
fn nights_to_check(terms: Terms, periods: [Period]) -> List<Date> {
  match terms {
    :pattern(it) => it.starts.through(shifted(it.starts, days_to_check_a_pattern))
    :swap(moves) => moves.map(move => move.night)
    :holiday(_) | :holiday_end(_) =>
      periods.filter_map(it => it.turn).flat_map(it => it.first.through(it.last()))
  }
}

fn long_stays(before: [Agreement], after: [Agreement], nights: [Date]) -> List<LongStay> {
  (some(first), some(last)) = (nights.first(), nights.last()) else return []
  count = time.days_between(first, last) + 1
  (was, now) = (layers.homes_from(before, first, count), layers.homes_from(after, first, count))
  moved =
    nights.filter(it => was[time.days_between(first, it)] != now[time.days_between(first, it)])
  var found = List<LongStay>()
  for stay in figures.stays_between(after, first, last) {
    date = moved.get(moved.partition_point(it => it < stay.first)) else break
    if stay.last() < date { continue }
    pattern = schedule.pattern_on(after, date) else continue
    usual = figures.longest_in_pattern(pattern, stay.home)
    if stay.nights > usual { found.push(LongStay { stay, usual }) }
  }

  found
}

fn longer_routines(agreements: [Agreement], terms: Terms) -> List<LongerRoutine> {
  :pattern(proposed) = terms else return []
  present = schedule.pattern_on(agreements, proposed.starts) else return []
  compare_routines(present, proposed)
}

fn canceled_patterns(before: [Agreement], terms: Terms) -> List<CanceledPattern> {
  claim if terms is :pattern(_) {
    name_the_lost_patterns(result, before, supposing(before, terms))
  }

  :pattern(proposed) = terms else return []
  replaced = schedule.patterns_from(before, proposed.starts)
  lost = replaced.filter(it => not has_a_pattern_night(before, it.starts, proposed.starts))
  prove every position, agreed in before {
    if agreed.terms is :pattern(it)
        and decides_a_night(before, position)
        and not decides_a_night(supposing(before, terms), position) {
      lost.has(it)
    }
  } by {
    a_lost_pattern_is_replaced(before, supposing(before, terms), proposed, position)
  }

  lost.map(it => CanceledPattern {
    starts: it.starts,
    longer_routines: if proposed.starts < it.starts { compare_routines(it, proposed) } else { [] },
  })
}

// Whether a pattern decides any night that's on or after `from`, and before `until`.
fn has_a_pattern_night(agreements: [Agreement], from: Date, until: Date) -> Bool {
  claim if result {
    any night: Date {
      from <= night < until and is_from_a_pattern(agreements, night)
    }
  }

  from.through(until).any(date => {
    date < until
      and schedule.night_on(agreements, date) is some(night)
      and agreements[night.source].terms is :pattern(_)
  })
}

fn compare_routines(replaced: Pattern, proposed: Pattern) -> List<LongerRoutine> {
  routines = Home.all.map(home => LongerRoutine {
    home,
    before: figures.longest_in_pattern(replaced, home),
    after: figures.longest_in_pattern(proposed, home),
  })

  routines.filter(it => it.after > it.before)
}
