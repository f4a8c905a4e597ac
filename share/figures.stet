// Counts nights, handovers and time away over a period.
import time { Date }
import ./dates { shifted }
import ./figures_meaning { are_all_at, are_true, home_on_day, is_whole, reaches_into }
import ./figures_proof {
  a_night_has_one_stay, are_in_order, counts_match, handovers_in, has_no_run_over, includes,
  is_longest_in_list, is_run, lists_nights, longest_in_list_is_longest, widens_to_whole_stays,
}
import ./homes { Home }
import ./schedule { Agreement, Pattern }

// Nights in a row at one home, which the children spend away from the other parent.
pub data Stay { home: Home, first: Date, nights: Int }

pub fn Stay.last(self) -> Date { shifted(@first, @nights - 1) }

pub data HomeFigures { nights: Int, longest_away: Stay? }
pub data Figures { first: HomeFigures, second: HomeFigures, handovers: Int }

pub fn Figures.at(self, home: Home) -> HomeFigures {
  if home is :first { @first } else { @second }
}

// The period includes both `from` and `to`. A stay that runs past either is counted whole, since
// cutting it short would understate the time away.
pub fn between(agreements: [Agreement], from: Date, to: Date) -> Figures {
  require from <= to
  claim are_true(result, agreements, from, to)

  start = shifted(stay_around(agreements, from)?.first else from, -1)
  end = stay_around(agreements, to)?.last() else to
  widened = start.through(end).map(date => schedule.home_on(agreements, date))
  (low, high) = (time.days_between(start, from), time.days_between(start, to) + 1)

  prove 1 <= low < high <= widened.size
  prove lists_nights(widened, agreements, start.day_number())
  proof counts_match(widened, agreements, start.day_number(), low, high)

  // The extra night at the start only shows whether the period begins with a handover.
  (period, whole_stays) = (widened[low..high], widened[1..])
  stays_begin = shifted(start, 1)
  prove lists_nights(whole_stays, agreements, stays_begin.day_number())
  prove widens_to_whole_stays(agreements, from, to, stays_begin.day_number(), end.day_number())
  (at_first, at_second) = (
    longest_stay(whole_stays, stays_begin, :first),
    longest_stay(whole_stays, stays_begin, :second),
  )

  proof longest_in_list_is_longest(at_first, whole_stays, stays_begin, :first, agreements, from, to)
  proof longest_in_list_is_longest(
    at_second, whole_stays, stays_begin, :second, agreements, from, to,
  )
  Figures {
    first: HomeFigures { nights: period.count(it => it == Home.first), longest_away: at_second },
    second: HomeFigures { nights: period.count(it => it == Home.second), longest_away: at_first },
    handovers: count_handovers(widened[low - 1..high]),
  }
}

fn longest_stay(nights: [Home?], first: Date, home: Home) -> Stay? {
  claim is_longest_in_list(result, nights, first, home)

  run = longest_run(nights, home)
  if run.size == 0 { return none }
  Stay { home, first: shifted(first, run.start), nights: run.size }
}

fn count_handovers(nights: [Home?]) -> Int {
  claim result == handovers_in(nights)

  var count = 0
  for i in 1..nights.size {
    invariant count == handovers_in(nights[..min(i, nights.size)])

    if nights[i - 1] is some(home) and nights[i] == home.other() { count += 1 }
  }

  count
}

// Both searches end, since a calendar has a first night and every pattern uses both homes.
pub fn stay_around(agreements: [Agreement], date: Date) -> Stay? {
  claim (result is none) == (schedule.home_on(agreements, date) is none)
  claim if result is some(stay) {
    is_whole(stay, agreements) and reaches_into(stay, date, date)
  }

  home = try schedule.home_on(agreements, date)
  var first = date, last = date
  while schedule.home_on(agreements, shifted(first, -1)) == home {
    invariant are_all_at(agreements, home, first.day_number(), date.day_number())

    first = shifted(first, -1)
  }

  while schedule.home_on(agreements, shifted(last, 1)) == home {
    invariant are_all_at(agreements, home, date.day_number(), last.day_number())

    last = shifted(last, 1)
  }

  Stay { home, first, nights: time.days_between(first, last) + 1 }
}

// Each stay that has a night in the period.
pub fn stays_between(agreements: [Agreement], from: Date, to: Date) -> List<Stay> {
  claim every it in result { is_whole(it, agreements) }
  claim are_in_order(result)
  claim every stay: Stay {
    if from <= to and is_whole(stay, agreements) and reaches_into(stay, from, to) {
      result.has(stay)
    }
  }

  var stays = List<Stay>()
  for i, date in from.through(to) {
    invariant every it in stays {
      is_whole(it, agreements) and it.first.day_number() < from.day_number() + i
    }

    invariant are_in_order(stays)
    invariant every day in from.day_number()..from.day_number() + i {
      home_on_day(agreements, day) is none or stays.any(it => includes(it, day))
    }

    if stays.last() is some(latest) and date <= latest.last() { continue }
    if stay_around(agreements, date) is some(found) { stays.push(found) }
  }

  prove every stay: Stay {
    if from <= to and is_whole(stay, agreements) and reaches_into(stay, from, to) {
      stays.has(stay)
    }
  } by {
    day = max(stay.first.day_number(), from.day_number())
    prove home_on_day(agreements, day) == stay.home
    prove stays.any(it => includes(it, day))
    prove every it in stays {
      if includes(it, day) { it == stay }
    } by {
      a_night_has_one_stay(it, stay, agreements, day)
    }
  }

  stays
}

// The longest stay that a pattern gives a home by itself, which may span the end of its cycle.
pub fn longest_in_pattern(pattern: Pattern, home: Home) -> Int {
  once = pattern.cycle.map(it => some(it))
  longest_run(once + once, home).size
}

pub fn handovers_in_pattern(pattern: Pattern) -> Int {
  count_handovers(pattern.cycle.map(it => some(it)) + [pattern.cycle.first()])
}

data Run { start: Int, size: Int }

// Of runs that tie, this gives the first.
fn longest_run(nights: [Home?], home: Home) -> Run {
  claim is_run(nights, home, result.start, result.start + result.size)

  // The time away is never understated.
  claim has_no_run_over(nights, home, result.size)

  var longest = Run { start: 0, size: 0 }, began = 0
  for i, night in nights {
    invariant is_run(nights, home, began, i) and (began == 0 or nights[began - 1] != home)

    if night != home {
      began = i + 1
    } else if i + 1 - began > longest.size {
      longest = Run { start: began, size: i + 1 - began }
    }
  }

  longest
}
