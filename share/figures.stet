// Counts nights, handovers and time away over a period.
import time { Date }
import ./dates { shifted }
import ./figures_meaning { are_all_at, are_true, is_whole, reaches_into }
import ./figures_proof {
  a_night_has_one_stay, are_in_order, counts_match, handovers_in, has_no_run_over, includes,
  is_longest_in_list, is_run, longest_in_list_is_longest, widens_to_whole_stays,
}
import ./homes { Home }
import ./layers
import ./schedule { Agreement, Pattern }
import ./schedule_meaning { home_on_day, lists_nights }

// How many nights are looked at together, in search of a stay's end.
const nights_at_once = 1024

// Nights in a row at one home, which the children spend away from the other parent.
pub data Stay { home: Home, first: Date, nights: Int }

pub fn Stay.last(self) -> Date { shifted(@first, @nights - 1) }

pub data HomeFigures { nights: Int, longest_away: Stay? }
pub data Figures { first: HomeFigures, second: HomeFigures, handovers: Int }

pub fn Figures.at(self, home: Home) -> HomeFigures {
  if home is :first { @first } else { @second }
}

// The period includes both `from` and `to`. A stay that runs past either is counted whole, since
// cutting it short would understate the time away.
pub fn between(agreements: [Agreement], from: Date, to: Date) -> Figures {
  require from <= to
  claim are_true(result, agreements, from, to)

  (start, end) = (shifted(start_of_stay(agreements, from), -1), end_of_stay(agreements, to))
  widened = layers.homes_from(agreements, start, time.days_between(start, end) + 1)
  (low, high) = (time.days_between(start, from), time.days_between(start, to) + 1)

  prove 1 <= low < high <= widened.size
  proof counts_match(widened, agreements, start.day_number(), low, high)

  // The extra night at the start only shows whether the period begins with a handover.
  (period, whole_stays) = (widened[low..high], widened[1..])
  stays_begin = shifted(start, 1)
  prove lists_nights(whole_stays, agreements, stays_begin.day_number())
  prove widens_to_whole_stays(agreements, from, to, stays_begin.day_number(), end.day_number())
  (at_first, at_second) = (
    longest_stay(whole_stays, stays_begin, :first),
    longest_stay(whole_stays, stays_begin, :second),
  )

  proof longest_in_list_is_longest(at_first, whole_stays, stays_begin, :first, agreements, from, to)
  proof longest_in_list_is_longest(
    at_second, whole_stays, stays_begin, :second, agreements, from, to,
  )
  Figures {
    first: HomeFigures { nights: period.count(it => it == Home.first), longest_away: at_second },
    second: HomeFigures { nights: period.count(it => it == Home.second), longest_away: at_first },
    handovers: count_handovers(widened[low - 1..high]),
  }
}

fn longest_stay(nights: [Home?], first: Date, home: Home) -> Stay? {
  claim is_longest_in_list(result, nights, first, home)

  run = longest_run(nights, home)
  if run.size == 0 { return none }
  Stay { home, first: shifted(first, run.start), nights: run.size }
}

fn count_handovers(nights: [Home?]) -> Int {
  claim result == handovers_in(nights)

  var count = 0
  for i in 1..nights.size {
    if nights[i - 1] is some(home) and nights[i] == home.other() { count += 1 }
  }

  count
}

pub fn stay_around(agreements: [Agreement], date: Date) -> Stay? {
  claim (result is none) == (schedule.home_on(agreements, date) is none)
  claim if result is some(stay) {
    is_whole(stay, agreements) and reaches_into(stay, date, date)
  }

  home = try schedule.home_on(agreements, date)
  (first, last) = (start_of_stay(agreements, date), end_of_stay(agreements, date))
  Stay { home, first, nights: time.days_between(first, last) + 1 }
}

// The search ends, since a calendar has a first night. A night with no home is its own answer.
fn start_of_stay(agreements: [Agreement], date: Date) -> Date {
  claim match schedule.home_on(agreements, date) {
    some(home) => are_all_at(agreements, home, result.day_number(), date.day_number())
      and home_on_day(agreements, result.day_number() - 1) != home
    none => result == date
  }

  home = schedule.home_on(agreements, date) else return date
  var first = date
  while schedule.home_on(agreements, shifted(first, -1)) == home {
    invariant are_all_at(agreements, home, first.day_number(), date.day_number())

    start = shifted(first, -nights_at_once)
    earlier = layers.homes_from(agreements, start, nights_at_once)
    first = shifted(start, (earlier.find_last_where(it => it != home) else -1) + 1)
  }

  first
}

// The search ends, since nothing is agreed that leaves a home with no nights.
fn end_of_stay(agreements: [Agreement], date: Date) -> Date {
  claim match schedule.home_on(agreements, date) {
    some(home) => are_all_at(agreements, home, date.day_number(), result.day_number())
      and home_on_day(agreements, result.day_number() + 1) != home
    none => result == date
  }

  home = schedule.home_on(agreements, date) else return date
  var last = date
  while schedule.home_on(agreements, shifted(last, 1)) == home {
    invariant are_all_at(agreements, home, date.day_number(), last.day_number())

    later = layers.homes_from(agreements, shifted(last, 1), nights_at_once)
    last = shifted(last, later.find_where(it => it != home) else later.size)
  }

  last
}

// Each stay that has a night in the period.
pub fn stays_between(agreements: [Agreement], from: Date, to: Date) -> List<Stay> {
  claim every it in result { is_whole(it, agreements) }
  claim are_in_order(result)
  claim every stay: Stay {
    if from <= to and is_whole(stay, agreements) and reaches_into(stay, from, to) {
      result.has(stay)
    }
  }

  if to < from { return [] }
  (start, end) = (start_of_stay(agreements, from), end_of_stay(agreements, to))
  nights = layers.homes_from(agreements, start, time.days_between(start, end) + 1)
  var stays = List<Stay>(), began = 0
  spec low = start.day_number()
  prove widens_to_whole_stays(agreements, from, to, low, end.day_number())
  prove every day in low..low + nights.size { home_on_day(agreements, day) == nights[day - low] }
  for i, night in nights {
    invariant 0 <= began <= i and (i == nights.size) == (began == nights.size)
    invariant every j in began..min(i + 1, nights.size) { nights[j] == nights[began] }
    invariant if began < nights.size and nights[began] is some(home) {
      home_on_day(agreements, low + began - 1) != home
    }

    invariant every it in stays {
      is_whole(it, agreements) and it.first.day_number() < low + began
    }

    invariant every day in low..low + began {
      home_on_day(agreements, day) is none or stays.any(it => includes(it, day))
    }

    if i + 1 < nights.size and nights[i + 1] == night { continue }
    if night is some(home) {
      stays.push(Stay { home, first: shifted(start, began), nights: i + 1 - began })
    }

    began = i + 1
  }

  prove every stay: Stay {
    if from <= to and is_whole(stay, agreements) and reaches_into(stay, from, to) {
      stays.has(stay)
    }
  } by {
    day = max(stay.first.day_number(), from.day_number())
    prove home_on_day(agreements, day) == stay.home
    prove stays.any(it => includes(it, day))
    prove every it in stays {
      if includes(it, day) { it == stay }
    } by {
      a_night_has_one_stay(it, stay, agreements, day)
    }
  }

  stays
}

// The longest stay that a pattern gives a home by itself, which may span the end of its cycle.
pub fn longest_in_pattern(pattern: Pattern, home: Home) -> Int {
  once = pattern.cycle.map(it => some(it))
  longest_run(once + once, home).size
}

pub fn handovers_in_pattern(pattern: Pattern) -> Int {
  count_handovers(pattern.cycle.map(it => some(it)) + [pattern.cycle.first()])
}

data Run { start: Int, size: Int }

// Of runs that tie, this gives the first.
fn longest_run(nights: [Home?], home: Home) -> Run {
  claim is_run(nights, home, result.start, result.start + result.size)

  // The time away is never understated.
  claim has_no_run_over(nights, home, result.size)

  var longest = Run { start: 0, size: 0 }, began = 0
  for i, night in nights {
    invariant is_run(nights, home, began, i) and (began == 0 or nights[began - 1] != home)

    if night != home {
      began = i + 1
    } else if i + 1 - began > longest.size {
      longest = Run { start: began, size: i + 1 - began }
    }
  }

  longest
}
