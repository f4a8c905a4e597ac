// Counts nights, handovers and time away over a period.
import time { Date }
import ./dates { shifted }
import ./homes { Home }
import ./schedule { Agreement, Pattern }

// Nights in a row at one home, which the children spend away from the other parent.
pub data Stay { home: Home, first: Date, nights: Int }

pub fn Stay.last(self) -> Date { shifted(@first, @nights - 1) }

pub data HomeFigures { nights: Int, longest_away: Stay? }
pub data Figures { first: HomeFigures, second: HomeFigures, handovers: Int }

pub fn Figures.at(self, home: Home) -> HomeFigures {
  if home is :first { @first } else { @second }
}

// The period includes both `from` and `to`. A stay that runs past either is counted whole, since
// cutting it short would understate the time away.
pub fn between(agreements: [Agreement], from: Date, to: Date) -> Figures {
  require from <= to

  spec days = range_list(from.day_number(), to.day_number() + 1)
  claim result.first.nights == days.count(day => home_on_day(agreements, day) == :first)
  claim result.second.nights == days.count(day => home_on_day(agreements, day) == :second)
  claim result.handovers == days.count(
    day => is_handover(home_on_day(agreements, day - 1), home_on_day(agreements, day))
  )

  start = shifted(stay_around(agreements, from)?.first else from, -1)
  end = stay_around(agreements, to)?.last() else to
  widened = start.through(end).map(date => schedule.home_on(agreements, date))
  (low, high) = (time.days_between(start, from), time.days_between(start, to) + 1)

  prove 1 <= low < high <= widened.size
  prove lists_nights(widened, agreements, start.day_number())
  proof counts_match(widened, agreements, start.day_number(), low, high)

  // The extra night at the start only shows whether the period begins with a handover.
  (period, whole_stays) = (widened[low..high], widened[1..])
  Figures {
    first: home_figures(:first, period, whole_stays, shifted(start, 1)),
    second: home_figures(:second, period, whole_stays, shifted(start, 1)),
    handovers: count_handovers(widened[low - 1..high]),
  }
}

fn home_figures(
  home: Home,
  period: [Home?],
  whole_stays: [Home?],
  stays_begin: Date,
) -> HomeFigures {
  away = longest_run(whole_stays, home.other())
  stay = Stay { home: home.other(), first: shifted(stays_begin, away.start), nights: away.size }
  HomeFigures {
    nights: period.count(it => it == home),
    longest_away: if away.size > 0 { stay } else { none },
  }
}

fn count_handovers(nights: [Home?]) -> Int {
  claim result == handovers_in(nights)

  var count = 0
  for i in 1..nights.size {
    invariant count == handovers_in(nights[..min(i, nights.size)])

    if nights[i - 1] is some(home) and nights[i] == home.other() { count += 1 }
  }

  count
}

// Both searches end, since a calendar has a first night and every pattern uses both homes.
pub fn stay_around(agreements: [Agreement], date: Date) -> Stay? {
  claim (result is none) == (schedule.home_on(agreements, date) is none)
  claim if result is some(stay) { stay.is_whole(agreements) and stay.reaches_into(date, date) }

  home = try schedule.home_on(agreements, date)
  var first = date, last = date
  while schedule.home_on(agreements, shifted(first, -1)) == home {
    invariant are_all_at(agreements, home, first.day_number(), date.day_number())

    first = shifted(first, -1)
  }

  while schedule.home_on(agreements, shifted(last, 1)) == home {
    invariant are_all_at(agreements, home, date.day_number(), last.day_number())

    last = shifted(last, 1)
  }

  Stay { home, first, nights: time.days_between(first, last) + 1 }
}

// Each stay that has a night in the period.
pub fn stays_between(agreements: [Agreement], from: Date, to: Date) -> List<Stay> {
  var stays = List<Stay>()
  for date in from.through(to) {
    if stays.last() is some(latest) and date <= latest.last() { continue }
    if stay_around(agreements, date) is some(found) { stays.push(found) }
  }

  stays
}

// The longest stay that a pattern gives a home by itself, which may span the end of its cycle.
pub fn longest_in_pattern(pattern: Pattern, home: Home) -> Int {
  once = pattern.cycle.map(it => some(it))
  longest_run(once + once, home).size
}

pub fn handovers_in_pattern(pattern: Pattern) -> Int {
  count_handovers(pattern.cycle.map(it => some(it)) + [pattern.cycle.first()])
}

data Run { start: Int, size: Int }

// Of runs that tie, this gives the first.
fn longest_run(nights: [Home?], home: Home) -> Run {
  claim is_run(nights, home, result.start, result.start + result.size)

  // The time away is never understated.
  claim every start in 0..=nights.size {
    every end in start..=nights.size {
      if is_run(nights, home, start, end) { end - start <= result.size }
    }
  }

  var longest = Run { start: 0, size: 0 }, began = 0
  for i, night in nights {
    invariant is_run(nights, home, began, i) and (began == 0 or nights[began - 1] != home)

    if night != home {
      began = i + 1
    } else if i + 1 - began > longest.size {
      longest = Run { start: began, size: i + 1 - began }
    }
  }

  longest
}

spec fn is_run(nights: [Home?], home: Home, start: Int, end: Int) -> Bool {
  0 <= start <= end <= nights.size and every i in start..end { nights[i] == home }
}

// The claims name each night by its `Date.day_number`.
spec fn home_on_day(agreements: [Agreement], day: Int) -> Home? {
  schedule.home_on(agreements, time.date_of_epoch_day(day))
}

// Each of its nights is at its home, and the nights on either side aren't.
spec fn Stay.is_whole(self, agreements: [Agreement]) -> Bool {
  start = @first.day_number()
  are_all_at(agreements, @home, start, start + @nights - 1)
    and home_on_day(agreements, start - 1) != @home
    and home_on_day(agreements, start + @nights) != @home
}

spec fn are_all_at(agreements: [Agreement], home: Home, first: Int, last: Int) -> Bool {
  first <= last and every day in first..=last { home_on_day(agreements, day) == home }
}

spec fn Stay.reaches_into(self, from: Date, to: Date) -> Bool {
  @first.day_number() <= to.day_number() and from.day_number() < @first.day_number() + @nights
}

spec fn is_handover(night_before: Home?, night: Home?) -> Bool {
  night_before is not none and night is not none and night != night_before
}

spec fn handovers_in(nights: [Home?]) -> Int {
  if nights.size < 2 { return 0 }
  last = nights.size - 1
  handovers_in(nights[..last]) + Int(is_handover(nights[last - 1], nights[last]))
}

spec fn lists_nights(nights: [Home?], agreements: [Agreement], first: Int) -> Bool {
  every i in 0..nights.size { nights[i] == home_on_day(agreements, first + i) }
}

// Counting along part of a list of nights is the same as counting over their days.
proof fn counts_match(nights: [Home?], agreements: [Agreement], first: Int, low: Int, high: Int) {
  require lists_nights(nights, agreements, first) and 1 <= low <= high <= nights.size

  spec days = range_list(first + low, first + high)
  claim nights[low..high].count(it => it == Home.first)
    == days.count(day => home_on_day(agreements, day) == :first)
  claim nights[low..high].count(it => it == Home.second)
    == days.count(day => home_on_day(agreements, day) == :second)
  claim handovers_in(nights[low - 1..high]) == days.count(
    day => is_handover(home_on_day(agreements, day - 1), home_on_day(agreements, day))
  )

  if low < high { counts_match(nights, agreements, first, low, high - 1) }
}
