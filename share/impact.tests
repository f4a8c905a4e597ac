import ./figures { stay }
import ./holidays { Holiday, christmas, on, single, summer, yearly }
import ./schedule {
  Move, agreed, alternate_weeks, ending, letters_of, march, nights_of, pattern, summer_trip, swap,
  two_two_three,
}

// From March 15:  AABBAAA BBAABBB AABBAAA
// With the swap:  AABBAAA BBBBBBB AAAAAAA
test "an even swap can more than double the time away" {
  found = of(
    agreed([pattern(march(1), two_two_three)]),
    swap(to_first: [march(31), on("2027-04-01")], to_second: [march(24), march(25)]),
  ).periods[0]
  before = found.before else never
  expect (found.from, found.to) == (march(10), on("2027-04-15"))
  expect (before.first.nights, before.second.nights, before.handovers) == (18, 19, 16)
  expect (found.after.first.nights, found.after.second.nights, found.after.handovers)
    == (18, 19, 12)
  expect before.first.longest_away == stay(:second, march(12), 3)
  expect found.after.first.longest_away == stay(:second, march(22), 7)
  expect found.after.second.longest_away == stay(:first, march(29), 7)
}

test "a holiday nearby doesn't hide a long stay that the swap makes" {
  holiday = swap(to_second: [march(10), march(11), march(15), march(16)])
  found =
    of(agreed([pattern(march(1), two_two_three), holiday]), swap(to_second: [march(24), march(25)]))
  expect found.periods[0].before?.first.longest_away == stay(:second, march(8), 11)
  expect found.periods[0].after.first.longest_away == stay(:second, march(8), 11)
  expect found.long_stays == [LongStay { stay: stay(:second, march(22), 7), usual: 3 }]
}

test "a swap that only shortens a long stay gets no warning" {
  holiday = swap(to_second: [march(10), march(11), march(15), march(16)])
  found = of(agreed([pattern(march(1), two_two_three), holiday]), swap(to_first: [march(13)]))
  expect found.periods[0].from == march(1) and found.long_stays.is_empty()
}

test "the changeover between two patterns can make a stay that neither has" {
  found = of(agreed([pattern(march(1), "AAAAAAA BBBBBBB")]), pattern(march(8), "AAAAAAA BBBBBBB"))
  expect found.long_stays == [LongStay { stay: stay(:first, march(1), 14), usual: 7 }]
}

test "a first pattern has nothing to be compared with" {
  found = of([], pattern(march(1), two_two_three))
  expect found.periods[0].before is none and found.long_stays.is_empty()
  expect (found.periods[0].after.first.nights, found.periods[0].after.second.nights) == (42, 42)
}

test "a holiday doesn't hide that a new pattern has longer stays" {
  holiday = swap(to_second: [march(10), march(11), march(15), march(16)])
  found = of(agreed([pattern(march(1), two_two_three), holiday]), pattern(march(8), "AAABBBB"))
  expect found.longer_routines == [LongerRoutine { home: :second, before: 3, after: 4 }]
}

test "one night over the usual gets a warning, as does a long stay straight after another" {
  found =
    of(agreed([pattern(march(1), "AAABBBB")]), swap(to_first: [march(7)], to_second: [march(15)]))
  expect found.long_stays == [
    LongStay { stay: stay(:first, march(7), 4), usual: 3 },
    LongStay { stay: stay(:second, march(11), 5), usual: 4 },
  ]

  // Here the second stay's only changed night is its first.
  joined = of(
    agreed([pattern(march(1), "AAABBBB")]),
    swap(to_first: [march(6), march(7)], to_second: [march(10)]),
  )
  expect joined.long_stays.map(it => it.stay)
    == [stay(:first, march(6), 4), stay(:second, march(10), 5)]
}

table Routine | letters: Str      | longest_first: Int | longest_second: Int {
  even        | "AABBAAA BBAABBB" | 3                  | 3
  split_week  | "AAABBBB"         | 3                  | 4
  wrapping    | "ABABABA"         | 2                  | 1
}

type Day = Int where 1 <= it <= 21
type DaysLater = Int where 0 <= it <= 710
type Change = swap(Day, Day) | pattern(Day, Routine)

fn trade(a: Int, b: Int) -> Terms {
  if a == b {
    swap(to_first: [march(a)])
  } else {
    swap(to_first: [march(a)], to_second: [march(b)])
  }
}

fn terms_of(change: Change) -> Terms {
  match change {
    :swap(a, b) => trade(a, b)
    :pattern(starts, routine) => pattern(march(starts), routine.letters)
  }
}

test "the warnings and the timeline's stays match a reading made night by night" (
  routine: Routine,
  earlier_swaps: List<(Day, Day)>,
  holiday: (DaysLater, Day, Day),
  change: Change,
) {
  history = [
    pattern(march(1), routine.letters),
    trade(holiday.0 + holiday.1, holiday.0 + holiday.2),
  ] + earlier_swaps.map(((a, b)) => trade(a, b))
  (before, after) = (agreed(history), agreed(history + [terms_of(change)]))
  found = of(before, terms_of(change))
  in_force = if change is :pattern(_, proposed) { proposed } else { routine }

  // Day n is at position n.
  (was, now) = (".{letters_of(before, 800)}", ".{letters_of(after, 800)}")
  var stays = List<Stay>(), warnings = List<LongStay>(), began = 1
  for day in 1..800 {
    if now[day + 1] == now[day] { continue }
    first = replace(edit began, day + 1)
    whole = stay(if now[day] == 'A' { :first } else { :second }, march(first), day + 1 - first)
    if found.periods[0].from <= march(day) and march(first) <= found.periods[0].to {
      stays.push(whole)
    }

    // A warning is due whether or not the stay is in the period that's counted.
    usual = if whole.home is :first { in_force.longest_first } else { in_force.longest_second }
    if whole.nights > usual and was[first..day + 1] != now[first..day + 1] {
      warnings.push(LongStay { stay: whole, usual })
    }
  }

  expect figures.stays_between(after, found.periods[0].from, found.periods[0].to) == stays
  expect found.long_stays == warnings
}

// Patterns start five weeks apart, so that some tie, and some are outside the period that's
// counted.
type Start = Int where 0 <= it <= 6
type Patterns = List<(Start, Routine)> where it.size <= 6

fn date_of(start: Start) -> Date { march(3 + 35 * start) }

fn lengthened(was: Routine, now: Routine) -> List<LongerRoutine> {
  both = [
    LongerRoutine { home: :first, before: was.longest_first, after: now.longest_first },
    LongerRoutine { home: :second, before: was.longest_second, after: now.longest_second },
  ]

  both.filter(it => it.before < it.after)
}

// Gives the positions of the agreements that decide a night, in the order that they first do.
fn deciding(agreements: [Agreement]) -> List<Int> {
  nights = march(1).through(march(300))
  Set.of(nights.filter_map(it => schedule.night_on(agreements, it)?.source)).map(it => it)
}

// A holiday or a swap may cover all the nights from one start to the next.
type Covers = List<(Start, Bool)> where it.size <= 2

fn cover(start: Start, is_swap: Bool) -> Terms {
  if is_swap {
    return swap(to_first: List.filled_by(35, i => shifted(date_of(start), i)))
  }

  :holiday(single("Trip", date_of(start), 35, :first))
}

test "a pattern names each agreed one that it leaves with no night, and is compared with each once" (
  earlier: Patterns,
  covers: Covers,
  start: Start,
  routine: Routine,
) {
  patterns = earlier.map(((at, it)) => pattern(date_of(at), it.letters))
  before = agreed(patterns + covers.map(((at, is_swap)) => cover(at, is_swap)))
  proposed = pattern(date_of(start), routine.letters)
  found = of(before, proposed)

  present = schedule.night_on(agreed(patterns), date_of(start))?.source
  expect found.longer_routines == (present.map(it => lengthened(earlier[it].1, routine)) else [])

  kept = deciding(supposing(before, proposed))
  replaced = deciding(agreed(patterns)).filter(it => it == present or start < earlier[it].0)
  expect found.canceled_patterns
    == replaced.filter(it => not kept.has(it)).map(it => CanceledPattern {
      starts: date_of(earlier[it].0),
      longer_routines: if it == present { [] } else { lengthened(earlier[it].1, routine) },
    })
}

// From July 19, with the swap:  AABBAAA BBAABBB becomes AAAAAAA BBAABBB
// With the new pattern too:     AAAAAAA AABBAAA, after three more nights at A.
test "a pattern is warned of a long stay that it makes with a holiday that's months away" {
  holiday = swap(to_first: [on("2027-07-21"), on("2027-07-22")])
  found = of(agreed([pattern(march(1), two_two_three), holiday]), pattern(march(15), "AABBAAA"))
  expect found.long_stays == [LongStay { stay: stay(:first, on("2027-07-16"), 12), usual: 5 }]
}

// The stay is from July 19 to August 8.
test "a pattern is warned of the nights that it takes from a trip, and not of those that it adds" {
  (before, trip) = (
    agreed([pattern(march(1), alternate_weeks), summer_trip()]),
    stay(:first, on("2027-07-19"), 21),
  )
  expect of(before, pattern(march(8), alternate_weeks)).broken_stays
    == [BrokenStay { stay: trip, nights_lost: 14 }]
  expect of(before, pattern(on("2027-08-02"), "BBBBBBB AAAAAAA")).broken_stays
    == [BrokenStay { stay: trip, nights_lost: 7 }]
  expect of(before, pattern(on("2027-08-09"), alternate_weeks)).broken_stays.is_empty()
}

type Trades = List<(Day, Day)> where it.size <= 6

// The new pattern starts long before the swaps or among them, where another may start too.
test "the stays that a pattern breaks up match a reading made night by night" (
  routines: (Routine, Routine, Routine),
  later: DaysLater,
  trades: Trades,
  changeover: Day,
  starts: Day,
  starts_late: Bool,
) {
  history = [
    pattern(march(1), routines.0.letters),
    pattern(march(later + changeover), routines.1.letters),
  ] + trades.map(((a, b)) => trade(later + a, later + b))
  proposed = pattern(march(if starts_late { later + starts } else { starts }), routines.2.letters)

  // Day n is at position n.
  (was, now) =
    (".{letters_of(agreed(history), 800)}", ".{letters_of(agreed(history + [proposed]), 800)}")
  var warnings = List<BrokenStay>(), first = 1, lost = 0, has_swap = false
  for day in 1..800 {
    if now[day] != was[day] { lost += 1 }
    if trades.any(((a, b)) => day == later + a or day == later + b) { has_swap = true }
    if was[day + 1] == was[day] { continue }
    whole = stay(if was[day] == 'A' { :first } else { :second }, march(first), day + 1 - first)
    if has_swap and lost > 0 { warnings.push(BrokenStay { stay: whole, nights_lost: lost }) }
    (first, lost, has_swap) = (day + 1, 0, false)
  }

  expect of(agreed(history), proposed).broken_stays == warnings
}

fn on_alternate_weeks(later: [Terms]) -> List<Agreement> {
  agreed([pattern(march(1), alternate_weeks)] + later)
}

test "an ending shows only the turns that an earlier ending left" {
  before = on_alternate_weeks([:holiday(christmas()), ending(1, "2028-12-24")])
  [period] = of(before, ending(1, "2027-12-24")).periods else never
  expect period.turn == Turn { home: :second, first: on("2027-12-24"), nights: 3 }
  expect period.before?.first.nights == 14 and period.after.first.nights == 17
}

test "Summer keeps all its nights under a new pattern, which warns of the stay beside it" {
  (plain, with_summer) = (on_alternate_weeks([]), on_alternate_weeks([:holiday(summer())]))
  moved = march(1)
    .through(march(800))
    .filter(it => schedule.home_on(plain, it) != schedule.home_on(with_summer, it))
  expect moved == on("2027-07-26").through(on("2027-08-01"))
  expect of(plain, :holiday(summer())).long_stays.map(it => it.stay)
    == [stay(:first, on("2027-07-19"), 21)]

  opposite = pattern(march(8), alternate_weeks)
  expect of(with_summer, opposite).long_stays.map(it => it.stay)
    == [stay(:first, march(1), 14), stay(:first, on("2027-07-12"), 21)]
  expect nights_of(supposing(with_summer, opposite), "2027-07-19", 14)
    == "A Summer" + ", A Summer".repeat(13)
}

test "a pattern from the end of Summer cancels one that was to start with it" {
  before = on_alternate_weeks([pattern(on("2027-07-19"), two_two_three), :holiday(summer())])
  expect of(before, pattern(on("2027-08-02"), alternate_weeks)).canceled_patterns
      .map(it => it.starts)
    == [on("2027-07-19")]
  expect of(before, pattern(on("2027-08-03"), alternate_weeks)).canceled_patterns.is_empty()
}

// Three years from its start is Friday, March 8, 2030. The pattern moves only Fridays, or
// Saturdays.
test "a pattern's long stays are those with a night that it moves within three years" {
  visit = Terms.holiday(yearly("Visit", on("2027-03-10"), 1, :first))
  fridays = of(agreed([pattern(march(1), "AAAABAB"), visit]), pattern(march(8), "AAAAAAB"))
  expect fridays.long_stays.map(it => it.stay)
    == [Stay { home: :first, first: on("2030-03-04"), nights: 13 }]
  expect of(agreed([pattern(march(1), "AAAAABB"), visit]), pattern(march(8), "AAAAAAB")).long_stays
    .is_empty()
}

// All of these fall near New Year, so that they overlap.
type Recent = Int where 0 <= it <= 3

type Event =
  | holiday(Day, nights: Day, Home, is_yearly: Bool, alternates: Bool)
  | end(Recent, is_second_turn: Bool)
  | swap(Day, is_second_year: Bool)
  | pattern(Day, Routine)

fn near_new_year(day: Int) -> Date { shifted(on("2027-12-15"), day) }

type Events = List<Event> where it.size <= 6

// A plain model, which writes out every agreement's nights for six years. `layers` has a list for
// each day, of (rank, position, home), and `turns` one for each agreement.
data Written { layers: List<List<(Int, Int, Home)>>, turns: List<List<Turn>> = [] }

const written_days = 2200

fn day_number(date: Date) -> Int { time.days_between(march(1), date) + 1 }

fn Written.top(self, day: Int) -> (Int, Int, Home) {
  copy (@layers[day].max_by(it => (it.0, it.1)) else never)
}

// Returns the turns that are added or removed.
fn Written.add(edit self, terms: Terms) -> List<Turn> {
  position = @turns.size
  @turns.push([])
  match terms {
    :pattern(_) | :swap(_) => {
      for day in 1..written_days {
        home = terms.home_on(march(day)) else continue
        @layers[day].push((if terms is :swap(_) { 2 } else { 0 }, position, home))
      }

      []
    }
    :holiday(it) => {
      for year in 0..if it.is_yearly() { 5 } else { 1 } {
        first = terms.first_night().plus_months(12 * year) else never
        home = if it.alternates and year is 1 | 3 { it.home.other() } else { it.home }
        @turns[position].push(Turn { home, first, nights: it.nights })
        for night in 0..it.nights { @layers[day_number(first) + night].push((1, position, home)) }
      }

      @turns[position]
    }
    :holiday_end(end) => {
      removed = @turns[end.holiday].filter(it => end.from <= it.first)
      @turns[end.holiday].retain(it => it.first < end.from)
      for day in day_number(end.from)..written_days {
        @layers[day].retain(it => it.1 != end.holiday)
      }

      removed
    }
  }
}

fn Written.terms(self, event: Event) -> Terms? {
  match event {
    :holiday(day, nights, home, is_yearly, alternates) => {
      timing: holidays.Timing = if is_yearly {
        :by_date(near_new_year(day))
      } else {
        :once(near_new_year(day))
      }

      :holiday(Holiday { name: "Any", nights, timing, home, alternates })
    }
    :end(recent, is_second_turn) => {
      position = max(1, @turns.size - 1 - recent)
      ending(position, "{(try @turns[position].get(Int(is_second_turn))).first}")
    }
    :swap(offset, is_second_year) => {
      night = near_new_year(5 + offset + 366 * Int(is_second_year))
      :swap([Move { night, to: @top(day_number(night)).2.other() }])
    }
    :pattern(day, routine) => pattern(near_new_year(day), routine.letters)
  }
}

fn listed(found: [Clash]) -> List<(Int, Int, Home)> {
  found
    .flat_map(it => it.nights.map(move => (day_number(move.night), it.source, move.to)))
    .sorted_by(it => it.0)
}

test "the nights, turns and warnings of any holidays match a calendar that's written out" (
  events: Events,
) {
  set_time_limit(2m)
  var before = agreed([pattern(march(1), two_two_three), :holiday(christmas())])
  var written = Written { layers: List.filled_by(written_days, _ => []) }
  for it in before { _ = written.add(it.terms) }
  for event in events {
    terms = written.terms(event) else continue
    (was, found, after) = (copy written, of(before, terms), supposing(before, terms))
    turns = written.add(terms)
    expect found.periods.filter_map(it => it.turn) == turns[..min(4, turns.size)]

    horizon = if terms is :pattern(it) {
      day_number(it.starts) + 1096
    } else {
      turns.get(3).map(it => day_number(it.last())) else written_days
    }

    var kept = List<(Int, Int, Home)>(), moved_out = List<(Int, Int, Home)>(), long = List<Stay>()
    var began = 1, first_moved: Int? = none
    for day in 1..2000 {
      ((old_rank, old_source, old_home), (rank, source, home)) = (was.top(day), written.top(day))
      expect schedule.night_on(after, march(day)) == schedule.Night { home, source }
      if day <= horizon and home != old_home {
        first_moved = first_moved else day
        if old_rank == 1 and terms is :holiday(_) | :swap(_) {
          moved_out.push((day, old_source, home))
        }
      }

      if rank == 2 and written.layers[day].has((1, before.size, home.other())) {
        kept.push((day, source, home))
      }

      if written.top(day + 1).2 == home { continue }
      first = replace(edit began, day + 1)
      usual = schedule.pattern_on(after, march(first_moved.take() else continue)) else never
      if day + 1 - first > figures.longest_in_pattern(usual, home) {
        long.push(stay(home, march(first), day + 1 - first))
      }
    }

    expect listed(found.kept_by_swaps) == kept and listed(found.moved_from_holidays) == moved_out
    expect found.long_stays.map(it => it.stay) == long
    before = after
  }
}
