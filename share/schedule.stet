// What two parents have agreed, and which home that gives each night.
import json { Json }
import time { Date }
import ./direction { isolated }
import ./holidays { Holiday, Turn }
import ./homes { Home }
import ./schedule_meaning { holds, is_swapped, is_unreplaced, outranks }

pub const max_days_ahead = 731
pub const max_pattern_weeks = 4
pub const max_swap_nights = 62

// Whole weeks of nights, beginning with a Monday's.
pub type Cycle = List<Home>
  where it.size % 7 == 0
      and 7 <= it.size <= 7 * max_pattern_weeks
      and it.has(:first)
      and it.has(:second),
    "A pattern is 1 to 4 weeks long, and has at least one night at each home."

// The cycle's first week is the one that `starts` is in.
pub data Pattern { starts: Date, cycle: Cycle }

pub data Move { night: Date, to: Home }

pub type Moves = List<Move>
  where 1 <= it.size <= max_swap_nights and is_in_order(it), "Choose from 1 to 62 different nights."

pub fn is_in_order(moves: [Move]) -> Bool {
  every i in 0..moves.size {
    every j in 0..i { moves[j].night < moves[i].night }
  }
}

// Ends the holiday at that position among the agreements. `from` is the first night of the first
// turn that goes.
pub data HolidayEnd { holiday: Int, from: Date }

pub type Terms = pattern(Pattern) | swap(Moves) | holiday(Holiday) | holiday_end(HolidayEnd)

// A family's agreements are always listed in the order that they were made.
pub data Agreement { terms: Terms, proposed_by: Home, agreed_on: Date }

// Caregivers are sent all of an Agreement, so keep anything that's between the parents out of it.
pub Agreement is Json

// `source` is the position of the agreement that decides the night.
pub data Night { home: Home, source: Int }

pub fn Pattern.home_on(self, date: Date) -> Home? {
  claim (result is none) == (date < @starts)

  // The first night has its weekday's place in the first week, and the rest follow it round. The
  // year 0 begins without a Monday, and nothing that old can be proposed.
  spec place = @starts.weekday() - 1 + time.days_between(@starts, date)
  claim if @starts <= date and @starts.year > 0 { result == @cycle.get(place % @cycle.size) }

  if date < @starts { return none }
  @cycle[time.days_between(@starts.monday(), date).floor_mod(@cycle.size)]
}

// Returns none if these terms say nothing about that night.
pub fn Terms.home_on(self, date: Date) -> Home? {
  claim if date < @first_night() { result is none }
  claim match self {
    :pattern(pattern) => result == pattern.home_on(date)
    :swap(moves) => every home: Home {
      (result == home) == moves.has(Move { night: date, to: home })
    }
    :holiday(holiday) => result == holiday.home_on(date)
    :holiday_end(_) => result is none
  }

  match self {
    :pattern(pattern) => pattern.home_on(date)
    :swap(moves) => {
      next = try moves.get(moves.partition_point(move => move.night < date))
      if next.night == date { next.to } else { none }
    }
    :holiday(holiday) => holiday.home_on(date)
    :holiday_end(_) => none
  }
}

pub fn Terms.first_night(self) -> Date {
  claim match self {
    :pattern(pattern) => result == pattern.starts
    :swap(moves) => moves.any(it => it.night == result) and moves.all(it => result <= it.night)
    :holiday(holiday) => result == holiday.timing.first_night()
    :holiday_end(end) => result == end.from
  }

  match self {
    :pattern(pattern) => pattern.starts
    :swap(moves) => moves[0].night
    :holiday(holiday) => holiday.timing.first_night()
    :holiday_end(end) => end.from
  }
}

// Returns none for a night before the calendar begins.
pub fn night_on(agreements: [Agreement], date: Date) -> Night? {
  // Every night has a home once a pattern has started.
  claim every agreed in agreements {
    if agreed.terms is :pattern(pattern) and pattern.starts <= date { result is not none }
  }

  claim (result is none) == (every i in 0..agreements.size { not holds(agreements, i, date) })

  // The source really gives that home, and outranks every other agreement about the night.
  claim if result is some(night) {
    0 <= night.source < agreements.size
      and holds(agreements, night.source, date)
      and agreements[night.source].terms.home_on(date) == night.home
      and every i in 0..agreements.size {
        if i != night.source and holds(agreements, i, date) {
          outranks(agreements, night.source, i)
        }
      }
  }

  // No pattern, older holiday or ending of another holiday ever takes a night from a holiday.
  claim every i in 0..agreements.size {
    if agreements[i].terms is :holiday(holiday)
        and holds(agreements, i, date)
        and not is_swapped(agreements, date)
        and (every j in i + 1..agreements.size {
          agreements[j].terms is :pattern(_) or not holds(agreements, j, date)
        }) {
      result?.home == holiday.home_on(date)
    }
  }

  source = agreements.find_last_where(
    it => it.terms is :swap(_) and it.terms.home_on(date) is not none
  )
    else latest_holiday_on(agreements, date)
    else try agreements.find_last_where(
      it => it.terms is :pattern(pattern) and pattern.starts <= date
    )
  Night { home: try agreements[source].terms.home_on(date), source }
}

fn latest_holiday_on(agreements: [Agreement], date: Date) -> Int? {
  claim if result is some(i) {
    holds(agreements, i, date) and agreements[i].terms is :holiday(_)
  }

  claim every i in (result else -1) + 1..agreements.size {
    if agreements[i].terms is :holiday(_) { not holds(agreements, i, date) }
  }

  for i, agreed in reverse agreements {
    if agreed.terms is :holiday(it)
        and it.home_on(date) is not none
        and not is_ended(agreements, i, date) {
      return i
    }
  }

  none
}

fn is_ended(agreements: [Agreement], position: Int, date: Date) -> Bool {
  claim result == any i in position + 1..agreements.size {
    agreements[i].terms is :holiday_end(end) and end.holiday == position and end.from <= date
  }

  agreements[position + 1..].any(
    it => it.terms is :holiday_end(end) and end.holiday == position and end.from <= date
  )
}

pub fn home_on(agreements: [Agreement], date: Date) -> Home? { night_on(agreements, date)?.home }

// The agreements as they'd be with these terms. Who proposed them, and when, affects no night.
pub fn supposing(agreements: [Agreement], terms: Terms) -> List<Agreement> {
  claim result.map(it => it.terms) == agreements.map(it => it.terms) + [terms]

  agreements + [Agreement { terms, proposed_by: :first, agreed_on: terms.first_night() }]
}

fn patterns(agreements: [Agreement]) -> List<Pattern> {
  agreements.filter_map(it => if it.terms is :pattern(pattern) { some(pattern) } else { none })
}

// The pattern that lies under any swap or holiday on that night.
pub fn pattern_on(agreements: [Agreement], date: Date) -> Pattern? {
  patterns(agreements).last_where(pattern => pattern.starts <= date)
}

// The patterns that govern that night or any later one, in the order that they start.
pub fn patterns_from(agreements: [Agreement], date: Date) -> List<Pattern> {
  claim every i, agreed in agreements {
    if agreed.terms is :pattern(it) and is_unreplaced(agreements, i, max(it.starts, date)) {
      result.has(it)
    }
  }

  claim every i in 0..result.size {
    every j in 0..i { result[j].starts < result[i].starts }
  }

  var governing = List<Pattern>()
  for agreed in agreements {
    :pattern(newer) = agreed.terms else continue
    governing.retain(older => max(older.starts, date) < newer.starts)
    governing.push(newer)
  }

  governing
}

// The night on which the calendar begins.
pub fn first_night(agreements: [Agreement]) -> Date? {
  patterns(agreements).map(pattern => pattern.starts).min()
}

pub fn last_swapped_night(agreements: [Agreement]) -> Date? {
  claim every night: Date {
    if is_swapped(agreements, night) { result is some(last) and night <= last }
  }

  agreements
    .filter_map(it => if it.terms is :swap(moves) { moves.last()?.night } else { none })
    .max()
}

pub fn holiday_at(agreements: [Agreement], position: Int) -> Holiday? {
  if agreements.get(position)?.terms is some(:holiday(holiday)) { holiday } else { none }
}

// The first night of the earliest turn that these agreements end that holiday from. `position` is
// only compared with what each ending names, so they needn't be the whole list that it counts in.
pub fn ended_from(agreements: [Agreement], position: Int) -> Date? {
  agreements
    .filter_map(it => if it.terms is :holiday_end(end) and end.holiday == position {
      some(end.from)
    } else {
      none
    })
    .min()
}

// That holiday's next `count` turns from the date, without any that have been ended.
pub fn remaining_turns(
  agreements: [Agreement],
  position: Int,
  date: Date,
  count: Size,
) -> List<Turn> {
  holiday = holiday_at(agreements, position) else return []
  holiday.turns_from(date, count).filter(turn => not is_ended(agreements, position, turn.first))
}

// The turns that an ending can be proposed from. One turn may be under way, and at most three more
// begin within two years.
pub fn turns_to_end_from(agreements: [Agreement], position: Int, today: Date) -> List<Turn> {
  remaining_turns(agreements, position, today, 4)
    .filter(it => 0 <= time.days_between(today, it.first) <= max_days_ahead)
}

// Swaps are numbered in the order that they were agreed, so the higher number wins a night.
pub fn source_name(agreements: [Agreement], source: Int) -> Text {
  match agreements[source].terms {
    :pattern(_) => "Pattern"
    :swap(_) => "Swap {agreements[..source + 1].count(it => it.terms is :swap(_))}"
    :holiday(holiday) => isolated(holiday.name)
    :holiday_end(_) => panic("an ending decides no night")
  }
}

// Reads nights that are written as in "AABBAAA", where A is the first home.
pub fn homes_from_letters(letters: Str) -> List<Home> {
  letters.bytes.filter(it => it != ' ').map(it => if it == 'A' { Home.first } else { Home.second })
}
