// When each kind of terms is allowed, and what agreeing it does. The steps are proved against this,
// so it takes its limits from the written rules, and not from the code's constants.
import time { Date }
import ../share/schedule { Agreement, HolidayEnd, Terms, home_on, supposing }
import ../share/schedule_meaning { holds, is_in_a_holiday, is_swapped, shuts_a_home_out }

pub spec fn can_apply(agreements: [Agreement], terms: Terms, today: Date) -> Bool {
  match terms {
    :pattern(pattern) => {
      earliest = if agreements.is_empty() { -366 } else { 0 }
      earliest <= time.days_between(today, pattern.starts) <= 731
    }
    :swap(moves) => every move in moves {
      0 <= time.days_between(today, move.night) <= 731
        and home_on(agreements, move.night) == move.to.other()
    }
    :holiday(_) => 0 <= time.days_between(today, terms.first_night()) <= 731
      and any agreed in agreements {
        agreed.terms is :pattern(it) and it.starts <= terms.first_night()
      }
    :holiday_end(end) =>
      0 <= time.days_between(today, end.from) <= 731 and is_a_remaining_turn(agreements, end)
  }
}

pub spec fn is_a_remaining_turn(agreements: [Agreement], end: HolidayEnd) -> Bool {
  holds(agreements, end.holiday, end.from)
    and agreements[end.holiday].terms is :holiday(it)
    and any number: Int { it.turn(number)?.first == end.from }
}

pub spec fn has_room(agreements: [Agreement], terms: Terms) -> Bool {
  not shuts_a_home_out(supposing(agreements, terms), terms)
    and if terms is :holiday(it) and it.timing is not :once(_) {
      range_list(0, agreements.size).sum(i => yearly_nights_at(agreements, i)) + it.nights <= 150
    }
}

pub spec fn yearly_nights_at(agreements: [Agreement], position: Int) -> Int {
  has_ending = agreements.any(it => it.terms is :holiday_end(end) and end.holiday == position)
  some(:holiday(holiday)) = agreements.get(position)?.terms else return 0
  if has_ending or holiday.timing is :once(_) { 0 } else { holiday.nights }
}

// What agreeing these terms does to a night.
pub spec fn takes_effect(
  terms: Terms,
  night: Date,
  before: [Agreement],
  after: [Agreement],
) -> Bool {
  (was, now) = (home_on(before, night), home_on(after, night))
  match terms {
    // A swap takes effect whole, and moves no other night.
    :swap(moves) => if moves.all(move => move.night != night) {
      now == was
    } else {
      every move in moves {
        if move.night == night { now == move.to }
      }
    }

    // A pattern decides every night from its first, apart from those of swaps and holidays.
    :pattern(pattern) => if night < pattern.starts
        or is_swapped(before, night)
        or is_in_a_holiday(before, night) {
      now == was
    } else {
      now == pattern.home_on(night)
    }

    // A holiday decides each of its nights that no swap has, and moves no other.
    :holiday(holiday) => if holiday.home_on(night) is none or is_swapped(before, night) {
      now == was
    } else {
      now == holiday.home_on(night)
    }

    // An ending moves no night outside the turns that it takes away.
    :holiday_end(end) => if night < end.from or not holds(before, end.holiday, night) { now == was }
  }
}

// Whether agreeing the `accepted` terms makes a proposal of the `waiting` ones lapse.
pub spec fn overtakes(
  accepted: Terms,
  waiting: Terms,
  before: [Agreement],
  after: [Agreement],
) -> Bool {
  match (waiting, accepted) {
    (:swap(moves), _) => any move in moves {
      home_on(after, move.night) != home_on(before, move.night)
    }
    (:pattern(_), :pattern(_)) => true
    (:holiday_end(end), :holiday_end(agreed)) => agreed.holiday == end.holiday
    else => false
  }
}
