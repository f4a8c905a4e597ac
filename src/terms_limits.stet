// The limits on what can be proposed: its dates, its fit with the calendar, and the room for it.
import time { Date }
import ../share/endless { is_endless }
import ../share/schedule { Agreement, HolidayEnd, Terms, home_on, max_days_ahead }
import ./terms_meaning { can_apply, has_room, is_a_remaining_turn, yearly_nights_at }
import ./refusals { Refusal }

const max_days_back = 366
pub const max_yearly_nights = 150

pub fn check_terms(agreements: [Agreement], terms: Terms, today: Date) {
  claim succeeds == can_apply(agreements, terms, today)

  if is_too_late(agreements, terms, today) { fail Refusal.has_passed(terms.first_night()) }
  if time.days_between(terms.first_night(), today) > max_days_back { fail Refusal.too_far_back }
  if time.days_between(today, terms.first_night()) > max_days_ahead { fail Refusal.too_far_ahead }
  if terms is :holiday(_) and not has_begun(agreements, terms.first_night()) {
    fail Refusal.holiday_before_the_pattern(terms.first_night())
  }

  if terms is :holiday_end(end) and not has_turn(agreements, end) {
    fail Refusal.no_such_turn(end.from)
  }

  :swap(moves) = terms else return
  for move in moves {
    if time.days_between(today, move.night) > max_days_ahead { fail Refusal.too_far_ahead }
    home = home_on(agreements, move.night) else fail Refusal.before_the_pattern(move.night)
    if home == move.to { fail Refusal.already_there(move.night) }
  }
}

// This is checked again on accepting, since other agreements may have used up the room.
pub fn check_room(agreements: [Agreement], terms: Terms) {
  claim succeeds == has_room(agreements, terms)

  if terms is :holiday(it) and it.is_yearly() {
    total = yearly_nights(agreements) + it.nights
    if total > max_yearly_nights { fail Refusal.too_many_yearly_nights(total) }
  }

  if is_endless(agreements, terms) { fail Refusal.endless_stay }
}

fn yearly_nights(agreements: [Agreement]) -> Int {
  claim result == range_list(0, agreements.size).sum(i => yearly_nights_at(agreements, i))

  var total = 0
  for i, agreed in agreements {
    if agreed.terms is :holiday(it)
        and it.is_yearly()
        and schedule.ended_from(agreements, i) is none {
      total += it.nights
    }
  }

  total
}

fn has_turn(agreements: [Agreement], end: HolidayEnd) -> Bool {
  claim result == is_a_remaining_turn(agreements, end)

  schedule.remaining_turns(agreements, end.holiday, end.from, 1).any(it => it.first == end.from)
}

fn has_begun(agreements: [Agreement], night: Date) -> Bool {
  agreements.any(it => it.terms is :pattern(pattern) and pattern.starts <= night)
}

// A first pattern may start in the past, since no night has a home yet.
pub fn is_too_late(agreements: [Agreement], terms: Terms, today: Date) -> Bool {
  not agreements.is_empty() and terms.first_night() < today
}
