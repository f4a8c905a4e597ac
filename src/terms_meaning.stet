// When each kind of terms is allowed. The steps are proved against this, so it takes its limits
// from the written rules, and not from the code's constants.
import time { Date }
import ../share/figures_meaning { holds, shuts_a_home_out }
import ../share/impact
import ../share/schedule { Agreement, HolidayEnd, Terms, home_on }

pub spec fn can_apply(agreements: [Agreement], terms: Terms, today: Date) -> Bool {
  match terms {
    :pattern(pattern) => {
      earliest = if agreements.is_empty() { -366 } else { 0 }
      earliest <= time.days_between(today, pattern.starts) <= 731
    }
    :swap(moves) => every move in moves {
      0 <= time.days_between(today, move.night) <= 731
        and home_on(agreements, move.night) == move.to.other()
    }
    :holiday(_) => 0 <= time.days_between(today, terms.first_night()) <= 731
      and any agreed in agreements {
        agreed.terms is :pattern(it) and it.starts <= terms.first_night()
      }
    :holiday_end(end) =>
      0 <= time.days_between(today, end.from) <= 731 and is_a_remaining_turn(agreements, end)
  }
}

pub spec fn is_a_remaining_turn(agreements: [Agreement], end: HolidayEnd) -> Bool {
  holds(agreements, end.holiday, end.from)
    and agreements[end.holiday].terms is :holiday(it)
    and any number: Int { it.turn(number)?.first == end.from }
}

pub spec fn has_room(agreements: [Agreement], terms: Terms) -> Bool {
  not shuts_a_home_out(impact.supposing(agreements, terms), terms)
    and if terms is :holiday(it) and it.timing is not :once(_) {
      range_list(0, agreements.size).sum(i => yearly_nights_at(agreements, i)) + it.nights <= 150
    }
}

pub spec fn yearly_nights_at(agreements: [Agreement], position: Int) -> Int {
  has_ending = agreements.any(it => it.terms is :holiday_end(end) and end.holiday == position)
  some(:holiday(holiday)) = agreements.get(position)?.terms else return 0
  if has_ending or holiday.timing is :once(_) { 0 } else { holiday.nights }
}
