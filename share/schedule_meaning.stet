// What it means for an agreement to have a night, and for one to win it from another. The code that
// works out the nights is proved against this, so don't have it share code with that.
import time { Date }
import ./homes { Home }
import ./schedule { Agreement, Terms }

// The agreement at that position gives the night a home, and isn't a holiday that has ended by
// then.
pub spec fn holds(agreements: [Agreement], position: Int, night: Date) -> Bool {
  0 <= position < agreements.size
    and agreements[position].terms.home_on(night) is not none
    and (agreements[position].terms is not :holiday(_) or every i in position + 1..agreements.size {
      if agreements[i].terms is :holiday_end(end) and end.holiday == position { night < end.from }
    })
}

pub spec fn is_swapped(agreements: [Agreement], night: Date) -> Bool {
  any agreed in agreements {
    agreed.terms is :swap(_) and agreed.terms.home_on(night) is not none
  }
}

pub spec fn is_in_a_holiday(agreements: [Agreement], night: Date) -> Bool {
  any i in 0..agreements.size {
    agreements[i].terms is :holiday(_) and holds(agreements, i, night)
  }
}

// A swap outranks any holiday, and a holiday any pattern. Between two of a kind, the later one
// wins.
pub spec fn outranks(agreements: [Agreement], winner: Int, loser: Int) -> Bool {
  match (agreements.get(winner)?.terms, agreements.get(loser)?.terms) {
    (some(:swap(_)), some(:holiday(_) | :pattern(_))) => true
    (some(:holiday(_)), some(:pattern(_))) => true
    (some(:holiday(_)), some(:swap(_))) => false
    (some(:pattern(_)), some(:holiday(_) | :swap(_))) => false
    else => winner > loser
  }
}

// No pattern that was agreed after that position has started by that night.
pub spec fn is_unreplaced(agreements: [Agreement], position: Int, night: Date) -> Bool {
  every i in position + 1..agreements.size {
    if agreements[i].terms is :pattern(later) { night < later.starts }
  }
}

pub spec fn decides_a_night(agreements: [Agreement], position: Int) -> Bool {
  any night: Date { schedule.night_on(agreements, night)?.source == position }
}

pub spec fn is_from_a_pattern(agreements: [Agreement], night: Date) -> Bool {
  schedule.night_on(agreements, night) is some(it) and agreements[it.source].terms is :pattern(_)
}

// Each night is named by its `Date.day_number`.
pub spec fn home_on_day(agreements: [Agreement], day: Int) -> Home? {
  schedule.home_on(agreements, time.date_of_epoch_day(day))
}

pub spec fn lists_nights(nights: [Home?], agreements: [Agreement], first: Int) -> Bool {
  every i in 0..nights.size { nights[i] == home_on_day(agreements, first + i) }
}

// The terms reach into every later year, and one home has all 40 years from four after they begin.
pub spec fn shuts_a_home_out(after: [Agreement], terms: Terms) -> Bool {
  start = terms.first_night().day_number() + 4 * 365 + 1
  (terms is :pattern(_) | :holiday_end(_) or (terms is :holiday(it) and it.timing is not :once(_)))
    and every day in start..start + 40 * 365 + 10 {
      home_on_day(after, day) == home_on_day(after, start)
    }
}
