// Finds the nights on which a proposal, or an agreed turn, disagrees with what now decides them.
import time { Date }
import ./holidays { Turn }
import ./homes { Home }
import ./schedule { Agreement, Move, Night, Terms }

// Such nights of the agreement at `source`, each with the home that it ends up at.
pub data Clash { source: Int, name: Text, nights: List<Move> }

// The nights that swaps would keep from a proposed holiday.
pub fn kept_by_swaps(before: [Agreement], terms: Terms, nights: [Date]) -> List<Clash> {
  if terms is not :holiday(_) { return [] }
  gather(before, nights, (date, now) => {
    is_kept = before[now.source].terms is :swap(_) and terms.home_on(date) != now.home
    if is_kept { now.home } else { none }
  })
}

// The nights that a proposed swap or holiday would move out of agreed holidays.
pub fn moved_from_holidays(before: [Agreement], terms: Terms, nights: [Date]) -> List<Clash> {
  if terms is :pattern(_) | :holiday_end(_) { return [] }
  gather(before, nights, (date, now) => {
    is_moved = before[now.source].terms is :holiday(_) and terms.home_on(date) != now.home
    if is_moved { now.home.other() } else { none }
  })
}

// The nights of an agreed turn that swaps and later holidays put at the other home.
pub fn taken_from(agreements: [Agreement], turn: Turn) -> List<Clash> {
  gather(agreements, turn.first.through(turn.last()), (_, now) => {
    if now.home != turn.home { now.home } else { none }
  })
}

// Groups the nights by their source, in the order that the sources first come. `ends_up_at` gives
// none for a night that's no clash.
fn gather(
  agreements: [Agreement],
  nights: [Date],
  ends_up_at: fn(Date, Night) -> Home?,
) -> List<Clash> {
  var found = List<Clash>()
  for date in nights {
    now = schedule.night_on(agreements, date) else continue
    move = Move { night: date, to: ends_up_at(date, now) else continue }
    if found.find_where(it => it.source == now.source) is some(i) {
      found[i].nights.push(move)
    } else {
      name = schedule.source_name(agreements, now.source)
      found.push(Clash { source: now.source, name, nights: [move] })
    }
  }

  found
}
