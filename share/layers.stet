// Works out many nights at once. Holidays can make a stay last for centuries, and asking every
// agreement about each of its nights would take seconds.
import time { Date }
import ./dates { shifted }
import ./holidays { Turn }
import ./homes { Home }
import ./schedule { Agreement, Move, Moves, Pattern, Terms }
import ./schedule_meaning { holds, lists_nights }

// The homes of `count` nights in a row.
pub fn homes_from(agreements: [Agreement], first: Date, count: Size) -> List<Home?> {
  // It gives each night the same home as `schedule.home_on` does.
  claim result.size == count and lists_nights(result, agreements, first.day_number())

  // From the top down, each agreement fills in those of its nights that are still empty.
  var homes = List<Home?>.filled(count, none)
  for layer in reverse 0..3 {
    for position, agreed in reverse agreements {
      invariant homes.size == count and is_filled_above(homes, first, agreements, layer, position)

      if layer_of(agreed.terms) == layer { fill(edit homes, first, agreements, position) }
    }
  }

  homes
}

table layer_of(terms: Terms) -> Int {
  :pattern(_)                    => 0
  :holiday(_) or :holiday_end(_) => 1
  :swap(_)                       => 2
}

// Each night has its home, or else none of the agreements so far has it. Those are the ones in
// higher layers, and in this one from `position` on.
spec fn is_filled_above(
  homes: [Home?],
  first: Date,
  agreements: [Agreement],
  layer: Int,
  position: Int,
) -> Bool {
  every i in 0..homes.size {
    if homes[i] is not none {
      homes[i] == schedule.home_on(agreements, night_at(first, i))
    } else {
      every j, agreed in agreements {
        if layer_of(agreed.terms) > layer or (layer_of(agreed.terms) == layer and j >= position) {
          not holds(agreements, j, night_at(first, i))
        }
      }
    }
  }
}

spec fn night_at(first: Date, i: Int) -> Date { time.date_of_epoch_day(first.day_number() + i) }

fn fill(edit homes: [Home?], first: Date, agreements: [Agreement], position: Int) {
  claim every i in 0..homes.size {
    homes[i]
      == if (old homes)[i] is none and holds(agreements, position, night_at(first, i)) {
        agreements[position].terms.home_on(night_at(first, i))
      } else {
        (old homes)[i]
      }
  }

  last = shifted(first, homes.size - 1)
  match agreements[position].terms {
    :pattern(it) => fill_pattern(edit homes, first, it)
    :swap(moves) => fill_swap(edit homes, first, last, moves)
    :holiday(it) => {
      turns = it.turns_between(first, last)
      if turns.is_empty() { return }

      // A holiday's endings always come after it. The claim is about any list, though, and `holds`
      // ignores one that comes before, so this has to as well.
      later = agreements[position + 1..]
      ended = schedule.ended_from(later, position)
      end = ended.map(date => time.days_between(first, date)) else homes.size
      prove every i in 0..homes.size {
        holds(agreements, position, night_at(first, i))
          == (i < end and it.home_on(night_at(first, i)) is not none)
      }

      fill_turns(edit homes, first, turns, end)
    }
    :holiday_end(_) => {}
  }
}

fn fill_pattern(edit homes: [Home?], first: Date, pattern: Pattern) {
  proved require first.plus_days(homes.size - 1) is not none
  claim every i, was in old homes {
    homes[i] == if was is none { pattern.home_on(night_at(first, i)) } else { was }
  }

  lead = time.days_between(pattern.starts.monday(), first)
  start = max(0, time.days_between(first, pattern.starts))
  for at in start..homes.size {
    if homes[at] is none {
      homes[at] = pattern.cycle[(lead + at).floor_mod(pattern.cycle.size)]
    }
  }
}

fn fill_swap(edit homes: [Home?], first: Date, last: Date, moves: Moves) {
  proved require time.days_between(first, last) == homes.size - 1
  claim is_filled_by_moves(old homes, homes, first, moves)

  for move in moves {
    if not (first <= move.night <= last) { continue }
    at = time.days_between(first, move.night)
    if homes[at] is none { homes[at] = move.to }
  }
}

spec fn is_filled_by_moves(before: [Home?], after: [Home?], first: Date, moves: [Move]) -> Bool {
  after.size == before.size and every i, was in before {
    match (was, after[i]) {
      (some(_), _) => after[i] == was
      (none, some(home)) =>
        moves.any(it => time.days_between(first, it.night) == i and it.to == home)
      (none, none) => moves.all(it => time.days_between(first, it.night) != i)
    }
  }
}

// Nights from position `end` on are left alone.
fn fill_turns(edit homes: [Home?], first: Date, turns: [Turn], end: Int) {
  claim is_filled_by_turns(old homes, homes, first, turns, end)

  for turn in turns {
    start = time.days_between(first, turn.first)
    for at in max(0, start)..min(start + turn.nights, min(end, homes.size)) {
      if homes[at] is none { homes[at] = turn.home }
    }
  }
}

spec fn is_filled_by_turns(
  before: [Home?],
  after: [Home?],
  first: Date,
  turns: [Turn],
  end: Int,
) -> Bool {
  after.size == before.size and every i, was in before {
    if was is not none or end <= i {
      after[i] == was
    } else if after[i] is some(home) {
      turns.any(it => 0 <= i - time.days_between(first, it.first) < it.nights and it.home == home)
    } else {
      turns.all(it => not (0 <= i - time.days_between(first, it.first) < it.nights))
    }
  }
}
