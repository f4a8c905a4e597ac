// Plays random negotiations against a plain model, which keeps each night's home in a list and
// counts how often it has moved.
import ../share/holidays { single, yearly }
import ../share/schedule { HolidayEnd, Move, Terms, march, pattern }
import ./plan { listings, plan_with_pattern }
import ./state { rule_broken_by }

const last_day = 21

type Day = Int where 1 <= it <= 10
type Recent = Int where 0 <= it <= 3

type Step =
  | swap(Home, Day, Day)
  | pattern(Home, Day, Bool)
  | holiday(Home, Day, nights: Day, is_yearly: Bool)
  | end_holiday(Home, Recent)
  | accept(Recent)
  | accept_all(Home)
  | decline(Recent)
  | sleep

// What lies on one night. Each holiday has its position among the agreements.
data Layers { usual: Home, holidays: List<(Int, Home)> = [], swapped: Home? = none }

// The lists are indexed by the day of March.
data Model { homes: List<Home>, layers: List<Layers>, moves_made: List<Int> }

fn Model.apply(edit self, terms: Terms, position: Int) {
  for day in 1..=last_day {
    edit layers = @layers[day]
    match (terms, terms.home_on(march(day))) {
      (:pattern(_), some(named)) => layers.usual = named
      (:holiday(_), some(named)) => layers.holidays.push((position, named))
      (:swap(_), some(named)) => layers.swapped = named
      (:holiday_end(end), _) => layers.holidays.retain(it => it.0 != end.holiday)
      else => {}
    }

    home = layers.swapped else layers.holidays.last()?.1 else layers.usual
    if @homes[day] != home { @moves_made[day] += 1 }
    @homes[day] = home
  }
}

fn Model.swap_of(self, a: Day, b: Day) -> Terms {
  days: List<Int> = if a == b { [a] } else { [min(a, b), max(a, b)] }
  :swap(days.map(day => Move { night: march(day), to: @homes[day].other() }))
}

fn Model.has_moved_since(self, earlier: Model, moves: [Move]) -> Bool {
  moves.any(move => @moves_made[move.night.day] != earlier.moves_made[move.night.day])
}

fn take_step(edit current: Plan, edit model: Model, step: Step, today: Date) {
  match step {
    :swap(author, a, b) => _ = current.propose(author, model.swap_of(a, b), "", today)
    :pattern(author, day, is_even) => {
      _ = current.propose(
        author,
        pattern(march(day), if is_even { "ABABABA" } else { "BBBBBAA" }),
        "",
        today,
      )
    }
    :holiday(home, day, nights, is_yearly) => {
      holiday = if is_yearly {
        yearly("Fair", march(day), nights, home)
      } else {
        single("Trip", march(day), nights, home)
      }

      _ = current.propose(home, :holiday(holiday), "", today)
    }
    :end_holiday(author, recent) => {
      holiday = max(0, current.agreements.size - 1 - recent)
      from = current.agreements[holiday].terms.first_night()
      _ = current.propose(author, :holiday_end(HolidayEnd { holiday, from }), "", today)
    }
    :accept(recent) | :decline(recent) => {
      id = max(0, current.proposals.size - 1 - recent)
      answerer = current.proposals[id].author.other()
      if step is :decline(_) { return current.decline(id, answerer, "", today) }
      current.accept(id, answerer, "", today)
      model.apply(current.proposals[id].terms, current.agreements.size - 1)
    }
    :accept_all(parent) => {
      forecasts = current.forecast(parent, today)
      agreed = current.accept_all(listings(forecasts), parent, "", today).agreed
      expect agreed == forecasts.filter(it => it.obstacle is none).map(it => it.id)
      for i, id in agreed {
        model.apply(current.proposals[id].terms, current.agreements.size - agreed.size + i)
      }
    }
    :sleep => {}
  }
}

test "any negotiation matches the model, and passes the store's rules" (steps: List<Step>) {
  var current = plan_with_pattern(), day = 1
  homes = schedule.homes_from_letters("A AABBAAA BBAABBB AABBAAA")
  var model = Model {
    homes,
    layers: homes.map(home => Layers { usual: home }),
    moves_made: List.filled(last_day + 1, 0),
  }

  var model_when_proposed: List<Model> = [model]

  // A holiday is agreed at the start, so that even a short negotiation has one to end.
  opening: List<Step> = [:holiday(:second, 4, 3, true), :accept(0)]
  for step in opening + steps {
    before = copy current
    if step is :sleep { day += 1 }
    current.expire(march(day))
    take_step(edit current, edit model, step, march(day)) catch _ {}
    if model_when_proposed.size < current.proposals.size { model_when_proposed.push(model) }

    for night in 1..=last_day {
      expect home_on(current.agreements, march(night)) == model.homes[night]
    }

    for id, was in before.proposals {
      outcome = current.proposals[id].closing?.outcome
      if was.is_open() and was.terms is :swap(moves) and outcome != :agreed {
        expect (outcome == :lapsed) == model.has_moved_since(model_when_proposed[id], moves)
      }

      if was.terms is :holiday(_) { expect outcome != :lapsed }
    }

    expect Home.all.any(parent => {
      rule_broken_by(PlanChange { before, after: current, parent, today: march(day) }) == ""
    })
  }
}
