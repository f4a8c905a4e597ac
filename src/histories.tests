// Plan's steps are proved, but not the code that loads and saves around them. This plays random
// histories on the server and on a Plan in memory, whose date is worked out by hand.
import calls { ExportCall, Seen }
import time { Date }
import server/scenarios { TestClient, kill, start, wait }
import ../share/holidays { single }
import ../share/homes { Home }
import ../share/schedule { HolidayEnd, Move, Terms, home_on, march, pattern }
import ./calendar
import ./main { play }
import ./plan { Plan, plan_with_pattern }
import ./proposals
import ./scenes { Household, household_with_pattern }
import ./zone_requests

// None of these changes its clocks.
table Place | zone: Str            | hours_ahead: Int {
  west      | "Pacific/Pago_Pago"  | -11
  middle    | "UTC"                | 0
  east      | "Pacific/Kiritimati" | 14
}

type Recent = Int where 0 <= it <= 2
type DaysAhead = Int where -1 <= it <= 2
type Hours = Int where 1 <= it <= 30
type Kind = swap | pattern | holiday | holiday_end

type Action =
  | propose(DaysAhead, Kind, replaces: Recent?)
  | accept(Recent)
  | accept_all
  | decline(Recent)
  | withdraw(Recent)
  | ask_for(Place)
  | accept_zone
  | decline_zone
  | withdraw_zone
  | sleep(Hours)
  | restart

// This stays within a parent's daily allowance, which a Plan knows nothing about.
type History = List<(Home, Action)> where it.size <= 30

// `hour` counts from the start of March 1 in UTC, and `day` is the calendar's day of March.
data Model { plan: Plan, place: Place = :middle, hour: Int = 9, day: Int = 1, asked: Asked? = none }
data Asked { author: Home, place: Place }

fn Model.id(self, recent: Recent) -> Int { @plan.proposals.size - 1 - recent }

// The day that the calendar would be on, if it were in that place now.
fn Model.day_in(self, place: Place) -> Int {
  max(@day, 1 + (@hour + place.hours_ahead).floor_div(24))
}

fn Model.terms(self, ahead: DaysAhead, kind: Kind) -> Terms {
  if kind is :pattern { return pattern(march(@day + ahead), "ABABABB") }
  if kind is :holiday {
    return :holiday(single("Trip", march(@day + ahead), 3, :second))
  }

  if kind is :holiday_end {
    holiday = @plan.agreements.find_last_where(it => it.terms is :holiday(_)) else 0
    return :holiday_end(HolidayEnd { holiday, from: @plan.agreements[holiday].terms.first_night() })
  }

  nights: List<Date> = [march(@day + ahead), march(@day + ahead + 2)]
  :swap(nights.map(night => Move {
    night,
    to: home_on(@plan.agreements, night)?.other() else :first,
  }))
}

// Returns the proposals that were waiting for that parent, and those that were then agreed.
fn Model.accept_one_by_one(edit self, home: Home, reply: Str) -> (List<Int>, List<Int>) {
  var waiting = List<Int>(), agreed = List<Int>()
  for id, made in @plan.proposals {
    if made.closing is none and made.author == home.other() { waiting.push(id) }
  }

  for id in waiting {
    if works(() => @plan.accept(id, home, reply, march(@day))) { agreed.push(id) }
  }

  (waiting, agreed)
}

fn works<T, E>(call: fn() -> T fails E) -> Bool {
  _ = call() catch _ { return false }
  true
}

// It's a bug if one of the store's rules has to do the refusing.
fn is_taken<T: Owned>(parent: TestClient, call: ExportCall<T>) -> Bool {
  status = parent.post_call(call).status()
  expect status < 500
  status == 200
}

fn take_action(them: Household, edit model: Model, home: Home, action: Action) {
  parent = if home is :first { them.ann } else { them.bo }
  (today, words) = (march(model.day), "From {home.name}")
  match action {
    :propose(ahead, kind, recent) => {
      (terms, replaces) = (model.terms(ahead, kind), recent.map(it => model.id(it)))
      is_allowed = works(() => {
        var changed = copy model.plan
        if replaces is some(id) { changed.make_way(id, home, today) }
        _ = changed.propose(home, terms, words, today)
        model.plan = changed
      })

      expect is_taken(parent, Server.proposals.propose(them.id, terms, replaces, words))
        == is_allowed
    }
    :accept(recent) => {
      id = max(0, model.id(recent))
      is_allowed = works(() => model.plan.accept(id, home, words, today))
      expect is_taken(parent, them.accepting(id, words)) == is_allowed
    }
    :accept_all => {
      listed = parent.send(Server.proposals.review_all(them.id))
      (waiting, agreed) = model.accept_one_by_one(home, words)
      expect listed.map(it => it.id) == waiting
      expect listed.filter(it => it.obstacle is none).map(it => it.id) == agreed
      receipt = parent.send(Server.proposals.accept_all(them.id, Seen.of(listed), words))
      expect receipt.agreed == agreed.size
      expect receipt.passed_over.map(it => it.id) == waiting.filter(id => not agreed.has(id))
      for it in listed {
        expect parent.send(Server.proposals.review(them.id, it.id)).impact == it.impact
          or model.plan.proposals[it.id].is_open()
      }
    }
    :decline(recent) => {
      id = model.id(recent)
      is_allowed = works(() => model.plan.decline(id, home, words, today))
      expect is_taken(parent, Server.proposals.decline(them.id, id, words)) == is_allowed
    }
    :withdraw(recent) => {
      id = model.id(recent)
      is_allowed = works(() => model.plan.withdraw(id, home, today))
      expect is_taken(parent, Server.proposals.withdraw(them.id, id)) == is_allowed
    }
    :ask_for(place) => {
      is_allowed = place == model.place or model.asked is none
      expect is_taken(parent, them.moving_to(place.zone)) == is_allowed
      if is_allowed and place != model.place { model.asked = Asked { author: home, place } }
    }
    :accept_zone => {
      is_allowed = model.asked?.author == home.other()
      expect is_taken(parent, them.accepting_zone()) == is_allowed
      if is_allowed { model.place = model.asked.take()?.place else never }
    }
    :decline_zone => {
      is_allowed = model.asked?.author == home.other()
      expect is_taken(parent, them.declining_zone()) == is_allowed
      if is_allowed { model.asked = none }
    }
    :withdraw_zone => {
      (id, is_allowed) = (them.zone_review()?.id else "", model.asked?.author == home)
      expect is_taken(parent, Server.zone_requests.withdraw(them.id, id)) == is_allowed
      if is_allowed { model.asked = none }
    }
    :sleep(hours) => {
      wait(1h * hours)
      model.hour += hours
    }
    :restart => {
      kill()
      start([])
    }
  }
}

fn play_history(history: [(Home, Action)]) {
  play(() => {
    them = household_with_pattern()
    var model = Model { plan: plan_with_pattern() }
    for (home, action) in history {
      take_action(them, edit model, home, action)
      model.day = model.day_in(model.place)
      model.plan.expire(march(model.day))

      shown = them.cy.send(Server.calendar.get(them.id))
      expect shown.today == march(model.day) and shown.agreements == model.plan.agreements
      expect them.bo.send(Server.proposals.list(them.id)).map(it => it.proposal)
        == model.plan.proposals

      (review, new_day) = (them.zone_review(), model.day_in(model.asked?.place else model.place))
      expect shown.zone == model.place.zone and review?.zone == model.asked?.place.zone
      expect review?.new_today == if new_day > model.day { some(march(new_day)) } else { none }
    }
  })
}

// At the start a holiday is agreed, and three proposals and a request for a zone are waiting, so
// that even a short history has something to answer or end.
test "the server takes and refuses just what a plan does, through moves and restarts" (
  history: History,
  is_eastward: Bool,
) with scenarios {
  set_time_limit(3m)
  opening: History = [
    (:first, :propose(2, :holiday, none)),
    (:second, :accept(0)),
    (:first, :propose(0, :swap, none)),
    (:second, :propose(2, :swap, none)),
    (:first, :propose(1, :pattern, none)),
    (:second, :ask_for(if is_eastward { :east } else { :west })),
  ]

  play_history(opening + history)
}
