import ../share/dates { shifted }
import ../share/holidays {
  Week, WeekdayRule, birthday, by_weekday, christmas, every_monday, on, single, summer, yearly,
}
import ../share/schedule {
  alternate_weeks, ending, letters_of, march, nights_of, pattern, swap, two_two_three,
}

// The first week is AABBAAA.
pub fn plan_with_pattern() -> Plan {
  var plan = Plan {}
  agree(edit plan, pattern(march(1), two_two_three))
  plan
}

fn propose(edit plan: Plan, terms: Terms) -> Int { plan.propose(:first, terms, "", march(1)) }

fn agree(edit plan: Plan, terms: Terms) {
  id = propose(edit plan, terms)
  plan.accept(id, :second, "", march(1))
}

test "a swap moves its nights once the other parent accepts it" {
  var plan = plan_with_pattern()
  id = propose(edit plan, swap(to_first: [march(3)], to_second: [march(6), march(7)]))
  expect plan.accept(id, :first, "", march(1)) fails Refusal.own_proposal
  expect letters_of(plan.agreements, 7) == "AABBAAA"
  plan.accept(id, :second, "", march(3))
  expect letters_of(plan.agreements, 7) == "AAABABB"
  expect plan.withdraw(id, :first, march(3)) fails Refusal.closed(:agreed)
}

test "a swap stays lapsed when its night moves back" {
  var plan = plan_with_pattern()
  (overlapping, apart) = (
    propose(edit plan, swap(to_second: [march(5), march(6)])),
    propose(edit plan, swap(to_first: [march(4)])),
  )
  agree(edit plan, swap(to_second: [march(6)]))
  agree(edit plan, swap(to_first: [march(6)]))
  expect plan.accept(overlapping, :second, "", march(1)) fails Refusal.closed(:lapsed)
  plan.accept(apart, :second, "", march(1))
  expect letters_of(plan.agreements, 7) == "AABAAAA"
}

test "a new pattern lapses rival patterns, and just the swaps whose nights it moves" {
  var plan = plan_with_pattern()
  for terms in [
    swap(to_first: [march(3)]),
    swap(to_second: [march(5)]),
    pattern(march(8), "ABABABA"),
  ] {
    _ = propose(edit plan, terms)
  }

  agree(edit plan, pattern(march(2), "AAAAAAB"))
  expect plan.proposals[1..4].map(it => it.closing?.outcome.name else "open")
    == ["lapsed", "open", "lapsed"]
}

test "a proposal expires when its first night has passed, unless it's the first pattern" {
  var plan = Plan {}
  first = propose(edit plan, pattern(march(1), two_two_three))
  plan.expire(march(2))
  plan.accept(first, :second, "", march(2))

  id = propose(edit plan, each(swap(to_first: [march(3), march(12)]), pattern(march(3), "AAAAAAB")))
  plan.expire(march(3))
  expect plan.proposals[id].is_open()
  plan.expire(march(4))
  expect plan.proposals[id].closing?.outcome == :expired
}

test "terms that can't apply are refused" {
  var empty = Plan {}, plan = plan_with_pattern()
  (too_early, too_late) = (shifted(march(1), -367), shifted(march(1), 732))
  expect propose(edit empty, swap(to_first: [march(3)])) fails Refusal.before_the_pattern(_)
  expect propose(edit empty, pattern(too_early, two_two_three)) fails Refusal.too_far_back
  expect propose(edit empty, pattern(too_late, two_two_three)) fails Refusal.too_far_ahead
  expect propose(edit plan, swap(to_first: [march(3), march(5)])) fails Refusal.already_there(_)
  expect propose(edit plan, swap(to_first: [march(3), too_late])) fails Refusal.too_far_ahead
  expect propose(edit plan, pattern(on("2027-02-28"), "AAAAAAB")) fails Refusal.has_passed(_)
  begun = swap(to_first: [march(3), march(4)])
  expect plan.propose(:first, begun, "", march(4)) fails Refusal.has_passed(_)
}

test "one parent's waiting proposals are limited, which doesn't stop the other's" {
  var plan = plan_with_pattern()
  for _ in 0..20 { _ = propose(edit plan, swap(to_first: [march(3)])) }
  expect propose(edit plan, swap(to_first: [march(3)])) fails Refusal.too_many_open
  expect plan.propose(:second, swap(to_first: [march(3)]), "", march(1)) == 21
}

fn one_night(date: Str) -> Terms { :holiday(single("Visit", on(date), 1, :first)) }

test "a holiday begins within two years, on a night that a pattern covers" {
  var unplanned = Plan {}, plan = plan_with_pattern()
  expect propose(edit unplanned, :holiday(christmas())) fails Refusal.holiday_before_the_pattern(_)
  agree(edit unplanned, pattern(march(3), two_two_three))
  expect propose(edit unplanned, one_night("2027-03-02")) fails Refusal.holiday_before_the_pattern(
    _
  )
  expect propose(edit plan, one_night("2027-02-28")) fails Refusal.has_passed(_)
  expect propose(edit plan, one_night(each("2029-03-02", "2029-04-01"))) fails Refusal.too_far_ahead

  // March 2 is at that home already.
  for date in ["2027-03-01", "2027-03-02", "2028-02-29", "2029-03-01"] {
    agree(edit plan, one_night(date))
    expect nights_of(plan.agreements, date) == "A Visit"
  }
}

test "a waiting holiday outlasts every agreement, until its first night has passed" {
  var plan = plan_with_pattern()
  id = propose(edit plan, one_night("2027-03-03"))
  for terms in [
    pattern(march(2), "AAAAAAB"),
    one_night("2027-03-03"),
    swap(to_second: [march(3)]),
  ] {
    agree(edit plan, terms)
  }

  plan.expire(march(3))
  expect plan.proposals[id].is_open()
  plan.expire(march(4))
  expect plan.proposals[id].closing?.outcome == :expired
}

fn plan_on_alternate_weeks(later: [Terms]) -> Plan {
  var plan = Plan {}
  for terms in [pattern(march(1), alternate_weeks)] + later { agree(edit plan, terms) }
  plan
}

test "ending a holiday uncovers an older one, and then the pattern" {
  var plan = plan_on_alternate_weeks([:holiday(birthday()), :holiday(summer())])
  expect nights_of(plan.agreements, "2027-07-22", 2) == "A Summer, A Summer"
  agree(edit plan, ending(2, "2027-07-19"))
  expect nights_of(plan.agreements, "2027-07-22", 2) == "B Birthday, A Pattern"
  agree(edit plan, ending(1, "2027-07-22"))
  expect nights_of(plan.agreements, "2027-07-22") == "A Pattern"
}

test "a holiday is ended from the start of a remaining turn, within two years" {
  var plan = plan_on_alternate_weeks([:holiday(christmas())])
  expect propose(edit plan, ending(each(-1, 0, 2), "2027-12-24")) fails Refusal.no_such_turn(_)
  for date in ["2027-12-23", "2027-12-25"] {
    expect propose(edit plan, ending(1, date)) fails Refusal.no_such_turn(_)
  }

  expect propose(edit plan, ending(1, "2029-12-24")) fails Refusal.too_far_ahead
  agree(edit plan, ending(1, "2028-12-24"))
  expect propose(edit plan, ending(1, "2028-12-24")) fails Refusal.no_such_turn(_)
  agree(edit plan, ending(1, "2027-12-24"))
}

// Christmas moved December 25, 2027, but not December 24, 2028.
test "an ending lapses that holiday's other endings, and just the swaps whose nights it moves" {
  var plan = plan_on_alternate_weeks([:holiday(christmas()), :holiday(summer())])
  waiting: List<Terms> = [
    ending(1, "2028-12-24"),
    swap(to_first: [on("2027-12-25")]),
    swap(to_second: [on("2028-12-24")]),
    ending(2, "2027-07-19"),
    :holiday(christmas()),
    pattern(march(8), two_two_three),
  ]

  for terms in waiting { _ = propose(edit plan, terms) }
  agree(edit plan, ending(1, "2027-12-24"))
  expect plan.proposals[3..9].map(it => it.closing?.outcome.name else "open")
    == ["lapsed", "lapsed", "open", "open", "open", "open"]
}

test "neither a pattern nor an ending can leave a home with no nights for good" {
  var plan = plan_on_alternate_weeks(every_monday().map(it => Terms.holiday(it)))
  expect propose(edit plan, pattern(march(8), "BAAAAAA")) fails Refusal.endless_stay
  agree(edit plan, :holiday(birthday()))
  waiting = propose(edit plan, ending(61, "2028-07-22"))
  agree(edit plan, pattern(march(8), "BAAAAAA"))
  expect plan.accept(waiting, :second, "", march(1)) fails Refusal.endless_stay
}

// Without the last Monday of February, the second home keeps a night in 2044 and every 28 years.
test "holidays are taken for as long as every stay has an end" {
  var mondays = every_monday().map(it => Terms.holiday(it))
  last_of_february = mondays.remove(9)
  var plan = plan_on_alternate_weeks([pattern(march(1), "BAAAAAA")] + mondays)
  expect propose(edit plan, last_of_february) fails Refusal.endless_stay
}

pub fn listings(forecasts: [Forecast]) -> Map<Int, Listing> {
  Map.of(
    forecasts,
    it => (it.id, Listing { impact: it.impact, has_obstacle: it.obstacle is not none }),
  )
}

// The first parent has proposed these, whose ids count from 1.
fn plan_with_waiting(waiting: [Terms]) -> Plan {
  var plan = plan_on_alternate_weeks([])
  for terms in waiting { _ = propose(edit plan, terms) }
  plan
}

test "a forecast counts the earlier proposals, so neighbors are agreed together" {
  var plan = plan_with_waiting([swap(to_first: [march(8)]), swap(to_first: [march(9)])])
  forecasts = plan.forecast(:second, march(1))
  expect forecasts.map(it => it.impact.long_stays[0].stay.nights) == [8, 9]
  expect plan.accept_all(listings(forecasts), :second, "", march(1)) == Tally { agreed: [1, 2] }
  expect plan.proposals[1..].map(it => plan.impact_of(it)) == forecasts.map(it => it.impact)
}

test "nothing is agreed on figures that counted a withdrawn proposal, or missed an agreed one" {
  var plan = plan_with_waiting([
    swap(to_first: [march(8)]),
    swap(to_first: [march(9)]),
    swap(to_first: [on("2027-06-28")]),
  ])
  listed = listings(plan.forecast(:second, march(1)))
  var withdrawn = copy plan
  withdrawn.withdraw(1, :first, march(1))
  expect withdrawn.accept_all(listed, :second, "", march(1))
    == Tally { agreed: [3], passed_over: [(1, :closed(:withdrawn)), (2, :not_as_listed)] }
  expect withdrawn.proposals[2].is_open()

  agree(edit plan, swap(to_first: [on("2027-06-29")]))
  expect plan.accept_all(listed, :second, "", march(1))
    == Tally { agreed: [1, 2], passed_over: [(3, :not_as_listed)] }
}

test "of two rivals the older is agreed, and the newer isn't even if the older is withdrawn" {
  rivals: List<Terms> = each(
    [swap(to_first: [march(8)]), swap(to_first: [march(8), march(9)])],
    [pattern(march(8), two_two_three), pattern(march(15), "AAAAAAB")],
  )

  var plan = plan_with_waiting(rivals)
  forecasts = plan.forecast(:second, march(1))
  expect forecasts.map(it => it.obstacle) == [none, some(:closed(:lapsed))]
  var withdrawn = copy plan
  expect plan.accept_all(listings(forecasts), :second, "", march(1))
    == Tally { agreed: [1], passed_over: [(2, :closed(:lapsed))] }

  withdrawn.withdraw(1, :first, march(1))
  expect withdrawn.accept_all(listings(forecasts), :second, "", march(1))
    == Tally { passed_over: [(1, :closed(:withdrawn)), (2, :not_as_listed)] }
}

test "a pattern's forecast warns of a stay that an earlier swap in the list makes" {
  plan = plan_with_waiting([schedule.summer_trip(), pattern(march(8), alternate_weeks)])
  expect plan.impact_of(plan.proposals[2]).broken_stays.is_empty()
  expect plan.forecast(:second, march(1))[1].impact.broken_stays.map(it => it.nights_lost) == [14]
}

test "holidays that would together leave a home with no nights aren't all agreed" {
  mondays = every_monday().map(it => Terms.holiday(it))
  var plan = plan_on_alternate_weeks([pattern(march(1), "BAAAAAA")] + mondays[2..])
  ids = mondays[..2].map(it => propose(edit plan, it))
  forecasts = plan.forecast(:second, march(1))
  expect forecasts.map(it => it.impact.is_endless) == [false, true]
  expect plan.accept_all(listings(forecasts), :second, "", march(1))
    == Tally { agreed: [ids[0]], passed_over: [(ids[1], :endless_stay)] }
}

test "a list is taken oldest first and once, and never for its author or too late" {
  var plan = plan_with_waiting([
    swap(to_second: [march(2)]),
    swap(to_second: [on("2027-05-11")]),
    swap(to_second: [march(16)]),
  ])
  listed = listings(plan.forecast(:second, march(1)).reversed())
  expect plan.forecast(:first, march(1)).is_empty()
  expect plan.accept_all(listed, :first, "", march(1)).passed_over.all(it => it.1 is :own_proposal)
  var late = copy plan
  expect late.accept_all(listed, :second, "", march(3)).passed_over[0] == (1, :closed(:expired))
  expect plan.accept_all(listed, :second, "", march(1)).agreed == [1, 2, 3]
  expect plan.accept_all(listed, :second, "", march(1)).agreed.is_empty()
  expect plan.agreements.size == 4
}

test "a withdrawal doesn't stop later proposals whose warnings still read the same" {
  var plan = plan_with_waiting([
    :holiday(christmas()),
    swap(to_second: [on("2027-07-23")]),
    :holiday(summer()),
    :holiday(birthday()),
  ])

  forecasts = plan.forecast(:second, march(1))
  expect forecasts[2].impact.kept_by_swaps.map(it => it.name) == ["Swap 1"]
  expect forecasts[3].impact.moved_from_holidays.map(it => it.name) == ["Summer"]
  plan.withdraw(1, :first, march(1))
  expect plan.accept_all(listings(forecasts), :second, "", march(1)).agreed == [2, 3, 4]
}

test "a swap is passed over if its only change is a warning of a holiday" {
  var plan = plan_with_waiting([swap(to_second: [march(2)])])
  listed = listings(plan.forecast(:second, march(1)))
  agree(edit plan, one_night("2027-03-02"))
  expect plan.impact_of(plan.proposals[1]).periods == listed.get(1)?.impact.periods
  expect plan.accept_all(listed, :second, "", march(1)).passed_over == [(1, :not_as_listed)]
}

test "17 holidays are listed and agreed inside a stay of 41 years, which is counted whole" {
  today = on("2027-01-08")
  var history: List<Terms> = [pattern(on("2027-01-11"), "AAAAAAA AAAAAAA AABAAAA AAAAAAA")]
  for month in 1..=12 {
    for week in Week.all.filter(it => month != 2 or it != :last) {
      rule = WeekdayRule { nights_before: 0, week, weekday: 3, month }
      history.push(:holiday(by_weekday(rule, if month == 1 { 2028 } else { 2027 }, 1)))
    }
  }

  var plan = Plan { agreements: schedule.agreed(history) }
  for day in 1..=17 {
    visit = yearly("Visit", on("2028-03-{day.zero_pad(2)}"), 1, :first)
    _ = plan.propose(:second, :holiday(visit), "", today)
  }

  forecasts = plan.forecast(:first, today)
  for period in forecasts.flat_map(it => it.impact.periods) {
    away = period.after.second.longest_away else never
    expect (away.first, away.last()) == (on("2027-01-28"), on("2068-02-28"))
  }

  expect plan.accept_all(listings(forecasts), :first, "", today).agreed.size == 17
}
