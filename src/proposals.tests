// These call the server directly, as anyone could.
import calls { Seen }
import server/scenarios { anonymous, kill, start, wait }
import ../share/holidays { HolidayNights, on, single, yearly }
import ../share/schedule { alternate_weeks, ending, march, pattern, summer_trip, swap }
import ./account { joined }
import ./calendar
import ./main { play }
import ./scenes {
  Household, at_once, household, household_on_alternate_weeks, household_with_pattern,
}

with scenarios

test "only the other parent answers, and only the author withdraws" {
  play(() => {
    (them, stranger) = (household_with_pattern(), joined("mal"))
    id = them.ann_proposes(swap(to_first: [march(3)], to_second: [march(6), march(7)]))
    for answer in [them.accepting(id), Server.proposals.decline(them.id, id, "")] {
      expect them.ann.send(answer) fails e and e.message.contains("your own proposal")
      expect them.cy.send(answer) fails e and e.message == "That's only for the two parents."
      expect stranger.send(answer) fails e and e.kind is :not_found
      expect anonymous().send(answer) fails e and e.kind is :signed_out
    }

    expect them.bo.send(Server.proposals.withdraw(them.id, id)) fails e and e.kind is :forbidden
    expect stranger.send(Server.calendar.get(them.id)) fails e and e.kind is :not_found
    expect them.first_week() == "AABBAAA"
    them.bo.send(them.accepting(id))
    expect them.first_week() == "AAABABB"
  })
}

test "a lapsed swap moves none of its nights, even after a restart" {
  play(() => {
    them = household_with_pattern()
    accepting =
      them.accepting(them.ann_proposes(swap(to_first: [march(3)], to_second: [march(6), march(7)])))
    them.agree(swap(to_second: [march(7)]))
    them.agree(swap(to_first: [march(7)]))
    kill()
    start([])
    expect them.bo.send(accepting) fails e and e.message.contains("has lapsed")
    expect them.first_week() == "AABBAAA"
  })
}

test "a swap isn't accepted on figures that a neighboring swap has changed" {
  play(() => {
    them = household_with_pattern()
    id = them.ann_proposes(swap(to_first: [march(3)]))
    as_first_seen = them.accepting(id)
    them.agree(swap(to_first: [march(4)]))
    expect them.bo.send(as_first_seen) fails e and e.message == refusals.figures_changed
    expect them.first_week() == "AABAAAA"
    them.bo.send(them.accepting(id))
    expect them.first_week() == "AAAAAAA"
  })
}

test "a pattern isn't accepted without a warning that has come since, though its figures stand" {
  play(() => {
    them = household_with_pattern()
    id = them.ann_proposes(pattern(march(15), "AABBAAA"))
    (seen, as_first_seen) =
      (them.bo.send(Server.proposals.review(them.id, id)).impact, them.accepting(id))
    them.agree(swap(to_first: [on("2027-07-21"), on("2027-07-22")]))
    latest = them.bo.send(Server.proposals.review(them.id, id)).impact
    expect latest.periods == seen.periods
    expect them.bo.send(as_first_seen) fails e and e.message == refusals.figures_changed
    them.bo.send(them.accepting(id))
  })
}

test "a pattern isn't accepted as it looked before a trip that it breaks up was agreed" {
  play(() => {
    them = household()
    them.agree(pattern(march(1), alternate_weeks))
    id = them.bo_proposes(pattern(march(8), alternate_weeks))
    as_first_seen = them.accepting(id)
    them.agree(summer_trip())
    expect them.ann.send(as_first_seen) fails e and e.message == refusals.figures_changed
    them.ann.send(them.accepting(id))
  })
}

test "an answered proposal keeps the figures that it was answered on" {
  play(() => {
    them = household_with_pattern()
    id = them.ann_proposes(swap(to_first: [march(3)]))
    seen = them.bo.send(Server.proposals.review(them.id, id)).impact
    them.bo.send(them.accepting(id))
    them.agree(swap(to_first: [march(4)]))
    expect them.bo.send(Server.proposals.review(them.id, id)).impact == seen
  })
}

test "tonight's swap expires at the family's own midnight" {
  play(() => {
    // The scene starts just after 22:00 there.
    them = household_with_pattern(zone: "Pacific/Auckland")
    accepting = them.accepting(them.ann_proposes(swap(to_second: [march(1), march(5)])))
    wait(110m)
    expect them.outcomes() == ["agreed", "open"]
    wait(10m)
    expect them.bo.send(accepting) fails e and e.message.contains("has expired")
    expect them.ann_proposes(swap(to_second: [march(1)])) fails e
      and e.message == "March 1, 2027 has already passed."
    them.agree(swap(to_second: [march(5)]))
    expect them.outcomes() == ["agreed", "expired", "agreed"]
  })
}

test "changing the time zone doesn't bring back a night that has passed" {
  play(() => {
    them = household_with_pattern(zone: "Europe/London")
    accepting = them.accepting(them.ann_proposes(swap(to_second: [march(1), march(5)])))

    // It's then 07:00 on March 2 in London, and still March 1 in both of the other zones.
    wait(22h)
    for zone in ["Pacific/Honolulu", "America/Anchorage"] {
      them.agree_on_zone(zone)
      kill()
      start([])
      expect them.bo.send(accepting) fails e and e.message.contains("has expired")
      expect them.outcomes() == ["agreed", "expired"]
      expect them.ann_proposes(swap(to_second: [march(1)])) fails e
        and e.message == "March 1, 2027 has already passed."
    }

    them.agree(swap(to_second: [march(2)]))
    expect them.first_week() == "ABBBAAA"
    expect them.cy.send(Server.calendar.get(them.id)).agreements[1].agreed_on == march(2)
  })
}

test "a parent can't move the zone west so as to accept a swap after its night is over" {
  play(() => {
    // The scene starts just after 22:00 there, and Pago Pago is 24 hours behind.
    them = household_with_pattern(zone: "Pacific/Auckland")
    accepting = them.accepting(them.ann_proposes(swap(to_second: [march(1), march(5)])))
    them.bo_asks_for("Pacific/Pago_Pago")
    wait(24h)
    expect them.bo.send(accepting) fails e and e.message.contains("has expired")
    expect them.first_week() == "AABBAAA"
  })
}

test "a replacement closes the proposal that it replaces, unless it's refused itself" {
  play(() => {
    them = household_with_pattern()
    first = them.ann_proposes(swap(to_first: [march(3)]))
    expect them.bo_proposes(swap(to_first: [march(5)]), replaces: first) fails e
      and e.message.contains("already at that home")
    second = them.bo_proposes(swap(to_first: [march(4)]), replaces: first)
    _ = them.bo_proposes(swap(to_first: [march(8)]), replaces: second)
    expect them.ann_proposes(swap(to_first: [march(9)]), replaces: first) fails e
      and e.message.contains("already been declined")
    expect them.outcomes() == ["agreed", "declined", "withdrawn", "open"]
  })
}

test "when each parent accepts the other's overlapping swap at once, just one takes effect" {
  play(() => {
    them = household_with_pattern()
    anns = them.accepting(them.ann_proposes(swap(to_second: [march(5), march(6)])))
    bos = them.accepting(them.bo_proposes(swap(to_second: [march(6), march(7)])))
    replies = at_once([(them.bo, anns), (them.ann, bos)])
    expect replies.count(reply => reply.contains("has lapsed")) == 1
    expect them.first_week() == if replies[0].status() == 200 { "AABBBBA" } else { "AABBABB" }
  })
}

test "a swap that's accepted as it's withdrawn closes just one way" {
  play(() => {
    them = household_with_pattern()
    id = them.ann_proposes(swap(to_second: [march(5), march(6)]))
    (accepting, withdrawing) = (them.accepting(id), Server.proposals.withdraw(them.id, id))
    replies = at_once([(them.bo, accepting), (them.ann, withdrawing)])
    expect replies.count(reply => reply.status() == 200) == 1
    expect them.first_week() == if replies[0].status() == 200 { "AABBBBA" } else { "AABBAAA" }
  })
}

test "a crash or a disk fault leaves a swap whole or not at all, and a retry agrees it once" {
  set_time_limit(3m)
  play(() => {
    them = household_with_pattern()
    accepting =
      them.accepting(them.ann_proposes(swap(to_first: [march(3)], to_second: [march(6), march(7)])))
    _ = them.ann_proposes(swap(to_second: [march(7)]))
    same_call = them.bo.with_header("idempotency-key", "accepting")
    _ = simulate(() => same_call.post_call(accepting))
    expect "{them.first_week()} {them.outcomes().join(" ")}" is "AABBAAA agreed open open"
      | "AAABABB agreed agreed lapsed"
    same_call.send(accepting)
    expect them.cy.send(Server.calendar.get(them.id)).agreements.size == 2
  })
}

fn every_october(nights: HolidayNights) -> Terms {
  :holiday(yearly("Fall", on("2027-10-01"), nights, :first))
}

fn household_with_124_yearly_nights() -> Household {
  them = household_on_alternate_weeks()
  them.agree(:holiday(yearly("Spring", on("2027-04-01"), 62, :first)))
  them.agree(:holiday(yearly("Summer", on("2027-07-01"), 62, :second)))
  them
}

test "yearly holidays are held to 150 nights, on proposing and on accepting" {
  play(() => {
    them = household_with_124_yearly_nights()
    expect them.ann_proposes(every_october(27)) fails e and e.message.contains("would make 151")
    them.agree(:holiday(single("Trip", on("2027-10-01"), 27, :first)))
    waiting = them.ann_proposes(every_october(26))
    them.agree(every_october(26))
    expect them.bo.send(them.accepting(waiting)) fails e
      and e.message
        == "Yearly holidays can total 150 nights at most, and this would make 176. Agree to end one first."
    expect them.outcomes()[waiting] == "open"
    them.agree(ending(1, "2028-04-01"))
    them.bo.send(them.accepting(waiting))
  })
}

test "when each parent accepts the other's holiday at once, just one gets the last nights" {
  play(() => {
    them = household_with_124_yearly_nights()
    winter = Terms.holiday(yearly("Winter", on("2028-01-10"), 26, :second))
    anns = them.accepting(them.ann_proposes(every_october(26)))
    bos = them.accepting(them.bo_proposes(winter))
    replies = at_once([(them.bo, anns), (them.ann, bos)])
    expect replies.count(reply => reply.contains("150 nights at most")) == 1
    expect them.outcomes()[3..].sorted() == ["agreed", "open"]
  })
}

test "a swap isn't accepted without its warning of a holiday, though no number has changed" {
  play(() => {
    them = household_on_alternate_weeks()
    as_first_seen = them.accepting(them.ann_proposes(swap(to_second: [march(2)])))
    them.agree(:holiday(single("Visit", march(2), 1, :first)))
    expect them.bo.send(as_first_seen) fails e and e.message == refusals.figures_changed
  })
}

test "accepting all is only for the other parent, whatever list is sent" {
  play(() => {
    (them, stranger) = (household_on_alternate_weeks(), joined("mal"))
    for night in [march(16), on("2027-05-11")] { _ = them.ann_proposes(swap(to_second: [night])) }
    accepting = them.accepting_all(them.bo)
    expect them.cy.send(accepting) fails e and e.kind is :forbidden
    expect stranger.send(accepting) fails e and e.kind is :not_found
    expect anonymous().send(accepting) fails e and e.kind is :signed_out
    expect them.ann.send(accepting).passed_over.count(it => it.reason.contains("your own")) == 2
    expect them.outcomes() == ["agreed", "open", "open"]

    listed = them.bo.send(Server.proposals.review_all(them.id))
    jumbled = listed.reversed() + listed + [InLine { ..listed[0], id: each(-1, 3) }]
    expect them.bo.send(Server.proposals.accept_all(them.id, Seen.of(jumbled), ""))
      == Receipt { agreed: 2, passed_over: [] }
    expect them.nights("2027-03-16") == "B Swap 1" and them.nights("2027-05-11") == "B Swap 2"
  })
}

test "accepting all passes over one that has expired, and one whose figures have changed" {
  play(() => {
    them = household_on_alternate_weeks()
    for night in [march(1), on("2027-05-11"), on("2027-07-06")] {
      _ = them.ann_proposes(swap(to_second: [night]))
    }

    accepting = them.accepting_all(them.bo)
    them.agree(swap(to_second: [on("2027-05-12")]))
    wait(15h)
    expect them.bo.send(accepting).passed_over.map(it => it.reason) == [
      "That proposal has expired, because its first night has passed.",
      "Its figures or warnings have changed since it was listed. Look at it again before you accept.",
    ]
    expect them.outcomes() == ["agreed", "expired", "open", "agreed", "agreed"]
  })
}

test "when both parents accept all at once, and one of them twice, nothing is agreed twice" {
  play(() => {
    them = household_on_alternate_weeks()
    for night in [march(16), on("2027-05-11")] { _ = them.ann_proposes(swap(to_second: [night])) }
    for night in [march(16), on("2027-07-06")] { _ = them.bo_proposes(swap(to_second: [night])) }

    (bos, anns) = (them.accepting_all(them.bo), them.accepting_all(them.ann))
    replies = at_once([(them.ann, anns), (them.bo, bos), (them.bo, bos)])
    expect replies.all(reply => reply.status() == 200)
    expect them.outcomes()[1..].join(" ") is "agreed agreed lapsed agreed"
      | "lapsed agreed agreed agreed"
    expect them.cy.send(Server.calendar.get(them.id)).agreements.size == 4
  })
}

test "a crash or a disk fault leaves all or none of a list agreed, and a retry agrees it once" {
  set_time_limit(3m)
  play(() => {
    them = household_on_alternate_weeks()
    for night in [march(16), march(17)] { _ = them.ann_proposes(swap(to_second: [night])) }
    accepting = them.accepting_all(them.bo)
    same_call = them.bo.with_header("idempotency-key", "accepting")
    _ = simulate(() => same_call.post_call(accepting))
    expect them.outcomes().join(" ") is "agreed open open" | "agreed agreed agreed"
    expect same_call.send(accepting) == Receipt { agreed: 2, passed_over: [] }
    expect them.cy.send(Server.calendar.get(them.id)).agreements.size == 3
  })
}
