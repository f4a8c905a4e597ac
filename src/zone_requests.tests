import server/scenarios { kill, move_clock, start }
import ../share/schedule { march }
import ./calendar
import ./main { play }
import ./scenes { at_once, household, late_in_honolulu, standing }

with scenarios

test "one parent can't end tonight alone, by moving the zone east and straight back" {
  play(() => {
    them = late_in_honolulu()
    them.bo_asks_for("Pacific/Kiritimati")
    them.bo_asks_for("Pacific/Honolulu")
    expect standing(them) == "Pacific/Honolulu 2027-03-01 open"
  })
}

test "one request waits at a time, only the other parent answers it, and declining changes nothing" {
  play(() => {
    them = late_in_honolulu()
    them.bo_asks_for("Pacific/Kiritimati")
    expect them.cy.send(Server.zone_requests.waiting(them.id)) is none
    for answer in [them.accepting_zone(), them.declining_zone()] {
      expect them.bo.send(answer) fails e and e.message.contains("your own request")
      expect them.cy.send(answer) fails e and e.message == "That's only for the two parents."
    }

    for member in [them.ann, them.cy] {
      expect member.send(them.withdrawing_zone()) fails e and e.kind is :forbidden
    }

    for parent in [them.ann, them.bo] {
      expect parent.send(them.moving_to("Asia/Tokyo")) fails e
        and e.message.contains("already waiting")
    }

    them.ann.send(them.declining_zone())
    expect standing(them) == "Pacific/Honolulu 2027-03-01 open" and them.zone_review() is none
  })
}

test "an agreed move east ends tonight, and agreeing to move back doesn't undo that" {
  play(() => {
    them = late_in_honolulu()
    them.bo_asks_for("Pacific/Kiritimati")
    expect them.zone_review()?.new_today == march(2)
    them.ann.send(them.accepting_zone())
    expect standing(them) == "Pacific/Kiritimati 2027-03-02 expired"
    them.agree_on_zone("Pacific/Honolulu")
    expect standing(them) == "Pacific/Honolulu 2027-03-02 expired"
  })
}

test "the parents can agree on a zone that gives one of them longer to answer" {
  play(() => {
    them = late_in_honolulu()
    them.agree_on_zone("Pacific/Pago_Pago")
    move_clock(1h)
    expect standing(them) == "Pacific/Pago_Pago 2027-03-01 open"
  })
}

test "an answer counts only for the request that was seen, even if the next is for the same zone" {
  play(() => {
    them = household(zone: "Europe/London")
    them.bo_asks_for("Europe/Paris")
    (answers, withdrawing) =
      ([them.accepting_zone(), them.declining_zone()], them.withdrawing_zone())
    them.bo.send(withdrawing)
    next = each("Asia/Tokyo", "Europe/Paris")
    them.bo_asks_for(next)
    for answer in answers {
      expect them.ann.send(answer) fails e and e.message == no_longer_waiting
    }

    expect them.bo.send(withdrawing) fails e and e.message == no_longer_waiting
    expect them.cy.send(Server.calendar.get(them.id)).zone == "Europe/London"
    expect them.zone_review()?.zone == next
  })
}

test "a request doesn't expire, but can't move today on for a parent who wasn't told that it would" {
  play(() => {
    them = household(zone: "Europe/London")
    them.bo_asks_for("Asia/Tokyo")
    as_first_seen = them.accepting_zone()

    // It's then 16:00 on March 21 in London, and 01:00 on March 22 in Tokyo.
    move_clock(24h * 20 + 7h)
    kill()
    start([])
    expect them.ann.send(as_first_seen) fails e and e.message == date_changed
    expect them.cy.send(Server.calendar.get(them.id)).today == march(21)
    them.ann.send(them.accepting_zone())
    expect them.cy.send(Server.calendar.get(them.id)).today == march(22)
  })
}

test "a request that's accepted as it's withdrawn ends just one way" {
  play(() => {
    them = household()
    them.bo_asks_for("Asia/Tokyo")
    replies = at_once([(them.ann, them.accepting_zone()), (them.bo, them.withdrawing_zone())])
    expect replies.count(reply => reply.contains(no_longer_waiting)) == 1
    expect them.cy.send(Server.calendar.get(them.id)).zone
      == if replies[0].status() == 200 { "Asia/Tokyo" } else { "UTC" }
  })
}

test "when both parents ask at once, just one request waits" {
  play(() => {
    them = household()
    replies =
      at_once([(them.ann, them.moving_to("Asia/Tokyo")), (them.bo, them.moving_to("Europe/Paris"))])
    expect replies.count(reply => reply.contains("already waiting")) == 1
    expect them.zone_review()?.zone
      == if replies[0].status() == 200 { "Asia/Tokyo" } else { "Europe/Paris" }
  })
}
