import server/scenarios { move_clock }
import ../share/schedule { alternate_weeks, pattern, swap }
import ./calendar
import ./main { play }
import ./scenes { Household, household }

with scenarios

// It's 23:30 on March 1 in Honolulu, and Ann's swap for tonight is waiting.
fn late_in_honolulu() -> Household {
  them = household(zone: "Pacific/Honolulu")
  them.agree(pattern(1, alternate_weeks))
  move_clock(24h + 30m)
  _ = them.ann_proposes(swap(to_second: [1]))
  them
}

// The zone, the date, and how the latest proposal stands.
fn standing(them: Household) -> Text {
  ours = them.cy.send(Server.calendar.get(them.id))
  "{ours.zone} {ours.today} {them.outcomes().last() else never}"
}

test "one parent can't end tonight alone, by moving the zone east and straight back" {
  play(() => {
    them = late_in_honolulu()
    for zone in ["Pacific/Kiritimati", "Pacific/Honolulu"] {
      _ = them.bo.send(them.moving_to(zone))
    }

    expect standing(them) == "Pacific/Honolulu 2027-03-01 open"
  })
}
