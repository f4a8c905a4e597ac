import ../share/schedule { march }
import ./scenes { details_for }

fn family_in(zone: Str) -> Family {
  Family { details: details_for("Mia", zone), first_parent: "ann" }
}

test "a move west holds the date until the new zone passes it, and a move east shows at once" {
  morning = march(2).start_of_day() + 7h  // 21:00 on March 1 in Honolulu
  west = family_in("Europe/London").with_details(details_for("Mia", "Pacific/Honolulu"), morning)
  expect [0h, 3h, 26h, 27h].map(later => west.today(morning + later).day) == [2, 2, 2, 3]

  east = family_in("Pacific/Honolulu").with_details(details_for("Mia", "Europe/London"), morning)
  expect [0h, 16h, 17h].map(later => east.today(morning + later).day) == [2, 2, 3]
}

// Newfoundland's clocks once went from 00:01 to 23:01, and the zones' rules keep changing.
test "no zone's clocks go back into yesterday in the next twenty years" {
  (from, to) = (march(1).start_of_day(), march(20 * 366).start_of_day())
  for name in tzdata.names() {
    zone = tzdata.load(name) else never
    var checked = from
    while zone.next_change(checked) is some(change) and change < to {
      expect zone.to_local(change - 1s).date <= zone.to_local(change).date
      checked = change
    }
  }
}
