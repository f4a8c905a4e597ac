import server/access_test { Customer }
import server/scenarios
import ./account { joined }
import ./families { details_for }
import ./main { play }
import ./scenes { add_member, invite, own_id }
import ./people

// This finds each export by itself, and fails if one lets a user see or change another family's
// calendar.
test "each route keeps families apart" with scenarios {
  set_time_limit(5m)
  access_test.run(play, set_up_family, [
    :shared("/_calls/account/join"), :shared("/_calls/reset/*"), :shared("/_calls/families/zones"),
  ])
}

fn set_up_family(name: Str) -> Customer {
  (first, signed_out) = (joined(name), joined("old-{name}"))
  expect signed_out.post("/_calls/sign_out", "").status() == 204
  id = first.send(Server.families.start(details_for("{name}'s children")))
  second = add_member(first, id, "second-{name}", :parent)
  caregiver = add_member(first, id, "nanny-{name}", :caregiver)
  leaver = add_member(second, id, "left-{name}", :caregiver)
  invited = joined("invited-{name}")
  invite(first, id, "invited-{name}", :caregiver)
  removal = first.new_call(Server.people.remove(id, own_id(leaver, id)))
  Customer {
    people: [first, second, caregiver, invited],
    refused: [(signed_out, "/_calls/account/my_name")],
    leavers: [(leaver, removal)],
  }
}
