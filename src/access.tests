import server/access_test { Customer }
import server/scenarios
import ./account { joined }
import ./families { details_for }
import ./main { play }

// This finds each export by itself, and fails if one lets a user see or change another family's
// calendar.
test "each route keeps families apart" with scenarios {
  set_time_limit(5m)
  access_test.run(play, set_up_family, [
    :shared("/_calls/account/join"), :shared("/_calls/reset/*"), :shared("/_calls/families/zones"),
  ])
}

fn set_up_family(name: Str) -> Customer {
  (parent, signed_out) = (joined(name), joined("old-{name}"))
  expect signed_out.post("/_calls/sign_out", "").status() == 204
  _ = parent.send(Server.families.start(details_for("{name}'s children")))
  Customer { people: [parent], refused: [(signed_out, "/_calls/account/my_name")] }
}
