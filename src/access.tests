import calls { Edit, Seen }
import server/access_test { Customer }
import server/scenarios { TestClient, checkpoint }
import server/two_worlds
import ../share/holidays { christmas, on, summer }
import ../share/impact { Impact }
import ../share/schedule { ending, march, pattern, swap, two_two_three }
import ./account { joined, mailed_code }
import ./families { Settings }
import ./main { play }
import ./proposal { Proposal }
import ./proposals { InLine }
import ./reset
import ./scenes { Household, add_member, details_for, household_with_pattern, invite, own_id }
import ./people
import ./zone_requests { ZoneReview }

// This finds each export by itself, and fails if one lets a user see or change another family's
// calendar.
test "each route keeps families apart" with scenarios {
  set_time_limit(5m)
  access_test.run(play, set_up_family, [
    :shared("/_calls/account/join"), :shared("/_calls/reset/*"), :shared("/_calls/families/zones"),
  ])
}

fn set_up_family(name: Str) -> Customer {
  (ann, signed_out) = (joined(name), joined("old-{name}"))
  expect signed_out.post("/_calls/sign_out", "").status() == 204
  id = ann.send(Server.families.start(details_for("{name}'s children")))
  settings = Settings { names: details_for("{name}'s children").names, zone: "UTC" }
  _ = ann.send(Server.families.update(id, Edit.of(settings, settings)))
  leaver = add_member(ann, id, "left-{name}", :caregiver)
  removal = ann.new_call(Server.people.remove(id, own_id(leaver, id)))
  cy = add_member(ann, id, "nanny-{name}", :caregiver)
  bo = add_member(ann, id, "second-{name}", :parent)
  negotiate(Household { id, ann, bo, cy }, note: "A note of {name}'s")
  negotiate_zone(Household { id, ann, bo, cy })

  // This leaves the first person with an invitation to answer.
  invite(bo, bo.send(Server.families.start(details_for("{name}'s cousins"))), name, :caregiver)
  Customer {
    people: [ann, bo, copy cy],
    refused: [
      (signed_out, "/_calls/account/my_name"),
      (copy cy, "/_calls/proposals/* except /_calls/proposals/waiting"),
      (cy, "/_calls/zone_requests/* except /_calls/zone_requests/waiting"),
    ],
    leavers: [(leaver, removal)],
  }
}

// Leaves a proposal with each kind of answer, and one that's open.
fn negotiate(them: Household, note: Str) {
  them.bo.send(them.accepting(them.ann_proposes(pattern(march(1), two_two_three), note)))
  them.agree(:holiday(christmas()))
  them.agree(ending(1, "2028-12-24"))
  for night in [march(31), on("2027-04-01")] {
    _ = them.ann_proposes(swap(to_first: [night]), note)
  }

  expect them.bo.send(them.accepting_all(them.bo, note)).agreed == 2
  ids = [march(17), march(18), march(22)].map(
    night => them.ann_proposes(swap(to_first: [night]), note)
  )
  them.bo.send(Server.proposals.decline(them.id, ids[0], note))
  them.ann.send(Server.proposals.withdraw(them.id, ids[1]))
  _ = them.ann_proposes(swap(to_first: [march(23)]), note, replaces: ids[2])
}

// Ends a request in each way, and leaves one waiting.
fn negotiate_zone(them: Household) {
  them.agree_on_zone("Europe/London")
  them.bo_asks_for("Europe/Paris")
  them.ann.send(them.declining_zone())
  them.bo_asks_for("Europe/Rome")
  them.bo.send(them.withdrawing_zone())
  them.bo_asks_for("Europe/Oslo")
}

// Resetting their own password would sign the outsider out before two_worlds tries the other
// routes.
fn reset_another_account(outsider: TestClient, name: Str) {
  (_, since) = (joined(name), checkpoint())
  outsider.send(Server.reset.send_link("{name}@example.com"))
  outsider.send(Server.reset.set_password(mailed_code(name, since), "another-password"))
}

// two_worlds can't make up these calls' arguments.
fn expect_no_say_in_the_zone(them: Household, outsider: TestClient, refusal: calls.CallErrorKind) {
  guess = ZoneReview {
    id: "1",
    author: :second,
    zone: "Asia/Tokyo",
    present_zone: "UTC",
    new_today: none,
  }

  expect outsider.send(them.moving_to(guess.zone)) fails e and e.kind == refusal
  for answer in [
    Server.zone_requests.accept(them.id, Seen.of(some(guess))),
    Server.zone_requests.decline(them.id, Seen.of(some(guess))),
    Server.zone_requests.withdraw(them.id, guess.id),
  ] {
    expect outsider.send(answer) fails e and e.kind == refusal
  }
}

// Nor this one's, which would say how each of the proposals had closed.
fn expect_no_accepting_all(them: Household, outsider: TestClient, refusal: calls.CallErrorKind) {
  proposal = Proposal {
    author: :first,
    terms: swap(to_first: [march(3)]),
    note: "",
    date: march(1),
  }

  guesses = List.filled_by(6, id => InLine { id, proposal, impact: Impact {}, obstacle: none })
  expect outsider.send(Server.proposals.accept_all(them.id, Seen.of(guesses), "")) fails e
    and e.kind == refusal
}

// This plays a scene with the proposals and without them, and fails if any route then sends an
// outsider something different.
test "nobody but the parents can tell what's been proposed or declined" with scenarios {
  set_time_limit(5m)
  two_worlds.run(play, worlds => {
    (them, stranger) = (household_with_pattern(), joined("mal"))
    them.agree(:holiday(christmas()))
    _ = worlds.secretly(owner: them.ann, outsiders: [them.cy, stranger], () => {
      _ = them.ann_proposes(:holiday(summer()), "Wedding")
      _ = them.ann_proposes(ending(1, "2028-12-24"), "Moving")
      declined = them.ann_proposes(swap(to_first: [march(3)]), "Hospital")
      them.bo.send(Server.proposals.decline(them.id, declined, "Interview"))
      them.ann.post_call(
        Server.proposals.propose(them.id, swap(to_first: [march(4)]), none, "Again")
      )
    })

    expect_no_say_in_the_zone(them, them.cy, :forbidden)
    expect_no_accepting_all(them, them.cy, :forbidden)
    expect_no_say_in_the_zone(them, stranger, :not_found)
    expect_no_accepting_all(them, stranger, :not_found)
    reset_another_account(them.cy, "di")
    reset_another_account(stranger, "ed")
  })
}

test "a caregiver sees an agreed swap, but not its note" with scenarios {
  set_time_limit(5m)
  two_worlds.run(play, worlds => {
    (them, terms) = (household_with_pattern(), swap(to_first: [march(3)]))
    _ = worlds.secretly_either(
      owner: them.ann,
      outsiders: [them.cy],
      () => them.ann.post_call(Server.proposals.propose(them.id, terms, none, "Hospital")),
      () => them.ann.post_call(Server.proposals.propose(them.id, terms, none, "Holidays")),
    )
    them.bo.send(them.accepting(1))
    expect them.first_week() == "AAABAAA"
    expect_no_say_in_the_zone(them, them.cy, :forbidden)
    expect_no_accepting_all(them, them.cy, :forbidden)
    reset_another_account(them.cy, "di")
  })
}

test "nobody but the parents can tell that a zone has been asked for" with scenarios {
  set_time_limit(5m)
  two_worlds.run(play, worlds => {
    (them, stranger) = (household_with_pattern(), joined("mal"))
    asking = them.moving_to("Asia/Tokyo")
    _ = worlds.secretly(
      owner: them.bo,
      outsiders: [them.cy, stranger],
      () => them.bo.post_call(asking),
    )
    expect_no_say_in_the_zone(them, them.cy, :forbidden)
    expect_no_accepting_all(them, them.cy, :forbidden)
    expect_no_say_in_the_zone(them, stranger, :not_found)
    expect_no_accepting_all(them, stranger, :not_found)
    reset_another_account(them.cy, "di")
    reset_another_account(stranger, "ed")
  })
}
