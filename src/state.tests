// These tests break each rule in `State.rules` on purpose. The mutations never do, so nothing else
// would notice if a rule were weakened or removed.
import ./families { details_for }

// Ann and Bo are the parents in "both", where Cy is a caregiver. Ann is still alone in "alone",
// and has invited Di there as a caregiver.
fn sample_state() -> State {
  var sample = State {}
  alone = Family { details: details_for("Mia"), first_parent: "ann" }
  sample.families.insert("both", Family { ..alone, second_parent: "bo", caregivers: ["cy"] })
  sample.families.insert("alone", alone)
  for name in ["ann", "bo", "cy", "di"] { sample.people.insert(name, person(name)) }
  sample.invitations.insert(("alone", "di@example.com"), Invitation {
    role: :caregiver,
    sender_id: "ann",
  })

  sample
}

fn person(name: Str) -> Person { Person { name, email: "{name}@example.com" } }

// Returns the name of the first rule that the edit breaks, or "" if it's allowed.
fn broken_rule(user_id: Str, make_edit: fn(edit State)) -> Text {
  before = sample_state()
  var after = copy before, tx = saved_state.fake_tx(user_id, Moment.epoch())
  make_edit(edit after)
  saved_state.run_rules(before, after, edit tx)
  if tx.broken_rule is some(rule) { "{rule.text()}" } else { "" }
}

fn edit_family(edit db: State, id: Str, make_edit: fn(edit Family)) {
  expect db.families.update(id, make_edit)
}

test "nobody sets someone else's name" {
  expect broken_rule("ann", db => db.people.put("ann", person("annie"))) == ""
  expect broken_rule("bo", db => db.people.put("ann", person("annie")))
    == "nobody sets someone else's name"
}

test "a parent joins by themselves, and stays for good" {
  rule = "a parent joins by themselves, and stays for good"
  expect broken_rule("ann", db => edit_family(edit db, "both", it => { it.second_parent = none }))
    == rule
  expect broken_rule("cy", db => edit_family(edit db, "both", it => { it.second_parent = "cy" }))
    == rule
  expect broken_rule("bo", db => edit_family(edit db, "both", it => { it.first_parent = "cy" }))
    == rule
  expect broken_rule("ann", db => edit_family(edit db, "alone", it => { it.second_parent = "cy" }))
    == rule
  expect broken_rule("ann", db => db.families.remove("both")) == rule
  expect broken_rule("bo", db => db.families.remove("alone")) == rule
  expect broken_rule("ann", db => db.families.remove("alone")) == ""
}

test "only a parent invites people" {
  key = ("both", "di@example.com")
  invitation = Invitation { role: :caregiver, sender_id: "bo" }
  expect broken_rule("bo", db => db.invitations.put(key, invitation)) == ""
  expect broken_rule(each("cy", "di"), db => db.invitations.put(key, invitation))
    == "only a parent invites people"
}

test "nobody joins without an invitation" {
  rule = "nobody joins without an invitation"
  expect broken_rule("di", db => edit_family(edit db, "alone", it => it.caregivers.push("di")))
    == ""
  expect broken_rule("di", db => edit_family(edit db, "both", it => it.caregivers.push("di")))
    == rule
  expect broken_rule("di", db => edit_family(edit db, "alone", it => { it.second_parent = "di" }))
    == rule
}
