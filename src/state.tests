// These tests break each rule in `State.rules` on purpose. The mutations never do, so nothing else
// would notice if a rule were weakened or removed.
import ../share/holidays { yearly }
import ../share/schedule { march, pattern, swap }
import ./plan { plan_with_pattern }
import ./proposal { Closing, Outcome }
import ./scenes { details_for }

// Ann and Bo are the parents in "both", where Cy is a caregiver and Ann has asked for Honolulu.
// Ann is still alone in "alone", and has invited Di there as a caregiver.
fn sample_state() -> State {
  var sample = State {}
  alone = Family { details: details_for("Mia"), first_parent: "ann" }
  sample.families.insert("both", Family { ..alone, second_parent: "bo", caregivers: ["cy"] })
  sample.families.insert("alone", alone)
  for name in ["ann", "bo", "cy", "di"] { sample.people.insert(name, person(name)) }
  sample.invitations.insert(("alone", "di@example.com"), Invitation {
    role: :caregiver,
    sender_id: "ann",
  })

  sample.zone_requests.insert("both", ZoneRequest {
    id: "1",
    author: :first,
    zone: "Pacific/Honolulu",
  })

  sample.save_plan("both", sample_plan())
  sample
}

// After the pattern, Ann has proposed three swaps, the first two of which overlap, and then
// two patterns.
fn sample_plan() -> Plan {
  var sample = plan_with_pattern()
  for terms in [
    swap(to_second: [march(5), march(6)]),
    swap(to_second: [march(6)]),
    swap(to_second: [march(1)]),
    pattern(march(2), "ABBBAAA"),
    pattern(march(8), "AAAAAAB"),
  ] {
    _ = sample.propose(:first, terms, "", march(1))
  }

  sample
}

fn person(name: Str) -> Person { Person { name, email: "{name}@example.com" } }

// Returns the name of the first rule that the edit breaks on March 2, or "" if it's allowed.
fn broken_rule(user_id: Str, make_edit: fn(edit State)) -> Text {
  before = sample_state()
  var after = copy before, tx = saved_state.fake_tx(user_id, march(2).start_of_day())
  make_edit(edit after)
  saved_state.run_rules(before, after, edit tx)
  broken_rule_in(tx)
}

// The same for any change to a plan, on any day.
pub fn rule_broken_by(change: PlanChange) -> Text {
  var tx = saved_state.fake_tx("", change.today.start_of_day())
  guard_plans(edit tx, [change])
  broken_rule_in(tx)
}

fn broken_rule_in(tx: saved_state.Tx) -> Text {
  if tx.broken_rule is some(rule) { "{rule.text()}" } else { "" }
}

fn edit_family(edit db: State, id: Str, make_edit: fn(edit Family)) {
  expect db.families.update(id, make_edit)
}

test "nobody sets someone else's name" {
  expect broken_rule("ann", db => db.people.put("ann", person("annie"))) == ""
  expect broken_rule("bo", db => db.people.put("ann", person("annie")))
    == "nobody sets someone else's name"
}

test "a parent joins by themselves, and stays for good" {
  rule = "a parent joins by themselves, and stays for good"
  expect broken_rule("ann", db => edit_family(edit db, "both", it => { it.second_parent = none }))
    == rule
  expect broken_rule("cy", db => edit_family(edit db, "both", it => { it.second_parent = "cy" }))
    == rule
  expect broken_rule("bo", db => edit_family(edit db, "both", it => { it.first_parent = "cy" }))
    == rule
  expect broken_rule("ann", db => edit_family(edit db, "alone", it => { it.second_parent = "cy" }))
    == rule
  expect broken_rule("ann", db => db.families.remove("both")) == rule
  expect broken_rule("bo", db => db.families.remove("alone")) == rule
  expect broken_rule("ann", db => db.families.remove("alone")) == ""
}

test "only a parent invites people" {
  key = ("both", "di@example.com")
  invitation = Invitation { role: :caregiver, sender_id: "bo" }
  expect broken_rule("bo", db => db.invitations.put(key, invitation)) == ""
  expect broken_rule(each("cy", "di"), db => db.invitations.put(key, invitation))
    == "only a parent invites people"
}

test "nobody joins without an invitation" {
  rule = "nobody joins without an invitation"
  expect broken_rule("di", db => edit_family(edit db, "alone", it => it.caregivers.push("di")))
    == ""
  expect broken_rule("di", db => edit_family(edit db, "both", it => it.caregivers.push("di")))
    == rule
  expect broken_rule("di", db => edit_family(edit db, "alone", it => { it.second_parent = "di" }))
    == rule
  crowded = Family { details: details_for("Mia"), first_parent: "ann", caregivers: ["di"] }
  expect broken_rule("ann", db => db.families.insert("new", crowded)) == rule
}

fn broken_plan_rule(user_id: Str, make_edit: fn(edit Plan)) -> Text {
  var changed = sample_plan()
  make_edit(edit changed)
  broken_rule(user_id, db => db.save_plan("both", changed))
}

// Closes a proposal without any of Plan's checks.
fn force(edit changed: Plan, id: Int, outcome: Outcome, agreements_before: Int = 1) {
  changed.proposals[id].closing = Closing { outcome, date: march(2), agreements_before }
  if outcome is :agreed {
    terms = changed.proposals[id].terms
    changed.agreements.push(Agreement { terms, proposed_by: :first, agreed_on: march(2) })
  }
}

fn accept_fairly(edit changed: Plan) {
  force(edit changed, 1, :agreed)
  force(edit changed, 2, :lapsed)
}

test "one parent proposes, and the other answers" {
  rule = "one parent proposes, and the other answers"
  expect broken_plan_rule("bo", accept_fairly) == ""
  expect broken_plan_rule(each("ann", "cy", ""), accept_fairly) == rule
  expect broken_plan_rule("ann", it => force(edit it, 1, :declined)) == rule
  expect broken_plan_rule("bo", it => force(edit it, 1, :withdrawn)) == rule
  expect broken_plan_rule("bo", it => it.proposals.push(it.proposals[1])) == rule
}

test "nobody rewrites the history" {
  rule = "nobody rewrites the history"
  expect broken_plan_rule("ann", it => { it.proposals[1].terms = swap(to_second: [march(7)]) })
    == rule
  expect broken_plan_rule("bo", it => { it.proposals[0].closing = none }) == rule
  expect broken_plan_rule("bo", it => { it.agreements[0].agreed_on = march(2) }) == rule
  expect broken_rule("ann", db => db.proposals.remove(("both", 3))) == rule
  expect broken_rule("ann", db => db.proposals.remove(("both", 5))) == rule
}

test "just what was accepted takes effect" {
  rule = "just what was accepted takes effect"
  expect broken_plan_rule("bo", it => it.agreements.push(it.agreements[0])) == rule
  half_a_swap = broken_plan_rule("bo", it => {
    accept_fairly(edit it)
    it.agreements[1].terms = swap(to_second: [march(5)])
  })

  expect half_a_swap == rule
}

test "an agreement names its real proposer and date, and comes by itself" {
  rule = "just what was accepted takes effect"
  expect broken_after_accepting(it => { it.agreements[1].proposed_by = :second }) == rule
  date = march(each(1, 3))
  expect broken_after_accepting(it => { it.agreements[1].agreed_on = date }) == rule
  expect broken_after_accepting(it => force(edit it, 2, :agreed)) == rule
}

// The first swap makes the second lapse, and then the pattern makes its rival lapse.
fn accept_two(edit changed: Plan) {
  accept_fairly(edit changed)
  force(edit changed, 5, :agreed, agreements_before: 2)
  force(edit changed, 4, :lapsed, agreements_before: 2)
}

test "a write that agrees several things keeps every rule at each of them" {
  expect broken_plan_rule("bo", accept_two) == ""
  expect broken_plan_rule("ann", accept_two) == "one parent proposes, and the other answers"
  expect broken_after_two(it => it.agreements.push(it.agreements[2]))
    == "just what was accepted takes effect"
  expect broken_after_two(it => it.agreements.swap(1, 2)) == "just what was accepted takes effect"
  expect broken_after_two(it => force(edit it, 3, :agreed, agreements_before: 3))
    == "a night that has passed never changes home"
  expect broken_after_two(it => force(edit it, 4, :agreed, agreements_before: 3))
    == "a proposal lapses just when an agreement overtakes it"
  expect broken_after_two(it => force(edit it, 2, :agreed, agreements_before: 3))
    == "a swap lapses when one of its nights changes"
  expect broken_after_two(it => { it.proposals[0].closing = it.proposals[5].closing })
    == "nobody rewrites the history"
}

fn broken_after_two(tamper: fn(edit Plan)) -> Text {
  broken_plan_rule("bo", changed => {
    accept_two(edit changed)
    tamper(edit changed)
  })
}

fn broken_after_accepting(tamper: fn(edit Plan)) -> Text {
  broken_plan_rule("bo", changed => {
    accept_fairly(edit changed)
    tamper(edit changed)
  })
}

test "a proposal lapses just when an agreement overtakes it" {
  rule = "a proposal lapses just when an agreement overtakes it"
  bystander = each(3, 4)
  expect broken_plan_rule("bo", it => force(edit it, bystander, :lapsed)) == rule
  expect broken_after_accepting(it => force(edit it, bystander, :lapsed)) == rule
  expect broken_plan_rule("bo", it => force(edit it, 5, :agreed)) == rule
  rival_lapsed = broken_plan_rule("bo", it => {
    force(edit it, 5, :agreed)
    force(edit it, 4, :lapsed)
  })

  expect rival_lapsed == ""
}

test "a proposal only expires once its first night has passed" {
  rule = "a proposal only expires once its first night has passed"
  expect broken_plan_rule("bo", it => it.expire(march(2))) == ""
  expect broken_plan_rule("bo", it => it.expire(march(3))) == rule
  expect broken_plan_rule("ann", it => force(edit it, 1, :expired)) == rule

  var before = Plan {}
  first_pattern = before.propose(:first, pattern(march(1), "AAAAAAB"), "", march(1))
  var after = copy before
  force(edit after, first_pattern, :expired)
  expect rule_broken_by(PlanChange { before, after, parent: :second, today: march(2) }) == rule
}

test "the history says what really happened" {
  rule = "the history says what really happened"
  fresh = Proposal { ..sample_plan().proposals[1], date: march(2) }
  withdrawal = Closing { outcome: :withdrawn, date: march(2), agreements_before: 1 }
  expect broken_plan_rule("ann", it => it.proposals.push(fresh)) == ""
  for untrue in [Proposal { ..fresh, date: march(1) }, Proposal { ..fresh, closing: withdrawal }] {
    expect broken_plan_rule("ann", it => it.proposals.push(untrue)) == rule
  }

  expect broken_plan_rule("ann", it => { it.proposals[3].closing = withdrawal }) == ""
  for untrue in [
    Closing { ..withdrawal, date: march(1) },
    Closing { ..withdrawal, agreements_before: 0 },
    Closing { ..withdrawal, reply: "Words that Bo never wrote" },
    Closing { ..withdrawal, outcome: :expired },
  ] {
    expect broken_plan_rule("ann", it => { it.proposals[3].closing = untrue }) == rule
  }
}

test "a night that has passed never changes home" {
  expect broken_plan_rule("bo", it => force(edit it, 3, :agreed))
    == "a night that has passed never changes home"
}

test "a swap lapses when one of its nights changes" {
  expect broken_plan_rule("bo", it => force(edit it, 2, :agreed))
    == "a swap lapses when one of its nights changes"
}

test "yearly holidays total 150 nights at most" {
  var before = plan_with_pattern()
  for nights in [62, 62, 26, 27] {
    _ = before.propose(:first, :holiday(yearly("Long", march(9), nights, :first)), "", march(2))
  }

  for id in [1, 2] { before.accept(id, :second, "", march(2)) }
  var within = copy before, over = copy before
  within.accept(3, :second, "", march(2))
  force(edit over, 4, :agreed)
  change = PlanChange { before, after: within, parent: :second, today: march(2) }
  expect rule_broken_by(change) == ""
  expect rule_broken_by(PlanChange { ..change, after: over })
    == "yearly holidays total 150 nights at most"
}

test "a plan belongs to a family" {
  stray = sample_plan()
  expect broken_rule("ann", db => db.save_plan("nobody", stray)) == "a plan belongs to a family"
}

test "nobody renames a parent who has joined" {
  rule = "nobody renames a parent who has joined"
  expect broken_rule("ann", db => edit_family(edit db, "both", rename_bo)) == rule
  expect broken_rule("bo", db => edit_family(edit db, "both", rename_bo)) == ""
  expect broken_rule("ann", db => edit_family(edit db, "alone", rename_bo)) == ""
}

fn rename_bo(edit saved: Family) { saved.details.names.second = "Dad" }

test "nobody turns a calendar's date back" {
  west = details_for("Mia", zone: "Pacific/Honolulu")
  expect broken_rule("bo", db => edit_family(edit db, "both", it => { it.details = west }))
    == "nobody turns a calendar's date back"
  expect broken_rule("bo", db => answer_with(edit db, west)) == ""
}

test "only a parent sets the names and the zone" {
  changed = each(details_for("Leo"), details_for("Mia", zone: "Pacific/Honolulu"))
  expect broken_rule("bo", db => answer_with(edit db, changed)) == ""
  expect broken_rule("cy", db => edit_family(edit db, "both", it => { it.details = changed }))
    == "only a parent sets the names and the zone"
}

// Ends Ann's request for a zone, and saves these details.
fn answer_with(edit db: State, details: family.Details) {
  db.zone_requests.remove("both")
  set_details(edit db, "both", details)
}

fn set_details(edit db: State, id: Str, details: family.Details) {
  edit_family(edit db, id, it => { it = it.with_details(details, march(2).start_of_day()) })
}

test "it takes both parents to change the zone or the date" {
  rule = "it takes both parents to change the zone or the date"
  (asked, paris) =
    (details_for("Mia", zone: "Pacific/Honolulu"), details_for("Mia", zone: "Europe/Paris"))
  expect broken_rule("bo", db => answer_with(edit db, asked)) == ""
  expect broken_rule("ann", db => answer_with(edit db, asked)) == rule
  expect broken_rule("bo", db => answer_with(edit db, paris)) == rule
  expect broken_rule("bo", db => set_details(edit db, "both", asked)) == rule
  expect broken_rule("ann", db => set_details(edit db, "alone", paris)) == ""
  expect broken_rule("bo", db => edit_family(edit db, "both", it => { it.date_reached = march(3) }))
    == rule
}

test "nobody forges or replaces a request for a zone" {
  rule = "nobody forges or replaces a request for a zone"
  anns = ZoneRequest { id: "2", author: :first, zone: "Europe/Paris" }
  bos = ZoneRequest { ..anns, author: :second }
  expect broken_rule("ann", db => db.zone_requests.put("alone", anns)) == ""
  expect broken_rule("ann", db => db.zone_requests.put("alone", bos)) == rule
  expect broken_rule("ann", db => db.zone_requests.put("both", anns)) == rule
  expect broken_rule("cy", db => db.zone_requests.remove("both")) == rule
}

test "only a parent removes someone else" {
  expect broken_rule(each("bo", "cy"), remove_cy) == ""
  expect broken_rule("di", remove_cy) == "only a parent removes someone else"
}

fn remove_cy(edit db: State) { edit_family(edit db, "both", it => it.caregivers.clear()) }
