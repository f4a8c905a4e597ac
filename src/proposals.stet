// Making and answering proposals, which only the two parents see. plan.stet decides what's allowed.
import calls { Seen }
import time { Date }
import server/backend { Now, Tx, User }
import ../share/impact { Impact }
import ../share/schedule { Terms }
import ./access { Parent }
import ./allowance
import ./notices
import ./plan { Listing, Plan }
import ./proposal { Note, Proposal }
import ./refusals { Refusal }
import ./state { State }

pub data Listed { key id: Int, proposal: Proposal }

// What a parent is looking at when they answer.
pub data Review { id: Int, proposal: Proposal, impact: Impact }

// A proposal on "Review all", whose figures count the earlier ones as agreed. `obstacle` says why
// it would be passed over.
pub data InLine { key id: Int, proposal: Proposal, impact: Impact, obstacle: Text? }

pub data PassedOver { key id: Int, terms: Terms, reason: Text }
pub data Receipt { agreed: Int, passed_over: List<PassedOver> }

export query list(user: User, db: State, now: Now, family_id: Text) -> List<Listed> {
  with_ids(access.parent(db, user.id, family_id).plan(db, now).proposals)
}

export query waiting(user: User, db: State, now: Now, family_id: Text) -> List<Listed> {
  with_ids(access.visible_proposals(db, user.id, family_id, now))
    .filter(it => it.proposal.is_open())
}

fn with_ids(all_made: [Proposal]) -> List<Listed> {
  List.filled_by(all_made.size, id => Listed { id, proposal: all_made[id] })
}

export query review(user: User, db: State, now: Now, family_id: Text, id: Int) -> Review {
  current = access.parent(db, user.id, family_id).plan(db, now)
  found = current.proposals.get(id) else fail refusals.explain(:unknown)
  Review { id, proposal: found, impact: current.impact_of(found) }
}

export query review_all(user: User, db: State, now: Now, family_id: Text) -> List<InLine> {
  parent = access.parent(db, user.id, family_id)
  current = parent.plan(db, now)
  current.forecast(parent.home, parent.family.today(now)).map(it => InLine {
    id: it.id,
    proposal: current.proposals[it.id],
    impact: it.impact,
    obstacle: it.obstacle.map(refusal => refusals.foretell(refusal)),
  })
}

// Returns the new proposal's id. If it `replaces` an open one, that's closed in the same change, so
// the two can't both be accepted.
export mutation propose(
  edit db: State,
  edit tx: Tx,
  family_id: Text,
  terms: Terms,
  replaces: Int?,
  note: Note,
) -> Int {
  parent = access.parent(db, tx.user_id, family_id)
  allowance.spend_one(edit db, tx)
  id = change_plan(edit db, parent, tx.now, (current, today) => {
    if replaces is some(earlier) { current.make_way(earlier, parent.home, today) }
    current.propose(parent.home, terms, note, today)
  })

  notices.tell_other_parent(db, edit tx, parent, id, :proposed)
  id
}

// A proposal's terms never change, but its figures do when something nearby is agreed.
export mutation accept(
  edit db: State,
  edit tx: Tx,
  family_id: Text,
  id: Int,
  seen: Seen<Impact>,
  reply: Note,
) {
  parent = access.parent(db, tx.user_id, family_id)
  figures = change_plan(edit db, parent, tx.now, (current, today) => {
    current.accept(id, parent.home, reply, today)
    current.impact_of(current.proposals[id])
  })

  // This comes last so that a lapse gets its own explanation. A refusal here still saves nothing.
  seen.check_unchanged(figures, refusals.figures_changed)
  notices.tell_other_parent(db, edit tx, parent, id, :accepted)
}

// What was seen is compared a proposal at a time, so that a change to one doesn't stop the rest.
// allow(mass-assignment): the figures that are sent are only compared, and the proposals are ignored.
export mutation accept_all(
  edit db: State,
  edit tx: Tx,
  family_id: Text,
  seen: Seen<List<InLine>>,
  reply: Note,
) -> Receipt {
  parent = access.parent(db, tx.user_id, family_id)
  listed = Map.of(seen.value, it => {
    (it.id, Listing { impact: it.impact, has_obstacle: it.obstacle is not none })
  })

  (agreed, passed_over) = change_plan(edit db, parent, tx.now, (current, today) => {
    tally = current.accept_all(listed, parent.home, reply, today)
    explained = tally.passed_over.map(((id, refusal)) => PassedOver {
      id,
      terms: current.proposals[id].terms,
      reason: refusals.reason(refusal),
    })

    (tally.agreed, explained)
  })

  for id in agreed {
    notices.tell_other_parent(db, edit tx, parent, id, :accepted)
  }

  Receipt { agreed: agreed.size, passed_over }
}

export mutation decline(edit db: State, edit tx: Tx, family_id: Text, id: Int, reply: Note) {
  parent = access.parent(db, tx.user_id, family_id)
  change_plan(edit db, parent, tx.now, (current, today) => {
    current.decline(id, parent.home, reply, today)
  })

  notices.tell_other_parent(db, edit tx, parent, id, :declined)
}

export mutation withdraw(edit db: State, edit tx: Tx, family_id: Text, id: Int) {
  parent = access.parent(db, tx.user_id, family_id)
  change_plan(edit db, parent, tx.now, (current, today) => current.withdraw(id, parent.home, today))
  notices.tell_other_parent(db, edit tx, parent, id, :withdrawn)
}

fn change_plan<T>(
  edit db: State,
  parent: Parent,
  now: Moment,
  change: fn(edit Plan, Date) -> T fails Refusal,
) -> T {
  var current = parent.plan(db, now)
  answer = change(edit current, parent.family.today(now)) catch refusal {
    fail refusals.explain(refusal)
  }

  db.save_plan(parent.family_id, current)
  answer
}
