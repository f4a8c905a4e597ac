// Proves that the queries about a calendar give away nothing about proposals or requests for a
// zone, except to its parents. Nothing calls this code.
import server/backend { Now, User }
import ./calendar
import ./families
import ./invitations
import ./people
import ./proposals
import ./state { State }
import ./zone_requests

type Answer<T, E> = replied(T) | refused(E)

// `other` has any proposals at all, with any notes and replies, and any requests for a zone.
// Add a line for each new query.
pub fn negotiations_change_no_answer(
  db: State,
  other: State,
  user: User,
  now: Now,
  family_id: Text,
  id: Int,
) -> ProofOnly<Bool> fails nothing {
  proved require db.differs_only_in_negotiations(other)
  claim result

  // This doesn't ask access.stet, or a mistake there would change the rule along with the code.
  if db.families.get(family_id) is some(it)
      and (it.first_parent == user.id or it.second_parent == user.id) {
    return proof_only(true)
  }

  answer_alike(
    db,
    other,
    it => (
      answer(() => calendar.get(user, it, now, family_id)),
      answer(() => people.list(user, it, family_id)),
      answer(() => proposals.list(user, it, now, family_id)),
      answer(() => proposals.waiting(user, it, now, family_id)),
      answer(() => proposals.review(user, it, now, family_id, id)),
      answer(() => proposals.review_all(user, it, now, family_id)),
      answer(() => zone_requests.waiting(user, it, now, family_id)),
      answer(() => families.mine(user, it)),
      answer(() => invitations.received(user, it)),
    ),
  )
}

fn answer_alike<T>(db: State, other: State, ask: fn(State) -> T) -> ProofOnly<Bool> {
  (first, second) = (ask(db), ask(other))
  proof_only(identical(first, second))
}

// A refusal can give a secret away too.
fn answer<T, E>(ask: fn() -> T fails E) -> Answer<T, E> {
  :replied(ask() catch refusal { return :refused(refusal) })
}
