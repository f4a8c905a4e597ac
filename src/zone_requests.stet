// How two parents agree on a change of time zone. One asks, by saving it in the calendar's
// settings, and the other answers.
import calls { Seen }
import time { Date }
import server/backend { Now, Tx, User }
import ../share/homes { Home }
import ./access { Parent }
import ./allowance
import ./family { Details, Family, ZoneRequest }
import ./notices
import ./state { State }

// What a parent is looking at when they answer. `new_today` is none unless accepting would move
// today on.
pub data ZoneReview { id: Text, author: Home, zone: Text, present_zone: Text, new_today: Date? }

export query waiting(user: User, db: State, now: Now, family_id: Text) -> ZoneReview? {
  request = try access.visible_zone_request(db, user.id, family_id)
  review(access.viewer(db, user.id, family_id).family, request, now)
}

fn review(saved: Family, request: ZoneRequest, now: Moment) -> ZoneReview {
  today = moved(saved, request, now).today(now)
  ZoneReview {
    id: request.id,
    author: request.author,
    zone: request.zone,
    present_zone: saved.details.zone,
    new_today: if today == saved.today(now) { none } else { today },
  }
}

fn moved(saved: Family, request: ZoneRequest, now: Moment) -> Family {
  saved.with_details(Details { ..saved.details, zone: request.zone }, now)
}

pub fn ask(edit db: State, edit tx: Tx, parent: Parent, zone: Str) {
  if parent.zone_request(db) is not none {
    fail calls.invalid(
      "A request for a time zone is already waiting. Answer or withdraw that first."
    )
  }

  allowance.spend_one(edit db, tx)
  db.zone_requests.insert(parent.family_id, ZoneRequest {
    id: tx.new_id(),
    author: parent.home,
    zone,
  })

  notices.tell_other_parent(db, edit tx, parent, none, :zone_asked)
}

// A request never changes, but what it would do to today's date changes with the hour.
export mutation accept(edit db: State, edit tx: Tx, family_id: Text, seen: Seen<ZoneReview?>) {
  parent = access.parent(db, tx.user_id, family_id)
  request = request_to_answer(db, parent, seen.value?.id)
  seen.check_unchanged(review(parent.family, request, tx.now), date_changed)
  db.zone_requests.remove(family_id)
  db.families.put(family_id, moved(parent.family, request, tx.now))
  notices.tell_other_parent(db, edit tx, parent, none, :zone_accepted)
}

const date_changed =
  "The date has changed in one of those zones. Look at the request again before you accept."

export mutation decline(edit db: State, edit tx: Tx, family_id: Text, seen: Seen<ZoneReview?>) {
  parent = access.parent(db, tx.user_id, family_id)
  _ = request_to_answer(db, parent, seen.value?.id)
  db.zone_requests.remove(family_id)
  notices.tell_other_parent(db, edit tx, parent, none, :zone_declined)
}

export mutation withdraw(edit db: State, edit tx: Tx, family_id: Text, id: Text) {
  parent = access.parent(db, tx.user_id, family_id)
  if waiting_request(db, parent, id).author != parent.home {
    fail calls.forbidden("Only the parent who made this request can withdraw it.")
  }

  db.zone_requests.remove(family_id)
  notices.tell_other_parent(db, edit tx, parent, none, :zone_withdrawn)
}

fn request_to_answer(db: State, parent: Parent, id: Text?) -> ZoneRequest {
  request = waiting_request(db, parent, id)
  if request.author == parent.home {
    fail calls.forbidden("You can't answer your own request. Only the other parent can.")
  }

  request
}

fn waiting_request(db: State, parent: Parent, id: Text?) -> ZoneRequest {
  request = parent.zone_request(db) else fail calls.invalid(no_longer_waiting)
  Seen.of(id).check_unchanged(request.id, no_longer_waiting)
  request
}

const no_longer_waiting = "That request has been withdrawn, or already answered."
