// Starting, finding, renaming and deleting calendars.
import calls { Edit }
import codec
import text_search
import tzdata
import server/backend { Tx, User }
import ../share/direction
import ../share/homes { Home, Names }
import ./access
import ./allowance
import ./family { Details, Family }
import ./notices
import ./state { State }
import ./zone_requests

// `my_home` is none for a caregiver.
pub data ListedFamily { key id: Text, names: Names, my_home: Home? }

export query mine(user: User, db: State) -> List<ListedFamily> {
  access.families_of(db, user)
    .map(((id, saved)) => ListedFamily {
      id,
      names: saved.details.names,
      my_home: saved.home_of(user.id),
    })
    .sorted_by(listed => listed.names.children[..])
}

// Returns the new calendar's id.
export mutation start(edit db: State, edit tx: Tx, details: Details) -> Text {
  check_details(details)
  allowance.spend_one(edit db, tx)
  id = codec.hex(Random.bytes(12))
  db.families.insert(id, Family { details, first_parent: tx.user_id })
  id
}

// The zone is none if its field was cleared.
pub data Settings { names: Names, zone: Text? }

// Once both parents have joined, a new zone is only asked for, so the result has the present one.
export mutation update(
  edit db: State,
  edit tx: Tx,
  family_id: Text,
  change: Edit<Settings>,
) -> Settings {
  parent = access.parent(db, tx.user_id, family_id)
  saved = parent.family.details
  typed = change.over(Settings { names: saved.names, zone: saved.zone })
  var details = Details { names: typed.names, zone: typed.zone else "" }
  check_details(details)
  check_renames(saved.names, typed.names)

  // Exchanging the two names would seem to move every night, with nobody's agreement.
  (other, is_shared) = (parent.home.other(), parent.family.second_parent is not none)
  if is_shared and typed.names.as_typed(other) != saved.names.as_typed(other) {
    fail calls.forbidden("Only the other parent can change their own name.")
  }

  if is_shared and typed.names.as_typed(parent.home) != saved.names.as_typed(parent.home) {
    allowance.spend_one(edit db, tx)
    notices.tell_other_parent(db, edit tx, parent, none, :renamed)
  }

  if is_shared and details.zone != saved.zone {
    zone_requests.ask(edit db, edit tx, parent, details.zone)
    details.zone = saved.zone
  }

  db.families.put(family_id, parent.family.with_details(details, tx.now))
  Settings { names: details.names, zone: details.zone }
}

export mutation delete(edit db: State, edit tx: Tx, family_id: Text) {
  if access.parent(db, tx.user_id, family_id).family.second_parent is not none {
    fail calls.forbidden("The other parent has joined, so this calendar is theirs too.")
  }

  db.remove_family(family_id)
}

fn check_details(details: Details) {
  if not details.names.tell_homes_apart() {
    fail calls.invalid("Give the parents different names, so that their nights can be told apart.")
  }

  if tzdata.load(details.zone) is none { fail calls.invalid("Choose a time zone from the list.") }
}

// If the other parent is editing too, Stet's form quotes a new name to them just as it is. A name
// that stays is let through, since it may not be this parent's to change.
fn check_renames(was: Names, now: Names) {
  pairs = [(was.children, now.children), (was.first, now.first), (was.second, now.second)]
  if pairs.any(((saved, typed)) => typed != saved and direction.has_controls(typed)) {
    fail calls.invalid(
      "That name has a hidden character that changes the direction of text. Clear it, and type it again."
    )
  }
}

const max_zones_offered = 30

export query zones(_user: User, search: Text) -> List<Text> {
  wanted = search.first_bytes(60).replace("_", " ")
  var found = tzdata.names().filter(name => text_search.contains(name.replace("_", " "), wanted))
  found.truncate(max_zones_offered)
  found
}
