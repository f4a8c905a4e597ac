// Who belongs to a calendar.
import server/backend { Tx, User }
import ../share/homes { Home }
import ./access
import ./family { Role }
import ./state { State }

// A caregiver has no `home`, and isn't sent anyone's `email`.
pub data Member { key id: Text, name: Text, email: Text?, home: Home?, is_me: Bool }
pub data Invited { key address: Text, role: Role }
pub data Everyone { members: List<Member>, invited: List<Invited> }

export query list(user: User, db: State, family_id: Text) -> Everyone {
  viewer = access.viewer(db, user.id, family_id)
  is_parent = viewer.home is not none
  members = viewer.family.members().map(id => Member {
    id,
    name: db.person(id).name,
    email: if is_parent { db.person(id).email } else { none },
    home: viewer.family.home_of(id),
    is_me: id == user.id,
  })

  if not is_parent { return Everyone { members, invited: [] } }
  waiting = access.parent(db, user.id, family_id).invitations(db)
  Everyone { members, invited: waiting.map(((address, it)) => Invited { address, role: it.role }) }
}

export mutation remove(edit db: State, edit tx: Tx, family_id: Text, caregiver_id: Text) {
  var smaller = access.family_to_remove_from(db, tx.user_id, family_id, caregiver_id)
  smaller.caregivers.retain(id => id != caregiver_id)
  db.families.put(family_id, smaller)
}
