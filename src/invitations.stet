// How the other parent and caregivers come to belong to a calendar. An invitation is to an email
// address, and an account's address has been confirmed, so there's no link that could be passed on.
import calls { Seen }
import server/backend { Tx, User }
import ../share/homes { Names }
import ./access
import ./addresses
import ./allowance
import ./family { Invitation, Role }
import ./notices
import ./state { State }

pub data ReceivedInvitation {
  key family_id: Text,
  names: Names,
  role: Role,
  sender: Text,
  sender_email: Text,
}

export query received(user: User, db: State) -> List<ReceivedInvitation> {
  received_by(db, user.id)
}

fn received_by(db: State, user_id: Str) -> List<ReceivedInvitation> {
  access.invitations_to(db, user_id).map(((family_id, inviting, invitation)) => {
    sender = db.person(invitation.sender_id)
    ReceivedInvitation {
      family_id,
      names: inviting.details.names,
      role: invitation.role,
      sender: sender.name,
      sender_email: sender.email,
    }
  })
}

export mutation send(edit db: State, edit tx: Tx, family_id: Text, role: Role, to: Text) {
  parent = access.parent(db, tx.user_id, family_id)
  recipient = addresses.read(to) else fail calls.invalid("Enter an email address.", field: "to")
  address = addresses.key(recipient)
  if has_joined(db, parent, address) {
    fail calls.invalid("They already belong to this calendar.", field: "to")
  }

  if role is :parent { check_room_for_a_parent(db, parent) }
  allowance.spend_one(edit db, tx)
  db.invitations.put((family_id, address), Invitation { role, sender_id: tx.user_id })
  notices.tell_invited(db, edit tx, family_id, recipient.lower_ascii())
}

fn has_joined(db: State, parent: access.Parent, address: Str) -> Bool {
  parent.family.members().any(id => db.person(id).address_key() == address)
}

fn check_room_for_a_parent(db: State, parent: access.Parent) {
  if parent.family.second_parent is not none { fail calls.invalid(both_have_joined) }
  if parent.invitations(db).first_where(((_, it)) => it.role is :parent) is some((address, _)) {
    fail calls.invalid("{address} is already invited as the other parent. Cancel that first.")
  }
}

const both_have_joined = "Both parents have already joined."

export mutation cancel(edit db: State, edit tx: Tx, family_id: Text, address: Text) {
  as_saved = addresses.key(address)
  if has_joined(db, access.parent(db, tx.user_id, family_id), as_saved) {
    fail calls.invalid("They've already accepted that invitation.")
  }

  db.invitations.remove((family_id, as_saved))
}

export mutation accept(edit db: State, edit tx: Tx, seen: Seen<ReceivedInvitation>) {
  family_id = seen.value.family_id
  current = received_by(db, tx.user_id).first_where(it => it.family_id == family_id)
    else fail calls.not_found("That invitation has been canceled, or already answered.")
  seen.check_unchanged(current)

  var joined = db.families.get(family_id) else panic("its invitation has just been read")
  match current.role {
    :caregiver => joined.caregivers.push(tx.user_id)
    :parent => {
      if joined.second_parent is not none { fail calls.invalid(both_have_joined) }
      joined.second_parent = tx.user_id
    }
  }

  db.families.put(family_id, joined)
  db.invitations.remove((family_id, db.person(tx.user_id).address_key()))
}

export mutation decline(edit db: State, edit tx: Tx, family_id: Text) {
  db.invitations.remove((family_id, db.person(tx.user_id).address_key()))
}
