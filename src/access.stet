// Who may see and do what. Queries and mutations get their rows from these functions, and don't
// test the user themselves.
import calls
import server/backend { User }
import server/private_rows { Reader }
import ../share/homes { Home }
import ../share/schedule { Agreement }
import ./family { Family, Invitation, ZoneRequest }
import ./plan { Plan }
import ./proposal { Proposal }
import ./state { State }

// Someone who belongs to a calendar. Only this module can make one. A caregiver has no `home`.
pub check Viewer {
  pub readonly family_id: Text,
  pub readonly family: Family,
  pub readonly home: Home?,
  reader: Reader,
}

// One of a calendar's two parents.
pub check Parent {
  pub readonly family_id: Text,
  pub readonly family: Family,
  pub readonly home: Home,
  reader: Reader,
}

// A stranger is told the same whether or not the calendar exists.
const no_calendar = "That calendar doesn't exist, or isn't shared with you."

pub fn viewer(db: State, user_id: Str, family_id: Str) -> Viewer {
  claim succeeds
    == (db.families.row(family_id) is some(it)
      and (it.first_parent == user_id or it.second_parent == user_id or it.caregivers.has(user_id)))
  claim if succeeds {
    result.family_id == family_id and result.reader.owner == family_id
  }

  saved = db.families.get(family_id) else fail calls.not_found(no_calendar)
  if saved.role_of(user_id) is none { fail calls.not_found(no_calendar) }
  Viewer {
    family_id,
    family: saved,
    home: saved.home_of(user_id),
    reader: private_rows.read_as(family_id),
  }
}

pub fn parent(db: State, user_id: Str, family_id: Str) -> Parent {
  claim succeeds
    == (db.families.row(family_id) is some(it)
      and (it.first_parent == user_id or it.second_parent == user_id))
  claim if succeeds {
    result.family_id == family_id
      and result.reader.owner == family_id
      and db.families.row(family_id)?.parent_at(result.home) == user_id
  }

  asking = viewer(db, user_id, family_id)
  home = asking.home else fail calls.forbidden("That's only for the two parents.")
  Parent { family_id, family: asking.family, home, reader: asking.reader }
}

pub fn Viewer.agreements(self, db: State) -> List<Agreement> { db.read_agreements(@reader) }

pub fn Parent.plan(self, db: State, now: Moment) -> Plan {
  var current = db.read_plan(@reader)
  current.expire(@family.today(now))
  current
}

// A caregiver gets an empty list, so that the same screens work for them.
pub fn visible_proposals(db: State, user_id: Str, family_id: Str, now: Moment) -> List<Proposal> {
  if viewer(db, user_id, family_id).home is none { return [] }
  parent(db, user_id, family_id).plan(db, now).proposals
}

pub fn Parent.zone_request(self, db: State) -> ZoneRequest? { db.zone_requests.get(@family_id) }

// A caregiver gets none, so that the same screens work for them.
pub fn visible_zone_request(db: State, user_id: Str, family_id: Str) -> ZoneRequest? {
  if viewer(db, user_id, family_id).home is none { return none }
  parent(db, user_id, family_id).zone_request(db)
}

// Parents can remove any caregiver, and a caregiver can remove only themselves.
pub fn family_to_remove_from(db: State, user_id: Str, family_id: Str, leaver_id: Str) -> Family {
  saved = if leaver_id == user_id {
    viewer(db, user_id, family_id).family
  } else {
    parent(db, user_id, family_id).family
  }

  if saved.home_of(leaver_id) is not none {
    fail calls.forbidden("A parent can't be removed from their children's calendar.")
  }

  saved
}

// The calendars that the user belongs to, with their ids.
pub fn families_of(db: State, user: User) -> List<(Text, Family)> {
  db.families.all_with_key(it => it.member, user.id).to_list()
}

// The invitations to the user's own address, each with its family's id and the family.
pub fn invitations_to(db: State, user_id: Str) -> List<(Text, Family, Invitation)> {
  db.invitations.all_with_key(it => it.email, db.person(user_id).address_key()).map(row => {
    (family_id, _) = row.key()
    inviting = db.families.get(family_id) else panic("invitations are deleted with their calendar")
    (family_id, inviting, row.value())
  })
}

// The invitations that are waiting, each with the address that it went to.
pub fn Parent.invitations(self, db: State) -> List<(Text, Invitation)> {
  db.invitations.all().under(@family_id).map(row => (copy row.key().1, row.value()))
}
