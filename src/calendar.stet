// What everyone who belongs to a calendar sees of it. The page works out each night from this.
import time { Date }
import server/backend { Now, User }
import ../share/homes { Home, Names }
import ../share/schedule { Agreement }
import ./access
import ./state { State }

// `my_home` is none for a caregiver.
pub data Calendar {
  id: Text,
  names: Names,
  zone: Text,
  today: Date,
  my_home: Home?,
  has_both_parents: Bool,
  agreements: List<Agreement>,
}

export query get(user: User, db: State, now: Now, family_id: Text) -> Calendar {
  viewer = access.viewer(db, user.id, family_id)
  Calendar {
    id: family_id,
    names: viewer.family.details.names,
    zone: viewer.family.details.zone,
    today: viewer.family.today(now),
    my_home: viewer.home,
    has_both_parents: viewer.family.second_parent is not none,
    agreements: viewer.agreements(db),
  }
}
