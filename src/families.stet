// Starting a calendar, and finding your own.
import calls
import codec
import text_search
import tzdata
import server/backend { Tx, User }
import ../share/homes { Home, Names }
import ./access
import ./family { Details, Family }
import ./state { State }

// `my_home` is none for a caregiver.
pub data ListedFamily { key id: Text, names: Names, my_home: Home? }

export query mine(user: User, db: State) -> List<ListedFamily> {
  access.families_of(db, user)
    .map(((id, saved)) => ListedFamily {
      id,
      names: saved.details.names,
      my_home: saved.home_of(user.id),
    })
    .sorted_by(listed => listed.names.children[..])
}

// Returns the new calendar's id.
export mutation start(edit db: State, edit tx: Tx, details: Details) -> Text {
  check_details(details)
  id = codec.hex(Random.bytes(12))
  db.families.insert(id, Family { details, first_parent: tx.user_id })
  id
}

fn check_details(details: Details) {
  if not details.names.tell_homes_apart() {
    fail calls.invalid("Give the parents different names, so that their nights can be told apart.")
  }

  if tzdata.load(details.zone) is none { fail calls.invalid("Choose a time zone from the list.") }
}

const max_zones_offered = 30

export query zones(_user: User, search: Text) -> List<Text> {
  wanted = search.first_bytes(60).replace("_", " ")
  var found = tzdata.names().filter(name => text_search.contains(name.replace("_", " "), wanted))
  found.truncate(max_zones_offered)
  found
}
