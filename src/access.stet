// Who may see and do what. Queries and mutations get their rows from these functions, and don't
// test the user themselves.
import server/backend { User }
import ./family { Family }
import ./state { State }

// The calendars that the user belongs to, with their ids.
pub fn families_of(db: State, user: User) -> List<(Text, Family)> {
  db.families.all_with_key(it => it.member, user.id).to_list()
}
