// What the server saves, and the rules that it follows. Rows are held in memory, and each change is
// synced to a log on disk before the reply is sent.
import server/members
import server/saved_state
import server/store
import ./family { Family }

pub type UserName = Text
  where not it.is_blank() and it.char_count() <= 100, "Enter a name of up to 100 characters."

pub data FamilyIndexes { member: store.Index<Text> }

pub FamilyIndexes is store.Indexes<Text, Family> {
  fn add_keys(edit self, _id: Text, saved: Family) {
    @member.add(saved.first_parent)
    if saved.second_parent is some(id) { @member.add(id) }
    for id in saved.caregivers { @member.add(id) }
  }
}

pub type State {
  pub names: store.Table<Text, UserName> = store.Table(),  // by account id
  pub families: store.Table<Text, Family, store.InMemory, FamilyIndexes> = store.Table(),
}

pub State is store.Tables

pub const database = saved_state.Database<State>.new()

// Users sign in with an email address that they've shown is theirs. Their session is in a cookie.
pub const store_options: saved_state.Options = saved_state.Options {
  members: members.Options { token_transport: :cookie, names: :confirmed_emails },
}

pub State is saved_state.Stored {
  keeps_members = true
  keeps_jobs = true

  // This runs after every change, whichever mutation, job or sign-up made it. If a rule is broken,
  // nothing is saved. It's also proved that no mutation breaks one that has a `proved require`.
  fn rules(before: State, after: State, edit tx: saved_state.Tx) {
    State { names, families } = after

    only_own_name = names.all_changes(before.names, (id, _, _) => id == tx.user_id)
    tx.guard_rule("nobody sets someone else's name", only_own_name)

    parents_stay = families.all_changes(before.families, (_, was, now) => {
      keeps_parents(was, now, tx.user_id)
    })

    kept_parents = tx.keeps_rule("a parent joins by themselves, and stays for good", parents_stay)
    proved require kept_parents
  }
}

fn keeps_parents(before: Family?, after: Family?, user_id: Str) -> Bool {
  match (before, after) {
    (none, none) => true
    (none, some(now)) => now.first_parent == user_id and now.second_parent is none
    (some(was), none) => was.first_parent == user_id and was.second_parent is none
    (some(was), some(now)) => now.first_parent == was.first_parent
      and (now.second_parent == was.second_parent
        or (was.second_parent is none and now.second_parent == user_id))
  }
}
