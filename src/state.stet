// What the server saves, and the rules that it follows. Rows are held in memory, and each change is
// synced to a log on disk before the reply is sent.
import time
import server/members
import server/private_rows { Private, Reader }
import server/saved_state
import server/store
import ../share/homes { Home }
import ../share/schedule { Agreement }
import ./addresses
import ./family { Family, Invitation, ZoneRequest }
import ./plan { Plan }
import ./plan_rules { PlanChange }
import ./proposal { Proposal }

pub type UserName = Text
  where not it.is_blank() and it.char_count() <= 100, "Enter a name of up to 100 characters."

// The address has been confirmed, and its ASCII letters are in lower case.
pub data Person { name: UserName, email: Text }

pub fn Person.address_key(self) -> Text { addresses.key(@email) }

// How many things someone created on the last day that they created any.
pub data DailyCount { date: time.Date, count: Int }

pub data FamilyIndexes { member: store.Index<Text> }

pub FamilyIndexes is store.Indexes<Text, Family> {
  fn add_keys(edit self, _id: Text, saved: Family) {
    for id in saved.members() { @member.add(id) }
  }
}

pub data InvitationIndexes { email: store.Index<Text> }

pub InvitationIndexes is store.Indexes<(Text, Text), Invitation> {
  fn add_keys(edit self, key: (Text, Text), _invitation: Invitation) { @email.add(key.1) }
}

pub type State {
  pub people: store.Table<Text, Person> = store.Table(),            // by account id
  pub daily_counts: store.Table<Text, DailyCount> = store.Table(),  // by account id
  pub families: store.Table<Text, Family, store.InMemory, FamilyIndexes> = store.Table(),

  // By family and `addresses.key`.
  pub invitations: store.Table<(Text, Text), Invitation, store.InMemory, InvitationIndexes> =
    store.Table(),

  // By family, so only one can wait at a time.
  pub zone_requests: store.Table<Text, ZoneRequest> = store.Table(),

  // A family's Plan has a row for each item, by family and position, so that a change writes
  // little.
  agreements: store.Table<(Text, Int), Private<Agreement>> = store.Table(),
  proposals: store.Table<(Text, Int), Private<Proposal>> = store.Table(),
}

pub State is store.Tables

pub fn State.person(self, id: Str) -> Person {
  @people.get(id) else panic("joining saves a person")
}

pub fn State.read_agreements(self, reader: Reader) -> List<Agreement> {
  read_rows(@agreements, reader)
}

pub fn State.read_plan(self, reader: Reader) -> Plan {
  Plan { proposals: read_rows(@proposals, reader), agreements: @read_agreements(reader) }
}

pub fn State.save_plan(edit self, family_id: Str, changed: Plan) {
  save_rows(edit @proposals, family_id, changed.proposals)
  save_rows(edit @agreements, family_id, changed.agreements)
}

pub fn State.remove_family(edit self, family_id: Str) {
  @families.remove(family_id)
  _ = @invitations.remove_range(:under(family_id))
  _ = @proposals.remove_range(:under(family_id))
  _ = @agreements.remove_range(:under(family_id))
}

pub spec fn State.differs_only_in_negotiations(self, other: State) -> Bool {
  identical(self, State { ..other, proposals: @proposals, zone_requests: @zone_requests })
}

fn read_rows<T: store.Row + Owned + Copy>(
  rows: store.Table<(Text, Int), Private<T>>,
  reader: Reader,
) -> List<T> {
  rows.all().under(reader.owner).values().map(row => {
    copy (row.read(reader) else panic("a family owns the rows under its id"))
  })
}

fn save_rows<T: store.Row + Owned + Copy + Equal>(
  edit rows: store.Table<(Text, Int), Private<T>>,
  family_id: Str,
  items: [T],
) {
  for position, item in items {
    row = Private(family_id, item)
    if rows.get((family_id, position)) != row { rows.put((family_id, position), row) }
  }
}

pub const database = saved_state.Database<State>.new()

// Users sign in with an email address that they've shown is theirs. Their session is in a cookie.
pub const store_options: saved_state.Options = saved_state.Options {
  members: members.Options { token_transport: :cookie, names: :confirmed_emails },
}

pub State is saved_state.Stored {
  keeps_members = true
  keeps_jobs = true

  // This runs after every change, whichever mutation, job or sign-up made it. If a rule is broken,
  // nothing is saved. It's also proved that no mutation breaks one that has a `proved require`.
  fn rules(before: State, after: State, edit tx: saved_state.Tx) {
    State { people, daily_counts: _, families, invitations, zone_requests, agreements, proposals } =
      after

    only_own_name = people.all_changes(before.people, (id, _, _) => id == tx.user_id)
    tx.guard_rule("nobody sets someone else's name", only_own_name)

    parents_stay = families.all_changes(before.families, (_, was, now) => {
      keeps_parents(was, now, tx.user_id)
    })

    kept_parents = tx.keeps_rule("a parent joins by themselves, and stays for good", parents_stay)
    proved require kept_parents

    own_labels = families.all_changes(before.families, (_, was, now) => {
      (some(earlier), some(later)) = (was, now) else return true
      may_rename(earlier, later, :first, tx.user_id)
        and may_rename(earlier, later, :second, tx.user_id)
    })

    kept_labels = tx.keeps_rule("nobody renames a parent who has joined", own_labels)
    proved require kept_labels

    parents_set_details = families.all_changes(before.families, (_, was, now) => {
      (some(earlier), some(later)) = (was, now) else return true
      earlier.home_of(tx.user_id) is not none
        or (earlier.details == later.details and earlier.date_reached == later.date_reached)
    })

    kept_details = tx.keeps_rule("only a parent sets the names and the zone", parents_set_details)
    proved require kept_details

    parents_remove = families.all_changes(before.families, (_, was, now) => {
      (some(earlier), some(later)) = (was, now) else return true
      earlier.home_of(tx.user_id) is not none
        or earlier.caregivers.all(id => id == tx.user_id or later.caregivers.has(id))
    })

    kept_caregivers = tx.keeps_rule("only a parent removes someone else", parents_remove)
    proved require kept_caregivers

    date_holds = families.all_changes(before.families, (_, was, now) => {
      (some(earlier), some(later)) = (was, now) else return true
      earlier.today(tx.now) <= later.today(tx.now)
    })

    kept_date = tx.keeps_rule("nobody turns a calendar's date back", date_holds)
    proved require kept_date

    zone_is_agreed = families.all_changes(before.families, (id, was, now) => {
      (some(earlier), some(later)) = (was, now) else return true
      if earlier.second_parent is none { return true }
      if later.details.zone == earlier.details.zone {
        return later.today(tx.now) == earlier.today(tx.now)
      }

      before.zone_requests.get(id) is some(asked)
        and asked.zone == later.details.zone
        and earlier.home_of(tx.user_id) == asked.author.other()
        and not zone_requests.has(id)
    })

    kept_zone =
      tx.keeps_rule("it takes both parents to change the zone or the date", zone_is_agreed)
    proved require kept_zone

    own_requests = zone_requests.all_changes(before.zone_requests, (id, was, now) => {
      home = before.families.get(id)?.home_of(tx.user_id) else return false
      asked = now else return true
      was is none and asked.author == home
    })

    kept_requests = tx.keeps_rule("nobody forges or replaces a request for a zone", own_requests)
    proved require kept_requests

    parents_invite = invitations.all_changes(before.invitations, (key, _, now) => {
      now is none or before.families.get(key.0)?.home_of(tx.user_id) is not none
    })

    kept_inviting = tx.keeps_rule("only a parent invites people", parents_invite)
    proved require kept_inviting

    were_invited = families.all_changes(before.families, (id, was, now) => {
      larger = now else return true
      smaller = was else return larger.caregivers.is_empty()
      larger.members().all(member => {
        role = larger.role_of(member)
        role == smaller.role_of(member) or role == before.invited_role(id, member)
      })
    })

    tx.guard_rule("nobody joins without an invitation", were_invited)

    ids = Set.of(
      changed_owners(before.agreements, agreements) + changed_owners(before.proposals, proposals)
    )
    tx.guard_rule("a plan belongs to a family", ids.all(id => {
      families.has(id) or agreements.count_under(id) + proposals.count_under(id) == 0
    }))

    changes = ids.filter_map(id => {
      (owner, reader) = (try families.get(id), private_rows.read_as(id))
      some(PlanChange {
        before: before.read_plan(reader),
        after: after.read_plan(reader),
        parent: owner.home_of(tx.user_id),
        today: owner.today(tx.now),
      })
    })

    guard_plans(edit tx, changes)
  }
}

fn changed_owners<T: store.Row + Owned + Copy + Equal>(
  before: store.Table<(Text, Int), Private<T>>,
  after: store.Table<(Text, Int), Private<T>>,
) -> List<Text> {
  var owners = List<Text>()
  _ = after.all_changes(before, (key, _, _) => {
    owners.push(key.0)
    true
  })

  owners
}

fn guard_plans(edit tx: saved_state.Tx, changes: [PlanChange]) {
  for change in changes { change.each_step(step => guard_step(edit tx, step)) }
}

fn guard_step(edit tx: saved_state.Tx, step: PlanChange) {
  tx.guard_rule("nobody rewrites the history", step.keeps_history())
  tx.guard_rule("one parent proposes, and the other answers", step.is_by_the_right_parent())
  tx.guard_rule("just what was accepted takes effect", step.agrees_what_was_accepted())
  tx.guard_rule("a night that has passed never changes home", step.leaves_the_past_alone())
  tx.guard_rule("a swap lapses when one of its nights changes", step.leaves_no_stale_swap_open())
  tx.guard_rule(
    "a proposal lapses just when an agreement overtakes it",
    step.lapses_what_was_overtaken(),
  )
  tx.guard_rule(
    "a proposal only expires once its first night has passed",
    step.expires_only_what_is_late(),
  )
  tx.guard_rule("yearly holidays total 150 nights at most", step.limits_yearly_holidays())
  tx.guard_rule("the history says what really happened", step.records_truly())
}

fn State.invited_role(self, family_id: Str, user_id: Str) -> family.Role? {
  @invitations.get((family_id, try @people.get(user_id)?.address_key()))?.role
}

fn may_rename(before: Family, after: Family, home: Home, user_id: Str) -> Bool {
  owner = before.parent_at(home) else return true
  owner == user_id or before.details.names.as_typed(home) == after.details.names.as_typed(home)
}

fn keeps_parents(before: Family?, after: Family?, user_id: Str) -> Bool {
  match (before, after) {
    (none, none) => true
    (none, some(now)) => now.first_parent == user_id and now.second_parent is none
    (some(was), none) => was.first_parent == user_id and was.second_parent is none
    (some(was), some(now)) => now.first_parent == was.first_parent
      and (now.second_parent == was.second_parent
        or (was.second_parent is none and now.second_parent == user_id))
  }
}
