// A family's calendar as it's saved: what it's called, and who belongs to it.
import time { Date }
import tzdata
import zone { Zone }
import ../share/homes { Home, Names }

pub data Details { names: Names, zone: Text }

// The people are account ids. The second parent is none until they accept their invitation.
pub data Family {
  details: Details,
  first_parent: Text,
  second_parent: Text? = none,
  caregivers: List<Text> = [],
  date_reached: Date? = none,  // when the details were last changed
} where second_parent != some(first_parent)

pub type Role = parent | caregiver
pub data Invitation { role: Role, sender_id: Text }

// A change of zone that's waiting for the other parent's answer. No two ever have the same id.
pub data ZoneRequest { id: Text, author: Home, zone: Text }

// Everyone's account id, with the parents first.
pub fn Family.members(self) -> List<Text> {
  Home.all.filter_map(home => @parent_at(home)) + @caregivers
}

pub fn Family.parent_at(self, home: Home) -> Text? {
  match home {
    :first => @first_parent
    :second => @second_parent
  }
}

// Returns none for anyone but the two parents.
pub fn Family.home_of(self, user_id: Str) -> Home? {
  if user_id == @first_parent { return :first }
  if @second_parent is some(id) and id == user_id { :second } else { none }
}

pub fn Family.role_of(self, user_id: Str) -> Role? {
  if @home_of(user_id) is not none { return :parent }
  if @caregivers.has(user_id) { :caregiver } else { none }
}

// After a move to a zone where it's still yesterday, the date waits for that zone to catch up.
// Otherwise a move could bring back a night that has passed.
pub fn Family.today(self, now: Moment) -> Date {
  claim if @date_reached is some(reached) { reached <= result }

  local = @time_zone().to_local(now).date
  if @date_reached is some(reached) and local < reached { reached } else { local }
}

fn Family.time_zone(self) -> Zone {
  tzdata.load(@details.zone) else panic("a time zone is checked before it's saved")
}

pub fn Family.with_details(self, details: Details, now: Moment) -> Family {
  Family { ..self, details, date_reached: @today(now) }
}
