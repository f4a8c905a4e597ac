// Who can see the calendar, and who has been invited to.
import avatar { Avatar }
import router
import widgets/dialog
import ../../share/direction { isolated }
import ../../src/calendar { Calendar }
import ../../src/people { Member }
import ../../src/zone_requests
import ./calendar_layout { CalendarLayout }
import ./inviting { InvitedList, InviteForm, InviteOtherParent }
import ./settings_form { DeleteButton, SettingsForm }
import ./zone_request { ZoneRequestCard }

view PeopleScreen(family_id: Text) at "/calendars/{family_id}/people" in CalendarLayout {
  live ours = await Server.calendar.get(family_id)
  live everyone = await Server.people.list(family_id)
  live asked_zone = await Server.zone_requests.waiting(family_id)

  <title>"People"</title>
  <hgroup><h1>"People"</h1><p>"Nobody else can see this calendar."</p></hgroup>
  <div class="with-aside">
    <div class="stack">
      <ZoneRequestCard ours={@ours} waiting={@asked_zone}/>
      <div class="card stack">
        <h2>"Parents"</h2>
        <MemberList ours={@ours} members={@everyone.members.filter(it => it.home is not none)}/>
        if @ours.my_home is not none and not @ours.has_both_parents {
          <InviteOtherParent ours={@ours} invited={@everyone.invited}/>
        }
      </div>
      <div class="card stack">
        <hgroup>
          <h2>"Caregivers"</h2>
          <p>
            "Grandparents, sitters and others see the agreed nights, but no proposals or notes."
          </p>
        </hgroup>
        <MemberList ours={@ours} members={@everyone.members.filter(it => it.home is none)}/>
        if @ours.my_home is not none {
          <InvitedList
            family_id={family_id}
            invited={@everyone.invited.filter(it => it.role is :caregiver)}
          />
          <InviteForm
            family_id={family_id}
            role={:caregiver}
            label="A caregiver's email"
            button="Invite a caregiver"
          />
        }
      </div>
    </div>
    if @ours.my_home is not none {
      <aside class="stack">
        <SettingsForm ours={@ours}/>
        if not @ours.has_both_parents { <DeleteButton family_id={family_id}/> }
      </aside>
    }
  </div>
}

view MemberList(ours: Calendar, members: [Member]) {
  if members.is_empty() { return }
  <ul class="list members">
    for member in members {
      <li>
        <Avatar name={member.name}/>
        <div>
          <span class="name">
            {isolated(member.name)} if member.is_me { " (you)" }
          </span>
          if member.email is some(address) { <small>{address}</small> }
        </div>
        if member.home is some(home) {
          <strong class="dot home-{home.name}">{ours.names.parent(home)}</strong>
        } else if member.is_me {
          <button on.click={await leave(ours.id, member)}>"Leave"</button>
        } else if ours.my_home is not none {
          <button
            aria-label="Remove {isolated(member.name)}"
            on.click={await remove(ours.id, member)}
          >
            "Remove"
          </button>
        }
      </li>
    }
  </ul>
}

fn leave(family_id: Str, member: Member) {
  detail = "You'll need a new invitation to see it again."
  if await dialog.confirm(
    "Leave this calendar?",
    detail,
    accept: "Leave it",
    is_destructive: true,
  ) {
    await Server.people.remove(family_id, member.id)
    router.replace("/calendars")
  }
}

fn remove(family_id: Str, member: Member) {
  detail = "They'll no longer see the calendar."
  if await dialog.confirm(
    "Remove {isolated(member.name)}?",
    detail,
    accept: "Remove them",
    is_destructive: true,
  ) {
    await Server.people.remove(family_id, member.id)
  }
}
