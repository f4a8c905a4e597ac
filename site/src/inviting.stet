// Sending, canceling and answering invitations.
import calls
import router
import ../../share/direction { isolated }
import ../../src/calendar { Calendar }
import ../../src/family { Role }
import ../../src/invitations { ReceivedInvitation }
import ../../src/people { Invited }
import ./layout { EmailField }

pub view InviteOtherParent(ours: Calendar, invited: [Invited]) {
  live as_parent = invited.filter(it => it.role is :parent)
  live name = ours.names.parent(:second)

  if @as_parent.is_empty() {
    <InviteForm family_id={ours.id} role={:parent} label="{@name}'s email" button="Invite {@name}"/>
    <p class="muted fine-print">
      "Check the address. Once the other parent has joined, they can't be removed."
    </p>
  }
  <InvitedList family_id={ours.id} invited={@as_parent}/>
}

pub view InviteForm(family_id: Str, role: Role, label: Str, button: Str) {
  // allow(unchecked-edit): the field starts empty.
  <form
    class="row invite"
    on.submit={
      await Server.invitations.send(family_id, role, form)
      form.reset()
    }
  >
    <EmailField label={label} name="to" required autocomplete="off"/>
    <button>{button}</button>
  </form>
}

pub view InvitedList(family_id: Str, invited: [Invited]) {
  if invited.is_empty() { return }
  <ul class="list">
    for person in invited {
      <li>
        <div>
          {person.address} <small>
            "Invited. They'll be asked to join when they sign in with this address."
          </small>
        </div>
        <button
          aria-label="Cancel the invitation to {person.address}"
          on.click={await Server.invitations.cancel(family_id, person.address)}
        >
          "Cancel"
        </button>
      </li>
    }
  </ul>
}

pub view InvitationCard(invitation: ReceivedInvitation) {
  live decision = calls.deciding_on(invitation)

  <div class="card stack">
    <h2>"You're invited to the calendar for {isolated(invitation.names.children)}"</h2>
    <p>
      "{isolated(invitation.sender)} ({invitation.sender_email}) has invited you "
      match invitation.role {
        :parent => "as the other parent, “{invitation.names.parent(:second)}”. Joining doesn't agree to any pattern."
        :caregiver => "as a caregiver, so you can see where the children are each night."
      }
    </p>
    <div class="row">
      <button
        class="primary"
        on.click={
          await Server.invitations.accept(@decision.seen)
          router.push("/calendars/{invitation.family_id}")
        }
      >
        "Join the calendar"
      </button>
      <button on.click={await Server.invitations.decline(invitation.family_id)}>
        "No, thanks"
      </button>
    </div>
  </div>
}
