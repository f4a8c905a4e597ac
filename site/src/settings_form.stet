// The calendar's names and time zone.
import editing { Draft }
import router
import widgets/combobox
import widgets/dialog
import widgets/toasts
import ../../src/calendar { Calendar }
import ../../src/families { Settings }
import ./layout { Field }
import ./zone_options { zone_option }

pub view SettingsForm(ours: Calendar) {
  var draft = Draft.of(Settings { names: ours.names, zone: ours.zone })
  var zone_search = ""
  live zones = Server.families.zones(@zone_search)
  live answerer = ours.my_home.map(home => ours.names.parent(home.other())) else ""
  live zone_notice = "The time zone only changes if {@answerer} accepts."

  // Their name's field goes when they join, but the draft would keep what was typed in it.
  task leave_their_name_to_them {
    run while ours.has_both_parents and ours.my_home == :first

    @draft.names.second.set(ours.names.second)
  }

  <form
    class="card"
    edits={edit @draft}
    key={ours.id}
    on.submit={
      is_asking = ours.has_both_parents and @draft.zone.value() != ours.zone
      await Server.families.update(ours.id, form)
      toasts.show(if is_asking { "Saved. {@zone_notice}" } else { "Saved." }, kind: :success)
    }
  >
    <h2>"Names and time zone"</h2>
    <Field label="The children" value={edit @draft.names.children} required/>
    if ours.my_home == :first {
      <Field label="Your name on the calendar" value={edit @draft.names.first} required/>
    } else {
      <Field label="Your name on the calendar" value={edit @draft.names.second} required/>
    }
    if not ours.has_both_parents {
      <Field label="The other parent's name" value={edit @draft.names.second} required/>
    }
    <div>
      <label>
        "The children's time zone"
        <combobox.SelectField
          value={edit @draft.zone}
          saved={zone_option(ours.zone)}
          options={@zones.map(found => found.map(zone => zone_option(zone)))}
          on.search={@zone_search = value}
          required
        />
      </label>
      if ours.has_both_parents { <small class="muted">{@zone_notice}</small> }
    </div>
    <footer><button>"Save"</button></footer>
  </form>
}

pub view DeleteButton(family_id: Str) {
  fn delete() {
    detail = "Its proposals and invitations go with it."
    if await dialog.confirm(
      "Delete this calendar?",
      detail,
      accept: "Delete it",
      is_destructive: true,
    ) {
      await Server.families.delete(family_id)
      router.replace("/calendars")
    }
  }

  <button class="ghost danger" on.click={await delete()}>"Delete this calendar"</button>
}
