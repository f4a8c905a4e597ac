// A person's list of calendars, and the form that starts one.
import icons { Icon }
import locale
import router
import widgets/combobox
import ../../share/direction { isolated }
import ../../share/homes { ChildrenNames, Names, ParentName }
import ../../src/families { ListedFamily }
import ../../src/family { Details }
import ../../src/invitations { ReceivedInvitation }
import ./inviting { InvitationCard }
import ./layout { Field, Lobby }
import ./zone_options { zone_option }

view FirstScreen() at "/" in Lobby {
  live mine = await Server.families.mine()
  live received = await Server.invitations.received()

  // Most people have one calendar, and nothing else to do here.
  task open_the_only_one {
    if @received.is_empty() and @mine is [only] { router.replace("/calendars/{only.id}") }
  }

  <Calendars mine={@mine} received={@received}/>
}

view CalendarsScreen() at "/calendars" in Lobby {
  live mine = await Server.families.mine()
  live received = await Server.invitations.received()

  <Calendars mine={@mine} received={@received}/>
}

view Calendars(mine: [ListedFamily], received: [ReceivedInvitation]) {
  <title>"Your calendars"</title>
  <header>
    <h1>"Your calendars"</h1>
    <a class="button" href="/start"><Icon name={icons.plus}/>"Start a calendar"</a>
  </header>
  for invitation in received { <InvitationCard invitation={invitation}/> }
  if mine.is_empty() and received.is_empty() {
    <p class="empty">
      "You have no calendar yet. Start one and invite the other parent, or ask a parent to invite you at the address that you signed in with."
    </p>
  } else {
    <ul class="list calendars">
      for listed in mine {
        <li>
          <div>
            <a href="/calendars/{listed.id}">{isolated(listed.names.children)}</a>
            <small>"With {listed.names.parent(:first)} and {listed.names.parent(:second)}"</small>
          </div>
          <span class="badge">
            if listed.my_home is none { "Caregiver" } else { "Parent" }
          </span>
        </li>
      }
    </ul>
  }
}

view StartScreen() at "/start" in Lobby {
  var zone_search = ""
  live zones = Server.families.zones(@zone_search)

  fn start(children: ChildrenNames, first: ParentName, second: ParentName, zone: Text) {
    id = await Server.families.start(Details { names: Names { children, first, second }, zone })
    router.push("/calendars/{id}")
  }

  <title>"Start a calendar"</title>
  <hgroup>
    <h1>"Start a calendar"</h1>
    <p>
      "Next you'll suggest a pattern and invite the other parent. Nothing counts until you both agree."
    </p>
  </hgroup>

  // allow(unchecked-edit): the form only suggests this device's time zone.
  <form class="card" on.submit={await start(form)}>
    <Field label="The children's first names" name="children" placeholder="Mia and Leo" required/>
    <Field
      label="Your name on the calendar"
      name="first"
      placeholder="Mum, Dad or a first name"
      required
    />
    <Field label="The other parent's name" name="second" required/>
    <div>
      <label>
        "The children's time zone"
        <combobox.SearchableSelect
          name="zone"
          initial={zone_option(locale.zone_name() else "UTC")}
          options={@zones.map(found => found.map(zone => zone_option(zone)))}
          on.search={@zone_search = value}
          required
        />
      </label>
    </div>
    <footer><button class="primary">"Start the calendar"</button></footer>
  </form>
}
