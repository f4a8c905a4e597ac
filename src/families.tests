import test_tabs { css, open_tab }
import server/scenarios { becomes_true }
import ../share/schedule { march, pattern, two_two_three }
import ./account { join_by_form, joined }
import ./calendar
import ./main { play }
import ./proposals
import ./scenes { add_member, details_for, household, household_with_pattern, invite }

test "a newcomer starts a calendar, once the parents' names differ" with scenarios, test_tabs {
  play(() => {
    tab = open_tab("/")
    join_by_form(tab, "ann")
    tab.click("Start a calendar")
    tab.type("The children's first names", "Mia and Leo")
    tab.type("Your name on the calendar", "Ann")
    tab.type("The other parent's name", "ANN")
    tab.click("Start the calendar")
    expect tab.has_text(css("form"), "Give the parents different names")
    tab.type("The other parent's name", "Bo")
    tab.click("Start the calendar")
    tab.visit("/calendars")
    expect tab.texts(css(".calendars a")) == ["Mia and Leo"]
  })
}

test "a calendar needs a real time zone" with scenarios {
  play(() => {
    expect joined("ann").send(Server.families.start(details_for("Mia", zone: "Narnia"))) fails e
      and e.message == "Choose a time zone from the list."
  })
}

test "a parent changes their own name, and asks for a time zone" with scenarios, test_tabs {
  play(() => {
    them = household_with_pattern()
    tab = them.bo.open_tab("/calendars/{them.id}/people")
    tab.type("Your name on the calendar", "Dad")
    tab.type("The children's time zone", "new york")
    tab.click("America/New York")
    tab.click("Save")
    tab.click("Month")
    expect tab.is_visible("Next handover: Wed, Mar 3, to Dad for 2 nights")
    them.ann.send(them.accepting_zone())
    expect them.ann.open_tab("/calendars/{them.id}/people").value("The children's time zone")
      == "America/New York"
  })
}

test "the parents can correct the zone while a first pattern waits" with scenarios {
  play(() => {
    them = household()
    _ = them.ann_proposes(pattern(march(1), two_two_three))
    them.agree_on_zone("America/Chicago")
    expect them.bo.send(Server.calendar.get(them.id)).zone == "America/Chicago"
  })
}

test "until the other parent joins, the first changes the zone alone" with scenarios, test_tabs {
  play(() => {
    ann = joined("ann")
    id = ann.send(Server.families.start(details_for("Mia")))
    invite(ann, id, "bo", :parent)
    tab = ann.open_tab("/calendars/{id}/people")
    tab.type("The children's time zone", "tokyo")
    tab.click("Asia/Tokyo")
    tab.click("Save")
    expect tab.is_visible("Saved.") and ann.send(Server.calendar.get(id)).zone == "Asia/Tokyo"
    expect ann.send(Server.zone_requests.waiting(id)) is none
  })
}

test "the settings can still be saved if the other parent joins while their name is being changed"
    with scenarios, test_tabs {
  play(() => {
    ann = joined("ann")
    id = ann.send(Server.families.start(details_for("Mia")))
    tab = ann.open_tab("/calendars/{id}/people")
    (children, first) = (each("Mia", "Mia and Leo"), each("Ann", "Mum"))
    tab.type("The children", children)
    tab.type("Your name on the calendar", first)
    tab.type(
      "The other parent's name",
      each("Dad", "", "Ann", "Bo", "A name that is much too long"),
    )
    _ = add_member(ann, id, "bo", :parent)
    expect becomes_true(15s, () => not tab.is_visible("The other parent's name"))
    tab.click("Save")

    // What's saved is what the form shows, and the rest stays as it was.
    expect ann.send(Server.families.mine())[0].names == Names { children, first, second: "Bo" }
  })
}

test "a shared calendar can't be deleted, or have its parents' names exchanged" with scenarios {
  play(() => {
    them = household()
    was = Settings { names: details_for("Mia and Leo").names, zone: "UTC" }
    exchanged = Settings { ..was, names: Names { ..was.names, first: "Bo", second: "Ann" } }
    for member in [them.ann, them.bo, them.cy] {
      expect member.send(Server.families.update(them.id, Edit.of(was, exchanged))) fails e
        and e.kind is :forbidden
      expect member.send(Server.families.delete(them.id)) fails e and e.kind is :forbidden
    }
  })
}

test "a parent can't take the other's name by hiding a character in it" with scenarios {
  play(() => {
    them = household()
    was = Settings { names: details_for("Mia and Leo").names, zone: "UTC" }
    twin = Settings { ..was, names: Names { ..was.names, second: "A\u{200b}nn" } }
    expect them.bo.send(Server.families.update(them.id, Edit.of(was, twin))) fails e
      and e.message.contains("different names")
  })
}

test "a calendar that was started by mistake is deleted, with its invitations"
    with scenarios, test_tabs {
  play(() => {
    (ann, bo) = (joined("ann"), joined("bo"))
    id = ann.send(Server.families.start(details_for("Mia")))
    invite(ann, id, "bo", :parent)
    _ = ann.send(Server.proposals.propose(id, pattern(march(1), two_two_three), none, ""))
    tab = ann.open_tab("/calendars/{id}/people")
    tab.click("Delete this calendar")
    tab.click("Delete it")
    for lobby in [tab, bo.open_tab("/")] {
      expect lobby.has_text(css("main"), "You have no calendar yet.")
    }
  })
}
