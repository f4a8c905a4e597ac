// The parents agree on a time zone, on the page.
import test_tabs { css }
import server/scenarios { becomes_true, wait }
import ./calendar
import ./main { play }
import ./scenes { household, late_in_honolulu, standing }

with scenarios, test_tabs

test "one parent asks for a zone, and the other accepts it, knowing that today will move on" {
  play(() => {
    them = late_in_honolulu()
    bo = them.bo.open_tab("/calendars/{them.id}/people")
    bo.type("The children's time zone", "kiritimati")
    bo.click("Pacific/Kiritimati")
    bo.click("Save")
    expect bo.is_visible("Saved. The time zone only changes if Ann accepts.")
    expect bo.value("The children's time zone") == "Pacific/Honolulu"
    expect bo.texts(css(".zone-request button")) == ["Withdraw the request"]
    expect not them.cy.open_tab("/calendars/{them.id}/people").screen().contains("zone")

    ann = them.ann.open_tab("/calendars/{them.id}")
    expect ann.count(css("nav [href$=people] .badge")) == 1
    expect bo.count(css("nav [href$=people] .badge")) == 0
    ann.click(css("nav [href$=people]"))
    expect ann.texts(css(".zone-request h2")) == ["Bo asked to change the time zone"]
    expect ann.texts(css(".zone-request p")) == [
      "Nothing changes unless you accept.",
      "From Pacific/Honolulu to Pacific/Kiritimati",
      "Accepting now would move today on to Tue, Mar 2. Earlier nights would have passed, and any proposal for them would expire. Changing back wouldn't undo that.",
    ]

    ann.click("Accept the time zone")
    expect standing(them) == "Pacific/Kiritimati 2027-03-02 expired"
    expect becomes_true(15s, () => bo.value("The children's time zone") == "Pacific/Kiritimati")
  })
}

test "a request can be declined or withdrawn" {
  play(() => {
    them = late_in_honolulu()
    them.bo_asks_for("Pacific/Kiritimati")
    (parent, button) = if each(true, false) {
      (them.ann, "Decline")
    } else {
      (them.bo, "Withdraw the request")
    }

    tab = parent.open_tab("/calendars/{them.id}/people")
    tab.click(button)
    expect tab.count(css(".zone-request")) == 0
    expect standing(them) == "Pacific/Honolulu 2027-03-01 open"
  })
}

test "a press that was meant for one request doesn't answer the next" {
  play(() => {
    them = household(zone: "Europe/London")
    them.bo_asks_for("Europe/Paris")
    (tab, pause) = (them.ann.open_tab("/calendars/{them.id}/people"), each(0s, 15s))
    them.bo.send(them.withdrawing_zone())
    wait(pause)
    them.bo_asks_for("Asia/Tokyo")
    wait(pause)

    button = each("Accept the time zone", "Decline")
    tab.click(button)
    expect them.zone_review()?.zone == "Asia/Tokyo"
    expect tab.is_visible("From Europe/London to Asia/Tokyo")
    tab.click(button)
    expect them.zone_review() is none
  })
}

test "a parent is stopped and told if midnight passes in the new zone while they're looking" {
  play(() => {
    // The scene starts just after 23:00 there.
    them = household()
    them.bo_asks_for("Pacific/Kiritimati")
    tab = them.ann.open_tab("/calendars/{them.id}/people")
    expect not tab.has_text(css(".zone-request"), "move today on")
    wait(1h)
    tab.click("Accept the time zone")
    expect them.cy.send(Server.calendar.get(them.id)).zone == "UTC"
    expect tab.has_text(css(".zone-request"), "move today on to Tue, Mar 2.")
  })
}
