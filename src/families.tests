import test_tabs { css, open_tab }
import server/scenarios
import ./account { join_by_form, joined }
import ./main { play }

pub fn details_for(children: Str, zone: Str = "UTC") -> Details {
  Details { names: Names { children, first: "Ann", second: "Bo" }, zone }
}

test "a newcomer starts a calendar, once the parents' names differ" with scenarios, test_tabs {
  play(() => {
    tab = open_tab("/")
    join_by_form(tab, "ann")
    tab.click("Start a calendar")
    tab.type("The children's first names", "Mia and Leo")
    tab.type("Your name on the calendar", "Ann")
    tab.type("The other parent's name", "ANN")
    tab.click("Start the calendar")
    expect tab.has_text(css("form"), "Give the parents different names")
    tab.type("The other parent's name", "Bo")
    tab.click("Start the calendar")
    tab.visit("/calendars")
    expect tab.texts(css(".calendars a")) == ["Mia and Leo"]
  })
}

test "a calendar needs a real time zone" with scenarios {
  play(() => {
    expect joined("ann").send(Server.families.start(details_for("Mia", zone: "Narnia"))) fails e
      and e.message == "Choose a time zone from the list."
  })
}
