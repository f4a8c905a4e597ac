// A parent puts a holiday together on the page.
import test_tabs { BrowserTab, css }
import server/scenarios
import ../share/holidays { WeekdayRule, by_weekday, christmas, summer }
import ../share/schedule { alternate_weeks, march, pattern }
import ./main { play }
import ./proposals
import ./scenes { Household, household, household_on_alternate_weeks, open_proposal }

with scenarios, test_tabs

fn open_editor(them: Household) -> BrowserTab {
  tab = them.ann.open_tab("/calendars/{them.id}/holidays")
  tab.click("Propose a holiday")
  tab
}

test "a parent describes Christmas, sees its turns, and sends it" {
  play(() => {
    them = household_on_alternate_weeks()
    tab = open_editor(them)
    expect tab.is_visible("Caregivers will see the holiday and its name, once it's agreed.")
    tab.type("First night", "2027-12-24")
    tab.type("Nights", "3")
    tab.type("With", "Bo")
    tab.click("Alternate homes after the first year")
    previewed = tab.texts(css(".effect"))
    expect tab.count(css(".turn")) == 4
    tab.type("Name", " Christmas ")
    tab.click("Send to Bo")
    expect tab.is_visible("Ann proposed a holiday") and tab.texts(css(".effect")) == previewed
    expect them.bo.send(Server.proposals.list(them.id))[1].proposal.terms == :holiday(christmas())
    tab.click("Proposals")
    expect tab.texts(css(".waiting a")) == ["Christmas: 3 nights a year from Dec 24"]
    expect not them.cy.open_tab("/calendars/{them.id}/holidays").is_visible("Propose a holiday")
  })
}

test "a holiday by a weekday is dated in the editor, and outlasts Back and a reload" {
  play(() => {
    tab = open_editor(household_on_alternate_weeks())
    tab.type("Name", "May break")
    tab.type("How often", "Every year, by a weekday")
    tab.type("Begins", "3 nights before the")
    tab.type("Which", "last")
    tab.type("Of", "May")
    tab.type("Nights", "3")
    tab.click("Alternate homes after the first year")
    turns: List<Text> = [
      "May 28 – May 30, with Ann",
      "May 26, 2028 – May 28, 2028, with Bo",
      "May 25, 2029 – May 27, 2029, with Ann",
      "May 24, 2030 – May 26, 2030, with Bo",
    ]

    expect tab.texts(css(".turn h3")) == turns
    tab.click("Month")
    tab.back()
    expect tab.texts(css(".turn h3")) == turns
    tab.reload()
    expect tab.texts(css(".turn h3")) == turns and tab.value("Name") == "May break"
  })
}

test "the editor says why a holiday can't be sent" {
  play(() => {
    them = household()
    expect open_editor(them)
      .is_visible("Agree on a pattern first, and then you can add holidays to it.")
    them.agree(pattern(march(8), alternate_weeks))
    tab = open_editor(them)
    mistakes = [
      ("Name", " ", "Give it a name of up to 40 characters."),
      ("Nights", "0", "A holiday has 1 to 62 nights."),
      ("Nights", "63", "A holiday has 1 to 62 nights."),
      ("First night", "2027-02-28", "February 28, 2027 has already passed."),
      ("First night", "2027-03-07", "No agreed pattern covers March 7, 2027."),
      ("First night", "2029-04-01", "April 1, 2029 is more than two years ahead."),
      ("First night", "2028-02-29", "A yearly holiday can't begin on February 29."),
    ]

    for (field, typed, advice) in mistakes {
      tab.type("Name", "Leap day")
      tab.type("First night", "2028-02-28")
      tab.type("Nights", "1")
      tab.type(field, typed)
      expect tab.is_visible(advice) and tab.is_disabled("Send to Bo")
    }

    tab.type("How often", "Once")
    tab.click("Send to Bo")
    expect tab.texts(css(".turn h3")) == ["Feb 29, 2028, with Ann"]
    expect them.outcomes() == ["agreed", "open"]
  })
}

test "a suggested change starts from the holiday that it replaces" {
  play(() => {
    them = household_on_alternate_weeks()
    november = WeekdayRule { nights_before: 1, week: :fourth, weekday: 4, month: 11 }
    first = each(christmas(), summer(), by_weekday(november, 2028, 4))
    tab = open_proposal(them, them.bo, them.ann_proposes(:holiday(first)))
    tab.click("Suggest a change")
    tab.type("Nights", "2")
    tab.click("Send to Ann")
    expect them.outcomes() == ["agreed", "declined", "open"]
    expect them.bo.send(Server.proposals.list(them.id))[2].proposal.terms
      == :holiday(holidays.Holiday { ..first, nights: 2 })
  })
}
