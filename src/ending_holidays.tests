// The parents end a holiday.
import test_tabs { css }
import server/scenarios { move_clock }
import ../share/holidays { christmas }
import ../share/schedule { ending }
import ./answering { open_proposal }
import ./main { play }
import ./proposals
import ./scenes { Household, household_on_alternate_weeks }

with scenarios, test_tabs

// They join two days before, since a session wouldn't last from March.
fn household_on_christmas_day() -> Household {
  move_clock(24h * 297)
  them = household_on_alternate_weeks()
  them.agree(:holiday(christmas()))
  move_clock(48h)
  them
}

test "Christmas is ended from next year while this year's turn is under way" {
  play(() => {
    them = household_on_christmas_day()
    expect them.ann_proposes(ending(1, "2027-12-24")) fails e
      and e.message == "December 24, 2027 has already passed."
    anns = them.ann_proposes(ending(1, "2028-12-24"))
    bos = them.bo.send(Server.proposals.propose(them.id, ending(1, "2029-12-24"), none, ""))
    tab = open_proposal(them, them.bo, anns)
    expect tab.texts(css("h2")) == ["End Christmas from Dec 24, 2028", "Turns removed"]
    expect tab.texts(css(".turn h3")) == [
      "Dec 24, 2028 – Dec 26, 2028, with Ann",
      "Dec 24, 2029 – Dec 26, 2029, with Bo",
      "Dec 24, 2030 – Dec 26, 2030, with Ann",
      "Dec 24, 2031 – Dec 26, 2031, with Bo",
    ]

    expect tab.texts(css(".figure"))[..5] == ["7 nights", "9 → 7 nights", "17 → 15", "14 → 16", "5"]
    tab.click("Accept the ending")
    expect open_proposal(them, them.ann, bos)
      .has_text(css("main"), "It lapsed on Dec 25, when another ending of this holiday was agreed.")
    expect them.nights("2027-12-24", 3) == "B Christmas, B Christmas, B Christmas"
    expect them.nights("2028-12-25") == "B Pattern"

    move_clock(24h)
    expect them.cy.open_tab("/calendars/{them.id}/holidays")
      .is_visible("Now: Dec 24 – Dec 26, with Bo")
    move_clock(24h)
    expect them.cy.open_tab("/calendars/{them.id}/holidays")
      .is_visible("No holidays are coming up.")
  })
}

test "a parent chooses the turn to end from, and the other suggests another" {
  play(() => {
    them = household_on_christmas_day()
    address = "/calendars/{them.id}/holidays"
    expect not them.cy.open_tab(address).is_visible("Propose ending Christmas")
    tab = them.ann.open_tab(address)
    tab.click("Propose ending Christmas")
    turns: List<Text> = [
      "Dec 24, 2028 – Dec 26, 2028, with Ann",
      "Dec 24, 2029 – Dec 26, 2029, with Bo",
    ]
    expect tab.texts(css("fieldset label")) == turns
    tab.click(turns[1])
    tab.reload()
    previewed = tab.texts(css(".effect"))
    tab.click("Send to Bo")
    expect tab.is_visible("End Christmas from Dec 24, 2029")
      and tab.texts(css(".effect")) == previewed

    answering = open_proposal(them, them.bo, 2)
    answering.click("Suggest a change")
    expect answering.is_checked(turns[1])
    answering.click(turns[0])
    answering.click("Send to Ann")
    open_proposal(them, them.ann, 3).click("Accept the ending")
    expect them.outcomes()[2..] == ["declined", "agreed"]
    tab.visit(address)
    expect tab.is_visible("Agreed to end: there are no turns from Dec 24, 2028 on.")
    expect not tab.is_visible("Propose ending Christmas")
    for position in [-1, 0, 1, 9] {
      tab.visit("{address}/{position}/end?from=9999-12-31")
      expect tab.is_visible("There's no turn left to end that begins in the next two years.")
    }
  })
}
