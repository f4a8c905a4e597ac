// The parents end a holiday.
import test_tabs { BrowserTab, css }
import server/scenarios { move_clock, wait }
import ../share/holidays { christmas, on }
import ../share/schedule { ending, swap }
import ./main { play }
import ./scenes { Household, household_on_alternate_weeks, open_proposal }

with scenarios, test_tabs

// They join two days before, since a session wouldn't last from March.
fn household_on_christmas_day() -> Household {
  move_clock(24h * 297)
  them = household_on_alternate_weeks()
  them.agree(:holiday(christmas()))
  move_clock(48h)
  them
}

test "Christmas is ended from next year while this year's turn is under way" {
  play(() => {
    them = household_on_christmas_day()
    expect them.ann_proposes(ending(1, "2027-12-24")) fails e
      and e.message == "December 24, 2027 has already passed."
    anns = them.ann_proposes(ending(1, "2028-12-24"))
    bos = them.bo_proposes(ending(1, "2029-12-24"))
    tab = open_proposal(them, them.bo, anns)
    expect tab.texts(css("h2")) == ["End Christmas from Dec 24, 2028", "Turns removed"]
    expect tab.texts(css(".turn h3")) == [
      "Dec 24, 2028 – Dec 26, 2028, with Ann",
      "Dec 24, 2029 – Dec 26, 2029, with Bo",
      "Dec 24, 2030 – Dec 26, 2030, with Ann",
      "Dec 24, 2031 – Dec 26, 2031, with Bo",
    ]

    expect tab.texts(css(".figure"))[..5] == ["7 nights", "9 → 7 nights", "17 → 15", "14 → 16", "5"]
    tab.click("Accept the ending")
    expect open_proposal(them, them.ann, bos)
      .has_text(css("main"), "It lapsed on Dec 25, when another ending of this holiday was agreed.")
    expect them.nights("2027-12-24", 3) == "B Christmas, B Christmas, B Christmas"
    expect them.nights("2028-12-25") == "B Pattern"

    move_clock(24h)
    expect them.cy.open_tab("/calendars/{them.id}/holidays")
      .is_visible("Now: Dec 24 – Dec 26, with Bo")
    move_clock(24h)
    expect them.cy.open_tab("/calendars/{them.id}/holidays")
      .is_visible("No holidays are coming up.")
  })
}

test "a parent chooses the turn to end from, and the other suggests another" {
  play(() => {
    them = household_on_christmas_day()
    address = "/calendars/{them.id}/holidays"
    expect not them.cy.open_tab(address).is_visible("Propose ending Christmas")
    tab = them.ann.open_tab(address)
    tab.click("Propose ending Christmas")
    turns: List<Text> = [
      "Dec 24, 2028 – Dec 26, 2028, with Ann",
      "Dec 24, 2029 – Dec 26, 2029, with Bo",
    ]
    expect tab.texts(css("fieldset label")) == turns
    tab.click(turns[1])
    tab.reload()
    previewed = tab.texts(css(".effect"))
    tab.click("Send to Bo")
    expect tab.is_visible("End Christmas from Dec 24, 2029")
      and tab.texts(css(".effect")) == previewed

    answering = open_proposal(them, them.bo, 2)
    answering.click("Suggest a change")
    expect answering.is_checked(turns[1])
    answering.click(turns[0])
    answering.click("Send to Ann")
    open_proposal(them, them.ann, 3).click("Accept the ending")
    expect them.outcomes()[2..] == ["declined", "agreed"]
    tab.visit(address)
    expect tab.is_visible("Agreed to end: there are no turns from Dec 24, 2028 on.")
    expect not tab.is_visible("Propose ending Christmas")
    for position in [-1, 0, 1, 9] {
      tab.visit("{address}/{position}/end?from=9999-12-31")
      expect tab.is_visible("There's no turn left to end that begins in the next two years.")
    }
  })
}

const turn_has_gone = "The turn that you chose can no longer be ended."
const christmas_2027 = "Dec 24 – Dec 26, with Bo"

fn expect_nothing_is_chosen(tab: BrowserTab) {
  expect tab.has_text(css("main"), turn_has_gone) and tab.count(css(".turn")) == 0
  expect not tab.is_checked(christmas_2027) and tab.is_disabled("Send to Bo")
}

test "a chosen turn that's ended meanwhile holds the ending, and its note, until another is chosen" {
  play(() => {
    them = household_on_alternate_weeks()
    them.agree(:holiday(christmas()))
    tab = them.ann.open_tab("/calendars/{them.id}/holidays")
    tab.click("Propose ending Christmas")
    tab.click("Dec 24, 2028 – Dec 26, 2028, with Ann")
    tab.type("A note, if you like", "from next year")
    id = them.bo_proposes(ending(1, "2028-12-24"))
    open_proposal(them, them.ann, id).click("Accept the ending")
    wait(15s)
    expect_nothing_is_chosen(tab)
    for _ in 0..each(0, 1, 2) {
      tab.reload()
      expect_nothing_is_chosen(tab)
    }

    tab.click(christmas_2027)
    expect not tab.has_text(css("main"), turn_has_gone)
    tab.click("Send to Bo")
    expect tab.is_visible("End Christmas from Dec 24") and tab.is_visible("Ann: from next year")
  })
}

test "a suggested change whose turn is ended meanwhile doesn't fall back on an earlier one" {
  play(() => {
    them = household_on_alternate_weeks()
    them.agree(:holiday(christmas()))
    id = them.ann_proposes(ending(1, "2028-12-24"))
    tab = open_proposal(them, them.ann, id)
    tab.click("Suggest a change")
    them.bo.send(them.accepting(id))
    wait(15s)
    expect_nothing_is_chosen(tab)
    tab.reload()
    expect_nothing_is_chosen(tab)
    tab.click(christmas_2027)
    tab.click("Send to Bo")
    expect tab.is_visible("End Christmas from Dec 24")
  })
}

test "a parent is told, and keeps her note, when the last turn goes" {
  play(() => {
    them = household_on_alternate_weeks()
    them.agree(:holiday(christmas()))
    tab = them.ann.open_tab("/calendars/{them.id}/holidays/1/end")
    tab.type("A note, if you like", "from this year")
    them.agree(ending(1, "2027-12-24"))
    wait(15s)
    expect tab.has_text(css("main"), turn_has_gone) and tab.is_disabled("Send to Bo")
    expect tab.is_visible("There's no turn left to end that begins in the next two years.")
    expect tab.value("A note, if you like") == "from this year"
  })
}

test "a chosen turn that begins meanwhile isn't replaced by the one that takes its place" {
  play(() => {
    move_clock(24h * 298 + 14h)
    them = household_on_alternate_weeks()
    them.agree(:holiday(christmas()))
    tab = them.ann.open_tab("/calendars/{them.id}/holidays/1/end")
    next_year = "Dec 24, 2028 – Dec 26, 2028, with Ann"
    for turn in [next_year, christmas_2027] { tab.click(turn) }
    move_clock(2h)
    wait(2m)
    for _ in 0..2 {
      expect tab.has_text(css("main"), turn_has_gone) and tab.is_disabled("Send to Bo")
      expect not tab.is_checked(next_year)
      tab.reload()
    }
  })
}

test "a swap that an ending makes lapse says so, as does an editor that starts from it" {
  play(() => {
    them = household_on_alternate_weeks()
    them.agree(:holiday(christmas()))
    id = them.ann_proposes(swap(to_first: [on("2027-12-25")]))
    them.agree(ending(1, "2027-12-24"))
    why = "It lapsed on Mar 1, when the ending of Christmas changed at least one of its nights."
    tab = open_proposal(them, them.ann, id)
    expect tab.has_text(css("main"), why)
    tab.click("Start a new proposal from this")
    expect tab.is_visible("This starts from an earlier proposal. {why}")
  })
}
