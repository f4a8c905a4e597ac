// A parent reads and answers a holiday on the page.
import test_tabs { css }
import server/scenarios { checkpoint, move_clock, wait }
import ../share/endless { endless_reason }
import ../share/holidays { Holiday, birthday, christmas, every_monday, on, single, summer }
import ../share/schedule { march, pattern, swap }
import ./main { play }
import ./refusals
import ./scenes { Household, household_on_alternate_weeks, mail_to, open_proposal }

with scenarios, test_tabs

test "the other parent sees four turns of Christmas, and accepts it" {
  play(() => {
    them = household_on_alternate_weeks()
    id = them.ann_proposes(:holiday(christmas()))
    tab = open_proposal(them, them.bo, id)
    expect tab.texts(css(".request p"))
      == ["3 nights every year, from December 24. The homes alternate, beginning with Bo in 2027."]
    expect tab.texts(css(".turn h3")) == [
      "Dec 24 – Dec 26, with Bo",
      "Dec 24, 2028 – Dec 26, 2028, with Ann",
      "Dec 24, 2029 – Dec 26, 2029, with Bo",
      "Dec 24, 2030 – Dec 26, 2030, with Ann",
    ]

    figures = tab.texts(css(".figure"))
    expect figures[..5] == ["7 → 10 nights", "7 nights", "17 → 14", "14 → 17", "4"]
    expect tab.has_text(css(".effect"), "Counted over Dec 10, 2027 – Jan 9, 2028.")
    expect tab.texts(css(".difference"))[10..15].all(it => it == "No change")
    expect figures[19] == "4 → 6"
    expect tab.texts(css(".alert")) == [
      "Dec 24, 2027 – Jan 2, 2028 makes 10 nights in a row away from Ann. The pattern's longest is 7.",
      "Dec 18, 2028 – Dec 26, 2028 makes 9 nights in a row away from Bo. The pattern's longest is 7.",
    ]

    expect them.ann.send(them.accepting(id)) fails e and e.message.contains("your own proposal")
    expect them.nights("2030-12-25") == "B Pattern"
    tab.click("Accept the holiday")
    expect them.nights("2029-12-25") == "B Christmas" and them.nights("2030-12-25") == "A Christmas"
    expect tab.texts(css(".figure")) == figures
  })
}

test "mail about a holiday doesn't give its name" {
  play(() => {
    them = household_on_alternate_weeks()
    wait(20s)
    since = checkpoint()
    them.agree(:holiday(christmas()))
    link = "https://app.example/calendars/{them.id}/proposals/1"
    expect mail_to("bo", since)
      == ["ann has sent you a proposal. Nothing changes unless you accept it. {link}"]
    expect mail_to("ann", since)
      == ["bo has accepted your proposal, and the calendar has been updated. {link}"]
  })
}

test "a birthday warns that it moves a night out of Summer" {
  play(() => {
    them = household_on_alternate_weeks()
    them.agree(:holiday(summer()))
    tab = open_proposal(them, them.bo, them.ann_proposes(:holiday(birthday())))
    expect tab.texts(css(".alert")) == [
      "This moves 1 night out of Summer: Jul 22 to Bo.",
      "Jul 22, 2029 – Jul 29, 2029 makes 8 nights in a row away from Ann. The pattern's longest is 7.",
    ]
    tab.click("Accept the holiday")
    expect them.nights("2027-07-21", 3) == "A Summer, B Birthday, A Summer"
  })
}

test "Christmas lapses a swap whose night it moves, and adds a warning to one whose night stays" {
  play(() => {
    them = household_on_alternate_weeks()
    nights = [on("2027-12-25"), on("2028-12-24")]
    ids = nights.map(night => them.ann_proposes(swap(to_second: [night])))
    as_first_seen = them.accepting(ids[1])
    them.agree(:holiday(christmas()))
    expect them.outcomes() == ["agreed", "lapsed", "open", "agreed"]
    expect open_proposal(them, them.bo, ids[0])
      .has_text(css("main"), "when Christmas changed at least one of its nights.")

    expect them.bo.send(as_first_seen) fails e and e.message == refusals.figures_changed
    tab = open_proposal(them, them.bo, ids[1])
    expect tab.texts(css(".alert")) == ["This moves 1 night out of Christmas: Dec 24, 2028 to Bo."]
    tab.click("Accept the swap")
    expect them.nights("2028-12-24", 3) == "B Swap 1, A Christmas, A Christmas"
  })
}

test "Christmas warns of a night that an older swap keeps" {
  play(() => {
    them = household_on_alternate_weeks()
    them.agree(swap(to_second: [on("2028-12-24")]))
    tab = open_proposal(them, them.bo, them.ann_proposes(:holiday(christmas())))
    expect tab.texts(css(".alert:not(.long-stay)")) == ["Swap 1 keeps Dec 24, 2028 with Bo."]
    tab.click("Accept the holiday")
    expect them.nights("2028-12-24", 3) == "B Swap 1, A Christmas, A Christmas"
  })
}

test "a waiting pattern that holidays have since made endless says so, and can be declined" {
  set_time_limit(2m)
  play(() => {
    them = household_on_alternate_weeks()
    id = them.ann_proposes(pattern(march(8), "BAAAAAA"))
    for i, holiday in every_monday() {
      if i == 30 { move_clock(24h) }  // for another day's allowance
      them.agree(:holiday(holiday))
    }

    tab = open_proposal(them, them.bo, id)
    expect tab.is_visible(endless_reason)
    tab.click("Accept the pattern")
    expect tab.has_text(css("form"), endless_reason)
    tab.click("Decline")
    tab.click("Start a new proposal from this")
    expect tab.is_visible(endless_reason) and them.outcomes()[id] == "declined"
  })
}

// Summer is agreed, then a swap that gives Bo one of its nights, and then this.
fn household_with_a_busy_summer(fair: Holiday) -> Household {
  them = household_on_alternate_weeks()
  for terms in [:holiday(summer()), swap(to_second: [on("2027-07-23")]), :holiday(fair)] {
    them.agree(terms)
  }

  them
}

test "a holiday warns of a swap, another holiday and a long stay in turn, and is then listed" {
  play(() => {
    them = household_with_a_busy_summer(single("Fair", on("2027-07-24"), 1, :second))
    camp = single("Camp", on("2027-07-22"), 3, :first)
    tab = open_proposal(them, them.bo, them.ann_proposes(:holiday(camp)))
    expect tab.texts(css(".alert")) == [
      "Swap 1 keeps Jul 23 with Bo.",
      "This moves 1 night out of Fair: Jul 24 to Ann.",
      "Jul 24 – Aug 8 makes 16 nights in a row away from Bo. The pattern's longest is 7.",
    ]

    tab.click("Accept the holiday")
    expect them.cy.open_tab("/calendars/{them.id}/holidays").texts(css(".holidays :is(h2, .dot)"))
      == [
        "Summer",
        "Next: Jul 19 – Aug 1, with Ann, apart from Jul 23, which is with Bo by Swap 1",
        "Camp",
        "Next: Jul 22 – Jul 24, with Ann, apart from Jul 23, which is with Bo by Swap 1",
        "Fair",
        "Next: Jul 24 is with Ann for Camp",
      ]
  })
}

test "a holiday warns of each that it moves nights out of, but not of a swap that agrees with it" {
  play(() => {
    them = household_with_a_busy_summer(single("Fair", on("2027-08-02"), 2, :first))
    camp = single("Camp", on("2027-07-22"), 13, :second)
    expect open_proposal(them, them.bo, them.ann_proposes(:holiday(camp))).texts(css(".alert")) == [
      "This moves 10 nights out of Summer: Jul 22 and Jul 24 – Aug 1 to Bo.",
      "This moves 2 nights out of Fair: Aug 2 – Aug 3 to Bo.",
      "Jul 22 – Aug 3 makes 13 nights in a row away from Ann. The pattern's longest is 7.",
    ]
  })
}
