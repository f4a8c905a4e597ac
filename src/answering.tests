// A parent reads and answers a proposal on the page.
import test_tabs { css }
import server/scenarios { becomes_true, wait }
import ../share/holidays { on }
import ../share/schedule { march, swap }
import ./calendar
import ./main { play }
import ./scenes { household_on_alternate_weeks, household_with_pattern, open_proposal }

with scenarios, test_tabs

// March 1 to 28 before:  AABBAAA BBAABBB AABBAAA BBAABBB
// With the swap:         AABBAAA BBBBBBA AABBAAA BBAABBB
test "the other parent sees what a swap does, and accepts it" {
  play(() => {
    them = household_with_pattern()
    id = them.ann_proposes(
      swap(to_first: [march(14)], to_second: [march(10), march(11)]),
      "I'm away for work.",
    )
    tab = open_proposal(them, them.bo, id)
    expect tab.texts(css(".moves-list li"))
      == ["Wed, Mar 10 to Bo", "Thu, Mar 11 to Bo", "Sun, Mar 14 to Ann"]
    expect tab.texts(css(".impact dt")) == [
      "Longest away from Ann",
      "Longest away from Bo",
      "Nights with Ann",
      "Nights with Bo",
      "Handovers",
    ]
    expect tab.texts(css(".figure")) == ["3 → 6 nights", "3 nights", "14 → 13", "14 → 15", "11 → 9"]
    expect tab.texts(css(".difference")) == ["3 more", "No change", "1 fewer", "1 more", "2 fewer"]
    expect tab.texts(css(".dates")) == ["Mar 8 – Mar 13", "Mar 5 – Mar 7"]
    expect tab.texts(css(".long-stay"))
      == ["Mar 8 – Mar 13 makes 6 nights in a row away from Ann. The pattern's longest is 3."]
    expect tab.count(css(".moved")) == 3

    tab.type("A reply, if you like", "Fine by me.")
    tab.click("Accept the swap")
    expect tab.is_visible("Sent on Mar 1. Bo accepted it on Mar 1, as Swap 1.")
    expect tab.texts(css(".remark")) == ["Ann: I'm away for work.", "Bo: Fine by me."]
    expect tab.texts(css(".stay")).join("") == "223223223223" + "2236323223"
    expect tab.texts(css(".stay.home-second")).join("") == "223223" + "26223"
  })
}

test "its author can only withdraw a proposal, and a caregiver can't open it" {
  play(() => {
    them = household_with_pattern()
    id = them.ann_proposes(swap(to_first: [march(3)]))
    expect open_proposal(them, them.cy, id).is_visible("That's only for the two parents.")
    tab = open_proposal(them, them.ann, id)
    expect not tab.is_visible("Accept the swap")
    tab.click("Withdraw")
    tab.click("Withdraw it")
    open_proposal(them, them.bo, them.ann_proposes(swap(to_first: [march(4)]))).click("Decline")
    expect them.outcomes() == ["agreed", "withdrawn", "declined"] and them.first_week() == "AABBAAA"
  })
}

test "Accept is stopped once if the figures have changed on the screen" {
  play(() => {
    them = household_with_pattern()
    tab = open_proposal(them, them.bo, them.ann_proposes(swap(to_first: [march(3)])))
    them.agree(swap(to_first: [march(4)]))
    expect becomes_true(15s, () => tab.texts(css(".figure"))[1] == "4 → 7 nights")
    tab.click("Accept the swap")
    expect tab.has_text(css("form"), "changed") and them.first_week() == "AABAAAA"
    tab.click("Accept the swap")
    expect them.first_week() == "AAAAAAA"
  })
}

test "a swap that lapses while its Accept is on the way says why" {
  play(() => {
    them = household_with_pattern()
    tab = open_proposal(them, them.bo, them.ann_proposes(swap(to_first: [march(3), march(4)])))
    tab.set_network(:late_request(3s))
    tab.click("Accept the swap")
    them.agree(swap(to_first: [march(4)]))
    wait(15s)
    expect tab.has_text(
      css("main"),
      "It lapsed on Mar 1, when Swap 1 changed at least one of its nights.",
    )
    expect not tab.is_visible("Accept the swap") and them.first_week() == "AABAAAA"
  })
}

test "a swap is agreed once, whatever the network does" {
  play(() => {
    them = household_with_pattern()
    tab = open_proposal(them, them.bo, them.ann_proposes(swap(to_first: [march(3)])))
    tab.set_network(each(:lost_request(1), :lost_reply(1), :repeat(5s)))
    tab.click("Accept the swap")
    wait(45s)
    expect tab.is_visible("Agreed") and not tab.has_text(css("body"), "already been agreed")
    expect them.cy.send(Server.calendar.get(them.id)).agreements.size == 2
  })
}

test "the parents see what's waiting on the calendar, and a caregiver doesn't" {
  play(() => {
    them = household_with_pattern()
    _ = them.ann_proposes(swap(to_first: [march(3), march(4), march(8)]))
    tabs = [them.ann, them.bo, them.cy].map(it => it.open_tab("/calendars/{them.id}"))
    expect tabs.map(it => it.texts(css(".proposed .date")).join(" ")) == ["3 4 8", "3 4 8", ""]
    expect tabs.map(it => it.texts(css(".badge")).join(" ")) == ["Waiting", "1 Yours to answer", ""]
    tabs[1].click("Mar 3 – Mar 4 and Mar 8 to Ann")
    tabs[1].click("Accept the swap")
    expect becomes_true(15s, () => tabs[0].count(css(".proposed")) == 0)
  })
}

test "the history lists how each proposal closed, newest first" {
  play(() => {
    them = household_with_pattern()
    _ = them.bo_proposes(swap(to_second: [march(5), march(6)]))
    them.agree(swap(to_second: [march(6)]))
    _ = them.ann_proposes(swap(to_first: [march(3)]))
    tab = them.ann.open_tab("/calendars/{them.id}/proposals")
    expect tab.texts(css(".waiting a")) == ["Mar 3 to Ann"]
    expect tab.texts(css("td a"))
      == ["Swap 1: Mar 6 to Bo", "Mar 5 – Mar 6 to Bo", "A 2-week pattern from Mar 1"]
    expect tab.texts(css("td .badge")) == ["Agreed", "Lapsed", "Agreed"]
    expect tab.texts(css("td:nth-child(3)")) == ["Ann", "Bo", "Ann"]
  })
}

// The period is March 6 to April 3, which cuts a stay of three nights at each end.
test "a stay's bar is as wide as its nights in the period, and is labeled with all of them" {
  play(() => {
    them = household_with_pattern()
    tab = open_proposal(them, them.bo, them.ann_proposes(swap(to_second: [march(20)])))
    for edge in ["began-earlier", "ends-later"] {
      bar = css("[aria-label=Before] .{edge}")
      expect tab.texts(bar) == ["3"]
        and tab.attribute(bar, "style")?.contains("flex-grow: 2") == true
    }
  })
}

// The swap adds 1, 2, 1, 2, 2 and 3 nights to Ann's first six weeks.
test "the three longest stays are shown, and the rest are folded away" {
  play(() => {
    them = household_on_alternate_weeks()
    id = them.ann_proposes(swap(to_first: [
      march(8), march(22), march(23), on("2027-04-05"), on("2027-04-19"), on("2027-04-20"),
      on("2027-05-03"), on("2027-05-04"), on("2027-05-17"), on("2027-05-18"), on("2027-05-19"),
    ]))
    tab = open_proposal(them, them.bo, id)
    expect tab.texts(css(".effect > .long-stay")).map(it => Text(it.cut_text(" nights").0))
      == ["Mar 15 – Mar 23 makes 9", "Apr 12 – Apr 20 makes 9", "May 10 – May 19 makes 10"]
    folded = "Mar 1 – Mar 8 makes 8 nights in a row away from Bo. The pattern's longest is 7."
    expect not tab.is_visible(folded)
    tab.click("3 more long stays")
    expect tab.is_visible(folded) and tab.count(css(".long-stay")) == 6
  })
}
