// A parent puts a swap together on the page.
import test_tabs { BrowserTab, css }
import server/scenarios { becomes_true, move_clock, wait }
import ../share/schedule { march, swap }
import ./main { play }
import ./scenes {
  expect_work_is_kept, household_on_alternate_weeks, household_with_pattern, open_proposal,
  shown_nights,
}

with scenarios, test_tabs

fn pick(tab: BrowserTab, days: [Int]) {
  for day in days { tab.click(css("#night-{day}")) }
}

test "a parent picks nights in two months, sees their effect, and sends the swap once" {
  play(() => {
    them = household_with_pattern()
    tab = them.ann.open_tab("/calendars/{them.id}")
    pick(tab, [24])
    tab.click("Swap this night")
    pick(tab, [31, 5, 25, 5])
    expect shown_nights(tab).ends_with("BBBBBBBAAA")
    tab.click("Next month")
    pick(tab, [1])
    expect tab.is_visible("Mar 24 – Mar 25 to Bo; Mar 31 – Apr 1 to Ann")
    previewed = tab.texts(css(".figure"))
    expect previewed == ["3 → 7 nights", "3 → 7 nights", "18", "19", "16 → 12"]

    tab.type("A note, if you like", "Half term")
    tab.set_network(:lost_reply(1))
    tab.click("Send to Bo")
    wait(45s)
    expect tab.is_visible("Ann: Half term") and tab.texts(css(".figure")) == previewed
    expect them.outcomes() == ["agreed", "open"]
  })
}

test "a night that has passed can't be picked, and a caregiver is offered no swap" {
  play(() => {
    them = household_with_pattern(zone: "Pacific/Kiritimati")
    wait(1h)
    tab = them.bo.open_tab("/calendars/{them.id}/swap?night=9999-12-31")
    expect tab.is_disabled(css("#night-1")) and not tab.is_disabled(css("#night-2"))
    expect tab.is_disabled("Send to Ann")
    caregiver = them.cy.open_tab("/calendars/{them.id}")
    expect not caregiver.is_visible("Propose a swap")
      and not caregiver.is_visible("Swap this night")
  })
}

test "a picked night that moves meanwhile holds the swap until it's left out" {
  play(() => {
    them = household_with_pattern()
    tab = them.bo.open_tab("/calendars/{them.id}/swap")
    pick(tab, [3, 5])
    them.agree(swap(to_first: [march(3)]))
    expect becomes_true(15s, () => tab.is_visible("Already moved, or in the past: Mar 3."))
    expect tab.is_disabled("Send to Ann")
    tab.click("Leave out 1 night")
    tab.click("Send to Ann")
    expect tab.texts(css(".moves-list li")) == ["Fri, Mar 5 to Bo"]
  })
}

test "the other parent answers with a swap of their own" {
  play(() => {
    them = household_with_pattern()
    tab = open_proposal(them, them.bo, them.ann_proposes(swap(to_first: [march(3)])))
    tab.click("Suggest a change")
    pick(tab, [5])
    tab.click("Send to Ann")
    open_proposal(them, them.ann, 2).click("Accept the swap")
    expect them.outcomes() == ["agreed", "declined", "agreed"] and them.first_week() == "AAABBAA"
  })
}

test "the picked nights are still there after a look at the month" {
  play(() => {
    them = household_with_pattern()
    tab = them.ann.open_tab("/calendars/{them.id}/swap?night=2027-03-05")
    pick(tab, [8])
    tab.click("Month")
    tab.back()
    expect tab.is_visible("Mar 5 to Bo; Mar 8 to Ann")
  })
}

type Day = Int where 1 <= it <= 8
type Presses = List<Day> where it.size <= 5

test "any swap that's being put together outlasts leaving the editor" (
  presses: Presses,
  is_based: Bool,
) {
  set_time_limit(2m)
  play(() => {
    them = household_with_pattern()
    id = them.ann_proposes(swap(to_second: [march(1)]))
    start = if is_based { "based_on={id}" } else { "night=2027-03-01" }
    tab = them.bo.open_tab("/calendars/{them.id}/swap?{start}")
    pick(tab, presses)
    expect_work_is_kept(tab)
  })
}

test "an address holds the largest swap, and one that's been tampered with picks nothing" {
  play(() => {
    them = household_with_pattern()
    mondays = List.filled_by(
      63,
      week => "{schedule.march(1 + 7 * week)}.{if week % 2 == 0 { "second" } else { "first" }}",
    )
    tab = them.ann.open_tab("/calendars/{them.id}/swap?draft={mondays[..62].join("_")}")
    expect tab.count(css(".moved")) == 62 and not tab.is_disabled("Send to Bo")
    tampered: List<Text> = [
      mondays.join("_"),
      "{mondays[1]}_{mondays[0]}",
      "{mondays[0]}_2027-03-0",
      "9999-12-31.first",
    ]

    for draft in tampered {
      tab.visit("/calendars/{them.id}/swap?draft={draft}")
      expect tab.is_disabled("Send to Bo") and tab.count(css(".alert")) == 0
    }
  })
}

test "a new swap starts from one that has expired, once its past night is left out" {
  play(() => {
    them = household_on_alternate_weeks()
    id = them.ann_proposes(swap(to_second: [march(2), march(16)]))
    move_clock(48h)
    tab = open_proposal(them, them.ann, id)
    expect tab.has_text(
      css("main"),
      "It expired, because the night of Mar 2 passed without an answer.",
    )
    tab.click("Start a new proposal from this")
    expect tab.is_visible("Already moved, or in the past: Mar 2.") and tab.is_disabled("Send to Bo")
    tab.click("Leave out 1 night")
    tab.click("Send to Bo")
    expect tab.texts(css(".moves-list li")) == ["Tue, Mar 16 to Bo"]
    expect them.outcomes() == ["agreed", "expired", "open"]
  })
}
