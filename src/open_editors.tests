// What an editor opens with, and what it does when the calendar changes under it.
import test_tabs { BrowserTab, css }
import server/scenarios { move_clock, wait }
import ../share/holidays { christmas, summer, yearly }
import ../share/schedule { Terms, alternate_weeks, ending, march, pattern, swap, two_two_three }
import ./main { play }
import ./proposals
import ./scenes { Household, household_on_alternate_weeks, open_proposal }

with scenarios, test_tabs

// Proposal 2 is an ending from 2028, 3 a swap, 4 a pattern and 5 a holiday.
const editors: List<Text> = [
  "holidays/1/end",
  "holidays/1/end?from=2028-03-07",
  "holidays/1/end?based_on=2",
  "swap?night=2027-03-10",
  "swap?based_on=3",
  "pattern/new",
  "pattern/new?based_on=4",
  "holidays/new?based_on=5",
]

type Event = midnight | ending_agreed | swap_agreed | pattern_agreed

// Presses Send if it can be, and gives what was then proposed.
fn send(them: Household, tab: BrowserTab) -> Terms? {
  count = them.outcomes().size
  if not tab.is_disabled("Send to Bo") { tab.click("Send to Bo") }
  them.ann.send(Server.proposals.list(them.id)).get(count)?.proposal.terms
}

// It's late on Sunday, March 7, which is the first night of a turn.
test "an editor sends what it first showed, or else says why it can't" {
  set_time_limit(3m)
  (editor, event) = (each(editors), each(Event.all))
  play(() => {
    move_clock(24h * 6 + 14h)
    them = household_on_alternate_weeks()
    fair = Terms.holiday(yearly("Fair", march(7), 2, :first))
    them.agree(fair)
    for terms in [
      ending(1, "2028-03-07"),
      swap(to_first: [march(10)]),
      pattern(march(15), "AAAAAAB"),
      fair,
    ] {
      _ = them.ann_proposes(terms)
    }

    address = "/calendars/{them.id}/{editor}"
    first_shown = send(them, them.ann.open_tab(address)) else never
    tab = them.ann.open_tab(address)
    match event {
      :midnight => move_clock(2h)
      :ending_agreed => them.agree(ending(1, "2028-03-07"))
      :swap_agreed => them.agree(swap(to_first: [march(10)]))
      :pattern_agreed => them.agree(pattern(march(8), alternate_weeks))
    }

    wait(2m)
    shown = tab.screen()
    tab.reload()
    expect tab.screen() == shown
    if send(them, tab) is some(terms) {
      expect terms == first_shown
    } else {
      expect tab.count(css(".alert.warning:not(.effect *), .empty[role=status]")) == 1
    }
  })
}

test "keeping an editor's first choice in its address doesn't get in the way of Back" {
  (screen, link) = each(
    ("/holidays", "Propose ending Fair"),
    ("/pattern", "Propose a pattern"),
    ("", "Swap this night"),
  )
  play(() => {
    them = household_on_alternate_weeks()
    them.agree(:holiday(yearly("Fair", march(7), 2, :first)))
    tab = them.ann.open_tab("/calendars/{them.id}{screen}")
    tab.click(link)
    tab.back()
    expect tab.is_visible(link)
  })
}

test "each editor says what a suggested change will do to the proposal that it starts from" {
  terms: Terms = each(
    swap(to_second: [march(16)]),
    pattern(march(8), two_two_three),
    :holiday(summer()),
    ending(1, "2028-12-24"),
  )

  play(() => {
    them = household_on_alternate_weeks()
    them.agree(:holiday(christmas()))
    id = them.ann_proposes(terms)
    for (parent, notice) in [
      (them.bo, "Sending this declines Ann's proposal, and offers yours in its place."),
      (them.ann, "Sending this withdraws your earlier proposal."),
    ] {
      tab = open_proposal(them, parent, id)
      tab.click("Suggest a change")
      expect tab.texts(css(".alert[role=status]")) == [notice]
    }
  })
}

test "an editor's address that was kept from earlier still opens what it held" {
  play(() => {
    them = household_on_alternate_weeks()
    them.agree(:holiday(christmas()))
    calendar = "/calendars/{them.id}"
    tab = them.ann.open_tab("{calendar}/swap?draft=2027-03-05.second_2027-03-08.first")
    expect tab.is_visible("Mar 5 to Bo; Mar 8 to Ann")
    tab.visit("{calendar}/pattern/new?draft=AAAABBAAAAAAAA_2027-03-15")
    expect tab.texts(css(".preset[aria-pressed=true]")) == ["Alternate weekends"]
    expect tab.value("First night") == "2027-03-15"
    tab.visit("{calendar}/holidays/1/end?from=2028-12-24")
    expect tab.is_checked("Dec 24, 2028 – Dec 26, 2028, with Ann")
  })
}
