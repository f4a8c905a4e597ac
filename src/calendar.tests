import test_tabs { css }
import server/scenarios { wait }
import ../share/holidays { single }
import ../share/schedule { march, pattern, swap, two_two_three }
import ./account { joined }
import ./main { play }
import ./scenes { household, household_on_alternate_weeks, household_with_pattern, shown_nights }

with scenarios, test_tabs

test "a caregiver sees each night's home and source, and the month's figures" {
  play(() => {
    them = household_with_pattern()
    them.agree(swap(to_first: [march(3)], to_second: [march(6), march(7)]))
    them.agree(swap(to_first: [march(6)]))
    tab = them.cy.open_tab("/calendars/{them.id}")
    expect shown_nights(tab) == "AAABAAB BBAABBB AABBAAA BBAABBB AAB".replace(" ", "")
    expect tab.texts(css(".night .source"))[1..7]
      == ["Pattern", "Swap 1", "Pattern", "Pattern", "Swap 2", "Swap 1"]
    expect tab.is_visible("Tonight with Ann")
    expect tab.is_visible("Next handover: Thu, Mar 4, to Bo for 1 night")
    expect tab.texts(css(".totals dd"))
      == ["16 nights", "15 nights", "13", "3 nights", "Mar 7 – Mar 9", "3 nights", "Mar 1 – Mar 3"]

    tab.click("Sunday, March 7, 2027: with Bo, Swap 1")
    expect tab.texts(css(".night-panel p")) == [
      "With Bo",
      "From Swap 1: Mar 3 to Ann; Mar 6 – Mar 7 to Bo.",
      "In the pattern, it's with Ann.",
      "Proposed by Ann, and accepted by Bo on Mar 1.",
    ]

    // April begins on a Thursday, so three blanks follow the weekdays' names.
    tab.click("Next month")
    expect shown_nights(tab).starts_with("BAAABBAABBB")
    expect tab.count(css(".nights > span")) == 7 + 3
  })
}

test "a page that's left open follows new agreements, and the date" {
  play(() => {
    them = household_with_pattern(zone: "Pacific/Kiritimati")
    tab = them.cy.open_tab("/calendars/{them.id}")
    them.agree(swap(to_second: [march(2)]))
    wait(58m)
    expect tab.is_visible("Tonight with Ann") and shown_nights(tab).starts_with("ABBB")
    wait(4m)
    expect tab.is_visible("Tonight with Bo")
  })
}

test "a calendar that hasn't begun says when it will, and a stranger sees none of it" {
  play(() => {
    them = household()
    them.agree(pattern(march(29), two_two_three))
    tab = them.ann.open_tab("/calendars/{them.id}?month=9999-12")
    expect tab.is_visible("The calendar begins on Mon, Mar 29") and shown_nights(tab) == "AAB"
    stranger = joined("mal").open_tab("/calendars/{them.id}")
    expect stranger.is_visible("That calendar doesn't exist, or isn't shared with you.")
  })
}

// March to December has 306 nights. That's 21 even fortnights, and then AABBAAA BBAAB.
test "the year counts the nights since the calendar began, swaps included" {
  play(() => {
    them = household_with_pattern()
    them.agree(swap(to_first: [march(8), march(9)]))
    tab = them.cy.open_tab("/calendars/{them.id}/year")
    expect tab.texts(css(".totals dd")) == [
      "156 nights", "150 nights", "129", "3 nights", "Mar 12 – Mar 14", "7 nights",
      "Mar 5 – Mar 11",
    ]
    expect tab.count(css(".year .home-first")) == 156
    expect tab.texts(css(".year .swapped")) == ["8", "9"]
    expect tab.texts(css("[aria-label=April] span:nth-of-type(4)")) == ["1"]
    tab.click("Next year")
    tab.click("February")
    expect tab.is_visible("February 2028") and shown_nights(tab).size == 29
  })
}

test "the month names a holiday's nights, the year marks them, and the figures count them" {
  play(() => {
    them = household_on_alternate_weeks()
    them.agree(:holiday(single("Ski trip", march(5), 5, :second)))
    them.agree(swap(to_first: [march(9)]))
    tab = them.cy.open_tab("/calendars/{them.id}")
    expect tab.texts(css(".night .source"))[3..9]
      == ["Pattern", "Ski trip", "Ski trip", "Ski trip", "Ski trip", "Swap 1"]
    expect tab.is_visible("Next handover: Fri, Mar 5, to Bo for 4 nights")
    expect tab.texts(css(".totals dd"))[..3] == ["15 nights", "16 nights", "6"]
    tab.click("Friday, March 5, 2027: with Bo, Ski trip")
    expect tab.texts(css(".night-panel p"))[1..3] == [
      "From the holiday Ski trip: 5 nights from March 5, 2027, once, with Bo.",
      "In the pattern, it's with Ann.",
    ]

    tab.click("Year")
    expect tab.texts(css(".year .holiday")) == ["5", "6", "7", "8"]
    expect tab.texts(css(".year .swapped")) == ["9"]
  })
}
