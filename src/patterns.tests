// The parents agree on a pattern, and later change it, on the page.
import test_tabs { css, open_tab }
import zone
import server/scenarios { move_clock }
import ../share/holidays { on }
import ../share/homes { Home }
import ../share/schedule {
  agreed, alternate_weeks, home_on, march, pattern, summer_trip, swap, two_two_three,
}
import ./account { sign_in_by_form }
import ./main { play }
import ./scenes {
  expect_work_is_kept, household, household_on_alternate_weeks, household_with_pattern,
  open_proposal, shown_nights,
}

with scenarios, test_tabs

test "one parent adapts a common pattern, and the other accepts it" {
  play(() => {
    them = household()
    tab = them.ann.open_tab("/calendars/{them.id}/pattern")
    tab.click("Propose a pattern")
    tab.click("Alternate weekends")
    tab.click("Switch homes")
    tab.click("Wed, Mar 10: with Bo")
    expect tab.texts(css(".figure")) == ["8 nights", "2 nights", "18", "66", "24"]
    tab.click("Send to Bo")
    expect them.first_week() == "......."

    answering = open_proposal(them, them.bo, 0)
    expect shown_nights(answering) == "BBBBAAB" + "BBABBBB"
    answering.click("Accept the pattern")
    caregiver = them.cy.open_tab("/calendars/{them.id}/pattern")
    expect caregiver.texts(css(".totals dd"))
      == ["3 nights", "11 nights", "4", "8 nights", "2 nights"]
    expect them.first_week() == "BBBBAAB" and not caregiver.is_visible("Propose a pattern")
  })
}

test "a change starts from the present pattern, and its mistakes are explained" {
  play(() => {
    them = household_with_pattern()
    them.agree(swap(to_first: [march(22)]))
    tab = them.bo.open_tab("/calendars/{them.id}/pattern/new")
    expect shown_nights(tab) == "BBAABBB" + "AABBAAA" and tab.count(css(".moved")) == 0
    tab.click("Alternate weekends")
    expect tab.is_visible("Swaps aside, the longest time away from Bo goes from 3 to 12 nights.")
    tab.click("Alternate weeks")
    tab.click("Remove a week")
    expect tab.is_disabled("Send to Ann")
    tab.click("Alternate weeks")
    tab.type("First night", "2027-02-28")
    tab.click("Send to Ann")
    expect tab.has_text(css("form"), "February 28, 2027 has already passed.")
    tab.type("First night", "2027-03-15")
    tab.click("Send to Ann")

    open_proposal(them, them.ann, 2).click("Accept the pattern")
    tab.click("Pattern")
    expect tab.texts(css("h2")) == ["In force since Mon, Mar 1", "Starts on Mon, Mar 15"]
    tab.click("Month")
    expect shown_nights(tab) == "AABBAAA BBAABBB AAAAAAA ABBBBBB AAA".replace(" ", "")
  })
}

test "an old pattern is dated by the cycle that's under way" {
  play(() => {
    them = household()
    them.agree(pattern(on("2027-02-10"), two_two_three))
    expect them.cy.open_tab("/calendars/{them.id}/pattern").is_visible("Mon, Mar 1: with Bo")
    expect them.first_week() == "BBAABBB"
  })
}

test "a pattern that starts midweek shows no date before its first night" {
  play(() => {
    them = household()
    tab = open_proposal(them, them.bo, them.ann_proposes(pattern(march(10), "AAABBBB")))
    expect tab.texts(css(".night .date")).join(" ") == "15 16 10 11 12 13 14"
    tab.click("Suggest a change")
    expect shown_nights(tab) == "AAABBBB" and tab.value("First night") == "2027-03-10"
  })
}

// August 30 is long after the 12 weeks that the figures cover.
test "a parent is told that a pattern would cancel one that's agreed for later" {
  play(() => {
    them = household()
    them.agree(pattern(march(1), "AAABBBB"))
    them.agree(pattern(on("2027-08-30"), two_two_three))
    tab = open_proposal(them, them.bo, them.ann_proposes(pattern(march(8), "AAABBBB")))
    expect tab.texts(css(".difference")).all(it => it == "No change")
    expect tab.texts(css(".alert")) == [
      "This cancels the pattern that was agreed to start on Aug 30. Compared with that, the longest time away from Ann goes from 3 to 4 nights.",
    ]
  })
}

test "a pattern that starts before the calendar does is compared with the one that it cancels" {
  play(() => {
    them = household()
    them.agree(pattern(on("2027-08-30"), two_two_three))
    tab = open_proposal(them, them.bo, them.ann_proposes(pattern(march(8), "AAAABBA AAAAAAA")))
    expect tab.texts(css(".alert")) == [
      "This cancels the pattern that was agreed to start on Aug 30. Compared with that, the longest time away from Bo goes from 3 to 12 nights.",
    ]
  })
}

test "the pattern screen doesn't put one night at both homes when the pattern changes midweek" {
  play(() => {
    them = household_with_pattern()
    them.agree(pattern(march(10), "AABBBBA"))
    tab = them.cy.open_tab("/calendars/{them.id}/pattern")
    expect tab.is_visible("Mon, Mar 8: with Bo") and not tab.is_visible("Mon, Mar 8: with Ann")
    expect tab.is_visible("Wed, Mar 10: with Bo") and not tab.is_visible("Wed, Mar 10: with Ann")
  })
}

type Day = Int where 1 <= it <= 21

test "each date on the pattern screen has the home that the calendar gives it" (
  first: Day,
  second: Day,
) {
  set_time_limit(2m)
  play(() => {
    them = household()
    history = [pattern(march(first - 14), two_two_three), pattern(march(second), "ABABABB")]
    for terms in history { them.agree(terms) }
    tab = them.cy.open_tab("/calendars/{them.id}/pattern")
    screen = tab.screen()
    for day in -20..=40 {
      date = zone.format("%a, %b %-d", march(day).start_of_day())
      shown = [(Home.first, "Ann"), (Home.second, "Bo")].filter(
        it => screen.contains("{date}: with {it.1}")
      )
      expect shown.all(it => home_on(agreed(history), march(day)) == it.0)
      if second <= day < second + 7 { expect shown.size == 1 }
    }
  })
}

test "a pattern that's being drawn is still there after a reload" {
  play(() => {
    them = household_with_pattern()
    tab = them.ann.open_tab("/calendars/{them.id}/pattern/new")
    tab.click("Alternate weekends")
    tab.type("First night", "2027-03-15")
    tab.reload()
    expect shown_nights(tab) == "AAAABBA" + "AAAAAAA" and tab.value("First night") == "2027-03-15"
  })
}

type Presses = List<Day> where it.size <= 5

test "any pattern that's being drawn outlasts leaving the editor" (presses: Presses, starts: Day?) {
  set_time_limit(2m)
  play(() => {
    them = household_with_pattern()
    tab = them.bo.open_tab("/calendars/{them.id}/pattern/new")
    tab.click("Add a week")
    for night in presses { tab.click(css(".cycle button:nth-of-type({night})")) }
    tab.type("First night", starts.map(day => "{march(day)}") else "")
    expect_work_is_kept(tab)
  })
}

test "an address whose pattern isn't 1 to 4 whole weeks opens the usual suggestion" {
  play(() => {
    them = household_with_pattern()
    draft = "AB".repeat(each(1, 4, 21))
    tab = them.ann.open_tab("/calendars/{them.id}/pattern/new?draft={draft}")
    expect shown_nights(tab) == "BBAABBB" + "AABBAAA"
  })
}

test "a pattern can't be sent while its first night is half erased" {
  play(() => {
    them = household_with_pattern()
    tab = them.ann.open_tab("/calendars/{them.id}/pattern/new")
    tab.press_in("First night", "backspace")
    expect tab.is_disabled("Send to Bo")
  })
}

test "a pattern that breaks up a summer trip says so, in the editor and on the proposal" {
  play(() => {
    them = household()
    them.agree(pattern(march(1), alternate_weeks))
    them.agree(summer_trip())
    editor = them.bo.open_tab("/calendars/{them.id}/pattern/new")
    editor.type("First night", "2027-03-08")
    editor.click("Alternate weeks")
    expect shown_nights(editor) == "AAAAAAA" + "BBBBBBB"
    warnings: List<Text> = [
      "Ann's stay from Jul 19 to Aug 8 would lose 14 of its 21 nights. It includes an agreed swap.",
      "Mar 1 – Mar 14 makes 14 nights in a row away from Bo. The pattern's longest is 7.",
    ]

    expect editor.texts(css(".alert")) == warnings
    editor.click("Send to Ann")
    answering = open_proposal(them, them.ann, 2)
    expect answering.texts(css(".alert")) == warnings
    answering.click("Accept the pattern")
    expect them.outcomes() == ["agreed", "agreed", "agreed"]
  })
}

// The swap gives Ann the week between two of her own.
test "a stay that runs into another year gives both, from either side of New Year" {
  play(() => {
    them = household()
    them.agree(pattern(march(1), alternate_weeks))
    them.agree(swap(to_first: on("2027-12-27").through(on("2028-01-02"))))
    id = them.ann_proposes(pattern(march(8), alternate_weeks))
    them.bo.send(them.accepting(id))
    warning = "Ann's stay from Dec 20, 2027 to Jan 9, 2028 would lose 14 of its 21 nights."
    expect open_proposal(them, them.bo, id).has_text(css(".alert"), warning)

    move_clock(24h * 310)
    tab = open_tab("/calendars/{them.id}/proposals/{id}")
    sign_in_by_form(tab, "bo", "a-password")
    expect tab.has_text(css("main"), "Sent on Mar 1, 2027.")
      and tab.has_text(css(".alert"), warning)
  })
}

const three_four = "AAABBBB AAAABBB"

fn cancels(date: Str) -> Text {
  "This cancels the pattern that was agreed to start on {date}."
}

test "a pattern names each agreed one that it leaves with no night, wherever it's shown" {
  (starts, canceled) = each<(Text, List<Text>)>(
    ("2027-06-07", ["Jun 7"]),
    ("2027-06-06", ["Jun 7"]),
    ("2027-06-08", []),
    ("2027-03-01", ["Mar 1", "Jun 7"]),
  )

  play(() => {
    them = household_on_alternate_weeks()
    them.agree(pattern(on("2027-06-07"), three_four))
    editor = them.ann.open_tab("/calendars/{them.id}/pattern/new")
    editor.type("First night", starts)
    editor.click("2-2-3")
    warnings = css(".effect .alert:not(.long-stay), .editor .alert:not(.long-stay)")
    expect editor.texts(warnings) == canceled.map(it => cancels(it))
    editor.click("Send to Bo")
    for tab in [
      open_proposal(them, them.bo, 2),
      them.bo.open_tab("/calendars/{them.id}/proposals/all"),
    ] {
      expect tab.texts(warnings) == canceled.map(it => cancels(it))
    }
  })
}

test "a pattern is compared just once with one that it cancels from the same night" {
  play(() => {
    them = household_on_alternate_weeks()
    them.agree(pattern(on("2027-06-07"), two_two_three))
    tab = open_proposal(them, them.bo, them.ann_proposes(pattern(on("2027-06-07"), "AAABBBB")))
    expect tab.texts(css(".alert:not(.long-stay)"))
      == [cancels("Jun 7"), "Swaps aside, the longest time away from Ann goes from 3 to 4 nights."]
  })
}
