// The Holidays screen, when swaps and later holidays take a turn's nights.
import test_tabs { BrowserTab, css }
import server/scenarios
import ../share/holidays { birthday, christmas, on, single, summer }
import ../share/homes { Home }
import ../share/schedule { swap }
import ./main { play }
import ./scenes { Household, household_on_alternate_weeks }

with scenarios, test_tabs

// These count from March 1.
const july_22 = 144
const december_24 = 299

fn entries(them: Household) -> List<Text> {
  them.cy.open_tab("/calendars/{them.id}/holidays").texts(css(".holidays p"))
}

test "a birthday that's swapped is with the other parent, until it's swapped back" {
  play(() => {
    them = household_on_alternate_weeks()
    them.agree(:holiday(birthday()))
    id = them.ann_proposes(swap(to_first: [july_22]))
    as_agreed: List<Text> = [
      "Next: Jul 22, with Bo",
      "1 night every year, from July 22. Always with Bo, beginning in 2027.",
    ]

    expect entries(them) == as_agreed
    them.bo.send(them.accepting(id))
    expect entries(them) == [
      "Next: Jul 22 is with Ann by Swap 1",
      "1 night every year, from July 22. Usually with Bo.",
    ]

    them.agree(swap(to_second: [july_22]))
    expect entries(them) == as_agreed
  })
}

test "a visit takes a night from Christmas, which only says so if it's at the other home" {
  (home, christmas_turn, visit_turn) = each(
    (Home.first, ", apart from Dec 25, which is with Ann for Visit", "Next: Dec 25, with Ann"),
    (Home.second, "", "Next: Dec 25, with Bo"),
  )

  play(() => {
    them = household_on_alternate_weeks()
    them.agree(:holiday(christmas()))
    them.agree(:holiday(single("Visit", on("2027-12-25"), 1, home)))
    shown = entries(them)
    expect shown[0] == "Next: Dec 24 – Dec 26, with Bo{christmas_turn}" and shown[2] == visit_turn
  })
}

test "a turn that has lost all its nights isn't given to its usual parent, even by its rule" {
  play(() => {
    them = household_on_alternate_weeks()
    them.agree(:holiday(christmas()))
    them.agree(:holiday(single("Visit", on("2027-12-25"), 1, :first)))
    them.agree(swap(to_first: [december_24, december_24 + 2]))
    them.agree(:holiday(single("Fair", on("2027-07-22"), 1, :second)))
    them.agree(:holiday(summer()))
    expect entries(them)[..6] == [
      "Next: Jul 19 – Aug 1, with Ann",
      "14 nights from July 19, 2027, once, with Ann.",
      "Next: Jul 22 is with Ann for Summer",
      "1 night from July 22, 2027, once.",
      "Next: Dec 24 and Dec 26 are with Ann by Swap 1, and Dec 25 is with Ann for Visit",
      "3 nights every year, from December 24. The homes usually alternate.",
    ]
  })
}
