// The Holidays screen: what it lists, and what it says when a turn's nights are taken.
import test_tabs { css }
import server/scenarios { move_clock }
import ../share/holidays { WeekdayRule, birthday, by_weekday, christmas, on, single, summer }
import ../share/homes { Home }
import ../share/schedule { ending, march, swap }
import ./main { play }
import ./scenes { Household, household_on_alternate_weeks }

with scenarios, test_tabs

fn entries(them: Household) -> List<Text> {
  them.cy.open_tab("/calendars/{them.id}/holidays").texts(css(".holidays p"))
}

test "the holidays that are agreed and still to come are listed, soonest first" {
  play(() => {
    them = household_on_alternate_weeks()
    _ = them.ann_proposes(:holiday(single("Surprise", march(5), 1, :second)))
    tab = them.cy.open_tab("/calendars/{them.id}/holidays")
    expect tab.is_visible("No holidays are coming up.")

    may = by_weekday(WeekdayRule { nights_before: 3, week: :last, weekday: 1, month: 5 }, 2027, 3)
    for it in [christmas(), birthday(), summer(), may] { them.agree(:holiday(it)) }
    them.agree(ending(1, "2028-12-24"))
    them.agree(ending(2, "2027-07-22"))
    tab.reload()
    expect tab.texts(css(".holidays h2")) == ["Break", "Summer", "Christmas"]
    expect tab.texts(css(".holidays p")) == [
      "Next: May 28 – May 30, with Ann",
      "3 nights every year, from 3 nights before the last Monday of May. Always with Ann, beginning in 2027.",
      "Next: Jul 19 – Aug 1, with Ann",
      "14 nights from July 19, 2027, once, with Ann.",
      "Next: Dec 24 – Dec 26, with Bo",
      "3 nights every year, from December 24. The homes alternate, beginning with Bo in 2027.",
      "Agreed to end: there are no turns from Dec 24, 2028 on.",
    ]
  })
}

test "a birthday that's swapped is with the other parent, until it's swapped back" {
  play(() => {
    them = household_on_alternate_weeks()
    them.agree(:holiday(birthday()))
    id = them.ann_proposes(swap(to_first: [on("2027-07-22")]))
    as_agreed: List<Text> = [
      "Next: Jul 22, with Bo",
      "1 night every year, from July 22. Always with Bo, beginning in 2027.",
    ]

    expect entries(them) == as_agreed
    them.bo.send(them.accepting(id))
    expect entries(them) == [
      "Next: Jul 22 is with Ann by Swap 1",
      "1 night every year, from July 22. Usually with Bo.",
    ]

    them.agree(swap(to_second: [on("2027-07-22")]))
    expect entries(them) == as_agreed
  })
}

test "a visit takes a night from Christmas, which only says so if it's at the other home" {
  (home, christmas_turn, visit_turn) = each(
    (Home.first, ", apart from Dec 25, which is with Ann for Visit", "Next: Dec 25, with Ann"),
    (Home.second, "", "Next: Dec 25, with Bo"),
  )

  play(() => {
    them = household_on_alternate_weeks()
    them.agree(:holiday(christmas()))
    them.agree(:holiday(single("Visit", on("2027-12-25"), 1, home)))
    shown = entries(them)
    expect shown[0] == "Next: Dec 24 – Dec 26, with Bo{christmas_turn}" and shown[2] == visit_turn
  })
}

test "a turn that has lost all its nights isn't given to its usual parent, even by its rule" {
  play(() => {
    them = household_on_alternate_weeks()
    them.agree(:holiday(christmas()))
    them.agree(:holiday(single("Visit", on("2027-12-25"), 1, :first)))
    them.agree(swap(to_first: [on("2027-12-24"), on("2027-12-26")]))
    them.agree(:holiday(single("Fair", on("2027-07-22"), 1, :second)))
    them.agree(:holiday(summer()))
    expect entries(them)[..6] == [
      "Next: Jul 19 – Aug 1, with Ann",
      "14 nights from July 19, 2027, once, with Ann.",
      "Next: Jul 22 is with Ann for Summer",
      "1 night from July 22, 2027, once.",
      "Next: Dec 24 and Dec 26 are with Ann by Swap 1, and Dec 25 is with Ann for Visit",
      "3 nights every year, from December 24. The homes usually alternate.",
    ]
  })
}

test "a turn that's under way still names its swapped nights once they've passed" {
  play(() => {
    them = household_on_alternate_weeks()
    them.agree(:holiday(single("Ski trip", march(1), 5, :second)))
    them.agree(swap(to_first: [march(2), march(3)]))
    move_clock(72h)
    expect entries(them) == [
      "Now: Mar 1 – Mar 5, with Bo, apart from Mar 2 – Mar 3, which are with Ann by Swap 1",
      "5 nights from March 1, 2027, once.",
    ]
  })
}

// Reads an entry as a caregiver would: each "with" is about the days of December since the last,
// and a later one overrules an earlier. Each day gets its parent, and any swap or holiday that's
// named.
fn read_entry(sentence: Str) -> Map<Int, (Text, Text)> {
  words = sentence.replace(",", "").replace("Swap ", "Swap_").split(' ').map(it => Text(it))
  var nights = Map<Int, (Text, Text)>(), days = List<Int>()
  for i, word in words {
    if word == "Dec" {
      day = words[i + 1].to_int() else never
      first = if words[i - 1] == "–" { days.pop() else never } else { day }
      for it in first..=day { days.push(it) }
    } else if word == "with" {
      is_explained = words.get(i + 2) is some("by" | "for")
      source = if is_explained { words[i + 3].replace("_", " ") } else { "" }
      for day in replace(edit days, []) { nights[day] = (words[i + 1], source) }
    }
  }

  nights
}

type DayOfDecember = Int where 20 <= it <= 25
type Nights = Int where 1 <= it <= 4
type Layer = holiday(DayOfDecember, Nights, Home) | swap(DayOfDecember, Nights)
type Layers = List<Layer> where it.size <= 6

test "every night on the Holidays screen is with the parent whom the month gives" (layers: Layers) {
  set_time_limit(2m)
  play(() => {
    them = household_on_alternate_weeks()
    var turns = Map<Text, (Int, Int, Text)>()
    for i, layer in [Layer.holiday(22, 4, :second)] + layers {
      match layer {
        :holiday(day, nights, home) => {
          them.agree(:holiday(single("Trip{i}", on("2027-12-{day}"), nights, home)))
          turns["Trip{i}"] = (day, nights, if home is :first { "Ann" } else { "Bo" })
        }
        :swap(day, nights) => {
          days = List.filled_by(nights, it => on("2027-12-{day + it}"))
          anns = days.filter(it => them.nights("{it}").starts_with("A"))
          them.agree(swap(to_first: days.filter(it => not anns.has(it)), to_second: anns))
        }
      }
    }

    tab = them.cy.open_tab("/calendars/{them.id}?month=2027-12")
    (parents, sources) = (tab.texts(css(".night .parent")), tab.texts(css(".night .source")))
    tab.click("Holidays")
    (names, sentences) = (tab.texts(css(".holidays h2")), tab.texts(css(".holidays .dot")))
    expect names.size == turns.size
    for i, name in names {
      (first, nights, usual) = turns.get(name) else never
      days = List.filled_by(nights, it => first + it)
      expect read_entry(sentences[i]) == Map.of(days, day => {
        (
          day,
          (parents[day - 1], if parents[day - 1] == usual { Text("") } else { sources[day - 1] }),
        )
      })

      is_all_taken = days.all(day => parents[day - 1] != usual)
      expect tab.texts(css(".holidays li"))[i].contains("with {usual}") != is_all_taken
    }
  })
}
