// A name in any script, or with any control character, leaves the words around it in their order.
import test_tabs { css }
import server/scenarios
import ../share/holidays { on, single }
import ./main { play }
import ./scenes { household_on_alternate_weeks }

with scenarios, test_tabs

test "a right-to-left override in a saved name turns nothing backwards" {
  play(() => {
    them = household_on_alternate_weeks()
    _ = them.bo.send(them.saving(it => { it.names.second = "Bo\u{202e}" }))
    _ = them.ann_proposes(:holiday(single("Trip\u{202e}", on("2027-08-02"), 12, :first)))
    tab = them.ann.open_tab("/calendars/{them.id}")
    expect tab.texts(css(".tonight p")) == ["Next handover: Mon, Mar 8, to Bo for 7 nights"]
    expect tab.texts(css(".waiting a")) == ["Trip: 12 nights from Aug 2"]
  })
}

// U+2068 and U+2069 enclose text that has its own direction.
test "a name in Hebrew is taken, and is set apart from the number that follows it" {
  play(() => {
    them = household_on_alternate_weeks()
    _ = them.ann_proposes(:holiday(single("פסח", on("2027-04-21"), 8, :second)))
    expect them.bo.open_tab("/calendars/{them.id}/proposals").texts(css(".waiting a"))
      == ["\u{2068}פסח\u{2069}: 8 nights from Apr 21"]
  })
}
