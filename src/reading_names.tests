// A name in any script, or with any control character, leaves the words around it in their order.
import test_tabs { BrowserTab, css }
import server/scenarios { checkpoint }
import ../share/direction { isolated }
import ../share/holidays { on, single, yearly }
import ../share/homes { Names }
import ../share/schedule { Terms, alternate_weeks, ending, march, pattern, swap }
import ./account { joined }
import ./families
import ./family { Details, Role }
import ./main { play }
import ./scenes { Household, add_member, household_on_alternate_weeks, invite, mail_to }

with scenarios, test_tabs

test "a right-to-left override in a saved name turns nothing backwards" {
  play(() => {
    ann = joined("ann")
    names = Names { children: "Mia", first: "Ann", second: "Bo\u{202e}" }
    id = ann.send(Server.families.start(Details { names, zone: "UTC" }))
    (bo, cy) = (add_member(ann, id, "bo", :parent), add_member(ann, id, "cy", :caregiver))
    them = Household { id, ann, bo, cy }
    them.agree(pattern(march(1), alternate_weeks))
    _ = them.ann_proposes(:holiday(single("Trip\u{202e}", on("2027-08-02"), 12, :first)))
    tab = them.ann.open_tab("/calendars/{them.id}")
    expect tab.texts(css(".tonight p")) == ["Next handover: Mon, Mar 8, to Bo for 7 nights"]
    expect tab.texts(css(".waiting a")) == ["Trip: 12 nights from Aug 2"]
    expect them.ann.send(them.saving(it => { it.names.first = "أمي" })).names.first == "أمي"
  })
}

test "a name can't be changed to one with an override, which a clashing edit would quote" {
  play(() => {
    them = household_on_alternate_weeks()
    is_his_own = each(true, false)
    renaming = them.saving(it => {
      if is_his_own { it.names.second = "Bo\u{202e}" } else { it.names.children = "Mia\u{2067}" }
    })

    expect them.bo.send(renaming) fails e and e.message.contains("changes the direction of text")
  })
}

// U+2068 and U+2069 enclose text that has its own direction.
test "a name in Hebrew is taken, and is set apart from the number that follows it" {
  play(() => {
    them = household_on_alternate_weeks()
    _ = them.ann_proposes(:holiday(single("פסח", on("2027-04-21"), 8, :second)))
    expect them.bo.open_tab("/calendars/{them.id}/proposals").texts(css(".waiting a"))
      == ["\u{2068}פסח\u{2069}: 8 nights from Apr 21"]
  })
}

// Hebrew, Arabic, an Arabic digit, Adlam, and marks that count as such letters.
const right_to_left = "שع٣\u{1e900}\u{200f}\u{61c}"

// The embeddings and overrides, and what ends them.
const embedding = "\u{202a}\u{202b}\u{202c}\u{202d}\u{202e}"
const isolating = "\u{2066}\u{2067}\u{2068}"
const paragraph_ends = "\n\r\u{1c}\u{1d}\u{1e}\u{85}\u{2029}"

// By Unicode's bidirectional algorithm, only these characters change the order of English text, and
// only outside an isolate. That lasts until its own U+2069 or the paragraph's end.
fn keeps_its_order(text: Str) -> Bool {
  var depth = 0
  for c in text.chars {
    if isolating.contains("{c}") {
      depth += 1
    } else if c == '\u{2069}' {
      depth = max(0, depth - 1)
    } else if paragraph_ends.contains("{c}") {
      depth = 0
    } else if depth == 0 and "{right_to_left}{embedding}".contains("{c}") {
      return false
    }
  }

  depth == 0
}

type Picks = List<u8> where it.size <= 8

// Each has a Hebrew letter, so that any place that shows it as it was typed is found.
fn awkward(letter: Str, picks: Picks) -> Text {
  var choices = List<Char>(), name = Text(letter)
  for c in "\u{202e}\u{2069}{right_to_left}{embedding}{isolating}{paragraph_ends}8(".chars {
    choices.push(c)
  }

  for pick in picks { name.push_char(choices[pick % choices.size]) }
  "{name}ש"
}

fn expect_order_is_kept(tab: BrowserTab) {
  // An avatar's initials are drawn by themselves.
  sentences = tab.texts(
    css(":is(h1, h2, h3, p, dt, dd, a, button, label, td, small, .name):not(:has(.avatar))")
  )
  expect (sentences + [tab.title()]).filter(it => not keeps_its_order(it)) == []
}

// Between them, these names have every awkward character. The next test draws their mixtures.
test "no name changes the order of the words around it, on any screen or in mail" {
  set_time_limit(3m)
  start: u8 = each(0, 8, 16, 24)
  picks: Picks = List.filled_by(8, i => start + u8(i))
  play(() => {
    (ann, bo, cy) = (
      joined("ann", called: awkward("A", picks)),
      joined("bo", called: awkward("B", picks)),
      joined("cy", called: awkward("C", picks)),
    )

    names = Names {
      children: awkward("M", picks),
      first: awkward("A", picks),
      second: awkward("B", picks),
    }

    them = Household {
      id: ann.send(Server.families.start(Details { names, zone: "UTC" })),
      ann,
      bo,
      cy,
    }

    (calendar, since) = ("/calendars/{them.id}", checkpoint())
    tab = them.ann.open_tab(calendar)
    expect_order_is_kept(tab)
    for (member, name, role) in [(them.bo, "bo", Role.parent), (them.cy, "cy", Role.caregiver)] {
      invite(them.ann, them.id, name, role)
      invited = member.open_tab("/calendars")
      expect_order_is_kept(invited)
      invited.click("Join the calendar")
      invited.close()
    }

    expect mail_to("bo", since).map(it => keeps_its_order(it)) == [true]
    trip = Terms.holiday(yearly(awkward("T", picks), march(1), 3, :second))
    visit = Terms.holiday(single(awkward("V", picks), march(1), 1, :first))
    for terms in [pattern(march(1), alternate_weeks), trip, visit, swap(to_first: [march(2)])] {
      them.agree(terms)
    }

    for terms in [
      trip,
      ending(1, "2028-03-01"),
      swap(to_first: [march(3)]),
      pattern(march(1), "AAAAAAB"),
    ] {
      _ = them.bo_proposes(terms)
    }

    them.agree(ending(1, "2029-03-01"))
    them.bo_asks_for("Europe/Paris")
    screens: List<Text> = [
      "", "/year", "/pattern", "/holidays", "/proposals", "/proposals/all", "/proposals/1",
      "/proposals/4", "/proposals/5", "/proposals/6", "/proposals/7", "/proposals/8",
      "/holidays/new?based_on=4", "/holidays/1/end", "/swap?based_on=6", "/pattern/new", "/people",
    ]

    for screen in screens {
      tab.visit("{calendar}{screen}")
      expect_order_is_kept(tab)
    }

    tab.click(css("button", text: "Remove"))
    expect_order_is_kept(tab)
    tab.visit("/calendars")
    expect_order_is_kept(tab)
  })
}

test "any name keeps to itself in a sentence" (picks: Picks, rest: Text) {
  expect keeps_its_order("{isolated(awkward("", picks) + rest)}: 8 nights")
}

test "a name keeps all its letters and marks, and one that's written left to right is left alone" {
  for name in ["פסח 2027!", "عيد الفطر", "می\u{200c}خواهم", "Bo\u{200f}"] {
    expect isolated(name) == "\u{2068}{name}\u{2069}"
  }

  for name in ["Mum’s", "妈妈", "👩\u{200d}👧"] { expect isolated(name) == name }
}
