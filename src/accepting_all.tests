// A parent reads all that's waiting on one screen, and accepts it with one press.
import test_tabs { BrowserTab, css }
import server/scenarios { TestClient, becomes_true, checkpoint, wait }
import ../share/holidays { christmas, on, summer, yearly }
import ../share/schedule { ending, march, pattern, swap, two_two_three }
import ./account { joined }
import ./calendar
import ./main { play }
import ./proposals
import ./scenes { Household, household, household_on_alternate_weeks, mail_to }

with scenarios, test_tabs

fn open_review_all(them: Household, member: TestClient) -> BrowserTab {
  member.open_tab("/calendars/{them.id}/proposals/all")
}

fn listed(tab: BrowserTab) -> List<Text> { tab.texts(css(".in-line > h2 a")) }

fn status(tab: BrowserTab) -> Text { tab.texts(css("main > header p")).join("") }

// Each proposal's name, and then its reason.
fn passed_over(tab: BrowserTab) -> List<Text> { tab.texts(css(".passed-over :is(a, p)")) }

fn household_with_three_waiting() -> Household {
  them = household_on_alternate_weeks()
  _ = them.ann_proposes(:holiday(christmas()), "As we said")
  _ = them.ann_proposes(:holiday(summer()))
  _ = them.ann_proposes(swap(to_second: [march(16)]), "A late shift")
  wait(20s)  // for the mail so far
  them
}

test "Bo reads two holidays and a swap, and accepts them all with one reply" {
  play(() => {
    (them, since) = (household_with_three_waiting(), checkpoint())
    tab = them.bo.open_tab("/calendars/{them.id}/proposals")
    tab.click("Review all")
    expect listed(tab)
      == ["Christmas: 3 nights a year from Dec 24", "Summer: 14 nights from Jul 19", "Mar 16 to Bo"]
    expect tab.texts(css(".request p")) == [
      "3 nights every year, from December 24. The homes alternate, beginning with Bo in 2027.",
      "Ann: As we said",
      "14 nights from July 19, 2027, once, with Ann.",
      "Ann: A late shift",
    ]
    expect tab.texts(css(".in-line")).map(it => it.contains("nights in a row"))
      == [true, true, false]
    expect tab.texts(css(".in-line .alert")) == [
      "Dec 24, 2027 – Jan 2, 2028 makes 10 nights in a row away from Ann. The pattern's longest is 7.",
      "Dec 18, 2028 – Dec 26, 2028 makes 9 nights in a row away from Bo. The pattern's longest is 7.",
      "Jul 19 – Aug 8 makes 21 nights in a row away from Bo. The pattern's longest is 7.",
    ]
    expect tab.texts(css(".turn h3"))[0] == "Dec 24 – Dec 26, with Bo"
    expect tab.has_text(css(".turn"), "Counted over Dec 10, 2027 – Jan 9, 2028.")
    expect tab.texts(css(".figure"))[25..]
      == ["7 nights", "7 nights", "15 → 14", "14 → 15", "4 → 6"]

    tab.type("A reply, if you like", "All fine")
    tab.click("Accept all")
    expect status(tab) == "3 proposals were agreed." and passed_over(tab).is_empty()
    expect them.ann.send(Server.proposals.list(them.id))[1..]
        .map(it => it.proposal.closing?.reply else "")
      == ["All fine", "All fine", "All fine"]
    expect mail_to("ann", since).sorted() == [1, 2, 3].map(id => {
      "bo has accepted your proposal, and the calendar has been updated. https://app.example/calendars/{them.id}/proposals/{id}"
    })

    expect ["2027-03-16", "2027-07-26", "2027-12-25"].map(date => them.nights(date))
      == ["B Swap 1", "A Summer", "B Christmas"]
    tab.click("Back to Proposals")
    expect tab.texts(css("td .badge")) == ["Agreed", "Agreed", "Agreed", "Agreed"]
  })
}

test "the list has just the other parent's proposals, and takes two of them for a link" {
  play(() => {
    them = household_on_alternate_weeks()
    for night in [on("2027-05-11"), march(16)] { _ = them.ann_proposes(swap(to_second: [night])) }
    _ = them.bo_proposes(swap(to_first: [on("2027-09-07")]))
    them.bo_asks_for("Europe/Paris")
    expect not them.ann.open_tab("/calendars/{them.id}/proposals").is_visible("Review all")
    tab = them.bo.open_tab("/calendars/{them.id}/proposals")
    tab.click("Review all")
    expect listed(tab) == ["May 11 to Bo", "Mar 16 to Bo"]
    expect listed(open_review_all(them, them.ann)) == ["Sep 7 to Ann"]
    tab.click("Mar 16 to Bo")
    expect tab.is_visible("Decline") and tab.address().ends_with("/proposals/2")
    tab.back()
    tab.click("Accept all")
    expect them.nights("2027-05-11") == "B Swap 1" and them.nights("2027-03-16") == "B Swap 2"
    expect them.outcomes()[3] == "open" and them.zone_review()?.zone == "Europe/Paris"
  })
}

test "one that's withdrawn unseen is passed over, and one that's proposed unseen stays waiting" {
  play(() => {
    them = household_on_alternate_weeks()
    withdrawn = them.ann_proposes(:holiday(christmas()))
    _ = them.ann_proposes(swap(to_second: [march(16)]))
    tab = open_review_all(them, them.bo)

    // The page would hear of Ann's changes at once, so his press is held until she has made them.
    tab.set_network(:late_request(3s))
    tab.click("Accept all")
    them.ann.send(Server.proposals.withdraw(them.id, withdrawn))
    _ = them.ann_proposes(swap(to_second: [on("2027-05-11")]))
    wait(15s)
    expect status(tab) == "1 proposal was agreed."
    expect passed_over(tab)
      == ["Christmas: 3 nights a year from Dec 24", "That proposal has been withdrawn."]
    expect tab.texts(css(".waiting a")) == ["May 11 to Bo"] and not tab.is_visible("Accept all")
    expect them.outcomes() == ["agreed", "withdrawn", "agreed", "open"]
  })
}

test "Accept all is stopped once if a proposal has slipped into the list" {
  play(() => {
    them = household_with_three_waiting()
    tab = open_review_all(them, them.bo)
    _ = them.ann_proposes(swap(to_second: [on("2027-05-11")]))
    expect becomes_true(15s, () => listed(tab).size == 4)
    tab.click("Accept all")
    expect tab.has_text(css("form"), "changed") and them.outcomes().count(it => it == "open") == 4
    tab.click("Accept all")
    expect status(tab) == "4 proposals were agreed."
  })
}

test "a holiday that would pass the 150 nights is passed over, and the rest go ahead" {
  play(() => {
    them = household_on_alternate_weeks()
    them.agree(:holiday(yearly("Spring", on("2027-05-01"), 62, :first)))
    them.agree(:holiday(yearly("Summer", on("2027-07-02"), 62, :second)))
    _ = them.ann_proposes(:holiday(yearly("Fall", on("2027-10-01"), 26, :first)))
    _ = them.ann_proposes(:holiday(yearly("Winter", on("2028-01-05"), 26, :second)))
    _ = them.ann_proposes(swap(to_second: [march(16)]))
    tab = open_review_all(them, them.bo)
    reason = "Yearly holidays can total 150 nights at most, and this would make 176. Agree to end one first."
    expect tab.texts(css(".alert.danger"))
      == ["This will be passed over, and isn't counted below. {reason}"]
    tab.click("Accept all")
    expect status(tab) == "2 proposals were agreed."
    expect passed_over(tab) == ["Winter: 26 nights a year from Jan 5, 2028", reason]
    expect them.outcomes()[3..] == ["agreed", "open", "agreed"]
  })
}

test "each is agreed and mailed once, whatever the network does" {
  play(() => {
    (them, since) = (household_with_three_waiting(), checkpoint())
    tab = open_review_all(them, them.bo)
    tab.set_network(each(:lost_request(1), :lost_reply(1), :repeat(5s)))
    tab.click("Accept all")
    wait(45s)
    expect status(tab) == "3 proposals were agreed." and mail_to("ann", since).size == 3
    expect them.cy.send(Server.calendar.get(them.id)).agreements.size == 4
  })
}

test "a second press after the connection drops agrees each once, whether or not the first came" {
  play(() => {
    (them, since) = (household_with_three_waiting(), checkpoint())
    tab = open_review_all(them, them.bo)
    has_arrived = each(false, true)
    tab.set_network(if has_arrived { :lost_reply(1) } else { :lost_request(1) })
    tab.click("Accept all")
    second_tab_call = them.accepting_all(them.bo)
    tab.set_network(:offline)
    wait(2m)
    tab.set_network(:ok)
    wait(1m)

    // If the first press was saved, the page finds that out by itself, and the button has gone.
    if not has_arrived { tab.click("Accept all") }
    expect status(tab) == "3 proposals were agreed."
    expect them.bo.send(second_tab_call).agreed == 0 and mail_to("ann", since).size == 3
    expect them.cy.send(Server.calendar.get(them.id)).agreements.size == 4
  })
}

test "nobody else sees anything of Bo's list" {
  play(() => {
    them = household_with_three_waiting()
    tabs = [them.cy, joined("mal"), them.ann].map(it => open_review_all(them, it))
    expect tabs[0].is_visible("That's only for the two parents.")
    expect tabs[1].is_visible("That calendar doesn't exist, or isn't shared with you.")
    expect status(tabs[2]) == "Nothing is waiting for your answer."
    for tab in tabs {
      expect ["Christmas", "Summer", "Mar 16", "Accept all"].all(
        it => not tab.screen().contains(it)
      )
    }
  })
}

// Neither swap alone makes more than 8 nights.
test "each one's warnings count those above it, and are the ones that its history keeps" {
  play(() => {
    them = household_on_alternate_weeks()
    them.agree(:holiday(christmas()))
    for terms in [swap(to_first: [march(8)]), swap(to_first: [march(9)]), ending(1, "2028-12-24")] {
      _ = them.ann_proposes(terms)
    }

    tab = open_review_all(them, them.bo)
    warnings = tab.texts(css(".in-line .alert"))
    expect warnings == [
      "Mar 1 – Mar 8 makes 8 nights in a row away from Bo. The pattern's longest is 7.",
      "Mar 1 – Mar 9 makes 9 nights in a row away from Bo. The pattern's longest is 7.",
    ]
    expect listed(tab)[2] == "End Christmas from Dec 24, 2028" and tab.is_visible("Turns removed")
    tab.click("Accept all")
    expect status(tab) == "3 proposals were agreed."
    tab.visit("/calendars/{them.id}/proposals/3")
    expect tab.texts(css(".alert")) == warnings[1..]
  })
}

test "of two first patterns, the newer is marked beforehand as one that will lapse" {
  play(() => {
    them = household()
    for letters in [two_two_three, "AAAAAAB"] { _ = them.ann_proposes(pattern(march(1), letters)) }
    tab = open_review_all(them, them.bo)
    expect tab.texts(css(".in-line + .in-line .alert.danger")) == [
      "This will be passed over, and isn't counted below. It lapses when one above it is agreed.",
    ]
    tab.click("Accept all")
    expect passed_over(tab) == [
      "A 1-week pattern from Mar 1",
      "That proposal has lapsed, because the calendar changed after it was made.",
    ]
    expect them.first_week() == "AABBAAA"
  })
}

test "on a phone, the count comes into view above a long list of those passed over" {
  play(() => {
    them = household_with_three_waiting()
    for _ in 0..10 {
      _ = them.ann_proposes(swap(to_second: [march(16), march(17)]))
    }

    tab = open_review_all(them, them.bo)
    tab.resize(320, 600)
    expect not tab.overflows_horizontally(css("html"))
    tab.click("Accept all")
    expect status(tab) == "3 proposals were agreed." and passed_over(tab).size == 20
    expect 52.0 <= tab.bounding_box(css("main > header p")).y < 500.0
    expect not tab.overflows_horizontally(css(".passed-over li:first-child p"))
  })
}

test "of two endings of one holiday, the older is agreed, though the newer would end it sooner" {
  play(() => {
    them = household_on_alternate_weeks()
    them.agree(:holiday(christmas()))
    for from in ["2028-12-24", "2027-12-24"] { _ = them.ann_proposes(ending(1, from)) }
    tab = open_review_all(them, them.bo)
    expect tab.texts(css(".in-line + .in-line .alert.danger")) == [
      "This will be passed over, and isn't counted below. It lapses when one above it is agreed.",
    ]
    tab.click("Accept all")
    expect status(tab) == "1 proposal was agreed."
    expect them.nights("2027-12-25") == "B Christmas" and them.nights("2028-12-25") == "B Pattern"
  })
}
