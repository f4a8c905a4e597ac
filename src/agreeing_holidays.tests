// A parent reads and answers a holiday on the page.
import test_tabs { css }
import server/scenarios { checkpoint, wait }
import ../share/holidays { christmas }
import ./answering { open_proposal }
import ./main { play }
import ./notices { mail_to }
import ./scenes { household_on_alternate_weeks }

with scenarios, test_tabs

test "the other parent sees four turns of Christmas, and accepts it" {
  play(() => {
    them = household_on_alternate_weeks()
    id = them.ann_proposes(:holiday(christmas()))
    tab = open_proposal(them, them.bo, id)
    expect tab.texts(css(".request p"))
      == ["3 nights every year, from December 24. The homes alternate, beginning with Bo in 2027."]
    expect tab.texts(css(".turn h3")) == [
      "Dec 24 – Dec 26, with Bo",
      "Dec 24, 2028 – Dec 26, 2028, with Ann",
      "Dec 24, 2029 – Dec 26, 2029, with Bo",
      "Dec 24, 2030 – Dec 26, 2030, with Ann",
    ]

    figures = tab.texts(css(".figure"))
    expect figures[..5] == ["7 → 10 nights", "7 nights", "17 → 14", "14 → 17", "4"]
    expect tab.has_text(css(".effect"), "Counted over Dec 10 – Jan 9, 2028.")
    expect tab.texts(css(".difference"))[10..15].all(it => it == "No change")
    expect figures[19] == "4 → 6"
    expect tab.texts(css(".alert")) == [
      "Dec 24 – Jan 2, 2028 makes 10 nights in a row away from Ann. The pattern's longest is 7.",
      "Dec 18, 2028 – Dec 26, 2028 makes 9 nights in a row away from Bo. The pattern's longest is 7.",
    ]

    expect them.ann.send(them.accepting(id)) fails e and e.message.contains("your own proposal")
    expect them.nights("2030-12-25") == "B Pattern"
    tab.click("Accept the holiday")
    expect them.nights("2029-12-25") == "B Christmas" and them.nights("2030-12-25") == "A Christmas"
    expect tab.texts(css(".figure")) == figures
  })
}

test "mail about a holiday doesn't give its name" {
  play(() => {
    them = household_on_alternate_weeks()
    wait(20s)
    since = checkpoint()
    them.agree(:holiday(christmas()))
    link = "https://app.example/calendars/{them.id}/proposals/1"
    expect mail_to("bo", since)
      == ["ann has sent you a proposal. Nothing changes unless you accept it. {link}"]
    expect mail_to("ann", since)
      == ["bo has accepted your proposal, and the calendar has been updated. {link}"]
  })
}
