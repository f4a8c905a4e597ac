// Follows the example in README.md, so change the two together.
import test_tabs { BrowserTab, css, open_tab }
import server/scenarios { checkpoint, move_clock }
import ./account { mailed_code }
import ./main { play }

with scenarios, test_tabs

fn create_account(name: Str) -> BrowserTab {
  (tab, since) = (open_tab("/", browser: name), checkpoint())
  tab.click("Create an account")
  tab.type("Email", "{name.lower_ascii()}@example.com")
  tab.type("Name", name)
  tab.type("Password", "a-long-password")
  tab.click("Join")
  tab.type("Code", mailed_code(name, since))
  tab.click("Join")
  tab
}

test "the example gives the figures that it shows, whichever day of the week it's tried on" {
  days_later = each(0..7)
  play(() => {
    move_clock(24h * days_later)
    ann = create_account("Ann")
    ann.click("Start a calendar")
    ann.type("The children's first names", "Mia")
    ann.type("Your name on the calendar", "Ann")
    ann.type("The other parent's name", "Bo")
    ann.click("Start the calendar")
    ann.type("Bo's email", "bo@example.com")
    ann.click("Invite Bo")
    ann.click("Propose a pattern")
    ann.click("Alternate weeks")
    ann.click("Send to Bo")

    bo = create_account("Bo")
    bo.click("Join the calendar")
    bo.click(css(".waiting a"))
    bo.click("Accept the pattern")

    ann.click("Month")
    ann.click("Propose a swap")
    for _ in 0..2 { ann.click("Next month") }
    ann.click("Monday, May 3, 2027: with Bo, Pattern")
    ann.click("Send to Bo")

    bo.click("Month")
    bo.click("May 3 to Ann")
    expect bo.texts(css(".figure")) == ["7 nights", "7 → 8 nights", "14 → 15", "15 → 14", "5"]
    expect bo.texts(css(".alert"))
      == ["Apr 26 – May 3 makes 8 nights in a row away from Bo. The pattern's longest is 7."]
    bo.click("Accept the swap")
    bo.click("Month")
    for _ in 0..2 { bo.click("Next month") }
    expect bo.is_visible("Monday, May 3, 2027: with Ann, Swap 1")
  })
}
