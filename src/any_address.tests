// Any address that can have an account works wherever an address is typed.
import test_tabs { css, open_tab }
import server/scenarios { Checkpoint, anonymous, checkpoint, wait }
import ./account { join_by_form }
import ./main { play }
import ./scenes { household_with_pattern }

const pieces: List<Text> = [
  "x",
  "X",
  "é",
  "É",
  "e\u{301}",
  "ß",
  "İ",
  "ς",
  "ſ",
  "用",
  "+",
  ".",
  "'",
  "/",
  "%",
]

const domains: List<Text> = [
  "example.com", "MÜLLER.de", "xn--mller-kva.de", "οδός.gr", "☃.de", "1.2.3.4",
]

test "an address with an accent can make its account on the page" with scenarios, test_tabs {
  play(() => {
    tab = open_tab("/")
    join_by_form(tab, "é")
    expect tab.has_text(css("main"), "You have no calendar yet.")
  })
}

type Picks = List<u8> where 1 <= it.size <= 4

fn mail_since(since: Checkpoint) -> List<Text> {
  wait(20s)
  since.outgoing_calls("MAIL").map(call => copy call.body)
}

test "an address that gets an account can be invited, sign in, join and ask for a new password" (
  picks: Picks,
  domain: u8,
) with scenarios, test_tabs {
  set_time_limit(3m)
  address: Text =
    "{picks.map(it => copy pieces[it % pieces.size]).join("")}@{domains[domain % domains.size]}"
  play(() => {
    at_start = checkpoint()
    _ = anonymous().post_call(Server.account.join("di", address, "a-password", none))
    [code_mail] = mail_since(at_start) else return
    anonymous().send(Server.account.join("di", address, "a-password", Text(code_mail.lines()[0])))

    them = household_with_pattern()
    ann = them.ann.open_tab("/calendars/{them.id}/people")
    wait(20s)
    since = checkpoint()
    ann.type("A caregiver's email", address)
    ann.click("Invite a caregiver")
    expect mail_since(since).count(it => it.contains("has invited you")) == 1

    tab = open_tab("/forgot-password", browser: "phone")
    tab.type("Email", address)
    tab.click("Send a link")
    expect mail_since(since).count(it => it.contains("/reset#")) == 1
    tab.visit("/")
    tab.type("Email", address)
    tab.type("Password", "a-password")
    tab.click("Sign in")
    tab.click("Join the calendar")
    expect tab.is_visible("Tonight with Ann")
  })
}
