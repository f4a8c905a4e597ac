import test_tabs { css, open_tab }
import server/scenarios { becomes_true, checkpoint }
import ./account { join_by_form, joined }
import ./main { play }
import ./scenes { details_for, household, household_with_pattern, invite, mail_to }
import ./families

with scenarios, test_tabs

test "two parents get from an empty calendar to an agreed pattern" {
  play(() => {
    founder = joined("ann")
    _ = founder.send(Server.families.start(details_for("Mia")))
    ann = founder.open_tab("/")
    ann.type("Bo's email", "bo@example.com")
    ann.click("Invite Bo")
    ann.click("Propose a pattern")
    ann.click("Send to Bo")

    bo = open_tab("/", browser: "phone")
    join_by_form(bo, "bo")
    bo.click("Join the calendar")
    bo.click("A 2-week pattern from Mar 1")
    bo.click("Accept the pattern")
    ann.click("Month")
    expect becomes_true(15s, () => ann.is_visible("Tonight with Ann"))
  })
}

test "a caregiver who is removed loses the screen that they have open" {
  play(() => {
    them = household_with_pattern()
    (bo, cy) = (them.bo.open_tab("/calendars/{them.id}/people"), them.cy.open_tab("/"))
    expect bo.texts(css(".members .name")) == ["ann", "bo (you)", "cy"]
    expect cy.is_visible("Tonight with Ann")
    bo.click("Remove cy")
    bo.click("Remove them")
    expect becomes_true(15s, () => not cy.has_text(css("body"), "Ann"))
  })
}

test "a caregiver sees no addresses or invitations, and can leave" {
  play(() => {
    them = household()
    invite(them.ann, them.id, "di", :caregiver)
    expect not them.cy.post_call(Server.people.list(them.id)).contains("example.com")
    cy = them.cy.open_tab("/calendars/{them.id}/people")
    expect not cy.is_visible("Invite a caregiver")
    cy.click("Leave")
    cy.click("Leave it")
    expect cy.address() == "/calendars" and cy.has_text(css("main"), "You have no calendar yet.")
  })
}

test "an invitation can be canceled or declined" {
  play(() => {
    them = household()
    (ann, di) = (them.ann.open_tab("/calendars/{them.id}/people"), joined("di").open_tab("/"))
    ann.type("A caregiver's email", "di@example.com")
    ann.click("Invite a caregiver")
    expect becomes_true(
      15s,
      () => di.has_text(css("main"), "ann (ann@example.com) has invited you as a caregiver"),
    )
    if each(true, false) {
      di.click("No, thanks")
    } else {
      ann.click("Cancel the invitation to di@example.com")
    }

    expect becomes_true(
      15s,
      () => not di.is_visible("Join the calendar") and not ann.has_text(css("main"), "di@"),
    )
  })
}

test "an address with an accent is invited on the page, gets the mail, and joins to see the nights" {
  play(() => {
    (them, newcomer) = (household_with_pattern(), joined("é"))
    (ann, since) = (them.ann.open_tab("/calendars/{them.id}/people"), checkpoint())
    ann.type("A caregiver's email", "é@example.com")
    ann.click("Invite a caregiver")
    expect mail_to("é", since).count(it => it.contains("has invited you")) == 1
    tab = newcomer.open_tab("/")
    tab.click("Join the calendar")
    expect tab.is_visible("Tonight with Ann")
  })
}
