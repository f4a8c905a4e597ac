import calls { Edit }
import unicode
import server/scenarios { checkpoint, move_clock, wait }
import ../share/homes { ChildrenNames, Home, Names, ParentName }
import ../share/schedule { march, swap }
import ./account { joined }
import ./calendar
import ./families { Settings }
import ./main { play }
import ./proposals
import ./scenes { details_for, household, household_with_pattern, invite, mail_to }

with scenarios

test "each parent hears of the other's step, but not their note, and a caregiver hears nothing" {
  play(() => {
    them = household_with_pattern()
    wait(20s)
    since = checkpoint()
    id = them.ann_proposes(swap(to_first: [march(3)]), "A private note")
    them.bo.send(them.accepting(id))
    link = "https://app.example/calendars/{them.id}/proposals/{id}"
    expect mail_to("bo", since)
      == ["ann has sent you a proposal. Nothing changes unless you accept it. {link}"]
    expect mail_to("ann", since)
      == ["bo has accepted your proposal, and the calendar has been updated. {link}"]

    another = swap(to_first: [march(4)])
    them.bo.send(Server.proposals.decline(them.id, them.ann_proposes(another), ""))
    them.ann.send(Server.proposals.withdraw(them.id, them.ann_proposes(another)))
    invite(them.bo, them.id, "di", :caregiver)
    expect mail_to("ann", since).count(it => it.starts_with("bo has declined")) == 1
    expect mail_to("bo", since).count(it => it.starts_with("ann has withdrawn")) == 1
    expect mail_to("di", since)[0].starts_with("bo (bo@example.com) has invited you")
    expect mail_to("cy", since).is_empty()
  })
}

test "each step of a request for a zone is mailed once, to the other parent alone" {
  play(() => {
    them = household_with_pattern()
    wait(20s)
    since = checkpoint()
    them.bo_asks_for("Pacific/Kiritimati")
    expect them.bo_asks_for("Asia/Tokyo") fails _
    them.ann.send(them.declining_zone())
    them.bo_asks_for("Europe/Paris")
    them.bo.send(them.withdrawing_zone())
    them.agree_on_zone("Asia/Tokyo")

    link = "https://app.example/calendars/{them.id}/people"
    asked: Text =
      "bo has asked to change the calendar's time zone. Nothing changes unless you accept. {link}"
    withdrawn: Text = "bo has withdrawn a request to change the calendar's time zone. {link}"
    expect mail_to("ann", since).sorted() == [asked, asked, asked, withdrawn]
    expect mail_to("bo", since).sorted() == [
      "ann has accepted your request, and the calendar's time zone has changed. {link}",
      "ann has declined your request to change the calendar's time zone. {link}",
    ]
    expect mail_to("cy", since).is_empty()
  })
}

test "a parent hears that the other has taken a name that looks like theirs" {
  play(() => {
    (them, since) = (household(), checkpoint())
    _ = them.bo.send(them.saving(it => { it.names.second = "\u{410}nn" }))
    expect mail_to("ann", since) == [
      "bo has changed their name on the calendar. https://app.example/calendars/{them.id}/people",
    ]
  })
}

// A field that's none is left as it is.
data Save { by: Home, own_name: ParentName?, children: ChildrenNames?, asks_for_zone: Bool }
type Saves = List<Save> where it.size <= 8

test "whatever is saved, a parent is mailed once each time that the other's name changes" (
  saves: Saves,
) {
  set_time_limit(2m)
  play(() => {
    them = household()
    for save in saves {
      (was, since) = (them.cy.send(Server.calendar.get(them.id)).names, checkpoint())
      parent = if save.by is :first { them.ann } else { them.bo }
      reply = parent.post_call(them.saving(it => {
        if save.own_name is some(name) {
          if save.by is :first { it.names.first = name } else { it.names.second = name }
        }

        if save.children is some(names) { it.names.children = names }
        if save.asks_for_zone { it.zone = "Asia/Tokyo" }
      }))

      expect reply.status() < 500
      now = them.cy.send(Server.calendar.get(them.id)).names
      for (home, other) in [(Home.first, "bo"), (Home.second, "ann")] {
        expect mail_to(other, since).count(it => it.contains("has changed their name"))
          == Int(now.as_typed(home) != was.as_typed(home))
      }
    }
  })
}

test "a parent who floods the other is stopped until tomorrow, but can still answer" {
  play(() => {
    // Ann has already made a calendar, two invitations and a proposal.
    them = household_with_pattern()
    for _ in 0..36 {
      id = them.ann_proposes(swap(to_first: [march(3)]))
      them.ann.send(Server.proposals.withdraw(them.id, id))
    }

    expect them.ann_proposes(swap(to_first: [march(3)])) fails e and e.message.contains("tomorrow")
    expect invite(them.ann, them.id, "di", :caregiver) fails e and e.message.contains("tomorrow")
    bos = them.bo_proposes(swap(to_first: [march(4)]))
    them.ann.send(them.accepting(bos))
    move_clock(15h)
    _ = them.ann_proposes(swap(to_first: [march(3)]))
  })
}

test "a request for a zone counts toward the day's 40, and answering or withdrawing one doesn't" {
  play(() => {
    them = household_with_pattern()
    for _ in 0..40 {
      them.bo_asks_for("Asia/Tokyo")
      them.bo.send(them.withdrawing_zone())
    }

    expect them.bo_asks_for("Asia/Tokyo") fails e and e.message.contains("tomorrow")
    _ = them.ann.send(them.moving_to("Europe/Paris"))
    them.bo.send(them.declining_zone())
    _ = them.ann.send(them.moving_to("Europe/Paris"))
    them.bo.send(them.accepting_zone())
  })
}

test "a rename counts toward the day's 40, and a save that keeps the name is free and unmailed" {
  play(() => {
    (them, since) = (household(), checkpoint())
    for n in 0..40 {
      _ = them.bo.send(them.saving(it => { it.names.second = "Robert {n}" }))
    }

    expect them.bo.send(them.saving(it => { it.names.second = "Robert" })) fails e
      and e.message.contains("tomorrow")
    expect them.bo_asks_for("Asia/Tokyo") fails e and e.message.contains("tomorrow")
    _ = them.bo.send(them.saving(_ => {}))
    _ = them.bo.send(them.saving(it => { it.names.children = "Mia" }))
    expect them.cy.send(Server.calendar.get(them.id)).names
      == Names { children: "Mia", first: "Ann", second: "Robert 39" }
    expect mail_to("ann", since).size == 40 and mail_to("cy", since).is_empty()
  })
}

test "until the other parent joins, a rename isn't mailed or counted" {
  play(() => {
    ann = joined("ann")
    id = ann.send(Server.families.start(details_for("Mia")))
    invite(ann, id, "bo", :parent)
    wait(20s)
    since = checkpoint()
    var saved = Settings { names: details_for("Mia").names, zone: "UTC" }
    for n in 0..41 {
      renamed = Settings { ..saved, names: Names { ..saved.names, first: "Mum {n}" } }
      saved = ann.send(Server.families.update(id, Edit.of(saved, renamed)))
    }

    expect mail_to("bo", since).is_empty()
  })
}

// Anyone can make an account with any name, and have this sent to any address.
fn invitation_from(name: Str) -> Text {
  (mal, since) = (joined("mal", called: name), checkpoint())
  invite(mal, mal.send(Server.families.start(details_for("Mia"))), "di", :caregiver)
  wait(20s)
  copy since.outgoing_calls("MAIL di@example.com")[0].body
}

test "a name can't add paragraphs of its own to the site's mail" {
  play(() => {
    body = invitation_from("Your nights have changed.\n\nevil.example\n\n\n\n")
    expect body.starts_with("Your nights have changed. evil.example (mal@example.com) has invited")
  })
}

test "whatever the name, a mail is one line of plain text and then the link" (
  name: account.UserName,
  line_end: u8,
) {
  set_time_limit(2m)
  line_ends: List<Text> = ["\n", "\r", "\u{b}", "\u{c}", "\u{85}", "\u{2028}", "\u{2029}"]
  play(() => {
    lines = invitation_from("A{line_ends[line_end % line_ends.size]}{name.first_bytes(90)}B")
      .lines()
      .map(it => Text(it))
    expect lines.size == 3 and lines[2] == "https://app.example/calendars"
    for c in lines[0].chars {
      expect unicode.category(c) is not :control | :line_separator | :paragraph_separator
    }
  })
}
