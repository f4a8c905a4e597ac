import server/scenarios
import ./account { joined }
import ./scenes { Household, add_member, details_for, household, invite, own_id }
import ./main { play }
import ./people
import ./families

with scenarios

test "only the invited address can accept, however it was capitalized, and only once" {
  play(() => {
    Household { id, bo, .. } = household()
    (di, mal) = (joined("Di"), joined("mal"))
    invite(bo, id, "dI", :caregiver)
    accepting = Server.invitations.accept(Seen.of(di.send(Server.invitations.received())[0]))
    expect mal.send(accepting) fails e and e.kind is :not_found
    di.send(accepting)
    expect di.send(Server.families.mine()).size == 1
    bo.send(Server.people.remove(id, own_id(di, id)))
    expect di.send(accepting) fails e and e.kind is :not_found
    expect di.send(Server.people.list(id)) fails e and e.kind is :not_found
  })
}

test "someone who is invited as a caregiver can't join as a parent" {
  play(() => {
    (ann, cy) = (joined("ann"), joined("cy"))
    invite(ann, ann.send(Server.families.start(details_for("Mia"))), "cy", :caregiver)
    forged = ReceivedInvitation { ..cy.send(Server.invitations.received())[0], role: :parent }
    expect cy.send(Server.invitations.accept(Seen.of(forged))) fails e
      and e.code == "changed_elsewhere"
  })
}

test "there's one place for the other parent, which nobody can give to themselves" {
  play(() => {
    (ann, bo) = (joined("ann"), joined("bo"))
    id = ann.send(Server.families.start(details_for("Mia")))
    expect invite(ann, id, "Ann", :parent) fails e and e.message.contains("already belong")
    invite(ann, id, "typo", :parent)
    expect invite(ann, id, "bo", :parent) fails e and e.message.contains("Cancel that first")
    ann.send(Server.invitations.cancel(id, "typo@example.com"))
    invite(ann, id, "bo", :parent)
    bo.send(Server.invitations.accept(Seen.of(bo.send(Server.invitations.received())[0])))
    expect invite(bo, id, "di", :parent) fails e and e.message == both_have_joined
    expect ann.send(Server.invitations.cancel(id, "bo@example.com")) fails e
      and e.message == "They've already accepted that invitation."
  })
}

test "a caregiver can leave, but can't invite or remove anyone, and a parent stays" {
  play(() => {
    Household { id, ann, bo, cy } = household()
    expect invite(cy, id, "di", :caregiver) fails e and e.kind is :forbidden
    expect cy.send(Server.invitations.cancel(id, "di@example.com")) fails e and e.kind is :forbidden
    removing_bo = Server.people.remove(id, own_id(bo, id))
    for member in [ann, bo, cy] {
      expect member.send(removing_bo) fails e and e.kind is :forbidden
    }

    di = add_member(ann, id, "di", :caregiver)
    expect cy.send(Server.people.remove(id, own_id(di, id))) fails e and e.kind is :forbidden
    cy.send(Server.people.remove(id, own_id(cy, id)))
    expect cy.send(Server.families.mine()).is_empty()
  })
}

test "an invitation is canceled however its address is capitalized" {
  play(() => {
    (them, di) = (household(), joined("di"))
    invite(them.ann, them.id, "Di", :caregiver)
    them.ann.send(Server.invitations.cancel(them.id, "Di@example.com"))
    expect di.send(Server.invitations.received()).is_empty()
    expect them.ann.send(Server.invitations.cancel(them.id, "CY@example.com")) fails e
      and e.message == "They've already accepted that invitation."
  })
}

test "capitals make no difference outside ASCII either" {
  play(() => {
    (name, typed) = each(("É", "é"), ("é", "É"))
    (them, newcomer) = (household(), joined(name))
    invite(them.ann, them.id, typed, :caregiver)
    them.ann.send(Server.invitations.cancel(them.id, "{name}@example.com"))
    expect them.ann.send(Server.people.list(them.id)).invited.is_empty()
    invite(them.ann, them.id, typed, :caregiver)
    newcomer.send(Server.invitations.decline(them.id))
    expect them.ann.send(Server.people.list(them.id)).invited.is_empty()
    invite(them.ann, them.id, typed, :caregiver)
    newcomer.send(
      Server.invitations.accept(Seen.of(newcomer.send(Server.invitations.received())[0]))
    )
    expect them.ann.send(Server.people.list(them.id)).invited.is_empty()
    expect invite(them.ann, them.id, typed, :caregiver) fails e
      and e.message.contains("already belong")
  })
}

test "spaces around an address are dropped, and what couldn't have an account is refused" {
  play(() => {
    Household { id, ann, .. } = household()
    for to in [
      "",
      "di",
      "di@localhost",
      "d i@example.com",
      "di@example.com,ed@example.com",
      "di%evil.test@example.com",
      "di@example.com\r\nBcc: ed",
    ] {
      expect ann.send(Server.invitations.send(id, :caregiver, to)) fails e
        and e.message == "Enter an email address."
    }

    ann.send(Server.invitations.send(id, :caregiver, " di@example.com "))
    expect ann.send(Server.people.list(id)).invited.map(it => it.address) == ["di@example.com"]
  })
}
