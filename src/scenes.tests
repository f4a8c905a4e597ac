// The people whom most scenes begin with.
import calls { Seen }
import email { Email }
import server/scenarios { TestClient }
import ./account { joined }
import ./families { details_for }
import ./family { Role }
import ./invitations
import ./people

// Ann has the first home and Bo the second. Cy is a caregiver.
pub data Household { id: Text, ann: TestClient, bo: TestClient, cy: TestClient }

pub fn household(zone: Str = "UTC") -> Household {
  ann = joined("ann")
  id = ann.send(Server.families.start(details_for("Mia and Leo", zone)))
  (bo, cy) = (add_member(ann, id, "bo", :parent), add_member(ann, id, "cy", :caregiver))
  Household { id, ann, bo, cy }
}

pub fn add_member(parent: TestClient, id: Str, name: Str, role: Role) -> TestClient {
  newcomer = joined(name)
  invite(parent, id, name, role)
  newcomer.send(Server.invitations.accept(Seen.of(newcomer.send(Server.invitations.received())[0])))
  newcomer
}

pub fn invite(parent: TestClient, id: Str, name: Str, role: Role) {
  parent.send(Server.invitations.send(id, Email.read("{name}@example.com") else never, role))
}

pub fn own_id(member: TestClient, id: Str) -> Text {
  copy (member.send(Server.people.list(id)).members.first_where(it => it.is_me) else never).id
}
