// What the features' scenes share: a family, what its people do, and what they're then shown.
import calls { Edit, ExportCall, Seen }
import tasks
import test_tabs { BrowserTab, css }
import server/scenarios { Checkpoint, Reply, TestClient, move_clock, wait }
import ../share/homes { Names }
import ../share/schedule { Terms, alternate_weeks, letters_of, march, pattern, swap, two_two_three }
import ./account { joined }
import ./calendar
import ./families { Settings }
import ./family { Details, Role }
import ./invitations
import ./people
import ./proposals { Receipt }
import ./zone_requests { ZoneReview }

// Ann has the first home and Bo the second. Cy is a caregiver.
pub data Household { id: Text, ann: TestClient, bo: TestClient, cy: TestClient }

pub fn details_for(children: Str, zone: Str = "UTC") -> Details {
  Details { names: Names { children, first: "Ann", second: "Bo" }, zone }
}

pub fn household(zone: Str = "UTC") -> Household {
  ann = joined("ann")
  id = ann.send(Server.families.start(details_for("Mia and Leo", zone)))
  (bo, cy) = (add_member(ann, id, "bo", :parent), add_member(ann, id, "cy", :caregiver))
  Household { id, ann, bo, cy }
}

pub fn add_member(parent: TestClient, id: Str, name: Str, role: Role) -> TestClient {
  newcomer = joined(name)
  invite(parent, id, name, role)
  newcomer.send(Server.invitations.accept(Seen.of(newcomer.send(Server.invitations.received())[0])))
  newcomer
}

pub fn invite(parent: TestClient, id: Str, name: Str, role: Role) {
  parent.send(Server.invitations.send(id, role, "{name}@example.com"))
}

pub fn own_id(member: TestClient, id: Str) -> Text {
  copy (member.send(Server.people.list(id)).members.first_where(it => it.is_me) else never).id
}

// A scene starts on Monday, March 1. From then the nights are AABBAAA BBAABBB, where A is Ann's.
pub fn household_with_pattern(zone: Str = "UTC") -> Household {
  them = household(zone)
  them.agree(pattern(march(1), two_two_three))
  them
}

// Ann has the week of March 1, and every second one after it.
pub fn household_on_alternate_weeks() -> Household {
  them = household()
  them.agree(pattern(march(1), alternate_weeks))
  them
}

// It's 23:30 on March 1 in Honolulu, and Ann's swap for tonight is waiting.
pub fn late_in_honolulu() -> Household {
  them = household(zone: "Pacific/Honolulu")
  them.agree(pattern(march(1), alternate_weeks))
  move_clock(24h + 30m)
  _ = them.ann_proposes(swap(to_second: [march(1)]))
  them
}

pub fn Household.ann_proposes(self, terms: Terms, note: Str = "", replaces: Int? = none) -> Int {
  @ann.send(Server.proposals.propose(@id, terms, replaces, note))
}

pub fn Household.bo_proposes(self, terms: Terms, note: Str = "", replaces: Int? = none) -> Int {
  @bo.send(Server.proposals.propose(@id, terms, replaces, note))
}

// The call that accepts a proposal, on the figures that it has now.
pub fn Household.accepting(self, proposal_id: Int, reply: Str = "") -> ExportCall<()> {
  figures = @bo.send(Server.proposals.review(@id, proposal_id)).impact
  Server.proposals.accept(@id, proposal_id, Seen.of(figures), reply)
}

// The call that accepts all that's listed for that parent now.
pub fn Household.accepting_all(self, parent: TestClient, reply: Str = "") -> ExportCall<Receipt> {
  Server.proposals.accept_all(@id, Seen.of(parent.send(Server.proposals.review_all(@id))), reply)
}

pub fn Household.agree(self, terms: Terms) { @bo.send(@accepting(@ann_proposes(terms))) }

// The call that saves the settings with this change.
pub fn Household.saving(self, change: fn(edit Settings)) -> ExportCall<Settings> {
  ours = @ann.send(Server.calendar.get(@id))
  saved = Settings { names: ours.names, zone: ours.zone }
  var typed = copy saved
  change(edit typed)
  Server.families.update(@id, Edit.of(saved, typed))
}

// The call that asks for another time zone.
pub fn Household.moving_to(self, zone: Str) -> ExportCall<Settings> {
  @saving(it => { it.zone = zone })
}

pub fn Household.zone_review(self) -> ZoneReview? { @ann.send(Server.zone_requests.waiting(@id)) }

// The calls that end the request that's waiting, as it looks now.
pub fn Household.accepting_zone(self) -> ExportCall<()> {
  Server.zone_requests.accept(@id, Seen.of(@zone_review()))
}

pub fn Household.declining_zone(self) -> ExportCall<()> {
  Server.zone_requests.decline(@id, Seen.of(@zone_review()))
}

pub fn Household.withdrawing_zone(self) -> ExportCall<()> {
  Server.zone_requests.withdraw(@id, @zone_review()?.id else never)
}

pub fn Household.bo_asks_for(self, zone: Str) { _ = @bo.send(@moving_to(zone)) }

pub fn Household.agree_on_zone(self, zone: Str) {
  @bo_asks_for(zone)
  @ann.send(@accepting_zone())
}

// Each person sends their call at the same moment, in one order after another. The replies are in
// the order of the list.
pub fn at_once<T: Owned>(racers: [(TestClient, ExportCall<T>)]) -> List<Reply> {
  simulate(only: [], () => tasks.map_index(racers.size, i => racers[i].0.post_call(racers[i].1)))
}

// The first week of March, as the caregiver is sent it.
pub fn Household.first_week(self) -> Text {
  letters_of(@cy.send(Server.calendar.get(@id)).agreements, 7)
}

// Some nights, as the caregiver is sent them.
pub fn Household.nights(self, from: Str, count: Int = 1) -> Text {
  schedule.nights_of(@cy.send(Server.calendar.get(@id)).agreements, from, count)
}

pub fn Household.outcomes(self) -> List<Text> {
  @ann.send(Server.proposals.list(@id))
    .map(it => Text(it.proposal.closing?.outcome.name else "open"))
}

// The zone, the date, and how the latest proposal stands.
pub fn standing(them: Household) -> Text {
  ours = them.cy.send(Server.calendar.get(them.id))
  "{ours.zone} {ours.today} {them.outcomes().last() else never}"
}

// The text of each mail that they've been sent, once any that's on its way has come.
pub fn mail_to(name: Str, since: Checkpoint) -> List<Text> {
  wait(20s)
  since.outgoing_calls("MAIL {name}@example.com").map(call => call.body.words().list().join(" "))
}

pub fn open_proposal(them: Household, member: TestClient, id: Int) -> BrowserTab {
  member.open_tab("/calendars/{them.id}/proposals/{id}")
}

// The initial of the parent who's named on each night that's drawn.
pub fn shown_nights(tab: BrowserTab) -> Text {
  tab.texts(css(".night .parent")).map(name => Text(name.first_bytes(1))).join("")
}

// Expects what's in an editor, with its note, to outlast each way of leaving it.
pub fn expect_work_is_kept(tab: BrowserTab) {
  tab.type("A note, if you like", "Half term")
  made = tab.texts(css(".editor"))
  tab.click("Month")
  tab.back()
  expect tab.texts(css(".editor")) == made and tab.value("A note, if you like") == "Half term"
  tab.reload()
  expect tab.texts(css(".editor")) == made and tab.value("A note, if you like") == "Half term"
}
