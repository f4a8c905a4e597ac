// How two parents get from proposals to agreements. There's no storage or clock here, so each rule
// is claimed for every history and every date.
import time { Date }
import ../share/figures_meaning { holds, is_in_a_holiday, is_swapped, shuts_a_home_out }
import ../share/homes { Home }
import ../share/impact { Impact }
import ../share/schedule { Agreement, HolidayEnd, Terms, home_on, max_days_ahead }
import ./proposal { Closing, Note, Outcome, Proposal }

const max_days_back = 366

// Every open swap is checked at every write, and is listed on the other parent's first screen.
pub const max_open_proposals = 20

pub const max_yearly_nights = 150

// A proposal's id is its position.
pub data Plan { proposals: List<Proposal> = [], agreements: List<Agreement> = [] }

pub type Refusal =
  | unknown
  | closed(Outcome)
  | own_proposal
  | not_own_proposal
  | has_passed(Date)
  | too_far_ahead
  | too_far_back
  | too_many_open
  | before_the_pattern(Date)
  | already_there(Date)
  | holiday_before_the_pattern(Date)
  | no_such_turn(Date)
  | too_many_yearly_nights(total: Int)
  | endless_stay
  | not_as_listed

// Returns the new proposal's id.
pub fn Plan.propose(edit self, author: Home, terms: Terms, note: Note, today: Date) -> Int {
  // The claims take their limits from NOTES.md, so that they'd catch a slip in a constant too.
  claim succeeds
    == (can_apply(old @agreements, terms, today)
      and has_room(old @agreements, terms)
      and (old @proposals).count(it => it.closing is none and it.author == author) < 20)
  claim if fails { identical(self, old self) }
  claim @agreements == old @agreements
  claim if succeeds {
    @proposals == old @proposals + [Proposal { author, terms, note, date: today }]
      and result == (old @proposals).size
  }

  claim if succeeds and terms is :swap(moves) {
    every move in moves { home_on(@agreements, move.night) == move.to.other() }
  }

  check_terms(@agreements, terms, today)
  check_room(@agreements, terms)
  if @proposals.count(it => it.is_open() and it.author == author) >= max_open_proposals {
    fail Refusal.too_many_open
  }

  @proposals.push(Proposal { author, terms, note, date: today })
  @proposals.size - 1
}

spec fn can_apply(agreements: [Agreement], terms: Terms, today: Date) -> Bool {
  match terms {
    :pattern(pattern) => {
      earliest = if agreements.is_empty() { -366 } else { 0 }
      earliest <= time.days_between(today, pattern.starts) <= 731
    }
    :swap(moves) => every move in moves {
      0 <= time.days_between(today, move.night) <= 731
        and home_on(agreements, move.night) == move.to.other()
    }
    :holiday(_) => 0 <= time.days_between(today, terms.first_night()) <= 731
      and any agreed in agreements {
        agreed.terms is :pattern(it) and it.starts <= terms.first_night()
      }
    :holiday_end(end) =>
      0 <= time.days_between(today, end.from) <= 731 and is_a_remaining_turn(agreements, end)
  }
}

spec fn is_a_remaining_turn(agreements: [Agreement], end: HolidayEnd) -> Bool {
  holds(agreements, end.holiday, end.from)
    and agreements[end.holiday].terms is :holiday(it)
    and any number: Int { it.turn(number)?.first == end.from }
}

fn check_terms(agreements: [Agreement], terms: Terms, today: Date) {
  claim succeeds == can_apply(agreements, terms, today)

  if is_too_late(agreements, terms, today) { fail Refusal.has_passed(terms.first_night()) }
  if time.days_between(terms.first_night(), today) > max_days_back { fail Refusal.too_far_back }
  if time.days_between(today, terms.first_night()) > max_days_ahead { fail Refusal.too_far_ahead }
  if terms is :holiday(_) and not has_begun(agreements, terms.first_night()) {
    fail Refusal.holiday_before_the_pattern(terms.first_night())
  }

  if terms is :holiday_end(end) and not has_turn(agreements, end) {
    fail Refusal.no_such_turn(end.from)
  }

  :swap(moves) = terms else return
  for move in moves {
    if time.days_between(today, move.night) > max_days_ahead { fail Refusal.too_far_ahead }
    home = home_on(agreements, move.night) else fail Refusal.before_the_pattern(move.night)
    if home == move.to { fail Refusal.already_there(move.night) }
  }
}

spec fn has_room(agreements: [Agreement], terms: Terms) -> Bool {
  not shuts_a_home_out(impact.supposing(agreements, terms), terms)
    and if terms is :holiday(it) and it.timing is not :once(_) {
      range_list(0, agreements.size).sum(i => yearly_nights_at(agreements, i)) + it.nights <= 150
    }
}

spec fn yearly_nights_at(agreements: [Agreement], position: Int) -> Int {
  has_ending = agreements.any(it => it.terms is :holiday_end(end) and end.holiday == position)
  some(:holiday(holiday)) = agreements.get(position)?.terms else return 0
  if has_ending or holiday.timing is :once(_) { 0 } else { holiday.nights }
}

// This is checked again on accepting, since other agreements may have used up the room.
fn check_room(agreements: [Agreement], terms: Terms) {
  claim succeeds == has_room(agreements, terms)

  if terms is :holiday(it) and it.is_yearly() {
    total = yearly_nights(agreements) + it.nights
    if total > max_yearly_nights { fail Refusal.too_many_yearly_nights(total) }
  }

  if impact.is_endless(agreements, terms) { fail Refusal.endless_stay }
}

fn yearly_nights(agreements: [Agreement]) -> Int {
  claim result == range_list(0, agreements.size).sum(i => yearly_nights_at(agreements, i))

  var total = 0
  for i, agreed in agreements {
    if agreed.terms is :holiday(it)
        and it.is_yearly()
        and schedule.ended_from(agreements, i) is none {
      total += it.nights
    }
  }

  total
}

fn has_turn(agreements: [Agreement], end: HolidayEnd) -> Bool {
  claim result == is_a_remaining_turn(agreements, end)

  schedule.remaining_turns(agreements, end.holiday, end.from, 1).any(it => it.first == end.from)
}

fn has_begun(agreements: [Agreement], night: Date) -> Bool {
  agreements.any(it => it.terms is :pattern(pattern) and pattern.starts <= night)
}

// A first pattern may start in the past, since no night has a home yet.
fn is_too_late(agreements: [Agreement], terms: Terms, today: Date) -> Bool {
  not agreements.is_empty() and terms.first_night() < today
}

pub fn Plan.accept(edit self, id: Int, parent: Home, reply: Note, today: Date) {
  // The other parent can accept an open proposal in time if there's room for it, and nobody else
  // ever can.
  claim succeeds
    == ((old @proposals).get(id) is some(it)
      and it.closing is none
      and it.author != parent
      and has_room(old @agreements, it.terms)
      and ((old @agreements).is_empty() or today <= it.terms.first_night()))
  claim if fails { identical(self, old self) }

  // The record says what was agreed, who proposed it and when.
  claim if succeeds and (old @proposals).get(id) is some(it) {
    @agreements
        == old @agreements
          + [Agreement { terms: it.terms, proposed_by: it.author, agreed_on: today }]
      and @has_closed(old self, id, :agreed, today, reply)
  }

  // A swap takes effect whole, and moves no other night.
  claim if succeeds and (old @proposals)[id].terms is :swap(moves) {
    every move in moves { home_on(@agreements, move.night) == move.to }
  }

  claim if succeeds and (old @proposals)[id].terms is :swap(moves) {
    every night: Date {
      if moves.all(move => move.night != night) {
        home_on(@agreements, night) == home_on(old @agreements, night)
      }
    }
  }

  // A pattern decides every night from its first, apart from those of swaps and holidays.
  claim if succeeds and (old @proposals)[id].terms is :pattern(pattern) {
    every night: Date {
      if night < pattern.starts
          or is_swapped(old @agreements, night)
          or is_in_a_holiday(old @agreements, night) {
        home_on(@agreements, night) == home_on(old @agreements, night)
      } else {
        home_on(@agreements, night) == pattern.home_on(night)
      }
    }
  }

  // A holiday decides each of its nights that no swap has, and moves no other.
  claim if succeeds and (old @proposals)[id].terms is :holiday(holiday) {
    every night: Date {
      if holiday.home_on(night) is none or is_swapped(old @agreements, night) {
        home_on(@agreements, night) == home_on(old @agreements, night)
      } else {
        home_on(@agreements, night) == holiday.home_on(night)
      }
    }
  }

  // An ending moves no night outside the turns that it takes away.
  claim if succeeds and (old @proposals)[id].terms is :holiday_end(end) {
    every night: Date {
      if night < end.from or not holds(old @agreements, end.holiday, night) {
        home_on(@agreements, night) == home_on(old @agreements, night)
      }
    }
  }

  // The record of where the children have already slept is never rewritten.
  claim every night: Date {
    if night < today and home_on(old @agreements, night) is some(home) {
      home_on(@agreements, night) == home
    }
  }

  // Any other open swap lapses if one of its nights has changed, and otherwise stays open.
  claim @proposals.size == (old @proposals).size
  claim every i in 0..@proposals.size {
    if i != id
        and (old @proposals)[i].closing is none
        and (old @proposals)[i].terms is :swap(moves) {
      if any move in moves {
        home_on(@agreements, move.night) != home_on(old @agreements, move.night)
      } {
        @has_closed(old self, i, :lapsed, today, "")
      } else {
        @proposals[i] == (old @proposals)[i]
      }
    }
  }

  // Any other open pattern lapses if a pattern was accepted, and otherwise stays open.
  claim every i in 0..@proposals.size {
    if succeeds
        and i != id
        and (old @proposals)[i].closing is none
        and (old @proposals)[i].terms is :pattern(_) {
      if (old @proposals)[id].terms is :pattern(_) {
        @has_closed(old self, i, :lapsed, today, "")
      } else {
        @proposals[i] == (old @proposals)[i]
      }
    }
  }

  // A waiting holiday never lapses, and an ending lapses just if one of the same holiday is
  // accepted.
  claim every i, was in old @proposals {
    if i != id and was.terms is :holiday(_) { @proposals[i] == was }
  }

  claim every i, was in old @proposals {
    if succeeds and i != id and was.closing is none and was.terms is :holiday_end(end) {
      if (old @proposals)[id].terms is :holiday_end(agreed) and agreed.holiday == end.holiday {
        @has_closed(old self, i, :lapsed, today, "")
      } else {
        @proposals[i] == was
      }
    }
  }

  // What has closed stays closed, so a swap stays lapsed even if its nights move back.
  claim every i in 0..@proposals.size {
    if (old @proposals)[i].closing is not none { @proposals[i] == (old @proposals)[i] }
  }

  accepted = @acceptable(id, parent, today)
  before = copy @agreements
  lapse = @closing(:lapsed, today)
  @proposals[id].closing = @closing(:agreed, today, reply)
  add_agreement(edit @agreements, Agreement {
    terms: accepted.terms,
    proposed_by: accepted.author,
    agreed_on: today,
  })

  for edit other in @proposals {
    if other.is_open() and is_overtaken(other.terms, accepted.terms, before, @agreements) {
      other.closing = lapse
    }
  }
}

fn Plan.acceptable(self, id: Int, parent: Home, today: Date) -> Proposal {
  found = @open_proposal(id)
  if found.author == parent { fail Refusal.own_proposal }
  if is_too_late(@agreements, found.terms, today) { fail Refusal.closed(:expired) }
  check_room(@agreements, found.terms)
  found
}

fn add_agreement(edit agreements: List<Agreement>, added: Agreement) {
  claim agreements == old agreements + [added]
  claim every night: Date {
    if added.terms is not :holiday_end(_) and added.terms.home_on(night) is none {
      home_on(agreements, night) == home_on(old agreements, night)
    }
  }

  claim every night: Date {
    if night < added.terms.first_night() {
      home_on(agreements, night) == home_on(old agreements, night)
    }
  }

  claim if added.terms is :swap(moves) {
    every move in moves { home_on(agreements, move.night) == move.to }
  }

  claim if added.terms is :pattern(pattern) {
    every night: Date {
      if night < pattern.starts
          or is_swapped(old agreements, night)
          or is_in_a_holiday(old agreements, night) {
        home_on(agreements, night) == home_on(old agreements, night)
      } else {
        home_on(agreements, night) == pattern.home_on(night)
      }
    }
  }

  claim if added.terms is :holiday(holiday) {
    every night: Date {
      if holiday.home_on(night) is none or is_swapped(old agreements, night) {
        home_on(agreements, night) == home_on(old agreements, night)
      } else {
        home_on(agreements, night) == holiday.home_on(night)
      }
    }
  }

  claim if added.terms is :holiday_end(end) {
    every night: Date {
      if night < end.from or not holds(old agreements, end.holiday, night) {
        home_on(agreements, night) == home_on(old agreements, night)
      }
    }
  }

  agreements.push(added)
}

fn is_overtaken(waiting: Terms, accepted: Terms, before: [Agreement], after: [Agreement]) -> Bool {
  match waiting {
    :pattern(_) => accepted is :pattern(_)
    :swap(moves) => moves.any(move => home_on(before, move.night) != home_on(after, move.night))
    :holiday(_) => false
    :holiday_end(end) => accepted is :holiday_end(rival) and rival.holiday == end.holiday
  }
}

// A proposal that has closed keeps the figures that it had then.
pub fn Plan.impact_of(self, made: Proposal) -> Impact {
  count = made.closing?.agreements_before else @agreements.size
  impact.to_show(@agreements[..count], made.terms)
}

// `obstacle` is why the proposal would be passed over.
pub data Forecast { id: Int, impact: Impact, obstacle: Refusal? }

// What accepting all would do with each proposal that's waiting for this parent, oldest first.
// Agreeing one can change the figures of the next, so each is measured as it would be in its turn.
pub fn Plan.forecast(self, parent: Home, today: Date) -> List<Forecast> {
  var supposed = copy self, forecasts = List<Forecast>()
  for id, made in @proposals {
    if not made.is_open() or made.author == parent { continue }
    var obstacle: Refusal? = none
    supposed.accept(id, parent, "", today) catch refusal { obstacle = refusal }
    forecasts.push(Forecast { id, impact: supposed.impact_of(supposed.proposals[id]), obstacle })
  }

  forecasts
}

// What a parent was shown of one forecast.
pub data Listing { impact: Impact, has_obstacle: Bool }

// The proposals' ids, oldest first.
pub data Tally { agreed: List<Int> = [], passed_over: List<(Int, Refusal)> = [] }

// Accepts each listed proposal that still does just what it was listed as doing. They're by id.
pub fn Plan.accept_all(
  edit self,
  listed: Map<Int, Listing>,
  parent: Home,
  reply: Note,
  today: Date,
) -> Tally {
  // It agrees only what was listed, was still open and is the other parent's.
  claim every id in result.agreed {
    listed.has(id)
      and (old @proposals).get(id) is some(was)
      and was.closing is none
      and was.author != parent
  }

  // It agrees them oldest first, so none twice, and adds just one agreement for each.
  claim every i in 1..result.agreed.size { result.agreed[i - 1] < result.agreed[i] }
  claim @adds_just(old self, result.agreed, today)

  // Each has the reply, and nothing else is changed but by lapsing. So nothing is declined.
  claim @has_only_agreed(old self, result.agreed, today, reply)

  // Each is agreed on the figures and warnings that were listed, counting all agreed before it.
  claim @keeps_to(listed, result.agreed)

  // Each that was listed is accounted for.
  claim every id in 0..@proposals.size {
    if listed.has(id) {
      result.agreed.has(id) != result.passed_over.any(it => it.0 == id)
    }
  }

  var tally = Tally {}
  for id in 0..@proposals.size {
    invariant every done in tally.agreed {
      done < id
        and listed.has(done)
        and (old @proposals).get(done) is some(was)
        and was.closing is none
        and was.author != parent
    }

    invariant every it in tally.passed_over { it.0 < id }
    invariant every i in 1..tally.agreed.size { tally.agreed[i - 1] < tally.agreed[i] }
    invariant @adds_just(old self, tally.agreed, today)
    invariant @has_only_agreed(old self, tally.agreed, today, reply)
    invariant @keeps_to(listed, tally.agreed)
    invariant every done in 0..id {
      if listed.has(done) {
        tally.agreed.has(done) != tally.passed_over.any(it => it.0 == done)
      }
    }

    listing = listed.get(id) else continue
    @accept_as_listed(id, listing, parent, reply, today) catch refusal {
      tally.passed_over.push((id, refusal))
      continue
    }

    tally.agreed.push(id)
  }

  tally
}

// A parent who was told that a proposal would be passed over hasn't agreed to it, even if its
// obstacle has since gone.
fn Plan.accept_as_listed(
  edit self,
  id: Int,
  listing: Listing,
  parent: Home,
  reply: Note,
  today: Date,
) {
  // It's passed over just if it couldn't be accepted by itself, or isn't as it was listed.
  claim succeeds
    == ((old @proposals).get(id) is some(it)
      and it.closing is none
      and it.author != parent
      and has_room(old @agreements, it.terms)
      and ((old @agreements).is_empty() or today <= it.terms.first_night())
      and not listing.has_obstacle
      and listing.impact.reads_like(impact.to_show(old @agreements, it.terms)))
  claim if fails { identical(self, old self) }
  claim if succeeds {
    @adds_just(old self, [id], today) and @has_only_agreed(old self, [id], today, reply)
  }

  // This comes first so that a withdrawal or a lapse gets its own explanation.
  found = @acceptable(id, parent, today)
  if listing.has_obstacle or not listing.impact.reads_like(@impact_of(found)) {
    fail Refusal.not_as_listed
  }

  @accept(id, parent, reply, today)
}

pub fn Plan.decline(edit self, id: Int, parent: Home, reply: Note, today: Date) {
  claim succeeds
    == ((old @proposals).get(id) is some(it) and it.closing is none and it.author != parent)
  claim @agreements == old @agreements
  claim if fails { identical(self, old self) }
  claim if succeeds { @has_only_closed(old self, id, :declined, today, reply) }

  if @open_proposal(id).author == parent { fail Refusal.own_proposal }
  @proposals[id].closing = @closing(:declined, today, reply)
}

pub fn Plan.withdraw(edit self, id: Int, parent: Home, today: Date) {
  claim succeeds
    == ((old @proposals).get(id) is some(it) and it.closing is none and it.author == parent)
  claim @agreements == old @agreements
  claim if fails { identical(self, old self) }
  claim if succeeds { @has_only_closed(old self, id, :withdrawn, today, "") }

  if @open_proposal(id).author != parent { fail Refusal.not_own_proposal }
  @proposals[id].closing = @closing(:withdrawn, today)
}

// Closes an open proposal, because this parent is making another in its place.
pub fn Plan.make_way(edit self, id: Int, parent: Home, today: Date) {
  claim succeeds == ((old @proposals).get(id) is some(it) and it.closing is none)
  claim @agreements == old @agreements
  claim if fails { identical(self, old self) }
  claim if succeeds {
    outcome: Outcome = if (old @proposals)[id].author == parent { :withdrawn } else { :declined }
    @has_only_closed(old self, id, outcome, today, "")
  }

  if @open_proposal(id).author == parent {
    @withdraw(id, parent, today)
  } else {
    @decline(id, parent, "", today)
  }
}

// Closes each proposal whose first night has passed. This runs whenever a plan is read, so nothing
// depends on a job having run at midnight.
pub fn Plan.expire(edit self, today: Date) {
  claim @agreements == old @agreements
  claim @proposals.size == (old @proposals).size
  claim every i, was in old @proposals {
    if was.closing is none and not @agreements.is_empty() and was.terms.first_night() < today {
      @has_closed(old self, i, :expired, was.terms.first_night(), "")
    } else {
      @proposals[i] == was
    }
  }

  for edit waiting in @proposals {
    if waiting.is_open() and is_too_late(@agreements, waiting.terms, today) {
      date = waiting.terms.first_night()
      waiting.closing = Closing { outcome: :expired, date, agreements_before: @agreements.size }
    }
  }
}

fn Plan.open_proposal(self, id: Int) -> Proposal {
  found = @proposals.get(id) else fail Refusal.unknown
  if found.closing is some(closing) { fail Refusal.closed(closing.outcome) }
  found
}

fn Plan.closing(self, outcome: Outcome, date: Date, reply: Note = "") -> Closing {
  Closing { outcome, date, agreements_before: @agreements.size, reply }
}

// The proposal has been given this closing, and is otherwise as it was.
spec fn Plan.has_closed(
  self,
  was: Plan,
  id: Int,
  outcome: Outcome,
  date: Date,
  reply: Str,
) -> Bool {
  @proposals.get(id) is some(now)
    and was.proposals.get(id) == Proposal { ..now, closing: none }
    and now.closing is some(closing)
    and closing.outcome == outcome
    and closing.date == date
    and closing.agreements_before == was.agreements.size
    and closing.reply == reply
}

// The same, and no other proposal has been added, removed, changed or reopened.
spec fn Plan.has_only_closed(
  self,
  was: Plan,
  id: Int,
  outcome: Outcome,
  date: Date,
  reply: Str,
) -> Bool {
  @has_closed(was, id, outcome, date, reply)
    and @proposals.size == was.proposals.size
    and every i, other in was.proposals { i == id or @proposals[i] == other }
}

// The agreements are those that there were, and then one for each of these proposals.
spec fn Plan.adds_just(self, was: Plan, ids: [Int], today: Date) -> Bool {
  @agreements.size == was.agreements.size + ids.size
    and (every i, agreed in was.agreements { @agreements[i] == agreed })
    and every i, id in ids {
      was.proposals.get(id) is some(it)
        and @agreements[was.agreements.size + i]
          == Agreement { terms: it.terms, proposed_by: it.author, agreed_on: today }
    }
}

// These proposals have been agreed with this reply. Any other is as it was, or was open and has
// lapsed.
spec fn Plan.has_only_agreed(self, was: Plan, ids: [Int], today: Date, reply: Str) -> Bool {
  @proposals.size == was.proposals.size and every id, now in @proposals {
    if not ids.has(id) and now == was.proposals[id] {
      true
    } else {
      was.proposals[id] == Proposal { ..now, closing: none }
        and now.closing is some(closing)
        and closing.date == today
        and if ids.has(id) {
          closing.outcome is :agreed and closing.reply == reply
        } else {
          closing.outcome is :lapsed
        }
    }
  }
}

// The latest agreements are these proposals', and each did just what it was listed as doing.
spec fn Plan.keeps_to(self, listed: Map<Int, Listing>, ids: [Int]) -> Bool {
  ids.size <= @agreements.size and every i, id in ids {
    position = @agreements.size - ids.size + i
    listed.get(id) is some(it)
      and not it.has_obstacle
      and it.impact.reads_like(impact.to_show(@agreements[..position], @agreements[position].terms))
  }
}
