// The steps by which two parents get from proposals to agreements. There's no storage or clock
// here, so each rule is claimed for every history and every date.
import time { Date }
import ../share/homes { Home }
import ../share/impact { Impact }
import ../share/schedule { Agreement, Terms, home_on }
import ./proposal { Closing, Note, Outcome, Proposal }
import ./refusals { Refusal }
import ./terms_limits
import ./terms_meaning { can_apply, has_room, overtakes, takes_effect }
import ./terms_proof { agreeing_takes_effect }

part plan_accept_all, plan_meaning

// Every open swap is checked at every write, and is listed on the other parent's first screen.
pub const max_open_proposals = 20

// A proposal's id is its position.
pub data Plan { proposals: List<Proposal> = [], agreements: List<Agreement> = [] }

// Returns the new proposal's id.
pub fn Plan.propose(edit self, author: Home, terms: Terms, note: Note, today: Date) -> Int {
  // The 20 is written out, so that the claim would catch a slip in the constant too.
  claim succeeds
    == (can_apply(old @agreements, terms, today)
      and has_room(old @agreements, terms)
      and (old @proposals).count(it => it.closing is none and it.author == author) < 20)
  claim if fails { identical(self, old self) }
  claim @agreements == old @agreements
  claim if succeeds {
    @proposals == old @proposals + [Proposal { author, terms, note, date: today }]
      and result == (old @proposals).size
  }

  claim if succeeds and terms is :swap(moves) {
    every move in moves { home_on(@agreements, move.night) == move.to.other() }
  }

  terms_limits.check_terms(@agreements, terms, today)
  terms_limits.check_room(@agreements, terms)
  if @proposals.count(it => it.is_open() and it.author == author) >= max_open_proposals {
    fail Refusal.too_many_open
  }

  @proposals.push(Proposal { author, terms, note, date: today })
  @proposals.size - 1
}

pub fn Plan.accept(edit self, id: Int, parent: Home, reply: Note, today: Date) {
  claim succeeds == (old self).can_accept(id, parent, today)
  claim if fails { identical(self, old self) }

  // The record says what was agreed, who proposed it and when.
  claim if succeeds and (old @proposals).get(id) is some(it) {
    @agreements
        == old @agreements
          + [Agreement { terms: it.terms, proposed_by: it.author, agreed_on: today }]
      and @has_closed(old self, id, :agreed, today, reply)
  }

  claim if succeeds {
    every night: Date {
      takes_effect((old @proposals)[id].terms, night, old @agreements, @agreements)
    }
  }

  claim if succeeds { @lapses_just_the_overtaken(old self, id, today) }

  // The record of where the children have already slept is never rewritten.
  claim every night: Date {
    if night < today and home_on(old @agreements, night) is some(home) {
      home_on(@agreements, night) == home
    }
  }

  accepted = @acceptable(id, parent, today)
  before = copy @agreements
  lapse = @closing(:lapsed, today)
  @proposals[id].closing = @closing(:agreed, today, reply)
  @agreements.push(Agreement {
    terms: accepted.terms,
    proposed_by: accepted.author,
    agreed_on: today,
  })

  proof agreeing_takes_effect(accepted.terms, before, @agreements)
  for edit other in @proposals {
    if other.is_open() and is_overtaken(other.terms, accepted.terms, before, @agreements) {
      other.closing = lapse
    }
  }
}

fn Plan.acceptable(self, id: Int, parent: Home, today: Date) -> Proposal {
  found = @open_proposal(id)
  if found.author == parent { fail Refusal.own_proposal }
  if terms_limits.is_too_late(@agreements, found.terms, today) { fail Refusal.closed(:expired) }
  terms_limits.check_room(@agreements, found.terms)
  found
}

fn is_overtaken(waiting: Terms, accepted: Terms, before: [Agreement], after: [Agreement]) -> Bool {
  match waiting {
    :pattern(_) => accepted is :pattern(_)
    :swap(moves) => moves.any(move => home_on(before, move.night) != home_on(after, move.night))
    :holiday(_) => false
    :holiday_end(end) => accepted is :holiday_end(rival) and rival.holiday == end.holiday
  }
}

// A proposal that has closed keeps the figures that it had then.
pub fn Plan.impact_of(self, made: Proposal) -> Impact {
  count = made.closing?.agreements_before else @agreements.size
  impact.of(@agreements[..count], made.terms)
}

pub fn Plan.decline(edit self, id: Int, parent: Home, reply: Note, today: Date) {
  claim succeeds
    == ((old @proposals).get(id) is some(it) and it.closing is none and it.author != parent)
  claim @agreements == old @agreements
  claim if fails { identical(self, old self) }
  claim if succeeds { @has_only_closed(old self, id, :declined, today, reply) }

  if @open_proposal(id).author == parent { fail Refusal.own_proposal }
  @proposals[id].closing = @closing(:declined, today, reply)
}

pub fn Plan.withdraw(edit self, id: Int, parent: Home, today: Date) {
  claim succeeds
    == ((old @proposals).get(id) is some(it) and it.closing is none and it.author == parent)
  claim @agreements == old @agreements
  claim if fails { identical(self, old self) }
  claim if succeeds { @has_only_closed(old self, id, :withdrawn, today, "") }

  if @open_proposal(id).author != parent { fail Refusal.not_own_proposal }
  @proposals[id].closing = @closing(:withdrawn, today)
}

// Closes an open proposal, because this parent is making another in its place.
pub fn Plan.make_way(edit self, id: Int, parent: Home, today: Date) {
  claim succeeds == ((old @proposals).get(id) is some(it) and it.closing is none)
  claim @agreements == old @agreements
  claim if fails { identical(self, old self) }
  claim if succeeds {
    outcome: Outcome = if (old @proposals)[id].author == parent { :withdrawn } else { :declined }
    @has_only_closed(old self, id, outcome, today, "")
  }

  if @open_proposal(id).author == parent {
    @withdraw(id, parent, today)
  } else {
    @decline(id, parent, "", today)
  }
}

// Closes each proposal whose first night has passed. This runs whenever a plan is read, so nothing
// depends on a job having run at midnight.
pub fn Plan.expire(edit self, today: Date) {
  claim @agreements == old @agreements
  claim @proposals.size == (old @proposals).size
  claim every i, was in old @proposals {
    if was.closing is none and not @agreements.is_empty() and was.terms.first_night() < today {
      @has_closed(old self, i, :expired, was.terms.first_night(), "")
    } else {
      @proposals[i] == was
    }
  }

  for edit waiting in @proposals {
    if waiting.is_open() and terms_limits.is_too_late(@agreements, waiting.terms, today) {
      date = waiting.terms.first_night()
      waiting.closing = Closing { outcome: :expired, date, agreements_before: @agreements.size }
    }
  }
}

fn Plan.open_proposal(self, id: Int) -> Proposal {
  found = @proposals.get(id) else fail Refusal.unknown
  if found.closing is some(closing) { fail Refusal.closed(closing.outcome) }
  found
}

fn Plan.closing(self, outcome: Outcome, date: Date, reply: Note = "") -> Closing {
  Closing { outcome, date, agreements_before: @agreements.size, reply }
}
