// The steps by which two parents get from proposals to agreements. There's no storage or clock
// here, so each rule is claimed for every history and every date.
import time { Date }
import ../share/figures_meaning { holds, is_in_a_holiday, is_swapped }
import ../share/homes { Home }
import ../share/impact { Impact }
import ../share/schedule { Agreement, Terms, home_on }
import ./proposal { Closing, Note, Outcome, Proposal }
import ./refusals { Refusal }
import ./terms_limits
import ./terms_meaning { can_apply, has_room }

part plan_accept_all, plan_meaning

// Every open swap is checked at every write, and is listed on the other parent's first screen.
pub const max_open_proposals = 20

// A proposal's id is its position.
pub data Plan { proposals: List<Proposal> = [], agreements: List<Agreement> = [] }

// Returns the new proposal's id.
pub fn Plan.propose(edit self, author: Home, terms: Terms, note: Note, today: Date) -> Int {
  // The claims take their limits from NOTES.md, so that they'd catch a slip in a constant too.
  claim succeeds
    == (can_apply(old @agreements, terms, today)
      and has_room(old @agreements, terms)
      and (old @proposals).count(it => it.closing is none and it.author == author) < 20)
  claim if fails { identical(self, old self) }
  claim @agreements == old @agreements
  claim if succeeds {
    @proposals == old @proposals + [Proposal { author, terms, note, date: today }]
      and result == (old @proposals).size
  }

  claim if succeeds and terms is :swap(moves) {
    every move in moves { home_on(@agreements, move.night) == move.to.other() }
  }

  terms_limits.check_terms(@agreements, terms, today)
  terms_limits.check_room(@agreements, terms)
  if @proposals.count(it => it.is_open() and it.author == author) >= max_open_proposals {
    fail Refusal.too_many_open
  }

  @proposals.push(Proposal { author, terms, note, date: today })
  @proposals.size - 1
}

pub fn Plan.accept(edit self, id: Int, parent: Home, reply: Note, today: Date) {
  // The other parent can accept an open proposal in time if there's room for it, and nobody else
  // ever can.
  claim succeeds
    == ((old @proposals).get(id) is some(it)
      and it.closing is none
      and it.author != parent
      and has_room(old @agreements, it.terms)
      and ((old @agreements).is_empty() or today <= it.terms.first_night()))
  claim if fails { identical(self, old self) }

  // The record says what was agreed, who proposed it and when.
  claim if succeeds and (old @proposals).get(id) is some(it) {
    @agreements
        == old @agreements
          + [Agreement { terms: it.terms, proposed_by: it.author, agreed_on: today }]
      and @has_closed(old self, id, :agreed, today, reply)
  }

  // A swap takes effect whole, and moves no other night.
  claim if succeeds and (old @proposals)[id].terms is :swap(moves) {
    every move in moves { home_on(@agreements, move.night) == move.to }
  }

  claim if succeeds and (old @proposals)[id].terms is :swap(moves) {
    every night: Date {
      if moves.all(move => move.night != night) {
        home_on(@agreements, night) == home_on(old @agreements, night)
      }
    }
  }

  // A pattern decides every night from its first, apart from those of swaps and holidays.
  claim if succeeds and (old @proposals)[id].terms is :pattern(pattern) {
    every night: Date {
      if night < pattern.starts
          or is_swapped(old @agreements, night)
          or is_in_a_holiday(old @agreements, night) {
        home_on(@agreements, night) == home_on(old @agreements, night)
      } else {
        home_on(@agreements, night) == pattern.home_on(night)
      }
    }
  }

  // A holiday decides each of its nights that no swap has, and moves no other.
  claim if succeeds and (old @proposals)[id].terms is :holiday(holiday) {
    every night: Date {
      if holiday.home_on(night) is none or is_swapped(old @agreements, night) {
        home_on(@agreements, night) == home_on(old @agreements, night)
      } else {
        home_on(@agreements, night) == holiday.home_on(night)
      }
    }
  }

  // An ending moves no night outside the turns that it takes away.
  claim if succeeds and (old @proposals)[id].terms is :holiday_end(end) {
    every night: Date {
      if night < end.from or not holds(old @agreements, end.holiday, night) {
        home_on(@agreements, night) == home_on(old @agreements, night)
      }
    }
  }

  // The record of where the children have already slept is never rewritten.
  claim every night: Date {
    if night < today and home_on(old @agreements, night) is some(home) {
      home_on(@agreements, night) == home
    }
  }

  // Any other open swap lapses if one of its nights has changed, and otherwise stays open.
  claim @proposals.size == (old @proposals).size
  claim every i in 0..@proposals.size {
    if i != id
        and (old @proposals)[i].closing is none
        and (old @proposals)[i].terms is :swap(moves) {
      if any move in moves {
        home_on(@agreements, move.night) != home_on(old @agreements, move.night)
      } {
        @has_closed(old self, i, :lapsed, today, "")
      } else {
        @proposals[i] == (old @proposals)[i]
      }
    }
  }

  // Any other open pattern lapses if a pattern was accepted, and otherwise stays open.
  claim every i in 0..@proposals.size {
    if succeeds
        and i != id
        and (old @proposals)[i].closing is none
        and (old @proposals)[i].terms is :pattern(_) {
      if (old @proposals)[id].terms is :pattern(_) {
        @has_closed(old self, i, :lapsed, today, "")
      } else {
        @proposals[i] == (old @proposals)[i]
      }
    }
  }

  // A waiting holiday never lapses, and an ending lapses just if one of the same holiday is
  // accepted.
  claim every i, was in old @proposals {
    if i != id and was.terms is :holiday(_) { @proposals[i] == was }
  }

  claim every i, was in old @proposals {
    if succeeds and i != id and was.closing is none and was.terms is :holiday_end(end) {
      if (old @proposals)[id].terms is :holiday_end(agreed) and agreed.holiday == end.holiday {
        @has_closed(old self, i, :lapsed, today, "")
      } else {
        @proposals[i] == was
      }
    }
  }

  // What has closed stays closed, so a swap stays lapsed even if its nights move back.
  claim every i in 0..@proposals.size {
    if (old @proposals)[i].closing is not none { @proposals[i] == (old @proposals)[i] }
  }

  accepted = @acceptable(id, parent, today)
  before = copy @agreements
  lapse = @closing(:lapsed, today)
  @proposals[id].closing = @closing(:agreed, today, reply)
  add_agreement(edit @agreements, Agreement {
    terms: accepted.terms,
    proposed_by: accepted.author,
    agreed_on: today,
  })

  for edit other in @proposals {
    if other.is_open() and is_overtaken(other.terms, accepted.terms, before, @agreements) {
      other.closing = lapse
    }
  }
}

fn Plan.acceptable(self, id: Int, parent: Home, today: Date) -> Proposal {
  found = @open_proposal(id)
  if found.author == parent { fail Refusal.own_proposal }
  if terms_limits.is_too_late(@agreements, found.terms, today) { fail Refusal.closed(:expired) }
  terms_limits.check_room(@agreements, found.terms)
  found
}

fn add_agreement(edit agreements: List<Agreement>, added: Agreement) {
  claim agreements == old agreements + [added]
  claim every night: Date {
    if added.terms is not :holiday_end(_) and added.terms.home_on(night) is none {
      home_on(agreements, night) == home_on(old agreements, night)
    }
  }

  claim every night: Date {
    if night < added.terms.first_night() {
      home_on(agreements, night) == home_on(old agreements, night)
    }
  }

  claim if added.terms is :swap(moves) {
    every move in moves { home_on(agreements, move.night) == move.to }
  }

  claim if added.terms is :pattern(pattern) {
    every night: Date {
      if night < pattern.starts
          or is_swapped(old agreements, night)
          or is_in_a_holiday(old agreements, night) {
        home_on(agreements, night) == home_on(old agreements, night)
      } else {
        home_on(agreements, night) == pattern.home_on(night)
      }
    }
  }

  claim if added.terms is :holiday(holiday) {
    every night: Date {
      if holiday.home_on(night) is none or is_swapped(old agreements, night) {
        home_on(agreements, night) == home_on(old agreements, night)
      } else {
        home_on(agreements, night) == holiday.home_on(night)
      }
    }
  }

  claim if added.terms is :holiday_end(end) {
    every night: Date {
      if night < end.from or not holds(old agreements, end.holiday, night) {
        home_on(agreements, night) == home_on(old agreements, night)
      }
    }
  }

  agreements.push(added)
}

fn is_overtaken(waiting: Terms, accepted: Terms, before: [Agreement], after: [Agreement]) -> Bool {
  match waiting {
    :pattern(_) => accepted is :pattern(_)
    :swap(moves) => moves.any(move => home_on(before, move.night) != home_on(after, move.night))
    :holiday(_) => false
    :holiday_end(end) => accepted is :holiday_end(rival) and rival.holiday == end.holiday
  }
}

// A proposal that has closed keeps the figures that it had then.
pub fn Plan.impact_of(self, made: Proposal) -> Impact {
  count = made.closing?.agreements_before else @agreements.size
  impact.to_show(@agreements[..count], made.terms)
}

pub fn Plan.decline(edit self, id: Int, parent: Home, reply: Note, today: Date) {
  claim succeeds
    == ((old @proposals).get(id) is some(it) and it.closing is none and it.author != parent)
  claim @agreements == old @agreements
  claim if fails { identical(self, old self) }
  claim if succeeds { @has_only_closed(old self, id, :declined, today, reply) }

  if @open_proposal(id).author == parent { fail Refusal.own_proposal }
  @proposals[id].closing = @closing(:declined, today, reply)
}

pub fn Plan.withdraw(edit self, id: Int, parent: Home, today: Date) {
  claim succeeds
    == ((old @proposals).get(id) is some(it) and it.closing is none and it.author == parent)
  claim @agreements == old @agreements
  claim if fails { identical(self, old self) }
  claim if succeeds { @has_only_closed(old self, id, :withdrawn, today, "") }

  if @open_proposal(id).author != parent { fail Refusal.not_own_proposal }
  @proposals[id].closing = @closing(:withdrawn, today)
}

// Closes an open proposal, because this parent is making another in its place.
pub fn Plan.make_way(edit self, id: Int, parent: Home, today: Date) {
  claim succeeds == ((old @proposals).get(id) is some(it) and it.closing is none)
  claim @agreements == old @agreements
  claim if fails { identical(self, old self) }
  claim if succeeds {
    outcome: Outcome = if (old @proposals)[id].author == parent { :withdrawn } else { :declined }
    @has_only_closed(old self, id, outcome, today, "")
  }

  if @open_proposal(id).author == parent {
    @withdraw(id, parent, today)
  } else {
    @decline(id, parent, "", today)
  }
}

// Closes each proposal whose first night has passed. This runs whenever a plan is read, so nothing
// depends on a job having run at midnight.
pub fn Plan.expire(edit self, today: Date) {
  claim @agreements == old @agreements
  claim @proposals.size == (old @proposals).size
  claim every i, was in old @proposals {
    if was.closing is none and not @agreements.is_empty() and was.terms.first_night() < today {
      @has_closed(old self, i, :expired, was.terms.first_night(), "")
    } else {
      @proposals[i] == was
    }
  }

  for edit waiting in @proposals {
    if waiting.is_open() and terms_limits.is_too_late(@agreements, waiting.terms, today) {
      date = waiting.terms.first_night()
      waiting.closing = Closing { outcome: :expired, date, agreements_before: @agreements.size }
    }
  }
}

fn Plan.open_proposal(self, id: Int) -> Proposal {
  found = @proposals.get(id) else fail Refusal.unknown
  if found.closing is some(closing) { fail Refusal.closed(closing.outcome) }
  found
}

fn Plan.closing(self, outcome: Outcome, date: Date, reply: Note = "") -> Closing {
  Closing { outcome, date, agreements_before: @agreements.size, reply }
}
