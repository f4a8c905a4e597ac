// How a saved plan may change. `State.rules` checks these on every write, so they also hold for a
// mutation that doesn't go through Plan's methods. They're written apart from those on purpose.
import time { Date }
import ../share/homes { Home }
import ../share/schedule { Agreement, Terms, home_on }
import ./plan { Plan }
import ./proposal { Outcome, Proposal }

// `parent` is the home of whoever made the change, or none if they aren't one of the parents.
pub data PlanChange { before: Plan, after: Plan, parent: Home?, today: Date }

// A write that agrees several things is checked as a run of writes that each agree one. Each step
// begins where the last ended, so it can do nothing that those writes couldn't.
pub fn PlanChange.each_step(self, check: fn(PlanChange)) {
  if @after.agreements.size <= @before.agreements.size + 1 { return check(self) }
  var step = PlanChange { before: Plan {}, after: @before, parent: @parent, today: @today }
  for count in @before.agreements.size + 1..=@after.agreements.size {
    next = if count == @after.agreements.size { copy @after } else { rewound(@after, count) }
    step.before = replace(edit step.after, next)
    check(step)
  }
}

// The plan as it was just after its first `count` agreements.
fn rewound(later: Plan, count: Int) -> Plan {
  var earlier = copy later
  earlier.agreements.truncate(count)
  for edit made in earlier.proposals {
    if made.closing is some(closing) and closing.agreements_before >= count { made.closing = none }
  }

  earlier
}

pub fn PlanChange.keeps_history(self) -> Bool {
  (every i in 0..@before.agreements.size { @after.agreements.get(i) == @before.agreements[i] })
    and every i in 0..@before.proposals.size {
      @after.proposals.get(i) is some(now) and is_same_or_closed(@before.proposals[i], now)
    }
}

fn is_same_or_closed(was: Proposal, now: Proposal) -> Bool {
  was == now or was == Proposal { ..now, closing: none }
}

pub fn PlanChange.is_by_the_right_parent(self) -> Bool {
  home = @parent else return false
  (every i in @before.proposals.size..@after.proposals.size { @after.proposals[i].author == home })
    and @just_closed().all(closed => match closed.closing?.outcome {
      some(:agreed) | some(:declined) => closed.author != home
      some(:withdrawn) => closed.author == home
      else => true
    })
}

// A step agrees one thing at most, since a second could be a swap that the first had made lapse.
pub fn PlanChange.agrees_what_was_accepted(self) -> Bool {
  accepted = @just_closed_as(:agreed)
    .map(it => Agreement { terms: it.terms, proposed_by: it.author, agreed_on: @today })
  accepted.size <= 1 and @after.agreements == @before.agreements + accepted
}

pub fn PlanChange.leaves_the_past_alone(self) -> Bool {
  every i in max(1, @before.agreements.size)..@after.agreements.size {
    @today <= @after.agreements[i].terms.first_night()
  }
}

// A swap moves each night away from the home that it had when the swap was proposed.
pub fn PlanChange.leaves_no_stale_swap_open(self) -> Bool {
  @after.proposals.filter(it => it.is_open()).all(waiting => {
    :swap(moves) = waiting.terms else return true
    moves.all(move => home_on(@after.agreements, move.night) == move.to.other())
  })
}

pub fn PlanChange.lapses_what_was_overtaken(self) -> Bool {
  @just_closed_as(:lapsed).all(it => @overtakes(it.terms)) and every i, was in @before.proposals {
    not (@after.proposals.get(i) is some(now) and now.is_open() and @overtakes(was.terms))
  }
}

fn PlanChange.overtakes(self, terms: Terms) -> Bool {
  if @after.agreements.size <= @before.agreements.size { return false }
  added = @after.agreements[@before.agreements.size..]
  match terms {
    :pattern(_) => added.any(it => it.terms is :pattern(_))
    :swap(moves) => moves.any(move => {
      home_on(@before.agreements, move.night) != home_on(@after.agreements, move.night)
    })
    :holiday(_) => false
    :holiday_end(end) =>
      added.any(it => it.terms is :holiday_end(agreed) and agreed.holiday == end.holiday)
  }
}

pub fn PlanChange.limits_yearly_holidays(self) -> Bool {
  var lengths = Map<Int, Int>()
  for position, agreed in @after.agreements {
    match agreed.terms {
      :holiday(it) if it.timing is not :once(_) => lengths[position] = it.nights
      :holiday_end(end) => _ = lengths.swap_remove(end.holiday)
      else => {}
    }
  }

  lengths.values().sum() <= 150
}

pub fn PlanChange.expires_only_what_is_late(self) -> Bool {
  @just_closed_as(:expired)
    .all(it => not @before.agreements.is_empty() and it.terms.first_night() < @today)
}

// A closing's `agreements_before` picks the figures that are shown for it ever after, and its reply
// is shown as the words of the parent who answered.
pub fn PlanChange.records_truly(self) -> Bool {
  (every i in @before.proposals.size..@after.proposals.size {
    @after.proposals[i].date == @today and @after.proposals[i].is_open()
  })
    and @just_closed().all(closed => {
      closing = closed.closing else return false
      date = if closing.outcome is :expired { closed.terms.first_night() } else { @today }
      closing.date == date
        and closing.agreements_before == @before.agreements.size
        and (closing.reply.is_empty() or closing.outcome is :agreed | :declined)
    })
}

fn PlanChange.just_closed_as(self, outcome: Outcome) -> List<Proposal> {
  @just_closed().filter(closed => closed.closing?.outcome == outcome)
}

fn PlanChange.just_closed(self) -> List<Proposal> {
  var closed = List<Proposal>()
  for i, now in @after.proposals {
    if not now.is_open() and @before.proposals.get(i) != now { closed.push(now) }
  }

  closed
}
