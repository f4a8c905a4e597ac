// How a saved plan may change. `State.rules` checks these on every write, so they also hold for a
// mutation that doesn't go through Plan's methods. They're written apart from those on purpose.
import time { Date }
import ../share/homes { Home }
import ../share/schedule { home_on }
import ./plan { Plan }
import ./proposal { Proposal }

// `parent` is the home of whoever made the change, or none if they aren't one of the parents.
pub data PlanChange { before: Plan, after: Plan, parent: Home?, today: Date }

pub fn PlanChange.keeps_history(self) -> Bool {
  (every i in 0..@before.agreements.size { @after.agreements.get(i) == @before.agreements[i] })
    and every i in 0..@before.proposals.size {
      @after.proposals.get(i) is some(now) and is_same_or_ended(@before.proposals[i], now)
    }
}

fn is_same_or_ended(was: Proposal, now: Proposal) -> Bool {
  was == now or was == Proposal { ..now, ending: none }
}

pub fn PlanChange.is_by_the_right_parent(self) -> Bool {
  home = @parent else return false
  (every i in @before.proposals.size..@after.proposals.size { @after.proposals[i].author == home })
    and @just_ended().all(ended => match ended.ending?.outcome {
      some(:agreed) | some(:declined) => ended.author != home
      some(:withdrawn) => ended.author == home
      else => true
    })
}

pub fn PlanChange.agrees_what_was_accepted(self) -> Bool {
  accepted = @just_ended().filter(ended => ended.ending?.outcome == :agreed)
  @after.agreements.map(it => it.terms)
    == @before.agreements.map(it => it.terms) + accepted.map(it => it.terms)
}

pub fn PlanChange.leaves_the_past_alone(self) -> Bool {
  every i in max(1, @before.agreements.size)..@after.agreements.size {
    @today <= @after.agreements[i].terms.first_night()
  }
}

// A swap moves each night away from the home that it had when the swap was proposed.
pub fn PlanChange.leaves_no_stale_swap_open(self) -> Bool {
  @after.proposals.filter(it => it.is_open()).all(waiting => {
    :swap(moves) = waiting.terms else return true
    moves.all(move => home_on(@after.agreements, move.night) == move.to.other())
  })
}

fn PlanChange.just_ended(self) -> List<Proposal> {
  var ended = List<Proposal>()
  for i, now in @after.proposals {
    if not now.is_open() and @before.proposals.get(i) != now { ended.push(now) }
  }

  ended
}
