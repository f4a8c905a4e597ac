// What the steps are proved to do to a plan. Don't have this share code with them.
part of plan

// The other parent can accept an open proposal in time if there's room for it, and nobody else ever
// can.
spec fn Plan.can_accept(self, id: Int, parent: Home, today: Date) -> Bool {
  @proposals.get(id) is some(it)
    and it.closing is none
    and it.author != parent
    and has_room(@agreements, it.terms)
    and (@agreements.is_empty() or today <= it.terms.first_night())
}

// Each other open proposal has lapsed if the accepted one overtakes it, and the rest are as they
// were. What has closed stays closed, so a swap stays lapsed even if its nights move back.
spec fn Plan.lapses_just_the_overtaken(self, was: Plan, accepted: Int, today: Date) -> Bool {
  @proposals.size == was.proposals.size and every i, other in was.proposals {
    if i != accepted {
      if other.closing is none
          and overtakes(was.proposals[accepted].terms, other.terms, was.agreements, @agreements) {
        @has_closed(was, i, :lapsed, today, "")
      } else {
        @proposals[i] == other
      }
    }
  }
}

// The proposal has been given this closing, and is otherwise as it was.
spec fn Plan.has_closed(
  self,
  was: Plan,
  id: Int,
  outcome: Outcome,
  date: Date,
  reply: Str,
) -> Bool {
  @proposals.get(id) is some(now)
    and was.proposals.get(id) == Proposal { ..now, closing: none }
    and now.closing is some(closing)
    and closing.outcome == outcome
    and closing.date == date
    and closing.agreements_before == was.agreements.size
    and closing.reply == reply
}

// The same, and no other proposal has been added, removed, changed or reopened.
spec fn Plan.has_only_closed(
  self,
  was: Plan,
  id: Int,
  outcome: Outcome,
  date: Date,
  reply: Str,
) -> Bool {
  @has_closed(was, id, outcome, date, reply)
    and @proposals.size == was.proposals.size
    and every i, other in was.proposals { i == id or @proposals[i] == other }
}

// The agreements are those that there were, and then one for each of these proposals.
spec fn Plan.adds_just(self, was: Plan, ids: [Int], today: Date) -> Bool {
  @agreements.size == was.agreements.size + ids.size
    and (every i, agreed in was.agreements { @agreements[i] == agreed })
    and every i, id in ids {
      was.proposals.get(id) is some(it)
        and @agreements[was.agreements.size + i]
          == Agreement { terms: it.terms, proposed_by: it.author, agreed_on: today }
    }
}

// These proposals have been agreed with this reply. Any other is as it was, or was open and has
// lapsed.
spec fn Plan.has_only_agreed(self, was: Plan, ids: [Int], today: Date, reply: Str) -> Bool {
  @proposals.size == was.proposals.size and every id, now in @proposals {
    if not ids.has(id) and now == was.proposals[id] {
      true
    } else {
      was.proposals[id] == Proposal { ..now, closing: none }
        and now.closing is some(closing)
        and closing.date == today
        and if ids.has(id) {
          closing.outcome is :agreed and closing.reply == reply
        } else {
          closing.outcome is :lapsed
        }
    }
  }
}

// The latest agreements are these proposals', and each did just what it was listed as doing.
spec fn Plan.keeps_to(self, listed: Map<Int, Listing>, ids: [Int]) -> Bool {
  ids.size <= @agreements.size and every i, id in ids {
    position = @agreements.size - ids.size + i
    listed.get(id) is some(it)
      and not it.has_obstacle
      and it.impact.reads_like(impact.of(@agreements[..position], @agreements[position].terms))
  }
}
