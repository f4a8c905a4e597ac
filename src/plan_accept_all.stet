// Foretells what "Accept all" would do, and then does it, one `Plan.accept` at a time.
part of plan

// `obstacle` is why the proposal would be passed over.
pub data Forecast { id: Int, impact: Impact, obstacle: Refusal? }

// What accepting all would do with each proposal that's waiting for this parent, oldest first.
// Agreeing one can change the figures of the next, so each is measured as it would be in its turn.
pub fn Plan.forecast(self, parent: Home, today: Date) -> List<Forecast> {
  var supposed = copy self, forecasts = List<Forecast>()
  for id, made in @proposals {
    if not made.is_open() or made.author == parent { continue }
    var obstacle: Refusal? = none
    supposed.accept(id, parent, "", today) catch refusal { obstacle = refusal }
    forecasts.push(Forecast { id, impact: supposed.impact_of(supposed.proposals[id]), obstacle })
  }

  forecasts
}

// What a parent was shown of one forecast.
pub data Listing { impact: Impact, has_obstacle: Bool }

// The proposals' ids, oldest first.
pub data Tally { agreed: List<Int> = [], passed_over: List<(Int, Refusal)> = [] }

// Accepts each listed proposal that still does just what it was listed as doing. They're by id.
pub fn Plan.accept_all(
  edit self,
  listed: Map<Int, Listing>,
  parent: Home,
  reply: Note,
  today: Date,
) -> Tally {
  // It agrees only what was listed, was still open and is the other parent's.
  claim every id in result.agreed {
    listed.has(id)
      and (old @proposals).get(id) is some(was)
      and was.closing is none
      and was.author != parent
  }

  // It agrees them oldest first, so none twice, and adds just one agreement for each.
  claim every i in 1..result.agreed.size { result.agreed[i - 1] < result.agreed[i] }
  claim @adds_just(old self, result.agreed, today)

  // Each has the reply, and nothing else is changed but by lapsing. So nothing is declined.
  claim @has_only_agreed(old self, result.agreed, today, reply)

  // Each is agreed on the figures and warnings that were listed, counting all agreed before it.
  claim @keeps_to(listed, result.agreed)

  // Each that was listed is accounted for.
  claim every id in 0..@proposals.size {
    if listed.has(id) {
      result.agreed.has(id) != result.passed_over.any(it => it.0 == id)
    }
  }

  var tally = Tally {}
  for id in 0..@proposals.size {
    invariant every done in tally.agreed {
      done < id
        and listed.has(done)
        and (old @proposals).get(done) is some(was)
        and was.closing is none
        and was.author != parent
    }

    invariant every it in tally.passed_over { it.0 < id }
    invariant @has_only_agreed(old self, tally.agreed, today, reply)
    invariant @keeps_to(listed, tally.agreed)
    invariant every done in 0..id {
      if listed.has(done) {
        tally.agreed.has(done) != tally.passed_over.any(it => it.0 == done)
      }
    }

    listing = listed.get(id) else continue
    @accept_as_listed(id, listing, parent, reply, today) catch refusal {
      tally.passed_over.push((id, refusal))
      continue
    }

    tally.agreed.push(id)
  }

  tally
}

// A parent who was told that a proposal would be passed over hasn't agreed to it, even if its
// obstacle has since gone.
fn Plan.accept_as_listed(
  edit self,
  id: Int,
  listing: Listing,
  parent: Home,
  reply: Note,
  today: Date,
) {
  // It's passed over just if it couldn't be accepted by itself, or isn't as it was listed.
  claim succeeds
    == ((old self).can_accept(id, parent, today)
      and not listing.has_obstacle
      and listing.impact.reads_like(impact.of(old @agreements, (old @proposals)[id].terms)))
  claim if fails { identical(self, old self) }
  claim if succeeds {
    @adds_just(old self, [id], today) and @has_only_agreed(old self, [id], today, reply)
  }

  // This comes first so that a withdrawal or a lapse gets its own explanation.
  found = @acceptable(id, parent, today)
  if listing.has_obstacle or not listing.impact.reads_like(@impact_of(found)) {
    fail Refusal.not_as_listed
  }

  @accept(id, parent, reply, today)
}
