// What the editors for every kind of proposal share.
import router
import ../../share/schedule { Terms }
import ../../src/calendar { Calendar }
import ../../src/proposal { Note }
import ../../src/proposals { Listed }
import ./status

// An editor's basis is the earlier proposal that it started from, if any.
pub fn find_basis(history: [Listed], based_on: Int?) -> Listed? {
  history.first_where(it => it.id == based_on)
}

// An editor whose choice is in its address shows a suggestion until there's one there. That would
// follow the calendar, and change what's chosen, so this has it written to the address at once.
pub view KeepFirstChoice(is_only_suggested: Bool, on.keep) {
  task keep {
    run while is_only_suggested

    on.keep()
  }
}

pub view BasisNotice(ours: Calendar, basis: Listed?) {
  earlier = basis?.proposal else return

  <p class="alert" role="status">
    if earlier.closing is not none {
      "This starts from an earlier proposal. {status.sentence(earlier, ours)}"
    } else if earlier.author == ours.my_home {
      "Sending this withdraws your earlier proposal."
    } else {
      "Sending this declines {ours.names.parent(earlier.author)}'s proposal, and offers yours in its place."
    }
  </p>
}

// `terms` is none until there's something that can be sent.
pub view SendForm(ours: Calendar, terms: Terms?, basis: Listed?) {
  live answerer = ours.my_home.map(home => ours.names.parent(home.other())) else ""

  fn send(note: Note) {
    ready = terms else return
    replaces = if basis is some(it) and it.proposal.closing is none { some(it.id) } else { none }
    id = await Server.proposals.propose(ours.id, ready, replaces, note)
    router.replace("/calendars/{ours.id}/proposals/{id}")
  }

  <form class="card" key={basis?.id} on.submit={await send(form)}>
    <div>
      <label>
        "A note, if you like"
        <textarea name="note" placeholder="Caregivers can't see notes."></textarea>
      </label>
    </div>
    <footer><button class="primary" disabled={terms is none}>"Send to {@answerer}"</button></footer>
  </form>
}
