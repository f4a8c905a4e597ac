// The proposals that are still open.
import ../../src/calendar { Calendar }
import ../../src/proposals { Listed }
import ./status { StatusBadge }
import ./wording

pub view WaitingList(ours: Calendar, waiting: [Listed]) {
  if waiting.is_empty() { return }
  <ul class="waiting">
    for listed in waiting {
      made = listed.proposal
      <li class.to-answer={status.is_mine_to_answer(made, ours)}>
        <div>
          <a href="/calendars/{ours.id}/proposals/{listed.id}">
            {wording.summary(made.terms, ours)}
          </a>
          <small>
            "Proposed by {ours.names.parent(made.author)} on {wording.short_date(made.date, ours.today)}"
          </small>
        </div>
        <StatusBadge made={made} ours={ours}/>
      </li>
    }
  </ul>
}
