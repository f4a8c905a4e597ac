// One proposal, with what it would do and the buttons that answer it.
import calls
import widgets/dialog
import widgets/toasts
import ../../src/calendar { Calendar }
import ../../src/proposals { Review }
import ./calendar_layout { CalendarLayout }
import ./impact_view { ProposalFigures }
import ./replying { ReplyField, checked_reply }
import ./request_card { Request }
import ./status { StatusBadge }
import ./wording

view ProposalScreen(
  family_id: Text,
  id: Int,
) at "/calendars/{family_id}/proposals/{id}" in CalendarLayout {
  live ours = await Server.calendar.get(family_id)
  live review = await Server.proposals.review(family_id, id)
  live made = @review.proposal
  live what = if @made.terms is :holiday_end(_) {
    "ending a holiday"
  } else {
    "a {wording.kind(@made.terms)}"
  }

  live title = "{@ours.names.parent(@made.author)} proposed {@what}"

  <title>{@title}</title>
  <header>
    <hgroup>
      <h1>{@title}</h1>
      <p role="status">
        "Sent on {wording.short_date(@made.date, @ours.today)}. {status.sentence(@made, @ours)}"
      </p>
    </hgroup>
    <StatusBadge made={@made} ours={@ours}/>
  </header>
  <div class="review">
    <Request ours={@ours} made={@made}/>
    <Effect ours={@ours} review={@review}/>
    <div class="stack answer">
      if @made.closing is none and @made.author == @ours.my_home {
        <WithdrawButton family_id={family_id} id={id}/>
      } else if @made.closing is none {
        <AnswerForm family_id={family_id} review={@review}/>
      }
      if @made.closing?.outcome != :agreed {
        <a class="button ghost" href={editor_address(family_id, @review)}>
          if @made.closing is none { "Suggest a change" } else { "Start a new proposal from this" }
        </a>
      }
    </div>
  </div>
}

fn editor_address(family_id: Str, review: Review) -> Href {
  match review.proposal.terms {
    :swap(_) => "/calendars/{family_id}/swap?based_on={review.id}"
    :pattern(_) => "/calendars/{family_id}/pattern/new?based_on={review.id}"
    :holiday(_) => "/calendars/{family_id}/holidays/new?based_on={review.id}"
    :holiday_end(end) => "/calendars/{family_id}/holidays/{end.holiday}/end?based_on={review.id}"
  }
}

view Effect(ours: Calendar, review: Review) {
  live agreed_then =
    min(review.proposal.closing?.agreements_before else ours.agreements.size, ours.agreements.size)

  <div class="stack effect">
    <ProposalFigures
      ours={ours}
      before={ours.agreements[..@agreed_then]}
      terms={review.proposal.terms}
      effect={review.impact}
    />
  </div>
}

view AnswerForm(family_id: Str, review: Review) {
  live decision = calls.deciding_on(review.impact)
  var reply = ""

  fn accept() {
    await Server.proposals.accept(family_id, review.id, @decision.seen, checked_reply(@reply))
    toasts.show("Agreed. The calendar has been updated.", kind: :success)
  }

  <form class="card" on.submit={await accept()}>
    <ReplyField reply={edit @reply}/>
    <footer>
      <button class="primary">"Accept the {wording.kind(review.proposal.terms)}"</button>
      <button
        type="button"
        on.click={await Server.proposals.decline(family_id, review.id, checked_reply(@reply))}
      >
        "Decline"
      </button>
    </footer>
  </form>
}

view WithdrawButton(family_id: Str, id: Int) {
  <button
    on.click={
      if await dialog.confirm("Withdraw this proposal?", accept: "Withdraw it") {
        await Server.proposals.withdraw(family_id, id)
      }
    }
  >
    "Withdraw"
  </button>
}
