// Everything that's waiting for a parent's answer, with one button that accepts it all.
import calls
import ../../src/calendar { Calendar }
import ../../src/proposals { InLine, Listed, Receipt }
import ./calendar_layout { CalendarLayout }
import ./impact_view { ProposalFigures }
import ./replying { ReplyField, checked_reply }
import ./request_card { Request }
import ./waiting { WaitingList }
import ./wording

view ReviewAllScreen(family_id: Text) at "/calendars/{family_id}/proposals/all" in CalendarLayout {
  live ours = await Server.calendar.get(family_id)
  live line = await Server.proposals.review_all(family_id)
  live decision = calls.deciding_on(@line)
  var reply = ""
  var receipt: Receipt? = none

  fn accept_all() {
    @receipt = await Server.proposals.accept_all(family_id, @decision.seen, checked_reply(@reply))
  }

  <title>"Review all"</title>
  <header>
    <hgroup>
      <h1>"Review all"</h1>
      if @receipt is some(receipt) {
        // Taking the focus brings this into view, since the button was at the end of a long page.
        <p role="status" tabindex="-1" autofocus>
          "{receipt.agreed.with_noun("proposal was", "proposals were")} agreed."
        </p>
      } else if @line.is_empty() {
        <p>"Nothing is waiting for your answer."</p>
      } else {
        <p>
          "Oldest first. Each one's figures and warnings count those above it as agreed. To decline one, open it."
        </p>
      }
    </hgroup>
  </header>

  // The list gives way to the result, so a second press can't agree one that has just come in.
  if @receipt is some(receipt) {
    <Aftermath ours={@ours} receipt={receipt} line={@line}/>
  } else if not @line.is_empty() {
    for entry in @line { <Entry ours={@ours} entry={entry}/> }
    <form class="card" on.submit={await accept_all()}>
      <ReplyField reply={edit @reply}/>
      <footer><button class="primary">"Accept all"</button></footer>
    </form>
  }
}

view Entry(ours: Calendar, entry: InLine) {
  terms = entry.proposal.terms

  <section class="in-line">
    <h2><a href="/calendars/{ours.id}/proposals/{entry.id}">{wording.summary(terms, ours)}</a></h2>
    <div class="review">
      <Request ours={ours} made={entry.proposal}/>
      <div class="stack effect">
        if entry.obstacle is some(obstacle) {
          <p class="alert danger">
            "This will be passed over, and isn't counted below. {obstacle}"
          </p>
        }
        <ProposalFigures ours={ours} before={none} terms={terms} effect={entry.impact}/>
      </div>
    </div>
  </section>
}

view Aftermath(ours: Calendar, receipt: Receipt, line: [InLine]) {
  if not receipt.passed_over.is_empty() {
    <h2>"Passed over"</h2>
    <ul class="list passed-over">
      for passed in receipt.passed_over {
        <li>
          <div class="stack">
            <a href="/calendars/{ours.id}/proposals/{passed.id}">
              {wording.summary(passed.terms, ours)}
            </a>
            <p class="muted">{passed.reason}</p>
          </div>
        </li>
      }
    </ul>
  }
  if not line.is_empty() {
    <h2>"Still waiting"</h2>
    <WaitingList ours={ours} waiting={line.map(it => Listed { id: it.id, proposal: it.proposal })}/>
  }
  <p><a class="button" href="/calendars/{ours.id}/proposals">"Back to Proposals"</a></p>
}
