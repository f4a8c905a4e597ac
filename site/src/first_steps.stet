// Takes the month's place for a parent until there's an agreed pattern.
import ../../src/calendar { Calendar }
import ../../src/people
import ../../src/proposals { Listed }
import ./inviting { InviteOtherParent }
import ./waiting { WaitingList }

pub view FirstSteps(ours: Calendar, open: [Listed]) {
  live everyone = Server.people.list(ours.id)

  <hgroup>
    <h1>"Two steps to a calendar"</h1>
    <p>"The nights appear here as soon as one of you accepts the other's pattern."</p>
  </hgroup>
  <div class="columns">
    <div class="card stack">
      <h2>"1. Propose a pattern"</h2>
      if open.is_empty() {
        <p>
          "Choose which nights the children usually spend at each home. Swaps go on top of that."
        </p>
        <div class="row">
          <a class="button primary" href="/calendars/{ours.id}/pattern/new">"Propose a pattern"</a>
        </div>
      }
      <WaitingList ours={ours} waiting={open}/>
    </div>
    <div class="card stack">
      <h2>"2. Invite the other parent"</h2>
      if ours.has_both_parents {
        <p class="status success">"You've both joined."</p>
      } else if @everyone is some(everyone) {
        <InviteOtherParent ours={ours} invited={everyone.invited}/>
      }
    </div>
  </div>
}
