// Says why one night is where it is.
import time { Date }
import ../../share/schedule { Night }
import ../../src/calendar { Calendar }
import ../../src/proposals { Listed }
import ./wording

pub view NightPanel(ours: Calendar, date: Date, open_swaps: [Listed]) {
  <div class="card stack night-panel" aria-live="polite">
    <h3>"The night of {wording.day(date, ours.today)}"</h3>
    if schedule.night_on(ours.agreements, date) is some(night) {
      <Source ours={ours} date={date} night={night}/>
      for listed in open_swaps {
        <a href="/calendars/{ours.id}/proposals/{listed.id}">
          "{ours.names.parent(listed.proposal.author)} has proposed moving it"
        </a>
      }
      if ours.my_home is not none and ours.today <= date {
        <a class="button" href="/calendars/{ours.id}/swap?night={date}">"Swap this night"</a>
      }
    } else {
      <p class="muted">"This is before the calendar begins."</p>
    }
  </div>
}

view Source(ours: Calendar, date: Date, night: Night) {
  agreed = ours.agreements.get(night.source) else return
  names = ours.names

  <p><strong class="dot home-{night.home.name}">"With {names.parent(night.home)}"</strong></p>
  if agreed.terms is :pattern(_) {
    <p>"From the pattern."</p>
  } else {
    name = schedule.source_name(ours.agreements, night.source)
    if agreed.terms is :holiday(holiday) {
      <p>"From the holiday {name}: {wording.rule(holiday, names)}"</p>
    } else {
      <p>"From {name}: {wording.summary(agreed.terms, ours)}."</p>
    }
    if schedule.pattern_on(ours.agreements, date)?.home_on(date) is some(usual) {
      <p>"In the pattern, it's with {names.parent(usual)}."</p>
    }
  }
  <p class="muted">
    "Proposed by {names.parent(agreed.proposed_by)}, and accepted by {names.parent(agreed.proposed_by.other())} "
    "on {wording.short_date(agreed.agreed_on, ours.today)}."
  </p>
}
