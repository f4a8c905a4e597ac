// The agreed holidays that have a night still to come.
import time { Date }
import ../../share/clashes { Clash }
import ../../share/direction { isolated }
import ../../share/holidays { Holiday, Turn }
import ../../share/schedule
import ../../src/calendar { Calendar }
import ./calendar_layout { CalendarLayout }
import ./wording

// `turn` is the one that's under way, or else the next.
data Upcoming { key position: Int, holiday: Holiday, turn: Turn, ended_from: Date? }

fn upcoming(ours: Calendar) -> List<Upcoming> {
  var found = List<Upcoming>()
  for position, agreed in ours.agreements {
    :holiday(holiday) = agreed.terms else continue
    [turn] = schedule.remaining_turns(ours.agreements, position, ours.today, 1) else continue
    ended_from = schedule.ended_from(ours.agreements, position)
    found.push(Upcoming { position, holiday, turn, ended_from })
  }

  found.sorted_by(it => it.turn.first)
}

view HolidaysScreen(family_id: Text) at "/calendars/{family_id}/holidays" in CalendarLayout {
  live ours = await Server.calendar.get(family_id)
  live listed = upcoming(@ours)

  <title>"Holidays"</title>
  <header>
    <hgroup>
      <h1>"Holidays"</h1>
      <p>
        "These hold whatever the pattern says, unless a swap or a holiday that was agreed later has the night."
      </p>
    </hgroup>
    if @ours.my_home is not none {
      <a class="button primary" href="/calendars/{family_id}/holidays/new">"Propose a holiday"</a>
    }
  </header>
  if @listed.is_empty() {
    <p class="empty">"No holidays are coming up."</p>
  } else {
    <ul class="list holidays">
      for entry in @listed { <HolidayRow ours={@ours} entry={entry}/> }
    </ul>
  }
}

view HolidayRow(ours: Calendar, entry: Upcoming) {
  when = if entry.turn.first <= ours.today { "Now" } else { "Next" }
  taken = clashes.taken_from(ours.agreements, entry.turn)
  is_all_taken = taken.sum(it => it.nights.size) == entry.turn.nights
  home = if is_all_taken { entry.turn.home.other() } else { entry.turn.home }

  <li>
    <div class="stack">
      <h2>{isolated(entry.holiday.name)}</h2>
      <p class="dot home-{home.name}">
        "{when}: {whereabouts(entry.turn, taken, is_all_taken, ours)}"
      </p>
      <p class="muted">
        if taken.is_empty() {
          {wording.rule(entry.holiday, ours.names)}
        } else {
          {wording.usual_rule(entry.holiday, ours.names)}
        }
      </p>
      if entry.ended_from is some(date) {
        <p>"Agreed to end: there are no turns from {wording.short_date(date, ours.today)} on."</p>
      }
    </div>
    if ours.my_home is not none
        and not schedule.turns_to_end_from(ours.agreements, entry.position, ours.today).is_empty() {
      <a
        class="button"
        href="/calendars/{ours.id}/holidays/{entry.position}/end"
        aria-label="Propose ending {isolated(entry.holiday.name)}"
      >
        "Propose ending"
      </a>
    }
  </li>
}

// As in "Dec 24 – Dec 26, with Bo, apart from Dec 25, which is with Ann for Visit", or just "Dec 25
// is with Ann for Visit" if that leaves Bo nothing.
fn whereabouts(turn: Turn, taken: [Clash], is_all_taken: Bool, ours: Calendar) -> Text {
  if taken.is_empty() { return wording.turn(turn, ours) }
  (home, which) = (turn.home.other(), if is_all_taken { "" } else { ", which" })
  clauses = taken.map(it => {
    dates = wording.dates_to(home, it.nights, ours.today)
    verb = if it.nights.size == 1 { "is" } else { "are" }
    link = if ours.agreements[it.source].terms is :swap(_) { "by" } else { "for" }
    "{dates}{which} {verb} with {ours.names.parent(home)} {link} {it.name}"
  })

  exceptions = clauses.join(", and ")
  if is_all_taken { exceptions } else { "{wording.turn(turn, ours)}, apart from {exceptions}" }
}
