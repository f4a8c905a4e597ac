// The agreed holidays that have a night still to come.
import time { Date }
import ../../share/holidays { Holiday, Turn }
import ../../share/schedule
import ../../src/calendar { Calendar }
import ./calendar_layout { CalendarLayout }
import ./holiday_end_editor { turns_to_end_from }
import ./wording

// `turn` is the one that's under way, or else the next.
data Upcoming { key position: Int, holiday: Holiday, turn: Turn, ended_from: Date? }

fn upcoming(ours: Calendar) -> List<Upcoming> {
  var found = List<Upcoming>()
  for position, agreed in ours.agreements {
    :holiday(holiday) = agreed.terms else continue
    [turn] = schedule.remaining_turns(ours.agreements, position, ours.today, 1) else continue
    ended_from = schedule.ended_from(ours.agreements, position)
    found.push(Upcoming { position, holiday, turn, ended_from })
  }

  found.sorted_by(it => it.turn.first)
}

view HolidaysScreen(family_id: Text) at "/calendars/{family_id}/holidays" in CalendarLayout {
  live ours = await Server.calendar.get(family_id)
  live listed = upcoming(@ours)

  <title>"Holidays"</title>
  <header>
    <hgroup>
      <h1>"Holidays"</h1>
      <p>
        "These hold whatever the pattern says, unless a swap or a holiday that was agreed later has the night."
      </p>
    </hgroup>
    if @ours.my_home is not none {
      <a class="button primary" href="/calendars/{family_id}/holidays/new">"Propose a holiday"</a>
    }
  </header>
  if @listed.is_empty() {
    <p class="empty">"No holidays are coming up."</p>
  } else {
    <ul class="list holidays">
      for entry in @listed { <HolidayRow ours={@ours} entry={entry}/> }
    </ul>
  }
}

view HolidayRow(ours: Calendar, entry: Upcoming) {
  when = if entry.turn.first <= ours.today { "Now" } else { "Next" }

  <li>
    <div class="stack">
      <h2>{entry.holiday.name}</h2>
      <p class="dot home-{entry.turn.home.name}">"{when}: {wording.turn(entry.turn, ours)}"</p>
      <p class="muted">{wording.rule(entry.holiday, ours.names)}</p>
      if entry.ended_from is some(date) {
        <p>"Agreed to end: there are no turns from {wording.short_date(date, ours.today)} on."</p>
      }
    </div>
    if ours.my_home is not none and not turns_to_end_from(ours, entry.position).is_empty() {
      <a
        class="button"
        href="/calendars/{ours.id}/holidays/{entry.position}/end"
        aria-label="Propose ending {entry.holiday.name}"
      >
        "Propose ending"
      </a>
    }
  </li>
}
