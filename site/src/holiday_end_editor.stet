// A parent chooses the turn to end a holiday from, and sees the effect before sending it.
import time { Date }
import ../../share/holidays { Turn }
import ../../share/schedule { HolidayEnd, Terms, max_days_ahead }
import ../../src/calendar { Calendar }
import ../../src/proposals { Listed }
import ./calendar_layout { CalendarLayout }
import ./holiday_editor { Preview }
import ./sending { BasisNotice, SendForm }
import ./wording

// One turn may be under way, and at most three more begin within two years.
pub fn turns_to_end_from(ours: Calendar, position: Int) -> List<Turn> {
  schedule.remaining_turns(ours.agreements, position, ours.today, 4)
    .filter(it => 0 <= time.days_between(ours.today, it.first) <= max_days_ahead)
}

view EndHolidayScreen(
  family_id: Text,
  position: Int,
  based_on: Int? = none,
  edit from: Date? = none,
) at "/calendars/{family_id}/holidays/{position}/end" in CalendarLayout {
  live ours = await Server.calendar.get(family_id)
  live history = await Server.proposals.list(family_id)
  live basis = @history.first_where(it => it.id == based_on)
  live turns = turns_to_end_from(@ours, position)
  live asked = if @from is none { @basis?.proposal.terms.first_night() } else { @from }

  <title>"End a holiday"</title>
  if schedule.holiday_at(@ours.agreements, position) is some(holiday) {
    <hgroup><h1>"End {holiday.name}"</h1><p>{wording.rule(holiday, @ours.names)}</p></hgroup>
  }
  if @turns.first() is some(soonest) {
    chosen = @turns.first_where(it => it.first == @asked)?.first else soonest.first
    <BasisNotice ours={@ours} basis={@basis}/>
    <EndEditor
      ours={@ours}
      basis={@basis}
      turns={@turns}
      end={HolidayEnd { holiday: position, from: chosen }}
      on.change={@from = value}
    />
  } else {
    <p class="empty">"There's no turn left to end that begins in the next two years."</p>
  }
}

view EndEditor(ours: Calendar, basis: Listed?, turns: [Turn], end: HolidayEnd, on.change: Date) {
  live terms = Terms.holiday_end(end)

  <div class="review">
    <div class="card stack request">
      <fieldset>
        <legend>"The first turn to go"</legend>
        for turn in turns key turn.first.day_number() {
          <label>
            <input
              type="radio"
              name="from"
              checked={turn.first == end.from}
              on.change={on.change(turn.first)}
            />
            {wording.turn(turn, ours)}
          </label>
        }
      </fieldset>
      <p class="muted">
        "Any later turns go too, and earlier ones stay. To change a holiday, end it and agree another."
      </p>
    </div>
    <div class="stack effect"><Preview ours={ours} terms={@terms}/></div>
    <div class="stack answer"><SendForm ours={ours} terms={@terms} basis={basis}/></div>
  </div>
}
