// A parent chooses the turn to end a holiday from, and sees the effect before sending it.
import time { Date }
import ../../share/direction { isolated }
import ../../share/holidays { Turn }
import ../../share/schedule { HolidayEnd, Terms }
import ../../src/calendar { Calendar }
import ../../src/proposals { Listed }
import ./calendar_layout { CalendarLayout }
import ./impact_view { Preview }
import ./sending { BasisNotice, KeepFirstChoice, SendForm, find_basis }
import ./wording

view EndHolidayScreen(
  family_id: Text,
  position: Int,
  based_on: Int? = none,
  edit from: Date? = none,
) at "/calendars/{family_id}/holidays/{position}/end" in CalendarLayout {
  live ours = await Server.calendar.get(family_id)
  live history = await Server.proposals.list(family_id)
  live basis = find_basis(@history, based_on)
  live turns = schedule.turns_to_end_from(@ours.agreements, position, @ours.today)
  live chosen = if @from is not none {
    @from
  } else if @basis is some(it) {
    some(it.proposal.terms.first_night())
  } else {
    @turns.first()?.first
  }

  holiday = schedule.holiday_at(@ours.agreements, position)

  <title>"End a holiday"</title>
  <KeepFirstChoice
    is_only_suggested={@from is none and @chosen is not none}
    on.keep={@from = @chosen}
  />
  if holiday is some(it) {
    <hgroup><h1>"End {isolated(it.name)}"</h1><p>{wording.rule(it, @ours.names)}</p></hgroup>
  }
  if holiday is not none and @chosen is some(first) {
    <BasisNotice ours={@ours} basis={@basis}/>
    <EndEditor
      ours={@ours}
      basis={@basis}
      turns={@turns}
      end={HolidayEnd { holiday: position, from: first }}
      on.change={@from = value}
    />
  } else {
    <NoTurnLeft/>
  }
}

view NoTurnLeft() {
  <p class="empty">"There's no turn left to end that begins in the next two years."</p>
}

// `end` is what was chosen, which may no longer be among the `turns`.
view EndEditor(ours: Calendar, basis: Listed?, turns: [Turn], end: HolidayEnd, on.change: Date) {
  live terms = if turns.any(it => it.first == end.from) {
    some(Terms.holiday_end(end))
  } else {
    none
  }

  if @terms is none {
    <p class="alert warning" role="alert">
      "The turn that you chose can no longer be ended. "
      "It's the one from {wording.short_date(end.from, ours.today)}."
      if not turns.is_empty() { " Choose another to send this." }
    </p>
  }
  <div class="review">
    <div class="card stack request">
      if turns.is_empty() {
        <NoTurnLeft/>
      } else {
        <TurnChoice ours={ours} turns={turns} chosen={end.from} on.change={on.change(value)}/>
      }
    </div>
    <div class="stack effect">
      if @terms is some(terms) { <Preview ours={ours} terms={terms}/> }
    </div>
    <div class="stack answer"><SendForm ours={ours} terms={@terms} basis={basis}/></div>
  </div>
}

view TurnChoice(ours: Calendar, turns: [Turn], chosen: Date, on.change: Date) {
  <fieldset>
    <legend>"The first turn to go"</legend>
    for turn in turns key turn.first.day_number() {
      <label>
        <input
          type="radio"
          name="from"
          checked={turn.first == chosen}
          on.change={on.change(turn.first)}
        />
        {wording.turn(turn, ours)}
      </label>
    }
  </fieldset>
  <p class="muted">
    "Any later turns go too, and earlier ones stay. To change a holiday, end it and agree another."
  </p>
}
