// A parent picks the nights of a swap, and sees its effect before sending it.
import locale
import time { Date, YearMonth }
import widgets/toasts
import ../../share/dates { is_near }
import ../../share/impact
import ../../share/schedule { Move, Moves, Terms, home_on, max_swap_nights }
import ../../src/calendar { Calendar }
import ../../src/proposals { Listed }
import ./calendar_layout { CalendarLayout }
import ./impact_view { ImpactFigures }
import ./month_grid { MonthGrid, MonthPicker, NightButton }
import ./sending { BasisNotice, KeepFirstChoice, SendForm, find_basis }
import ./timeline { Timeline }
import ./unsent
import ./wording

// The swap starts with one `night`, or with those of the proposal that it's `based_on`. From then
// on, it's in `draft`.
view SwapScreen(
  family_id: Text,
  night: Date? = none,
  based_on: Int? = none,
  edit draft: Text? = none,
) at "/calendars/{family_id}/swap" in CalendarLayout {
  live ours = await Server.calendar.get(family_id)
  live history = await Server.proposals.list(family_id)
  live basis = find_basis(@history, based_on)
  live picks =
    @draft.map(it => unsent.read_picks(it, @ours.today)) else first_picks(@ours, @basis, night)

  <title>"Propose a swap"</title>
  <KeepFirstChoice
    is_only_suggested={@draft is none and night is not none}
    on.keep={@draft = unsent.write_picks(@picks)}
  />
  if @ours.agreements.is_empty() {
    <p class="empty">"Agree on a pattern first, and then you can swap its nights."</p>
  } else {
    <hgroup>
      <h1>"Propose a swap"</h1>
      <p>"Pick each night that should move to the other home. They can be in different months."</p>
    </hgroup>
    <BasisNotice ours={@ours} basis={@basis}/>
    <SwapEditor
      ours={@ours}
      basis={@basis}
      picks={@picks}
      on.change={@draft = unsent.write_picks(value)}
    />
  }
}

fn first_picks(ours: Calendar, basis: Listed?, night: Date?) -> List<Move> {
  if basis?.proposal.terms is some(:swap(moves)) { return moves }
  if night is some(date)
      and is_near(date.year, ours.today)
      and home_on(ours.agreements, date) is some(home) {
    return [Move { night: date, to: home.other() }]
  }

  []
}

fn is_possible(move: Move, ours: Calendar) -> Bool {
  ours.today <= move.night and home_on(ours.agreements, move.night) == move.to.other()
}

view SwapEditor(ours: Calendar, basis: Listed?, picks: [Move], on.change: List<Move>) {
  live stale = picks.filter(move => not is_possible(move, ours))
  live terms =
    Moves.of(picks.filter(move => is_possible(move, ours))).map(moves => Terms.swap(moves))
  live effect = @terms.map(it => impact.of(ours.agreements, it))

  // Leaving these out unasked could send half of the trade that the parent meant.
  if not @stale.is_empty() {
    <div class="alert warning row">
      <span>
        "Already moved, or in the past: {locale.list(@stale.map(it => wording.short_date(it.night, ours.today)))}."
      </span>
      <button class="end" on.click={on.change(picks.filter(move => is_possible(move, ours)))}>
        "Leave out {wording.nights(@stale.size)}"
      </button>
    </div>
  }
  <div class="editor">
    <div class="stack">
      <NightPicker ours={ours} terms={@terms} picks={picks} on.change={on.change(value)}/>
      if @terms is some(terms) and @effect is some(effect) {
        <Timeline ours={ours} before={ours.agreements} terms={terms} period={effect.periods[0]}/>
      }
    </div>
    <div class="stack">
      if @terms is some(terms) and @effect is some(effect) {
        <h2 role="status">{wording.summary(terms, ours)}</h2>
        <ImpactFigures ours={ours} effect={effect}/>
      } else {
        <p class="empty">"Pick a night to see what it does to the children's time away."</p>
      }
      <SendForm ours={ours} terms={if @stale.is_empty() { @terms } else { none }} basis={basis}/>
    </div>
  </div>
}

view NightPicker(ours: Calendar, terms: Terms?, picks: [Move], on.change: List<Move>) {
  var month: YearMonth? = picks.first()?.night.year_month()
  live shown = month_grid.month_to_show(@month, ours.today)
  live supposed = terms.map(it => schedule.supposing(ours.agreements, it)) else ours.agreements

  fn toggle(night: Date) {
    if picks.any(move => move.night == night) {
      return on.change(picks.filter(move => move.night != night))
    }

    if picks.size == max_swap_nights {
      return toasts.show("A swap can have up to {max_swap_nights} nights.", kind: :warning)
    }

    home = home_on(ours.agreements, night) else return
    on.change((picks + [Move { night, to: home.other() }]).sorted_by(move => move.night))
  }

  <MonthPicker month={@shown} today={ours.today} on.change={@month = value}/>
  <MonthGrid month={@shown} agreements={@supposed}>
    view cell(date, night) {
      is_picked = night.source == ours.agreements.size
      <NightButton
        date={date}
        night={night}
        source={if is_picked { "Picked" } else { schedule.source_name(@supposed, night.source) }}
        agreements={@supposed}
        names={ours.names}
        today={ours.today}
        disabled={date < ours.today}
        aria-pressed={is_picked}
        on.click={toggle(date)}
      />
    }
  </MonthGrid>
}
