// Shows what a proposal does: the time away first, then the nights and the handovers.
import ../../share/endless { endless_reason }
import ../../share/homes { Home }
import ../../share/impact { BrokenStay, CanceledPattern, Impact, LongStay, LongerRoutine, Period }
import ../../share/schedule { Agreement, Terms }
import ../../src/calendar { Calendar }
import ./timeline { Timeline }
import ./wording

// The figures and warnings of any kind of proposal. Without the agreements from `before`, there are
// no timelines.
pub view ProposalFigures(ours: Calendar, before: [Agreement]?, terms: Terms, effect: Impact) {
  if terms is :pattern(_) | :swap(_) {
    <ImpactFigures ours={ours} effect={effect}/>
    if before is some(agreed) and effect.periods.first() is some(period) {
      <Timeline ours={ours} before={agreed} terms={terms} period={period}/>
    }
  } else {
    <TurnFigures ours={ours} before={before} terms={terms} effect={effect}/>
  }
}

// The same, for terms that haven't been sent yet.
pub view Preview(ours: Calendar, terms: Terms) {
  live effect = impact.of(ours.agreements, terms)

  <ProposalFigures ours={ours} before={ours.agreements} terms={terms} effect={@effect}/>
}

// A pattern's or a swap's figures, whose editors draw the timeline in another column.
pub view ImpactFigures(ours: Calendar, effect: Impact) {
  if effect.is_endless {
    <Endless/>
    return
  }
  <Changes ours={ours} period={effect.periods[0]}/>
  <Warnings ours={ours} effect={effect}/>
  <CountedOver ours={ours} period={effect.periods[0]}/>
}

// The warnings come first, since four turns take up several screens.
view TurnFigures(ours: Calendar, before: [Agreement]?, terms: Terms, effect: Impact) {
  if effect.is_endless {
    <Endless/>
    return
  }
  <Warnings ours={ours} effect={effect}/>
  <hgroup>
    <h2>
      if terms is :holiday(_) { "Turns added" } else { "Turns removed" }
    </h2>
    if effect.periods.size == impact.turns_to_show {
      <p>"The figures and the warnings cover the first four turns."</p>
    }
  </hgroup>
  for i, period in effect.periods key i {
    turn = period.turn else continue
    <div class="stack turn">
      <h3 class="dot home-{turn.home.name}">{wording.turn(turn, ours)}</h3>
      <Changes ours={ours} period={period}/>
      <CountedOver ours={ours} period={period}/>
      if before is some(agreed) {
        <Timeline ours={ours} before={agreed} terms={terms} period={period}/>
      }
    </div>
  }
}

view Endless() { <p class="alert danger">{endless_reason}</p> }

view Changes(ours: Calendar, period: Period) {
  before = period.before

  <dl class="impact">
    for home in Home.all {
      away = period.after.at(home).longest_away
      <div class="away home-{home.name}">
        <dt class="dot">"Longest away from {ours.names.parent(home)}"</dt>
        <Change
          before={before.map(it => it.at(home).longest_away?.nights else 0)}
          after={away?.nights else 0}
          is_time_away={true}
        />
        if away is some(stay) {
          <dd class="dates">{wording.stay_dates(stay, ours.today)}</dd>
        }
      </div>
    }
    for home in Home.all {
      <div>
        <dt>"Nights with {ours.names.parent(home)}"</dt>
        <Change before={before.map(it => it.at(home).nights)} after={period.after.at(home).nights}/>
      </div>
    }
    <div>
      <dt>"Handovers"</dt>
      <Change before={before?.handovers} after={period.after.handovers}/>
    </div>
  </dl>
}

view Warnings(ours: Calendar, effect: Impact) {
  for kept in effect.kept_by_swaps key kept.source {
    <p class="alert warning">
      "{kept.name} keeps {wording.nights_by_home(kept.nights, "with", ours)}."
    </p>
  }
  for moved in effect.moved_from_holidays key moved.source {
    <p class="alert warning">
      "This moves {wording.nights(moved.nights.size)} out of {moved.name}: {wording.nights_by_home(moved.nights, "to", ours)}."
    </p>
  }
  for broken in effect.broken_stays key broken.stay.first.day_number() {
    <p class="alert warning">{breaking_up(broken, ours)}</p>
  }
  for canceled in effect.canceled_patterns key canceled.starts.day_number() {
    <p class="alert warning">{cancellation(canceled, ours)}</p>
  }
  for routine in effect.longer_routines key routine.home {
    <p class="alert warning">"Swaps aside, {lengthening(routine, ours)}."</p>
  }
  <LongStays ours={ours} found={effect.long_stays}/>
}

const long_stays_to_show = 3

view LongStays(ours: Calendar, found: [LongStay]) {
  ranked = found.sorted_by(it => -it.stay.nights)
  shown = min(found.size, long_stays_to_show)

  <LongStayList ours={ours} found={ranked[..shown]}/>
  if found.size > shown {
    <details>
      <summary>{(found.size - shown).with_noun("more long stay", "more long stays")}</summary>
      <div class="stack"><LongStayList ours={ours} found={ranked[shown..]}/></div>
    </details>
  }
}

view LongStayList(ours: Calendar, found: [LongStay]) {
  for long in found.sorted_by(it => it.stay.first) key long.stay.first.day_number() {
    <p class="alert warning long-stay">
      "{wording.stay_dates(long.stay, ours.today)} makes {long.stay.nights} nights in a row away from {ours.names.parent(long.stay.home.other())}. The pattern's longest is {long.usual}."
    </p>
  }
}

view CountedOver(ours: Calendar, period: Period) {
  <p class="muted fine-print">
    "Counted over {wording.span(period.from, period.to, ours.today)}. A stay that runs past those dates counts in full as time away."
  </p>
}

fn breaking_up(broken: BrokenStay, ours: Calendar) -> Text {
  stay = broken.stay
  (first, last) = wording.span_ends(stay.first, stay.last(), ours.today)
  "{ours.names.parent(stay.home)}'s stay from {first} to {last} would lose {broken.nights_lost} of its {stay.nights} nights. It includes an agreed swap."
}

fn cancellation(canceled: CanceledPattern, ours: Calendar) -> Text {
  starts = wording.short_date(canceled.starts, ours.today)
  notice = "This cancels the pattern that was agreed to start on {starts}."
  changes = canceled.longer_routines.map(it => lengthening(it, ours)).join(", and ")
  if changes.is_empty() { notice } else { "{notice} Compared with that, {changes}." }
}

fn lengthening(routine: LongerRoutine, ours: Calendar) -> Text {
  parent = ours.names.parent(routine.home.other())
  "the longest time away from {parent} goes from {routine.before} to {routine.after} nights"
}

// More nights or handovers aren't better or worse, so only the time away gets a color.
view Change(before: Int?, after: Int, is_time_away: Bool = false) {
  <dd class="figure">
    if before is some(was) and was != after { <span class="was">"{was} → "</span> }
    "{after}"
    if is_time_away {
      <small>
        if after == 1 { " night" } else { " nights" }
      </small>
    }
  </dd>
  if before is some(was) {
    <dd class="difference">
      <span
        class="badge"
        class.warning={is_time_away and after > was}
        class.success={is_time_away and after < was}
      >
        {difference(after - was)}
      </span>
    </dd>
  }
}

fn difference(change: Int) -> Text {
  if change == 0 { return "No change" }
  if change > 0 { "{change} more" } else { "{-change} fewer" }
}
