// The first screen of a calendar: where the children are tonight, and for the rest of the month.
import icons { Icon }
import locale
import time { Date, YearMonth }
import ../../share/dates { shifted }
import ../../share/direction { isolated }
import ../../share/figures
import ../../share/schedule
import ../../src/calendar { Calendar }
import ../../src/proposals { Listed }
import ./calendar_layout { CalendarLayout }
import ./first_steps { FirstSteps }
import ./month_grid { MonthGrid, MonthPicker, NightButton }
import ./night_panel { NightPanel }
import ./totals { Totals }
import ./waiting { WaitingList }
import ./wording

view MonthScreen(
  family_id: Text,
  edit month: YearMonth? = none,
) at "/calendars/{family_id}" in CalendarLayout {
  live ours = await Server.calendar.get(family_id)
  live open = await Server.proposals.waiting(family_id)

  <title>{isolated(@ours.names.children)}</title>
  if @ours.agreements.is_empty() and @ours.my_home is not none {
    <FirstSteps ours={@ours} open={@open}/>
  } else if @ours.agreements.is_empty() {
    <p class="empty">"The nights will show here once both parents have agreed on a pattern."</p>
  } else {
    <Tonight ours={@ours}/>
    <WaitingList ours={@ours} waiting={@open}/>
    <Month
      ours={@ours}
      open={@open}
      month={month_grid.month_to_show(@month, @ours.today)}
      on.change={@month = value}
    />
  }
}

view Tonight(ours: Calendar) {
  live stay = figures.stay_around(ours.agreements, ours.today)

  <header class="tonight">
    if @stay is some(stay) {
      <span class="emblem home-{stay.home.name}"><Icon name={icons.house}/></span>
      <hgroup>
        <h1>"Tonight with {ours.names.parent(stay.home)}"</h1>
        if figures.stay_around(ours.agreements, shifted(stay.last(), 1)) is some(next) {
          <p>
            "Next handover: {wording.day(next.first, ours.today)}, to {ours.names.parent(next.home)} for {wording.nights(next.nights)}"
          </p>
        }
      </hgroup>
    } else if schedule.first_night(ours.agreements) is some(first) {
      <h1>"The calendar begins on {wording.day(first, ours.today)}"</h1>
    }
    if ours.my_home is not none {
      <a class="button primary end" href="/calendars/{ours.id}/swap">
        <Icon name={icons.arrow_left_right}/>"Propose a swap"
      </a>
    }
  </header>
}

fn swaps_of(open: [Listed], night: Date) -> List<Listed> {
  open.filter(it => it.proposal.terms is :swap(moves) and moves.any(move => move.night == night))
}

view Month(ours: Calendar, open: [Listed], month: YearMonth, on.change: YearMonth?) {
  var clicked: Date? = none

  // The panel is always about a night of the month that's shown.
  live chosen = [@clicked else ours.today, ours.today].first_where(it => it.year_month() == month)
    else month.first_day()

  <div class="with-aside">
    <div class="stack">
      <MonthPicker month={month} today={ours.today} on.change={on.change(value)}/>
      <MonthGrid month={month} agreements={ours.agreements}>
        view cell(date, night) {
          <NightButton
            date={date}
            night={night}
            source={schedule.source_name(ours.agreements, night.source)}
            agreements={ours.agreements}
            names={ours.names}
            today={ours.today}
            is_proposed={not swaps_of(open, date).is_empty()}
            aria-pressed={date == @chosen}
            on.click={@clicked = date}
          />
        }
      </MonthGrid>
      <p class="muted fine-print">
        "Each date shows where the children go to bed that evening."
        if open.any(it => it.proposal.terms is :swap(_)) {
          " A striped night is in a swap that isn't agreed yet."
        }
      </p>
    </div>
    <aside class="stack">
      <NightPanel ours={ours} date={@chosen} open_swaps={swaps_of(open, @chosen)}/>
      <div class="card stack">
        <h3>"In {locale.month_name(month.month)}"</h3>
        <Totals ours={ours} from={month.first_day()} to={month.last_day()}/>
      </div>
    </aside>
  </div>
}
