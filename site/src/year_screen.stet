// A whole year of nights, and its totals.
import icons { Icon }
import locale
import time { YearMonth }
import ../../share/dates { is_near }
import ../../share/direction { isolated }
import ../../share/schedule
import ../../src/calendar { Calendar }
import ./calendar_layout { CalendarLayout }
import ./totals { Totals }

view YearScreen(
  family_id: Text,
  edit year: Int? = none,
) at "/calendars/{family_id}/year" in CalendarLayout {
  live ours = await Server.calendar.get(family_id)
  live shown = if @year is some(asked) and is_near(asked, @ours.today) {
    asked
  } else {
    @ours.today.year
  }

  live january = YearMonth { year: @shown, month: 1 }
  live december = YearMonth { year: @shown, month: 12 }

  <title>"{isolated(@ours.names.children)} in {@shown}"</title>
  <header class="period-picker">
    <hgroup>
      <h1>"{@shown}"</h1>
      <p>
        "Every agreed night, past and to come. The bold ones come from swaps, and the circled ones from holidays."
      </p>
    </hgroup>
    <button class="ghost" on.click={Window.print()}><Icon name={icons.printer}/>"Print"</button>
    <button class="icon" aria-label="Previous year" on.click={@year = @shown - 1}>
      <Icon name={icons.chevron_left}/>
    </button>
    <button class="icon" aria-label="Next year" on.click={@year = @shown + 1}>
      <Icon name={icons.chevron_right}/>
    </button>
  </header>
  <div class="with-aside">
    <div class="year">
      for month in @january.through(@december) key month.month {
        <SmallMonth ours={@ours} month={month}/>
      }
    </div>
    <aside class="card stack">
      <h2>"In {@shown}"</h2>
      <Totals ours={@ours} from={@january.first_day()} to={@december.last_day()}/>
    </aside>
  </div>
}

view SmallMonth(ours: Calendar, month: YearMonth) {
  <a
    class="small-month"
    href="/calendars/{ours.id}?month={month}"
    aria-label={locale.month_name(month.month)}
  >
    <strong>{locale.month_name(month.month)}</strong>
    for _ in 1..month.first_day().weekday() { <span></span> }
    for date in month.first_day().through(month.last_day()) key date.day {
      if schedule.night_on(ours.agreements, date) is some(night) {
        <span
          class="home-{night.home.name}"
          class.swapped={ours.agreements[night.source].terms is :swap(_)}
          class.holiday={ours.agreements[night.source].terms is :holiday(_)}
          class.today={date == ours.today}
        >
          "{date.day}"
        </span>
      } else {
        <span>"{date.day}"</span>
      }
    }
  </a>
}
