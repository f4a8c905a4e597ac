// A month of nights, as the calendar and the swap's editor both draw it.
import icons { Icon }
import locale
import time { Date, YearMonth }
import ../../share/dates { is_near, shifted }
import ../../share/homes { Names }
import ../../share/schedule { Agreement, Night, home_on }

pub fn month_to_show(asked: YearMonth?, today: Date) -> YearMonth {
  if asked is some(month) and is_near(month.year, today) { month } else { today.year_month() }
}

pub view MonthPicker(month: YearMonth, today: Date, on.change: YearMonth?) {
  <div class="row period-picker">
    <h2 aria-live="polite">{locale.date(month.first_day(), :month_and_year)}</h2>
    <div class="row end">
      if month != today.year_month() {
        <button type="button" class="ghost small" on.click={on.change(today.year_month())}>
          "Today"
        </button>
      }
      <button
        type="button"
        class="icon"
        aria-label="Previous month"
        on.click={on.change(month.plus_months(-1))}
      >
        <Icon name={icons.chevron_left}/>
      </button>
      <button
        type="button"
        class="icon"
        aria-label="Next month"
        on.click={on.change(month.plus_months(1))}
      >
        <Icon name={icons.chevron_right}/>
      </button>
    </div>
  </div>
}

// Weeks begin on Monday everywhere, which keeps a weekend's nights together.
pub view Weekdays() {
  for weekday in 1..=7 {
    <span class="weekday" aria-hidden="true">{locale.weekday_name(weekday, short: true)}</span>
  }
}

pub view MonthGrid(month: YearMonth, agreements: [Agreement], cell: view(Date, Night)) {
  <div class="nights" role="group" aria-label={locale.date(month.first_day(), :month_and_year)}>
    <Weekdays/>
    for _ in 1..month.first_day().weekday() { <span></span> }
    for date in month.first_day().through(month.last_day()) key date.day_number() {
      if schedule.night_on(agreements, date) is some(night) {
        cell(date, night)
      } else {
        <span class="night unplanned"><span class="date">"{date.day}"</span></span>
      }
    }
  </div>
}

// The nights of one stay are drawn joined, so each gap is a handover. `source` says where the night
// comes from.
pub view NightButton(
  date: Date,
  night: Night,
  source: Str,
  agreements: [Agreement],
  names: Names,
  today: Date,
  is_proposed: Bool = false,
  ...button,
) {
  live parent = names.parent(night.home)
  live remark = if is_proposed { ", swap proposed" } else { "" }

  <button
    type="button"
    id="night-{date.day}"
    class="plain night home-{night.home.name}"
    class.arrives={home_on(agreements, shifted(date, -1)) != night.home}
    class.leaves={home_on(agreements, shifted(date, 1)) != night.home}
    class.swapped={agreements.get(night.source)?.terms is some(:swap(_))}
    class.holiday={agreements.get(night.source)?.terms is some(:holiday(_))}
    class.proposed={is_proposed}
    class.past={date < today}
    aria-current={if date == today { "date" }}
    aria-label="{locale.date(date, :full)}: with {@parent}, {source}{@remark}"
    on.keydown.left.prevent={Window.focus("night-{date.day - 1}")}
    on.keydown.right.prevent={Window.focus("night-{date.day + 1}")}
    on.keydown.up.prevent={Window.focus("night-{date.day - 7}")}
    on.keydown.down.prevent={Window.focus("night-{date.day + 7}")}
    ...
  >
    <span class="date">"{date.day}"</span>
    <span class="parent">{@parent}</span>
    <span class="source">{source}</span>
  </button>
}
