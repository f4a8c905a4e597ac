// Draws the stays before and after a proposal as two rows of bars, so a long one stands out.
import locale
import time { Date }
import ../../share/figures
import ../../share/homes { Home }
import ../../share/impact { Period }
import ../../share/schedule { Agreement, Terms, home_on }
import ../../src/calendar { Calendar }
import ./wording

pub view Timeline(ours: Calendar, before: [Agreement], terms: Terms, period: Period) {
  live after = schedule.supposing(before, terms)

  (from, to) = (period.from, period.to)

  <div class="timeline" role="group" aria-label="Timeline of stays" tabindex="0">
    <div style.min-width="{(time.days_between(from, to) + 1) * 7}px">
      if not before.is_empty() {
        <Stays ours={ours} label="Before" agreements={before} from={from} to={to}/>
      }
      <Stays
        ours={ours}
        label="With this {wording.kind(terms)}"
        agreements={@after}
        from={from}
        to={to}
      />
      <div class="axis" aria-hidden="true">
        for date in from.through(to) key date.day_number() {
          <span class.moved={home_on(before, date) is some(was) and home_on(@after, date) != was}>
            // A label in the last few days would be cut off.
            if date.weekday() == 1 and time.days_between(date, to) >= 5 {
              <small>{locale.date(date, :month_and_day)}</small>
            }
          </span>
        }
      </div>
    </div>
  </div>
  <p class="row muted fine-print legend">
    for home in Home.all {
      <span class="dot home-{home.name}">"With {ours.names.parent(home)}"</span>
    }
    if not before.is_empty() { <span class="dot moves">"Nights that move"</span> }
    <span>"Each number is nights in a row."</span>
  </p>
}

view Stays(ours: Calendar, label: Str, agreements: [Agreement], from: Date, to: Date) {
  live stays = figures.stays_between(agreements, from, to)
  live unplanned = from.through(to).count(date => home_on(agreements, date) is none)

  <p class="fine-print">{label}</p>
  <ol class="stays" aria-label={label}>
    <li aria-hidden="true" style.flex-grow="{@unplanned}"></li>
    for stay in @stays key stay.first.day_number() {
      nights_in_view = time.days_between(max(stay.first, from), min(stay.last(), to)) + 1
      words = "{wording.stay_dates(stay, ours.today)}: {wording.nights(stay.nights)} with {ours.names.parent(stay.home)}"
      <li
        class="stay home-{stay.home.name}"
        class.began-earlier={stay.first < from}
        class.ends-later={to < stay.last()}
        style.flex-grow="{nights_in_view}"
        aria-label={words}
        data-tip={words}
      >
        "{stay.nights}"
      </li>
    }
  </ol>
}
