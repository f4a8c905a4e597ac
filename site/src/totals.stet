// The figures for a month or a year.
import time { Date }
import ../../share/figures
import ../../share/homes { Home }
import ../../src/calendar { Calendar }
import ./wording

pub view Totals(ours: Calendar, from: Date, to: Date) {
  live counted = figures.between(ours.agreements, from, to)

  <div class="share" aria-hidden="true">
    for home in Home.all {
      <span class="home-{home.name}" style.flex-grow="{@counted.at(home).nights}"></span>
    }
  </div>
  <dl class="totals">
    for home in Home.all {
      <div>
        <dt class="dot home-{home.name}">"With {ours.names.parent(home)}"</dt>
        <dd>{wording.nights(@counted.at(home).nights)}</dd>
      </div>
    }
    <div><dt>"Handovers"</dt><dd>"{@counted.handovers}"</dd></div>
    for home in Home.all {
      away = @counted.at(home).longest_away
      <div>
        <dt>"Longest away from {ours.names.parent(home)}"</dt>
        <dd>{wording.nights(away?.nights else 0)}</dd>
        if away is some(stay) {
          <dd class="muted">{wording.stay_dates(stay, ours.today)}</dd>
        }
      </div>
    }
  </dl>
}
