// The pattern that's in force, and any that's agreed to start later.
import time { Date }
import ../../share/dates { shifted }
import ../../share/figures
import ../../share/homes { Home }
import ../../share/schedule { Pattern }
import ../../src/calendar { Calendar }
import ./calendar_layout { CalendarLayout }
import ./pattern_grid { PatternGrid }
import ./wording

view PatternScreen(family_id: Text) at "/calendars/{family_id}/pattern" in CalendarLayout {
  live ours = await Server.calendar.get(family_id)
  live patterns = schedule.patterns_from(@ours.agreements, @ours.today)

  <title>"The pattern"</title>
  <header>
    <hgroup>
      <h1>"The pattern"</h1>
      <p>"Where the children sleep, unless an agreed swap or holiday says otherwise."</p>
    </hgroup>
    if @ours.my_home is not none {
      <a class="button primary" href="/calendars/{family_id}/pattern/new">"Propose a pattern"</a>
    }
  </header>
  if @patterns.is_empty() { <p class="empty">"No pattern has been agreed yet."</p> }
  for i, pattern in @patterns key i {
    <AgreedPattern ours={@ours} pattern={pattern} replaced_on={@patterns.get(i + 1)?.starts}/>
  }
}

view AgreedPattern(ours: Calendar, pattern: Pattern, replaced_on: Date?) {
  <div class="with-aside">
    <div class="stack">
      <h2>
        if pattern.starts <= ours.today { "In force since " } else { "Starts on " }
        {wording.day(pattern.starts, ours.today)}
      </h2>
      <PatternGrid
        ours={ours}
        cycle={pattern.cycle}
        from={cycle_start(pattern, ours.today)}
        replaced_on={replaced_on}
      />
    </div>
    <aside class="card stack">
      <h3>"Every {pattern.cycle.size} nights"</h3>
      <dl class="totals">
        for home in Home.all {
          <div>
            <dt class="dot home-{home.name}">"With {ours.names.parent(home)}"</dt>
            <dd>{wording.nights(pattern.cycle.count(it => it == home))}</dd>
          </div>
        }
        <div><dt>"Handovers"</dt><dd>"{figures.handovers_in_pattern(pattern)}"</dd></div>
        for home in Home.all {
          <div>
            <dt>"Longest away from {ours.names.parent(home)}"</dt>
            <dd>{wording.nights(figures.longest_in_pattern(pattern, home.other()))}</dd>
          </div>
        }
      </dl>
    </aside>
  </div>
}

// The first night of the cycle that's under way, or of the first one if that's still to come.
fn cycle_start(pattern: Pattern, today: Date) -> Date {
  elapsed = max(0, time.days_between(pattern.starts.monday(), today))
  max(pattern.starts, shifted(pattern.starts.monday(), elapsed - elapsed % pattern.cycle.size))
}
