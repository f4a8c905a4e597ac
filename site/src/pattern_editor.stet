// A parent chooses a common pattern or draws their own, and sees its effect before sending it.
import icons { Icon }
import time { Date }
import ../../share/dates { is_near, shifted }
import ../../share/homes { Home }
import ../../share/impact
import ../../share/schedule { Cycle, Pattern, Terms, homes_from_letters, max_pattern_weeks }
import ../../src/calendar { Calendar }
import ../../src/proposals { Listed }
import ./calendar_layout { CalendarLayout }
import ./impact_view { ImpactFigures }
import ./pattern_grid { PatternGrid }
import ./sending { BasisNotice, KeepFirstChoice, SendForm, find_basis }
import ./timeline { Timeline }
import ./unsent { Sketch }

table Preset    | title: Str             | letters: Str {
  two_two_three | "2-2-3"                | "AABBAAA BBAABBB"
  two_two_five  | "2-2-5-5"              | "AABBAAA AABBBBB"
  three_four    | "3-4-4-3"              | "AAABBBB AAAABBB"
  weeks         | "Alternate weeks"      | "AAAAAAA BBBBBBB"
  weekends      | "Alternate weekends"   | "AAAABBA AAAAAAA"
  midweek       | "Weekends and midweek" | "AABABBB AABAAAA"
}

view NewPatternScreen(
  family_id: Text,
  based_on: Int? = none,
  edit draft: Text = "",
) at "/calendars/{family_id}/pattern/new" in CalendarLayout {
  live ours = await Server.calendar.get(family_id)
  live history = await Server.proposals.list(family_id)
  live basis = find_basis(@history, based_on)
  live suggested = suggestion(@ours, @basis)
  live sketch = unsent.read_sketch(@draft)
    else Sketch { starts: @suggested.starts, cycle: @suggested.cycle }

  <title>"Propose a pattern"</title>
  <KeepFirstChoice
    is_only_suggested={@draft.is_empty()}
    on.keep={@draft = unsent.write_sketch(@sketch)}
  />
  <hgroup>
    <h1>"Propose a pattern"</h1>
    <p>
      "Start from a common one, and press any night to move it."
      if not @ours.agreements.is_empty() {
        " Swaps and holidays that you've already agreed will still stand."
      }
    </p>
  </hgroup>
  <BasisNotice ours={@ours} basis={@basis}/>
  <PatternEditor
    ours={@ours}
    basis={@basis}
    sketch={@sketch}
    on.change={@draft = unsent.write_sketch(value)}
  />
}

// A change begins as the present pattern, carried on from next Monday.
fn suggestion(ours: Calendar, basis: Listed?) -> Pattern {
  if basis?.proposal.terms is some(:pattern(earlier)) { return earlier }
  next_monday = shifted(ours.today.monday(), 7)
  present = schedule.pattern_on(ours.agreements, next_monday) else return Pattern {
    starts: ours.today,
    cycle: homes_from_letters(Preset.two_two_three.letters),
  }

  one_cycle = next_monday.through(shifted(next_monday, present.cycle.size - 1))
  Pattern { starts: next_monday, cycle: one_cycle.filter_map(date => present.home_on(date)) }
}

fn terms_of(ours: Calendar, first_night: Date?, nights: [Home]) -> Terms? {
  starts = try first_night
  if not is_near(starts.year, ours.today) { return none }
  :pattern(Pattern { starts, cycle: try Cycle.of(nights) })
}

view PatternEditor(ours: Calendar, basis: Listed?, sketch: Sketch, on.change: Sketch) {
  var starts = sketch.starts  // Only a tied field reports a date that's half erased.
  live cycle = sketch.cycle
  live terms = terms_of(ours, @starts, @cycle)
  live effect = @terms.map(it => impact.of(ours.agreements, it))
  live dated_from = if @starts is some(date) and is_near(date.year, ours.today) {
    date
  } else {
    ours.today
  }

  fn redraw(nights: [Home]) { on.change(Sketch { starts: @starts, cycle: nights }) }

  fn flip(position: Int) {
    var nights = copy @cycle
    nights[position] = nights[position].other()
    redraw(nights)
  }

  <div class="editor">
    <div class="stack">
      <Presets cycle={@cycle} on.change={redraw(value)}/>
      <div class="row pattern-controls">
        <label>
          "First night"
          <input type="date" value={edit @starts} on.input={redraw(@cycle)}/>
        </label>
        <WeekButtons cycle={@cycle} on.change={redraw(value)}/>
      </div>
      <PatternGrid
        ours={ours}
        cycle={@cycle}
        from={@dated_from}
        is_editable={true}
        on.flip={flip(value)}
      />
      if @terms is some(terms) and @effect?.periods.first() is some(period) {
        <Timeline ours={ours} before={ours.agreements} terms={terms} period={period}/>
      }
    </div>
    <div class="stack">
      if @effect is some(effect) {
        <h2>"The first 12 weeks"</h2>
        <ImpactFigures ours={ours} effect={effect}/>
      } else {
        <p class="empty">"Choose a first night, and give each home at least one night."</p>
      }
      <SendForm ours={ours} terms={@terms} basis={basis}/>
    </div>
  </div>
}

view Presets(cycle: List<Home>, on.change: List<Home>) {
  <div class="presets">
    for preset in Preset.all {
      nights = homes_from_letters(preset.letters)
      <button
        type="button"
        class="plain preset"
        aria-pressed={nights == cycle}
        on.click={on.change(nights)}
      >
        {preset.title}
        <span class="swatches">
          for i, home in nights key i { <span class="home-{home.name}"></span> }
        </span>
      </button>
    }
  </div>
}

view WeekButtons(cycle: List<Home>, on.change: List<Home>) {
  <div class="row end">
    <button class="ghost small" on.click={on.change(cycle.map(home => home.other()))}>
      <Icon name={icons.arrow_left_right}/>"Switch homes"
    </button>
    <button
      class="ghost small"
      aria-label="Remove a week"
      disabled={cycle.size <= 7}
      on.click={on.change(cycle[..cycle.size - 7])}
    >
      <Icon name={icons.minus}/>"Week"
    </button>
    <button
      class="ghost small"
      aria-label="Add a week"
      disabled={cycle.size >= 7 * max_pattern_weeks}
      on.click={on.change(cycle + cycle[..7])}
    >
      <Icon name={icons.plus}/>"Week"
    </button>
  </div>
}
