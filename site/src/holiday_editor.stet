// A parent describes a holiday, and sees its effect before sending it.
import locale
import time { Date }
import ../../share/holidays {
  Holiday, HolidayName, HolidayNights, Timing, TurnYear, Week, WeekdayRule, YearlyDate,
}
import ../../share/homes { Home }
import ../../share/schedule { Terms, max_days_ahead }
import ../../src/calendar { Calendar }
import ../../src/proposals { Listed }
import ./calendar_layout { CalendarLayout }
import ./impact_view { Preview }
import ./sending { BasisNotice, SendForm, find_basis }
import ./wording

view NewHolidayScreen(
  family_id: Text,
  based_on: Int? = none,
) at "/calendars/{family_id}/holidays/new" in CalendarLayout {
  live ours = await Server.calendar.get(family_id)
  live history = await Server.proposals.list(family_id)
  live basis = find_basis(@history, based_on)

  <title>"Propose a holiday"</title>
  if @ours.agreements.is_empty() {
    <p class="empty">"Agree on a pattern first, and then you can add holidays to it."</p>
  } else {
    <hgroup>
      <h1>"Propose a holiday"</h1>
      <p>"A holiday holds its nights whatever the pattern says. Enter Easter a year at a time."</p>
    </hgroup>
    <BasisNotice ours={@ours} basis={@basis}/>
    <HolidayEditor key={based_on} ours={@ours} basis={@basis}/>
  }
}

table Repeats | label: Str {
  once        | "Once"
  by_date     | "Every year, from the same date"
  by_weekday  | "Every year, by a weekday"
}

// What's in the fields, which needn't make a holiday yet.
data Choices {
  name: Text,
  nights: HolidayNights?,
  repeats: Repeats,
  first_night: Date?,
  rule: WeekdayRule,
  first_year: TurnYear,
  home: Home,
  alternates: Bool,
}

fn first_choices(ours: Calendar, basis: Listed?) -> Choices {
  blank = Choices {
    name: "",
    nights: 1,
    repeats: :by_date,
    first_night: none,
    rule: WeekdayRule { nights_before: 0, week: :first, weekday: 1, month: 12 },
    first_year: ours.today.year,
    home: ours.my_home else :first,
    alternates: false,
  }

  some(:holiday(it)) = basis?.proposal.terms else return blank
  named = Choices {
    ..blank,
    name: it.name,
    nights: it.nights,
    home: it.home,
    alternates: it.alternates,
  }

  match it.timing {
    :once(date) => Choices { ..named, repeats: :once, first_night: date }
    :by_date(date) => Choices { ..named, repeats: :by_date, first_night: date }
    :by_weekday(rule, first_year) => Choices { ..named, repeats: :by_weekday, rule, first_year }
  }
}

// `unfinished` says what's left to do.
type Reading = ready(Holiday) | unfinished(Text)

// The name makes no difference to the figures, so they can be shown before there is one.
fn Choices.read_unnamed(self, ours: Calendar) -> Reading {
  timing: Timing = match (@repeats, @first_night) {
    (:by_weekday, _) => :by_weekday(@rule, @first_year)
    (_, none) => return :unfinished("Choose a first night to see what the holiday does.")
    (:once, some(date)) => :once(date)
    (:by_date, some(date)) => :by_date(
      YearlyDate.of(date) else return :unfinished("A yearly holiday can't begin on February 29.")
    )
  }

  first = timing.first_night()
  day = locale.date(first, :long)
  if first < ours.today { return :unfinished("{day} has already passed.") }
  if time.days_between(ours.today, first) > max_days_ahead {
    return :unfinished("{day} is more than two years ahead.")
  }

  if schedule.pattern_on(ours.agreements, first) is none {
    return :unfinished("No agreed pattern covers {day}.")
  }

  nights = @nights else return :unfinished("A holiday has 1 to 62 nights.")
  alternates = @alternates and @repeats != :once
  :ready(Holiday { name: "Holiday", nights, timing, home: @home, alternates })
}

fn terms_of(reading: Reading, name: Str) -> Terms? {
  :ready(unnamed) = reading else return none
  :holiday(Holiday { ..unnamed, name: try HolidayName.of(name.trim()) })
}

view HolidayEditor(ours: Calendar, basis: Listed?) {
  // This needs no KeepFirstChoice. The choices aren't in the address but in a var, which takes its
  // first value once, and so doesn't follow the calendar.
  var choices = first_choices(ours, basis)
  live reading = @choices.read_unnamed(ours)
  live terms = terms_of(@reading, @choices.name)

  <div class="review">
    <div class="card stack request"><Fields ours={ours} choices={edit @choices}/></div>
    <div class="stack effect">
      match @reading {
        :ready(holiday) => <Preview ours={ours} terms={:holiday(holiday)}/>
        :unfinished(advice) => <p class="empty" role="status">{advice}</p>
      }
    </div>
    <div class="stack answer">
      if @reading is :ready(_) and @terms is none {
        <p class="muted" role="status">"Give it a name of up to 40 characters."</p>
      }
      <SendForm ours={ours} terms={@terms} basis={basis}/>
    </div>
  </div>
}

view Fields(ours: Calendar, edit choices: Choices) {
  <div>
    <label>"Name" <input value={edit @choices.name}/></label>
    <small class="muted">"Caregivers will see the holiday and its name, once it's agreed."</small>
  </div>
  <label>
    "How often"
    <select value={edit @choices.repeats}>
      for it in Repeats.all { <option value={it.name}>{it.label}</option> }
    </select>
  </label>
  <label hidden={@choices.repeats is :by_weekday}>
    "First night" <input type="date" value={edit @choices.first_night}/>
  </label>
  <div class="weekday-rule" hidden={@choices.repeats is not :by_weekday}>
    <RuleFields rule={edit @choices.rule}/>
    <label>
      "First year"
      <select value={edit @choices.first_year}>
        for year in min(ours.today.year, @choices.first_year)..=ours.today.year + 3 {
          <option value="{year}">"{year}"</option>
        }
      </select>
    </label>
  </div>
  <label>"Nights" <input inputmode="numeric" value={edit @choices.nights}/></label>
  <label>
    "With"
    <select value={edit @choices.home}>
      for home in Home.all {
        <option value={home.name}>{ours.names.parent(home)}</option>
      }
    </select>
  </label>
  <label hidden={@choices.repeats is :once}>
    <input type="checkbox" checked={edit @choices.alternates}/>
    "Alternate homes after the first year"
  </label>
}

view RuleFields(edit rule: WeekdayRule) {
  <label>
    "Begins"
    <select value={edit @rule.nights_before}>
      <option value="0">"On the"</option>
      for count in 1..=6 {
        <option value="{count}">"{wording.nights(count)} before the"</option>
      }
    </select>
  </label>
  <label>
    "Which"
    <select value={edit @rule.week}>
      for week in Week.all { <option value={week.name}>{week.name}</option> }
    </select>
  </label>
  <label>
    "Weekday"
    <select value={edit @rule.weekday}>
      for day in 1..=7 { <option value="{day}">{locale.weekday_name(day)}</option> }
    </select>
  </label>
  <label>
    "Of"
    <select value={edit @rule.month}>
      for month in 1..=12 {
        <option value="{month}">{locale.month_name(month)}</option>
      }
    </select>
  </label>
}
