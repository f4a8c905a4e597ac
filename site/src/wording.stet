// How dates, zones, stays, swaps and holidays are put into words.
import locale
import time { Date }
import ../../share/dates { shifted }
import ../../share/direction { isolated }
import ../../share/figures { Stay }
import ../../share/holidays { Holiday, Turn, WeekdayRule }
import ../../share/homes { Home, Names }
import ../../share/schedule { HolidayEnd, Move, Terms }
import ../../src/calendar { Calendar }

pub fn nights(count: Int) -> Text { count.with_noun("night", "nights") }

// The year is left out if it's this one.
pub fn short_date(date: Date, today: Date) -> Text {
  locale.date(date, if date.year == today.year { :month_and_day } else { :medium })
}

pub fn day(date: Date, today: Date) -> Text {
  "{locale.date(date, :short_weekday)}, {short_date(date, today)}"
}

pub fn span(first: Date, last: Date, today: Date) -> Text {
  if first == last { return short_date(first, today) }
  (from, to) = span_ends(first, last, today)
  "{from} – {to}"
}

// A span that runs into another year gives both, or the one year would seem to cover all of it.
pub fn span_ends(first: Date, last: Date, today: Date) -> (Text, Text) {
  if first.year != last.year {
    return (locale.date(first, :medium), locale.date(last, :medium))
  }

  (short_date(first, today), short_date(last, today))
}

pub fn stay_dates(stay: Stay, today: Date) -> Text { span(stay.first, stay.last(), today) }

pub fn turn(it: Turn, ours: Calendar) -> Text {
  "{span(it.first, it.last(), ours.today)}, with {ours.names.parent(it.home)}"
}

pub fn zone(name: Str) -> Text { name.replace("_", " ") }

pub table kind(terms: Terms) -> Text {
  :pattern(_)     => "pattern"
  :swap(_)        => "swap"
  :holiday(_)     => "holiday"
  :holiday_end(_) => "ending"
}

// A swap reads as "Mar 3 – Mar 4 and Mar 9 to Ann; Mar 6 to Bo".
pub fn summary(terms: Terms, ours: Calendar) -> Text {
  today = ours.today
  match terms {
    :pattern(pattern) =>
      "A {pattern.cycle.size / 7}-week pattern from {short_date(pattern.starts, today)}"
    :swap(moves) => nights_by_home(moves, "to", ours)
    :holiday(it) => {
      yearly = if it.is_yearly() { " a year" } else { "" }
      "{isolated(it.name)}: {nights(it.nights)}{yearly} from {short_date(terms.first_night(), today)}"
    }
    :holiday_end(end) => "End {ended_name(end, ours)} from {short_date(end.from, today)}"
  }
}

// The calendar's query may be a moment behind the proposal's.
pub fn ended_name(end: HolidayEnd, ours: Calendar) -> Text {
  isolated(schedule.holiday_at(ours.agreements, end.holiday)?.name else "a holiday")
}

// As in "3 nights every year, from December 24. The homes alternate, beginning with Bo in 2027."
pub fn rule(holiday: Holiday, names: Names) -> Text {
  (when, parent) = (timing(holiday), names.parent(holiday.home))
  first_year = match holiday.timing {
    :once(_) => return "{when}, with {parent}."
    :by_date(date) => Int(date.year)
    :by_weekday(_, year) => Int(year)
  }

  homes = if holiday.alternates {
    "The homes alternate, beginning with {parent}"
  } else {
    "Always with {parent}, beginning"
  }

  "{when}. {homes} in {first_year}."
}

// The rule, without saying who has any one turn.
pub fn usual_rule(holiday: Holiday, names: Names) -> Text {
  when = timing(holiday)
  if not holiday.is_yearly() { return "{when}." }
  if holiday.alternates { return "{when}. The homes usually alternate." }
  "{when}. Usually with {names.parent(holiday.home)}."
}

fn timing(holiday: Holiday) -> Text {
  length = nights(holiday.nights)
  match holiday.timing {
    :once(date) => "{length} from {locale.date(date, :long)}, once"
    :by_date(date) => "{length} every year, from {locale.month_name(date.month)} {date.day}"
    :by_weekday(it, _) => "{length} every year, from {weekday_rule(it)}"
  }
}

fn weekday_rule(it: WeekdayRule) -> Text {
  weekday = "the {it.week.name} {locale.weekday_name(it.weekday)} of {locale.month_name(it.month)}"
  if it.nights_before == 0 { weekday } else { "{nights(it.nights_before)} before {weekday}" }
}

// `link` joins each home's nights to its parent's name.
pub fn nights_by_home(moves: [Move], link: Str, ours: Calendar) -> Text {
  [moves[0].to, moves[0].to.other()].filter_map(home => clause(home, moves, link, ours)).join("; ")
}

fn clause(home: Home, moves: [Move], link: Str, ours: Calendar) -> Text? {
  if moves.all(it => it.to != home) { return none }
  "{dates_to(home, moves, ours.today)} {link} {ours.names.parent(home)}"
}

pub fn dates_to(home: Home, moves: [Move], today: Date) -> Text {
  locale.list(runs_to(home, moves).map(run => stay_dates(run, today)))
}

fn runs_to(home: Home, moves: [Move]) -> List<Stay> {
  var runs = List<Stay>()
  for move in moves.filter(it => it.to == home) {
    if runs.last()?.last() == shifted(move.night, -1) {
      runs[runs.size - 1].nights += 1
    } else {
      runs.push(Stay { home, first: move.night, nights: 1 })
    }
  }

  runs
}
