pub fn on(date: Str) -> Date { Date.parse(date) else never }

pub fn single(name: HolidayName, first: Date, nights: HolidayNights, home: Home) -> Holiday {
  Holiday { name, nights, timing: :once(first), home, alternates: false }
}

pub fn yearly(name: HolidayName, first: YearlyDate, nights: HolidayNights, home: Home) -> Holiday {
  Holiday { name, nights, timing: :by_date(first), home, alternates: false }
}

pub fn by_weekday(rule: WeekdayRule, year: TurnYear, nights: HolidayNights) -> Holiday {
  Holiday {
    name: "Break",
    nights,
    timing: :by_weekday(rule, year),
    home: :first,
    alternates: false,
  }
}

pub fn christmas() -> Holiday {
  Holiday { ..yearly("Christmas", on("2027-12-24"), 3, :second), alternates: true }
}

pub fn summer() -> Holiday { single("Summer", on("2027-07-19"), 14, :first) }

pub fn birthday() -> Holiday { yearly("Birthday", on("2027-07-22"), 1, :second) }

// These give the first home every Monday from April 2027 on, and total just 60 nights.
pub fn every_monday() -> List<Holiday> {
  var mondays = List<Holiday>()
  for month in 1..=12 {
    for week in Week.all {
      rule = WeekdayRule { nights_before: 0, week, weekday: 1, month }
      mondays.push(by_weekday(rule, if month <= 3 { 2028 } else { 2027 }, 1))
    }
  }

  mondays
}

fn first_nights(holiday: Holiday, from: Str = "2027-03-01") -> Text {
  holiday.turns_from(on(from), 4).map(it => "{it.first}").join(" ")
}

test "a holiday follows its weekday from year to year" {
  may = WeekdayRule { nights_before: 3, week: :last, weekday: 1, month: 5 }
  expect first_nights(by_weekday(may, 2027, 3)) == "2027-05-28 2028-05-26 2029-05-25 2030-05-24"
  november = WeekdayRule { nights_before: 0, week: :fourth, weekday: 4, month: 11 }
  expect first_nights(by_weekday(november, 2027, 3))
    == "2027-11-25 2028-11-23 2029-11-22 2030-11-28"
}

test "a turn keeps its home across New Year" {
  new_year = Holiday { ..yearly("New Year", on("2027-12-31"), 2, :first), alternates: true }
  expect new_year.home_on(on("2028-01-01")) == :first
  expect new_year.home_on(on(each("2028-12-31", "2029-01-01"))) == :second
  expect new_year.home_on(on(each("2027-01-01", "2028-01-02"))) is none
}

test "homes alternate by the turn, even when two turns begin in one year" {
  rule = WeekdayRule { nights_before: 3, week: :first, weekday: 1, month: 1 }
  turns = Holiday { ..by_weekday(rule, 2032, 3), alternates: true }.turns_from(on("2031-01-01"), 2)
  expect turns.map(it => "{it.first} {it.home.name}") == ["2032-01-02 first", "2032-12-31 second"]
}

test "a turn is to come until its last night has passed" {
  expect first_nights(summer(), from: "2027-08-01") == "2027-07-19"
  expect first_nights(summer(), from: "2027-08-02") == ""
  expect first_nights(christmas(), from: "2027-12-27").starts_with("2028-12-24")
}

test "a holiday needs a name, 1 to 62 nights, and a date that every year has" {
  expect HolidayName.of(each("", "  ", "\u{a0}\u{200b}")) is none
  expect HolidayName.of("é".repeat(40)) is not none and HolidayName.of("é".repeat(41)) is none
  expect HolidayNights.of(each(0, 63)) is none
  expect YearlyDate.of(on("2028-02-29")) is none
}

// Finds the weekday by listing the month's days.
fn counted_out(rule: WeekdayRule, year: TurnYear) -> Date {
  month = YearMonth { year, month: rule.month }
  days = month.first_day().through(month.last_day()).filter(it => it.weekday() == rule.weekday)
  shifted(
    days[if rule.week is :last { days.size - 1 } else { Int(rule.week) }],
    -rule.nights_before,
  )
}

// These run past 2100, which isn't a leap year.
type FirstYear = Int where 2027 <= it <= 2102
type DayOfYear = Int where 0 <= it <= 365

test "a holiday's nights match a list of its turns, written out" (
  year: FirstYear,
  rule: WeekdayRule?,
  day: DayOfYear,
  is_yearly: Bool,
  nights: HolidayNights,
  alternates: Bool,
) {
  date = shifted(Date { year, month: 1, day: 1 }, day)
  var timing = Timing.once(date), starts: List<Date> = [date]
  if rule is some(it) {
    (timing, starts) = (:by_weekday(it, year), List.filled_by(6, i => counted_out(it, year + i)))
  } else if is_yearly and YearlyDate.of(date) is some(it) {
    (timing, starts) = (:by_date(it), List.filled_by(6, i => date.plus_months(12 * i) else never))
  }

  var turns = List<Turn>(), home = Home.second
  for first in starts {
    turns.push(Turn { home, first, nights })
    if alternates { home = home.other() }
  }

  holiday = Holiday { name: "Any", nights, timing, home: :second, alternates }
  expect timing.first_night() == starts[0]
  for night in shifted(starts[0], -400).through(shifted(starts[0], 1200)) {
    expect holiday.home_on(night) == turns.first_where(it => it.first <= night <= it.last())?.home
    expect holiday.turns_from(night, 1).first() == turns.first_where(it => night <= it.last())
  }
}
