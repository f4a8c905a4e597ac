// A holiday, and the nights that its turns fall on.
import time { Date, YearMonth }
import ./dates { shifted }
import ./homes { Home }

pub type HolidayName = Text
  where not it.is_blank() and it.char_count() <= 40, "Enter a name of up to 40 characters."

pub type HolidayNights = Int where 1 <= it <= 62, "A holiday has 1 to 62 nights."

pub type YearlyDate = Date
  where not (it.month == 2 and it.day == 29), "A yearly holiday can't begin on February 29."

// A turn can run into the year on either side, so those need to have dates too.
pub type TurnYear = Int where 1 <= it <= 9998

pub type Week = first | second | third | fourth | last
pub type Weekday = Int where 1 <= it <= 7  // Monday is 1.
pub type NightsBefore = Int where 0 <= it <= 6

// As in "from 3 nights before the last Monday of May".
pub data WeekdayRule {
  nights_before: NightsBefore,
  week: Week,
  weekday: Weekday,
  month: time.Month,
}

// `first_year` is the year of the weekday, so a January holiday may begin in the year before.
pub type Timing =
  | once(Date)
  | by_date(YearlyDate)
  | by_weekday(rule: WeekdayRule, first_year: TurnYear)

// `home` has the first turn.
pub data Holiday {
  name: HolidayName,
  nights: HolidayNights,
  timing: Timing,
  home: Home,
  alternates: Bool,
}

// One time that a holiday happens.
pub data Turn { home: Home, first: Date, nights: HolidayNights }

pub fn Turn.last(self) -> Date { shifted(@first, @nights - 1) }

pub fn Turn.includes(self, night: Date) -> Bool { 0 <= time.days_between(@first, night) < @nights }

pub fn Holiday.is_yearly(self) -> Bool { @timing is not :once(_) }

pub fn Timing.first_night(self) -> Date {
  match self {
    :once(date) => date
    :by_date(date) => date
    :by_weekday(rule, first_year) => rule.first_night_in(first_year)
  }
}

pub fn WeekdayRule.first_night_in(self, year: TurnYear) -> Date {
  claim result.plus_days(@nights_before) is some(day) and day.year == year and @names(day)

  // The weekday is one of the seven days that begin with this one.
  first_day = match @week {
    :first => 1
    :second => 8
    :third => 15
    :fourth => 22
    :last => time.days_in_month(year, @month) - 6
  }

  earliest = Date { year, month: @month, day: first_day }
  named = Date { ..earliest, day: first_day + (@weekday - earliest.weekday()).floor_mod(7) }
  shifted(named, -@nights_before)
}

spec fn WeekdayRule.names(self, day: Date) -> Bool {
  day.month == @month and day.weekday() == @weekday and match @week {
    :first => day.day <= 7
    :second => 7 < day.day <= 14
    :third => 14 < day.day <= 21
    :fourth => 21 < day.day <= 28
    :last => day.day + 7 > time.days_in_month(day.year, day.month)
  }
}

// The month that the first turn is dated from.
fn Timing.first_month(self) -> YearMonth {
  match self {
    :once(date) => date.year_month()
    :by_date(date) => date.year_month()
    :by_weekday(rule, first_year) => YearMonth { year: first_year, month: rule.month }
  }
}

// Turns are numbered from 0. This knows nothing of any ending.
pub fn Holiday.turn(self, number: Int) -> Turn? {
  if number < 0 { return none }
  year = try TurnYear.of(try number.checked_add(@timing.first_month().year))
  first = match @timing {
    :once(date) => if number == 0 { date } else { return none }
    :by_date(date) => Date { year, month: date.month, day: date.day }
    :by_weekday(rule, _) => rule.first_night_in(year)
  }

  home = if @alternates and number % 2 == 1 { @home.other() } else { @home }
  Turn { home, first, nights: @nights }
}

// A turn lies between the month before the one that it's dated from and the third month after. So
// only this turn can include the night, and the earlier ones are over by then.
fn Holiday.number_near(self, night: Date) -> Int {
  (@timing.first_month().months_until(night.year_month()) + 1).floor_div(12)
}

// How many months the night is after the one that the turn is dated from.
spec fn Holiday.months_into(self, number: Int, night: Date) -> Int {
  12 * (night.year - @timing.first_month().year - number)
    + night.month
    - @timing.first_month().month
}

proof fn turns_keep_to_their_months(holiday: Holiday, number: Int, night: Date) {
  require holiday.turn(number) is some(it) and it.includes(night)

  spec months = holiday.months_into(number, night)
  claim -1 <= months <= 3 and 28 * (months - 1) + 1 < holiday.nights

  // The anchor is the day that the turn is dated from, which is always in the same month.
  some(turn) = holiday.turn(number) else return
  lead = if holiday.timing is :by_weekday(rule, _) { rule.nights_before } else { 0 }
  some(anchor) = turn.first.plus_days(lead) else return
  near_days_have_near_months(anchor, night)
}

proof fn near_days_have_near_months(a: Date, b: Date) {
  require -6 <= time.days_between(a, b) < 62

  spec months = 12 * (b.year - a.year) + b.month - a.month
  claim -1 <= months <= 3 and 28 * (months - 1) + 1 <= time.days_between(a, b)

  prove -1 <= b.year - a.year <= 1
}

pub fn Holiday.home_on(self, night: Date) -> Home? {
  // Each night of every turn is at that turn's home, and the holiday has no other night.
  claim every number: Int {
    if @turn(number) is some(it) and it.includes(night) { result == it.home }
  }

  claim if result is not none {
    any number: Int { @turn(number) is some(it) and it.includes(night) }
  }

  claim if night < @timing.first_night() { result is none }

  prove every number: Int {
    if @turn(number) is some(it) and it.includes(night) {
      number == @number_near(night)
        and -1 <= @months_into(number, night) <= 3
        and 28 * (@months_into(number, night) - 1) + 1 < @nights
    }
  } by {
    turns_keep_to_their_months(self, number, night)
  }

  // Most nights are months from any turn, which is far quicker to see than to date one.
  months_on = (night.month - @timing.first_month().month + 1).floor_mod(12) - 1
  if 28 * (months_on - 1) + 1 >= @nights { return none }

  near = try @turn(@number_near(night))
  if near.includes(night) { near.home } else { none }
}

// The first `count` turns that have a night on that date or later, or as many as there are.
pub fn Holiday.turns_from(self, date: Date, count: Size) -> List<Turn> {
  claim every it in result {
    any number: Int { @turn(number) == it }
  }

  claim every number: Int {
    if count > 0 and @turn(number) is some(it) and it.includes(date) { result.first() == it }
  }

  prove every number: Int {
    if @turn(number) is some(it) and it.includes(date) { number == @number_near(date) }
  } by {
    turns_keep_to_their_months(self, number, date)
  }

  near = max(0, @number_near(date))
  next = if @turn(near) is some(it) and it.last() < date { near + 1 } else { near }
  var turns = List<Turn>()
  for number in next..next + count {
    invariant turns.first() == if number == next { none } else { @turn(next) }

    turns.push(@turn(number) else break)
  }

  turns
}

// The turns that have a night from `first` to `last`.
pub fn Holiday.turns_between(self, first: Date, last: Date) -> List<Turn> {
  claim every it in result {
    any number: Int { @turn(number) == it }
  }

  claim every number: Int {
    every night: Date {
      if first <= night <= last and @turn(number) is some(it) and it.includes(night) {
        result.has(it)
      }
    }
  }

  prove every number: Int {
    every night: Date {
      if first <= night <= last and @turn(number) is some(it) and it.includes(night) {
        @number_near(first) <= number <= @number_near(last)
      }
    }
  } by {
    turns_keep_to_their_months(self, number, night)
  }

  var turns = List<Turn>()
  for number in @number_near(first)..=@number_near(last) {
    turn = @turn(number) else continue
    if turn.first <= last and time.days_between(turn.first, first) < turn.nights {
      turns.push(turn)
    }
  }

  turns
}
