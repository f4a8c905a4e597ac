import time { Date }

// The app only accepts dates within a few years of today, so this never runs off the calendar.
pub fn shifted(date: Date, days: Int) -> Date {
  claim result.day_number() == date.day_number() + days

  date.plus_days(days) else panic("a date is far outside the range that the app accepts")
}

// An address can name any date, so the screens keep to those within a lifetime of today.
pub fn is_near(year: Int, today: Date) -> Bool { today.year - 50 <= year <= today.year + 50 }
