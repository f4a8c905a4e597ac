// Limits how much one person can create in a day, so that nobody can flood an inbox or the server.
import calls
import time
import server/backend { Tx }
import ./state { DailyCount, State }

const daily_limit = 40

pub fn spend_one(edit db: State, tx: Tx) {
  date = time.date(tx.now)
  spent = if db.daily_counts.get(tx.user_id) is some(latest) and latest.date == date {
    latest.count
  } else {
    0
  }

  if spent >= daily_limit {
    fail calls.invalid(
      "You've made {daily_limit} proposals, requests, renames, invitations and calendars today. Try again tomorrow."
    )
  }

  db.daily_counts.put(tx.user_id, DailyCount { date, count: spent + 1 })
}
