// The 40-year rule, which refuses terms that would keep the children at one home for good.
import ./dates { shifted }
import ./layers
import ./schedule { Agreement, Terms, supposing }
import ./schedule_meaning { shuts_a_home_out }

// After four years, only the last pattern and the yearly holidays are left. The next forty have
// every date on every weekday.
const days_until_all_repeats = 1461
const days_for_every_kind_of_year = 14_610

pub const endless_reason =
  "This can't be agreed, since the yearly holidays would then leave one home with no nights at all."

// Yearly holidays can make a stay endless in 60 nights, by taking every Monday from a parent who
// has only Mondays.
pub fn is_endless(before: [Agreement], terms: Terms) -> Bool {
  claim result == shuts_a_home_out(supposing(before, terms), terms)

  if terms is :swap(_) or (terms is :holiday(it) and not it.is_yearly()) { return false }
  after = supposing(before, terms)
  start = shifted(terms.first_night(), days_until_all_repeats)
  homes = layers.homes_from(after, start, days_for_every_kind_of_year)
  homes.all(it => it == homes[0])
}
