// Shows that adding an agreement to the list does to the nights what terms_meaning.stet says.
import time { Date }
import ../share/schedule { Agreement, Terms, home_on }
import ../share/schedule_meaning { holds }
import ./terms_meaning { takes_effect }

pub proof fn agreeing_takes_effect(terms: Terms, before: [Agreement], after: [Agreement]) {
  require adds(terms, before, after)
  claim every night: Date { takes_effect(terms, night, before, after) }
  claim every night: Date {
    if night < terms.first_night() { home_on(after, night) == home_on(before, night) }
  }

  prove every night: Date {
    takes_effect(terms, night, before, after)
      and if night < terms.first_night() { home_on(after, night) == home_on(before, night) }
  } by {
    takes_effect_on(night, terms, before, after)
  }
}

proof fn takes_effect_on(night: Date, terms: Terms, before: [Agreement], after: [Agreement]) {
  require adds(terms, before, after)
  claim takes_effect(terms, night, before, after)
  claim if night < terms.first_night() { home_on(after, night) == home_on(before, night) }

  prove every i in 0..before.size {
    holds(after, i, night)
      == (holds(before, i, night)
        and not (before[i].terms is :holiday(_)
          and terms is :holiday_end(end)
          and end.holiday == i
          and end.from <= night))
  }

  prove holds(after, before.size, night) == (terms.home_on(night) is not none)
}

pub spec fn adds(terms: Terms, before: [Agreement], after: [Agreement]) -> Bool {
  after.size == before.size + 1
    and after[before.size].terms == terms
    and every i in 0..before.size { after[i].terms == before[i].terms }
}
