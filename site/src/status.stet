// Where a proposal stands, as the parent who's looking would put it.
import ../../share/schedule
import ../../src/calendar { Calendar }
import ../../src/proposal { Proposal }
import ./wording

pub fn is_mine_to_answer(made: Proposal, ours: Calendar) -> Bool {
  made.closing is none and made.author != ours.my_home
}

pub fn label(made: Proposal, ours: Calendar) -> Text {
  match made.closing?.outcome {
    none => if is_mine_to_answer(made, ours) { "Yours to answer" } else { "Waiting" }
    some(:agreed) => "Agreed"
    some(:declined) => "Declined"
    some(:withdrawn) => "Withdrawn"
    some(:lapsed) => "Lapsed"
    some(:expired) => "Expired"
  }
}

pub view StatusBadge(made: Proposal, ours: Calendar) {
  <span
    class="badge"
    class.primary={made.closing is none}
    class.success={made.closing?.outcome == :agreed}
  >
    {label(made, ours)}
  </span>
}

pub fn sentence(made: Proposal, ours: Calendar) -> Text {
  answerer = ours.names.parent(made.author.other())
  closing = made.closing else {
    if is_mine_to_answer(made, ours) { return "Nothing changes unless you accept." }
    return "Nothing changes unless {answerer} accepts."
  }

  date = wording.short_date(closing.date, ours.today)
  agreement = agreement_name(ours, closing.agreements_before)
  match closing.outcome {
    :agreed => "{answerer} accepted it on {date}, as {agreement}."
    :declined => "{answerer} declined it on {date}."
    :withdrawn => "It was withdrawn on {date}."
    :lapsed if made.terms is :pattern(_) => "It lapsed on {date}, when another pattern was agreed."
    :lapsed if made.terms is :holiday_end(_) =>
      "It lapsed on {date}, when another ending of this holiday was agreed."
    :lapsed => "It lapsed on {date}, when {agreement} changed at least one of its nights."
    :expired => "It expired, because the night of {date} passed without an answer."
  }
}

pub fn agreement_name(ours: Calendar, position: Int) -> Text {
  match ours.agreements.get(position)?.terms {
    some(:swap(_) | :holiday(_)) => schedule.source_name(ours.agreements, position)
    some(:holiday_end(end)) => "the ending of {wording.ended_name(end, ours)}"
    some(:pattern(_)) => "a new pattern"
    none => "a new agreement"  // The calendar's query may be a moment behind the proposal's.
  }
}
