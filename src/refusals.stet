// Why a proposal or an answer can be refused, and how a parent is told.
import calls { CallError }
import time { Date }
import zone
import ../share/endless { endless_reason }
import ./plan
import ./proposal { Outcome }
import ./terms_limits

pub type Refusal =
  | unknown
  | closed(Outcome)
  | own_proposal
  | not_own_proposal
  | has_passed(Date)
  | too_far_ahead
  | too_far_back
  | too_many_open
  | before_the_pattern(Date)
  | already_there(Date)
  | holiday_before_the_pattern(Date)
  | no_such_turn(Date)
  | too_many_yearly_nights(total: Int)
  | endless_stay
  | not_as_listed

pub const figures_changed = "Something else has been agreed, so these figures have changed. Look at them again before you accept."

pub fn explain(refusal: Refusal) -> CallError {
  match refusal {
    :unknown => calls.not_found(reason(refusal))
    :own_proposal | :not_own_proposal => calls.forbidden(reason(refusal))
    else => calls.invalid(reason(refusal))
  }
}

// Why a proposal that's still open would be refused once the earlier ones had been agreed.
pub fn foretell(refusal: Refusal) -> Text {
  if refusal is :closed(:lapsed) {
    "It lapses when one above it is agreed."
  } else {
    reason(refusal)
  }
}

pub fn reason(refusal: Refusal) -> Text {
  match refusal {
    :unknown => "There's no such proposal."
    :own_proposal => "You can't answer your own proposal. Only the other parent can."
    :not_own_proposal => "Only the parent who proposed this can withdraw it."
    :closed(:agreed) => "That proposal has already been agreed."
    :closed(:declined) => "That proposal has already been declined."
    :closed(:withdrawn) => "That proposal has been withdrawn."
    :closed(:lapsed) => "That proposal has lapsed, because the calendar changed after it was made."
    :closed(:expired) => "That proposal has expired, because its first night has passed."
    :has_passed(night) => "{long_date(night)} has already passed."
    :too_many_open =>
      "You already have {plan.max_open_proposals} proposals waiting. Withdraw one first."
    :too_far_ahead => "You can only plan up to two years ahead."
    :too_far_back => "A first pattern can't start more than a year ago."
    :before_the_pattern(night) =>
      "No agreed pattern covers {long_date(night)}, so it can't be swapped."
    :already_there(night) => "{long_date(night)} is already at that home. Leave it out of the swap."
    :holiday_before_the_pattern(night) =>
      "No agreed pattern covers {long_date(night)}, so a holiday can't begin then."
    :too_many_yearly_nights(total) => "Yearly holidays can total {terms_limits.max_yearly_nights} nights at most, and this would make {total}. Agree to end one first."
    :endless_stay => endless_reason
    :not_as_listed => "Its figures or warnings have changed since it was listed. Look at it again before you accept."
    :no_such_turn(night) => "That holiday has no turn left that begins on {long_date(night)}."
  }
}

fn long_date(date: Date) -> Text { zone.format("%B %-d, %Y", date.start_of_day()) }
