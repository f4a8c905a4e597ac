// A change to the nights that one parent has put to the other.
import json { Json }
import time { Date }
import ../share/homes { Home }
import ../share/schedule { Terms }

pub type Note = Text where it.char_count() <= 500, "Keep it to 500 characters."

pub type Outcome = agreed | declined | withdrawn | lapsed | expired

// `agreements_before` is how many the family had made by then. If the proposal was agreed or has
// lapsed, that's also the position of the agreement that ended it.
pub data Ending { outcome: Outcome, date: Date, agreements_before: Int, reply: Note = "" }

// A proposal is open until it has an ending.
pub data Proposal { author: Home, terms: Terms, note: Note, date: Date, ending: Ending? = none }

// Both parents are sent all of a Proposal.
pub Proposal is Json

pub fn Proposal.is_open(self) -> Bool { @ending is none }
