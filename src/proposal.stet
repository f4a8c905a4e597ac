// A change to the nights that one parent has put to the other.
import json { Json }
import time { Date }
import server/store
import ../share/homes { Home }
import ../share/schedule { Terms }

pub type Note = Text where it.char_count() <= 500, "Keep it to 500 characters."

pub type Outcome = agreed | declined | withdrawn | lapsed | expired

// How a proposal of any kind stopped being open. An "ending" is only ever a holiday's.
// `agreements_before` is how many the family had made by then. If the proposal was agreed or has
// lapsed, that's also the position of the agreement that closed it.
pub data Closing { outcome: Outcome, date: Date, agreements_before: Int, reply: Note = "" }

// A proposal is open until it has a closing.
pub data Proposal { author: Home, terms: Terms, note: Note, date: Date, closing: Closing? = none }

// Both parents are sent all of a Proposal. Its closing is sent and saved under an earlier name.
pub Proposal is Json { closing as "ending" }
pub Proposal is store.Row { closing as "ending" }

pub fn Proposal.is_open(self) -> Bool { @closing is none }
