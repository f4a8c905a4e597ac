// The reply that a parent can send with an answer.
import calls
import ../../src/proposal { Note }

pub view ReplyField(edit reply: Text) {
  <label>"A reply, if you like" <textarea maxlength="500" value={edit @reply}></textarea></label>
}

pub fn checked_reply(reply: Str) -> Note {
  Note.of(reply) else fail calls.invalid("Keep your reply to 500 characters.")
}
