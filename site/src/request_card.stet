// What a proposal asks for, with its note and any reply.
import ../../share/direction { isolated }
import ../../share/schedule { Moves }
import ../../src/calendar { Calendar }
import ../../src/proposal { Proposal }
import ./pattern_grid { PatternGrid }
import ./wording

pub view Request(ours: Calendar, made: Proposal) {
  <div class="card stack request">
    match made.terms {
      :swap(moves) => {
        <h2>"{wording.nights(moves.size)} to move"</h2>
        <MoveList ours={ours} moves={moves}/>
      }
      :pattern(pattern) => {
        <h2>{wording.summary(made.terms, ours)}</h2>
        <PatternGrid ours={ours} cycle={pattern.cycle} from={pattern.starts}/>
      }
      :holiday(holiday) => {
        <h2>{isolated(holiday.name)}</h2>
        <p>{wording.rule(holiday, ours.names)}</p>
      }
      :holiday_end(end) => {
        <h2>{wording.summary(made.terms, ours)}</h2>
        <p>"That turn and any later ones go. Earlier turns stay."</p>
        if schedule.holiday_at(ours.agreements, end.holiday) is some(holiday) {
          <p class="muted">{wording.rule(holiday, ours.names)}</p>
        }
      }
    }
    <Remark author={ours.names.parent(made.author)} text={made.note}/>
    <Remark author={ours.names.parent(made.author.other())} text={made.closing?.reply else ""}/>
  </div>
}

view MoveList(ours: Calendar, moves: Moves) {
  <ul class="moves-list">
    for move in moves key move.night.day_number() {
      <li>
        <span>"{wording.day(move.night, ours.today)} "</span>
        <strong class="dot home-{move.to.name}">"to {ours.names.parent(move.to)}"</strong>
      </li>
    }
  </ul>
}

view Remark(author: Str, text: Str) {
  if not text.is_blank() { <p class="remark"><strong>"{author}: "</strong>{text}</p> }
}
