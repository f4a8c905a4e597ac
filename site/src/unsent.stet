// Writes what's in an editor as text for its address, so that it outlasts Back and a reload. JSON
// would make the largest swap's address too long for the server.
import time { Date }
import ../../share/dates { is_near }
import ../../share/homes { Home }
import ../../share/schedule { Move, Moves, homes_from_letters, max_pattern_weeks }

// As in "2027-03-05.second_2027-03-08.first". An address leaves out an empty text.
pub fn write_picks(picks: [Move]) -> Text {
  if picks.is_empty() { return "none" }
  picks.map(move => "{move.night}.{move.to.name}").join("_")
}

// Anyone can write an address, so this gives no picks unless they're all good.
pub fn read_picks(text: Str, today: Date) -> List<Move> {
  var picks = List<Move>()
  for part in text.split('_') { picks.push(read_move(part, today) else return []) }
  if Moves.of(picks) is none { [] } else { picks }
}

fn read_move(text: Str, today: Date) -> Move? {
  (date, home) = text.cut('.')
  night = try Date.parse(date)
  if not is_near(night.year, today) { return none }
  Move { night, to: try Home.from_name(try home) }
}

// Unlike a Pattern, this may have no first night, and all its nights at one home.
pub data Sketch { starts: Date?, cycle: List<Home> }

// As in "AABBAAA_2027-03-08".
pub fn write_sketch(sketch: Sketch) -> Text {
  letters = sketch.cycle.map(home => if home is :first { "A" } else { "B" }).join("")
  if sketch.starts is some(date) { "{letters}_{date}" } else { letters }
}

pub fn read_sketch(text: Str) -> Sketch? {
  (letters, date) = text.cut('_')
  cycle = homes_from_letters(letters)
  if cycle.size % 7 != 0 or not (7 <= cycle.size <= 7 * max_pattern_weeks) { return none }
  Sketch { starts: Date.parse(date else ""), cycle }
}
