import ./dates { shifted }
import ./holidays { on, single }

// March 1, 2027 is a Monday. Days past the month's ends run on into other months, which is for
// tests that draw or count their days. Write any other date with `on`.
pub fn march(day: Int) -> Date { shifted(Date { year: 2027, month: 3, day: 1 }, day - 1) }

pub const two_two_three = "AABBAAA BBAABBB"
pub const alternate_weeks = "AAAAAAA BBBBBBB"

pub fn pattern(starts: Date, letters: Str) -> Terms {
  :pattern(Pattern { starts, cycle: homes_from_letters(letters) })
}

pub fn swap(to_first: [Date] = [], to_second: [Date] = []) -> Terms {
  moves = to_first.map(night => Move { night, to: :first })
    + to_second.map(night => Move { night, to: :second })
  :swap(moves.sorted_by(move => move.night))
}

pub fn ending(holiday: Int, from: Str) -> Terms {
  :holiday_end(HolidayEnd { holiday, from: on(from) })
}

// On alternate weeks from March 1, this gives the first home the week between two of its own.
pub fn summer_trip() -> Terms { swap(to_first: on("2027-07-26").through(on("2027-08-01"))) }

pub fn agreed(all_terms: [Terms]) -> List<Agreement> {
  all_terms.map(terms => Agreement { terms, proposed_by: :first, agreed_on: march(1) })
}

// Writes the homes from March 1 on, with a dot for a night that has none.
pub fn letters_of(agreements: [Agreement], nights: Int) -> Text {
  march(1).through(march(nights)).map(date => letter(home_on(agreements, date))).join("")
}

// Writes each night's home and source, as in "A Pattern, B Swap 1".
pub fn nights_of(agreements: [Agreement], from: Str, count: Int = 1) -> Text {
  nights =
    on(from).through(shifted(on(from), count - 1)).map(it => night_on(agreements, it) else never)
  nights.map(it => "{letter(it.home)} {source_name(agreements, it.source)}").join(", ")
}

table letter(home: Home?) -> Text {
  some(:first)  => "A"
  some(:second) => "B"
  none          => "."
}

test "a pattern repeats from its first night, and keeps to its weekdays" {
  expect letters_of([], 3) == "..."
  expect letters_of(agreed([pattern(march(1), two_two_three)]), 18) == "AABBAAABBAABBBAABB"
  expect letters_of(agreed([pattern(march(4), two_two_three)]), 18) == "...BAAABBAABBBAABB"
  expect letters_of(agreed([pattern(on("2027-02-22"), two_two_three)]), 9) == "BBAABBBAA"
}

test "the latest swap wins a night, and is named as its source" {
  agreements = agreed([
    pattern(march(1), two_two_three),
    swap(to_second: [march(1), march(2)]),
    swap(to_first: [march(2), march(3)]),
  ])
  expect letters_of(agreements, 5) == "BAABA"
  sources = [1, 2, 3, 4].filter_map(day => night_on(agreements, march(day))?.source)
  expect sources.map(it => source_name(agreements, it)) == ["Swap 1", "Swap 2", "Swap 2", "Pattern"]
}

test "a new pattern leaves earlier nights and agreed swaps alone" {
  agreements = agreed([
    pattern(march(1), two_two_three),
    swap(to_second: [march(10)]),
    pattern(march(8), "AAAAAAB"),
  ])
  expect letters_of(agreements, 14) == "AABBAAAAABAAAB"
}

test "a new pattern replaces one that hasn't started yet" {
  agreements = agreed([
    pattern(march(1), "AAAAAAB"), pattern(march(8), "ABBBBBB"), pattern(march(3), "BABABAB"),
  ])
  expect letters_of(agreements, 14) == "AABABABBABABAB"
  expect patterns_from(agreements, march(2)).map(it => it.starts) == [march(1), march(3)]
  expect patterns_from(agreements, march(3)).map(it => it.starts) == [march(3)]
}

test "a pattern needs whole weeks and both homes, and a swap needs different nights" {
  expect Cycle.of(homes_from_letters(each("", "AB", "AAAAAAA", "ABABABAB"))) is none
  expect Cycle.of(homes_from_letters("AAAAAAB".repeat(5))) is none
  move = Move { night: march(1), to: :first }
  expect Moves.of([]) is none and Moves.of([move, Move { ..move, to: :second }]) is none
}

test "an older swap outranks a holiday, which outranks older holidays and newer patterns" {
  agreements = agreed([
    pattern(march(1), alternate_weeks),
    swap(to_second: [march(2)]),
    :holiday(single("Fair", march(1), 4, :second)),
    :holiday(single("Trip", march(2), 2, :first)),
    pattern(march(1), "AABABAA"),
  ])

  expect nights_of(agreements, "2027-03-01", 5) == "B Fair, B Swap 1, A Trip, B Fair, B Pattern"
}
