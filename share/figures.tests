import ./schedule { Terms, agreed, march, pattern, swap, two_two_three }

pub fn stay(home: Home, first: Date, nights: Int) -> Stay { Stay { home, first, nights } }

test "two weeks of 2-2-3 are even, and the calendar's first night isn't a handover" {
  expect between(agreed([pattern(march(1), two_two_three)]), march(1), march(14)) == Figures {
    first: HomeFigures { nights: 7, longest_away: stay(:second, march(12), 3) },
    second: HomeFigures { nights: 7, longest_away: stay(:first, march(5), 3) },
    handovers: 5,
  }
}

test "a stay that runs past the period is counted whole, but its nights aren't" {
  expect between(agreed([pattern(march(1), "AAAAAAA BBBBBBB")]), march(8), march(9)) == Figures {
    first: HomeFigures { nights: 0, longest_away: stay(:second, march(8), 7) },
    second: HomeFigures { nights: 2, longest_away: none },
    handovers: 1,
  }
}

test "a pattern's longest stay may span the end of its cycle" {
  wrapping = Pattern { starts: march(1), cycle: schedule.homes_from_letters("AABBBAA") }
  expect longest_in_pattern(wrapping, :first) == 4 and longest_in_pattern(wrapping, :second) == 3
  expect handovers_in_pattern(wrapping) == 2
}

type Day = Int where 1 <= it <= 40

test "the figures match a count made night by night" (
  starts: Day,
  moves: List<(Day, Bool)>,
  a: Day,
  b: Day,
) {
  var terms: List<Terms> = [pattern(march(starts), two_two_three)]
  for (day, is_to_first) in moves {
    terms.push(
      if is_to_first { swap(to_first: [march(day)]) } else { swap(to_second: [march(day)]) }
    )
  }

  // Day n is at position n.
  letters = ".{schedule.letters_of(agreed(terms), 60)}"
  (from, to) = (min(a, b), max(a, b))
  counted = between(agreed(terms), march(from), march(to))
  for (home, here, away) in [(Home.first, u8('A'), u8('B')), (Home.second, u8('B'), u8('A'))] {
    var nights = 0, longest = 0, handovers = 0
    for day in from..=to {
      if letters[day] == here { nights += 1 }
      if letters[day - 1..day + 1] is "AB" | "BA" { handovers += 1 }
      if letters[day] != away { continue }
      var left = day, right = day
      while letters[left] == away { left -= 1 }
      while letters[right] == away { right += 1 }
      longest = max(longest, right - left - 1)
    }

    expect counted.at(home).nights == nights and counted.handovers == handovers
    expect (counted.at(home).longest_away?.nights else 0) == longest
  }
}
