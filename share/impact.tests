import ./figures { stay }
import ./schedule { agreed, march, pattern, swap, two_two_three }

// From March 15:  AABBAAA BBAABBB AABBAAA
// With the swap:  AABBAAA BBBBBBB AAAAAAA
test "an even swap can more than double the time away" {
  found = of(agreed([pattern(1, two_two_three)]), swap(to_first: [31, 32], to_second: [24, 25]))
  before = found.before else never
  expect (found.from, found.to) == (march(10), march(46))
  expect (before.first.nights, before.second.nights, before.handovers) == (18, 19, 16)
  expect (found.after.first.nights, found.after.second.nights, found.after.handovers)
    == (18, 19, 12)
  expect before.first.longest_away == stay(:second, 12, 3)
  expect found.after.first.longest_away == stay(:second, 22, 7)
  expect found.after.second.longest_away == stay(:first, 29, 7)
}

test "a holiday nearby doesn't hide a long stay that the swap makes" {
  holiday = swap(to_second: [10, 11, 15, 16])
  found = of(agreed([pattern(1, two_two_three), holiday]), swap(to_second: [24, 25]))
  expect found.before?.first.longest_away == stay(:second, 8, 11)
  expect found.after.first.longest_away == stay(:second, 8, 11)
  expect found.long_stays == [LongStay { stay: stay(:second, 22, 7), usual: 3 }]
}

test "a swap that only shortens a long stay gets no warning" {
  holiday = swap(to_second: [10, 11, 15, 16])
  found = of(agreed([pattern(1, two_two_three), holiday]), swap(to_first: [13]))
  expect found.from == march(1) and found.long_stays.is_empty()
}

test "the changeover between two patterns can make a stay that neither has" {
  found = of(agreed([pattern(1, "AAAAAAA BBBBBBB")]), pattern(8, "AAAAAAA BBBBBBB"))
  expect found.long_stays == [LongStay { stay: stay(:first, 1, 14), usual: 7 }]
}

test "a first pattern has nothing to be compared with" {
  found = of([], pattern(1, two_two_three))
  expect found.before is none and found.long_stays.is_empty()
  expect (found.after.first.nights, found.after.second.nights) == (42, 42)
}

test "a holiday doesn't hide that a new pattern has longer stays" {
  holiday = swap(to_second: [10, 11, 15, 16])
  found = of(agreed([pattern(1, two_two_three), holiday]), pattern(8, "AAABBBB"))
  expect found.longer_routines == [LongerRoutine { home: :second, before: 3, after: 4 }]
}
