// Lemmas that match the code's lists of nights with the ledger's lists of numbers.
import ../calendar { Day }

pub spec fn numbers(nights: [Day]) -> [Int] { nights.map(night => Int(night)) }

pub proof fn filters_agree(nights: [Day], all: [Int], f: fn(Day) -> Bool, g: fn(Int) -> Bool) {
  require nights.size == all.size
  require every i, night in nights { night == all[i] and f(night) == g(all[i]) }
  claim numbers(nights.filter(f)) == all.filter(g)

  if nights.size > 0 {
    filters_agree(nights[..nights.size - 1], all[..all.size - 1], f, g)
  }
}

pub proof fn lists_all(nights: [Day], from: Day, to: Day, is_wanted: fn(Int) -> Bool) {
  require every i in 1..nights.size { nights[i - 1] < nights[i] }
  require every past: Day { nights.has(past) == (from <= past < to and is_wanted(past)) }
  claim numbers(nights) == range_list(from, to).filter(is_wanted)

  spec found = nights.map(night => Int(night))
  spec all = range_list(from, to).filter(is_wanted)
  prove every past in nights { all.has(past) } by {
    prove range_list(from, to)[past - from] == past
  }

  prove every past in all { found.has(past) }

  same_members_sorted(found, all, (a, b) => a < b)
}
