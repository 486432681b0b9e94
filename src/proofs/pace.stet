// Lemmas on lists in order.
part of pace

proof fn sorting_ranks(sorted: [Int], rank: Int) {
  require 0 <= rank < sorted.size
  require every i in 0..sorted.size {
    every j in i..sorted.size { sorted[i] <= sorted[j] }
  }

  claim has_rank(sorted[rank], rank, sorted)
}

proof fn lists_the_peers(nights: [Day], ledger: Ledger, asked: Question) {
  require asked.as_of <= asked.night
  require every i in 1..nights.size { nights[i - 1] < nights[i] }
  require every past: Day { nights.has(past) == ledger.is_ordinary_peer(past, asked) }
  claim numbers(nights) == ledger.ordinary_peers(asked)

  spec found = nights.map(night => Int(night))
  spec all = ledger.ordinary_peers(asked)
  prove every past in nights { all.has(past) } by {
    prove range_list(ledger.records_from, asked.as_of)[past - ledger.records_from] == past
  }

  prove every past in all { found.has(past) } by {
    prove ledger.records_from <= past < asked.as_of and ledger.is_ordinary_peer(past, asked)
    prove nights.has(Day(past))
  }

  same_members_sorted(found, all, (a, b) => a < b)
}

// Only one value has each rank.
proof fn is_ranked(value: Int, rank: Int, values: [Int]) {
  require values.has(value) and has_rank(value, rank, values)
  claim ranked(values, rank) == value
}
