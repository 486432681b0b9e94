// What's usual among the figures of some past nights.
import ./ledger { has_rank, median, ranked }

// The median, rounded down, so that one wedding or one storm doesn't set what's expected.
pub fn usual(values: [Int]) -> Int {
  require not values.is_empty()
  claim result == median(values)
  claim 2 * values.count(value => value <= result) >= values.size
  claim 2 * values.count(value => value >= result) >= values.size

  sorted = values.sorted()
  (low, high) = ((sorted.size - 1) / 2, sorted.size / 2)
  prove has_rank(sorted[low], low, values) by { sorting_ranks(sorted, low) }
  prove has_rank(sorted[high], high, values) by { sorting_ranks(sorted, high) }
  prove values.has(sorted[low]) and values.has(sorted[high])
  proof is_ranked(sorted[low], low, values)
  proof is_ranked(sorted[high], high, values)
  (sorted[low] + sorted[high]).floor_div(2)
}

proof fn sorting_ranks(sorted: [Int], rank: Int) {
  require 0 <= rank < sorted.size
  require every i in 0..sorted.size {
    every j in i..sorted.size { sorted[i] <= sorted[j] }
  }

  claim has_rank(sorted[rank], rank, sorted)
}

// Only one value has each rank.
proof fn is_ranked(value: Int, rank: Int, values: [Int]) {
  require values.has(value) and has_rank(value, rank, values)
  claim ranked(values, rank) == value
}
