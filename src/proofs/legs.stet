// Lemmas about medians.
part of legs

proof fn sorting_ranks(sorted: [i32], values: [i32], rank: Int) {
  require is_permutation(sorted, values), 0 <= rank < sorted.size
  require every i in 0..sorted.size {
    every j in i..sorted.size { sorted[i] <= sorted[j] }
  }

  claim has_rank(sorted[rank], values, rank)
  claim every bound: Int {
    bound < sorted[rank] or values.count(value => value <= bound) > rank
  }

  claim every bound: Int {
    bound > sorted[rank] or values.count(value => value >= bound) >= values.size - rank
  }
}

proof fn a_median_ignores_order(middle: Int, values: [i32], other_middle: Int, reordered: [i32]) {
  require is_median(middle, values),
    is_median(other_middle, reordered),
    is_permutation(values, reordered)

  claim middle == other_middle

  prove every a in values {
    every b in reordered {
      every rank in 0..values.size {
        if has_rank(a, values, rank) and has_rank(b, reordered, rank) { a == b }
      }
    }
  } by {
    a_rank_has_one_value(a, values, b, reordered, rank)
  }
}

proof fn a_rank_has_one_value(a: i32, values: [i32], b: i32, reordered: [i32], rank: Int) {
  require has_rank(a, values, rank), has_rank(b, reordered, rank), is_permutation(values, reordered)

  claim a == b

  // If one were lower, more values would be below the other than its rank allows.
  prove if a < b {
    values.count(other => other <= a) <= values.count(other => other < b)
  }

  // Likewise with the two exchanged, so neither is the lower.
  prove if b < a {
    values.count(other => other <= b) <= values.count(other => other < a)
  }
}
