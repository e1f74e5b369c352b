// Lemmas about medians.
part of legs

proof fn sorting_ranks(sorted: [i32], values: [i32], rank: Int) {
  require is_permutation(sorted, values), 0 <= rank < sorted.size
  require every i in 0..sorted.size {
    every j in i..sorted.size { sorted[i] <= sorted[j] }
  }

  claim has_rank(sorted[rank], values, rank)
  claim every bound: Int {
    bound < sorted[rank] or values.count(value => value <= bound) > rank
  }

  claim every bound: Int {
    bound > sorted[rank] or values.count(value => value >= bound) >= values.size - rank
  }
}
