// The terms and lemmas that tie the erasure code's loops to Lagrange's polynomial.
part of erasure

spec fn indexes(shares: [Share]) -> [u8] { shares.map(share => u8(share.index)) }

// The byte at one offset of each share.
spec fn column(shares: [Share], at: Int) -> [u8] {
  shares.map(share => share.bytes.value.get(at) else 0)
}

spec fn are_usable(shares: [Share], size: Int) -> Bool {
  shares.all_distinct(share => share.index)
    and every share in shares { share.bytes.value.size == size }
}

// The byte that the known shares imply for one offset of another share.
spec fn implied(known: [Share], index: NodeId, at: Int) -> u8 {
  lagrange.through(indexes(known), column(known, at), u8(index))
}

spec fn partly_implied(known: [Share], count: Int, index: NodeId, at: Int) -> u8 {
  require 0 <= count <= known.size

  polynomial.value(lagrange.terms(indexes(known), column(known, at), count), u8(index))
}

proof fn adds_a_term(known: [Share], done: Int, index: NodeId, size: Int) {
  require 0 <= done < known.size
  claim every at in 0..size {
    partly_implied(known, done + 1, index, at)
      == partly_implied(known, done, index, at) ^ field.times(
        polynomial.value(lagrange.indicator(indexes(known), u8(known[done].index)), u8(index)),
        known[done].bytes.value.get(at) else 0,
      )
  } by {
    lagrange.value_of_next_term(indexes(known), column(known, at), done, u8(index))
  }
}

proof fn implies_itself(known: [Share], place: Int, size: Int) {
  require 0 <= place < known.size, are_usable(known, size)
  claim every at in 0..size {
    known[place].bytes.value[at] == implied(known, known[place].index, at)
  } by {
    lagrange.passes_through(indexes(known), column(known, at), place)
  }
}

spec fn is_padded_prefix(part: [u8], file: [u8]) -> Bool {
  every at in 0..part.size { part[at] == (file.get(at) else 0) }
}

proof fn shares_imply_stripe(committee: Committee, file: [u8], shares: [Share], index: NodeId) {
  require shares.size == committee.pieces_needed(),
    index < shares.size,
    are_shares_of(committee, file, shares)
  claim every at in 0..stripe_size(committee, file) {
    implied(shares, index, at) == (file.get(index * stripe_size(committee, file) + at) else 0)
  } by {
    spec xs = stripe_indexes(committee)
    spec ys = stripe_column(committee, file, at)
    lagrange.any_points_will_do(xs, ys, indexes(shares), column(shares, at), u8(index))
    lagrange.passes_through(xs, ys, index)
  }
}
