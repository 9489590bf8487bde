// A Reed-Solomon code: a file becomes one share for each node, and any `pieces_needed` of them
// rebuild it.
//
// The first shares are the file itself, cut into equal stripes. The bytes at one offset of those
// stripes are a polynomial's values at 0, 1, 2 and so on, and each later share has its value at
// that share's index.
part proofs/erasure

import ./committee { Committee, NodeId }
import ./field
import ./lagrange
import ./polynomial

pub data Share { index: NodeId, bytes: Frozen<List<u8>> }

// The size of each of a file's shares. The last stripe always ends with padding, so no share is
// empty.
pub fn share_size(committee: Committee, file_size: Size) -> Int {
  file_size / committee.pieces_needed() + 1
}

spec fn stripe_size(committee: Committee, file: [u8]) -> Int {
  claim result >= 1 and committee.pieces_needed() * result > file.size

  file.size / committee.pieces_needed() + 1
}

spec fn stripe_indexes(committee: Committee) -> [u8] {
  List.filled_by(committee.pieces_needed(), index => u8.wrap(index))
}

spec fn stripe_column(committee: Committee, file: [u8], at: Int) -> [u8] {
  List.filled_by(
    committee.pieces_needed(),
    index => file.get(index * stripe_size(committee, file) + at) else 0,
  )
}

// Whether this is the share that the file has at its index.
pub spec fn is_share_of(committee: Committee, file: [u8], share: Share) -> Bool {
  share.bytes.value.size == stripe_size(committee, file) and every at in 0..share.bytes.value.size {
    share.bytes.value[at] == lagrange.through(
      stripe_indexes(committee),
      stripe_column(committee, file, at),
      u8(share.index),
    )
  }
}

pub spec fn are_shares_of(committee: Committee, file: [u8], shares: [Share]) -> Bool {
  shares.all_distinct(share => share.index)
    and every share in shares { is_share_of(committee, file, share) }
}

// One stripe of the file, with zeros past the file's end.
fn stripe(file: [u8], index: NodeId, size: Size) -> Share {
  claim result.index == index and result.bytes.value.size == size
  claim every at in 0..size {
    result.bytes.value[at] == (file.get(index * size + at) else 0)
  }

  start = index * size
  bytes = List.filled_by(size, at => if start + at < file.size { file[start + at] } else { 0 })
  Share { index, bytes: Frozen.of(bytes) }
}

// The value at `x` of a polynomial that's zero at each known index, except for `source`.
fn basis(known: [Share], source: NodeId, x: NodeId) -> u8 {
  claim result == polynomial.value(lagrange.vanishing(indexes(known), u8(source)), u8(x))

  var product: u8 = 1
  for done, other in known {
    // The product so far is zero at the indexes so far.
    invariant product
      == polynomial.value(lagrange.vanishing(indexes(known)[..done], u8(source)), u8(x))

    proof lagrange.value_of_vanishing(indexes(known)[..done + 1], u8(source), u8(x))
    if other.index != source { product = field.times(product, u8(x) ^ u8(other.index)) }
  }

  product
}

// Lagrange's weight: how much the share with index `source` adds to the one with index `target`.
fn weight(known: [Share], source: NodeId, target: NodeId) -> u8 {
  claim result == polynomial.value(lagrange.indicator(indexes(known), u8(source)), u8(target))

  proof lagrange.value_of_indicator(indexes(known), u8(source), u8(target))
  field.times(field.inverse(basis(known, source, source)), basis(known, source, target))
}

// Works out any share from the known ones, each of which has `size` bytes.
fn interpolate(known: [Share], index: NodeId, size: Size) -> Share {
  claim result.index == index
  claim if are_usable(known, size) {
    result.bytes.value.size == size
      and every at in 0..size { result.bytes.value[at] == implied(known, index, at) }
  }

  if known.find_where(share => share.index == index) is some(place) {
    prove if are_usable(known, size) {
      every at in 0..size { known[place].bytes.value[at] == implied(known, index, at) }
    } by {
      implies_itself(known, place, size)
    }

    return known[place]
  }

  var bytes = List.filled(size, u8(0))
  for done, share in known {
    invariant bytes.size == size
      and every at in 0..size { bytes[at] == partly_implied(known, done, index, at) }

    proof adds_a_term(known, done, index, size)
    field.add_multiple(edit bytes, weight(known, share.index, index), share.bytes.value)
  }

  Share { index, bytes: Frozen.of(bytes) }
}

pub fn split(committee: Committee, file: [u8]) -> List<Share> {
  claim result.size == committee.size
  claim every index, share in result {
    share.index == index and is_share_of(committee, file, share)
  }

  size = share_size(committee, file.size)
  stripes = List.filled_by(committee.pieces_needed(), index => stripe(file, index, size))
  prove indexes(stripes) == stripe_indexes(committee)
  prove every at in 0..size { column(stripes, at) == stripe_column(committee, file, at) }
  List.filled_by(committee.size, index => interpolate(stripes, index, size))
}

// Rebuilds a file from shares with distinct indexes, in any order. Any such shares give some file,
// so this can't tell whether they belong together.
pub fn rebuild(committee: Committee, shares: [Share], file_size: Size) -> List<u8> {
  require shares.size == committee.pieces_needed()

  // Any of a file's shares, in any order, give that file back.
  claim every original: List<u8> {
    if original.size == file_size and are_shares_of(committee, original, shares) {
      result == original
    }
  }

  size = share_size(committee, file_size)
  var file = List<u8>()
  file.reserve(committee.pieces_needed() * size)
  for index in 0..committee.pieces_needed() {
    invariant every original: List<u8> {
      if original.size == file_size and are_shares_of(committee, original, shares) {
        file.size == index * size and is_padded_prefix(file, original)
      }
    }

    prove every original: List<u8> {
      if original.size == file_size and are_shares_of(committee, original, shares) {
        are_usable(shares, size) and every at in 0..size {
          implied(shares, index, at) == (original.get(index * size + at) else 0)
        }
      }
    } by {
      shares_imply_stripe(committee, original, shares, index)
    }

    file.extend(interpolate(shares, index, size).bytes.value)
  }

  file.truncate(file_size)
  file
}
