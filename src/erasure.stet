// A Reed-Solomon code: a file becomes one share for each node, and any `pieces_needed` of them
// rebuild it.
//
// The first shares are the file itself, cut into equal stripes. The bytes at one offset of those
// stripes are a polynomial's values at 0, 1, 2 and so on, and each later share has its value at
// that share's index.
import ./committee { Committee, NodeId }
import ./field

pub data Share { index: NodeId, bytes: Frozen<List<u8>> }

// The size of each of a file's shares. The last stripe always ends with padding, so no share is
// empty.
pub fn share_size(committee: Committee, file_size: Size) -> Int {
  file_size / committee.pieces_needed() + 1
}

// One stripe of the file, with zeros past the file's end.
fn stripe(file: [u8], index: NodeId, size: Size) -> Share {
  start = index * size
  bytes = List.filled_by(size, at => if start + at < file.size { file[start + at] } else { 0 })
  Share { index, bytes: Frozen.of(bytes) }
}

// The value at `x` of a polynomial that's zero at each known index, except for `source`.
fn basis(known: [Share], source: NodeId, x: NodeId) -> u8 {
  var product: u8 = 1
  for other in known {
    if other.index != source { product = field.times(product, u8(x) ^ u8(other.index)) }
  }

  product
}

// Lagrange's weight: how much the share with index `source` adds to the one with index `target`.
fn weight(known: [Share], source: NodeId, target: NodeId) -> u8 {
  field.times(field.inverse(basis(known, source, source)), basis(known, source, target))
}

// Works out any share from the known ones, each of which has `size` bytes.
fn interpolate(known: [Share], index: NodeId, size: Size) -> Share {
  if known.first_where(share => share.index == index) is some(share) { return share }

  var bytes = List.filled(size, u8(0))
  for share in known {
    field.add_multiple(edit bytes, weight(known, share.index, index), share.bytes.value)
  }

  Share { index, bytes: Frozen.of(bytes) }
}

pub fn split(committee: Committee, file: [u8]) -> List<Share> {
  size = share_size(committee, file.size)
  stripes = List.filled_by(committee.pieces_needed(), index => stripe(file, index, size))
  List.filled_by(committee.size, index => interpolate(stripes, index, size))
}

// Rebuilds a file from shares with distinct indexes, in any order. Any such shares give some file,
// so this can't tell whether they belong together.
pub fn rebuild(committee: Committee, shares: [Share], file_size: Size) -> List<u8> {
  require shares.size == committee.pieces_needed()

  size = share_size(committee, file_size)
  var file = List<u8>()
  file.reserve(committee.pieces_needed() * size)
  for index in 0..committee.pieces_needed() {
    file.extend(interpolate(shares, index, size).bytes.value)
  }

  file.truncate(file_size)
  file
}
