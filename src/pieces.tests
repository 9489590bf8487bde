const seven = Committee { size: 7 }
const letter = "Dear Ada, the engine works."

fn with_byte_flipped(share: Share, at: Int) -> Share {
  var bytes = copy share.bytes.value
  bytes[at] ^= 1
  Share { ..share, bytes: Frozen.of(bytes) }
}

// What a reader would answer from each of the 35 ways to choose three of seven pieces.
fn all_answers(pieces: [Piece]) -> List<Answer> {
  var answers = List<Answer>()
  for subset in 0..(1 << 7) {
    chosen = pieces.filter(piece => ((subset >> piece.share.index) & 1) == 1)
    if chosen.size == 3 {
      answers.push(retrieve(seven, pieces[0].manifest.fingerprint, chosen))
    }
  }

  answers
}

test "an honest upload's pieces match their labels" (file: List<u8>) {
  expect pieces_of(seven, file).all(piece => piece.matches_label(seven))
}

test "a piece doesn't match if it's altered, moved or meant for other nodes" {
  piece = pieces_of(seven, letter)[2]
  expect not piece.with_share(with_byte_flipped(piece.share, 0)).matches_label(seven)
  moved = Share { ..piece.share, index: each(3, 7) }
  expect not piece.with_share(moved).matches_label(seven)
  expect not pieces_of(Committee { size: 10 }, "a")[0].matches_label(seven)
}

test "a piece of the wrong size doesn't match, even with its own label" {
  shares = erasure.split(seven, letter)
  expect not labeled(each(0, 1 << 56), shares)[0].matches_label(seven)
}

test "files that differ only by a trailing zero have different fingerprints" {
  expect manifest_of(seven, [1]).fingerprint != manifest_of(seven, [1, 0]).fingerprint
}

// The claims assume that labels and fingerprints don't collide, so they can't see a skipped byte.
test "every byte of every share changes its label and the fingerprint" {
  piece = pieces_of(seven, letter)[each(0..7)]
  for at in 0..piece.share.bytes.value.size {
    altered = piece.with_share(with_byte_flipped(piece.share, at))
    expect not altered.matches_label(seven)
    expect altered.relabeled().manifest.fingerprint != piece.manifest.fingerprint
  }
}

test "every subset of an honest upload gives the file" {
  expect all_answers(pieces_of(seven, letter)) == List.filled(35, Answer.file(copy letter.bytes))
}

test "every subset of an upload with one bad piece is invalid, even without that piece" {
  var shares = erasure.split(seven, letter)
  bad = each(0..7)
  shares[bad] = with_byte_flipped(shares[bad], 4)
  expect all_answers(labeled(letter.size, shares)) == List.filled(35, Answer.invalid)
}

test "an upload that hides data in its padding is invalid" {
  pieces = labeled(letter.size, erasure.split(seven, "{letter}!"))
  expect pieces.all(piece => piece.matches_label(seven))
  expect all_answers(pieces) == List.filled(35, Answer.invalid)
}
