// What an uploader hands out, honestly or not.
import random
import ./committee { Committee, NodeId }
import ./erasure { Share }
import ./pieces { Piece }
import ./uploader { Delivery, deliveries_of }

pub type Conduct =
  | honest
  | inconsistent  // labels pieces that don't belong together
  | mislabeled    // sends pieces that don't match their labels
  | twofold       // sends every node its piece of two different files
  | stingy        // reaches just enough honest nodes for a certificate, if every liar signs
  | short         // reaches one honest node fewer than that

pub fn Conduct.deliveries(
  self,
  committee: Committee,
  liars: [NodeId],
  file: [u8],
  edit rng: random.Rng,
) -> List<Delivery> {
  claim if self is :honest { uploader.are_honest(result, committee, file) }

  true_pieces = pieces.pieces_of(committee, file)
  just_enough = committee.quorum() - liars.size
  deliveries_of(match self {
    :honest => true_pieces
    :inconsistent => pieces.labeled(file.size, spoiled(committee, true_pieces, edit rng))
    :mislabeled => true_pieces.map(piece => piece.with_share(altered(piece.share)))
    :twofold => true_pieces + pieces.pieces_of(committee, concat([file, "P.S."]))
    :stingy => rationed(true_pieces, liars, just_enough, edit rng)
    :short => rationed(true_pieces, liars, just_enough - 1, edit rng)
  })
}

// Alters some shares, so that the result is no file's encoding.
fn spoiled(committee: Committee, true_pieces: [Piece], edit rng: random.Rng) -> List<Share> {
  // The shares that are left alone must be enough to pin down the true file. If there are none to
  // spare, spoil the padding, which is at the end of the last share.
  spare = committee.size - committee.pieces_needed()
  targets: List<NodeId> = if spare == 0 {
    [committee.size - 1]
  } else {
    rng.sample(committee.ids(), rng.between(1, spare))
  }

  true_pieces.map(piece => if targets.has(piece.share.index) {
    altered(piece.share)
  } else {
    piece.share
  })
}

fn altered(share: Share) -> Share {
  var bytes = copy share.bytes.value
  bytes[bytes.size - 1] ^= 1
  Share { ..share, bytes: Frozen.of(bytes) }
}

// The liars' pieces, and those of `honest_count` honest nodes. That's under zero if the liars are a
// quorum by themselves, and then no honest node gets one.
fn rationed(all: [Piece], liars: [NodeId], honest_count: Int, edit rng: random.Rng) -> List<Piece> {
  for_honest = all.filter(piece => not liars.has(piece.share.index))
  all.filter(piece => liars.has(piece.share.index)) + rng.sample(for_honest, max(honest_count, 0))
}
