// Two uploads to four nodes, which the tests share. A quorum is three, and two pieces are needed.
import ./committee { Committee, NodeId }
import ./erasure { Share }
import ./messages { Ack, Certificate, Message }
import ./pieces { Fingerprint, Piece }

pub const four = Committee { size: 4 }

pub table Sample | file: Str {
  diary          | "Monday: backed everything up."
  will           | "I leave it all to the cat."
}

pub fn Sample.piece(self, index: NodeId) -> Piece { pieces.pieces_of(four, @file)[index] }

// The same piece with other bytes, which don't match its label.
pub fn Sample.damaged_piece(self, index: NodeId) -> Piece {
  piece = @piece(index)
  var bytes = copy piece.share.bytes.value
  bytes[0] ^= 1
  piece.with_share(Share { ..piece.share, bytes: Frozen.of(bytes) })
}

pub fn Sample.fingerprint(self) -> Fingerprint { pieces.manifest_of(four, @file).fingerprint }

pub fn Sample.ack(self, holder: NodeId) -> Message {
  :ack(Ack { holder, fingerprint: @fingerprint() })
}

pub fn Sample.certificate(self, holders: [NodeId]) -> Frozen<Certificate> {
  Frozen.of(Certificate { fingerprint: @fingerprint(), holders: Set.of(holders) })
}
