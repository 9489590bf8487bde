// The values and types that several modules' tests share.
import ./committee { Committee, NodeId }
import ./erasure { Share }
import ./messages { Ack, Certificate, Message }
import ./pieces { Fingerprint, Piece }
import ./steps { NodeList, Step }

// How many nodes a generated test may draw.
pub type UpTo10Nodes = Int where 1 <= it <= 10
pub type UpTo13Nodes = Int where 1 <= it <= 13
pub type UpTo20Nodes = Int where 1 <= it <= 20
pub type From4To10Nodes = Int where 4 <= it <= 10  // It takes four to bear a liar.

// The file that the forgers push. It's written out again here, so that a slip in theirs would show.
pub const forgers_file = "Send the ransom to the usual account."

pub fn node_list(ids: [NodeId]) -> NodeList { NodeList { nodes: Set.of(ids) } }

pub fn wipe_of(ids: [NodeId]) -> Step { :wipe(node_list(ids)) }

// The samples below are uploaded to four nodes. A quorum is three, and two pieces are needed.
pub const four = Committee { size: 4 }

pub table Sample | file: Str {
  diary          | "Monday: backed everything up."
  will           | "I leave it all to the cat."
}

pub fn Sample.piece(self, index: NodeId) -> Piece { pieces.pieces_of(four, @file)[index] }

// The same piece with other bytes, which don't match its label.
pub fn Sample.damaged_piece(self, index: NodeId) -> Piece {
  piece = @piece(index)
  var bytes = copy piece.share.bytes.value
  bytes[0] ^= 1
  piece.with_share(Share { ..piece.share, bytes: Frozen.of(bytes) })
}

pub fn Sample.fingerprint(self) -> Fingerprint { pieces.manifest_of(four, @file).fingerprint }

pub fn Sample.ack(self, holder: NodeId) -> Message {
  :ack(Ack { holder, fingerprint: @fingerprint() })
}

pub fn Sample.certificate(self, holders: [NodeId]) -> Frozen<Certificate> {
  Frozen.of(Certificate { fingerprint: @fingerprint(), holders: Set.of(holders) })
}
