// Labeled pieces. A piece's label is the SHA-256 of its bytes. An upload's manifest lists all its
// labels, and is known by its own hash, the fingerprint. So nobody can pass off other bytes as a
// piece of an upload, but its uploader can still label shares that don't belong together.
import sha256 { Sha256 }
import ./committee { Committee }
import ./erasure { Share }

pub type Label = [u8; 32]
pub type Fingerprint = [u8; 32]

pub type Manifest {
  pub readonly file_size: Size,
  pub readonly labels: List<Label>,
  pub readonly fingerprint: Fingerprint,
}
  claim @fingerprint == fingerprint_of(@file_size, @labels)

fn fingerprint_of(file_size: Size, labels: [Label]) -> Fingerprint {
  var hash = Sha256.new()
  hash.add(u64(file_size).be_bytes())
  for label in labels { hash.add(label) }
  hash.digest()
}

fn label_of(share: Share) -> Label { sha256.sha256(share.bytes.value) }

fn Manifest.new(file_size: Size, take labels: List<Label>) -> Manifest {
  fingerprint = fingerprint_of(file_size, labels)
  Manifest { file_size, labels, fingerprint }
}

// The manifest that an honest uploader makes for a file.
pub fn manifest_of(committee: Committee, file: [u8]) -> Manifest {
  Manifest.new(file.size, erasure.split(committee, file).map(label_of))
}

pub spec fn has_fingerprint(
  committee: Committee,
  file: List<u8>,
  fingerprint: Fingerprint,
) -> Bool {
  manifest_of(committee, file) returns _ and manifest_of(committee, file).fingerprint == fingerprint
}

pub type Piece {
  pub readonly share: Share,
  pub readonly manifest: Frozen<Manifest>,
  // The label that its bytes really have. A refused piece may be checked again in every round.
  true_label: Label,
}
  claim @true_label == label_of(@share)

// Anyone can send other bytes with a piece's manifest, but they won't match their label.
pub fn Piece.with_share(self, share: Share) -> Piece {
  Piece { share, manifest: @manifest, true_label: label_of(share) }
}

// Anyone can give those bytes a label, but that makes another manifest, with its own fingerprint.
pub fn Piece.relabeled(self) -> Piece {
  var labels = @manifest.labels
  labels[@share.index] = @true_label
  Piece { ..self, manifest: Frozen.of(Manifest.new(@manifest.file_size, labels)) }
}

pub fn labeled(file_size: Size, shares: [Share]) -> List<Piece> {
  labels = shares.map(label_of)
  manifest = Frozen.of(Manifest.new(file_size, labels))
  List.filled_by(shares.size, at => Piece { share: shares[at], manifest, true_label: labels[at] })
}

// The pieces that an honest uploader sends, in the order of the nodes.
pub fn pieces_of(committee: Committee, file: [u8]) -> List<Piece> {
  claim result.size == committee.size
  claim every index, piece in result {
    piece.share.index == index
      and piece.is_labeled_for(committee, manifest_of(committee, file).fingerprint)
  }

  labeled(file.size, erasure.split(committee, file))
}

pub fn Piece.matches_label(self, committee: Committee) -> Bool {
  @manifest.labels.size == committee.size
    and @share.bytes.value.size == erasure.share_size(committee, @manifest.file_size)
    and @manifest.labels.get(@share.index) == @true_label
}

pub fn Piece.is_labeled_for(self, committee: Committee, fingerprint: Fingerprint) -> Bool {
  @manifest.fingerprint == fingerprint and @matches_label(committee)
}

// What "unforgeable" assumes of SHA-256: this piece's manifest and bytes don't collide with the
// file's own. No hash is free of collisions, so the claims ask this only of the pieces at hand.
pub spec fn Piece.has_no_collision(self, committee: Committee, file: [u8]) -> Bool {
  manifest = manifest_of(committee, file)
  (@manifest.fingerprint != manifest.fingerprint
      or (@manifest.file_size == manifest.file_size and @manifest.labels == manifest.labels))
    and (erasure.split(committee, file).get(@share.index) is not some(share)
      or label_of(share) != label_of(@share)
      or share.bytes.value == @share.bytes.value)
}

pub spec fn Piece.belongs_to(self, committee: Committee, file: [u8]) -> Bool {
  @manifest.file_size == file.size and erasure.is_share_of(committee, file, @share)
}

// A piece that passes the check against a file's fingerprint is that file's piece.
pub proof fn labels_bind(committee: Committee, file: List<u8>, piece: Piece) {
  require has_fingerprint(committee, file, piece.manifest.fingerprint),
    piece.matches_label(committee)
  require piece.has_no_collision(committee, file)
  claim piece.belongs_to(committee, file)
}

// The same assumption, of two pieces. It's needed where they may be no file's.
pub spec fn Piece.has_no_collision_with(self, other: Piece) -> Bool {
  (@manifest.fingerprint != other.manifest.fingerprint or @manifest.labels == other.manifest.labels)
    and (label_of(@share) != label_of(other.share) or @share.bytes.value == other.share.bytes.value)
}

// Only one piece passes the check for each node, under one fingerprint.
pub proof fn labels_allow_one_piece(committee: Committee, piece: Piece, other: Piece) {
  require piece.matches_label(committee),
    other.is_labeled_for(committee, piece.manifest.fingerprint)
  require piece.share.index == other.share.index, piece.has_no_collision_with(other)
  claim piece.share.bytes.value == other.share.bytes.value
}

pub type Answer = file(List<u8>) | invalid

// A file is only answered if it has the fingerprint, and always is if these are its pieces.
pub spec fn Answer.is_due(
  self,
  committee: Committee,
  fingerprint: Fingerprint,
  pieces: [Piece],
) -> Bool {
  (self is not :file(file) or has_fingerprint(committee, file, fingerprint))
    and every original: List<u8> {
      if has_fingerprint(committee, original, fingerprint)
          and are_pieces_of(committee, original, pieces) {
        self is :file(file) and file == original
      }
    }
}

spec fn are_pieces_of(committee: Committee, file: [u8], pieces: [Piece]) -> Bool {
  pieces.all_distinct(piece => piece.share.index)
    and every piece in pieces { piece.belongs_to(committee, file) }
}

// Rebuilds the file and encodes it again. If that gives the upload's fingerprint, all its pieces
// are this file's, even those that weren't fetched, so every other subset gives the same answer.
pub fn retrieve(committee: Committee, fingerprint: Fingerprint, pieces: [Piece]) -> Answer {
  require pieces.size == committee.pieces_needed()
  claim result.is_due(committee, fingerprint, pieces)

  shares = pieces.map(piece => piece.share)
  file = erasure.rebuild(committee, shares, pieces[0].manifest.file_size)
  if manifest_of(committee, file).fingerprint == fingerprint { :file(file) } else { :invalid }
}
