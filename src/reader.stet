// The rules that an honest reader follows for one upload.
//
// 1. Ask the nodes for a certificate, and keep the first that has a quorum.
// 2. Fetch pieces of that upload, and keep those that match their labels. If some nodes are named
//    as nearby, fetch only from those, until it times out. Then ask one far node for each
//    piece that's still lacking, lowest numbers first.
// 3. With enough of them, rebuild the file, encode it again, and answer.
import ./committee { Committee, NodeId }
import ./messages { Certificate, Envelope, Message, Party, broadcast }
import ./pieces { Answer, Piece }

// How many readers an upload or a restore has. They're all held in memory at once.
pub type ReaderCount = Int where 0 <= it <= 100_000

// The nodes that a reader fetches pieces from. It may ask any node for the certificate.
pub type Sources =
  // Every node. That's so for an upload's readers, a repair, and a restore without --near.
  | anywhere
  // Only the nodes nearby. A restore with --near starts here.
  | near(Set<NodeId>)
  // The far nodes that it turned to when it timed out, at most one for each piece that it lacks.
  // Each is struck off when its piece arrives.
  | far(List<NodeId>)

// No reader starts out afar.
pub type FirstSources = Sources where it is not :far(_)

fn Sources.includes(self, id: NodeId) -> Bool {
  match self {
    :anywhere => true
    :near(ids) => ids.has(id)
    :far(ids) => ids.has(id)
  }
}

pub type Reader {
  pub readonly committee: Committee,
  pub readonly id: Size,
  pub readonly sources: Sources,
  pub readonly certificate: Frozen<Certificate>? = none,
  pub readonly fetched: List<Piece> = [],
  pub readonly answer: Answer? = none,
}
  claim if @certificate is some(certificate) {
    certificate.value.has_quorum(@committee)
      and every piece in @fetched { piece.is_labeled_for(@committee, certificate.fingerprint) }
  } else {
    @fetched.is_empty()
  }
  claim @fetched.all_distinct(piece => piece.share.index)
  claim if @sources is :near(near) {
    every piece in @fetched { near.has(piece.share.index) }
  }
  claim if @sources is :far(far) { far.size <= @committee.pieces_needed() - @fetched.size }
  // It answers as soon as it has enough pieces, and not before.
  claim if @answer is some(answer) {
    @fetched.size == @committee.pieces_needed()
      and @certificate is some(certificate)
      and answer.is_due(@committee, certificate.fingerprint, @fetched)
  } else {
    @fetched.size < @committee.pieces_needed()
  }
  claim every method { @has_kept(old self) }

// It hasn't dropped or swapped its certificate, any piece or its answer.
pub spec fn Reader.has_kept(self, earlier: Reader) -> Bool {
  (earlier.certificate is none or identical(@certificate, earlier.certificate))
    and earlier.fetched.size <= @fetched.size
    and identical(@fetched[..earlier.fetched.size], earlier.fetched)
    and (earlier.answer is none or identical(@answer, earlier.answer))
}

pub fn Reader.new(
  committee: Committee,
  id: Size,
  take sources: FirstSources = :anywhere,
) -> Reader {
  Reader { committee, id, sources }
}

// Turns to the lowest nodes that aren't dead ends, one for each piece that it lacks.
pub fn Reader.time_out(edit self, dead_ends: Set<NodeId>) {
  proved require @sources is not :anywhere
  claim identical(self, Reader { ..old self, sources: @sources })
  claim @sources is :far(far) and every asked in far {
    asked < @committee.size and not @has_fetched(asked) and not dead_ends.has(asked)
  }

  // It leaves out any other node only if lower ones make up all that it lacks.
  claim @sources is :far(far) and every id in 0..@committee.size {
    if not far.has(id) and not @has_fetched(id) and not dead_ends.has(id) {
      far.size == @committee.pieces_needed() - @fetched.size and every asked in far { asked < id }
    }
  }

  candidates = @committee.ids().filter(id => not @has_piece(id) and not dead_ends.has(id))
  @sources = :far(copy candidates.first_items(@committee.pieces_needed() - @fetched.size))
}

// Whether this is one of the nodes that it fetches from, as things stand.
pub spec fn Reader.has_source(self, id: NodeId) -> Bool {
  @sources is :anywhere
    or (@sources is :near(near) and near.has(id))
    or (@sources is :far(far) and far.has(id))
}

pub spec fn Reader.has_fetched(self, index: Int) -> Bool {
  any piece in @fetched { piece.share.index == index }
}

// Whether the reader has nothing to learn from this message, as things stand.
pub spec fn Reader.has_heard(self, from: Party, message: Message) -> Bool {
  match message {
    :certified(certificate) =>
      @certificate is not none or not certificate.value.has_quorum(@committee)
    :piece(piece) => @answer is not none
      or @has_fetched(piece.share.index)
      or not (from == :node(piece.share.index)
        and @has_source(piece.share.index)
        and @certificate is some(certificate)
        and piece.is_labeled_for(@committee, certificate.fingerprint))
    :store(_) | :ack(_) | :noted | :ask | :fetch(_) => true
  }
}

// Whether it has to send this in each round. Until it has its answer, it asks every node for a
// certificate, and then each of its sources for a piece that it lacks.
pub spec fn Reader.must_send(self, envelope: Envelope) -> Bool {
  :node(to) = envelope.to else return false
  envelope.from == :reader(@id)
    and to < @committee.size
    and @answer is none
    and match envelope.message {
      :ask => @certificate is none
      :fetch(certificate) =>
        identical(@certificate, some(certificate)) and not @has_fetched(to) and @has_source(to)
      :store(_) | :ack(_) | :certified(_) | :noted | :piece(_) => false
    }
}

// Handles a message whose signatures have been checked.
pub fn Reader.receive(edit self, from: Party, message: Message) {
  claim terminates
  claim @committee == old @committee and @id == old @id
  claim if old @sources is :far(_) {
    @sources is :far(_)
  } else {
    identical(@sources, old @sources)
  }

  claim @has_heard(from, message)
  claim identical(@certificate, old @certificate)
    or (old @certificate is none
      and message is :certified(sent)
      and identical(@certificate, some(sent)))

  // It hashes pieces only to give its answer.
  claim if old @answer is not none or @answer is none { pieces.label_of never called }

  match message {
    :certified(certificate) => @adopt(certificate)
    // Taking each piece from its own node means that some honest node has seen the certificate by
    // the time the reader answers.
    :piece(piece) => if from == :node(piece.share.index) { @keep(piece) }
    :store(_) | :ack(_) | :noted | :ask | :fetch(_) => {}
  }
}

// Keeps the first certificate that has a quorum.
pub fn Reader.adopt(edit self, certificate: Frozen<Certificate>) {
  if @certificate is none and certificate.value.has_quorum(@committee) {
    @certificate = certificate
  }
}

// What the reader sends in each round, until it has its answer.
pub fn Reader.outbox(self) -> List<Envelope> {
  claim every envelope: Envelope { envelope.is_among(result) == @must_send(envelope) }

  // Rule 12: it never asks more far nodes for pieces than the pieces that it lacks.
  claim match @sources {
    :anywhere => true
    :near(near) => every sent in result {
      if sent.message is :fetch(_) { sent.to is :node(id) and near.has(id) }
    }
    :far(_) =>
      result.count(sent => sent.message is :fetch(_)) <= @committee.pieces_needed() - @fetched.size
  }

  if @answer is not none { return [] }
  envelopes = @requests(:reader(@id))
  if @sources is :far(far) and @certificate is not none {
    // Each node that it asks is one of those.
    proof pigeonhole(envelopes, sent => sent.to, far.map(id => Party.node(id)))
  }

  envelopes
}

// Asks for what it still lacks, in this party's name: its own, or that of the node that it repairs.
pub fn Reader.requests(self, from: Party) -> List<Envelope> {
  message: Message = if @certificate is some(certificate) { :fetch(certificate) } else { :ask }
  broadcast(@committee, from, message, id => @certificate is none or @wants_piece(id))
}

fn Reader.has_piece(self, index: NodeId) -> Bool {
  @fetched.any(piece => piece.share.index == index)
}

// Whether it would take this node's piece, if it still needs any.
pub fn Reader.wants_piece(self, index: NodeId) -> Bool {
  not @has_piece(index) and @sources.includes(index)
}

fn Reader.keep(edit self, piece: Piece) {
  certificate = @certificate else return
  if @answer is not none or not @wants_piece(piece.share.index) { return }
  if not piece.is_labeled_for(@committee, certificate.fingerprint) { return }

  @fetched.push(piece)
  if edit @sources is :far(far) { far.retain(id => id != piece.share.index) }
  if @fetched.size == @committee.pieces_needed() {
    @answer = pieces.retrieve(@committee, certificate.fingerprint, @fetched)
  }
}
