// The rules that an honest storage node follows for one upload.
//
// 1. Keep the first piece from the uploader that's mine and matches its label, and no second.
// 2. Acknowledge that piece to the other nodes.
// 3. Issue a certificate when a quorum has acknowledged one fingerprint, or adopt another's.
// 4. Pass the certificate on until each other node has noted it.
// 5. Give the certificate and my piece to whoever asks.
// 6. In a repair, if I lack my piece of the certified upload, fetch and check that upload as a
//    reader does. If it's valid, keep my piece of it in place of any other.
import ./committee { Committee, NodeId }
import ./messages { Ack, Certificate, Envelope, Message, Party, broadcast }
import ./pieces { Answer, Fingerprint, Piece }
import ./reader { Reader }

pub type Node {
  pub readonly committee: Committee,
  pub readonly id: NodeId,
  pub readonly piece: Piece? = none,
  pub readonly certificate: Frozen<Certificate>? = none,
  // Each node's first acknowledgment. Only a liar signs a second.
  pub readonly acks: Map<NodeId, Fingerprint> = Map(),
  // The nodes that say they have a certificate.
  pub readonly informed: Set<NodeId> = Set(),
  // The upload that it has signed for. Others still have that signature once its piece is gone.
  pub readonly signed: Fingerprint? = none,
  // The reading that it does to rebuild its piece, for as long as that lasts.
  pub readonly repair: Reader? = none,
}
  claim if @piece is some(piece) { piece.share.index == @id and piece.matches_label(@committee) }
  claim if @certificate is some(certificate) { certificate.value.has_quorum(@committee) }
  // It counts its own piece, and is never without a certificate once a quorum has acknowledged.
  claim if @certificate is none {
    (@piece is none or (@acks.has(@id) and @holds_what_it_signed()))
      and every fingerprint: Fingerprint { @tally(fingerprint) < @committee.quorum() }
  }
  // A repair reads the upload that the node has a certificate for, from any node.
  claim if @repair is some(reader) {
    reader.committee == @committee
      and reader.sources is :anywhere
      and reader.answer is none
      and identical(reader.certificate, @certificate)
  }
  claim every method except [wipe, start_repair] { @has_kept(old self) }

// It hasn't dropped or swapped its piece, its signature, its certificate or any acknowledgment, and
// hasn't forgotten a node that noted a certificate. Only a repair can swap its piece.
pub spec fn Node.has_kept(self, earlier: Node) -> Bool {
  (earlier.piece is none
      or identical(@piece, earlier.piece)
      or (earlier.repair is not none and @has_rebuilt(earlier)))
    and (@repair is none or earlier.repair is not none)
    and (earlier.signed is none or @signed == earlier.signed)
    and (earlier.certificate is none or identical(@certificate, earlier.certificate))
    and every id: NodeId {
      (not earlier.acks.has(id) or @acks.get(id) == earlier.acks.get(id))
        and (not earlier.informed.has(id) or @informed.has(id))
    }
}

// It has its piece of the upload that its certificate is for, and didn't before.
pub spec fn Node.has_rebuilt(self, earlier: Node) -> Bool {
  @certificate is some(certificate)
    and @holds(certificate.fingerprint)
    and not earlier.holds(certificate.fingerprint)
}

pub fn Node.new(committee: Committee, id: NodeId) -> Node { Node { committee, id } }

// Its disk dies, and it starts again with an empty one.
pub fn Node.wipe(edit self) {
  claim @piece is none and @certificate is none and @signed == old @signed

  self = Node { committee: @committee, id: @id, signed: @signed }
}

pub spec fn Node.holds_what_it_signed(self) -> Bool {
  if @piece is some(piece) { @signed == piece.manifest.fingerprint } else { @signed is none }
}

pub fn Node.holds(self, fingerprint: Fingerprint) -> Bool {
  // The count of honest holders rests on this. What's held is a usable piece.
  claim result
    == (@piece is some(piece)
      and piece.share.index == @id
      and piece.is_labeled_for(@committee, fingerprint))

  @piece is some(piece) and piece.manifest.fingerprint == fingerprint
}

// Whether the node has this acknowledgment, alone or in its certificate.
pub spec fn Node.knows(self, ack: Ack) -> Bool {
  @acks.get(ack.holder) == ack.fingerprint
    or (@certificate is some(certificate) and certificate.value.includes(ack))
}

pub spec fn Node.has_counted(self, ack: Ack) -> Bool { @acks.get(ack.holder) == ack.fingerprint }

// How many of the committee it has heard acknowledge this fingerprint.
pub spec fn Node.tally(self, fingerprint: Fingerprint) -> Int {
  range_list(0, @committee.size).count(id => @acks.get(id) == fingerprint)
}

// Whether the node has nothing more to learn from this message, outside a repair.
pub spec fn Node.has_heard(self, from: Party, message: Message) -> Bool {
  match message {
    :store(piece) => not @is_new()
      or not (from is :uploader and piece.share.index == @id and piece.matches_label(@committee))
    :ack(ack) => @certificate is not none or @acks.has(ack.holder)
    :certified(certificate) | :fetch(certificate) =>
      @certificate is not none or not certificate.value.has_quorum(@committee)
    :noted => from is not :node(id) or @informed.has(id)
    :ask | :piece(_) => true
  }
}

// The reply that it owes to a message that it has heard.
pub spec fn Node.reply_to(self, message: Message) -> Message? {
  match message {
    :store(_) => if @holds_what_it_signed() {
      :ack(Ack { holder: @id, fingerprint: try @signed })
    } else {
      none
    }
    :certified(_) => if @certificate is none { none } else { :noted }
    :ask => :certified(try @certificate)
    :fetch(certificate) => if @holds(certificate.fingerprint) { :piece(try @piece) } else { none }
    :ack(_) | :noted | :piece(_) => none
  }
}

// Whether it has to send this in each round: its acknowledgment to every other node until it has a
// certificate, and then that to each one that hasn't noted it. In a repair it also asks them for
// a certificate, and then for each piece that it lacks.
pub spec fn Node.must_send(self, envelope: Envelope) -> Bool {
  :node(to) = envelope.to else return false
  envelope.from == :node(@id) and to != @id and to < @committee.size and match envelope.message {
    :ack(ack) => @certificate is none and ack.holder == @id and @holds(ack.fingerprint)
    :certified(certificate) => identical(@certificate, some(certificate)) and not @informed.has(to)
    :ask => @repair is not none and @certificate is none
    :fetch(certificate) => @repair is some(reader)
      and identical(@certificate, some(certificate))
      and not reader.has_fetched(to)
    :store(_) | :noted | :piece(_) => false
  }
}

// Handles a message whose signatures have been checked, and returns the reply to its sender.
pub fn Node.receive(edit self, from: Party, message: Message) -> Message? {
  claim never panics
  claim terminates
  claim @committee == old @committee and @id == old @id

  // A repair learns nothing here but the node's certificate.
  claim (@repair is none) == (old @repair is none)
  claim if old @repair is some(was) and @repair is some(reader) {
    reader.id == was.id and identical(reader.fetched, was.fetched)
  }

  // No message that came before can make it deaf or mute.
  claim @has_heard(from, message)
  claim identical(result, @reply_to(message))

  // Only a node's own word stops the certificate from being sent to it.
  claim every id: NodeId {
    if @informed.has(id) {
      (old @informed).has(id) or (from == :node(id) and message is :noted)
    }
  }

  // Only the uploader can give a node its piece, and a good first piece is always kept.
  claim if (old self).is_new()
      and from is :uploader
      and message is :store(piece)
      and piece.share.index == @id
      and piece.matches_label(@committee) {
    identical(@piece, some(piece)) and @holds_what_it_signed()
  } else {
    identical(@piece, old @piece) and @signed == old @signed
  }

  // It makes up no acknowledgment, and signs only for the piece that it holds.
  claim every ack: Ack {
    if @knows(ack) or (result is some(reply) and reply.carries(ack)) {
      (old self).knows(ack)
        or message.carries(ack)
        or (ack.holder == @id and @holds(ack.fingerprint) and @signed == ack.fingerprint)
    }
  }

  // It counts another's acknowledgment only when that comes by itself. A new certificate is the one
  // that it was shown, or is made of those that it has counted.
  claim every ack: Ack {
    if @has_counted(ack) {
      (old self).has_counted(ack) or ack.holder == @id or (message is :ack(sent) and sent == ack)
    }
  }

  claim if old @certificate is none and @certificate is some(certificate) {
    message.shows(certificate.value) or every ack: Ack {
      if certificate.value.includes(ack) { @has_counted(ack) }
    }
  }

  match message {
    :store(piece) => {
      if from is :uploader { @keep(piece) }
      :ack(try @own_ack())
    }
    :ack(ack) => {
      @count(ack)
      none
    }
    :certified(certificate) => {
      @adopt(certificate)
      if @certificate is none { none } else { :noted }
    }
    :noted => {
      if from is :node(id) { @informed.add(id) }
      none
    }
    :ask => :certified(try @certificate)
    :fetch(certificate) => {
      // A liar may have shown this certificate to the reader alone.
      @adopt(certificate)
      if @holds(certificate.fingerprint) { :piece(try @piece) } else { none }
    }
    :piece(_) => none  // Only a repair wants another node's piece.
  }
}

// Starts to rebuild its piece, unless it has it.
pub fn Node.start_repair(edit self) {
  has_piece = @certificate is some(certificate) and @holds(certificate.fingerprint)
  if has_piece { return }

  var reader = Reader.new(@committee, @id)
  if @certificate is some(certificate) { reader.adopt(certificate) }
  @repair = reader
}

// Passes a piece on to its repair, if it's making one. Returns the answer that ends the repair.
pub fn Node.continue_repair(edit self, from: Party, piece: Piece) -> Answer? {
  claim terminates

  // It has its piece if it found the upload valid, and otherwise keeps nothing new.
  claim if result is some(:file(_)) {
    @certificate is some(certificate) and @holds(certificate.fingerprint)
  } else {
    identical(@piece, old @piece)
  }

  // It hashes pieces only to give its answer.
  claim if result is none { pieces.label_of never called }

  certificate = try @certificate
  edit reader = @repair else return none
  reader.receive(from, :piece(piece))
  answer = try reader.answer
  @repair = none
  if answer is :file(file) and not @holds(certificate.fingerprint) {
    @piece = pieces.pieces_of(@committee, file)[@id]
  }

  answer
}

// What the node sends in each round. Any message may be lost, so it repeats itself until it's
// heard.
pub fn Node.outbox(self) -> List<Envelope> {
  claim every envelope: Envelope { envelope.is_among(result) == @must_send(envelope) }

  @announcements() + @repair_requests()
}

// Its certificate for each node that hasn't noted one, or until then its acknowledgment for all.
fn Node.announcements(self) -> List<Envelope> {
  if @certificate is some(certificate) {
    return broadcast(@committee, :node(@id), :certified(certificate), id => not @informed.has(id))
  }

  ack = @own_ack() else return []
  broadcast(@committee, :node(@id), :ack(ack), _ => true)
}

fn Node.repair_requests(self) -> List<Envelope> { @repair?.requests(:node(@id)) else [] }

// It doesn't sign for a piece that it has rebuilt.
fn Node.own_ack(self) -> Ack? {
  fingerprint = try @signed
  if @holds(fingerprint) { Ack { holder: @id, fingerprint } } else { none }
}

// Whether it has yet to take a piece. A wipe doesn't free it to sign for a second.
pub fn Node.is_new(self) -> Bool { @piece is none and @signed is none }

fn Node.keep(edit self, piece: Piece) {
  if @is_new() and piece.share.index == @id and piece.matches_label(@committee) {
    @count(Ack { holder: @id, fingerprint: piece.manifest.fingerprint })
    @piece = piece
    @signed = piece.manifest.fingerprint
  }
}

fn Node.count(edit self, ack: Ack) {
  if @certificate is not none or @acks.has(ack.holder) { return }
  @acks[ack.holder] = ack.fingerprint
  holders = @committee.ids().filter(id => @acks.get(id) == ack.fingerprint)
  certificate = Certificate { fingerprint: ack.fingerprint, holders: Set.of(holders) }
  if certificate.has_quorum(@committee) {
    accept(Frozen.of(certificate), edit @certificate, edit @repair)
  }
}

fn Node.adopt(edit self, certificate: Frozen<Certificate>) {
  if @certificate is none and certificate.value.has_quorum(@committee) {
    accept(certificate, edit @certificate, edit @repair)
  }
}

// A wiped node starts its repair with no certificate, so the repair gets it when the node does.
// This takes just those two fields, as the node's claims don't hold partway through `count`.
fn accept(certificate: Frozen<Certificate>, edit held: Frozen<Certificate>?, edit repair: Reader?) {
  held = certificate
  if edit repair is some(reader) { reader.adopt(certificate) }
}
