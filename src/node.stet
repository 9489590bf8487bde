// The rules that an honest storage node follows for one upload.
//
// 1. Keep the first piece from the uploader that's mine and matches its label, and never another.
// 2. Acknowledge that piece to the other nodes.
// 3. Issue a certificate when a quorum has acknowledged one fingerprint, or adopt another's.
// 4. Pass the certificate on until each other node has noted it.
// 5. Give the certificate and my piece to whoever asks.
import ./committee { Committee, NodeId }
import ./messages { Ack, Certificate, Envelope, Message, Party }
import ./pieces { Fingerprint, Piece }

pub type Node {
  pub readonly committee: Committee,
  pub readonly id: NodeId,
  pub readonly piece: Piece? = none,
  pub readonly certificate: Frozen<Certificate>? = none,
  // Each node's first acknowledgment. Only a liar signs a second.
  acks: Map<NodeId, Fingerprint> = Map(),
  // The nodes that say they have a certificate.
  informed: Set<NodeId> = Set(),
}
  claim if @piece is some(piece) { piece.share.index == @id and piece.matches_label(@committee) }
  claim if @certificate is some(certificate) { certificate.value.has_quorum(@committee) }
  // A node never drops or swaps its piece, or its certificate.
  claim every method {
    (old @piece is none or identical(@piece, old @piece))
      and (old @certificate is none or identical(@certificate, old @certificate))
  }

pub fn Node.new(committee: Committee, id: NodeId) -> Node { Node { committee, id } }

pub fn Node.holds(self, fingerprint: Fingerprint) -> Bool {
  @piece is some(piece) and piece.manifest.fingerprint == fingerprint
}

// Whether the node has this acknowledgment, alone or in its certificate.
pub spec fn Node.knows(self, ack: Ack) -> Bool {
  @acks.get(ack.holder) == ack.fingerprint
    or (@certificate is some(certificate) and certificate.value.includes(ack))
}

// Handles a message whose signatures have been checked, and returns the reply to its sender.
pub fn Node.receive(edit self, from: Party, message: Message) -> Message? {
  claim @committee == old @committee and @id == old @id

  // Only the uploader can give a node its piece, and a good first piece is always kept.
  claim if old @piece is none {
    if from is :uploader
        and message is :store(piece)
        and piece.share.index == @id
        and piece.matches_label(@committee) {
      identical(@piece, some(piece))
    } else {
      @piece is none
    }
  }

  // It makes up no acknowledgment, and signs only for the piece that it holds.
  claim every ack: Ack {
    if @knows(ack) or (result is some(reply) and reply.carries(ack)) {
      (old self).knows(ack)
        or message.carries(ack)
        or (ack.holder == @id and @holds(ack.fingerprint))
    }
  }

  match message {
    :store(piece) => {
      if from is :uploader { @keep(piece) }
      :ack(try @own_ack())
    }
    :ack(ack) => {
      @count(ack)
      none
    }
    :certified(certificate) => {
      @adopt(certificate)
      if @certificate is none { none } else { :noted }
    }
    :noted => {
      if from is :node(id) { @informed.add(id) }
      none
    }
    :ask => :certified(try @certificate)
    :fetch(certificate) => {
      // A liar may have shown this certificate to the reader alone.
      @adopt(certificate)
      if @holds(certificate.fingerprint) { :piece(try @piece) } else { none }
    }
    :piece(_) => none
  }
}

// What the node sends in each round. Any message may be lost, so it repeats itself until it's
// heard.
pub fn Node.outbox(self) -> List<Envelope> {
  claim every sent in result { sent.from == :node(@id) }

  message = @announcement() else return []
  listeners = @committee.ids()
    .filter(id => id != @id and not (message is :certified(_) and @informed.has(id)))
  listeners.map(id => Envelope { from: :node(@id), to: :node(id), message })
}

fn Node.announcement(self) -> Message? {
  if @certificate is some(certificate) { :certified(certificate) } else { :ack(try @own_ack()) }
}

fn Node.own_ack(self) -> Ack? {
  piece = try @piece
  Ack { holder: @id, fingerprint: piece.manifest.fingerprint }
}

fn Node.keep(edit self, piece: Piece) {
  if @piece is none and piece.share.index == @id and piece.matches_label(@committee) {
    @piece = piece
    @count(Ack { holder: @id, fingerprint: piece.manifest.fingerprint })
  }
}

fn Node.count(edit self, ack: Ack) {
  if @certificate is not none or @acks.has(ack.holder) { return }
  @acks[ack.holder] = ack.fingerprint
  holders = @committee.ids().filter(id => @acks.get(id) == ack.fingerprint)
  @adopt(Frozen.of(Certificate { fingerprint: ack.fingerprint, holders: Set.of(holders) }))
}

fn Node.adopt(edit self, certificate: Frozen<Certificate>) {
  if @certificate is none and certificate.value.has_quorum(@committee) {
    @certificate = certificate
  }
}
