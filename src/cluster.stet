// The uploader, the honest nodes and the readers of one upload, and what's true of them together.
//
// Only `begin`, `time_out` and `deliver` change them. They take any step after the upload, any
// reader's timeout, and any message from anyone at any time, so long as no signature and no
// sender's name is forged. So the claims here cover every liar, every uploader, every series of
// steps and every way that a network can lose, repeat or reorder messages.
import ./committee { Committee, NodeId }
import ./messages { Ack, Certificate, Envelope, Message, Party }
import ./node { Node }
import ./pieces { Answer, Fingerprint }
import ./reader { Reader, ReaderCount }
import ./steps { Step }
import ./uploader { Delivery, Uploader }

pub type Cluster {
  pub readonly committee: Committee,
  pub readonly uploader: Uploader,
  // A liar's place holds none, since it follows no rules.
  pub readonly nodes: List<Node?>,
  // The first readers, and then those of a restore.
  pub readonly readers: List<Reader>,
  // The upload is over once a later step begins, and the uploader then says nothing more.
  pub readonly is_uploading: Bool = true,
  // The answers of the nodes that finished a repair in this step. Each is here once, as it may be a
  // whole file.
  pub readonly repair_answers: List<Answer> = [],
}
  claim @uploader.committee == @committee
  claim @nodes.size == @committee.size
  claim if @is_uploading {
    @repair_answers.is_empty() and every place in @nodes { place?.repair is none }
  } else {
    @uploader.certificate is not none
  }
  claim every id, place in @nodes {
    if place is some(node) { node.id == id and node.committee == @committee }
  }
  claim every id, reader in @readers { reader.id == id and reader.committee == @committee }
  // The first readers fetch from any node.
  claim every reader in @readers { not @is_uploading or reader.sources is :anywhere }
  // The honest nodes sign only for what the uploader handed out. While the upload lasts, that's
  // just what they hold.
  claim every place in @nodes {
    if place?.signed is some(fingerprint) { @uploader.uploads(fingerprint) }
  }
  claim every place in @nodes {
    if @is_uploading and place is some(node) {
      node.holds_what_it_signed() and (node.piece is not some(piece) or @uploader.hands_out(piece))
    }
  }
  // Every acknowledgment that anyone honest has was really signed.
  claim every place in @nodes {
    if place is some(node) {
      every ack: Ack {
        if node.knows(ack) { is_signed(@nodes, ack) }
      }
    }
  }
  claim every reader in @readers {
    if reader.certificate is some(certificate) {
      every ack: Ack {
        if certificate.value.includes(ack) { is_signed(@nodes, ack) }
      }
    }
  }
  claim if @uploader.certificate is some(certificate) {
    every ack: Ack {
      if certificate.value.includes(ack) { is_signed(@nodes, ack) }
    }
  }
  // No liar can stop a piece or a certificate from being sent to an honest node that lacks it.
  claim every delivery in @uploader.deliveries {
    delivery.is_among(@uploader.unacknowledged) or is_signed(@nodes, delivery.receipt())
  }
  claim every place in @nodes {
    if @is_uploading and place is some(node) {
      every id: NodeId {
        if node.informed.has(id) { not lacks_certificate(@nodes, id) }
      }
    }
  }
  // No message makes anyone honest lose ground.
  claim every method except [begin] { @has_kept(old self) }
  claim every method { @continues(old self) }

pub spec fn Cluster.has_kept(self, earlier: Cluster) -> Bool {
  @is_uploading == earlier.is_uploading
    and @uploader.has_kept(earlier.uploader)
    and @nodes.size == earlier.nodes.size
    and @readers.size == earlier.readers.size
    and (every id, place in earlier.nodes {
      if place is some(was) {
        @nodes[id] is some(node) and node.has_kept(was)
      } else {
        @nodes[id] is none
      }
    })
    and (every id, reader in @readers { reader.has_kept(earlier.readers[id]) })
    and (@is_uploading or @has_only_rebuilt(earlier))
}

// Whether this could be the same upload, after any messages and steps. No wipe touches the
// uploader's certificate or a reader's answer.
pub spec fn Cluster.continues(self, earlier: Cluster) -> Bool {
  @committee == earlier.committee
    and @uploader.has_kept(earlier.uploader)
    and (every id, place in @nodes { (place is none) == (earlier.nodes[id] is none) })
    and earlier.readers.size <= @readers.size
    and every id, reader in earlier.readers { @readers[id].has_kept(reader) }
}

// Each honest node has the piece that it had, if any, unless it has rebuilt one that it lacked.
pub spec fn Cluster.has_only_rebuilt(self, earlier: Cluster) -> Bool {
  @nodes.size == earlier.nodes.size and every id, place in earlier.nodes {
    if place is some(was) {
      @nodes[id] is some(node) and (identical(node.piece, was.piece) or node.has_rebuilt(was))
    }
  }
}

// Whether this is an honest node with no certificate.
spec fn lacks_certificate(nodes: [Node?], id: NodeId) -> Bool {
  id < nodes.size and nodes[id] is some(node) and node.certificate is none
}

// This stands in for checking a signature. An honest node signs for the piece that it takes from
// the uploader, and a liar may sign anything.
fn is_signed(nodes: [Node?], ack: Ack) -> Bool {
  ack.holder < nodes.size
    and (nodes[ack.holder] is not some(node) or node.signed == ack.fingerprint)
}

pub fn Cluster.new(
  committee: Committee,
  deliveries: [Delivery],
  liars: [NodeId],
  reader_count: ReaderCount,
) -> Cluster {
  claim result.committee == committee and identical(result.uploader.deliveries, deliveries)
  claim result.is_uploading
  claim every id, place in result.nodes {
    (place is none) == liars.has(id) and place?.piece is none
  }

  Cluster {
    committee,
    uploader: Uploader.new(committee, deliveries),
    nodes: List.filled_by(committee.size, id => if liars.has(id) {
      none
    } else {
      some(Node.new(committee, id))
    }),
    readers: List.filled_by(reader_count, id => Reader.new(committee, id)),
  }
}

// Goes on to a later step, without the uploader.
pub fn Cluster.begin(edit self, step: Step) {
  require @uploader.certificate is not none
  claim not @is_uploading

  // The honest nodes that a wipe names lose their pieces and certificates, and nobody else does.
  claim every id, place in @nodes {
    if step is :wipe(disaster) and disaster.nodes.has(id) {
      place?.piece is none and place?.certificate is none
    } else {
      identical(place?.piece, (old @nodes)[id]?.piece)
        and identical(place?.certificate, (old @nodes)[id]?.certificate)
    }
  }

  @is_uploading = false
  @repair_answers.clear()
  match step {
    :wipe(disaster) => for id in disaster.nodes {
      invariant every at, place in @nodes {
        if disaster.nodes.has(at) and not _rest.has(at) {
          place?.piece is none and place?.certificate is none
        } else {
          identical(place, (old @nodes)[at])
        }
      }

      if edit @nodes[id] is some(node) { node.wipe() }
    }
    :repair => for edit place in @nodes {
      if edit place is some(node) { node.start_repair() }
    }
    :restore(count, sources) => for _ in 0..count {
      @readers.push(Reader.new(@committee, @readers.size, sources))
    }
  }
}

// Times this reader out. src/timeouts.stet decides when.
pub fn Cluster.time_out(edit self, id: Size, dead_ends: Set<NodeId>) {
  proved require id < @readers.size and @readers[id].sources is not :anywhere

  @readers[id].time_out(dead_ends)
}

pub fn Cluster.is_authentic(self, message: Message) -> Bool {
  claim result == every ack: Ack {
    if message.carries(ack) { is_signed(@nodes, ack) }
  }

  match message {
    :ack(ack) => is_signed(@nodes, ack)
    :certified(certificate) | :fetch(certificate) => certificate.holders.all(
      holder => is_signed(@nodes, Ack { holder, fingerprint: certificate.fingerprint })
    )
    :store(_) | :noted | :ask | :piece(_) => true
  }
}

// What it means here that nobody can send under another's name.
pub spec fn Cluster.could_have_sent(self, from: Party, message: Message) -> Bool {
  match from {
    :uploader => @is_uploading and (message is not :store(piece) or @uploader.hands_out(piece))
    :node(id) => message is not :noted or not lacks_certificate(@nodes, id)
    :reader(_) => true
  }
}

// An honest party sends no liar's acknowledgment, except in a certificate that it has accepted.
pub spec fn Cluster.stands_behind(self, message: Message) -> Bool {
  match message {
    :ack(ack) => @is_honest(ack.holder)
    :certified(certificate) | :fetch(certificate) => @has_accepted(certificate.value)
    :store(_) | :noted | :ask | :piece(_) => true
  }
}

pub spec fn Cluster.is_honest(self, id: NodeId) -> Bool {
  id < @nodes.size and @nodes[id] is not none
}

// Whether an honest node has counted this toward a certificate of its own.
pub spec fn Cluster.has_counted(self, ack: Ack) -> Bool {
  any place in @nodes { place is some(node) and node.has_counted(ack) }
}

// Whether the party that it's for has nothing to learn from it. Nothing is asked of a liar.
pub spec fn Cluster.has_heard(self, envelope: Envelope) -> Bool {
  Envelope { from, to, message } = envelope
  match to {
    :uploader => @uploader.has_heard(message)
    :node(id) => id >= @nodes.size or @nodes[id] is not some(node) or node.has_heard(from, message)
    :reader(id) => id >= @readers.size or @readers[id].has_heard(from, message)
  }
}

// The reply that an honest party owes to it. Only nodes reply.
pub spec fn Cluster.reply_to(self, envelope: Envelope) -> Message? {
  if envelope.to is :node(id) and id < @nodes.size and @nodes[id] is some(node) {
    node.reply_to(envelope.message)
  } else {
    none
  }
}

// Whether the uploader, an honest node or a reader has to send it in each round.
pub spec fn Cluster.must_send(self, envelope: Envelope) -> Bool {
  match envelope.from {
    :uploader => @is_uploading and @uploader.must_send(envelope)
    :node(id) => id < @nodes.size and @nodes[id] is some(node) and node.must_send(envelope)
    :reader(id) => id < @readers.size and @readers[id].must_send(envelope)
  }
}

// Hands a message to the uploader, an honest node or a reader, and returns its reply.
pub fn Cluster.deliver(edit self, envelope: Envelope) -> Message? {
  proved require @is_authentic(envelope.message), @could_have_sent(envelope.from, envelope.message)

  claim @has_heard(envelope) and identical(result, @reply_to(envelope))
  claim if result is some(reply) {
    @could_have_sent(envelope.to, reply) and @is_authentic(reply)
  }

  claim if result is some(reply) { envelope.to is :node(_) and @stands_behind(reply) }

  // A liar's acknowledgment has to arrive to be counted, and a certificate to arrive or be made of
  // those that were.
  claim every ack: Ack {
    if @has_counted(ack) {
      (old self).has_counted(ack)
        or @is_honest(ack.holder)
        or (envelope.message is :ack(sent) and sent == ack)
    }
  }

  claim every certificate: Certificate {
    if @has_accepted(certificate) {
      (old self).has_accepted(certificate)
        or envelope.message.shows(certificate)
        or every ack: Ack {
          if certificate.includes(ack) { @has_counted(ack) }
        }
    }
  }

  // A message that's true stays true, however long the network holds it back.
  claim every message: Message {
    if (old self).is_authentic(message) { @is_authentic(message) }
  }

  claim every from: Party {
    every message: Message {
      if (old self).could_have_sent(from, message) { @could_have_sent(from, message) }
    }
  }

  // The liars stay the same, and a node's piece changes only to one that the uploader sent it, or
  // that it has rebuilt in a repair.
  claim @committee == old @committee and identical(@uploader.deliveries, old @uploader.deliveries)
  claim every id, place in @nodes {
    (place is none) == ((old @nodes)[id] is none)
      and (identical(place?.piece, (old @nodes)[id]?.piece)
        or (envelope.from is :uploader
          and envelope.message is :store(piece)
          and identical(place?.piece, some(piece)))
        or (not @is_uploading
          and place is some(node)
          and (old @nodes)[id] is some(was)
          and node.has_rebuilt(was)))
  }

  match envelope.to {
    :node(id) => {
      edit node = @nodes[id] else panic("the cluster doesn't run the liars")

      // Another node's piece is only of use to a repair, and needs no reply.
      :piece(piece) = envelope.message else return node.receive(envelope.from, envelope.message)
      if node.continue_repair(envelope.from, piece) is some(answer) {
        @repair_answers.push_unique(answer)
      }

      none
    }
    :reader(id) => {
      @readers[id].receive(envelope.from, envelope.message)
      none
    }
    :uploader => {
      @uploader.receive(envelope.message)
      none
    }
  }
}

// What the uploader, the honest nodes and the readers send in a round.
pub fn Cluster.outbox(self) -> List<Envelope> {
  claim every envelope: Envelope {
    if @must_send(envelope) { envelope.is_among(result) }
  }

  // Nothing that they send is ever dropped as a forgery.
  claim every sent in result {
    @could_have_sent(sent.from, sent.message) and @is_authentic(sent.message)
  }

  claim every sent in result {
    @stands_behind(sent.message) and (sent.from is not :reader(_) or not @readers.is_empty())
  }

  from_uploader: List<Envelope> = if @is_uploading { @uploader.outbox() } else { [] }
  from_uploader
    + @nodes.flat_map(place => place?.outbox() else [])
    + @readers.flat_map(reader => reader.outbox())
}

// Whether the uploader has a certificate, and every reader an answer. The upload also has to give
// every honest node a certificate and any piece that it awaits, and a later step to end their
// repairs.
pub spec fn Cluster.is_finished(self) -> Bool {
  @uploader.certificate is not none
    and (not @is_uploading or every sent in @uploader.unacknowledged { not @awaits(sent) })
    and (every place in @nodes {
      if place is some(node) {
        if @is_uploading { node.certificate is not none } else { node.repair is none }
      }
    })
    and every reader in @readers { reader.answer is not none }
}

// Whether this is a good piece for an honest node that holds none.
pub fn Cluster.awaits(self, delivery: Delivery) -> Bool {
  @nodes.get(delivery.to) is some(some(node))
    and node.piece is none
    and delivery.piece.share.index == node.id
    and delivery.piece.matches_label(@committee)
}

pub spec fn Cluster.has_few_liars(self) -> Bool {
  3 * @nodes.count(place => place is none) < @nodes.size
}

// Whether the uploader, an honest node or a reader has accepted this certificate.
pub spec fn Cluster.has_accepted(self, certificate: Certificate) -> Bool {
  (@uploader.certificate is some(held) and identical(held.value, certificate))
    or (any place in @nodes {
      place is some(node) and node.certificate is some(held) and identical(held.value, certificate)
    })
    or any reader in @readers {
      reader.certificate is some(held) and identical(held.value, certificate)
    }
}

// Whether a reader has given this answer, or a repairing node has in this step.
pub spec fn Cluster.has_answered(self, answer: Answer) -> Bool {
  @repair_answers.has(answer) or any reader in @readers { reader.answer == answer }
}

// The number of honest nodes that really hold a piece with this fingerprint.
pub fn Cluster.honest_holders(self, fingerprint: Fingerprint) -> Int {
  @nodes.count(place => place is some(node) and node.holds(fingerprint))
}

// The number of honest nodes that hold their piece of the upload that the uploader had certified.
pub fn Cluster.certified_holders(self) -> Int {
  certificate = @uploader.certificate else panic("only a certified upload goes on")
  @honest_holders(certificate.fingerprint)
}

// The number of honest nodes that signed for this fingerprint, and so held a piece with it then.
pub fn Cluster.honest_signers(self, fingerprint: Fingerprint) -> Int {
  claim if @is_uploading { result == @honest_holders(fingerprint) }

  @nodes.count(place => place is some(node) and node.signed == fingerprint)
}

// Whether this honest node holds its piece with this fingerprint, or holds none yet and is sent it.
pub fn Cluster.could_hold(self, node: Node, fingerprint: Fingerprint) -> Bool {
  if node.piece is not none { return node.holds(fingerprint) }
  @uploader.deliveries.any(
    sent => sent.piece.share.index == node.id and sent.piece.is_labeled_for(@committee, fingerprint)
  )
}

// No certificate is accepted unless the honest nodes alone hold enough pieces to rebuild the file.
// After the upload, a wipe may have taken some of those.
pub proof fn certified_survives_the_liars(cluster: Cluster, certificate: Certificate) {
  require cluster.has_few_liars(), cluster.has_accepted(certificate)
  claim cluster.honest_signers(certificate.fingerprint) >= cluster.committee.pieces_needed()
  claim if cluster.is_uploading {
    cluster.honest_holders(certificate.fingerprint) >= cluster.committee.pieces_needed()
  }

  certified_by_quorum(cluster, certificate)
  signers_are_honest_or_lie(cluster.nodes, certificate.fingerprint)
}

// No certificate is accepted for anything that the uploader didn't upload.
pub proof fn only_uploads_are_certified(cluster: Cluster, certificate: Certificate) {
  require cluster.has_few_liars(), cluster.has_accepted(certificate)
  claim cluster.uploader.uploads(certificate.fingerprint)

  certified_survives_the_liars(cluster, certificate)
}

// All of an upload's certificates have the same fingerprint.
pub proof fn certificates_agree(cluster: Cluster, first: Certificate, second: Certificate) {
  require cluster.has_few_liars(), cluster.has_accepted(first), cluster.has_accepted(second)
  claim first.fingerprint == second.fingerprint

  certified_by_quorum(cluster, first)
  certified_by_quorum(cluster, second)
  if first.fingerprint != second.fingerprint {
    only_liars_sign_twice(cluster.nodes, first.fingerprint, second.fingerprint)
  }
}

// The number of nodes that can have signed for this fingerprint.
spec fn signers(nodes: [Node?], fingerprint: Fingerprint) -> Int {
  nodes.count(place => place is not some(node) or node.signed == fingerprint)
}

proof fn certified_by_quorum(cluster: Cluster, certificate: Certificate) {
  require cluster.has_accepted(certificate)
  claim signers(cluster.nodes, certificate.fingerprint) >= cluster.committee.quorum()

  prove every id in 0..cluster.nodes.size {
    if certificate.holders.has(id) {
      is_signed(cluster.nodes, Ack { holder: id, fingerprint: certificate.fingerprint })
    }
  }

  holders_are_signers(cluster.nodes, certificate, cluster.nodes.size)
}

proof fn holders_are_signers(nodes: [Node?], certificate: Certificate, end: Int) {
  require 0 <= end <= nodes.size <= 256
  require every id in 0..end {
    if certificate.holders.has(id) {
      nodes[id] is not some(node) or node.signed == certificate.fingerprint
    }
  }

  claim range_list(0, end).count(id => certificate.holders.has(id))
    <= signers(nodes[..end], certificate.fingerprint)
}

proof fn signers_are_honest_or_lie(nodes: [Node?], fingerprint: Fingerprint) {
  claim signers(nodes, fingerprint)
    == nodes.count(place => place is none)
      + nodes.count(place => place is some(node) and node.signed == fingerprint)
}

proof fn only_liars_sign_twice(nodes: [Node?], first: Fingerprint, second: Fingerprint) {
  require first != second
  claim signers(nodes, first) + signers(nodes, second)
    <= nodes.size + nodes.count(place => place is none)
}
