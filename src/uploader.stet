// The uploader sends each piece until its node acknowledges it, and asks the nodes for a
// certificate until it has one.
import ./committee { Committee, NodeId }
import ./messages { Ack, Certificate, Envelope, Message }
import ./pieces { Fingerprint, Piece }

pub data Delivery { to: NodeId, piece: Piece }

pub spec fn Delivery.is_among(self, deliveries: [Delivery]) -> Bool {
  any other in deliveries { identical(other, self) }
}

// The acknowledgment that says that it has arrived.
pub spec fn Delivery.receipt(self) -> Ack {
  Ack { holder: @to, fingerprint: @piece.manifest.fingerprint }
}

// Each piece goes to the node that it was made for.
pub fn deliveries_of(labeled: [Piece]) -> List<Delivery> {
  claim result.size == labeled.size
  claim every at, delivery in result {
    delivery.to == labeled[at].share.index and identical(delivery.piece, labeled[at])
  }

  labeled.map(piece => Delivery { to: piece.share.index, piece })
}

// Whether these give each node its own piece of the upload with this fingerprint, and no more.
pub spec fn reach_every_node(
  deliveries: [Delivery],
  committee: Committee,
  fingerprint: Fingerprint,
) -> Bool {
  deliveries.size == committee.size and every id, delivery in deliveries {
    delivery.to == id
      and delivery.piece.share.index == id
      and delivery.piece.is_labeled_for(committee, fingerprint)
  }
}

// Whether these give each node its own piece of this file, and no more.
pub spec fn are_honest(deliveries: [Delivery], committee: Committee, file: List<u8>) -> Bool {
  deliveries.first() is some(first)
    and pieces.has_fingerprint(committee, file, first.piece.manifest.fingerprint)
    and reach_every_node(deliveries, committee, first.piece.manifest.fingerprint)
}

pub type Uploader {
  pub readonly committee: Committee,
  pub readonly deliveries: List<Delivery>,
  pub readonly unacknowledged: List<Delivery>,
  pub readonly certificate: Frozen<Certificate>? = none,
}
  claim if @certificate is some(certificate) {
    certificate.value.has_quorum(@committee) and @uploads(certificate.fingerprint)
  }
  claim every waiting in @unacknowledged { waiting.is_among(@deliveries) }
  claim every method { @has_kept(old self) }

// It has the same upload, hasn't dropped or swapped its certificate, and has forgotten no receipt.
pub spec fn Uploader.has_kept(self, earlier: Uploader) -> Bool {
  identical(@deliveries, earlier.deliveries)
    and (earlier.certificate is none or identical(@certificate, earlier.certificate))
    and every waiting in @unacknowledged { waiting.is_among(earlier.unacknowledged) }
}

pub fn Uploader.new(committee: Committee, deliveries: [Delivery]) -> Uploader {
  claim result.committee == committee and identical(result.deliveries, deliveries)
  claim identical(result.unacknowledged, deliveries) and result.certificate is none

  Uploader { committee, deliveries: copy deliveries, unacknowledged: copy deliveries }
}

// Whether this is the fingerprint of its upload. A cheat may have several.
pub fn Uploader.uploads(self, fingerprint: Fingerprint) -> Bool {
  @deliveries.any(delivery => delivery.piece.manifest.fingerprint == fingerprint)
}

pub spec fn Uploader.hands_out(self, piece: Piece) -> Bool {
  any delivery in @deliveries { identical(delivery.piece, piece) }
}

// Whether the uploader has nothing more to learn from this message.
pub spec fn Uploader.has_heard(self, message: Message) -> Bool {
  match message {
    :ack(ack) => every waiting in @unacknowledged { waiting.receipt() != ack }
    :certified(certificate) => @certificate is not none
      or not (@uploads(certificate.fingerprint) and certificate.value.has_quorum(@committee))
    :store(_) | :noted | :ask | :fetch(_) | :piece(_) => true
  }
}

// Whether it has to send this in each round: every piece that isn't acknowledged, even once it has
// a certificate, and until then a request for one to every node.
pub spec fn Uploader.must_send(self, envelope: Envelope) -> Bool {
  :node(to) = envelope.to else return false
  envelope.from is :uploader and match envelope.message {
    :store(piece) => Delivery { to, piece }.is_among(@unacknowledged)
    :ask => @certificate is none and to < @committee.size
    :ack(_) | :certified(_) | :noted | :fetch(_) | :piece(_) => false
  }
}

// Handles a message whose signatures have been checked.
pub fn Uploader.receive(edit self, message: Message) {
  claim never panics
  claim terminates
  claim @committee == old @committee and identical(@deliveries, old @deliveries)
  claim identical(@certificate, old @certificate)
    or (old @certificate is none
      and message is :certified(sent)
      and identical(@certificate, some(sent)))
  claim @has_heard(message)

  // Only a node's own acknowledgment of a piece stops it from being sent, and that's for good.
  claim every delivery: Delivery {
    delivery.is_among(@unacknowledged)
      == (delivery.is_among(old @unacknowledged)
        and not (message is :ack(ack) and ack == delivery.receipt()))
  }

  match message {
    :ack(ack) => @unacknowledged.retain(
      delivery => delivery.to != ack.holder
        or delivery.piece.manifest.fingerprint != ack.fingerprint
    )
    :certified(certificate) => {
      is_mine = @uploads(certificate.fingerprint)
      if @certificate is none and is_mine and certificate.value.has_quorum(@committee) {
        @certificate = certificate
      }
    }
    :store(_) | :noted | :ask | :fetch(_) | :piece(_) => {}
  }
}

pub fn Uploader.outbox(self) -> List<Envelope> {
  claim every envelope: Envelope { envelope.is_among(result) == @must_send(envelope) }

  // It sends no piece but those that it was made with.
  claim every sent in result {
    sent.from is :uploader
      and (sent.message is :ask or (sent.message is :store(piece) and @hands_out(piece)))
  }

  stores = @unacknowledged.map(delivery => envelope_to(delivery.to, :store(delivery.piece)))
  asks: List<Envelope> = if @certificate is none {
    @committee.ids().map(id => envelope_to(id, :ask))
  } else {
    []
  }

  prove every envelope: Envelope {
    if @must_send(envelope) { envelope.is_among(stores + asks) }
  } by {
    if envelope.to is :node(to) {
      if envelope.message is :ask { prove identical((stores + asks)[stores.size + to], envelope) }
    }
  }

  stores + asks
}

fn envelope_to(id: NodeId, message: Message) -> Envelope {
  Envelope { from: :uploader, to: :node(id), message }
}
