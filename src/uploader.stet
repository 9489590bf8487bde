// The uploader sends each piece until its node acknowledges it, and asks the nodes for a
// certificate until it has one.
import ./committee { Committee, NodeId }
import ./messages { Certificate, Envelope, Message }
import ./pieces { Fingerprint, Piece }

pub data Delivery { to: NodeId, piece: Piece }

// Each piece goes to the node that it was made for.
pub fn deliveries_of(labeled: [Piece]) -> List<Delivery> {
  labeled.map(piece => Delivery { to: piece.share.index, piece })
}

pub type Uploader {
  pub readonly committee: Committee,
  unacknowledged: List<Delivery>,
  fingerprints: Set<Fingerprint>,  // An honest uploader has just one.
  pub readonly certificate: Frozen<Certificate>? = none,
}
  claim if @certificate is some(certificate) {
    certificate.value.has_quorum(@committee) and @fingerprints.has(certificate.fingerprint)
  }

pub fn Uploader.new(committee: Committee, deliveries: [Delivery]) -> Uploader {
  fingerprints = Set.of(deliveries.map(delivery => delivery.piece.manifest.fingerprint))
  Uploader { committee, unacknowledged: copy deliveries, fingerprints }
}

// Handles a message whose signatures have been checked.
pub fn Uploader.receive(edit self, message: Message) {
  claim @committee == old @committee
  claim identical(@certificate, old @certificate)
    or (old @certificate is none
      and message is :certified(sent)
      and identical(@certificate, some(sent)))

  match message {
    :ack(ack) => @unacknowledged.retain(
      delivery => delivery.to != ack.holder
        or delivery.piece.manifest.fingerprint != ack.fingerprint
    )
    :certified(certificate) => {
      is_mine = @fingerprints.has(certificate.fingerprint)
      if @certificate is none and is_mine and certificate.value.has_quorum(@committee) {
        @certificate = certificate
      }
    }
    :store(_) | :noted | :ask | :fetch(_) | :piece(_) => {}
  }
}

pub fn Uploader.outbox(self) -> List<Envelope> {
  stores = @unacknowledged.map(delivery => envelope_to(delivery.to, :store(delivery.piece)))
  if @certificate is none {
    stores + @committee.ids().map(id => envelope_to(id, :ask))
  } else {
    stores
  }
}

fn envelope_to(id: NodeId, message: Message) -> Envelope {
  Envelope { from: :uploader, to: :node(id), message }
}
