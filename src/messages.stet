// What the uploader, the nodes and the readers say to each other about one upload.
import ./committee { Committee, NodeId }
import ./pieces { Fingerprint, Piece }

// A node's signed word that it holds its piece of the upload with this fingerprint.
pub data Ack { holder: NodeId, fingerprint: Fingerprint }

// The acknowledgments of many nodes for one fingerprint. Anyone can check it and pass it on.
pub data Certificate { fingerprint: Fingerprint, holders: Set<NodeId> }

// This counts the committee's members, so no name counts twice and a stranger's doesn't count.
pub fn Certificate.has_quorum(self, committee: Committee) -> Bool {
  claim result
    == (range_list(0, committee.size).count(id => @holders.has(id)) >= committee.quorum())

  committee.ids().count(id => @holders.has(id)) >= committee.quorum()
}

pub spec fn Certificate.includes(self, ack: Ack) -> Bool {
  ack.fingerprint == @fingerprint and @holders.has(ack.holder)
}

pub type Message =
  | store(Piece)  // The uploader gives a node its piece.
  | ack(Ack)
  | certified(Frozen<Certificate>)
  | noted                       // The sender has a certificate, and needn't be sent one again.
  | ask                         // The sender wants a certificate.
  | fetch(Frozen<Certificate>)  // A reader wants the node's piece of this upload.
  | piece(Piece)

pub spec fn Message.carries(self, ack: Ack) -> Bool {
  match self {
    :ack(sent) => sent == ack
    :certified(certificate) | :fetch(certificate) => certificate.value.includes(ack)
    :store(_) | :noted | :ask | :piece(_) => false
  }
}

pub spec fn Message.shows(self, certificate: Certificate) -> Bool {
  match self {
    :certified(shown) | :fetch(shown) => identical(shown.value, certificate)
    :store(_) | :ack(_) | :noted | :ask | :piece(_) => false
  }
}

pub type Party = uploader | node(NodeId) | reader(Size)

pub data Envelope { from: Party, to: Party, message: Message }

pub spec fn Envelope.is_among(self, envelopes: [Envelope]) -> Bool {
  any other in envelopes { identical(other, self) }
}

// Addresses a message to each node that it's for, in their order. No node writes to itself.
pub fn broadcast(
  committee: Committee,
  from: Party,
  message: Message,
  is_for: fn(NodeId) -> Bool,
) -> List<Envelope> {
  claim every envelope: Envelope {
    envelope.is_among(result)
      == (envelope.from == from
        and identical(envelope.message, message)
        and envelope.to is :node(id)
        and id < committee.size
        and envelope.to != from
        and is_for(id))
  }

  claim result.all_distinct(envelope => envelope.to)

  // This runs for every party in every round, and `retain` saves the list that `filter` would make.
  var listeners = committee.ids()
  listeners.retain(id => from != :node(id) and is_for(id))
  prove every id in 0..committee.size {
    if from != :node(id) and is_for(id) { listeners.has(id) }
  }

  listeners.map(id => Envelope { from, to: :node(id), message })
}
