// Rule 6: lost messages and liars only delay an upload. None of this runs.
//
// Nobody honest ever loses ground, and each has only so much to gain, so in the end nothing
// changes. From then on they send the same messages in every round. If each of those and its reply
// gets through once, the cluster is at rest. The claims here say that it's never at rest with
// something still owed.
import ./cluster { Cluster }
import ./committee { NodeId }
import ./messages { Ack, Envelope }
import ./node { Node }
import ./pieces { Fingerprint, Piece }
import ./uploader

// Neither the message nor its reply would teach anyone anything.
spec fn is_spent(state: Cluster, envelope: Envelope) -> Bool {
  state.has_heard(envelope)
    and (state.reply_to(envelope) is not some(reply)
      or state.has_heard(Envelope { from: envelope.to, to: envelope.from, message: reply }))
}

// Whether an upload is at rest. This asks nothing of the liars, who may have been silent or said
// anything.
spec fn is_at_rest(state: Cluster) -> Bool {
  state.is_uploading and every envelope: Envelope {
    if state.must_send(envelope) { is_spent(state, envelope) }
  }
}

// An honest upload gets its certificate, and every reader finishes.
pub proof fn honest_upload_finishes(state: Cluster, file: List<u8>) {
  require state.has_few_liars(), is_at_rest(state)
  require uploader.are_honest(state.uploader.deliveries, state.committee, file)
  claim state.is_finished()

  complete_upload_finishes(state, state.uploader.deliveries[0].piece.manifest.fingerprint)
}

// So does any upload that gives every node a labeled piece, even if they don't belong together.
pub proof fn complete_upload_finishes(state: Cluster, fingerprint: Fingerprint) {
  require state.has_few_liars(), is_at_rest(state)
  require uploader.reach_every_node(state.uploader.deliveries, state.committee, fingerprint)
  claim state.is_finished()

  prove every id in 0..state.nodes.size {
    if state.nodes[id] is some(node) { node.holds(fingerprint) }
  } by {
    piece_arrives(state, fingerprint, id)
  }

  if state.nodes.find_where(place => place is not none) is some(id) {
    holders_certify(state, fingerprint, id)
    certified_upload_finishes(
      state,
      state.nodes.find_where(place => place?.certificate is not none) else 0,
    )
  }
}

// Once an honest node has a certificate, everyone gets one and every reader finishes.
pub proof fn certified_upload_finishes(state: Cluster, witness: NodeId) {
  require state.has_few_liars(), is_at_rest(state)
  require witness < state.nodes.size and state.nodes[witness]?.certificate is not none
  claim state.is_finished()

  prove every waiting in state.uploader.unacknowledged { not state.awaits(waiting) } by {
    sent(state, Envelope { from: :uploader, to: :node(waiting.to), message: :store(waiting.piece) })
  }

  if state.nodes[witness]?.certificate is some(certificate) {
    cluster.only_uploads_are_certified(state, certificate.value)
    sent(state, Envelope { from: :uploader, to: :node(witness), message: :ask })
    prove state.uploader.certificate is not none
    prove every id in 0..state.nodes.size {
      if state.nodes[id] is some(node) { node.certificate is not none }
    } by {
      sent(state, Envelope {
        from: :node(witness),
        to: :node(id),
        message: :certified(certificate),
      })
    }

    prove every id in 0..state.readers.size { state.readers[id].answer is not none } by {
      sent(state, Envelope { from: :reader(id), to: :node(witness), message: :ask })
      reader_finishes(state, id)
    }
  }
}

// Applies `is_at_rest` to one message.
proof fn sent(state: Cluster, envelope: Envelope) {
  require is_at_rest(state)
  claim if state.must_send(envelope) { is_spent(state, envelope) }
}

proof fn piece_arrives(state: Cluster, fingerprint: Fingerprint, id: NodeId) {
  require is_at_rest(state), id < state.nodes.size
  require uploader.reach_every_node(state.uploader.deliveries, state.committee, fingerprint)
  claim if state.nodes[id] is some(node) { node.holds(fingerprint) }

  piece = state.uploader.deliveries[id].piece
  sent(state, Envelope { from: :uploader, to: :node(id), message: :store(piece) })
}

// If no honest node had a certificate, they'd all have acknowledged to this one, and they're a
// quorum.
proof fn holders_certify(state: Cluster, fingerprint: Fingerprint, id: NodeId) {
  require state.has_few_liars(), is_at_rest(state)
  require id < state.nodes.size and state.nodes[id] is not none
  require every place in state.nodes {
    if place is some(node) { node.holds(fingerprint) }
  }

  claim any place in state.nodes { place?.certificate is not none }

  if state.nodes[id] is some(node) and every place in state.nodes { place?.certificate is none } {
    prove every holder in 0..state.nodes.size {
      if state.nodes[holder] is not none { node.acks.get(holder) == fingerprint }
    } by {
      sent(state, Envelope {
        from: :node(holder),
        to: :node(id),
        message: :ack(Ack { holder, fingerprint }),
      })

      if node.acks.get(holder) is some(heard) {
        prove node.knows(Ack { holder, fingerprint: heard })
      }
    }

    honest_acks_add_up(state.nodes, node, fingerprint, state.nodes.size)

    // A node that has no certificate can't have so many.
    prove node.tally(fingerprint) >= state.committee.quorum()
  }
}

proof fn honest_acks_add_up(nodes: [Node?], node: Node, fingerprint: Fingerprint, end: Int) {
  require 0 <= end <= nodes.size <= 256
  require every id in 0..end {
    if nodes[id] is not none { node.acks.get(id) == fingerprint }
  }

  claim range_list(0, end).count(id => node.acks.get(id) == fingerprint)
    >= end - nodes[..end].count(place => place is none)
}

// A reader with no answer would have every honest holder's piece, and those are enough.
proof fn reader_finishes(state: Cluster, id: Size) {
  require state.has_few_liars(), is_at_rest(state)
  require id < state.readers.size and state.readers[id].certificate is not none
  claim state.readers[id].answer is not none

  reader = state.readers[id]
  if reader.answer is none and reader.certificate is some(certificate) {
    cluster.certified_survives_the_liars(state, certificate.value)
    prove every holder in 0..state.nodes.size {
      if state.nodes[holder] is some(node) and node.holds(certificate.fingerprint) {
        reader.has_fetched(holder)
      }
    } by {
      sent(state, Envelope { from: :reader(id), to: :node(holder), message: :fetch(certificate) })
    }

    fetched_pieces_add_up(state.nodes, reader.fetched, certificate.fingerprint, state.nodes.size)
  }
}

proof fn fetched_pieces_add_up(
  nodes: [Node?],
  fetched: [Piece],
  fingerprint: Fingerprint,
  end: Int,
) {
  require 0 <= end <= nodes.size
  require every id in 0..end {
    if nodes[id] is some(node) and node.holds(fingerprint) {
      any piece in fetched { piece.share.index == id }
    }
  }

  claim nodes[..end].count(place => place is some(node) and node.holds(fingerprint))
    <= fetched.count(piece => piece.share.index < end)

  if end > 0 { fetched_pieces_add_up(nodes, fetched, fingerprint, end - 1) }
}
