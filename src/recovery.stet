// Rules 5 and 9: what the wipes, the repairs and the restore can't change. None of this runs.
//
// `Simulation.play_step` claims the relations that these require, of the cluster before and after.
import ./cluster { Cluster }
import ./committee { NodeId }
import ./guarantees
import ./pieces { Piece }

// A repair leaves a node's piece of the certified upload alone. If it changes any other, the node
// gets the very piece that the uploader labeled for it.
pub proof fn repair_gives_the_labeled_piece(
  earlier: Cluster,
  later: Cluster,
  id: NodeId,
  labeled: Piece,
) {
  require earlier.has_few_liars(), later.continues(earlier), later.has_only_rebuilt(earlier)
  require earlier.uploader.certificate is some(certificate)
    and labeled.is_labeled_for(earlier.committee, certificate.fingerprint)
  require id < earlier.nodes.size, labeled.share.index == id
  require if later.nodes[id]?.piece is some(piece) { piece.has_no_collision_with(labeled) }

  claim if earlier.nodes[id] is some(was) and was.holds(labeled.manifest.fingerprint) {
    identical(later.nodes[id]?.piece, was.piece)
  }

  claim identical(later.nodes[id]?.piece, earlier.nodes[id]?.piece)
    or (later.nodes[id]?.piece is some(piece)
      and piece.share.index == id
      and piece.manifest.fingerprint == labeled.manifest.fingerprint
      and piece.share.bytes.value == labeled.share.bytes.value)

  if later.uploader.certificate is some(first) and later.nodes[id]?.certificate is some(own) {
    // A node rebuilds only what its own certificate is for, and that's the certified upload.
    cluster.certificates_agree(later, first.value, own.value)
    if later.nodes[id]?.piece is some(piece) and piece.manifest.fingerprint == own.fingerprint {
      pieces.labels_allow_one_piece(later.committee, piece, labeled)  // So the bytes are the same.
    }
  }
}

// A reader who finishes at any later time gets the answer that an earlier one got.
pub proof fn restore_gets_the_first_answer(
  earlier: Cluster,
  later: Cluster,
  first: Size,
  restorer: Size,
) {
  require earlier.has_few_liars(), later.continues(earlier)
  require first < earlier.readers.size and earlier.readers[first].answer is not none
  require restorer < later.readers.size and later.readers[restorer].answer is not none
  require if earlier.readers[first].answer is some(:file(file)) {
    guarantees.saw_no_collision(later.readers[restorer], file)
  }

  require if later.readers[restorer].answer is some(:file(file)) {
    guarantees.saw_no_collision(earlier.readers[first], file)
  }

  claim later.readers[restorer].answer == earlier.readers[first].answer

  liars_stay_few(earlier, later)
  guarantees.readers_agree(later, later.readers[first], later.readers[restorer])
}

// Take one upload on in two ways, such as with and without nodes nearby. The answers are the same.
pub proof fn restores_agree(upload: Cluster, one: Cluster, other: Cluster, restorer: Size) {
  require upload.has_few_liars(), one.continues(upload), other.continues(upload)
  require upload.is_finished(), upload.readers.size > 0
  require every later in [one, other] {
    restorer < later.readers.size
      and later.readers[restorer].answer is not none
      and (upload.readers[0].answer is not some(:file(file))
        or guarantees.saw_no_collision(later.readers[restorer], file))
      and (later.readers[restorer].answer is not some(:file(file))
        or guarantees.saw_no_collision(upload.readers[0], file))
  }

  claim one.readers[restorer].answer == other.readers[restorer].answer

  restore_gets_the_first_answer(upload, one, 0, restorer)
  restore_gets_the_first_answer(upload, other, 0, restorer)
}

proof fn liars_stay_few(earlier: Cluster, later: Cluster) {
  require earlier.has_few_liars(), later.continues(earlier)
  claim later.has_few_liars()
}
