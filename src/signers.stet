// The count for an upload that's cut short with no certificate: who could still sign for it. The
// audit asks this, and src/cutoff.stet proves that it leaves nobody out.
import ./committee { NodeId }
import ./pieces { Fingerprint }
import ./simulation { Simulation }

// Whether enough nodes could still sign for one of the uploader's fingerprints. That doesn't mean
// that they will, since the network may lose everything, and the liars may sign for a rival.
pub fn could_be_certified(run: Simulation) -> Bool {
  claim result == any sent in run.cluster.uploader.deliveries {
    possible_signers(run, sent.piece.manifest.fingerprint, run.cluster.committee.size)
      >= run.cluster.committee.quorum()
  }

  committee = run.cluster.committee
  Set.of(run.cluster.uploader.deliveries.map(sent => sent.piece.manifest.fingerprint)).any(
    fingerprint => committee.ids().count(id => could_sign(run, id, fingerprint))
      >= committee.quorum()
  )
}

// How many of the nodes below `end` could sign for this fingerprint.
pub spec fn possible_signers(run: Simulation, fingerprint: Fingerprint, end: Int) -> Int {
  range_list(0, end).count(id => is_possible_signer(run, id, fingerprint))
}

pub spec fn is_possible_signer(run: Simulation, id: Int, fingerprint: Fingerprint) -> Bool {
  0 <= id < run.cluster.nodes.size
    and if run.cluster.nodes[id] is some(node) {
      run.cluster.could_hold(node, fingerprint)
    } else {
      run.gang.could_sign(id, fingerprint, run.cluster.readers.size > 0)
    }
}

fn could_sign(run: Simulation, id: NodeId, fingerprint: Fingerprint) -> Bool {
  claim result == is_possible_signer(run, id, fingerprint)

  if run.cluster.nodes[id] is some(node) {
    run.cluster.could_hold(node, fingerprint)
  } else {
    run.gang.could_sign(id, fingerprint, not run.cluster.readers.is_empty())
  }
}
