// Rule 7: an upload that passes without a certificate would never have got one. None of this runs.
//
// A certificate is signed by honest nodes that hold their piece, and by liars. A node keeps its
// first piece, so the audit counted each of the former. The claims on Simulation say that it
// counted the liars too, unless every node is named, and then the honest ones are enough by
// themselves.
import ./audit
import ./cluster
import ./conduct { Conduct }
import ./messages { Ack, Certificate }
import ./pieces { Fingerprint }
import ./signers { is_possible_signer, possible_signers }
import ./simulation { Simulation }

pub proof fn passed_upload_stays_uncertified(
  run: Simulation,
  conduct: Conduct,
  file: List<u8>,
  later: Simulation,
  certificate: Certificate,
) {
  require run.gang.is_small(), later.follows(run)
  require audit.verdict(run, conduct, file) is :held
  require every earlier: Certificate { not run.cluster.has_accepted(earlier) }
  claim not later.cluster.has_accepted(certificate)

  if later.cluster.has_accepted(certificate) {
    prove if run.cluster.uploader.certificate is some(held) { run.cluster.has_accepted(held.value) }
    small_gang_is_few_liars(later)
    cluster.only_uploads_are_certified(later.cluster, certificate)
    signers_were_counted(run, later, certificate)
  }
}

proof fn small_gang_is_few_liars(run: Simulation) {
  require run.gang.is_small()
  claim run.cluster.has_few_liars()

  spec liars = range_list(0, run.cluster.nodes.size).filter(id => run.cluster.nodes[id] is none)
  pigeonhole(liars, id => id, run.gang.lies.keys().map(id => Int(id)))
}

proof fn signers_were_counted(run: Simulation, later: Simulation, certificate: Certificate) {
  require run.gang.is_small(), later.follows(run), later.cluster.has_few_liars()
  require run.cluster.is_uploading, later.cluster.has_accepted(certificate)
  claim possible_signers(run, certificate.fingerprint, run.cluster.nodes.size)
    >= run.cluster.committee.quorum()

  spec size = run.cluster.nodes.size
  spec fingerprint = certificate.fingerprint
  prove every id in 0..size {
    if certificate.holders.has(id) and later.cluster.nodes[id] is not none {
      is_possible_signer(run, id, fingerprint)
    }
  } by {
    if certificate.holders.has(id) { prove certificate.includes(Ack { holder: id, fingerprint }) }
  }

  if every id in 0..size { certificate.holders.has(id) } {
    honest_nodes_add_up(run, later, fingerprint, size)
  } else {
    prove every id in 0..size {
      if certificate.holders.has(id) { is_possible_signer(run, id, fingerprint) }
    } by {
      if certificate.holders.has(id) { prove certificate.includes(Ack { holder: id, fingerprint }) }
    }

    holders_add_up(run, certificate, size)
  }
}

proof fn holders_add_up(run: Simulation, certificate: Certificate, end: Int) {
  require 0 <= end <= run.cluster.nodes.size
  require every id in 0..end {
    if certificate.holders.has(id) { is_possible_signer(run, id, certificate.fingerprint) }
  }

  claim range_list(0, end).count(id => certificate.holders.has(id))
    <= possible_signers(run, certificate.fingerprint, end)
}

proof fn honest_nodes_add_up(
  run: Simulation,
  later: Simulation,
  fingerprint: Fingerprint,
  end: Int,
) {
  require 0 <= end <= run.cluster.nodes.size == later.cluster.nodes.size
  require every id in 0..end {
    if later.cluster.nodes[id] is not none { is_possible_signer(run, id, fingerprint) }
  }

  claim possible_signers(run, fingerprint, end)
    >= end - later.cluster.nodes[..end].count(place => place is none)
}
