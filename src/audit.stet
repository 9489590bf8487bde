// Judges a run against the rules in NOTES.md, after its upload and after each later step. It sees
// what no party does: who lied, what each node really holds, and the original file.
import ./cluster { Cluster }
import ./conduct { Conduct }
import ./messages { Certificate }
import ./pieces { Answer, Fingerprint }
import ./signers { could_be_certified }
import ./simulation { Simulation }

pub table Breach       | description: Str {
  too_few_holders      | "a certificate has too few honest holders"
  rival_certificates   | "two different uploads were certified"
  honest_file_lost     | "an honest upload didn't come back byte for byte"
  inconsistency_missed | "an inconsistent upload wasn't reported invalid"
  readers_disagree     | "the readers got different answers"
}

pub type Verdict =
  | held
  | unfinished  // Nothing wrong was said, but the rounds ran out before the upload was settled.
  | lost  // No rule was broken, but a wipe has left too few honest holders to rebuild the file.
  | broken(List<Breach>)

// What each breach means.
spec fn Breach.is_real(self, state: Cluster, conduct: Conduct, file: [u8]) -> Bool {
  match self {
    // The honest signers are the holders, but for wipes and repairs. A wipe breaks no rule.
    :too_few_holders => any certificate: Certificate {
      state.has_accepted(certificate)
        and state.honest_signers(certificate.fingerprint) < state.committee.pieces_needed()
    }
    :rival_certificates => any first: Certificate {
      state.has_accepted(first) and any second: Certificate {
        state.has_accepted(second) and first.fingerprint != second.fingerprint
      }
    }
    :honest_file_lost => conduct is :honest and any answer: Answer {
      state.has_answered(answer) and not (answer is :file(bytes) and bytes == file)
    }
    :inconsistency_missed => conduct is :inconsistent
      and any answer: Answer { state.has_answered(answer) and answer is not :invalid }
    :readers_disagree => any one: Answer {
      state.has_answered(one) and any other: Answer { state.has_answered(other) and one != other }
    }
  }
}

pub fn verdict(run: Simulation, conduct: Conduct, file: [u8]) -> Verdict {
  // It names every breach that there is, and no other.
  claim every breach: Breach {
    breach.is_real(run.cluster, conduct, file) == (result is :broken(named) and named.has(breach))
  }

  claim if result is :broken(named) { not named.is_empty() }

  // Otherwise a backup is lost just when too few honest nodes still hold it, and so never during
  // its upload.
  claim if result is not :broken(_) {
    (result is :lost) == any certificate: Certificate {
      run.cluster.has_accepted(certificate)
        and run.cluster.honest_holders(certificate.fingerprint)
          < run.cluster.committee.pieces_needed()
    }
  }

  claim if run.cluster.is_uploading { result is not :lost }

  // Otherwise a run is unfinished just when something is still owed, or could come to be.
  claim if result is :held | :unfinished {
    (result is :unfinished)
      == (not run.cluster.is_finished()
        and (conduct is :honest
          or could_be_certified(run)
          or any certificate: Certificate { run.cluster.has_accepted(certificate) }))
  }

  breaches = Breach.all.filter(breach => breach.happened(run, conduct, file))
  if not breaches.is_empty() { return :broken(breaches) }

  needed = run.cluster.committee.pieces_needed()
  if certified(run).any(fingerprint => run.cluster.honest_holders(fingerprint) < needed) {
    return :lost
  }

  // Once anyone honest has a certificate, the rest are owed theirs. Until then a cheat is owed
  // nothing, but its upload can't be passed while it could still get one.
  is_owed = conduct is :honest or not run.certificates().is_empty() or could_be_certified(run)
  prove if run.certificates().first() is some(first) { run.cluster.has_accepted(first.value) }
  if is_owed and not run.is_finished() { :unfinished } else { :held }
}

fn certified(run: Simulation) -> Set<Fingerprint> {
  Set.of(run.certificates().map(certificate => certificate.fingerprint))
}

fn Breach.happened(self, run: Simulation, conduct: Conduct, file: [u8]) -> Bool {
  claim result == @is_real(run.cluster, conduct, file)

  needed = run.cluster.committee.pieces_needed()
  match self {
    :too_few_holders =>
      certified(run).any(fingerprint => run.cluster.honest_signers(fingerprint) < needed)
    :rival_certificates => certified(run).size > 1
    :honest_file_lost => conduct is :honest
      and any_answer(run, answer => not (answer is :file(bytes) and bytes == file))
    :inconsistency_missed =>
      conduct is :inconsistent and any_answer(run, answer => answer is :file(_))
    // If any two answers differ, one of them differs from the first.
    :readers_disagree =>
      first_answer(run) is some(first) and any_answer(run, answer => answer != first)
  }
}

// A repairing node reads the upload too, so its answer counts as a reader's. There may be no other,
// as with `--readers 0`.
fn first_answer(run: Simulation) -> read Answer? {
  for reader in run.cluster.readers {
    if reader.answer is some(answer) { return answer }
  }

  run.cluster.repair_answers.first()
}

// Whether this is true of the answer of any reader or repairing node.
fn any_answer(run: Simulation, is_wrong: fn(Answer) -> Bool) -> Bool {
  run.cluster.readers.any(reader => reader.answer is some(answer) and is_wrong(answer))
    or run.cluster.repair_answers.any(is_wrong)
}
