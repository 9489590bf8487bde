// What the readers of an upload answer, in any state that a cluster can reach. None of this runs.
import ./cluster { Cluster }
import ./pieces { Fingerprint, Piece, has_fingerprint }
import ./reader { Reader }
import ./simulation { Setup }
import ./uploader

spec fn has_reader(state: Cluster, reader: Reader) -> Bool {
  any member in state.readers { identical(member, reader) }
}

// SHA-256 has no collision between this file's pieces and those that the reader fetched.
pub spec fn saw_no_collision(reader: Reader, file: [u8]) -> Bool {
  every piece in reader.fetched { piece.has_no_collision(reader.committee, file) }
}

// If the honest nodes were given only this file's pieces, every reader who finishes gets the file.
pub proof fn honest_upload_comes_back(state: Cluster, file: List<u8>, reader: Reader) {
  require state.has_few_liars(), has_reader(state, reader), saw_no_collision(reader, file)
  require every place in state.nodes {
    if place?.signed is some(fingerprint) { has_fingerprint(state.committee, file, fingerprint) }
  }

  claim if reader.answer is some(answer) { answer == :file(file) }

  if reader.answer is not none and reader.certificate is some(certificate) {
    cluster.certified_survives_the_liars(state, certificate.value)
    certified_file_is_read(reader, file)
  }
}

// The same, from the file that's given to an honest uploader to the answers at the end of the run.
pub proof fn honest_run_comes_back(setup: Setup, file: List<u8>, seed: u64) {
  claim if simulation.run(setup, :honest, file, seed) returns run and run.cluster.has_few_liars() {
    every reader in run.cluster.readers {
      if reader.answer is some(answer) and saw_no_collision(reader, file) { answer == :file(file) }
    }
  }

  if simulation.run(setup, :honest, file, seed) returns run and run.cluster.has_few_liars() {
    prove every reader in run.cluster.readers {
      if reader.answer is some(answer) and saw_no_collision(reader, file) { answer == :file(file) }
    } by {
      honest_upload_comes_back(run.cluster, file, reader)
    }
  }
}

// If the certified pieces aren't all one file's, a reader who finishes reports them invalid.
pub proof fn inconsistent_upload_is_invalid(reader: Reader, upload: [Piece]) {
  require reader.certificate is some(certificate) and every piece in upload {
    piece.is_labeled_for(reader.committee, certificate.fingerprint)
  }

  require every file: List<u8> {
    any piece in upload { not piece.belongs_to(reader.committee, file) }
  }

  require if reader.answer is some(:file(file)) {
    every piece in upload { piece.has_no_collision(reader.committee, file) }
  }

  claim reader.answer is none or reader.answer is some(:invalid)

  if reader.answer is some(:file(file)) {
    // Every piece would then be that file's, and one of them isn't.
    prove every piece in upload { piece.belongs_to(reader.committee, file) } by {
      pieces.labels_bind(reader.committee, file, piece)  // It's labeled under that fingerprint.
    }
  }
}

// The same, of what the uploader handed out under one fingerprint. No reader is led to another.
pub proof fn inconsistent_uploader_is_caught(
  state: Cluster,
  fingerprint: Fingerprint,
  reader: Reader,
) {
  spec upload = state.uploader.deliveries.map(delivery => delivery.piece)

  require state.has_few_liars(), has_reader(state, reader)
  require every piece in upload { piece.is_labeled_for(state.committee, fingerprint) }
  require every file: List<u8> {
    any piece in upload { not piece.belongs_to(state.committee, file) }
  }

  require if reader.answer is some(:file(file)) {
    every piece in upload { piece.has_no_collision(state.committee, file) }
  }

  claim reader.answer is none or reader.answer is some(:invalid)

  if reader.certificate is some(certificate) {
    cluster.only_uploads_are_certified(state, certificate.value)
    inconsistent_upload_is_invalid(reader, upload)  // So these are the certified pieces.
  }
}

// Any two readers who finish have the same answer, whatever the uploader did.
pub proof fn readers_agree(state: Cluster, first: Reader, second: Reader) {
  require state.has_few_liars(), has_reader(state, first), has_reader(state, second)
  require first.answer is not none, second.answer is not none
  require if first.answer is some(:file(file)) { saw_no_collision(second, file) }
  require if second.answer is some(:file(file)) { saw_no_collision(first, file) }
  claim first.answer == second.answer

  if first.certificate is some(one) and second.certificate is some(other) {
    cluster.certificates_agree(state, one.value, other.value)
    if first.answer is some(:file(file)) { certified_file_is_read(second, file) }
    if second.answer is some(:file(file)) { certified_file_is_read(first, file) }
  }
}

proof fn certified_file_is_read(reader: Reader, file: List<u8>) {
  require reader.answer is not none, saw_no_collision(reader, file)
  require reader.certificate is some(certificate)
    and has_fingerprint(reader.committee, file, certificate.fingerprint)
  claim reader.answer is some(:file(bytes)) and bytes == file

  // The labels show that these are the file's pieces, and any such pieces rebuild it.
  prove every piece in reader.fetched { piece.belongs_to(reader.committee, file) } by {
    pieces.labels_bind(reader.committee, file, piece)  // The reader checked its label.
  }
}
