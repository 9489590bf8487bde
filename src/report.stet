// Puts a simulation's results into words.
import codec
import sha256
import ./audit { Verdict }
import ./committee { NodeId }
import ./conduct { Conduct }
import ./messages { Certificate }
import ./pieces { Answer, Fingerprint }
import ./reader { Reader }
import ./simulation { Holders, Setup, Simulation }
import ./steps { Step }

pub fn setup_lines(setup: Setup) -> List<Text> {
  committee = setup.committee
  liars = setup.liars.sorted_by(liar => liar.id).map(liar => "{liar.id} {liar.lie.name}")
  [
    row("nodes", "{committee.size}, of which {committee.max_liars()} may lie"),
    row("thresholds", "{committee.quorum()} to certify, {committee.pieces_needed()} to rebuild"),
    row("liars", if liars.is_empty() { "none" } else { liars.join(", ") }),
  ]
}

pub fn upload_lines(name: Str, file: [u8], conduct: Conduct, run: Simulation) -> List<Text> {
  size = file.size.with_noun("byte", "bytes")
  var lines: List<Text> = [row("upload", "{name}, {size}, {conduct.name}")]
  certificates = run.certificates()
  if certificates.is_empty() { lines.push(row("certificate", "none")) }

  // Nodes that hear from different quorums issue different certificates, so show one of each
  // upload.
  var shown = Set<Fingerprint>()
  for certificate in certificates {
    if shown.add(certificate.fingerprint) { lines += certificate_lines(run, certificate.value) }
  }

  is_assured = run.cluster.uploader.certificate is not none
  lines.push(row("uploader", if is_assured { "has a certificate" } else { "has no certificate" }))
  for reader in run.cluster.readers {
    lines.push(row("reader {reader.id}", reader_text(reader, file)))
  }

  lines.push(row("network", traffic(run)))
  lines
}

// What came of the step that has just been played.
pub fn step_lines(step: Step, holders: Holders, file: [u8], run: Simulation) -> List<Text> {
  held = "held by {holders.at_end}"
  match step {
    :wipe(disaster) => [row("wipe", "nodes {id_list(disaster.nodes.keys())}, {held}")]
    :repair => [row("repair", "{repair_text(holders, run)}, {held}")]
    :restore(count, _) => {
      readers = run.cluster.readers.last_items(count)
      List.filled_by(count, at => row("restore {at}", restore_text(readers[at], file)))
    }
  }
}

pub fn verdict_lines(verdict: Verdict) -> List<Text> {
  match verdict {
    :held => [row("audit", "every rule held")]
    :unfinished => [row("audit", "UNFINISHED: the rounds ran out, though no rule was broken")]
    :lost => [row("audit", "LOST: too few honest nodes hold a piece")]
    :broken(breaches) => breaches.map(breach => row("audit", "BROKEN: {breach.description}"))
  }
}

fn certificate_lines(run: Simulation, certificate: Certificate) -> List<Text> {
  fingerprint = certificate.fingerprint
  holders = id_list(certificate.holders.keys())
  honest = run.cluster.nodes.count(place => place is not none)
  agreed = run.cluster.nodes.count(place => place?.certificate?.fingerprint == fingerprint)
  holding = run.cluster.honest_holders(fingerprint)
  [
    row("certificate", "{short_hex(fingerprint)}, signed by nodes {holders}"),
    row("stored", "declared by {agreed} of {honest} honest nodes, held by {holding}"),
  ]
}

fn repair_text(holders: Holders, run: Simulation) -> Text {
  if not run.is_finished() { return "unfinished" }
  if run.cluster.repair_answers.has(:invalid) { return "invalid" }
  "{holders.at_end - holders.at_start} rebuilt"
}

// An upload's reader gives its answer and its pieces, or else says how far it got.
fn reader_text(reader: Reader, file: [u8]) -> Text {
  match reader.answer {
    some(answer) => with_pieces(answer_text(answer, file), reader)
    none if reader.certificate is none => "unfinished, with no certificate"
    none => "unfinished, with {reader.fetched.size} of {reader.committee.pieces_needed()} pieces"
  }
}

// A restore's reader says less. It names its pieces only if it was given nodes nearby.
fn restore_text(reader: Reader, file: [u8]) -> Text {
  match reader.answer {
    some(answer) if reader.sources is :anywhere => answer_text(answer, file)
    some(answer) => with_pieces(answer_text(answer, file), reader)
    none => "unfinished"
  }
}

fn answer_text(answer: Answer, file: [u8]) -> Text {
  match answer {
    :file(bytes) if bytes == file => "the file, byte for byte"
    :file(bytes) => "a different file (SHA-256 {short_hex(sha256.sha256(bytes))})"
    :invalid => "invalid"
  }
}

fn with_pieces(text: Str, reader: Reader) -> Text {
  "{text}, from pieces {id_list(reader.fetched.map(piece => piece.share.index))}"
}

fn traffic(run: Simulation) -> Text {
  rounds = run.rounds.with_noun("round", "rounds")
  sent = run.network.sent.with_noun("message", "messages")
  "{rounds}, {sent}, {run.network.lost.with_commas()} lost, {run.forgeries.with_commas()} forged"
}

fn row(heading: Str, text: Str) -> Text { "{heading.pad_end(12)} {text}" }

fn short_hex(hash: [u8; 32]) -> Text { codec.hex(hash[..8]) }

fn id_list(ids: [NodeId]) -> Text { ids.sorted().map(id => "{id}").join(" ") }
