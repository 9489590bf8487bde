// Runs one upload over the simulated network, round by round. The readers start at once, so they
// race with the upload. The later steps are then played in the same way, one at a time.
// The readers' timeouts are in src/timeouts.stet.
part timeouts

import random
import ./cluster { Cluster }
import ./committee { Committee, NodeId }
import ./conduct { Conduct }
import ./liars { Gang, Liar }
import ./messages { Ack, Certificate, Envelope, Message }
import ./network { Network, Percent }
import ./node { Node }
import ./pieces { Fingerprint }
import ./reader { Reader, ReaderCount }
import ./steps { Step }
import ./uploader

pub data Setup {
  committee: Committee,
  liars: List<Liar>,
  reader_count: ReaderCount,
  loss: Percent,
  max_rounds: Size,
  // What follows each upload that's certified.
  steps: List<Step> = [],
}

pub type Simulation {
  pub readonly cluster: Cluster,
  pub readonly gang: Gang,
  pub readonly network: Network,
  // The rounds of the upload, or else of the latest step.
  pub readonly rounds: Int = 0,
  // The messages that were refused for a forged signature.
  pub readonly forgeries: Int = 0,
}
  claim every id, place in @cluster.nodes { (place is none) == @gang.lies.has(id) }
  // Nobody sends a piece in the uploader's name, or notes a certificate in an honest node's.
  claim every sent in @network.in_flight { @cluster.could_have_sent(sent.from, sent.message) }
  // No liar's signature gets about unless `signers.could_be_certified` allows for it.
  claim @gang.committee == @cluster.committee
  claim every sent in @network.in_flight { @foresees(sent) }
  claim every ack: Ack {
    if @cluster.has_counted(ack) { @gang.foresees_ack(ack, @cluster.readers.size > 0) }
  }
  claim every certificate: Certificate {
    if @cluster.has_accepted(certificate) {
      @gang.foresees_certificate(certificate, @cluster.readers.size > 0)
    }
  }
  claim every method except [play_step] { @follows(old self) }

// Whether this could be the same run, after more rounds.
pub spec fn Simulation.follows(self, earlier: Simulation) -> Bool {
  @cluster.committee == earlier.cluster.committee
    and @cluster.has_kept(earlier.cluster)
    and @gang.is_same_gang(earlier.gang)
}

spec fn Simulation.foresees(self, sent: Envelope) -> Bool {
  has_reader = @cluster.readers.size > 0
  @gang.foresees(sent.message, has_reader) and (has_reader or sent.from is not :reader(_))
}

// Runs until everyone honest is done, or the rounds run out. The same seed gives the same run.
pub fn run(setup: Setup, conduct: Conduct, file: [u8], seed: u64) -> Simulation {
  claim result.cluster.is_finished() or result.rounds >= setup.max_rounds
  claim result.cluster.committee == setup.committee and result.cluster.is_uploading
  claim if 3 * setup.liars.size < setup.committee.size { result.gang.is_small() }
  claim every id, place in result.cluster.nodes {
    (place is none) == setup.liars.any(liar => liar.id == id)
  }

  claim if conduct is :honest {
    uploader.are_honest(result.cluster.uploader.deliveries, setup.committee, file)
  }

  // Rule 11: if an honest upload finishes, every honest node holds its piece of the file.
  claim if conduct is :honest and result.cluster.is_finished() {
    every place in result.cluster.nodes {
      if place is some(node) {
        node.holds(pieces.manifest_of(setup.committee, file).fingerprint)
      }
    }
  }

  liar_ids = setup.liars.map(liar => liar.id)
  var rng = random.stream(seed, 2)
  deliveries = conduct.deliveries(setup.committee, liar_ids, file, edit rng)
  var simulation = Simulation {
    cluster: Cluster.new(setup.committee, deliveries, liar_ids, setup.reader_count),
    gang: Gang.new(setup.committee, setup.liars, random.stream(seed, 0)),
    network: Network.new(random.stream(seed, 1), setup.loss),
  }

  simulation.play_rounds(setup.max_rounds)
  simulation
}

// How many honest nodes held their piece of the certified upload, on each side of a step.
pub data Holders { at_start: Int, at_end: Int }

// Takes a later step, which has rounds of its own.
pub fn Simulation.play_step(edit self, step: Step, max_rounds: Size) -> Holders {
  claim @cluster.continues(old @cluster)
  claim if step is not :wipe(_) { @cluster.has_only_rebuilt(old @cluster) }
  claim @cluster.is_finished() or @rounds >= max_rounds
  claim @cluster.uploader.certificate is some(certificate)
    and result.at_end == @cluster.honest_holders(certificate.fingerprint)
  claim never uses Reader.time_out except [Simulation.time_out_readers]

  at_start = @cluster.certified_holders()
  @network.clear()
  @cluster.begin(step)
  @rounds = 0
  @play_rounds(max_rounds)
  Holders { at_start, at_end: @cluster.certified_holders() }
}

fn Simulation.play_rounds(edit self, max_rounds: Size) {
  claim @cluster.is_finished() or @rounds >= max_rounds

  while not @is_finished() and @rounds < max_rounds { @play_round() }
}

fn Simulation.play_round(edit self) {
  claim Simulation.send_outboxes called
  claim any Network.arrivals(_) returned arrived {
    any Simulation.deliver_all(_, given) returned _ { identical(given, arrived) }
  }

  // Messages are repeated in every round, so a piece mustn't be hashed each time that it's sent.
  // These three claim that they hash only once for each answer, and for each piece that they keep.
  claim never uses pieces.label_of except [Reader.receive, Node.continue_repair, Gang.receive]

  @rounds += 1
  @time_out_readers()
  @send_outboxes()
  @deliver_all(@network.arrivals())
}

fn Simulation.send_outboxes(edit self) {
  // All that the honest parties have to send is given to the network.
  claim every envelope: Envelope {
    if (old @cluster).must_send(envelope) {
      any Network.send(_, sent) returned _ { identical(sent, envelope) }
    }
  }

  for envelope in @cluster.outbox() + @gang.outbox() { @network.send(envelope) }
}

fn Simulation.deliver_all(edit self, arrivals: [Envelope]) {
  proved require every sent in arrivals { @cluster.could_have_sent(sent.from, sent.message) }
  proved require every sent in arrivals { @foresees(sent) }

  // Each is delivered, and each reply is sent back to its sender.
  claim every envelope in arrivals {
    any Simulation.deliver(_, given) returned _ { identical(given, envelope) }
  }

  claim after Simulation.deliver(_, given) returned answer {
    if answer is some(reply) {
      any Network.send(_, sent) returned _ {
        sent.from == given.to and sent.to == given.from and identical(sent.message, reply)
      }
    }
  }

  for envelope in arrivals {
    invariant @follows(old self)

    if @deliver(envelope) is some(reply) {
      @network.send(Envelope { from: envelope.to, to: envelope.from, message: reply })
    }
  }
}

// Hands a message to whoever it's for, and returns the reply.
fn Simulation.deliver(edit self, envelope: Envelope) -> Message? {
  proved require @cluster.could_have_sent(envelope.from, envelope.message), @foresees(envelope)
  claim if result is some(reply) {
    envelope.to is :node(_) and @gang.foresees(reply, @cluster.readers.size > 0)
  }

  claim if result is some(reply) { @cluster.could_have_sent(envelope.to, reply) }
  claim every sent: Envelope {
    if (old @cluster).could_have_sent(sent.from, sent.message) {
      @cluster.could_have_sent(sent.from, sent.message)
    }
  }

  // Only a forgery is dropped.
  claim if (old @cluster).is_authentic(envelope.message) {
    @cluster.has_heard(envelope)
      and (@cluster.reply_to(envelope) is none or identical(result, @cluster.reply_to(envelope)))
  }

  if not @cluster.is_authentic(envelope.message) {
    @forgeries += 1
    return none
  }

  match envelope.to {
    :node(id) if @cluster.nodes[id] is none => @gang.receive(id, envelope.from, envelope.message)
    :uploader | :node(_) | :reader(_) => @cluster.deliver(envelope)
  }
}

// Whether the upload is finished, or else the latest step.
pub fn Simulation.is_finished(self) -> Bool {
  claim result == @cluster.is_finished()

  if @cluster.is_uploading { @is_upload_finished() } else { @is_step_finished() }
}

fn Simulation.is_upload_finished(self) -> Bool {
  @cluster.uploader.certificate is not none
    and @have_pieces_arrived()
    and @cluster.nodes.all(place => place is not some(node) or node.certificate is not none)
    and @have_readers_answered()
}

fn Simulation.is_step_finished(self) -> Bool {
  @cluster.nodes.all(place => place?.repair is none) and @have_readers_answered()
}

// A quorum can certify while a piece is still on its way to another honest node. The upload waits
// for that piece too, or the backup would bear one dead disk fewer.
fn Simulation.have_pieces_arrived(self) -> Bool {
  @cluster.uploader.unacknowledged.all(sent => not @cluster.awaits(sent))
}

fn Simulation.have_readers_answered(self) -> Bool {
  @cluster.readers.all(reader => reader.answer is not none)
}

// Every certificate that the uploader, an honest node or a reader has accepted, in that order.
pub fn Simulation.certificates(self) -> List<Frozen<Certificate>> {
  claim every certificate: Certificate {
    @cluster.has_accepted(certificate)
      == any listed in result { identical(listed.value, certificate) }
  }

  [@cluster.uploader.certificate].filter_map(certificate => certificate)
    + @cluster.nodes.filter_map(place => place?.certificate)
    + @cluster.readers.filter_map(reader => reader.certificate)
}
