// The faulty nodes. They act as one gang, so they share what they hear and sign for each other.
import random
import ./committee { Committee, NodeId }
import ./erasure { Share }
import ./messages { Ack, Certificate, Envelope, Message, Party }
import ./pieces { Fingerprint, Piece }

pub type Lie =
  | silent  // says nothing
  | hollow  // acknowledges anything, and serves nothing
  | corrupt  // acknowledges anything, and serves damaged pieces
  | fickle  // acknowledges anything, and serves whichever upload a reader believes in
  | sly  // keeps its signature from the nodes, and shows a certificate to the first reader alone
  | forger  // pushes a made-up file, and forges signatures and certificates for it and the real one

pub data Liar { id: NodeId, lie: Lie }

const made_up_file = "Send the ransom to the usual account."

pub type Gang {
  pub readonly committee: Committee,
  pub readonly lies: Map<NodeId, Lie>,
  rng: random.Rng,
  made_up: List<Piece>,
  // The versions of its piece that each liar has to choose from when it serves one.
  kept: Map<(NodeId, Fingerprint), List<Piece>> = Map(),
  overheard: Map<Fingerprint, Set<NodeId>> = Map(),
}
  claim @made_up.size == @committee.size
  claim every method { @is_same_gang(old self) }

pub spec fn Gang.is_same_gang(self, other: Gang) -> Bool {
  @committee == other.committee
    and identical(@lies, other.lies)
    and identical(@made_up, other.made_up)
}

pub spec fn Gang.is_small(self) -> Bool { @lies.size <= @committee.max_liars() }

// Whether `could_sign` allows for this acknowledgment. It's only meant to for a small gang.
pub spec fn Gang.foresees_ack(self, ack: Ack, has_reader: Bool) -> Bool {
  not @is_small()
    or not @lies.has(ack.holder)
    or @could_sign(ack.holder, ack.fingerprint, has_reader)
}

// A certificate may have other signatures if it's too short, or if it has every honest node's too.
pub spec fn Gang.foresees_certificate(self, certificate: Certificate, has_reader: Bool) -> Bool {
  not certificate.has_quorum(@committee)
    or (every id in 0..@committee.size { certificate.holders.has(id) })
    or every ack: Ack {
      if certificate.includes(ack) { @foresees_ack(ack, has_reader) }
    }
}

pub spec fn Gang.foresees(self, message: Message, has_reader: Bool) -> Bool {
  match message {
    :ack(ack) => @foresees_ack(ack, has_reader)
    :certified(certificate) | :fetch(certificate) =>
      @foresees_certificate(certificate.value, has_reader)
    :store(_) | :noted | :ask | :piece(_) => true
  }
}

pub fn Gang.new(committee: Committee, liars: [Liar], take rng: random.Rng) -> Gang {
  lies = Map.of(liars, liar => (liar.id, liar.lie))
  Gang { committee, lies, rng, made_up: pieces.pieces_of(committee, made_up_file) }
}

// Handles a message to one of the liars, and returns its reply.
pub fn Gang.receive(edit self, id: NodeId, from: Party, message: Message) -> Message? {
  // It hashes a piece only when it first gets it.
  claim if @kept.size == old @kept.size { pieces.label_of never called }

  claim if result is some(reply) {
    @foresees(reply, true) and (from is :reader(_) or @foresees(reply, false))
  }

  lie = @lies.get(id) else panic("only a liar's messages come to the gang")
  match message {
    :store(piece) => {
      @keep(id, lie, piece)
      endorsement(id, lie, piece.manifest.fingerprint)
    }
    :ack(ack) => {
      @overheard.get_or_insert(ack.fingerprint, Set()).add(ack.holder)
      endorsement(id, lie, ack.fingerprint)
    }
    :ask => match lie {
      :sly if from == :reader(0) => :certified(try @secret_certificate())
      :forger => :certified(@false_certificate())
      else => none
    }
    :fetch(certificate) => :piece(try @serve(id, lie, certificate.fingerprint))
    :certified(_) | :noted | :piece(_) => none
  }
}

// What the forgers send to the honest nodes in each round.
pub fn Gang.outbox(edit self) -> List<Envelope> {
  // Even a forger sends under its own name.
  claim every sent in result { sent.from is :node(id) and @lies.has(id) }
  claim every sent in result { @foresees(sent.message, false) }

  var envelopes = List<Envelope>()
  for forger in @committee.ids().filter(id => @lies.get(id) == :forger) {
    for victim in @committee.ids().filter(id => not @lies.has(id)) {
      envelopes.push(Envelope { from: :node(forger), to: :node(victim), message: @forgery(victim) })
    }
  }

  envelopes
}

// Whether this liar's signature counts toward a certificate for this fingerprint.
pub fn Gang.could_sign(self, id: NodeId, fingerprint: Fingerprint, has_reader: Bool) -> Bool {
  if @lies.get(id) is some(:hollow | :corrupt | :fickle) { return true }

  // A sly liar signs for the whole gang, but only to a reader.
  if has_reader and @has_liar(:sly) { return true }

  // So does a forger for its made-up file, which someone may really upload. That only counts where
  // rule 7 in NOTES.md needs it to.
  @has_liar(:forger)
    and fingerprint == @made_up[0].manifest.fingerprint
    and @lies.size <= @committee.max_liars()
}

// Whether a reader who keeps asking this liar would get its true piece of this upload.
pub fn Gang.would_serve(self, id: NodeId, fingerprint: Fingerprint) -> Bool {
  piece = match @lies.get(id) {
    some(:fickle) => @kept.get((id, fingerprint))?.first() else return false
    some(:forger) => @made_up[id]  // Someone may really have uploaded the made-up file.
    some(:silent | :hollow | :corrupt | :sly) | none => return false
  }

  piece.is_labeled_for(@committee, fingerprint)
}

fn Gang.has_liar(self, lie: Lie) -> Bool { @lies.any((_, told) => told == lie) }

// A liar tells each listener what it wants to hear, so it may sign for several fingerprints.
fn endorsement(id: NodeId, lie: Lie, fingerprint: Fingerprint) -> Message? {
  match lie {
    :hollow | :corrupt | :fickle => :ack(Ack { holder: id, fingerprint })
    :silent | :sly | :forger => none
  }
}

fn Gang.keep(edit self, id: NodeId, lie: Lie, piece: Piece) {
  key = (id, piece.manifest.fingerprint)
  if @kept.has(key) { return }
  @kept[key] = if lie is :corrupt { @damaged(piece) } else { [piece] }
}

fn Gang.serve(edit self, id: NodeId, lie: Lie, fingerprint: Fingerprint) -> Piece? {
  match lie {
    :silent | :hollow | :sly => none
    :fickle | :corrupt => @rng.choice(try @kept.get((id, fingerprint)))
    :forger => @made_up[id]
  }
}

fn Gang.damaged(edit self, piece: Piece) -> List<Piece> {
  var bytes = copy piece.share.bytes.value
  bytes[@rng.below(bytes.size)] ^= 0xff
  mislabeled = piece.with_share(Share { ..piece.share, bytes: Frozen.of(bytes) })

  // The second matches its label, but the labels aren't the uploader's.
  [mislabeled, mislabeled.relabeled()]
}

// A true certificate, made of overheard acknowledgments and the gang's own.
fn Gang.secret_certificate(self) -> Frozen<Certificate>? {
  for fingerprint, signers in @overheard {
    certificate = Certificate { fingerprint, holders: Set.of(@lies.keys()).union(signers) }
    if certificate.has_quorum(@committee) { return Frozen.of(certificate) }
  }

  none
}

// What to forge for next: the made-up file, or an upload that the gang has heard of.
fn Gang.target(edit self) -> Fingerprint {
  targets = [@made_up[0].manifest.fingerprint] + @overheard.keys()
  targets[@rng.below(targets.size)]
}

// It has either everyone's name, or only real signatures and too few of them.
fn Gang.false_certificate(edit self) -> Frozen<Certificate> {
  claim @foresees_certificate(result.value, false)

  fingerprint = @target()
  holders = if @rng.below(2) == 0 { @nearly_a_quorum(fingerprint) } else { @committee.ids() }
  certificate = Certificate { fingerprint, holders: Set.of(holders) }
  proof quorum_needs_names(certificate, @committee, holders)
  Frozen.of(certificate)
}

// The whole gang, and as many of the honest signers as will still leave it short.
fn Gang.nearly_a_quorum(self, fingerprint: Fingerprint) -> List<NodeId> {
  claim if @is_small() { result.size < @committee.quorum() }

  honest = (@overheard.get(fingerprint)?.keys() else []).filter(id => not @lies.has(id))
  @lies.keys() + honest.first_items(max(@committee.quorum() - 1 - @lies.size, 0))
}

// The gang's own signature on a real upload would be no forgery, and would help to certify it.
fn Gang.false_ack(edit self) -> Ack {
  holder = @rng.below(@committee.size)
  fingerprint = if @lies.has(holder) { @made_up[0].manifest.fingerprint } else { @target() }
  Ack { holder, fingerprint }
}

fn Gang.forgery(edit self, victim: NodeId) -> Message {
  claim if @has_liar(:forger) { @foresees(result, false) }

  match @rng.below(3) {
    0 => :store(@made_up[victim])
    1 => :ack(@false_ack())
    else => :certified(@false_certificate())
  }
}

proof fn quorum_needs_names(certificate: Certificate, committee: Committee, names: [NodeId]) {
  require every id: NodeId {
    if certificate.holders.has(id) { names.has(id) }
  }

  claim if certificate.has_quorum(committee) { names.size >= committee.quorum() }

  pigeonhole(
    range_list(0, committee.size).filter(id => certificate.holders.has(id)),
    id => id,
    names.map(id => Int(id)),
  )
}
