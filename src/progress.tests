// The built-in lies are only six. Here the liars say anything that they can sign, to anyone,
// between any two honest messages, and never stop.
import random
import ./cluster { exchange, hand }
import ./committee { Committee }
import ./conduct { Conduct }
import ./messages { Certificate, Message, Party }
import ./pieces { Answer }
import ./samples { From4To10Nodes, wipe_of }

const deeds = "the deeds to the house"
const reader_count = 2

type Siege {
  cluster: Cluster,
  liars: List<NodeId>,
  // The pieces that the liars can show: the upload's, and those of another file.
  stock: List<Piece>,
  rng: random.Rng,
}

fn Siege.new(committee: Committee, conduct: Conduct, seed: u64) -> Siege {
  var rng = random.new(seed)
  liars = rng.sample(committee.ids(), committee.max_liars())
  deliveries = conduct.deliveries(committee, liars, deeds, edit rng)
  stock = deliveries.map(delivery => delivery.piece) + pieces.pieces_of(committee, "a forgery")
  Siege { cluster: Cluster.new(committee, deliveries, liars, reader_count), liars, stock, rng }
}

fn Siege.any_message(edit self) -> Message {
  piece = @stock[@rng.below(@stock.size)]
  fingerprint = piece.manifest.fingerprint

  // One of these names is a stranger's.
  names = Committee { size: @cluster.committee.size + 1 }.ids()
  holders = @rng.sample(names, @rng.between(1, names.size))
  certificate = Frozen.of(Certificate { fingerprint, holders: Set.of(holders) })
  match @rng.below(7) {
    0 => :store(piece)
    1 => :ack(Ack { holder: holders[0], fingerprint })
    2 => :certified(certificate)
    3 => :noted
    4 => :ask
    5 => :fetch(certificate)
    else => :piece(piece)
  }
}

// The liars have their say first, and then the message is lost one time in four.
fn Siege.carry(edit self, envelope: Envelope) -> Message? {
  for _ in 0..5 {
    from = Party.node(@liars[@rng.below(@liars.size)])
    message = @any_message()
    _ = hand(edit @cluster, Envelope { from, to: envelope.to, message })
  }

  if @rng.below(4) == 0 { none } else { hand(edit @cluster, envelope) }
}

fn Siege.answers(self) -> List<Answer?> { @cluster.readers.map(reader => reader.answer) }

// The fingerprint that the uploader and each honest node has a certificate for.
fn Siege.certified(self) -> List<Fingerprint?> {
  nodes = @cluster.nodes.filter_map(place => place)
  nodes.map(node => node.certificate?.fingerprint) + [@cluster.uploader.certificate?.fingerprint]
}

fn Siege.play(edit self, max_rounds: Size) {
  for _ in 0..max_rounds {
    is_repairing = @cluster.nodes.any(place => place?.repair is not none)
    if not @answers().has(none) and not @certified().has(none) and not is_repairing { return }
    exchange(@cluster.outbox(), sent => @carry(sent))
  }
}

test "an upload to every node finishes, whatever the liars keep saying" (
  size: From4To10Nodes,
  is_honest: Bool,
  seed: u64,
) {
  var siege = Siege.new(Committee { size }, if is_honest { :honest } else { :inconsistent }, seed)
  siege.play(40)
  due: Answer = if is_honest { :file(copy deeds.bytes) } else { :invalid }
  expect siege.answers() == [due, due]
  expect siege.certified().all(fingerprint => fingerprint == siege.stock[0].manifest.fingerprint)
}

test "an upload that can't be rebuilt is never certified, whatever the liars keep saying" (
  size: From4To10Nodes,
  seed: u64,
) {
  var siege = Siege.new(Committee { size }, :short, seed)
  siege.play(5)
  expect siege.certified().all(fingerprint => fingerprint is none)
  expect siege.cluster.readers.all(reader => reader.certificate is none)
}

test "nodes that repair together get their own pieces back, whatever the liars keep saying" (
  size: From4To10Nodes,
  is_honest: Bool,
  seed: u64,
) {
  committee = Committee { size }
  var siege = Siege.new(committee, if is_honest { :honest } else { :inconsistent }, seed)
  siege.play(40)

  // As many disks die as the backup can bear.
  holders = committee.ids().filter(id => siege.cluster.nodes[id]?.piece is not none)
  wiped = siege.rng.sample(holders, holders.size - committee.pieces_needed())
  siege.cluster.begin(wipe_of(wiped))
  siege.cluster.begin(:repair)
  siege.play(40)
  for id, place in siege.cluster.nodes {
    some(node) = place else continue
    expect node.repair is none
    expect node.piece
      == if is_honest or (holders.has(id) and not wiped.has(id)) {
        some(siege.stock[id])
      } else {
        none
      }
  }

  // Then others die, so that the restore needs the rebuilt pieces.
  if is_honest {
    others = holders.filter(id => not wiped.has(id)).first_items(committee.max_liars())
    siege.cluster.begin(wipe_of(others))
  }

  siege.cluster.begin(:restore(2, :anywhere))
  siege.play(40)
  due: Answer = if is_honest { :file(copy deeds.bytes) } else { :invalid }
  expect siege.answers() == [due, due, due, due]
}
