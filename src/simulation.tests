import ./committee { NodeId }
import ./liars { Lie }
import ./pieces { Answer }
import ./samples { UpTo10Nodes, forgers_file, wipe_of }

fn silent(ids: [NodeId]) -> List<Liar> { ids.map(id => Liar { id, lie: :silent }) }

const seven = Setup {
  committee: Committee { size: 7 },
  liars: silent([1, 4]),
  reader_count: 3,
  loss: 30,
  max_rounds: 300,
}

test "an honest upload comes back despite silent nodes and lost messages" (
  file: List<u8>,
  seed: u64,
) {
  simulation = run(seven, :honest, file, seed)
  expect simulation.is_finished()
  expect simulation.cluster.readers.all(reader => reader.answer == :file(file))
  expect simulation.forgeries == 0
}

test "an honest upload comes back despite every pair of lies" {
  setup = Setup {
    ..seven,
    liars: [Liar { id: 0, lie: each(Lie.all) }, Liar { id: 5, lie: each(Lie.all) }],
  }

  simulation = run(setup, :honest, "the truth", each(1, 2))
  expect simulation.is_finished()
  expect simulation.cluster.readers.all(reader => reader.answer == :file(copy "the truth".bytes))
  expect (simulation.forgeries > 0) == setup.liars.any(liar => liar.lie is :forger)
}

test "nothing is certified if every message is lost, or a third of the nodes are silent" {
  setup = each(Setup { ..seven, loss: 100 }, Setup { ..seven, liars: silent([0, 1, 2]) })
  simulation = run(setup, :honest, "lost", 1)
  expect simulation.rounds == 300
  expect simulation.cluster.uploader.certificate is none
  expect simulation.cluster.nodes.all(place => place is not some(node) or node.certificate is none)
  expect simulation.cluster.readers.all(reader => reader.answer is none)
}

// Two liars who sign anything, and so give a cheat its best chance.
const helpful = Setup {
  ..seven,
  liars: [Liar { id: 0, lie: :fickle }, Liar { id: 5, lie: :hollow }],
}

fn answers(conduct: Conduct, seed: u64) -> List<Answer?> {
  run(helpful, conduct, "a will", seed).cluster.readers.map(reader => reader.answer)
}

test "every reader finds an inconsistent upload invalid" (seed: u64) {
  expect answers(:inconsistent, seed) == [:invalid, :invalid, :invalid]
}

test "a stingy upload that's certified can be read from its few honest holders" (seed: u64) {
  expect answers(:stingy, seed).all(answer => answer == :file(copy "a will".bytes))
}

test "of two files sent as one upload, every reader gets the same" (seed: u64) {
  got = answers(:twofold, seed)
  expect got[0] is some(:file(file)) and (file == "a will".bytes or file == "a willP.S.".bytes)
  expect got.all(answer => answer == got[0])
}

test "too few pieces, or mislabeled ones, never get a certificate" {
  expect run(helpful, each(:short, :mislabeled), "a will", 1).certificates() == []
}

test "forgers can't get anyone a certificate for an upload that reached too few" (seed: u64) {
  liars = [Liar { id: 0, lie: :forger }, Liar { id: 5, lie: :forger }]
  simulation = run(Setup { ..seven, liars, max_rounds: 30 }, :short, "a will", seed)
  expect simulation.certificates() == [] and simulation.forgeries > 0
}

test "a seed repeats its run" {
  expect run(seven, :honest, "again", 5).network.sent
    == run(seven, :honest, "again", 5).network.sent
  expect run(seven, :honest, "again", 5).network.sent
    != run(seven, :honest, "again", 6).network.sent
}

test "a run with more rounds goes on from where the shorter one stopped" (seed: u64) {
  liars = [Liar { id: 0, lie: :forger }, Liar { id: 5, lie: :corrupt }]
  var continued = run(Setup { ..seven, liars, max_rounds: 2 }, :twofold, "again", seed)
  continued.play_round()
  longer = run(Setup { ..seven, liars, max_rounds: 3 }, :twofold, "again", seed)
  expect continued.network.in_flight == longer.network.in_flight
  expect continued.cluster.outbox() == longer.cluster.outbox()
}

// Any number of the nodes lie, in any way, and most messages are lost.
fn any_setup(size: UpTo10Nodes, edit dice: random.Rng) -> Setup {
  committee = Committee { size }
  ids = dice.sample(committee.ids(), dice.below(size / 2 + 1))
  Setup {
    committee,
    liars: ids.map(id => Liar { id, lie: Lie.all[dice.below(Lie.all.size)] }),
    reader_count: dice.below(2),
    loss: dice.between(50, 80),
    max_rounds: 150,
  }
}

// A model of when an upload ends: everyone is done, and no good piece is on its way to an honest
// node that has none. Unlike `is_finished`, it works that out from what's being sent.
fn should_end(state: Cluster) -> Bool {
  is_sending = state.outbox().any(
    sent => sent.from is :uploader
      and sent.message is :store(piece)
      and piece.matches_label(state.committee)
      and sent.to is :node(id)
      and state.nodes[id] is some(node)
      and node.piece is none
  )

  not is_sending
    and state.uploader.certificate is not none
    and state.nodes.all(place => place is none or place?.certificate is not none)
    and state.readers.all(reader => reader.answer is not none)
}

test "any upload ends as soon as everyone is done and no good piece is on its way, and no sooner" (
  size: UpTo10Nodes,
  seed: u64,
) {
  var dice = random.new(seed)
  for conduct in Conduct.all {
    setup = any_setup(size, edit dice)
    var stepped = run(Setup { ..setup, max_rounds: 0 }, conduct, "a will", seed)
    while not should_end(stepped.cluster) and stepped.rounds < setup.max_rounds {
      stepped.play_round()
    }

    whole = run(setup, conduct, "a will", seed)
    expect whole.rounds == stepped.rounds and whole.is_finished() == should_end(stepped.cluster)
  }
}

// The pieces that each of two new readers uses, or none if it doesn't finish.
fn Simulation.restore_near(edit self, ids: [NodeId], max_rounds: Size) -> List<Set<NodeId>?> {
  _ = @play_step(:restore(2, :near(Set.of(ids))), max_rounds)
  @cluster.readers.last_items(2).map(reader => {
    reader.answer.map(_ => Set.of(reader.fetched.map(piece => piece.share.index)))
  })
}

test "a liar nearby only delays a restore, which fetches from afar just if the liar doesn't serve it" {
  lie = each(Lie.all)
  file = each("a will", forgers_file)
  var simulation = run(Setup { ..seven, liars: [Liar { id: 0, lie }] }, :honest, file, each(1, 2))
  serves = lie is :fickle or (lie is :forger and file != "a will")
  expect simulation.cluster.nodes[1..3].all(place => place?.piece is not none)
  for used in simulation.restore_near([0, 1, 2], 300) {
    expect used is some(ids) and ids.has(1) and ids.has(2) and ids.has(0) == serves
  }

  expect simulation.cluster.readers.all(reader => reader.answer == :file(copy file.bytes))
}

test "however many messages are lost, nothing is fetched from afar that's to be had nearby" {
  var simulation = run(Setup { ..helpful, loss: 90, max_rounds: 9000 }, :honest, "far", each(1, 2))
  near = [NodeId(1), 2, 3]
  expect near.all(id => simulation.cluster.nodes[id]?.piece is not none)
  simulation.network.clear()
  simulation.cluster.begin(:restore(2, :near(Set.of(near))))
  for _ in 0..3000 {
    simulation.play_round()
    expect simulation.network.in_flight.all(
      sent => sent.message is not :fetch(_) or (sent.to is :node(id) and near.has(id))
    )
  }

  expect simulation.is_finished()
}

// The nodes that each reader will ask for a piece in the next round.
fn Simulation.fetches(edit self) -> List<List<NodeId>> {
  @time_out_readers()
  var asked = List.filled(@cluster.readers.size, List<NodeId>())
  for sent in @cluster.outbox() {
    if sent.from is :reader(reader) and sent.to is :node(id) and sent.message is :fetch(_) {
      asked[reader].push(id)
    }
  }

  asked
}

test "a reader that lacks one piece asks one far node for it, of the 170 that there are" {
  setup = Setup { ..seven, committee: Committee { size: 256 }, liars: [], reader_count: 0, loss: 0 }
  var simulation = run(setup, :honest, "far", 1)
  _ = simulation.play_step(wipe_of([0]), 0)
  near = List.filled_by(86, id => NodeId(id))
  _ = simulation.play_step(:restore(1, :near(Set.of(near))), 0)

  var asked = Set<NodeId>()
  while not simulation.is_finished() {
    asked.extend(simulation.fetches()[0].filter(id => not near.has(id)))
    simulation.play_round()
  }

  expect asked == Set.of([NodeId(86)])
}

test "no reader asks more far nodes in a round than it lacks pieces, or any until it has all that's nearby" (
  size: UpTo10Nodes,
  seed: u64,
) {
  var dice = random.new(seed)
  for conduct in Conduct.all {
    setup = Setup { ..any_setup(size, edit dice), reader_count: 0 }
    var simulation = run(setup, conduct, "a will", seed)
    if not simulation.is_finished() { continue }

    ids = setup.committee.ids()
    needed = setup.committee.pieces_needed()
    wiped = dice.sample(ids, dice.below(size / 2 + 1))
    near = dice.sample(ids, needed)
    _ = simulation.play_step(wipe_of(wiped), 0)
    _ = simulation.play_step(:restore(2, :near(Set.of(near))), 0)

    // How many pieces each reader had from nearby, if and when it first asked a far node.
    var from_nearby = Map<Int, Int>()
    while not simulation.is_finished() and simulation.rounds < setup.max_rounds {
      for id, asked in simulation.fetches() {
        fetched = simulation.cluster.readers[id].fetched
        far_count = asked.count(index => not near.has(index))
        expect far_count <= needed - fetched.size

        near_count = fetched.count(piece => near.has(piece.share.index))
        if far_count > 0 { _ = from_nearby.get_or_insert(id, near_count) }
        expect from_nearby.get(id) is not some(earlier) or earlier == near_count
      }

      simulation.play_round()
    }
  }
}
