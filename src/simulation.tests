import ./committee { NodeId }
import ./liars { Lie }

fn silent(ids: [NodeId]) -> List<Liar> { ids.map(id => Liar { id, lie: :silent }) }

const seven = Setup {
  committee: Committee { size: 7 },
  liars: silent([1, 4]),
  reader_count: 3,
  loss: 30,
  max_rounds: 300,
}

test "an honest upload comes back despite silent nodes and lost messages" (
  file: List<u8>,
  seed: u64,
) {
  simulation = run(seven, file, seed)
  expect simulation.is_finished()
  expect simulation.cluster.readers.all(reader => reader.answer == :file(file))
  expect simulation.forgeries == 0
}

test "an honest upload comes back despite every pair of lies" {
  setup = Setup {
    ..seven,
    liars: [Liar { id: 0, lie: each(Lie.all) }, Liar { id: 5, lie: each(Lie.all) }],
  }

  simulation = run(setup, "the truth", each(1, 2))
  expect simulation.is_finished()
  expect simulation.cluster.readers.all(reader => reader.answer == :file(copy "the truth".bytes))
  expect (simulation.forgeries > 0) == setup.liars.any(liar => liar.lie is :forger)
}

test "nothing is certified if every message is lost, or a third of the nodes are silent" {
  setup = each(Setup { ..seven, loss: 100 }, Setup { ..seven, liars: silent([0, 1, 2]) })
  simulation = run(setup, "lost", 1)
  expect simulation.rounds == 300
  expect simulation.uploader.certificate is none
  expect simulation.cluster.nodes.all(place => place is not some(node) or node.certificate is none)
  expect simulation.cluster.readers.all(reader => reader.answer is none)
}

test "a seed repeats its run" {
  expect run(seven, "again", 5).network.sent == run(seven, "again", 5).network.sent
  expect run(seven, "again", 5).network.sent != run(seven, "again", 6).network.sent
}
