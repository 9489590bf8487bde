import ./messages { Party }
import ./samples { Sample, four }

const diary = Sample.diary
const will = Sample.will

fn Cluster.send(edit self, from: Party, to: Party, message: Message) -> Message? {
  if @is_authentic(message) { @deliver(Envelope { from, to, message }) } else { none }
}

fn Cluster.store(edit self, sample: Sample, id: NodeId) {
  _ = @send(:uploader, :node(id), :store(sample.piece(id)))
}

// Runs a few rounds with nothing lost. The liars hear nothing and say nothing.
fn Cluster.settle(edit self) {
  for _ in 0..4 {
    for sent in @outbox() {
      if sent.to is :node(id) and @nodes[id] is none { continue }
      if @send(sent.from, sent.to, sent.message) is some(reply) {
        _ = @send(sent.to, sent.from, reply)
      }
    }
  }
}

test "a liar can sign anything in its own name, and nothing false in an honest node's" {
  var cluster = Cluster.new(four, [3], 0)
  for id in [0, 1] { cluster.store(diary, id) }
  expect cluster.is_authentic(will.ack(3))
  expect cluster.is_authentic(:certified(diary.certificate([0, 1, 3])))
  expect not cluster.is_authentic(will.ack(0))
  expect not cluster.is_authentic(diary.ack(4))
  expect not cluster.is_authentic(:certified(diary.certificate([0, 1, 2])))
  expect not cluster.is_authentic(:fetch(will.certificate([0, 1, 3])))
}

test "the honest nodes certify and serve an upload without the liar" {
  var cluster = Cluster.new(four, [3], 2)
  for id in 0..3 { cluster.store(diary, id) }
  cluster.settle()
  expect cluster.readers.all(reader => reader.answer == :file(copy diary.file.bytes))
}

test "a certificate that a liar shows to one reader reaches everyone" {
  var cluster = Cluster.new(four, [3], 2)
  for id in [0, 1] { cluster.store(diary, id) }
  cluster.settle()
  expect cluster.readers.all(reader => reader.certificate is none)

  certificate = diary.certificate([0, 1, 3])
  _ = cluster.send(:node(3), :reader(0), :certified(certificate))
  cluster.settle()
  for id in 0..3 { expect cluster.nodes[id]?.certificate == certificate }
  expect cluster.readers.all(reader => reader.answer == :file(copy diary.file.bytes))
}

test "two liars of four are enough to certify two files" {
  var cluster = Cluster.new(four, [2, 3], 0)
  for id, sample in Sample.all {
    cluster.store(sample, id)
    for liar in [2, 3] { _ = cluster.send(:node(liar), :node(id), sample.ack(liar)) }
    expect cluster.nodes[id]?.certificate == sample.certificate([id, 2, 3])
  }
}
