import ./pieces
import ./samples { Sample, four, wipe_of }

const diary = Sample.diary
const will = Sample.will

// The uploader has both samples to hand out.
fn cluster_of(liars: [NodeId], reader_count: Size) -> Cluster {
  uploaded = Sample.all.flat_map(sample => pieces.pieces_of(four, sample.file))
  Cluster.new(four, uploader.deliveries_of(uploaded), liars, reader_count)
}

// Delivers a message, unless it's forged or for a liar, and returns the reply.
pub fn hand(edit cluster: Cluster, envelope: Envelope) -> Message? {
  if envelope.to is :node(id) and cluster.nodes[id] is none { return none }
  if cluster.is_authentic(envelope.message) { cluster.deliver(envelope) } else { none }
}

// Plays a round with no network: `carry` takes each message, and then takes its reply straight
// back.
pub fn exchange(outbox: [Envelope], carry: fn(Envelope) -> Message?) {
  for sent in outbox {
    if carry(sent) is some(reply) {
      _ = carry(Envelope { from: sent.to, to: sent.from, message: reply })
    }
  }
}

fn Cluster.send(edit self, from: Party, to: Party, message: Message) -> Message? {
  hand(edit self, Envelope { from, to, message })
}

fn Cluster.store(edit self, sample: Sample, id: NodeId) {
  _ = @send(:uploader, :node(id), :store(sample.piece(id)))
}

// Runs a few rounds in which only the uploader's pieces are lost, so that a test can choose who
// gets one. The liars hear nothing and say nothing.
fn Cluster.settle(edit self) {
  for _ in 0..4 {
    exchange(@outbox().filter(sent => sent.message is not :store(_)), sent => hand(edit self, sent))
  }
}

test "a liar can sign anything in its own name, and nothing false in an honest node's" {
  var cluster = cluster_of([3], 0)
  for id in [0, 1] { cluster.store(diary, id) }
  expect cluster.is_authentic(will.ack(3))
  expect cluster.is_authentic(:certified(diary.certificate([0, 1, 3])))
  expect not cluster.is_authentic(will.ack(0))
  expect not cluster.is_authentic(diary.ack(4))
  expect not cluster.is_authentic(:certified(diary.certificate([0, 1, 2])))
  expect not cluster.is_authentic(:fetch(will.certificate([0, 1, 3])))
}

test "the honest nodes certify and serve an upload without the liar" {
  var cluster = cluster_of([3], 2)
  for id in 0..3 { cluster.store(diary, id) }
  cluster.settle()
  expect cluster.readers.all(reader => reader.answer == :file(copy diary.file.bytes))
}

test "a certificate that a liar shows to one reader reaches everyone" {
  var cluster = cluster_of([3], 2)
  for id in [0, 1] { cluster.store(diary, id) }
  cluster.settle()
  expect cluster.readers.all(reader => reader.certificate is none)

  certificate = diary.certificate([0, 1, 3])
  _ = cluster.send(:node(3), :reader(0), :certified(certificate))
  cluster.settle()
  for id in 0..3 { expect cluster.nodes[id]?.certificate == certificate }
  expect cluster.readers.all(reader => reader.answer == :file(copy diary.file.bytes))
}

test "two liars of four are enough to certify two files" {
  var cluster = cluster_of([2, 3], 0)
  for id, sample in Sample.all {
    cluster.store(sample, id)
    for liar in [2, 3] { _ = cluster.send(:node(liar), :node(id), sample.ack(liar)) }
    expect cluster.nodes[id]?.certificate == sample.certificate([id, 2, 3])
  }
}

test "the uploader takes no forged or short certificate for its own file, and then a true one" {
  var cluster = cluster_of([3], 0)
  cluster.store(diary, 0)
  for certificate in [diary.certificate([0, 1, 3]), diary.certificate([0, 3])] {
    _ = cluster.send(:node(3), :uploader, :certified(certificate))
    expect cluster.uploader.certificate is none
  }

  cluster.store(diary, 1)
  _ = cluster.send(:node(3), :uploader, :certified(diary.certificate([0, 1, 3])))
  expect cluster.uploader.certificate == diary.certificate([0, 1, 3])
}

// Nodes 0 and 1 have the diary, which the liar 3 has helped them to certify. Node 2 has the will.
fn split_cluster() -> Cluster {
  var cluster = cluster_of([3], 1)
  for id, sample in [diary, diary, will] { cluster.store(sample, id) }
  _ = cluster.send(:node(3), :reader(0), :certified(diary.certificate([0, 1, 3])))
  cluster.settle()
  cluster
}

test "a wipe takes the named nodes' pieces and certificates, but their signatures stand" {
  var cluster = split_cluster()
  cluster.begin(wipe_of([1, 2, 3]))
  expect cluster.nodes.map(place => place?.piece) == [diary.piece(0), none, none, none]
  expect cluster.nodes.map(place => place?.certificate is not none) == [true, false, false, false]
  expect cluster.is_authentic(:certified(diary.certificate([0, 1, 3])))
  expect not cluster.is_authentic(will.ack(1))
}

test "the uploader says nothing once a later step has begun" {
  var cluster = split_cluster()
  expect cluster.outbox().any(sent => sent.from is :uploader)
  cluster.begin(wipe_of([3]))
  expect not cluster.outbox().any(sent => sent.from is :uploader)
}
