import ./samples { Sample, four }

const diary = Sample.diary

// Node 3 lies, and has been given its piece.
fn gang_of_one(lie: Lie) -> Gang {
  var gang = Gang.new(four, [Liar { id: 3, lie }], random.new(1))
  _ = gang.receive(3, :uploader, :store(diary.piece(3)))
  gang
}

fn Gang.fetch(edit self) -> Message? {
  @receive(3, :reader(0), :fetch(diary.certificate([0, 1, 3])))
}

test "a hollow node signs for two files, and serves neither" {
  var gang = gang_of_one(:hollow)
  for sample in Sample.all {
    expect gang.receive(3, :node(0), sample.ack(0)) == sample.ack(3)
  }

  expect gang.fetch() is none
}

test "a corrupt node serves wrong bytes, under the true labels and under its own" {
  var gang = gang_of_one(:corrupt), matches = Set<Bool>()
  for _ in 0..20 {
    some(:piece(piece)) = gang.fetch() else panic("it serves a piece")
    expect piece.share != diary.piece(3).share
    matches.add(piece.matches_label(four))
  }

  expect matches.size == 2
}

test "a sly node completes a certificate for the first reader alone" {
  var gang = gang_of_one(:sly)
  for id in [0, 1] { expect gang.receive(3, :node(id), diary.ack(id)) is none }
  expect gang.receive(3, :reader(1), :ask) is none
  expect gang.receive(3, :reader(0), :ask) == :certified(diary.certificate([0, 1, 3]))
}

test "a forger pesters every honest node" {
  var gang = gang_of_one(:forger)
  expect gang.outbox().map(sent => sent.to) == [:node(0), :node(1), :node(2)]
}

test "a forger offers the uploader false certificates for its own file too" {
  var gang = gang_of_one(:forger), offered = Set<(Bool, List<NodeId>)>()
  for id in 0..3 { _ = gang.receive(3, :node(id), diary.ack(id)) }
  for _ in 0..40 {
    some(:certified(certificate)) = gang.receive(3, :uploader, :ask) else panic("it answers")
    offered.add(
      (certificate.fingerprint == diary.fingerprint(), certificate.holders.keys().sorted())
    )
  }

  expected: List<(Bool, List<NodeId>)> = [
    (true, [0, 3]),
    (true, [0, 1, 2, 3]),
    (false, [3]),
    (false, [0, 1, 2, 3]),
  ]
  expect offered == Set.of(expected)
}

test "a forger never lends the gang's signature to a real upload's acknowledgments" {
  var gang = gang_of_one(:forger)
  _ = gang.receive(3, :node(0), diary.ack(0))
  forged = List.filled_by(200, _ => gang.forgery(0))
  expect forged.has(diary.ack(1)) and not forged.has(diary.ack(3))
}
