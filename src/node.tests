import ./samples { Sample, four }

const diary = Sample.diary
const will = Sample.will

fn holder() -> Node {
  var node = Node.new(four, 0)
  _ = node.receive(:uploader, :store(diary.piece(0)))
  node
}

fn Node.hear_ack(edit self, sample: Sample, holder: NodeId) {
  _ = @receive(:node(holder), sample.ack(holder))
}

fn Node.sends(self) -> List<(Party, Message)> { @outbox().map(sent => (sent.to, sent.message)) }

test "a node acknowledges its piece to the uploader and the other nodes" {
  var node = Node.new(four, 0)
  expect node.sends() == []
  ack = diary.ack(0)
  expect node.receive(:uploader, :store(diary.piece(0))) == ack
  expect node.sends() == [(:node(1), ack), (:node(2), ack), (:node(3), ack)]
}

test "a node refuses a damaged piece, another node's, and one that isn't from the uploader" {
  var node = Node.new(four, 0)
  expect node.receive(:uploader, :store(diary.damaged_piece(0))) is none
  expect node.receive(:uploader, :store(diary.piece(1))) is none
  expect node.receive(:node(3), :store(diary.piece(0))) is none
  expect node.piece is none
}

test "a second piece gets the acknowledgment of the first" {
  var node = holder()
  expect node.receive(:uploader, :store(will.piece(0))) == diary.ack(0)
  expect node.piece == diary.piece(0)
}

test "repeats, strangers and other fingerprints don't count toward a certificate" {
  var node = holder()
  for id in [1, 1, 1, 9] { node.hear_ack(diary, id) }
  node.hear_ack(will, 2)
  expect node.certificate is none
  node.hear_ack(diary, 3)
  expect node.certificate == diary.certificate([0, 1, 3])
}

test "a node keeps the acknowledgments that it has, whatever a liar says in between" {
  var node = holder()
  node.hear_ack(diary, 1)
  short = will.certificate([3])
  lie: Message = each(
    :noted,
    :ask,
    will.ack(3),
    :certified(short),
    :fetch(short),
    :store(will.piece(0)),
    :piece(will.piece(3)),
  )
  _ = node.receive(:node(3), lie)
  node.hear_ack(diary, 2)
  expect node.certificate == diary.certificate([0, 1, 2])
  expect node.sends().has((:node(1), :certified(diary.certificate([0, 1, 2]))))
}

test "a node adopts a certificate only if it has a quorum" {
  var node = Node.new(four, 0)
  expect node.receive(:node(3), :certified(diary.certificate([2, 3, 4, 5]))) is none
  expect node.receive(:reader(0), :ask) is none
  certificate = diary.certificate([1, 2, 3])
  expect node.receive(:node(3), :certified(certificate)) == :noted
  expect node.receive(:reader(0), :ask) == :certified(certificate)
}

test "a certificate is sent again until it's noted" {
  var node = holder()
  for id in [1, 2] { node.hear_ack(diary, id) }
  _ = node.receive(:node(2), :noted)
  certified = Message.certified(diary.certificate([0, 1, 2]))
  expect node.sends() == [(:node(1), certified), (:node(3), certified)]
}

test "a fetch gets the piece of that upload, and teaches the node its certificate" {
  var node = holder()
  certificate = diary.certificate([0, 1, 2])
  expect node.receive(:reader(0), :fetch(certificate)) == :piece(diary.piece(0))
  expect node.certificate == certificate
  expect node.receive(:reader(0), :fetch(will.certificate([1, 2, 3]))) is none
}

test "a wiped node has nothing to serve or say, and signs for no other upload" {
  var node = holder()
  for id in [1, 2] { node.hear_ack(diary, id) }
  node.wipe()
  expect node.sends() == [] and node.receive(:reader(0), :ask) is none
  expect node.receive(:uploader, :store(will.piece(0))) is none
  expect node.receive(:reader(0), :fetch(diary.certificate([0, 1, 2]))) is none
  expect node.piece is none and node.signed == diary.fingerprint()
}

// Node 0 has the will, but it's the diary that was certified.
fn repairing_rival() -> Node {
  var node = Node.new(four, 0)
  _ = node.receive(:uploader, :store(will.piece(0)))
  _ = node.receive(:node(1), :certified(diary.certificate([1, 2, 3])))
  node.start_repair()
  node
}

fn Node.hear_piece(edit self, piece: Piece) -> Answer? {
  @continue_repair(:node(piece.share.index), piece)
}

test "a wiped node asks for a certificate, fetches pieces, and serves the one that it rebuilds" {
  var node = holder()
  node.wipe()
  node.start_repair()
  expect node.sends() == [(:node(1), :ask), (:node(2), :ask), (:node(3), :ask)]

  certificate = diary.certificate([0, 1, 2])
  _ = node.receive(:node(1), :certified(certificate))
  expect node.hear_piece(diary.piece(2)) is none
  expect node.repair_requests().map(sent => (sent.to, sent.message))
    == [(:node(1), :fetch(certificate)), (:node(3), :fetch(certificate))]

  expect node.hear_piece(diary.piece(3)) == :file(copy diary.file.bytes)
  expect node.repair_requests() == []
  expect node.receive(:reader(0), :fetch(certificate)) == :piece(diary.piece(0))
}

test "a node that has its piece makes no repair" {
  var node = holder()
  for id in [1, 2] { node.hear_ack(diary, id) }
  node.start_repair()
  expect node.repair is none and node.hear_piece(diary.piece(1)) is none
}

test "a rebuilt piece takes a rival's place whatever a liar serves, and isn't signed for" {
  var node = repairing_rival()
  for piece in [diary.damaged_piece(3), will.piece(3), diary.piece(1), diary.piece(1)] {
    expect node.hear_piece(piece) is none and node.piece == will.piece(0)
  }

  _ = node.hear_piece(diary.piece(2))
  expect node.piece == diary.piece(0)
  expect node.receive(:node(3), :store(will.piece(0))) is none
}

test "a node that finds the upload invalid keeps what it had, though its own piece was sound" {
  shares = [diary.piece(0), diary.piece(1), diary.piece(2), diary.damaged_piece(3)].map(
    piece => piece.share
  )
  upload = pieces.labeled(diary.file.size, shares)
  fingerprint = upload[0].manifest.fingerprint
  certificate = Certificate { fingerprint, holders: Set.of([1, 2, 3]) }

  var node = Node.new(four, 0)
  _ = node.receive(:uploader, :store(will.piece(0)))
  _ = node.receive(:node(1), :certified(Frozen.of(certificate)))
  node.start_repair()
  expect node.hear_piece(upload[1]) is none and node.hear_piece(upload[2]) == :invalid
  expect node.piece == will.piece(0) and node.repair is none
}
