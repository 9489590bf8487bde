import random
import ./erasure { Share }
import ./samples { Sample, UpTo10Nodes, four }

const diary = Sample.diary

fn certified_reader() -> Reader {
  var reader = Reader.new(four, 0)
  reader.receive(:node(0), :certified(diary.certificate([0, 1, 2])))
  reader
}

fn Reader.hear_piece(edit self, piece: Piece) { @receive(:node(piece.share.index), :piece(piece)) }

test "a reader keeps asking until it's shown a quorum" {
  var reader = Reader.new(four, 0)
  reader.receive(:node(3), :certified(diary.certificate([2, 3])))
  for index in 0..4 { reader.hear_piece(diary.piece(index)) }
  expect reader.answer is none
  expect reader.outbox().map(sent => sent.message) == List.filled(4, Message.ask)
}

test "a reader fetches from the nodes that it hasn't heard from, and then answers" {
  var reader = certified_reader()
  reader.hear_piece(diary.piece(3))
  expect reader.outbox().map(sent => sent.to) == [:node(0), :node(1), :node(2)]
  expect reader.outbox().all(sent => sent.message == :fetch(diary.certificate([0, 1, 2])))
  reader.hear_piece(diary.piece(1))
  expect reader.answer == :file(copy diary.file.bytes)
  expect reader.outbox() == []
}

test "a liar's pieces neither count nor make an honest upload look invalid" {
  var reader = certified_reader()
  for _ in 0..2 { reader.hear_piece(diary.piece(0)) }
  reader.hear_piece(diary.damaged_piece(3))
  reader.hear_piece(Sample.will.piece(3))
  reader.receive(:node(3), :piece(diary.piece(2)))
  expect reader.answer is none
  reader.hear_piece(diary.piece(2))
  expect reader.answer == :file(copy diary.file.bytes)
}

test "a reader keeps its pieces and its answer, whatever a liar says" {
  var reader = certified_reader()
  other = Sample.will.certificate([1, 2, 3])
  lie: Message = each(:noted, :ask, :certified(other), :fetch(other), :piece(Sample.will.piece(3)))
  for index in [0, 1] {
    reader.hear_piece(diary.piece(index))
    reader.receive(:node(3), lie)
  }

  expect reader.answer == :file(copy diary.file.bytes)
}

fn reader_near(ids: [NodeId]) -> Reader { Reader.new(four, 0, :near(Set.of(ids))) }

test "a reader asks any node for the certificate, but takes pieces only from those nearby" {
  var reader = reader_near([3, 1])
  expect reader.outbox().map(sent => sent.message) == List.filled(4, Message.ask)
  reader.receive(:node(0), :certified(diary.certificate([0, 1, 2])))
  expect reader.outbox().map(sent => sent.to) == [:node(1), :node(3)]
  for index in 0..4 { reader.hear_piece(diary.piece(index)) }
  expect reader.fetched == [diary.piece(1), diary.piece(3)]
  expect reader.answer == :file(copy diary.file.bytes)
}

test "a reader that times out keeps the pieces from nearby, and asks one node for each other" {
  var reader = reader_near([3, 1])
  reader.receive(:node(0), :certified(diary.certificate([0, 1, 2])))
  reader.hear_piece(diary.piece(1))
  reader.time_out(Set.of([NodeId(3)]))
  expect reader.outbox().map(sent => sent.to) == [:node(0)]
  reader.time_out(Set.of([NodeId(3), 0]))
  expect reader.outbox().map(sent => sent.to) == [:node(2)]
  reader.hear_piece(diary.piece(2))
  expect reader.fetched == [diary.piece(1), diary.piece(2)]
  expect reader.answer == :file(copy diary.file.bytes)
}

type SmallSize = Int where 0 <= it <= 40

// The built-in cheat only flips a last bit. This one labels any bytes at all.
test "readers of any labeled pieces finish and agree, and get a file only if they're its pieces" (
  size: UpTo10Nodes,
  file_size: SmallSize,
  seed: u64,
) {
  committee = Committee { size }
  var rng = random.new(seed)
  share_size = erasure.share_size(committee, file_size)
  shares = committee.ids().map(index => {
    Share { index, bytes: Frozen.of(List.filled_by(share_size, _ => u8(rng.below(256)))) }
  })

  upload = pieces.labeled(file_size, shares)
  certificate = Certificate {
    fingerprint: upload[0].manifest.fingerprint,
    holders: Set.of(committee.ids()),
  }

  answers = List.filled_by(3, id => {
    var reader = Reader.new(committee, id)
    reader.receive(:node(0), :certified(Frozen.of(certificate)))
    for piece in rng.sample(upload, size) { reader.hear_piece(piece) }
    reader.answer else panic("it has heard every piece")
  })

  expect answers.all(answer => answer == answers[0])
  expect answers[0] is not :file(file) or erasure.split(committee, file) == shares
}
