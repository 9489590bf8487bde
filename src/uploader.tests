import ./samples { Sample, four }

const diary = Sample.diary

fn diary_uploader() -> Uploader {
  Uploader.new(four, deliveries_of(pieces.pieces_of(four, diary.file)))
}

test "a piece is sent again until its node acknowledges it" {
  var uploader = diary_uploader()
  for ack in [diary.ack(0), diary.ack(2), Sample.will.ack(3)] { uploader.receive(ack) }
  stores = uploader.outbox().filter(sent => sent.message is :store(_))
  expect stores == [envelope_to(1, :store(diary.piece(1))), envelope_to(3, :store(diary.piece(3)))]
}

test "the uploader asks until it's shown a quorum for its own file" {
  var uploader = diary_uploader()
  uploader.receive(:certified(diary.certificate([0, 1])))
  uploader.receive(:certified(Sample.will.certificate([0, 1, 2])))
  expect uploader.outbox().count(sent => sent.message is :ask) == 4
  uploader.receive(:certified(diary.certificate([0, 1, 2])))
  expect uploader.certificate == diary.certificate([0, 1, 2])
  expect uploader.outbox().count(sent => sent.message is :ask) == 0
}

test "a certificate doesn't stop the pieces that are still unacknowledged" {
  var uploader = diary_uploader()
  for id in 0..3 { uploader.receive(diary.ack(id)) }
  uploader.receive(:certified(diary.certificate([0, 1, 2])))
  expect uploader.outbox() == [envelope_to(3, :store(diary.piece(3)))]
}
