// The rules that an honest reader follows for one upload.
//
// 1. Ask the nodes for a certificate, and keep the first that has a quorum.
// 2. Fetch pieces of that upload, and keep those that match their labels.
// 3. With enough of them, rebuild the file, encode it again, and answer.
import ./committee { Committee, NodeId }
import ./messages { Certificate, Envelope, Message, Party }
import ./pieces { Answer, Piece }

pub type Reader {
  pub readonly committee: Committee,
  pub readonly id: Size,
  pub readonly certificate: Frozen<Certificate>? = none,
  pub readonly fetched: List<Piece> = [],
  pub readonly answer: Answer? = none,
}
  claim if @certificate is some(certificate) {
    certificate.value.has_quorum(@committee)
      and every piece in @fetched { piece.is_labeled_for(@committee, certificate.fingerprint) }
  } else {
    @fetched.is_empty()
  }
  claim @fetched.all_distinct(piece => piece.share.index)
  // It answers as soon as it has enough pieces, and not before.
  claim if @answer is some(answer) {
    @fetched.size == @committee.pieces_needed()
      and @certificate is some(certificate)
      and answer.is_due(@committee, certificate.fingerprint, @fetched)
  } else {
    @fetched.size < @committee.pieces_needed()
  }

pub fn Reader.new(committee: Committee, id: Size) -> Reader { Reader { committee, id } }

// Handles a message whose signatures have been checked.
pub fn Reader.receive(edit self, from: Party, message: Message) {
  claim @committee == old @committee
  claim identical(@certificate, old @certificate)
    or (old @certificate is none
      and message is :certified(sent)
      and identical(@certificate, some(sent)))

  match message {
    :certified(certificate) => if @certificate is none
        and certificate.value.has_quorum(@committee) {
      @certificate = certificate
    }
    // Taking each piece from its own node means that some honest node has seen the certificate by
    // the time the reader answers.
    :piece(piece) => if from == :node(piece.share.index) { @keep(piece) }
    :store(_) | :ack(_) | :noted | :ask | :fetch(_) => {}
  }
}

// What the reader sends in each round, until it has its answer.
pub fn Reader.outbox(self) -> List<Envelope> {
  claim every sent in result { sent.from == :reader(@id) }

  if @answer is not none { return [] }
  message: Message = if @certificate is some(certificate) { :fetch(certificate) } else { :ask }
  unheard = @committee.ids().filter(id => not @has_piece(id))
  unheard.map(id => Envelope { from: :reader(@id), to: :node(id), message })
}

fn Reader.has_piece(self, index: NodeId) -> Bool {
  @fetched.any(piece => piece.share.index == index)
}

fn Reader.keep(edit self, piece: Piece) {
  certificate = @certificate else return
  if @answer is not none or @has_piece(piece.share.index) { return }
  if not piece.is_labeled_for(@committee, certificate.fingerprint) { return }

  @fetched.push(piece)
  if @fetched.size == @committee.pieces_needed() {
    @answer = pieces.retrieve(@committee, certificate.fingerprint, @fetched)
  }
}
