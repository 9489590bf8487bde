import ./samples { UpTo10Nodes }

const seven = Committee { size: 7 }

fn handed_out(conduct: Conduct) -> List<Delivery> {
  var rng = random.new(1)
  conduct.deliveries(seven, [2, 3], "a ledger", edit rng)
}

// How many pieces go out, how many match their labels, and how many fingerprints they have.
fn summary(conduct: Conduct) -> (Int, Int, Int) {
  sent = handed_out(conduct).map(delivery => delivery.piece)
  fingerprints = Set.of(sent.map(piece => piece.manifest.fingerprint))
  (sent.size, sent.count(piece => piece.matches_label(seven)), fingerprints.size)
}

test summary {
  :honest       => (7, 7, 1)
  :inconsistent => (7, 7, 1)
  :mislabeled   => (7, 0, 1)
  :twofold      => (14, 14, 2)
  :stingy       => (5, 5, 1)
  :short        => (4, 4, 1)
}

test "an inconsistent upload is invalid, however few the nodes" (
  size: UpTo10Nodes,
  file: List<u8>,
  seed: u64,
) {
  committee = Committee { size }
  var rng = random.new(seed)
  sent =
    Conduct.inconsistent.deliveries(committee, [], file, edit rng).map(delivery => delivery.piece)
  chosen = rng.sample(sent, committee.pieces_needed())
  expect pieces.retrieve(committee, sent[0].manifest.fingerprint, chosen) == :invalid
}
