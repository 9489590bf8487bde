import random
import ./committee { NodeCount }
import ./samples { UpTo20Nodes }

test "the first shares are the file itself" {
  shares = split(Committee { size: 4 }, "abc")
  expect shares.map(share => share.index) == [0, 1, 2, 3]
  expect shares[0].bytes.value == "ab".bytes
  expect shares[1].bytes.value == ['c', 0]
}

// This makes the shares the other way round: it starts from a polynomial, and evaluates it.
test "the shares are the values of one polynomial" (coefficients: [u8; 3]) {
  values = List.filled_by(7, index => {
    var value: u8 = 0
    for coefficient in coefficients { value = field.times(value, u8(index)) ^ coefficient }
    value
  })

  shares = split(Committee { size: 7 }, [values[0], 0, values[1], 0, values[2]])
  expect shares.map(share => share.bytes.value[0]) == values
}

test "every sufficient subset rebuilds the file, for up to 8 nodes" {
  committee = Committee { size: each(1..=8) }
  file = "pieces of eight".bytes[..each(0, 1, 12, 15)]
  shares = split(committee, file)
  for subset in 0..(1 << committee.size) {
    chosen = shares.filter(share => ((subset >> share.index) & 1) == 1)
    if chosen.size == committee.pieces_needed() {
      expect rebuild(committee, chosen, file.size) == file
    }
  }
}

fn rebuilt_from_random_shares(size: NodeCount, file: [u8], seed: Int) -> List<u8> {
  committee = Committee { size }
  var rng = random.new(seed)
  rebuild(committee, rng.sample(split(committee, file), committee.pieces_needed()), file.size)
}

test "shares in any order rebuild the file" (size: UpTo20Nodes, file: List<u8>, seed: Int) {
  expect rebuilt_from_random_shares(size, file, seed) == file
}

test "the most nodes can rebuild a file" {
  file = List.filled_by(300, at => u8(at % 251))
  expect rebuilt_from_random_shares(256, file, 1) == file
}
