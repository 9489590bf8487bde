// Sends a message from each of 1,000 readers, and lists the senders of each round's arrivals.
fn carry(edit network: Network) -> List<List<Int>> {
  for id in 0..1000 {
    network.send(Envelope { from: :reader(id), to: :node(0), message: :ask })
  }

  var rounds = List<List<Int>>()
  while not network.in_flight.is_empty() {
    rounds.push(network.arrivals().map(envelope => {
      :reader(id) = envelope.from else panic("only readers sent messages")
      id
    }))
  }

  rounds
}

test "with no loss everything arrives, though late, repeated and out of order" {
  var network = Network.new(random.new(1), 0)
  rounds = carry(edit network)
  senders = rounds.flat_map(round => round)
  expect Set.of(senders).size == 1000
  expect senders.size > 1000
  expect rounds.size > 2
  expect not rounds[0].is_sorted()
}

test "it loses about the share that it's told to, and counts them" {
  loss = each(20, 100)
  var network = Network.new(random.new(1), loss)
  arrived = Set.of(carry(edit network).flat_map(round => round)).size
  expect network.sent == 1000 and network.lost == 1000 - arrived
  expect (network.lost - 10 * loss).abs() < 40
}

test "it repeats about 5% of messages, and holds back about 30% in each round" {
  var network = Network.new(random.new(1), 0)
  rounds = carry(edit network)
  total = rounds.sum(round => round.size)
  expect 1030 <= total <= 1070
  for round in 0..2 {
    waiting = rounds[round..].sum(later => later.size)
    expect 25 <= 100 * (waiting - rounds[round].size) / waiting <= 35
  }
}
