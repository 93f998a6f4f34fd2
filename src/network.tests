// Sends the numbers from 0 to 999, one in each tick, and returns those that arrive.
fn deliveries(seed: u8, loss: LossPercent) -> (List<Size>, Network) {
  var network = Network.new(random.new(seed), loss), arrived = List<Size>()
  for now in 0..=1000 + straggler_delay {
    for envelope in network.arrivals(now) {
      if envelope.message is :want_decision(number) { arrived.push(number) }
    }

    if now < 1000 {
      network.send(
        Envelope { from: :player(0), to: :validator(0), message: :want_decision(now) },
        now,
      )
    }
  }

  (arrived, network)
}

test "with no loss everything arrives, out of order and sometimes twice" {
  (arrived, _) = deliveries(1, 0)
  expect Set.of(arrived).size == 1000 and arrived.size > 1000 and not arrived.is_sorted()
}

test "about the given share is lost, and it's counted" {
  (arrived, network) = deliveries(1, 30)
  expect 250 < network.lost_count < 350
  expect Set.of(arrived).size == network.sent_count - network.lost_count
}
