import random

fn join(edit network: [Node], a: Int, b: Int, conductance: F64) {
  network[a].links.push(Link { to: b, conductance })
  network[b].links.push(Link { to: a, conductance })
}

fn grid(side: Size, conductance: F64) -> List<Node> {
  var network = List.filled_by(side * side, at => Node {
    place: Point { x: F64(at % side), y: F64(at / side) },
  })

  for at in 0..network.size {
    if at % side > 0 { join(edit network, at, at - 1, conductance) }
    if at >= side { join(edit network, at, at - side, conductance) }
  }

  network
}

fn levels_of(network: [Node], supplies: [F64]) -> List<F64> {
  (factor(network) else panic("the network has a leak")).solve(supplies)
}

expect levels_of([], []).is_empty()

test "a network without a leak has no level" { expect factor(grid(6, 0.1)) is none }

test "every node of any network balances" (seed: u32) {
  var rng = random.new(seed), network = List<Node>()
  for at in 0..rng.between(1, 90) {
    network.push(Node { place: Point { x: F64(rng.below(5)), y: rng.float() } })
    link_count = if at == 0 { 0 } else { rng.below(4) }
    if link_count == 0 { network[at].leak = 0.1 + rng.float() }
    for _ in 0..link_count { join(edit network, at, rng.below(at), 0.1 + rng.float()) }
  }

  supplies = network.map(_ => rng.normal())
  levels = levels_of(network, supplies)
  for at, node in network {
    carried = math.sum_of(node.links, link => link.conductance * (levels[at] - levels[link.to]))
    expect (carried + node.leak * levels[at]).is_near(supplies[at], 1e-10)
  }
}

test "a tiny leak sets the level of a good conductor" {
  var network = grid(8, 1e15)
  network[5].leak = 1e-15
  levels = levels_of(network, List.filled(64, 1e-15))
  expect levels.all(level => level.is_near(64.0, 1e-12))
}

test "a grid's fronts are about as large as one of its rows" {
  var network = grid(40, 1.0)
  network[0].leak = 1.0
  expect factor(network) is some(factors) and factors.fronts.all(front => front.nodes.size <= 60)
}

test "they stay so when its places say nothing of its links" (seed: u32) {
  var rng = random.new(seed), network = grid(30, 1.0)
  for edit node in network { node.place = Point { x: rng.float(), y: rng.float() } }
  network[0].leak = 1.0
  expect factor(network) is some(factors) and factors.fronts.all(front => front.nodes.size <= 90)
}
