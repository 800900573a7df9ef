import random
import trifem { Drawing }

import ../fixtures/samples { plain, turned }
import ../fixtures/sketches { box, placed }
import ./mesh { Mesh, NamedEdge }
import ./triangulation { Triangulation }

fn join(edit network: [Node], a: Int, b: Int, conductance: F64) {
  network[a].links.push(Link { to: b, conductance })
  network[b].links.push(Link { to: a, conductance })
}

fn grid(side: Size, conductance: F64) -> List<Node> {
  var network = List.filled(side * side, Node {})
  for at in 0..network.size {
    if at % side > 0 { join(edit network, at, at - 1, conductance) }
    if at >= side { join(edit network, at, at - side, conductance) }
  }

  network
}

fn levels_of(network: [Node], supplies: [F64]) -> List<F64> {
  (factor(network) else panic("the network has a leak")).solve(supplies)
}

expect levels_of([], []).is_empty()

test "a network without a leak has no level" { expect factor(grid(6, 0.1)) is none }

test "every node of any network balances" (seed: u32) {
  var rng = random.new(seed), network = List<Node>()
  for at in 0..rng.between(1, 90) {
    network.push(Node {})
    link_count = if at == 0 { 0 } else { rng.below(4) }
    if link_count == 0 { network[at].leak = 0.1 + rng.float() }
    for _ in 0..link_count { join(edit network, at, rng.below(at), 0.1 + rng.float()) }
  }

  supplies = network.map(_ => rng.normal())
  levels = levels_of(network, supplies)
  for at, node in network {
    carried = math.sum_of(node.links, link => link.conductance * (levels[at] - levels[link.to]))
    expect (carried + node.leak * levels[at]).is_near(supplies[at], 1e-10)
  }
}

test "a tiny leak sets the level of a good conductor" {
  var network = grid(8, 1e15)
  network[5].leak = 1e-15
  levels = levels_of(network, List.filled(64, 1e-15))
  expect levels.all(level => level.is_near(64.0, 1e-12))
}

test "a grid's fronts are about as large as one of its rows" {
  var network = grid(40, 1.0)
  network[0].leak = 1.0
  expect factor(network) is some(factors) and factors.fronts.all(front => front.nodes.size <= 60)
}

test "a grid's fronts stay small when its nodes are numbered at random" (seed: u32) {
  var rng = random.new(seed), numbers = List.filled_by(900, at => Int(at))
  rng.shuffle(edit numbers)
  var network = List.filled(900, Node {})
  for at, node in grid(30, 1.0) {
    network[numbers[at]].links = node.links.map(link => Link { ..link, to: numbers[link.to] })
  }

  network[0].leak = 1.0
  expect factor(network) is some(factors) and factors.fronts.all(front => front.nodes.size <= 90)
}

fn network_of(plate: Mesh) -> List<Node> {
  var network = List.filled(plate.points.size, Node { leak: 1.0 })
  for triangle in plate.triangles {
    [a, b, c] = triangle.corners
    for (from, to) in [(a, b), (b, c), (c, a)] { join(edit network, from, to, 1.0) }
  }

  network
}

// Returns about how many multiplications it takes to factor a network, over the number of nodes to
// the power of 1.5. On any flat mesh, a good order keeps that under some constant.
fn relative_work(network: [Node]) -> F64 {
  factors = factor(network) else panic("the network has a leak")
  var work = 0
  for front in factors.fronts {
    for row in 0..front.pivots.size { work += (front.nodes.size - row).pow(2) / 2 }
  }

  F64(work) / F64(network.size).pow(1.5)
}

type FilmCount = Int where 1 <= it <= 3

test "factoring stays cheap where nodes crowd along films, whichever way those lie" (
  seed: u32,
  count: FilmCount,
) {
  set_time_limit(120s)

  var rng = random.new(seed), drawing = Drawing { shapes: [box("a", -1.0, -1.0, 1.0, 1.0)] }
  for film in 0..count {
    (place, width) = (rng.float() - 0.5, 0.002 * F64(count))
    drawing.shapes.push(
      if film % 2 == 0 {
        box("f", -0.9, place, 0.9, place + width)
      } else {
        box("f", place, -0.9, place + width, 0.9)
      }
    )
  }

  angle = [0.0, 45.0.to_radians(), rng.float()][rng.below(3)]
  plate = trifem.make_mesh(placed(drawing, angle))
  expect relative_work(network_of(plate)) < 5.0
}

test "factoring stays cheap where a sliver is refined along any of its sides" {
  (side, angle) = (each([0, 1], [1, 2], [0, 2]), each(0.0, 0.3))
  var plate = plain(
    [(0.0, 0.0), (1.0, 0.0), (1.0, 1e-4), (0.0, 1.0), (0.5, -1.0), (2.0, 0.0)],
    [[0, 1, 2], [0, 2, 3], [0, 4, 1], [1, 5, 2], [1, 4, 5]],
  )

  plate = turned(plate, angle)
  plate.edges = [NamedEdge { ends: side, name: "x" }]
  var current = Triangulation(plate)
  while current.points.size < 3000 {
    current = current.refined(current.segments.flat_map(part => current.cells_beside(part.edge)))
  }

  expect relative_work(network_of(current.to_mesh(plate))) < 5.0
}
