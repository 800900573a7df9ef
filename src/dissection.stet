// Nested dissection: cut the network in two, and eliminate both halves before the nodes between
// them. Any order gives the right answer, but this one keeps the fronts small.

part of network

// Smaller groups cost more in bookkeeping than they save in arithmetic.
const undivided_size = 16

// The same nodes, in order of x and in order of y.
data Patch { by_x: List<Int>, by_y: List<Int> }

type Half = neither | first | second

// Returns every node once, in groups that are each eliminated together.
fn elimination_groups(network: [Node]) -> List<List<Int>> {
  nodes = List.filled_by(network.size, node => Int(node))
  whole = Patch {
    by_x: nodes.sorted_by(node => (network[node].place.x, network[node].place.y)),
    by_y: nodes.sorted_by(node => (network[node].place.y, network[node].place.x)),
  }

  var groups = List<List<Int>>(), patches: List<Patch> = [whole]
  var halves = List.filled(network.size, Half.neither)
  while patches.pop() is some(patch) {
    if patch.by_x.size <= undivided_size {
      groups.push(patch.by_x)
      continue
    }

    across_x = separator(network, patch.by_x, edit halves)
    across_y = separator(network, patch.by_y, edit halves)
    is_x_better = across_x.size < across_y.size
    assign_halves(if is_x_better { patch.by_x } else { patch.by_y }, edit halves)
    between = if is_x_better { across_x } else { across_y }
    for node in between { halves[node] = :neither }
    groups.push(between)

    for half in [Half.first, Half.second] {
      patches.push(Patch {
        by_x: patch.by_x.filter(node => halves[node] == half),
        by_y: patch.by_y.filter(node => halves[node] == half),
      })
    }

    for node in patch.by_x { halves[node] = :neither }
  }

  groups.reverse()
  groups
}

fn assign_halves(nodes: [Int], edit halves: [Half]) {
  for at, node in nodes {
    halves[node] = if at < nodes.size / 2 { :first } else { :second }
  }
}

// Returns the nodes of one half that are linked to the other, from whichever half has fewer.
fn separator(network: [Node], nodes: [Int], edit halves: [Half]) -> List<Int> {
  assign_halves(nodes, edit halves)
  middle = nodes.size / 2
  first = nodes[..middle].filter(node => network[node].reaches(:second, halves))
  second = nodes[middle..].filter(node => network[node].reaches(:first, halves))
  if first.size < second.size { first } else { second }
}

fn Node.reaches(self, half: Half, halves: [Half]) -> Bool {
  @links.any(link => halves[link.to] == half)
}
