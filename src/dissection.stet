// Nested dissection: cut the network in two, and eliminate both halves before the nodes between
// them. Any order gives the right answer, but this one keeps the fronts small.

part of network

// Smaller groups cost more in bookkeeping than they save in arithmetic.
const undivided_size = 16

// The same nodes, in order of x and in order of y.
data Patch { by_x: List<Int>, by_y: List<Int> }

type Half = neither | first | second

// Returns every node once, in groups that are each eliminated together.
fn elimination_groups(network: [Node]) -> List<List<Int>> {
  nodes = List.filled_by(network.size, node => Int(node))
  whole = Patch {
    by_x: nodes.sorted_by(node => (network[node].place.x, network[node].place.y)),
    by_y: nodes.sorted_by(node => (network[node].place.y, network[node].place.x)),
  }

  var groups = List<List<Int>>(), patches: List<Patch> = [whole]
  var halves = List.filled(network.size, Half.neither)
  while patches.pop() is some(patch) {
    if patch.by_x.size <= undivided_size {
      groups.push(patch.by_x)
      continue
    }

    between = cut(network, patch, edit halves)
    for node in between { halves[node] = :neither }
    groups.push(between)

    for half in [Half.first, Half.second] {
      patches.push(Patch {
        by_x: patch.by_x.filter(node => halves[node] == half),
        by_y: patch.by_y.filter(node => halves[node] == half),
      })
    }

    for node in patch.by_x { halves[node] = :neither }
  }

  groups.reverse()
  groups
}

// Assigns the patch's halves by the best cut that's found, and returns the nodes between them.
fn cut(network: [Node], patch: Patch, edit halves: [Half]) -> List<Int> {
  across_x = separator(network, patch.by_x, edit halves).size
  across_y = separator(network, patch.by_y, edit halves).size
  fewest = min(across_x, across_y)

  // A cut through well-shaped triangles passes about the root of the nodes. Through long, thin ones
  // it may pass most of them, and then the links are a better guide than the places.
  if fewest > 2 * patch.by_x.size.isqrt() {
    by_links = outward(network, outward(network, patch.by_x).reversed())
    between = separator(network, by_links, edit halves)
    if between.size < fewest { return between }
  }

  separator(network, if across_x < across_y { patch.by_x } else { patch.by_y }, edit halves)
}

// Returns these nodes in order of how many links they are from the first. It takes no shortcut
// through a crowded node, and goes on from the next one that's left if it comes to an end.
fn outward(network: [Node], nodes: [Int]) -> List<Int> {
  var order = List<Int>(), left = Set.of(nodes), done = 0
  for start in nodes {
    if left.swap_remove(start) { order.push(start) }
    while done < order.size {
      links = network[order[done]].links
      done += 1
      if links.size > crowded_size { continue }
      for link in links {
        if left.swap_remove(link.to) { order.push(link.to) }
      }
    }
  }

  order
}

fn assign_halves(nodes: [Int], edit halves: [Half]) {
  for at, node in nodes {
    halves[node] = if at < nodes.size / 2 { :first } else { :second }
  }
}

// Returns the nodes of one half that are linked to the other, from whichever half has fewer.
fn separator(network: [Node], nodes: [Int], edit halves: [Half]) -> List<Int> {
  assign_halves(nodes, edit halves)
  middle = nodes.size / 2
  first = nodes[..middle].filter(node => network[node].reaches(:second, halves))
  second = nodes[middle..].filter(node => network[node].reaches(:first, halves))
  if first.size < second.size { first } else { second }
}

fn Node.reaches(self, half: Half, halves: [Half]) -> Bool {
  @links.any(link => halves[link.to] == half)
}
