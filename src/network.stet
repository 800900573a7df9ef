// Solves a network of conductances directly, by sparse elimination in dense blocks (multifrontal).
//
// A matrix's diagonal would lose a small leak beside large conductances, and with it the level of a
// good conductor that's set in a poor one. So no diagonal is kept: each pivot is added up from the
// node's remaining links and its leak, as in a star-mesh transform.

import math

part ordering

// `leak` is the conductance to a level of 0. Both ends of a link list it, and links may repeat.
pub data Node { leak: F64 = 0.0, links: List<Link> = [] }
pub data Link { to: Int, conductance: F64 }

pub data Coupling { from: Int, to: Int, conductance: F64 }

// A node with more links than this is crowded, as the center of a fan of triangles is.
const crowded_size = 16

// Links two nodes. A fixed node's level can't change, so a link to it becomes a leak. Adding to an
// earlier link only saves room, which isn't worth a search through all of a crowded node's.
pub fn connect(edit nodes: [Node], coupling: Coupling, is_fixed: [Bool]) {
  for (from, to) in [(coupling.from, coupling.to), (coupling.to, coupling.from)] {
    edit node = nodes[from]
    if is_fixed[to] {
      node.leak += coupling.conductance
    } else if node.links.first_items(crowded_size).find_where(link => link.to == to) is some(at) {
      node.links[at].conductance += coupling.conductance
    } else {
      node.links.push(Link { to, conductance: coupling.conductance })
    }
  }
}

// Leaves each fixed node on its own, once all the links have been made.
pub fn cut_off(edit nodes: [Node], is_fixed: [Bool]) {
  for at in 0..nodes.size {
    if is_fixed[at] { nodes[at] = Node { leak: 1.0 } }
  }
}

// A network that's ready to be solved for any supplies.
pub type Factors { fronts: List<Front> }

// The dense links among some nodes, which are in the order that they're eliminated. Each node has a
// row: its conductance to each later node, and then its leak. The first nodes have been eliminated,
// one for each pivot.
data Front { nodes: List<Int>, rows: List<F64>, pivots: List<F64> = [] }

fn row_start(node_count: Int, row: Int) -> Int { row * node_count - row * (row - 1) / 2 }

// The column after the last node's is the leak.
fn Front.entry(self, row: Int, column: Int) -> edit F64 {
  @rows[row_start(@nodes.size, row) + column - row - 1]
}

fn Front.links_of(self, row: Int) -> [F64] {
  @rows[row_start(@nodes.size, row)..row_start(@nodes.size, row + 1) - 1]
}

// Returns none if some node has no path to a leak, or rounding makes it seem so.
pub fn factor(network: [Node]) -> Factors? {
  groups = elimination_groups(network)
  var ranks = List.filled(network.size, 0), group_of = List<Int>()
  for at, group in groups {
    for node in group {
      ranks[node] = group_of.size
      group_of.push(at)
    }
  }

  // Eliminating a group leaves links among later nodes, which wait for the first of those.
  var waiting = List.filled(groups.size, List<Front>()), fronts = List<Front>()
  var columns = List.filled(network.size, 0)
  for at, group in groups {
    remainders = replace(edit waiting[at], [])
    nodes = front_nodes(network, group, remainders, ranks)
    for column, node in nodes { columns[node] = column }

    var front = Front { rows: List.filled(row_start(nodes.size, nodes.size), 0.0), nodes }
    for row, node in group {
      front.entry(row, front.nodes.size) = network[node].leak
      for link in network[node].links {
        if ranks[link.to] > ranks[node] { front.entry(row, columns[link.to]) += link.conductance }
      }
    }

    for remainder in remainders { front.add(remainder, columns) }
    remainder = try front.eliminate(group.size)
    if remainder.nodes.first() is some(next) { waiting[group_of[ranks[next]]].push(remainder) }
    fronts.push(front)
  }

  Factors { fronts }
}

// Returns a group's nodes, and then the later ones that are linked to them.
fn front_nodes(network: [Node], group: [Int], remainders: [Front], ranks: [Int]) -> List<Int> {
  var nodes = copy group
  for node in group {
    for link in network[node].links {
      if ranks[link.to] > ranks[node] { nodes.push(link.to) }
    }
  }

  for remainder in remainders { nodes.extend(remainder.nodes) }
  nodes.sort_by_int(node => ranks[node])
  nodes.dedup()
  nodes
}

fn Front.add(edit self, other: Front, columns: [Int]) {
  own_columns = other.nodes.map(node => columns[node]) + [@nodes.size]
  var at = 0
  for row in 0..other.nodes.size {
    for column in own_columns[row + 1..] {
      @entry(own_columns[row], column) += other.rows[at]
      at += 1
    }
  }
}

// Eliminates the first `count` nodes and keeps their rows. Returns the links among the rest.
fn Front.eliminate(edit self, count: Size) -> Front? {
  size = @nodes.size
  for row in 0..size {
    (start, end) = (row_start(size, row), row_start(size, row + 1))
    add_detours(@rows[..start], edit @rows[start..end], @pivots, size)
    if row >= count { continue }
    pivot = math.sum(@rows[start..end])
    if not 0.0 < pivot < F64.infinity() { return none }
    @pivots.push(pivot)
  }

  rows = @rows.split_off(row_start(size, count))
  @rows.shrink_to_fit()
  Front { nodes: @nodes[count..], rows }
}

// Adds to a node's row the paths that led through each eliminated node.
simd fn add_detours(earlier_rows: [F64], edit row: [F64], pivots: [F64], node_count: Int) {
  var end = 0
  for at, pivot in pivots {
    end += node_count - at
    onward = earlier_rows[end - row.size..end]
    fraction = earlier_rows[end - row.size - 1] / pivot
    for column in 0..row.size { row[column] += fraction * onward[column] }
  }
}

// Returns the level of each node at which its links and its leak carry away its supply.
pub fn Factors.solve(self, take supplies: List<F64>) -> List<F64> {
  for front in @fronts {
    for row, pivot in front.pivots {
      rise = supplies[front.nodes[row]] / pivot
      later = front.nodes[row + 1..]
      for at, conductance in front.links_of(row) { supplies[later[at]] += conductance * rise }
    }
  }

  var levels = List.filled(supplies.size, 0.0)
  for front in reverse @fronts {
    for row, pivot in reverse front.pivots {
      later = front.nodes[row + 1..]
      pull = math.sum_of_pairs(
        front.links_of(row),
        later,
        (conductance, node) => conductance * levels[node],
      )
      levels[front.nodes[row]] = (supplies[front.nodes[row]] + pull) / pivot
    }
  }

  levels
}
