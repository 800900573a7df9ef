// Chooses the order of elimination, by approximate minimum degree (Amestoy, Davis and Duff). Any
// order gives the right answer, but this one keeps the fronts small.
//
// It looks only at the links. Cutting by the nodes' places would be simpler, but a cut that runs
// along a film or a sliver passes most of them.

part of network

// Returns every node once, in groups that are each eliminated together.
fn elimination_groups(network: [Node]) -> List<List<Int>> {
  // Each neighbor of a hub would cost a pass over all of its links, so the hubs just come last.
  hub_size = crowded_size + 4 * network.size.isqrt()
  hubs = List.filled_by(network.size, at => Int(at)).filter(at => network[at].links.size > hub_size)

  var graph = Graph(network, hubs)
  while graph.pop_least() is some(node) { graph.eliminate(node) }
  join_cheap_steps(edit graph.steps)
  var groups = children_first(take graph.steps)
  if not hubs.is_empty() { groups.push(hubs) }
  groups
}

// What's left of the network. Eliminating a node links all of its neighbors to each other, and
// those links are kept as one clique, under the position of that step.
data Graph {
  vertices: List<Vertex>,
  cliques: List<Clique> = [],
  steps: List<Step> = [],
  // The vertices of each degree, with some that have since changed. None is under `least`.
  by_degree: List<List<Int>> = [],
  least: Int = 0,
}

// It stands for `weight` nodes that have the same links, or for none once it's gone. The others are
// a chain from `twin`.
data Vertex {
  neighbors: List<Int>,
  cliques: List<Int> = [],
  weight: Int = 1,
  twin: Int? = none,
  // How many other nodes it's linked to, or a few more.
  degree: Int,
  // The last step that it was a neighbor of.
  seen: Int = -1,
}

// `outside` is the weight of the members that weren't neighbors of the step `seen`.
data Clique { members: List<Int>, outside: Int = 0, seen: Int = -1 }

// Some nodes that are eliminated, how many later ones they're linked to, and the step that
// eliminates the first of those.
data Step { nodes: List<Int>, degree: Int, parent: Int? = none }

fn Graph.new(network: [Node], hubs: [Int]) -> Graph {
  var graph = Graph {
    vertices: network.map(node => Vertex {
      neighbors: node.links.map(link => link.to),
      degree: node.links.size,
    }),
  }

  for hub in hubs { graph.vertices[hub].weight = 0 }
  for node in 0..network.size { graph.queue(node) }
  graph
}

fn Graph.queue(edit self, node: Int) {
  degree = @vertices[node].degree
  if degree >= @by_degree.size { @by_degree.grow_to(degree + 1, []) }
  @by_degree[degree].push(node)
  @least = min(@least, degree)
}

fn Graph.pop_least(edit self) -> Int? {
  while @least < @by_degree.size {
    while @by_degree[@least].pop() is some(node) {
      if @vertices[node].weight > 0 and @vertices[node].degree == @least { return node }
    }

    @least += 1
  }

  none
}

fn Graph.eliminate(edit self, node: Int) {
  step = @steps.size
  var nodes: List<Int> = [node]
  while @vertices[nodes[nodes.size - 1]].twin is some(twin) { nodes.push(twin) }
  @vertices[node].weight = 0

  members = @take_neighbors(node, step)
  degree = members.sum(member => @vertices[member].weight)
  @steps.push(Step { nodes, degree })
  @count_outside(members, step)
  var keyed = List<(Int, Int)>()
  for member in members { keyed.push((@relink(member, step), member)) }
  @join_twins(keyed)

  for member in members {
    edit vertex = @vertices[member]
    if vertex.weight == 0 { continue }
    vertex.degree += degree - vertex.weight
    @queue(member)
  }

  @cliques.push(Clique { members })
}

// Returns all that a node is linked to. Its cliques are among those, so they're dropped.
fn Graph.take_neighbors(edit self, node: Int, step: Int) -> List<Int> {
  var found = replace(edit @vertices[node].neighbors, [])
  for clique in replace(edit @vertices[node].cliques, []) {
    found.append(replace(edit @cliques[clique].members, []))
    @steps[clique].parent = step
  }

  var members = List<Int>()
  for other in found {
    edit vertex = @vertices[other]
    if vertex.weight == 0 or vertex.seen == step { continue }
    vertex.seen = step
    members.push(other)
  }

  members
}

fn Graph.count_outside(edit self, members: [Int], step: Int) {
  for member in members {
    for at in @vertices[member].cliques {
      edit clique = @cliques[at]
      if clique.seen != step { (clique.seen, clique.outside) = (step, @steps[at].degree) }
      clique.outside -= @vertices[member].weight
    }
  }
}

// Drops a member's links that the new clique stands for, and counts its others as its degree.
// Returns a number that's the same for members that have the same links.
fn Graph.relink(edit self, member: Int, step: Int) -> Int {
  var neighbors = replace(edit @vertices[member].neighbors, [])
  neighbors.retain(other => @vertices[other].weight > 0 and @vertices[other].seen != step)
  degree = neighbors.sum(other => @vertices[other].weight)

  edit vertex = @vertices[member]
  vertex.cliques.retain(clique => @steps[clique].parent is none)
  vertex.degree = degree + vertex.cliques.sum(clique => @cliques[clique].outside)
  vertex.cliques.push(step)
  vertex.neighbors = neighbors
  vertex.neighbors.sum() + vertex.cliques.sum()
}

fn Graph.join_twins(edit self, take keyed: List<(Int, Int)>) {
  keyed.sort_by_int(((key, _)) => key)
  for at in 1..keyed.size {
    if keyed[at - 1].0 != keyed[at].0 { continue }
    (earlier, later) = (keyed[at - 1].1, keyed[at].1)
    if @vertices[earlier].cliques != @vertices[later].cliques { continue }
    if @vertices[earlier].neighbors != @vertices[later].neighbors { continue }

    var last = later
    while @vertices[last].twin is some(twin) { last = twin }
    @vertices[last].twin = earlier
    @vertices[later].weight += replace(edit @vertices[earlier].weight, 0)
  }
}

// A front costs about as much in bookkeeping as this many links do.
const front_overhead = 32

// Moves each step's nodes into its parent, where that adds few links. That leaves the step empty.
fn join_cheap_steps(edit steps: [Step]) {
  for at in 0..steps.size {
    parent = steps[at].parent else continue
    (size, width) = (steps[at].nodes.size, steps[parent].nodes.size + steps[parent].degree)
    if size * (width - steps[at].degree) > front_overhead { continue }
    var nodes = replace(edit steps[at].nodes, [])
    nodes.append(replace(edit steps[parent].nodes, []))
    steps[parent].nodes = nodes
  }
}

// Returns the nodes of each step that has any, as a group. Each group comes just after those that
// it waits for, so that their remainders aren't kept for long.
fn children_first(take steps: List<Step>) -> List<List<Int>> {
  // How many groups each step and those under it have. A parent is always later than its children.
  var counts = steps.map(step => Int(not step.nodes.is_empty()))
  group_count = counts.sum()
  for at, step in steps {
    if step.parent is some(parent) { counts[parent] += counts[at] }
  }

  // Each step takes that many positions from the end of its parent's room, and uses the last
  // itself. `room_ends` has where the rest of its room ends, and `root_end` is that for the steps
  // with no parent.
  var groups = List.filled(group_count, List<Int>())
  var room_ends = List.filled(steps.size, 0), root_end = group_count
  for at in reverse 0..steps.size {
    edit end = if steps[at].parent is some(parent) { room_ends[parent] } else { root_end }
    end -= counts[at]
    room_ends[at] = end + counts[at]
    if steps[at].nodes.is_empty() { continue }
    room_ends[at] -= 1
    groups[room_ends[at]] = replace(edit steps[at].nodes, [])
  }

  groups
}
