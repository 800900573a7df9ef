// Joins edges that continue each other into straight stretches.

import ./geometry { Line, Point }
import ./mesh { Edge }

// Returns the vertices along each stretch. A stretch ends where the edges turn, end or branch.
pub fn stretches(points: [Point], edges: [Edge], resolution: F64) -> List<List<Int>> {
  var neighbors = List.filled(points.size, List<Int>())
  for edge in edges {
    neighbors[edge.low].push(edge.high)
    neighbors[edge.high].push(edge.low)
  }

  is_corner = List.filled_by(points.size, vertex => {
    [before, after] = neighbors[vertex] else return true
    not Line { from: points[before], to: points[after] }.touches(points[vertex], resolution)
  })

  // The other vertices come last, for a loop that turns too gently to have a corner.
  var found = List<List<Int>>(), unused = Set.of(edges)
  for start in List.filled_by(points.size, at => at).sorted_by(at => not is_corner[at]) {
    for second in neighbors[start] {
      var chain: List<Int> = [start], last = start, next = second
      while unused.swap_remove(Edge(last, next)) {
        chain.push(next)
        if is_corner[next] { break }
        (last, next) = (next, neighbors[next][Int(neighbors[next][0] == last)])
      }

      if chain.size > 1 { found.append(straight_parts(points, chain, resolution)) }
    }
  }

  found
}

// Turns that are each too slight to see can still add up to a bend.
fn straight_parts(points: [Point], chain: [Int], resolution: F64) -> List<List<Int>> {
  var parts = List<List<Int>>(), start = 0, ends: List<Int> = [chain.size - 1]
  while ends.pop() is some(end) {
    chord = Line { from: points[chain[start]], to: points[chain[end]] }
    if chain[start + 1..end].find_max_by(vertex => chord.distance_to(points[vertex])) is some(at)
        and not chord.touches(points[chain[start + 1 + at]], resolution) {
      ends.extend([end, start + 1 + at])
    } else {
      parts.push(chain[start..end + 1])
      start = end
    }
  }

  parts
}
