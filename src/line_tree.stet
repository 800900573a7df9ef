// Finds the lines that are near a place, without looking at them all.

import ./geometry { Bounds, Line, Point }

const leaf_size = 4

// The bounds of the lines in `order[start..end]`. Its two halves, if it has any, are the nodes from
// this one up to `after`.
data Node { bounds: Bounds, start: Int, end: Int, after: Int }

pub type LineTree {
  pub readonly lines: List<Line>,
  // The lines' positions, in an order that keeps neighbors together.
  pub readonly order: List<Int>,
  nodes: List<Node>,
}

pub fn LineTree.new(take lines: List<Line>) -> LineTree {
  var tree = LineTree { order: List.filled_by(lines.size, at => at), lines, nodes: [] }
  middles = tree.lines.map(line => line.middle())
  if not middles.is_empty() { tree.add_node(0, middles.size, middles) }
  tree
}

// allow(may-not-terminate): Each call has half of its caller's lines.
fn LineTree.add_node(edit self, start: Int, end: Int, middles: [Point]) {
  var bounds = @lines[@order[start]].bounds()
  for at in @order[start..end] { bounds = bounds.joined(@lines[at].bounds()) }
  position = @nodes.size
  @nodes.push(Node { bounds, start, end, after: position + 1 })
  if end - start <= leaf_size { return }

  axis = Bounds.of(@order[start..end].map(at => middles[at])).diagonal().dominant_axis()
  @order[start..end].sort_by(at => middles[at].component(axis))
  @add_node(start, (start + end) / 2, middles)
  @add_node((start + end) / 2, end, middles)
  @nodes[position].after = @nodes.size
}

// Returns the positions of all the lines that come within `distance` of this one, and some others.
pub fn LineTree.near(self, line: Line, distance: F64) -> List<Int> {
  reach = distance + geometry.resolution([line.from, line.to])
  var found = List<Int>(), position = 0
  while position < @nodes.size {
    node = @nodes[position]
    if is_far(node.bounds, line, reach) {
      position = node.after
      continue
    }

    position += 1
    if position < node.after { continue }
    for at in @order[node.start..node.end] {
      if not is_far(@lines[at].bounds(), line, reach) { found.push(at) }
    }
  }

  found
}

// Returns the positions of all the lines that come within `distance` of a point, and some others.
pub fn LineTree.near_point(self, point: Point, distance: F64) -> List<Int> {
  @near(Line { from: point, to: point }, distance)
}

// Returns the nearest place on any of the lines, if that's within `distance` of the point.
pub fn LineTree.nearest_within(self, point: Point, distance: F64) -> Point? {
  lines = @near_point(point, distance).map(at => @lines[at])
  nearest = try lines.min_by(line => line.distance_to(point))
  if nearest.distance_to(point) <= distance { nearest.nearest(point) } else { none }
}

fn is_far(bounds: Bounds, line: Line, reach: F64) -> Bool {
  apart = (bounds.low - line.bounds().high).max(line.bounds().low - bounds.high)
  if apart.x > reach or apart.y > reach { return true }

  // A long, slanted line passes by most of what's in its own bounds.
  normal = (line.to - line.from).perpendicular()
  radius = bounds.diagonal().scale(0.5) + Point { x: reach, y: reach }
  normal.dot(geometry.midpoint(bounds.low, bounds.high) - line.from).abs()
    > normal.abs().dot(radius)
}
