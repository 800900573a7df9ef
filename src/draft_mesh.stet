// The plate that a drawing shows, with its lines in place. It's triangulated with no added points.

import ./arrangement { Arrangement, Limits, Stroke }
import ./delaunay { Delaunay, Side }
import ./drawing { DrawingError, NamedLine }
import ./geometry { Line }
import ./mesh { Edge, Mesh, NamedEdge, Stretch, Triangle }
import ./regions { Regions }
import ./straight

// A triangle's layer is its material's position in `materials`. `names` has the walls that lines
// run along.
pub data DraftMesh {
  plane: Delaunay,
  materials: List<Text>,
  names: Map<Edge, Text>,
  resolution: F64,
}

// The lines have been snapped. It gives up if it's clear that they need over `max_triangles`.
pub fn DraftMesh.new(
  regions: Regions,
  lines: [NamedLine],
  resolution: F64,
  max_triangles: Int,
) -> DraftMesh fails DrawingError {
  plan = arranged(strokes_of(regions, lines), resolution, max_triangles)
  plane = plan.painted(source => source.material())
  names = line_names(lines, plan, plane)
  DraftMesh { plane, materials: regions.materials, names, resolution }
}

// What a stroke is part of. Each number is a position in the list of materials or of lines.
type Source = boundary(material: Int) | line(Int)

fn Source.material(self) -> Int? {
  if self is :boundary(material) { material } else { none }
}

fn Source.line_position(self) -> Int? {
  if self is :line(at) { at } else { none }
}

fn strokes_of(regions: Regions, lines: [NamedLine]) -> List<Stroke<Source>> {
  var strokes = regions.boundaries.map(boundary => {
    Stroke { line: boundary.line, owner: Source.boundary(boundary.material) }
  })

  for at, NamedLine { path, .. } in lines {
    for end in 1..path.size {
      strokes.push(Stroke { line: Line { from: path[end - 1], to: path[end] }, owner: :line(at) })
    }
  }

  strokes
}

fn arranged(strokes: [Stroke<Source>], resolution: F64, max_triangles: Int) -> Arrangement<Source>
    fails DrawingError {
  // All of these crossings show, and a mesh has more triangles than crossings.
  limits = Limits { crossings: max(max_triangles, arrangement.quick_crossings) }
  Arrangement(strokes, resolution, limits) catch e {
    match e {
      :tangled(place) => fail :too_fine(place)
      :too_many_crossings(_, finest) => fail :too_many_triangles(max_triangles, finest)
      :too_many_cuts(_) => panic("there's no limit on cuts")
    }
  }
}

// Fails for a line that leaves the plate, shares a stretch or has no piece.
fn line_names(lines: [NamedLine], plan: Arrangement<Source>, plane: Delaunay) -> Map<Edge, Text>
    fails DrawingError {
  var names = Map<Edge, Text>(), has_length = List.filled(lines.size, false)
  for piece, sources in plan.pieces {
    along = sources.filter_map(source => source.line_position()).sorted()
    [at, ..] = along else continue
    side = Side(piece.low, piece.high)
    if not plane.faces.has(side) and not plane.faces.has(side.twin()) { fail :stray_line(at) }
    if along.get(1) is some(other) { fail :shared_stretch(at, other) }
    names[piece] = lines[at].name
    has_length[at] = true
  }

  // A line that's barely longer than the resolution can still end up at one vertex.
  if has_length.find(false) is some(at) { fail :empty_line(at) }
  names
}

// Fails for a pinch, or a hairline gap whose faces aren't named to within `snap_distance` of its
// ends.
pub fn DraftMesh.check_outline(self, snap_distance: F64) fails DrawingError {
  outline = outline_of(@plane)
  check_no_pinch(@plane, outline)
  stretches = straight.stretches(@plane.points, outline.map(side => side.edge()), @resolution)
    .map(vertices => outline_stretch(@plane, vertices, @names))
  if mesh.find_unnamed_face(@plane.points, stretches, @resolution, snap_distance) is some(place) {
    fail :hairline_gap(place)
  }
}

// Returns the sides that have the plate on their left only.
fn outline_of(plane: Delaunay) -> List<Side> {
  // Every material counts as the same thing.
  plane.dividing_walls(_ => 0).map(wall => {
    side = Side(wall.low, wall.high)
    if plane.faces.has(side) { side } else { side.twin() }
  })
}

fn check_no_pinch(plane: Delaunay, outline: [Side]) fails DrawingError {
  var starts = Set<Int>()
  for side in outline {
    if not starts.add(side.from) { fail :pinch(plane.points[side.from]) }
  }
}

fn outline_stretch(plane: Delaunay, take vertices: List<Int>, names: Map<Edge, Text>) -> Stretch {
  if not plane.faces.has(Side(vertices[0], vertices[1])) { vertices.reverse() }
  distances = vertices.map(vertex => plane.line(Side(vertices[0], vertex)).length())
  var unnamed = List<(F64, F64)>()
  for at in 1..vertices.size {
    if not names.has(Edge(vertices[at - 1], vertices[at])) {
      unnamed.push((distances[at - 1], distances[at]))
    }
  }

  Stretch { ends: [vertices[0], vertices[vertices.size - 1]], unnamed }
}

pub fn DraftMesh.to_mesh(self) -> Mesh {
  // The plane's frame isn't part of the plate.
  var numbers = Map<Int, Int>(), triangles = List<Triangle>(), edges = List<NamedEdge>()
  for side, face in @plane.faces {
    if side.from > min(side.to, face.apex) { continue }
    [a, b, c] = [side.from, side.to, face.apex].map(at => numbers.get_or_insert(at, numbers.size))
      else panic("there are three corners")
    triangles.push(Triangle { corners: [a, b, c], material: @materials[face.layer] })
  }

  for wall, whole in @plane.walls {
    name = @names.get(whole) else continue
    edges.push(NamedEdge { ends: Edge(numbers[wall.low], numbers[wall.high]).ends(), name })
  }

  Mesh { points: numbers.keys().map(vertex => @plane.points[vertex]), triangles, edges }
}
