// Meshes that several modules' tests use.

import ./geometry { Point }
import ./mesh { Mesh, NamedEdge, Triangle }

// A mesh of the material "a", with no named edges.
pub fn plain(places: [(F64, F64)], triangles: [[Int; 3]]) -> Mesh {
  Mesh {
    points: places.map(((x, y)) => Point { x, y }),
    triangles: triangles.map(corners => Triangle { corners, material: "a" }),
    edges: [],
  }
}

// A plate of unit squares, drawn with its top row first. Each letter names a square's material, and
// a space leaves it out. Edges on the drawing's frame are named "left", "right", "top" and
// "bottom".
pub fn tiles(rows: [Str]) -> Mesh {
  var plate = Mesh { points: [], triangles: [], edges: [] }
  for from_top, row in rows {
    y = rows.size - 1 - from_top
    for x, letter in row.bytes {
      if letter == ' ' { continue }
      a = vertex_at(edit plate, x, y)
      b = vertex_at(edit plate, x + 1, y)
      c = vertex_at(edit plate, x + 1, y + 1)
      d = vertex_at(edit plate, x, y + 1)
      for corners in [[a, b, c], [a, d, c]] {
        plate.triangles.push(Triangle { corners, material: "{Char(letter)}" })
      }

      if x == 0 { plate.edges.push(NamedEdge { ends: [a, d], name: "left" }) }
      if x == row.size - 1 { plate.edges.push(NamedEdge { ends: [b, c], name: "right" }) }
      if y == 0 { plate.edges.push(NamedEdge { ends: [a, b], name: "bottom" }) }
      if from_top == 0 { plate.edges.push(NamedEdge { ends: [d, c], name: "top" }) }
    }
  }

  plate
}

pub fn vertex_at(edit plate: Mesh, x: Int, y: Int) -> Int {
  point = Point { x: F64(x), y: F64(y) }
  plate.points.push_unique(point)
  plate.points.find(point) else panic("it was just added")
}
