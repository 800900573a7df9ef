// Drawings, and parts of them, that several modules' tests use.

import ./drawing { Fill, NamedLine, Shape }
import ./geometry { Point }

pub fn at(x: F64, y: F64) -> Point { Point { x, y } }

// A material with no name is a hole.
pub fn polygon(material: Str, places: [(F64, F64)]) -> Shape {
  fill: Fill = if material.is_empty() { :hole } else { :material(material) }
  Shape { corners: places.map(((x, y)) => at(x, y)), fill }
}

pub fn box(material: Str, left: F64, bottom: F64, right: F64, top: F64) -> Shape {
  polygon(material, [(left, bottom), (right, bottom), (right, top), (left, top)])
}

pub fn line(name: Str, places: [(F64, F64)]) -> NamedLine {
  NamedLine { name, path: places.map(((x, y)) => at(x, y)) }
}
