// Problems whose materials have a longest side, and whose meshes, flows or refusals are known.

import trifem { Material, Problem }

import ../src/samples { framed }

fn limited(longest_side: F64?, conductivity: F64 = 1.0) -> Material {
  Material { conductivity, longest_side }
}

// A row of unit squares, with a drop of 1 from left to right.
fn squares(row: Str, a: F64?, b: F64? = none) -> Problem {
  framed([row], left: :fixed(1.0), right: :fixed(0.0), a: limited(a), b: limited(b))
}

test "a longest side has to be a finite number over 0, unless its material is spare" {
  length = each(0.0, -1.0, F64.infinity(), F64.nan())
  expect trifem.solve(squares("a", length)) fails :invalid_material("a")
  expect trifem.solve(squares("a", none, b: length)) == trifem.solve(squares("a", none))
}
