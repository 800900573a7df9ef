// Holes that reach far beyond the plate, and cross each other out there.

import trifem { Drawing, Shape }

import ../src/sketches { area_of, at, box, placed, polygon }

fn square() -> Shape { box("a", -1.0, -1.0, 1.0, 1.0) }

fn four_holes() -> List<Shape> {
  [
    polygon("", [
      (-24.179936213581684, 43.771802392717625),
      (-67.62095778224088, 20.6738015036518),
      (-20.6738015036518, -67.62095778224088),
      (22.7672200650074, -44.522956893175056),
    ]),
    polygon("", [
      (-36.52271671329976, 34.15744668267894),
      (-70.69990853988241, -1.2340714939827038),
      (1.2340714939827038, -70.69990853988241),
      (35.41126332056537, -35.30839036322078),
    ]),
    polygon("", [
      (-43.77180239271764, -24.179936213581662),
      (-20.673801503651834, -67.62095778224088),
      (67.62095778224088, -20.673801503651834),
      (44.52295689317507, 22.76722006500738),
    ]),
    polygon("", [
      (-34.15744668267896, -36.52271671329974),
      (1.2340714939826611, -70.69990853988241),
      (70.69990853988241, 1.2340714939826611),
      (35.3083903632208, 35.41126332056535),
    ]),
  ]
}

test "four large holes trim a square to a few triangles" {
  mesh = trifem.make_mesh(Drawing { shapes: [square()] + four_holes() })
  expect mesh.triangles.size < 50 and area_of(mesh, "a").is_near(3.132078, 5e-7)
}

// The holes leave a regular polygon, whose sides are 0.8 from its center.
fn trimmed(count: Size, first_degrees: F64, reach: F64) -> Drawing {
  hole = Drawing { shapes: [box("", 0.8, -reach, reach, reach)] }
  holes = List.filled_by(count, step => {
    degrees = first_degrees + 360.0 * F64(step) / F64(count)
    placed(hole, degrees.to_radians(), at(0.0, 0.0)).shapes[0]
  })

  Drawing { shapes: [square()] + holes }
}

test "twenty holes trim it alike, however far they reach" {
  mesh = trifem.make_mesh(trimmed(20, 10.0, each(2.0, 50.0, 1000.0)))
  expect mesh.triangles.size < 100 and area_of(mesh, "a").is_near(2.027321, 5e-7)
}

test "holes that cross far from the plate aren't too fine for it" {
  expect trifem.make_mesh(trimmed(8, 15.0, 60.0)).triangles.size == 6

  shapes = [
    box("a", 0.0, 0.0, 1.0, 1.0),
    polygon("", [(29.6, 73.4), (33.6, 65.2), (39.1, 70.5)]),
    polygon("", [(28.8, 68.1), (34.4, 70.5), (33.2, 72.2)]),
    polygon("", [(23.4, 60.2), (39.8, 78.4), (38.8, 77.6)]),
  ]

  expect trifem.make_mesh(Drawing { shapes }).triangles.size == 2
}
