// Draws the demo's mesh, shaded from the river's head in yellow to the reservoir's in blue.

import markup
import math
import trifem { Solution }

pub fn svg(solution: Solution) -> Html {
  var polygons = List<Html>()
  for triangle in solution.mesh.triangles {
    corners = triangle.corners.map(corner => solution.mesh.points[corner])
    points = corners.map(point => "{620.0 + 20.0 * point.x},{20.0 - 20.0 * point.y}").join(" ")
    head = math.sum_of(triangle.corners, corner => solution.values[corner]) / 3.0
    hue = (10.0 + 17.0 * head).round()
    polygons.push("<polygon points='{points}' fill='hsl({hue},70%,70%)'/>\n")
  }

  """
    <svg xmlns="http://www.w3.org/2000/svg" width="1240" height="480">
    <g stroke="#333" stroke-width="0.4" stroke-linejoin="round">{polygons}</g>
    </svg>
    """
}
