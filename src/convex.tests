import ./geometry { length }
import ./measures { ink }

fn square(left: F64, top: F64) -> Convex {
  Convex.of(Rect { left, top, right: left + 10, bottom: top + 10 })
}

test "a hull leaves out the points inside it and along its edges" {
  hull = Convex.around([xy(0, 0), xy(2, 2), xy(4, 4), xy(4, 0), xy(2, 0), xy(0, 4), xy(0, 4)])
  expect hull.corners == [xy(0, 0), xy(4, 0), xy(4, 4), xy(0, 4)]
}

test "shapes that meet along an edge hide a line with no gap" {
  sections = split(line(xy(-5, 5), xy(25, 5)), [square(10, 0), square(0, 0)])
  expect sections.map(section => (length(section.stroke).round(), section.is_inside))
    == [(5.0, false), (20.0, true), (5.0, false)]
}

test "a shape doesn't hide its own outline" {
  expect outside([square(0, 0).outline()], [square(0, 0)]) == [square(0, 0).outline()]
}

test "clearance is measured to the nearest edge or corner" {
  shapes = [square(0, 0), square(30, 0)]
  expect [xy(5, 5), xy(27, 5), xy(13, 14), xy(5, 90)].map(point => clearance(point, shapes, 20))
    == [0.0, 3.0, 5.0, 20.0]
}

type Place = Int where 0 <= it <= 40

test "splitting keeps all of a stroke, and puts each part on the right side" (
  points: List<(Place, Place)>,
  corners: List<(Place, Place)>,
) {
  stroke = points.map(((x, y)) => xy(F64(x), F64(y)))
  sections = split(stroke, corners.map(((x, y)) => square(F64(x), F64(y))))
  expect ink(sections.map(section => section.stroke)).is_near(length(stroke), 1e-2)

  for section in sections {
    point = section.stroke[0].mix(section.stroke[1], 0.618)
    depths = corners.map(((x, y)) => 5 - (point - xy(F64(x + 5), F64(y + 5))).max_abs_component())
    expect if section.is_inside {
      depths.any(depth => depth > -1e-3)
    } else {
      depths.all(depth => depth < 1e-3)
    }
  }
}
