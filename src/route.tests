import ./measures { ink }

const yard = Rect { left: 0, top: 0, right: 200, bottom: 100 }

fn patch(left: F64, top: F64, right: F64, bottom: F64) -> Convex {
  Convex.of(Rect { left, top, right, bottom })
}

fn crossing(shade: [Convex], obstacles: [Convex]) -> Stroke {
  Terrain.survey(yard, shade, obstacles).path([xy(21, 51)], [xy(181, 51)])
}

test "with nothing in the way, he goes straight there" {
  path = crossing([], [])
  expect path.first() == xy(21, 51) and path.last() == xy(181, 51)
  expect length(path).is_near(160, 0.01)
}

test "he goes out of his way for shade" {
  shadow = patch(30, 66, 170, 80)
  expect ink(convex.inside([crossing([shadow], [])], [shadow])) > 110
}

test "he goes round an obstacle, even one that stands in the shade" {
  wall = patch(98, 20, 101, 75)
  expect crossing([patch(0, 40, 200, 60)], [wall])
    .all(point => convex.clearance(point, [wall], 9) > 2)
}
