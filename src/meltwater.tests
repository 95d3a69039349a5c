import ./geometry { line }

type Distance = Int where 2 <= it <= 150
type Tenths = Int where 12 <= it <= 90

fn wall(top: F64, bottom: F64) -> Convex { Convex.of(Rect { left: -50, top, right: 200, bottom }) }

test "a trail uses up exactly its line, joins its ends, and keeps between the walls" (
  seed: Int,
  distance: Distance,
  excess: Tenths,
) {
  var rng = random.new(seed)
  (from, to) = (xy(0, 0), xy(F64(distance), 0))
  wanted = F64(distance * excess) / 10
  trail = wriggle(line(from, to), wanted, [wall(-20, -6), wall(9, 20)], edit rng)
    else panic("there's room")
  expect length(trail).is_near(wanted, 1e-4)
  expect trail.first() == from and trail.last() == to
  expect trail.all(point => -6 < point.y < 9)
}

test "a trail is refused where there's no room for it" {
  var rng = random.new(1)
  expect wriggle(line(xy(0, 0), xy(50, 0)), 400, [wall(-9, -0.1), wall(0.1, 9)], edit rng) is none
}
