import ./measures { ink }

type Tenths = Int where -9 <= it <= 9
type Offset = Int where -40 <= it <= 40

// Walks from the ground toward the sun, and returns whether that runs into a box of 20 by 30 by 10
// which floats 5 above the origin, and has been made `slack` larger all round.
fn ray_hits_box(ground: Point, reach: Point, slack: F64) -> Bool {
  for step in 0..800 {
    height = F64(step) / 20
    below = ground - reach * height
    depth = below.y / backward.y
    across = below.x - depth * backward.x
    if (across - 10).abs() < 10 + slack
        and (height - 20).abs() < 15 + slack
        and (depth - 5).abs() < 5 + slack {
      return true
    }
  }

  false
}

test "the ground is in shadow just where a solid is between it and the sun" (
  lean: Tenths,
  x: Offset,
) {
  sun = Sun { reach: xy(F64(lean) / 10, 0.45) }
  var prop = Prop { foot: xy(0, 0) }
  prop.box("0,5 20,35", 10)
  shadows = sun.shadows(prop)
  for y in -6..20 {
    ground = xy(F64(x), F64(y))
    if shadows.any(shadow => shadow.has(ground)) {
      expect ray_hits_box(ground, sun.reach, 0.1)
    } else {
      expect not ray_hits_box(ground, sun.reach, -0.1)
    }
  }
}

test "two shadows in one place are hatched once" {
  sun = Sun { reach: xy(0.6, 0.45) }
  patch = Convex.of(Rect { left: 0, top: 0, right: 60, bottom: 40 })
  expect ink(sun.hatch([patch, patch], 2)).is_near(60 * 40 / 2, 5)
}

test "a sun at the top left of the page is in the south-east" {
  sun = Sun { reach: xy(1, 1) / 2.0.sqrt() }
  expect sun.altitude().is_near(45, 1e-9) and sun.bearing().is_near(135, 1e-9)
}
