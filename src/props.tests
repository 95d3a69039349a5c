import ./measures { ink }

test "a box shows nine of its twelve edges, each drawn once" {
  var prop = Prop { foot: xy(50, 50), facing: each(1.0, -1.0) }
  prop.box("0,0 20,10", 8)
  expect ink(prop.sketch.strokes).is_near(3 * (20 + 10 + 8 * backward.length()), 1e-3)
}

test "a later part hides an earlier one" {
  var prop = Prop { foot: xy(50, 50) }
  prop.box("2,2 4,4")
  prop.box("0,0 10,10")
  expect ink(prop.sketch.strokes) == 40
  expect prop.solids.size == 2
}

test "a prop that faces left is mirrored, but its sign isn't" {
  var prop = Prop { foot: xy(50, 50), facing: -1 }
  prop.sign("VAN", xy(10, 5), 3)
  expect prop.sketch.strokes == lettering.write("VAN", xy(40, 45), 3, :center)

  prop.box("0,0 20,10")
  expect prop.bounds() == Rect { left: 30, top: 40, right: 50, bottom: 50 }
}

test "what's in front of a sign is left out of it" {
  var prop = Prop { foot: xy(50, 50) }
  prop.sign("I I", xy(0, 5), 3)
  prop.box("0,0 20,10")
  expect prop.sketch.signs == [lettering.write("I I", xy(50, 45), 3, :center)[..1].list()]
}
