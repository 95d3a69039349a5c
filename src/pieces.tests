import ./blueprint
import ./commute { Weather }
import ./geometry { closed }

const border = Rect { left: 10, top: 10, right: 584, bottom: 410 }

fn framed(size: PaperSize) -> List<Piece> {
  cut_up([Layer { name: "border", pen: :bold, strokes: [closed(border.corners())] }], size)
}

fn extent(points: [Point]) -> Text {
  box = Rect.around(points)
  "x {box.left}-{box.right} y {box.top}-{box.bottom}"
}

fn layout(piece: Piece) -> Text {
  drawn = extent(piece.layers[0].strokes.flat_map(stroke => stroke))
  "{piece.name}: {drawn} on {piece.page.right} by {piece.page.bottom}"
}

test "each piece's share of the bordered area is centred on its page" {
  expect framed(:a2).map(layout) == ["whole: x 10-584 y 10-410 on 594 by 420"]
  expect framed(:a3).map(layout)
    == ["left: x 5-292 y 10-410 on 297 by 420", "right: x 5-292 y 10-410 on 297 by 420"]
  expect framed(:a4).map(layout) == [
    "top left: x 5-292 y 5-205 on 297 by 210",
    "top right: x 5-292 y 5-205 on 297 by 210",
    "bottom left: x 5-292 y 5-205 on 297 by 210",
    "bottom right: x 5-292 y 5-205 on 297 by 210",
  ]
}

fn marks(piece: Piece) -> Text { piece.trim_marks.map(mark => extent(mark)).join(", ") }

test "each cut edge has a trim mark from 1 to 3 mm beyond each end" {
  expect framed(:a2).map(marks) == [""]
  expect framed(:a3).map(marks)
    == ["x 292-292 y 7-9, x 292-292 y 411-413", "x 5-5 y 7-9, x 5-5 y 411-413"]
  expect framed(:a4).map(marks) == [
    "x 292-292 y 2-4, x 292-292 y 206-208, x 2-4 y 205-205, x 293-295 y 205-205",
    "x 5-5 y 2-4, x 5-5 y 206-208, x 2-4 y 205-205, x 293-295 y 205-205",
    "x 292-292 y 2-4, x 292-292 y 206-208, x 2-4 y 5-5, x 293-295 y 5-5",
    "x 5-5 y 2-4, x 5-5 y 206-208, x 2-4 y 5-5, x 293-295 y 5-5",
  ]
}

test "a pen's ink leaves out the trim marks" {
  for piece in framed(:a4) {
    expect Pen.all.map(pen => piece.ink(pen)) == [0, 0, 287 + 200]
  }
}

fn group_ink(layers: [Layer], name: Str) -> F64 {
  layers.filter(layer => layer.name == name).sum(layer => layer.strokes.sum(it => length(it)))
}

// Checks which bodies and trails are on more than one piece, and how much of them is on each.
fn expect_divided(pieces: [Piece], expected: [(Str, List<F64>)]) {
  divided = pieces[0].layers
    .map(layer => layer.name)
    .filter(name => name.starts_with("body-") or name.starts_with("trail-"))
    .filter(name => pieces.count(piece => group_ink(piece.layers, name) > 0) > 1)
  expect divided == expected.map(group => "{group.0}")
  for (name, lengths) in expected {
    for at, piece in pieces {
      expect group_ink(piece.layers, name).is_near(lengths[at], 0.2)
    }
  }
}

test "the cuts divide his line where a ruler on the plain sheet says they do" {
  expect_divided(cut_up(blueprint.draw(526, :mild), :a2), [])
  expect_divided(cut_up(blueprint.draw(9, :brisk), :a3), [
    ("trail-3", [61.5, 19.5]),
    ("body-10", [387.9, 67.1]),
  ])
  expect_divided(cut_up(blueprint.draw(5, :mild), :a3), [
    ("body-3", [912.5, 1013.5]),
    ("trail-10", [47.8, 37.2]),
  ])
  expect_divided(cut_up(blueprint.draw(222, :scorching), :a4), [
    ("trail-3", [69, 19, 0, 0]),
    ("body-3", [19.6, 1806.4, 0, 0]),
    ("trail-6", [0, 85.6, 0, 46.4]),
    ("body-6", [0, 850.1, 0, 507.9]),
    ("trail-10", [0, 0, 39.6, 36.4]),
  ])
  expect group_ink(cut_up(blueprint.draw(526, :mild), :a4)[0].layers, "trail-3").is_near(54.1, 0.2)
}

test "the pieces have all of the sheet's ink, and 2000 mm of him at every stop" (
  seed: Int,
  weather: Weather,
  size: PaperSize,
) {
  set_time_limit(120s)
  sheet = blueprint.draw(seed, weather)
  pieces = cut_up(sheet, size)
  var trail = 0.0
  for layer in sheet {
    ink = pieces.sum(piece => group_ink(piece.layers, layer.name))
    expect ink.is_near(layer.strokes.sum(stroke => length(stroke.map(svg.as_written))), 0.01)
    if layer.name.starts_with("trail-") { trail += ink }
    if layer.name.starts_with("body-") { expect (ink + trail).is_near(2000, 0.2) }
  }
}
