import ./blueprint
import ./commute { Weather }
import ./geometry { closed }
import ./measures { border, expect_line_is_kept, ink, ink_by_stop, is_body_or_trail, strokes_of }

fn framed(size: PaperSize) -> List<Piece> {
  cut_up([Layer { name: "border", pen: :bold, strokes: [closed(border.corners())] }], size)
}

fn extent(points: [Point]) -> Text {
  box = Rect.around(points)
  "x {box.left}-{box.right} y {box.top}-{box.bottom}"
}

fn layout(piece: Piece) -> Text {
  drawn = extent(piece.layers[0].strokes.flat_map(stroke => stroke))
  "{piece.name}: {drawn} on {piece.page.right} by {piece.page.bottom}"
}

test "each piece's share of the bordered area is centred on its page" {
  expect framed(:a2).map(layout) == ["whole: x 10-584 y 10-410 on 594 by 420"]
  expect framed(:a3).map(layout)
    == ["left: x 5-292 y 10-410 on 297 by 420", "right: x 5-292 y 10-410 on 297 by 420"]
  expect framed(:a4).map(layout) == [
    "top left: x 5-292 y 5-205 on 297 by 210",
    "top right: x 5-292 y 5-205 on 297 by 210",
    "bottom left: x 5-292 y 5-205 on 297 by 210",
    "bottom right: x 5-292 y 5-205 on 297 by 210",
  ]
}

fn marks(piece: Piece) -> Text { piece.trim_marks.map(mark => extent(mark)).join(", ") }

test "each cut edge has a trim mark from 1 to 3 mm beyond each end" {
  expect framed(:a2).map(marks) == [""]
  expect framed(:a3).map(marks)
    == ["x 292-292 y 7-9, x 292-292 y 411-413", "x 5-5 y 7-9, x 5-5 y 411-413"]
  expect framed(:a4).map(marks) == [
    "x 292-292 y 2-4, x 292-292 y 206-208, x 2-4 y 205-205, x 293-295 y 205-205",
    "x 5-5 y 2-4, x 5-5 y 206-208, x 2-4 y 205-205, x 293-295 y 205-205",
    "x 292-292 y 2-4, x 292-292 y 206-208, x 2-4 y 5-5, x 293-295 y 5-5",
    "x 5-5 y 2-4, x 5-5 y 206-208, x 2-4 y 5-5, x 293-295 y 5-5",
  ]
}

test "a pen's ink leaves out the trim marks" {
  for piece in framed(:a4) {
    expect Pen.all.map(pen => piece.ink(pen)) == [0, 0, 287 + 200]
  }
}

fn group_ink(layers: [Layer], name: Str) -> F64 { ink(strokes_of(layers, name)) }

// Checks which bodies and trails are on more than one piece, and how much of them is on each.
fn expect_divided(pieces: [Piece], expected: [(Str, List<F64>)]) {
  divided = pieces[0].layers.filter(is_body_or_trail)
    .map(layer => layer.name)
    .filter(name => pieces.count(piece => group_ink(piece.layers, name) > 0) > 1)
  expect divided == expected.map(group => "{group.0}")
  for (name, lengths) in expected {
    for at, piece in pieces {
      expect group_ink(piece.layers, name).is_near(lengths[at], 0.2)
    }
  }
}

test "the cuts divide his line where a ruler on the plain sheet says they do" {
  expect_divided(cut_up(blueprint.draw(526, :mild), :a2), [])
  expect_divided(cut_up(blueprint.draw(9, :brisk), :a3), [
    ("trail-3", [61.5, 19.5]),
    ("body-10", [387.9, 67.1]),
  ])
  expect_divided(cut_up(blueprint.draw(5, :mild), :a3), [
    ("body-3", [912.5, 1013.5]),
    ("trail-10", [47.8, 37.2]),
  ])
  expect_divided(cut_up(blueprint.draw(222, :scorching), :a4), [
    ("trail-3", [69, 19, 0, 0]),
    ("body-3", [19.6, 1806.4, 0, 0]),
    ("trail-6", [0, 85.6, 0, 46.4]),
    ("body-6", [0, 850.1, 0, 507.9]),
    ("trail-10", [0, 0, 39.6, 36.4]),
  ])
  expect group_ink(cut_up(blueprint.draw(526, :mild), :a4)[0].layers, "trail-3").is_near(54.1, 0.2)
}

test "the pieces have all of the sheet's ink, and 2000 mm of him at every stop" (
  seed: Int,
  weather: Weather,
  size: PaperSize,
) {
  set_time_limit(120s)
  sheet = blueprint.draw(seed, weather)
  pieces = cut_up(sheet, size)
  gathered = sheet.map(layer => {
    Layer { ..layer, strokes: pieces.flat_map(piece => strokes_of(piece.layers, layer.name)) }
  })

  for at, layer in sheet {
    written = layer.strokes.map(stroke => stroke.map(svg.as_written))
    expect ink(gathered[at].strokes).is_near(ink(written), 0.01)
  }

  expect_line_is_kept(ink_by_stop(gathered), 0.2)
}
