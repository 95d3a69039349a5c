// These tests read the sun's panel off a finished sheet: the test stick, the north arrow and
// the lettered angles.
import ./commute { Weather }
import ./convex
import ./geometry { length }
import ./sheets { Sheet }
import ./specks

const sun_panel = Rect { left: 413, top: 351, right: 461, bottom: 409 }

// Returns the shadow of each millimetre of the stick.
pub fn read_reach(sheet: Sheet) -> Point {
  [stick, shadow] = sheet.strokes("border")
      .filter(stroke => stroke.size == 2 and sun_panel.has(stroke[0]))
    else panic("the panel has a stick and its shadow")
  expect shadow[0] == stick[0] and stick[1].x == stick[0].x and stick[1].y < stick[0].y
  (shadow[1] - shadow[0]) / length(stick)
}

fn degrees(sheet: Sheet, label: Str) -> F64 {
  [figure] = sheet.page.lines.filter_map(line => {
    (try (try line.text.strip_prefix("{label} ")).strip_suffix(" DEG")).to_float()
  }) else panic("one line gives the {label}")

  figure
}

// `letter` is the box of its N, which can only be read if it's upright.
data NorthArrow { shaft: Stroke, head: Stroke, letter: Rect }

fn find_north_arrow(sheet: Sheet) -> NorthArrow {
  (letter, rules) = (sheet.page.line("N").box, sheet.strokes("rules"))
  [shaft] = rules.filter(stroke => stroke.size == 2 and letter.grown(2).has(stroke[1]))
    else panic("one line ends at the N")
  [head] = rules.filter(stroke => stroke[0] == shaft[1]) else panic("that line has a head")
  NorthArrow { shaft, head, letter }
}

// Lays a protractor on the north arrow. Since y grows down the page, `heading` turns clockwise.
fn expect_true_angles(sheet: Sheet, reach: Point) {
  shaft = find_north_arrow(sheet).shaft
  sighted = (shaft[1] - shaft[0]).rotate(heading(degrees(sheet, "BEARING").to_radians()))
  expect sighted.cross(-reach).atan2(sighted.dot(-reach)).to_degrees().is_near(0, 0.501)
  expect 0 <= degrees(sheet, "BEARING") < 360
  expect degrees(sheet, "ALTITUDE").is_near(1.0.atan2(reach.length()).to_degrees(), 0.501)
}

fn expect_plain_north_arrow(sheet: Sheet) {
  NorthArrow { shaft, head, letter } = find_north_arrow(sheet)
  (tail, tip) = (shaft[0], shaft[1])
  expect tip.x == tail.x and tip.y - tail.y >= 8
  expect head.all(point => point.y <= tip.y) and letter.top > tip.y

  // The stick has no head, and the ray's is 1.5 mm wide.
  expect Rect.around(head).width() > 3

  // The margin leaves 1 mm of paper between strokes of the boldest pen.
  room = Rect.around(shaft + head + letter.corners()).grown(1.5)
  expect room.corners().all(corner => sun_panel.has(corner))
  others = sheet.layers.flat_map(layer => layer.strokes).filter(stroke => {
    stroke != shaft and stroke != head and not stroke.all(point => letter.grown(0.01).has(point))
  })

  expect convex.inside(others, [Convex.of(room)]) == []
}

fn expect_true_sun_panel(sheet: Sheet) {
  expect_true_angles(sheet, read_reach(sheet))
  expect_plain_north_arrow(sheet)

  // The largest setting of --shortest leaves all that it takes to check the bearing.
  thinned = Sheet { ..sheet, layers: specks.leave_out(sheet.layers, 2) }
  expect_true_angles(thinned, read_reach(thinned))
}

test "the angles are true by the test stick and the north arrow, which is clear of all else" (
  seed: Int,
  weather: Weather,
) {
  set_time_limit(120s)
  expect_true_sun_panel(Sheet(seed, weather))
}

test "they are true on a sheet with room to spare too" { expect_true_sun_panel(Sheet(0, :mild)) }

test "the sun's panel gives its bearing, and says where north is" {
  set_time_limit(120s)
  (seed, weather, bearing) = each(
    (9, Weather.brisk, 124.0),
    (526, Weather.mild, 237.0),
    (222, Weather.scorching, 227.0),
    (5007, Weather.scorching, 122.0),
  )
  sheet = Sheet(seed, weather)
  expect degrees(sheet, "BEARING") == bearing
  expect sheet.page.lines.any(line => line.text == "N" and sun_panel.has(line.box.center()))
}
