// These tests take the sun from the test stick on a finished sheet, as someone holding it would,
// and check every shadow on that sheet against it.
import random
import ./commute { Weather }
import ./daylight { is_shaded }
import ./geometry { Point, Rect, distance, length, resample, steps_in, xy }
import ./ledger { Ledger }
import ./measures { things_in }
import ./panels { read_reach }
import ./props { Prop }
import ./scenes { Episode, Signs }
import ./sheets { Sheet }
import ./snowman { Headgear, Pose, Stance }

// Sorts the points along some strokes into squares, to find quickly whether there's ink at a place.
data Ink { squares: Map<(Int, Int), List<Point>> }

const square_size = 3.0

fn square_of(point: Point) -> (Int, Int) {
  ((point.x / square_size).to_int_clamped(0, 999), (point.y / square_size).to_int_clamped(0, 999))
}

fn Ink.new(strokes: [Stroke]) -> Ink {
  var squares = Map<(Int, Int), List<Point>>()
  for stroke in strokes {
    for point in resample(stroke, steps_in(length(stroke), 0.5)) {
      squares.get_or_insert(square_of(point), []).push(point)
    }
  }

  Ink { squares }
}

fn Ink.is_near(self, point: Point, radius: F64) -> Bool {
  (left, top) = square_of(point - xy(radius, radius))
  (right, bottom) = square_of(point + xy(radius, radius))
  for column in left..=right {
    for row in top..=bottom {
      if @squares.get((column, row)) is some(dots)
          and dots.any(dot => distance(dot, point) <= radius) {
        return true
      }
    }
  }

  false
}

// What may be drawn in place of hatching: whatever stands in front of it, and the annotations.
data Foreground { shapes: List<Convex>, thin_lines: Ink }

fn Foreground.new(sheet: Sheet) -> Foreground {
  // A callout's blank is as wide as its widest row, and takes in its balloon.
  wording =
    sheet.page.lines.map(line => line.box) + sheet.page.shapes.map(shape => Rect.around(shape))
  blanks = wording.map(box => {
    together = wording.filter(other => other.grown(7).touches(box))
    Convex.of(Rect.around(together.flat_map(other => other.corners())).grown(2))
  })

  Foreground {
    shapes: things_in(sheet.walk).flat_map(thing => thing.sketch.covers) + blanks,
    thin_lines: Ink(sheet.strokes("dimensions")),
  }
}

fn Foreground.may_hide(self, point: Point) -> Bool {
  not view.grown(-2.5).has(point)
    or convex.clearance(point, @shapes, 2.5) < 2.5
    or @thin_lines.is_near(point, 2.5)
}

fn expect_no_stray_hatching(strokes: [Stroke], shade: [Convex]) {
  for stroke in strokes {
    nearby = shade.filter(shadow => shadow.bounds.grown(0.01).touches(Rect.around(stroke)))
    for point in stroke + [stroke[0].mix(stroke[1], 0.5)] {
      expect convex.clearance(point, nearby, 1) < 0.01
    }
  }
}

// Returns the middle of a shadow, and points that are most of the way from there to its corners.
fn probes(shadow: Convex) -> List<Point> {
  corners = shadow.corners
  middle = xy(corners.sum(corner => corner.x), corners.sum(corner => corner.y)) / F64(corners.size)
  List.filled_by(4, i => middle.mix(corners[i * corners.size / 4], 0.7)) + [middle]
}

// Returns places that have to be hatched. Rulings are `gap` apart across the light, so one has to
// cross any part of a shadow that's so long.
fn Foreground.places_in_view(self, shade: [Convex], reach: Point, gap: F64) -> List<Point> {
  step = reach.normalize_or_zero() * gap / 2
  shade.flat_map(shadow => probes(shadow).filter(point => {
    shadow.has(point - step) and shadow.has(point + step) and not @may_hide(point)
  }))
}

// His own shadow is drawn only where he stands in the sun.
fn lightly_hatched(sheet: Sheet, reach: Point) -> List<Prop> {
  var things = sheet.walk.litter.map(item => item.prop)
  for at, visit in sheet.walk.visits {
    shade = daylight.shadows(daylight.shelters(sheet.walk, at), reach)
    if not is_shaded(sheet.feet(at + 1), shade) { things.push(visit.figure.prop) }
  }

  things
}

fn expect_one_sun(sheet: Sheet) {
  reach = read_reach(sheet)
  street = sheet.walk.street
  shade = daylight.shadows(street.scenery + [street.leaving_van], reach)
  var foreground = Foreground(sheet)
  for (name, shadows, gap) in [
    ("shadows", copy shade, 1.3),
    ("lost-shadow", daylight.shadows([street.parked_van], reach), 2.2),
    ("own-shadows", daylight.shadows(lightly_hatched(sheet, reach), reach), 1.6),
  ] {
    expect_no_stray_hatching(sheet.strokes(name), shadows)

    // Light hatching gives way to the shade that's already there.
    if name == "own-shadows" { foreground.shapes.extend(shade) }
    ink = Ink(sheet.strokes(name))
    for place in foreground.places_in_view(shadows, reach, gap) {
      expect ink.is_near(place, gap / 2 + 0.3)
    }
  }
}

test "every shadow on a sheet agrees with its test stick, and none is missing" (
  seed: Int,
  weather: Weather,
) {
  set_time_limit(120s)
  expect_one_sun(Sheet(seed, weather))
}

// Lettering can cover a small shadow altogether, so the test above can't insist on seeing each one.
test "on a sheet with room to spare, each thing's shadow is in view to be checked" {
  sheet = Sheet(0, :mild)
  expect_one_sun(sheet)
  expect sheet.walk.litter.size == 2

  (reach, foreground) = (read_reach(sheet), Foreground(sheet))
  for thing in sheet.walk.street.all_props() + lightly_hatched(sheet, reach) {
    places = foreground.places_in_view(daylight.shadows([thing], reach), reach, 1.6)
    expect places.is_empty() == thing.solids.is_empty()
  }
}

test "everything in the street is drawn, and so is his way through the shade" (
  seed: Int,
  weather: Weather,
) {
  set_time_limit(120s)
  sheet = Sheet(seed, weather)
  foreground = Foreground(sheet)
  outlines = Ink(sheet.strokes("furniture"))
  for thing in things_in(sheet.walk) {
    others = foreground.shapes.filter(shape => not thing.sketch.covers.has(shape))
    for stroke in thing.sketch.strokes {
      expect outlines.is_near(stroke[0], 0.01) or convex.clearance(stroke[0], others, 2.5) < 2.5
    }
  }

  dashes = Ink(sheet.strokes("shaded-route"))
  for stroke in sheet.walk.visits.flat_map(visit => visit.shaded_route) {
    expect stroke.all(point => dashes.is_near(point, 1) or foreground.may_hide(point))
  }
}

// Shadows come from a prop's solids, so a part that was drawn without one would have no shadow.
fn expect_drawn_as_built(prop: Prop) {
  expect prop.solids.size == prop.sketch.covers.size
  for at, solid in prop.solids {
    front = solid.outline.map(corner => solid.foot + xy(corner.x, -corner.y))
    built = Convex.around(front + front.map(corner => corner + props.backward * solid.depth))
    drawn = prop.sketch.covers[at]
    expect built.corners.all(corner => convex.clearance(corner, [drawn], 1) < 1e-6)
    expect drawn.corners.all(corner => convex.clearance(corner, [built], 1) < 1e-6)
  }
}

test "each part of the furniture casts its shadow from where it's drawn" {
  var rng = random.new(1)
  (episode, facing) = (each(Episode.all), each(1.0, -1.0))
  sun = Sun { reach: xy(0.5 * facing, 0.4) }
  prop = scenes.stage(episode, xy(300, 100), facing, sun, Signs.choose(edit rng)).prop
  expect prop.solids.is_empty() == (episode is :kerb | :overtaking)
  expect_drawn_as_built(prop)
}

test "so does each part of him, snow included" {
  pose = Pose {
    feet: xy(100, 100),
    facing: each(1.0, -1.0),
    stance: each(Stance.all),
    headgear: each(Headgear.all),
  }

  figure = snowman.draw(Ledger.at_home(), pose)
  expect_drawn_as_built(figure.prop)
  for spiral in figure.spirals {
    expect figure.prop.sketch.covers.any(
      cover => spiral.all(point => convex.clearance(point, [cover], 1) < 0.5)
    )
  }
}
