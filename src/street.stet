// Lays out a street. He lives on the far side and works directly opposite, but the shade takes him
// along the far pavement, over the road by the van, and all the way back along the near one.
import random { Rng }
import ./convex { Convex }
import ./furniture
import ./geometry { Point, Rect, Stroke, closed, line, xy }
import ./props { Prop, backward }
import ./scenes { Episode, Scene, Signs, Stop }
import ./sun { Sun }

// The part of the sheet that shows the street.
pub const view = Rect { left: 10, top: 10, right: 584, bottom: 340 }

// Millimetres of street to each millimetre of paper.
pub const scale = 25.0

const far_row = 110.0
const far_kerb = 146.0
const van_lane = 214.0
const near_kerb = 276.0
const near_row = 302.0

pub data Street {
  sun: Sun,
  facing: F64,  // 1 if he sets off to the right, and -1 if to the left
  scenery: List<Prop>,
  parked_van: Prop,
  leaving_van: Prop,
  stops: List<Stop>,
}

// Returns the x that's this far from the end of the street where he crosses.
fn from_crossing(facing: F64, distance: F64) -> F64 {
  view.center().x + facing * (view.width() / 2 - distance)
}

// Returns the room that a scene takes up, with him in it.
fn extent(scene: Scene) -> Rect {
  stop = scene.stop
  ahead: F64 = if stop.episode is :overtaking { 62 } else { 20 }
  figure = [stop.feet - xy(26 * stop.facing, 0), stop.feet + xy(ahead * stop.facing, 0)]
  Rect.around(scene.prop.sketch.covers.flat_map(cover => cover.corners) + figure)
}

// Spreads the episodes evenly across the whole sheet, in the direction that he's walking. If they
// would overlap, the first of the extras is left out.
fn row(episodes: [Episode], y: F64, facing: F64, sun: Sun, signs: Signs) -> List<Scene> {
  claim every Sun.cast(caster, _, _) returned _ { identical(caster, sun) }

  margin = 9.0
  extents = episodes.map(episode => extent(scenes.stage(episode, xy(0, y), facing, sun, signs)))
  gap = (view.width() - 2 * margin - extents.sum(room => room.width())) / F64(episodes.size - 1)
  if gap < 0 {
    extra = episodes.first_where(scenes.is_extra) else panic("the main episodes fit in a row")
    return row(episodes.filter(episode => episode != extra), y, facing, sun, signs)
  }

  var staged = List<Scene>(), reached = from_crossing(-facing, margin)
  for at, room in extents {
    x = reached - if facing > 0 { room.left } else { room.right }
    staged.push(scenes.stage(episodes[at], xy(x, y), facing, sun, signs))
    reached += facing * (room.width() + gap)
  }

  staged
}

fn between(edit rng: Rng, low: F64, high: F64) -> F64 { low + (high - low) * rng.float() }

pub fn lay_out(edit rng: Rng) -> Street {
  // His stops are placed in shadows of the street's own sun.
  claim every Sun.cast(caster, _, _) returned _ { identical(caster, result.sun) }

  facing = scenes.pick(edit rng, [1.0, -1.0])
  side = scenes.pick(edit rng, [1.0, -1.0])
  sun = Sun { reach: xy(side * between(edit rng, 0.45, 0.7), between(edit rng, 0.36, 0.48)) }
  signs = Signs.choose(edit rng)

  var far_episodes: List<Episode> = rng.sample(scenes.tall_extras, 2) + [:lamppost, :ladder]
  rng.shuffle(edit far_episodes)
  far = row([Episode.home] + far_episodes, far_row, facing, sun, signs)

  // The first two need no furniture, which leaves that end of the road clear for his scribble.
  near_episodes = [Episode.kerb, :overtaking] + rng.sample(scenes.low_extras, 3) + [:office]
  near = row(near_episodes, near_row, -facing, sun, signs)

  // Whichever way its shadow falls, he waits about as far from the end of the street.
  parking = from_crossing(facing, between(edit rng, 125, 145)) - sun.reach.x * 20
  unlettered = Signs { ..signs, trade: "", slogan: "" }
  van = scenes.stage(:van, xy(parking, van_lane), -facing, sun, unlettered)
  driven = xy(parking - facing * between(edit rng, 175, 200), van_lane)
  var leaving_van = scenes.stage(:van, driven, -facing, sun, signs).prop
  furniture.exhaust(edit leaving_van)

  Street {
    sun,
    facing,
    scenery: (far + near).map(scene => scene.prop),
    parked_van: van.prop,
    leaving_van,
    stops: (far + [van] + near).map(scene => scene.stop),
  }
}

pub fn Street.all_props(self) -> List<Prop> { @scenery + [@parked_van, @leaving_van] }

pub fn Street.van_stop(self) -> Int {
  @stops.find_where(stop => stop.episode is :van) else panic("every street has a van")
}

// The cases are in the order in which they happen.
pub type Van = parked | gone

// Returns where the van is while he's at this stop, and on his way there. It drives off as he
// leaves its own stop, so a leg goes by the stop at which it ends.
pub fn Street.van_at(self, stop: Int) -> Van {
  if stop <= @van_stop() { :parked } else { :gone }
}

// The shadows that shelter him.
pub fn Street.shade(self, van: Van) -> List<Convex> {
  claim every Sun.cast(caster, _, _) returned _ { identical(caster, @sun) }

  drawn_van = match van {
    :parked => @parked_van
    :gone => @leaving_van
  }

  @scenery.flat_map(prop => @sun.shadows(prop)) + @sun.shadows(drawn_van)
}

// A point on the crossing that runs from his door to the office.
pub fn Street.zebra_crossing(self) -> Point { xy(from_crossing(@facing, 535), far_kerb + 43) }

// The kerbs and whatever else lies flat on the ground.
pub fn Street.markings(self) -> List<Stroke> {
  var strokes = List<Stroke>()
  for y in [far_kerb, near_kerb] {
    for edge in [y, y + 2.5] {
      strokes.push(line(xy(view.left, edge), xy(view.right, edge)))
    }

    for stone in 0..24 {
      joint = xy(view.left + 12 + 24 * F64(stone), y + 2.5)
      strokes.push(line(joint, joint + backward * 2.5 / -backward.y))
    }
  }

  middle = (far_kerb + near_kerb) / 2 + 12
  for dash in 0..14 {
    left = view.left + 16 + 40 * F64(dash)
    if (left + 10 - @zebra_crossing().x).abs() < 35 { continue }
    strokes.push(line(xy(left, middle), xy(left + 20, middle)))
  }

  (stripe, slant) = (xy(17, 0), backward * 4 / -backward.y)
  for step in -4..=10 {
    center = @zebra_crossing() + xy(0, 8 * F64(step))
    strokes.push(closed([
      center - stripe,
      center + stripe,
      center + stripe + slant,
      center - stripe + slant,
    ]))
  }

  strokes
}

test "a street has every main episode, and its furniture fits on the sheet without overlapping" (
  seed: Int,
) {
  var rng = random.new(seed)
  street = lay_out(edit rng)
  episodes = street.stops.map(stop => stop.episode)
  expect episodes.first() == :home and episodes.last() == :office
  expect [Episode.lamppost, :ladder, :van, :kerb, :overtaking].all(episode => episodes.has(episode))
  for prop in street.all_props() {
    expect prop.sketch.strokes.all(stroke => stroke.all(point => view.has(point)))
  }

  rooms = street.scenery.filter(prop => not prop.solids.is_empty()).map(prop => prop.bounds())
  for at, room in rooms { expect not rooms[..at].any(earlier => earlier.touches(room)) }
}
