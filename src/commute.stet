// Walks him down a street: finds the route, works out what the sun takes, and lays that as trail.
import random { Rng }
import ./convex { Convex }
import ./geometry { Rect, Stroke, length, resample, steps_in }
import ./ledger { Ledger, Light, Line, line_at_home }
import ./losses { Litter, Loss, Surroundings }
import ./meltwater
import ./route { Terrain }
import ./scenes { Stop }
import ./snowman { Figure, Pose }
import ./street as streets { Street, Van, view }
import ./sun { Sun }

// `rate` is the line that he loses for each millimetre of sun that he hurries through. What arrives
// is from `least` to `most`, and the difference is lost in mishaps.
pub table Weather | rate: F64 | least: Int | most: Int {
  brisk           | 1.13      | 320        | 420
  mild            | 1.18      | 120        | 240
  scorching       | 1.22      | 25         | 70
}

// He isn't in the sun unless he gets this far from shade, since a trail needs some room.
const shadow_fringe = 0.6

// A street that leaves less line than this for mishaps isn't disastrous enough to draw.
const least_for_mishaps = 550

data Stretch { path: Stroke, light: Light }

// The way from one stop to the next.
type Leg = List<Stretch>

spec fn leg_melt(leg: [Stretch]) -> Int {
  claim result >= 0

  leg.sum(stretch => stretch.light.melt())
}

spec fn total_melt(legs: [Leg]) -> Int { legs.sum(leg => leg_melt(leg)) }

// `trail` and `shaded_route` are how he got here from the stop before.
pub data Visit {
  stop: Stop,
  pose: Pose,
  ledger: Ledger,
  figure: Figure,
  trail: List<Stroke> = [],
  shaded_route: List<Stroke> = [],
}

pub data Commute { street: Street, weather: Weather, visits: List<Visit>, litter: List<Litter> }

// He sets off whole, no ball is ever larger than at the stop before, and `least` of him is left.
spec fn only_dwindles(visits: [Visit], least: Int) -> Bool {
  every at, visit in visits {
    now = visit.ledger
    now.base + now.middle + now.head >= least
      and if at == 0 {
        now.trail == 0
      } else {
        earlier = visits[at - 1].ledger
        now.base <= earlier.base and now.middle <= earlier.middle and now.head <= earlier.head
      }
  }
}

// What he can't be seen to walk through: the furniture, both vans, and the margins of the sheet.
fn fixed_obstacles(street: Street) -> List<Convex> {
  outer = view.grown(20)
  margins = [
    Rect { ..outer, right: view.left },
    Rect { ..outer, left: view.right },
    Rect { ..outer, bottom: view.top },
    Rect { ..outer, top: view.bottom },
  ]
  street.all_props().flat_map(prop => prop.sketch.covers) + margins.list().map(Convex.of)
}

// Roughly the least and the most line that he'll have lost by a stop. He sets off whole, and has
// seldom lost over 600 mm by the van. His scribble across the road brings that to about 1400, and
// he arrives having lost about 1750. They're only estimates, but changing one moves his routes.
table likely_melts(van: Van) -> [Line; 2] {
  :parked => [0, 600]
  :gone   => [1400, 1750]
}

// His size depends on the route, so the route goes round him at a large size and at a small one.
fn room_for_figures(street: Street, poses: [Pose]) -> List<Convex> {
  var covers = List<Convex>()
  for at, pose in poses {
    for melt in likely_melts(street.van_at(at)) {
      covers.extend(snowman.draw(Ledger.at_home().after([:sun(melt)]), pose).prop.sketch.covers)
    }
  }

  covers
}

fn exposure(path: Stroke, shade: [Convex], weather: Weather) -> Stretch {
  samples = resample(path, steps_in(length(path), 0.25))
  if samples.all(point => convex.clearance(point, shade, shadow_fringe) < shadow_fringe) {
    return Stretch { path, light: :shade }
  }

  melt = Line.of(steps_in(length(path) * weather.rate, 1)) else panic("no stretch is that long")
  Stretch { path, light: :sun(melt) }
}

// Returns the legs in order. Surveying is slow, so it's done once for each of the van's two places.
fn find_legs(street: Street, poses: [Pose], weather: Weather) -> List<Leg> {
  claim every Sun.cast(caster, _, _) returned _ { identical(caster, street.sun) }

  obstacles = fixed_obstacles(street) + room_for_figures(street, poses)
  var legs = List<Leg>()
  for van in Van.all {
    shade = street.shade(van)
    terrain = Terrain.survey(view, shade, obstacles)
    for at in 1..street.stops.size {
      if street.van_at(at) != van { continue }

      (from, to) = (street.stops[at - 1], street.stops[at])
      path = terrain.path([from.feet] + from.exit, to.approach + [to.feet])
      legs.push(convex.split(path, shade).map(part => exposure(part.stroke, shade, weather)))
    }
  }

  legs
}

// Spends more line on the leg's longest sunny stretch. Returns false if it has none.
fn dither(edit leg: Leg, extra: Int) -> Bool {
  claim leg_melt(leg) == leg_melt(old leg) + if result { extra } else { 0 }

  longest = leg.find_max_by(stretch => stretch.light.melt()) else return false
  :sun(melt) = leg[longest].light else return false
  leg[longest].light = :sun(melt + extra)
  true
}

// Shares `extra` line among the mishaps. Each spends its share on the leg that follows it. Returns
// false if one of those is all in shade.
fn add_mishaps(edit legs: List<Leg>, stops: [Stop], extra: Int) -> Bool {
  require extra >= 0
  claim if result { total_melt(legs) <= total_melt(old legs) + extra }

  weights = stops.map(stop => scenes.dithering(stop.episode))
  shares = weights.sum()

  // Each share is rounded down, so what's spent never gets ahead of the weights so far.
  spec var spent = 0
  for at, weight in weights {
    invariant total_melt(legs) == total_melt(old legs) + spent
    invariant spent * shares <= extra * weights[..at].sum()
    invariant shares > 0 or spent == 0

    if weight == 0 { continue }
    share = extra * weight / shares
    if not dither(edit legs[at], share) { return false }
    spec spent += share
  }

  true
}

// Returns false if the trail can't be laid where all of it would show.
fn lay_trail(edit visit: Visit, leg: Leg, obstacles: [Convex], edit rng: Rng) -> Bool {
  for stretch in leg {
    match stretch.light {
      :shade => visit.shaded_route.push(stretch.path)
      :sun(melt) => {
        trail = meltwater.wriggle(stretch.path, F64(melt), obstacles, edit rng) else return false
        visit.trail.push(trail)
      }
    }
  }

  convex.inside(visit.trail, obstacles).sum(part => length(part)) < 0.01
}

// Leaves each lost item beside the leg on which it fell. Returns none if there's no room for one.
fn scatter(
  lost: [Loss],
  legs: [Leg],
  visits: [Visit],
  covers: [Convex],
  sun: Sun,
) -> List<Litter>? {
  claim every Sun.cast(caster, _, _) returned _ { identical(caster, sun) }

  trails = visits.flat_map(visit => visit.trail + visit.shaded_route)
  var around = Surroundings { sun, obstacles: copy covers, trails }, litter = List<Litter>()
  for loss in lost {
    path = legs[loss.missed_at - 1].flat_map(stretch => stretch.path)
    dropped = try match loss.item {
      :carrot => losses.drop_carrot(loss.missed_at, path, around)
      :hat => {
        spirals = visits.flat_map(visit => visit.figure.spirals)
        losses.drop_hat(loss.missed_at, path, around, spirals)
      }
    }

    around.obstacles.push(Convex.of(dropped.prop.bounds()))
    litter.push(dropped)
  }

  litter
}

// Returns him as he is at each stop, with no trail laid yet.
fn visit_stops(stops: [Stop], poses: [Pose], legs: [Leg]) -> List<Visit> {
  proved require total_melt(legs) < line_at_home
  claim result.size == stops.size
  claim every at, visit in result { visit.ledger.trail == total_melt(legs[..at]) }
  claim only_dwindles(result, line_at_home - total_melt(legs))

  var visits = List<Visit>(), ledger = Ledger.at_home()
  for at, stop in stops {
    invariant ledger.trail == total_melt(legs[..max(at - 1, 0)])
    invariant visits.size == at
    invariant if at > 0 { visits[at - 1].ledger == ledger }
    invariant only_dwindles(visits, line_at_home - total_melt(legs))

    if at > 0 {
      ledger = ledger.after(legs[at - 1].map(stretch => stretch.light))
    }

    visits.push(Visit { stop, pose: poses[at], ledger, figure: snowman.draw(ledger, poses[at]) })
  }

  visits
}

// Returns none if this street doesn't make a good drawing.
fn attempt(edit rng: Rng, weather: Weather) -> Commute? {
  claim if result is some(walk) { walk.visits.size == walk.street.stops.size > 0 }
  claim if result is some(walk) {
    walk.weather == weather and only_dwindles(walk.visits, weather.least)
  }

  // The shadows that he stops in, walks through and keeps his trail out of are the street's own.
  claim if result is some(walk) {
    every Sun.cast(sun, _, _) returned _ { identical(sun, walk.street.sun) }
  }

  street = streets.lay_out(edit rng)
  lost = losses.choose(street.van_stop(), street.stops.size, edit rng)
  poses = losses.poses(street.stops, lost, edit rng)
  var legs = find_legs(street, poses, weather)
  hurrying = legs.sum(leg => leg.sum(stretch => stretch.light.melt()))
  extra = line_at_home - hurrying - rng.between(weather.least, weather.most)
  if extra < least_for_mishaps or not add_mishaps(edit legs, street.stops, extra) { return none }

  var visits = visit_stops(street.stops, poses, legs)
  covers = fixed_obstacles(street) + visits.flat_map(visit => visit.figure.prop.sketch.covers)

  // The departing van's shadow is hatched on the same sheet, so he keeps out of it all along.
  after_van = covers + street.shade(:gone)
  before_van = after_van + street.sun.shadows(street.parked_van)
  for at in 1..visits.size {
    // Laying a trail changes no ledger.
    invariant only_dwindles(visits, weather.least)

    obstacles = match street.van_at(at) {
      :parked => before_van[..]
      :gone => after_van[..]
    }

    if not lay_trail(edit visits[at], legs[at - 1], obstacles, edit rng) { return none }
  }

  litter = try scatter(lost, legs, visits, covers, street.sun)
  Commute { street, weather, litter, visits }
}

// Tries the seed's streets in turn, and most will do. Without a forecast, the seed picks the
// weather.
pub fn plan(seed: Int, forecast: Weather?) -> Commute {
  claim if forecast is some(weather) { result.weather == weather }
  claim result.visits.size == result.street.stops.size > 0
  claim only_dwindles(result.visits, result.weather.least)

  // Enough arrives to be seen under the hat, whatever the table of weather may say.
  claim every visit in result.visits { visit.ledger.body() >= 25 }

  var rng = random.new(seed)
  usual = scenes.pick(edit rng, Weather.all)
  for _ in 0..200 {
    if attempt(edit rng, forecast else usual) is some(commute) { return commute }
  }

  panic("one street in 200 can be walked")
}
