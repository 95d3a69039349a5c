// What he drops on the way, and how he looks afterward. None of it is made of his line.
import math { pi }
import random { Rng }
import ./convex { Convex }
import ./geometry { Point, Stroke, distance, length, resample, steps_in, xy }
import ./props { Prop }
import ./scenes { Stop }
import ./snowman { Headgear, Pose }
import ./sun { Sun }

pub type Item = carrot | hat

// `missed_at` is the first stop that he reaches without it.
pub data Loss { item: Item, missed_at: Int }

// A dropped item where it lies. `spot` is the point of it that a dimension is measured from.
pub data Litter { loss: Loss, prop: Prop, spot: Point }

// The carrot always goes, in the road or on the near pavement. There'd be no room to dimension it
// on the far pavement, or on the two legs beside his runaway head. The hat usually stays.
pub fn choose(van_stop: Int, stop_count: Int, edit rng: Rng) -> List<Loss> {
  missed_at = van_stop + scenes.pick(edit rng, [0, 1, 1, 4])
  var losses: List<Loss> = [Loss { item: :carrot, missed_at }]
  if rng.chance(0.2) { losses.push(Loss { item: :hat, missed_at: stop_count - 2 }) }

  losses
}

// Returns how he looks at each stop.
pub fn poses(stops: [Stop], losses: [Loss], edit rng: Rng) -> List<Pose> {
  var poses = List<Pose>()
  for at, stop in stops {
    gone = losses.filter(loss => loss.missed_at <= at).map(loss => loss.item)
    hatless: Headgear = if stop.episode is :office { :pigeon } else { :nothing }
    is_muddled = at > 0 and stops[at - 1].episode is :overtaking and rng.chance(0.5)
    poses.push(Pose {
      feet: stop.feet,
      facing: stop.facing,
      stance: if is_muddled { :misassembled } else { stop.episode.stance },
      headgear: if gone.has(:hat) { hatless } else { :hat },
      has_carrot: not gone.has(:carrot),
      head_start: 36 + 14 * rng.float(),
    })
  }

  poses
}

fn lying(loss: Loss, foot: Point) -> Litter {
  var prop = Prop { foot }
  match loss.item {
    :carrot => snowman.add_carrot(edit prop, xy(-5, 1.7), -0.15)
    :hat => snowman.add_hat(edit prop, xy(0, 13), pi)
  }

  Litter { loss, spot: prop.bounds().center(), prop }
}

fn with_pigeon(take litter: Litter) -> Litter {
  snowman.add_pigeon(edit litter.prop, xy(-14, 0))
  litter
}

// What a dropped thing has to keep clear of. Only a hat has any `headroom` to avoid.
pub data Surroundings {
  sun: Sun,
  obstacles: List<Convex> = [],
  trails: List<Stroke> = [],
  headroom: List<Convex> = [],
}

// Its shadow has to miss the trails too, or he would seem to have melted in the shade.
fn Surroundings.has_room(self, litter: Litter) -> Bool {
  room = litter.prop.bounds().grown(1.5)
  not @obstacles.any(obstacle => obstacle.bounds.touches(room))
    and not @trails.any(trail => trail.any(drip => room.has(drip)))
    and convex.inside(@trails, @sun.shadows(litter.prop)).is_empty()
    and convex.inside(litter.prop.sketch.strokes, @headroom).is_empty()
}

// Lays something beside `route`, as near to its middle as there's room. Returns none if there's no
// room anywhere along it.
fn Surroundings.lay_beside(self, route: [Point], lying_at: fn(Point) -> Litter) -> Litter? {
  course = resample(route, steps_in(length(route), 4))
  middle = course[course.size / 2]
  for point in course.sorted_by(point => distance(point, middle)) {
    for offset in [xy(0, 10), xy(0, -6), xy(0, 17), xy(0, -12), xy(-12, 0), xy(28, 0)] {
      litter = lying_at(point + offset)
      if @has_room(litter) { return litter }
    }
  }

  none
}

// The carrot attracts a pigeon, if there's a place where both fit.
pub fn drop_carrot(missed_at: Int, route: [Point], around: Surroundings) -> Litter? {
  claim every Sun.cast(caster, _, _) returned _ { identical(caster, around.sun) }

  loss = Loss { item: :carrot, missed_at }
  around.lay_beside(route, foot => with_pigeon(lying(loss, foot)))
    else around.lay_beside(route, foot => lying(loss, foot))
}

// Returns where a hat would seem to be worn by this spiral: up to 20 mm above it, or very nearly.
fn headroom(spiral: Stroke) -> Convex {
  ball = Convex.around(spiral)
  Convex.around(ball.corners + ball.moved(xy(0, -20)).corners).grown(2)
}

// The hat never lies just above one of his spirals.
pub fn drop_hat(
  missed_at: Int,
  route: [Point],
  around: Surroundings,
  spirals: [Stroke],
) -> Litter? {
  claim every Sun.cast(caster, _, _) returned _ { identical(caster, around.sun) }

  around_hat = Surroundings { ..around, headroom: spirals.map(headroom) }
  around_hat.lay_beside(route, foot => lying(Loss { item: :hat, missed_at }, foot))
}

test "what's dropped is never worn again, and he never arrives bare-headed" (seed: Int) {
  var rng = random.new(seed)
  stops = [scenes.Episode.home, :lamppost, :ladder, :van, :kerb, :overtaking, :dog, :office].map(
    episode => Stop { episode, feet: xy(0, 0), facing: 1 }
  )
  looks = poses(stops, choose(3, stops.size, edit rng), edit rng)
  expect looks[0].has_carrot and looks[0].headgear == :hat
  expect not looks[7].has_carrot and looks[7].headgear != :nothing
  for at in 1..looks.size {
    expect looks[at - 1].has_carrot or not looks[at].has_carrot
    expect looks[at - 1].headgear == :hat or looks[at].headgear != :hat
  }
}

test "he keeps his hat on about four walks in five" {
  var rng = random.new(1)
  walks = List.filled_by(1000, _ => choose(5, 12, edit rng))
  expect 750 < walks.count(lost => not lost.any(loss => loss.item is :hat)) < 850
}

const open_road = Surroundings { sun: Sun { reach: xy(0.5, 0.4) } }
const short_leg = [xy(0, 0), xy(40, 0)]

test "a carrot isn't dropped on the trail, or where there's no room" {
  trail = resample([xy(-20, 9), xy(60, 9)], 80)
  litter = drop_carrot(1, short_leg, Surroundings { ..open_road, trails: [trail] })
    else panic("there's room")
  expect litter.spot.y < 0

  everywhere = Convex.around(geometry.ellipse(xy(20, 0), 90, 90))
  expect drop_carrot(1, short_leg, Surroundings { ..open_road, obstacles: [everywhere] }) is none
}

test "nothing is dropped on top of something smaller, such as his head" {
  head = Convex.around(geometry.ellipse(xy(14, 6), 3, 3))
  litter = drop_carrot(1, short_leg, Surroundings { ..open_road, obstacles: [head] })
    else panic("there's room")
  expect not litter.prop.bounds().touches(head.bounds)
}
