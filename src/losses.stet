// What he drops on the way, and how he looks afterward. None of it is made of his line.
import math { pi }
import random { Rng }
import ./convex { Convex }
import ./geometry { Point, Stroke, distance, length, resample, steps_in, xy }
import ./props { Prop }
import ./scenes { Stop }
import ./snowman { Headgear, Pose }

pub type Item = carrot | hat

// `missed_at` is the first stop that he reaches without it.
pub data Loss { item: Item, missed_at: Int }

// A dropped item where it lies. `spot` is the point of it that a dimension is measured from.
pub data Litter { loss: Loss, prop: Prop, spot: Point }

// The carrot always goes, though he keeps it for a few stops. The hat usually stays.
pub fn choose(stop_count: Int, edit rng: Rng) -> List<Loss> {
  var losses: List<Loss> = [Loss { item: :carrot, missed_at: rng.between(3, stop_count - 2) }]
  if rng.chance(0.2) {
    losses.push(Loss { item: :hat, missed_at: stop_count - rng.between(2, 3) })
  }

  losses
}

// Returns how he looks at each stop.
pub fn poses(stops: [Stop], losses: [Loss], edit rng: Rng) -> List<Pose> {
  var poses = List<Pose>()
  for at, stop in stops {
    gone = losses.filter(loss => loss.missed_at <= at).map(loss => loss.item)
    hatless: Headgear = if stop.episode is :office { :pigeon } else { :nothing }
    is_muddled = at > 0 and stops[at - 1].episode is :overtaking and rng.chance(0.5)
    poses.push(Pose {
      feet: stop.feet,
      facing: stop.facing,
      stance: if is_muddled { :misassembled } else { stop.episode.stance },
      headgear: if gone.has(:hat) { hatless } else { :hat },
      has_carrot: not gone.has(:carrot),
    })
  }

  poses
}

fn lying(loss: Loss, foot: Point) -> Litter {
  var prop = Prop { foot }
  match loss.item {
    :carrot => snowman.add_carrot(edit prop, xy(-5, 1.7), -0.15)
    :hat => snowman.add_hat(edit prop, xy(0, 13), pi)
  }

  Litter { loss, spot: prop.bounds().center(), prop }
}

// Drops the item beside `route`, as near to its middle as there's room. Returns none if everywhere
// is taken by an obstacle or a trail.
pub fn drop(loss: Loss, route: [Point], obstacles: [Convex], trails: [Stroke]) -> Litter? {
  course = resample(route, steps_in(length(route), 4))
  middle = course[course.size / 2]
  for point in course.sorted_by(point => distance(point, middle)) {
    for offset in [10.0, -6.0, 14.0, -10.0, 20.0, -16.0] {
      litter = lying(loss, point + xy(0, offset))
      room = litter.prop.bounds().grown(1.5)
      is_taken = not convex.inside([geometry.closed(room.corners())], obstacles).is_empty()
        or trails.any(trail => trail.any(drip => room.has(drip)))
      if not is_taken { return litter }
    }
  }

  none
}

test "what's dropped is never worn again, and he never arrives bare-headed" (seed: Int) {
  var rng = random.new(seed)
  stops = [scenes.Episode.home, :lamppost, :ladder, :van, :kerb, :overtaking, :dog, :office].map(
    episode => Stop { episode, feet: xy(0, 0), facing: 1 }
  )
  looks = poses(stops, choose(stops.size, edit rng), edit rng)
  expect looks[0].has_carrot and looks[0].headgear == :hat
  expect not looks[7].has_carrot and looks[7].headgear != :nothing
  for at in 1..looks.size {
    expect looks[at - 1].has_carrot or not looks[at].has_carrot
    expect looks[at - 1].headgear == :hat or looks[at].headgear != :hat
  }
}

test "a carrot isn't dropped on the trail, or where there's no room" {
  loss = Loss { item: :carrot, missed_at: 1 }
  route = [xy(0, 0), xy(40, 0)]
  trail = resample([xy(-20, 9), xy(60, 9)], 80)
  expect (drop(loss, route, [], [trail]) else panic("there's room")).spot.y < 0

  everywhere = Convex.around(geometry.ellipse(xy(20, 0), 90, 90))
  expect drop(loss, route, [everywhere], []) is none
}
