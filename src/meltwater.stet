// Lays a given length of line along a sunny stretch of the route. The more line there is for the
// distance, the worse it wriggles, from a slight waver up to a scribble.
import math { tau }
import random { Rng }
import ./convex { Convex }
import ./geometry { Point, Rect, Stroke, heading, length, resample, steps_in, xy }

// One of the circling motions that add up to a wriggle. The sizes add up to 1.
data Swirl { size: F64, speed: F64, phase: F64 }

fn choose_swirls(edit rng: Rng) -> List<Swirl> {
  turn: F64 = if rng.chance(0.5) { 1 } else { -1 }
  [(0.46, 1.0), (0.26, -0.38), (0.2, 0.13), (0.08, 1.7)].map(((size, speed)) => {
    Swirl { size, speed: turn * speed * (0.85 + 0.3 * rng.float()), phase: tau * rng.float() }
  })
}

// Returns an offset that's no longer than 1.
fn swirl_at(swirls: [Swirl], angle: F64) -> Point {
  unsteady = angle + 1.3 * (angle * 0.29 + swirls[0].phase).sin()
  var offset = xy(0, 0)
  for swirl in swirls {
    offset += heading(unsteady * swirl.speed + swirl.phase) * swirl.size
  }

  offset
}

// Returns how far the trail may stray at each point: never as far as an obstacle, and not at all at
// its ends.
fn leeway(course: [Point], obstacles: [Convex], widest: F64) -> List<F64> {
  bounds = Rect.around(course).grown(widest)
  nearby = obstacles.filter(shape => shape.bounds.touches(bounds))
  step = length(course) / F64(course.size - 1)
  List.filled_by(course.size, i => {
    to_end = step * F64(min(i, course.size - 1 - i))
    0.95 * convex.clearance(course[i], nearby, min(widest, 2 * to_end))
  })
}

fn strayed(course: [Point], offsets: [Point], share: F64) -> Stroke {
  List.filled_by(course.size, i => course[i] + offsets[i] * share)
}

// Scales the offsets back, by bisection, until the stroke is just long enough.
fn fit(course: [Point], offsets: [Point], line: F64) -> Stroke {
  var low = 0.0, high = 1.0
  for _ in 0..36 {
    share = (low + high) / 2
    if length(strayed(course, offsets, share)) < line { low = share } else { high = share }
  }

  strayed(course, offsets, high)
}

// Returns a stroke that's `line` long and has the same ends as `path`. If the path keeps out of the
// obstacles, so does the stroke. Returns none if there's no room for that much line.
pub fn wriggle(path: [Point], line: F64, obstacles: [Convex], edit rng: Rng) -> Stroke? {
  require 0 < length(path) < line

  course = resample(path, 24 + steps_in(line, 0.35))
  excess = line / length(path)
  panic_level = ((excess - 2) / 2).clamp(0, 1)
  room = leeway(course, obstacles, 4.2 + 24 * panic_level)
  swirls = choose_swirls(edit rng)

  // He wriggles as slowly as will use up the line, and no faster than the pen can follow.
  var angle_step = 0.02
  while angle_step < 0.9 {
    offsets = List.filled_by(course.size, i => {
      ahead = (course[min(i + 1, course.size - 1)] - course[max(i - 1, 0)]).normalize_or_zero()
      offset = swirl_at(swirls, angle_step * F64(i))

      // While he's calm, he mostly sways from side to side and seldom loops.
      (offset - ahead * offset.dot(ahead) * 0.7 * (1 - panic_level)) * room[i]
    })

    if length(strayed(course, offsets, 1)) >= line { return fit(course, offsets, line) }
    angle_step *= 1.1
  }

  none
}
