// Points and pen strokes on the paper. Lengths are in millimetres, and y grows down the page.
import math { tau }
import vectors

pub type Point = vectors.Vec2<F64>

// The points that the pen passes through between going down and coming up.
pub type Stroke = List<Point>

pub fn xy(x: F64, y: F64) -> Point { vectors.vec2(x, y) }

// Returns the unit vector at this angle in radians, which turns from the x axis to the y axis.
pub fn heading(angle: F64) -> Point { xy(angle.cos(), angle.sin()) }

pub fn distance(a: Point, b: Point) -> F64 { (b - a).length() }

pub fn line(from: Point, to: Point) -> Stroke { [from, to] }

pub fn length(stroke: [Point]) -> F64 {
  var total = 0.0
  for i in 1..stroke.size { total += distance(stroke[i - 1], stroke[i]) }
  total
}

// Returns the stroke that goes round these corners and back to the first.
pub fn closed(corners: [Point]) -> Stroke {
  require corners.size > 0

  var stroke = copy corners
  stroke.push(corners[0])
  stroke
}

// Returns the corners of a polygon that's close enough to an ellipse to pass for one.
pub fn ellipse(center: Point, radius_x: F64, radius_y: F64) -> List<Point> {
  count = (8 + 8 * max(radius_x, radius_y).sqrt()).to_int() else panic("a radius is finite")
  List.filled_by(count, i => center + heading(tau * F64(i) / F64(count)) * xy(radius_x, radius_y))
}

pub fn circle(center: Point, radius: F64) -> Stroke { closed(ellipse(center, radius, radius)) }

// Returns a line that ends in an arrowhead at `tip`. On a short line, the head is made smaller.
pub fn arrow(tail: Point, tip: Point) -> List<Stroke> {
  back = (tail - tip).normalize_or_zero() * min(3.6, 0.75 * distance(tail, tip))
  spread = back.perpendicular() * 0.2
  [line(tail, tip), closed([tip, tip + back + spread, tip + back - spread])]
}

// Returns points that are evenly spread along the stroke, from one end to the other.
pub fn resample(stroke: [Point], steps: Int) -> Stroke {
  require stroke.size >= 2, steps >= 1

  step = length(stroke) / F64(steps)
  var samples: Stroke = [stroke[0]], passed = 0.0
  for i in 1..stroke.size {
    size = distance(stroke[i - 1], stroke[i])
    while samples.size < steps and F64(samples.size) * step < passed + size {
      samples.push(stroke[i - 1].mix(stroke[i], (F64(samples.size) * step - passed) / size))
    }

    passed += size
  }

  samples + [stroke[stroke.size - 1]]
}

// Returns how many steps of at most `step` it takes to go this far, which is at least one.
pub fn steps_in(size: F64, step: F64) -> Int {
  1 + ((size / step).to_int() else panic("lengths on the sheet are finite"))
}

// Breaks strokes into dashes that are about as long as their gaps, with a dash at each end.
pub fn dashed(strokes: [Stroke], dash: F64) -> List<Stroke> {
  strokes.flat_map(stroke => {
    ends = resample(stroke, 2 * steps_in(length(stroke), 2 * dash) - 1)
    ends.chunks(2).map(pair => copy pair)
  })
}

pub data Rect { left: F64, top: F64, right: F64, bottom: F64 }

pub fn Rect.around(points: [Point]) -> Rect {
  require points.size > 0

  var low = points[0], high = points[0]
  for point in points {
    low = low.min(point)
    high = high.max(point)
  }

  Rect { left: low.x, top: low.y, right: high.x, bottom: high.y }
}

pub fn Rect.centered(center: Point, size: Point) -> Rect {
  Rect.around([center - size / 2, center + size / 2])
}

pub fn Rect.width(self) -> F64 { @right - @left }
pub fn Rect.height(self) -> F64 { @bottom - @top }
pub fn Rect.center(self) -> Point { xy(@left + @right, @top + @bottom) / 2 }

pub fn Rect.corners(self) -> List<Point> {
  [xy(@left, @top), xy(@right, @top), xy(@right, @bottom), xy(@left, @bottom)]
}

pub fn Rect.grown(self, by: F64) -> Rect {
  Rect { left: @left - by, top: @top - by, right: @right + by, bottom: @bottom + by }
}

pub fn Rect.has(self, point: Point) -> Bool {
  @left <= point.x <= @right and @top <= point.y <= @bottom
}

pub fn Rect.touches(self, other: Rect) -> Bool {
  @left <= other.right and other.left <= @right and @top <= other.bottom and other.top <= @bottom
}

expect length(closed([xy(0, 0), xy(3, 0), xy(3, 4)])) == 12
expect length(circle(xy(5, 5), 10)).is_near(10 * tau, 0.2)
expect Rect.around([xy(4, 1), xy(2, 3)]) == Rect { left: 2, top: 1, right: 4, bottom: 3 }
expect resample([xy(0, 0), xy(3, 0), xy(3, 3)], 3) == [xy(0, 0), xy(2, 0), xy(3, 1), xy(3, 3)]
expect dashed([line(xy(0, 0), xy(6, 0))], 2) == [line(xy(0, 0), xy(2, 0)), line(xy(4, 0), xy(6, 0))]
