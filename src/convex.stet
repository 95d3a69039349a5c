// Convex polygons, which is all that shadows and silhouettes are made of, and the clipping of
// strokes against them.
import ./geometry { Point, Rect, Stroke, closed, distance, ellipse, line, xy }

// The corners go round so that the inside is on the positive side of every edge.
pub type Convex { pub readonly corners: List<Point>, pub readonly bounds: Rect }

// A line along an edge counts as outside, whichever way rounding has pushed it.
const margin = 1e-7

// Returns one side of the hull of points that are sorted along it, without its last corner.
fn hull_side(points: [Point]) -> List<Point> {
  var side = List<Point>()
  for point in points {
    while side.size >= 2 {
      (before, last) = (side[side.size - 2], side[side.size - 1])
      if (last - before).cross(point - before) > 1e-9 { break }
      _ = side.pop()
    }

    side.push(point)
  }

  _ = side.pop()
  side
}

// Returns the convex hull of the points, which mustn't all be in a line.
pub fn Convex.around(points: [Point]) -> Convex {
  sorted = points.sorted_by(point => (point.x, point.y))
  corners = hull_side(sorted) + hull_side(sorted.reversed())
  if corners.size < 3 { panic("every shape has some area") }
  Convex { corners, bounds: Rect.around(corners) }
}

pub fn Convex.of(rect: Rect) -> Convex { Convex.around(rect.corners()) }

pub fn Convex.moved(self, by: Point) -> Convex {
  Convex.around(@corners.map(corner => corner + by))
}

// Returns the shape with a border of about this width.
pub fn Convex.grown(self, by: F64) -> Convex {
  rim = ellipse(xy(0, 0), by, by)
  Convex.around(@corners.flat_map(corner => rim.map(offset => corner + offset)))
}

pub fn Convex.outline(self) -> Stroke { closed(@corners) }

fn Convex.edge(self, i: Size) -> Point { @corners[(i + 1) % @corners.size] - @corners[i] }

pub fn Convex.has(self, point: Point) -> Bool {
  if not @bounds.has(point) { return false }
  for i, corner in @corners {
    if @edge(i).cross(point - corner) <= margin { return false }
  }

  true
}

// Returns how far the point is from the nearest of the shapes, or `limit` if none is that close.
pub fn clearance(point: Point, shapes: [Convex], limit: F64) -> F64 {
  var nearest = limit
  for shape in shapes {
    if not shape.bounds.grown(nearest).has(point) { continue }
    if shape.has(point) { return 0 }
    for i, corner in shape.corners {
      edge = shape.edge(i)
      along = ((point - corner).dot(edge) / edge.length_squared()).clamp(0, 1)
      nearest = min(nearest, distance(point, corner + edge * along))
    }
  }

  nearest
}

// A part of a straight line, as fractions of the way along it.
pub data Span { from: F64, to: F64 }

// Returns the part of the line from a to b that's inside.
fn Convex.span(self, a: Point, b: Point) -> Span? {
  var from = 0.0, to = 1.0
  for i, corner in @corners {
    at_a = @edge(i).cross(a - corner) - margin
    at_b = @edge(i).cross(b - corner) - margin
    if at_a <= 0 and at_b <= 0 { return none }
    if at_a <= 0 { from = max(from, at_a / (at_a - at_b)) }
    if at_b <= 0 { to = min(to, at_a / (at_a - at_b)) }
  }

  if from < to { Span { from, to } } else { none }
}

// Returns the parts of the line from a to b that are inside any of the shapes, in order and apart.
pub fn spans_inside(a: Point, b: Point, shapes: [Convex]) -> List<Span> {
  bounds = Rect.around([a, b])
  spans =
    shapes.filter_map(shape => if shape.bounds.touches(bounds) { shape.span(a, b) } else { none })
  var merged = List<Span>()
  for span in spans.sorted_by(span => span.from) {
    if edit merged.last() is some(last) and span.from <= last.to + 1e-5 {
      last.to = max(last.to, span.to)
    } else {
      merged.push(span)
    }
  }

  merged
}

// A part of a stroke that's all inside some shapes, or all outside them.
pub data Section { stroke: Stroke, is_inside: Bool }

fn extend(edit sections: List<Section>, from: Point, to: Point, is_inside: Bool) {
  if distance(from, to) < 1e-4 { return }
  if edit sections.last() is some(last) and last.is_inside == is_inside {
    last.stroke.push(to)
  } else {
    sections.push(Section { stroke: line(from, to), is_inside })
  }
}

// Cuts the stroke wherever it enters or leaves the area that the shapes cover.
pub fn split(stroke: [Point], shapes: [Convex]) -> List<Section> {
  var sections = List<Section>()
  for i in 1..stroke.size {
    (a, b) = (stroke[i - 1], stroke[i])
    var reached = a
    for span in spans_inside(a, b, shapes) {
      extend(edit sections, reached, a.mix(b, span.from), false)
      reached = a.mix(b, span.to)
      extend(edit sections, a.mix(b, span.from), reached, true)
    }

    extend(edit sections, reached, b, false)
  }

  sections
}

fn clip(strokes: [Stroke], shapes: [Convex], keeps_inside: Bool) -> List<Stroke> {
  strokes.flat_map(stroke => {
    split(stroke, shapes)
      .filter(section => section.is_inside == keeps_inside)
      .map(section => section.stroke)
  })
}

pub fn inside(strokes: [Stroke], shapes: [Convex]) -> List<Stroke> { clip(strokes, shapes, true) }

// Ink can't be painted over, so whatever is hidden has to be left out.
pub fn outside(strokes: [Stroke], shapes: [Convex]) -> List<Stroke> { clip(strokes, shapes, false) }
