// Divides strokes along a straight cut across the sheet. Clipping by `convex` won't do for this,
// since it drops dots and slivers, and a line along an edge is inside neither of its shapes.
import ./geometry { Point, Stroke, length, line }
import ./svg { as_written }

pub type Cut = at_x(F64) | at_y(F64)

// `before` is left of a cut or above it, and includes the cut itself.
pub type Side = before | beyond

// Returns how far beyond the cut the point is.
fn Cut.offset(self, point: Point) -> F64 {
  match self {
    :at_x(x) => point.x - x
    :at_y(y) => point.y - y
  }
}

data Part { stroke: Stroke, side: Side }

// Adds the next step of a stroke, which doesn't cross the cut.
fn Cut.extend(self, edit parts: List<Part>, from: Point, to: Point) {
  side: Side = if @offset(from) > 0 or @offset(to) > 0 { :beyond } else { :before }

  // A point that's repeated on the cut goes with its neighbors, or it would leave a stray dot.
  if edit parts.last() is some(last) {
    if last.side != side and length(last.stroke) == 0 { last.side = side }
    if last.side == side or from == to {
      last.stroke.push(to)
      return
    }
  }

  parts.push(Part { stroke: line(from, to), side })
}

fn Cut.divide(self, stroke: [Point]) -> List<Part> {
  var parts = List<Part>()
  for i in 1..stroke.size {
    // What's written as lying on the cut does lie on it, whatever its further decimal places say.
    (a, b) = (as_written(stroke[i - 1]), as_written(stroke[i]))
    (at_a, at_b) = (@offset(a), @offset(b))
    if at_a * at_b < 0 {
      crossing = as_written(a.mix(b, at_a / (at_a - at_b)))
      @extend(edit parts, a, crossing)
      @extend(edit parts, crossing, b)
    } else {
      @extend(edit parts, a, b)
    }
  }

  parts
}

// Returns the parts of the strokes that are on one side of the cut.
pub fn Cut.keep(self, side: Side, strokes: [Stroke]) -> List<Stroke> {
  strokes.flat_map(stroke => @divide(stroke).filter(it => it.side == side).map(it => it.stroke))
}
