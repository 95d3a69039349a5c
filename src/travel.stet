// Orders and reverses strokes, so that the pen doesn't go far while it's up. It always goes to the
// nearest end that's left, which isn't the shortest way, but is well within the 32 m allowed.
import ./geometry { Point, Stroke, distance, xy }
import ./svg { Layer }

fn end(stroke: [Point]) -> Point { stroke[stroke.size - 1] }

fn gap(pen: Point, stroke: [Point]) -> F64 {
  min(distance(pen, stroke[0]), distance(pen, end(stroke)))
}

// Leaves `pen` at the end of the last stroke.
fn nearest_first(take strokes: List<Stroke>, edit pen: Point) -> List<Stroke> {
  var ordered = List<Stroke>()
  while strokes.find_min_by(stroke => gap(pen, stroke)) is some(nearest) {
    stroke = strokes.swap_remove(nearest)
    is_backward = distance(pen, end(stroke)) < distance(pen, stroke[0])
    drawn = if is_backward { stroke.reversed() } else { stroke }
    pen = end(drawn)
    ordered.push(drawn)
  }

  ordered
}

fn gap_to_group(pen: Point, group: Layer) -> F64 {
  group.strokes.map(stroke => gap(pen, stroke)).min() else panic("empty groups were left out")
}

// Orders one pen's groups, and the strokes within each, for a start at the page's top left. It
// leaves out the groups that have no strokes.
pub fn shortened(groups: [Layer]) -> List<Layer> {
  var waiting = groups.filter(group => not group.strokes.is_empty())
  var ordered = List<Layer>(), pen = xy(0, 0)
  while waiting.find_min_by(group => gap_to_group(pen, group)) is some(nearest) {
    group = waiting.swap_remove(nearest)
    ordered.push(Layer { ..group, strokes: nearest_first(group.strokes, edit pen) })
  }

  ordered
}
