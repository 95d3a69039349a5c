// Leaves out the strokes that are too short to be worth putting the pen down for.
import ./geometry { Point, length }
import ./picture { is_his_line }
import ./svg { Layer }

// In millimetres.
pub type Shortest = F64 where 0 <= it <= 2, "must be a number from 0 to 2"

// Returns the stroke's length as it's written, to the nearest 0.01 mm. It's measured between whole
// micrometres, so that one of just 0.495 mm rounds up wherever it is on the sheet.
fn measured(stroke: [Point]) -> F64 {
  micrometres =
    length(stroke.map(point => (svg.as_written(point) * 1000).map(part => part.round())))
  (micrometres / 10).round() / 100
}

// A figure needs its decimal point. A ball that has nearly melted may be a spiral of only 1 mm, and
// his line wouldn't add up without it.
fn is_spared(layer: Layer) -> Bool { layer.name == "lettering" or is_his_line(layer) }

pub fn leave_out(take sheet: List<Layer>, shortest: Shortest) -> List<Layer> uses nothing {
  // Every group keeps its id, its pen and its place.
  claim result.size == (old sheet).size
  claim every at, layer in old sheet {
    result[at].name == layer.name and result[at].pen == layer.pen
  }

  // A group has just the strokes that are spared or long enough, untouched and in their order.
  claim every at, layer in old sheet {
    long_enough = layer.strokes.filter(stroke => measured(stroke) >= shortest)
    identical(result[at].strokes, if is_spared(layer) { layer.strokes } else { long_enough })
  }

  // However short they are, no figure loses a stroke and none of his line is lost.
  claim every at, layer in old sheet {
    name = layer.name
    if name == "lettering" or name.starts_with("body-") or name.starts_with("trail-") {
      identical(result[at], layer)
    }
  }

  for edit layer in sheet {
    if not is_spared(layer) { layer.strokes.retain(stroke => measured(stroke) >= shortest) }
  }

  sheet
}
