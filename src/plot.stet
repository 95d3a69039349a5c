// Makes a piece ready to plot, one pen at a time.
import ./picture { is_his_line }
import ./pieces { Piece }
import ./svg { Layer, Pen }
import ./travel

// The pen has to finish a group before it begins another, so all that needs no group of its own is
// pooled, to be drawn in any order.
fn groups(piece: Piece, pen: Pen) -> List<Layer> {
  layers = piece.layers.filter(layer => layer.pen == pen)
  pooled = layers.filter(layer => not is_his_line(layer)).flat_map(layer => layer.strokes)
  var groups = layers.filter(is_his_line)
  groups.push(Layer { name: "other-{pen.name}", pen, strokes: pooled })
  if pen is :fine {
    groups.push(Layer { name: "trim", pen, strokes: piece.trim_marks })
  }

  travel.shortened(groups)
}

pub fn document(piece: Piece) -> Text uses nothing {
  svg.document_by_pen(piece.page, pen => groups(piece, pen))
}

// Gives the piece's name, and how much ink each pen needs for it.
pub fn summary(piece: Piece) -> Text {
  inks = Pen.all.map(pen => "{pen} {(piece.ink(pen) / 1000).to_fixed(1)} m")
  "{piece.name}, {inks.join(", ")}"
}
