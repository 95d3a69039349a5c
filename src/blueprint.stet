// Puts the whole sheet together.
import ./geometry { closed }
import ./svg { Layer }

pub fn draw() -> List<Layer> {
  [Layer { name: "border", pen: :bold, strokes: [closed(svg.paper.grown(-10).corners())] }]
}
