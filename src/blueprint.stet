// Puts the whole sheet together.
import ./geometry { closed, xy }
import ./lettering
import ./svg { Layer }

pub fn draw() -> List<Layer> {
  title = lettering.write("THE SNOWMAN UNRAVELS TO WORK", xy(578, 404), 6, :right)
  [
    Layer { name: "border", pen: :bold, strokes: [closed(svg.paper.grown(-10).corners())] },
    Layer { name: "lettering", pen: :medium, strokes: title },
  ]
}
