// Puts the whole sheet together.
import ./commute { Commute }
import ./geometry { closed, xy }
import ./lettering
import ./picture
import ./svg { Layer }

pub fn draw(commute: Commute) -> List<Layer> {
  title = lettering.write("THE SNOWMAN UNRAVELS TO WORK", xy(578, 404), 6, :right)
  picture.draw(commute) + [
    Layer { name: "border", pen: :bold, strokes: [closed(svg.paper.grown(-10).corners())] },
    Layer { name: "lettering", pen: :medium, strokes: title },
  ]
}
