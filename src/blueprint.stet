// Puts the whole sheet together.
import random
import ./annotations
import ./commute { Weather }
import ./convex
import ./geometry { closed, xy }
import ./lettering
import ./picture
import ./svg { Layer }

pub fn draw(seed: Int, forecast: Weather?) -> List<Layer> {
  walk = commute.plan(seed, forecast)
  var wording = random.stream(seed, 1)
  notes = annotations.annotate(walk, edit wording)
  title = lettering.write("THE SNOWMAN UNRAVELS TO WORK", xy(578, 404), 6, :right)
  picture.draw(walk, notes.blanks) + [
    Layer { name: "dimensions", pen: :fine, strokes: convex.outside(notes.lines, notes.blanks) },
    Layer { name: "border", pen: :bold, strokes: [closed(svg.paper.grown(-10).corners())] },
    Layer { name: "lettering", pen: :medium, strokes: notes.letters + title },
  ]
}
