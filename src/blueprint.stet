// Puts the whole sheet together.
import random
import ./annotations
import ./commute { Weather }
import ./convex
import ./panels
import ./picture
import ./svg { Layer }

pub fn draw(seed: Int, forecast: Weather?) -> List<Layer> {
  walk = commute.plan(seed, forecast)
  var wording = random.stream(seed, 1)
  notes = annotations.annotate(walk, edit wording)
  paperwork = panels.draw(walk, seed, edit wording)
  picture.draw(walk, notes.blanks, notes.lanes()) + [
    Layer { name: "dimensions", pen: :medium, strokes: convex.outside(notes.lines, notes.blanks) },
    Layer { name: "rules", pen: :fine, strokes: paperwork.rules },
    Layer { name: "border", pen: :bold, strokes: paperwork.bold },
    Layer { name: "lettering", pen: :medium, strokes: notes.letters + paperwork.letters },
  ]
}
