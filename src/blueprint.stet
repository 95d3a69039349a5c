// Puts the whole sheet together.
import random
import ./annotations
import ./commute { Commute, Weather }
import ./convex
import ./panels
import ./picture
import ./sun { Sun }
import ./svg { Layer }

// It can't reach a clock, a file or fresh randomness, so its arguments decide the whole drawing.
pub fn draw(seed: Int, forecast: Weather?) -> List<Layer> uses nothing {
  draw_walk(commute.plan(seed, forecast), seed)
}

fn draw_walk(walk: Commute, seed: Int) -> List<Layer> {
  // Whatever is cast or hatched anywhere on the sheet, it's by the street's own sun.
  claim before Sun.cast(sun, _, _) { identical(sun, walk.street.sun) }
  claim before Sun.hatch(sun, _, _) { identical(sun, walk.street.sun) }

  var wording = random.stream(seed, 1)
  notes = annotations.annotate(walk, edit wording)
  paperwork = panels.draw(walk, seed, edit wording)
  blanks = notes.blanks()
  picture.draw(walk, blanks, notes.lanes()) + [
    Layer { name: "dimensions", pen: :medium, strokes: convex.outside(notes.lines, blanks) },
    Layer { name: "rules", pen: :fine, strokes: paperwork.rules },
    Layer { name: "border", pen: :bold, strokes: paperwork.bold },
    Layer { name: "lettering", pen: :medium, strokes: notes.letters + paperwork.letters },
  ]
}
