// Puts the whole sheet together.
import random
import ./convex { Convex }
import ./geometry { closed, dashed, xy }
import ./lettering
import ./props { Sketch }
import ./street { Street, view }
import ./svg { Layer }

fn picture(street: Street) -> List<Layer> {
  // The van is drawn twice, so where it was parked is only a ghost of dashes.
  var ghost = street.parked_van
  ghost.sketch.strokes = dashed(ghost.sketch.strokes, 0.9)
  var standing = Sketch {}
  for prop in (street.scenery + [ghost, street.leaving_van]).sorted_by(prop => prop.foot.y) {
    standing.overlay(prop.sketch)
  }

  shadows = street.shade(true)
  hatching = street.sun.hatch(shadows, 1.3) + props.outline_of_all(shadows)
  lost_shadows = street.sun.shadows(street.parked_van)
  lost_hatching =
    dashed(street.sun.hatch(lost_shadows, 2) + props.outline_of_all(lost_shadows), 0.9)
  frame = [Convex.of(view)]
  [
    Layer {
      name: "street",
      pen: :fine,
      strokes: convex.outside(street.markings(), standing.covers),
    },
    Layer {
      name: "shadows",
      pen: :fine,
      strokes: convex.inside(convex.outside(hatching, standing.covers), frame),
    },
    Layer {
      name: "lost-shadow",
      pen: :fine,
      strokes: convex.outside(lost_hatching, standing.covers),
    },
    Layer { name: "furniture", pen: :medium, strokes: standing.strokes },
  ]
}

pub fn draw(seed: Int) -> List<Layer> {
  var rng = random.new(seed)
  title = lettering.write("THE SNOWMAN UNRAVELS TO WORK", xy(578, 404), 6, :right)
  picture(street.lay_out(edit rng)) + [
    Layer { name: "border", pen: :bold, strokes: [closed(svg.paper.grown(-10).corners())] },
    Layer { name: "lettering", pen: :medium, strokes: title },
  ]
}
