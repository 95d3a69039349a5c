// Draws the street with the walk on it. Everything gives way to the snowman, and the trail was laid
// where nothing stands, so none of his line is ever hidden.
import ./commute { Commute }
import ./convex { Convex }
import ./geometry { Rect, Stroke, dashed }
import ./props { Sketch }
import ./street { view }
import ./sun { Sun }
import ./svg { Layer }

pub fn shade_hatching(sun: Sun, shadows: [Convex]) -> List<Stroke> {
  sun.hatch(shadows, 1.3) + props.outline_of_all(shadows)
}

pub fn lost_shade_hatching(sun: Sun, shadows: [Convex]) -> List<Stroke> {
  dashed(sun.hatch(shadows, 2.2) + props.outline_of_all(shadows), 0.9)
}

fn standing(commute: Commute) -> Sketch {
  street = commute.street

  // The van is drawn twice, so where it was parked is only a ghost of dashes.
  var ghost = street.parked_van
  ghost.sketch.strokes = dashed(ghost.sketch.strokes, 0.9)
  furniture = (street.scenery + [ghost, street.leaving_van]).sorted_by(prop => prop.foot.y)

  var sketch = Sketch {}
  for prop in furniture { sketch.overlay(prop.sketch) }

  // A clear border keeps him from getting lost in the furniture once he's small.
  for prop in commute.visits.map(visit => visit.figure.prop)
      + commute.litter.map(item => item.prop) {
    covers = prop.sketch.covers.map(cover => cover.grown(1))
    sketch.overlay(Sketch { strokes: copy prop.sketch.strokes, covers })
  }

  sketch
}

// Returns the box around what shows of each line of a sign.
pub fn visible_signs(commute: Commute) -> List<Rect> {
  standing(commute).signs
    .filter(sign => not sign.is_empty())
    .map(sign => Rect.around(sign.flat_map(stroke => stroke)))
}

fn ground(commute: Commute) -> List<Layer> {
  (street, sun) = (commute.street, commute.street.sun)
  shade = street.shade(:gone)
  lost_shade = sun.shadows(street.parked_van)

  // He has a shadow of his own only when he's in the sun. It's no shelter, so it's hatched lightly.
  var own_shadows = commute.litter.flat_map(item => sun.shadows(item.prop))
  for at, visit in commute.visits {
    is_sheltered = street.shade(street.van_at(at)).any(shadow => shadow.has(visit.stop.feet))
    if not is_sheltered { own_shadows.extend(sun.shadows(visit.figure.prop)) }
  }

  [
    Layer { name: "street", pen: :fine, strokes: street.markings() },
    Layer { name: "shadows", pen: :fine, strokes: shade_hatching(sun, shade) },
    Layer { name: "lost-shadow", pen: :fine, strokes: lost_shade_hatching(sun, lost_shade) },
    Layer {
      name: "own-shadows",
      pen: :fine,
      strokes: convex.outside(sun.hatch(own_shadows, 1.6), shade),
    },
    Layer {
      name: "shaded-route",
      pen: :bold,
      strokes: dashed(commute.visits.flat_map(visit => visit.shaded_route), 1.6),
    },
  ]
}

// `blanks` are left wholly clear for annotations, and `lanes` are left clear on the ground.
pub fn draw(commute: Commute, blanks: [Convex], lanes: [Convex]) -> List<Layer> {
  upright = standing(commute)
  hidden = upright.covers + blanks + lanes
  var layers = ground(commute)
  for edit layer in layers {
    layer.strokes = convex.inside(convex.outside(layer.strokes, hidden), [Convex.of(view)])
  }

  layers.push(Layer {
    name: "furniture",
    pen: :medium,
    strokes: convex.outside(upright.strokes, blanks),
  })

  for at, visit in commute.visits {
    if at > 0 {
      layers.push(Layer { name: "trail-{at + 1}", pen: :bold, strokes: visit.trail })
    }

    layers.push(Layer { name: "body-{at + 1}", pen: :medium, strokes: visit.figure.spirals })
  }

  layers
}

pub fn is_his_line(layer: Layer) -> Bool {
  layer.name.starts_with("body-") or layer.name.starts_with("trail-")
}
