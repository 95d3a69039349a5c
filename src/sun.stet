// The sun, and the shadows that it casts. Nothing else makes a shadow.
import ./convex { Convex }
import ./geometry { Point, Rect, Stroke, line, xy }
import ./props { Prop, Solid, backward }

// `reach` is the shadow of an upright stick that's one millimetre tall. The sun is always beyond
// the far side of the street, so that shadows fall toward the viewer and aren't hidden by their
// owners.
pub data Sun { reach: Point }

// Returns where the shadow falls of a point that's `height` above `ground`.
pub fn Sun.cast(self, ground: Point, height: F64) -> Point { ground + @reach * height }

fn Sun.shadow(self, solid: Solid) -> Convex {
  front = solid.outline.map(point => @cast(solid.foot + xy(point.x, 0), point.y))
  Convex.around(front + front.map(point => point + backward * solid.depth))
}

pub fn Sun.shadows(self, prop: Prop) -> List<Convex> {
  claim every Sun.cast(caster, _, _) returned _ { identical(caster, self) }

  prop.solids.map(solid => @shadow(solid))
}

// In degrees above the horizon.
pub fn Sun.altitude(self) -> F64 { (1 / @reach.length()).atan().to_degrees() }

// In degrees clockwise from north, which is down the page.
pub fn Sun.bearing(self) -> F64 { 180 - @reach.x.atan2(@reach.y).to_degrees() }

// Rules lines `gap` apart across the shadows. They run crosswise to the light, so that even a
// post's shadow gets some, and a place that's in two shadows is hatched just once.
pub fn Sun.hatch(self, shadows: [Convex], gap: F64) -> List<Stroke> {
  if shadows.is_empty() { return [] }

  bounds = Rect.around(shadows.flat_map(shadow => shadow.corners))
  radius = xy(bounds.width(), bounds.height()).length() / 2
  across = @reach / @reach.length()
  along = across.perpendicular() * radius
  var rulings = List<Stroke>(), offset = gap / 2 - radius
  while offset < radius {
    middle = bounds.center() + across * offset
    rulings.push(line(middle - along, middle + along))
    offset += gap
  }

  convex.inside(rulings, shadows)
}
