// A plain model of sun and shade, for tests. It's worked out from the things that stand in the
// street, and mustn't call `Sun` or `Street.shade`, since a slip there would then be in both.
import ./commute { Commute }
import ./convex { Convex }
import ./geometry { Point, xy }
import ./props { Prop, backward }

// Returns a shadow for each solid part, where a stick one millimetre tall would cast `reach`.
pub fn shadows(things: [Prop], reach: Point) -> List<Convex> {
  things.flat_map(thing => thing.solids).map(solid => {
    var corners = List<Point>()
    for depth in [0.0, solid.depth] {
      for corner in solid.outline {
        below = solid.foot + xy(corner.x, 0) + backward * depth
        corners.push(below + reach * corner.y)
      }
    }

    Convex.around(corners)
  })
}

// Returns what can shelter him at a stop, and on his way there. The van stays parked until he has
// waited beside it.
pub fn shelters(commute: Commute, stop: Int) -> List<Prop> {
  street = commute.street
  has_waited = commute.visits[..stop].any(visit => visit.stop.episode is :van)
  street.scenery + [if has_waited { street.leaving_van } else { street.parked_van }]
}

pub fn is_shaded(point: Point, shade: [Convex]) -> Bool { shade.any(shadow => shadow.has(point)) }
