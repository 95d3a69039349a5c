// What a dimension measures, and the places where its arrows could go.
import ./geometry { Point, Stroke, arrow, distance, line }

// The distance from a to b along `axis`, which is a unit vector.
pub data Extent { a: Point, b: Point, axis: Point }

// One place for a dimension: the tips of its two arrows, the point from which they both start, and
// those arrows with their extension lines.
pub data Placing { from: Point, to: Point, middle: Point, lines: List<Stroke> }

pub fn Extent.placings(self) -> List<Placing> {
  aside = @axis.perpendicular()
  var placings = List<Placing>()

  // Any farther off, and it would seem to be measuring something else.
  for step in -20..=20 {
    level = @a.mix(@b, 0.5).dot(aside) + F64(step) * 2
    (from, to) = (@a + aside * (level - @a.dot(aside)), @b + aside * (level - @b.dot(aside)))
    if min(distance(@a, from), distance(@b, to)) < 4 { continue }

    middle = from.mix(to, 0.5)
    var lines = arrow(middle, from) + arrow(middle, to)
    for (point, end) in [(@a, from), (@b, to)] {
      outward = (end - point).normalize_or_zero()
      lines.push(line(point + outward * 1.5, end + outward * 2))
    }

    placings.push(Placing { from, to, middle, lines })
  }

  placings
}
