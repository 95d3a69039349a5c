// Finds a place for a dimension: its arrows, and the box for its figure.
import ./extents { Extent, Placing }
import ./geometry { Point, Rect, line }
import ./leaders
import ./room { Draft, Room }

// Returns how far a box of this size extends from its center in a direction.
fn reach(size: Point, direction: Point) -> F64 { size.dot(direction.abs()) / 2 }

// Returns how far a line from the center of such a box runs inside it. On a slant, that's less.
fn depth(size: Point, direction: Point) -> F64 {
  min(size.x / direction.x.abs(), size.y / direction.y.abs()) / 2
}

// The figure goes to either side of the arrows, or on a tail beyond one end.
fn drafts_beside(placing: Placing, axis: Point, size: Point) -> List<Draft> {
  Placing { from, to, middle, lines } = placing
  aside = axis.perpendicular()
  var drafts = List<Draft>()
  for side in [aside, -aside] {
    box = Rect.centered(middle + side * (reach(size, side) + 1), size)
    drafts.push(Draft { box, dimension_lines: copy lines })
  }

  for end in [from, to] {
    onward = (end - middle).normalize_or_zero()
    box = Rect.centered(end + onward * (depth(size, onward) + 6), size)
    drafts.push(Draft { box, dimension_lines: lines + [line(end, box.center())] })
  }

  drafts
}

// Puts the figure apart from the arrows, with a leader to where they meet.
fn lettered_apart(room: Room, placings: [Placing], size: Point) -> Draft? {
  clear = placings.filter(placing => room.line_refusal(placing.lines) is none)

  // The plainest arrows nearly always do, but signs may leave no way for a leader to reach them.
  for placing in clear.sorted_by(placing => room.line_harm(placing.lines)) {
    var with_arrows = copy room
    with_arrows.avoid(placing.lines, :essential)
    if leaders.to_nearest(with_arrows, size, [(placing.middle, 0.0)]) is some(note) {
      return Draft { ..note, dimension_lines: placing.lines }
    }
  }

  none
}

// Returns the extent's arrows with a box of this size, or none if there's no room.
pub fn place(room: Room, size: Point, extent: Extent) -> Draft? {
  placings = extent.placings()
  room.least_harmful(placings.flat_map(placing => drafts_beside(placing, extent.axis, size)))
    else lettered_apart(room, placings, size)
}
