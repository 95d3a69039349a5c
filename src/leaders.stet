// Finds a place for lettering that points to its subject with a leader.
import ./geometry { Point, Rect, arrow, distance, xy }
import ./room { Draft, Room }

// A circle's center and radius. A leader ends on its rim.
pub type Target = (Point, F64)

// Returns boxes of this size on a grid around the targets, each with a leader to the nearest one.
fn drafts(size: Point, targets: [Target], spacing: F64) -> List<Draft> {
  var found = List<Draft>()
  for across in -32..=32 {
    for down in -30..=30 {
      box = Rect.centered(targets[0].0 + xy(F64(across), F64(down)) * spacing, size)
      leaders = targets.map(((center, radius)) => {
        tail = center.max(xy(box.left, box.top)).min(xy(box.right, box.bottom))
        tip = center + (tail - center).normalize_or_zero() * radius
        (tail, tip, distance(tail, center) - radius)
      })

      (tail, tip, gap) = leaders.min_by(leader => leader.2) else panic("there's a target")
      if gap > 5 { found.push(Draft { box, leader: arrow(tail, tip) }) }
    }
  }

  found
}

// Returns a box of this size with a leader to the nearest target, or none if there's no room. It
// looks close by, and failing that, farther off.
pub fn to_nearest(room: Room, size: Point, targets: [Target]) -> Draft? {
  for spacing in [3.0, 7.0, 18.0] {
    if room.least_harmful(drafts(size, targets, spacing)) is some(draft) { return draft }
  }

  none
}

// The nearest target may be in front of a sign, so as a last resort this aims at each in turn.
pub fn to_any(room: Room, size: Point, targets: [Target]) -> Draft? {
  if to_nearest(room, size, targets) is some(draft) { return draft }
  for target in targets {
    if to_nearest(room, size, [target]) is some(draft) { return draft }
  }

  none
}
