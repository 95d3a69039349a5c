// Finds room on a crowded drawing for callouts and dimensions. It keeps a grid of how much it would
// matter to write over each place, tries many positions, and takes the least harmful.
import ./convex { Convex }
import ./costs { CostMap, Worth }
import ./geometry {
  Point, Rect, Stroke, arrow, circle, closed, distance, ellipse, length, line, resample, steps_in,
  xy,
}
import ./lettering

const text_height = 3.3
const line_height = 5.0
const balloon_radius = 3.8

// It's wider than the pen, so that ink which misses a sign doesn't touch it either.
const sign_margin = 0.5

// What a dimension measures: the distance from a to b along `axis`, which is a unit vector.
pub data Extent { a: Point, b: Point, axis: Point }

// `blanks` are the places where lettering lies, from which everything else should be left out. So
// one annotation's lines keep out of another's blank, or they would seem to start from there.
pub type Annotator {
  area: Rect,
  costs: CostMap,
  signs: List<Convex> = [],
  awaited: List<Extent> = [],  // the dimensions that are still to be drawn
  pub readonly lines: List<Stroke> = [],
  pub readonly letters: List<Stroke> = [],
  pub readonly blanks: List<Convex> = [],
}

pub fn Annotator.new(area: Rect) -> Annotator { Annotator { area, costs: CostMap(area) } }

pub fn Annotator.avoid(edit self, strokes: [Stroke], worth: Worth) {
  @costs.mark_strokes(strokes, worth)
}

pub fn Annotator.avoid_shapes(edit self, shapes: [Convex], worth: Worth) {
  @costs.mark_shapes(shapes, worth)
}

// No lettering or leader will enter this box, though a dimension's own lines may. The grid is too
// coarse for that, and would turn away much that misses the sign.
pub fn Annotator.spare_sign(edit self, box: Rect) { @signs.push(Convex.of(box.grown(sign_margin))) }

// One way to draw an annotation: its thin lines, and the box that its lettering would take.
data Draft { lines: List<Stroke>, box: Rect, is_leader: Bool = false }

fn Annotator.spoils_a_sign(self, draft: Draft) -> Bool {
  @signs.any(sign => sign.bounds.touches(draft.box))
    or (draft.is_leader and not convex.inside(draft.lines, @signs).is_empty())
}

// Returns none if a line leaves the sheet, or goes behind lettering.
fn Annotator.line_harm(self, lines: [Stroke]) -> F64? {
  if not lines.all(stroke => stroke.all(point => @area.grown(-1).has(point))) { return none }
  if not convex.inside(lines, @blanks).is_empty() { return none }
  @costs.line_cost(lines)
}

// Returns none if the draft won't do at any price.
fn Annotator.harm(self, draft: Draft) -> F64? {
  if not draft.box.corners().all(corner => @area.grown(-1).has(corner)) { return none }
  if @costs.has_essential_under(draft.box) { return none }
  @costs.lettering_cost(draft.box) + try @line_harm(draft.lines)
}

// Returns whether every awaited dimension could still be drawn, with lettering in this box. Its
// arrows have to meet clear of the signs, since its figure may need a leader to them.
fn Annotator.leaves_room(self, box: Rect) -> Bool {
  @awaited.all(extent => extent.placings().any(placing => {
    @line_harm(placing.lines) is not none
      and not @signs.any(sign => sign.bounds.has(placing.from.mix(placing.to, 0.5)))
      and convex.inside(placing.lines, [Convex.of(box)]).is_empty()
  }))
}

fn Annotator.least_harmful(self, drafts: [Draft]) -> Draft? {
  var best: Draft? = none, least = F64.infinity()
  for draft in drafts {
    if @harm(draft) is some(harm)
        and harm < least
        and not @spoils_a_sign(draft)
        and @leaves_room(draft.box) {
      best = draft
      least = harm
    }
  }

  best
}

// Returns boxes of this size on a grid around the targets, each with a leader to the nearest one.
fn leader_drafts(size: Point, targets: [(Point, F64)], spacing: F64) -> List<Draft> {
  var drafts = List<Draft>()
  for across in -32..=32 {
    for down in -30..=30 {
      box = box_around(targets[0].0 + xy(F64(across), F64(down)) * spacing, size)
      leaders = targets.map(((center, radius)) => {
        tail = center.max(xy(box.left, box.top)).min(xy(box.right, box.bottom))
        tip = center + (tail - center).normalize_or_zero() * radius
        (tail, tip, distance(tail, center) - radius)
      })

      (tail, tip, gap) = leaders.min_by(leader => leader.2) else panic("there's a target")
      if gap > 5 {
        drafts.push(Draft { lines: arrow(tail, tip), box, is_leader: true })
      }
    }
  }

  drafts
}

// Finds room near the targets, or failing that, farther off.
fn Annotator.on_a_leader(self, size: Point, targets: [(Point, F64)]) -> Draft? {
  // The nearest may be in front of a sign, so the last resort is to aim at each in turn.
  for aim in [copy targets] + targets.chunks(1).map(one => copy one) {
    for spacing in [3.0, 7.0, 18.0] {
      if @least_harmful(leader_drafts(size, aim, spacing)) is some(draft) { return draft }
    }
  }

  none
}

fn Annotator.rule(edit self, lines: [Stroke]) {
  @lines.extend(lines)
  @avoid(lines, :essential)
}

// Draws the draft's lines, and returns its box, which is now taken.
fn Annotator.settle(edit self, best: Draft) -> Rect {
  @rule(best.lines)
  @blanks.push(Convex.of(best.box))
  @avoid_shapes([Convex.of(best.box.grown(2))], :essential)
  best.box
}

// Returns strips to leave clear of hatching, so that the thin lines can be followed across it.
pub fn Annotator.lanes(self) -> List<Convex> {
  @lines.map(stroke => Convex.around(stroke.flat_map(point => ellipse(point, 0.7, 0.7))))
}

fn box_around(center: Point, size: Point) -> Rect {
  Rect.around([center - size / 2, center + size / 2])
}

fn text_size(text: Str) -> Point {
  rows = text.split('/').list()
  widest = rows.map(row => lettering.width(row, text_height)).max() else 0
  xy(widest + 2, F64(rows.size) * line_height + 0.5)
}

fn Annotator.write(edit self, text: Str, box: Rect, align: lettering.Align) {
  x = box.left + 1 + (box.width() - 2) * align.share
  top = box.center().y - text_size(text).y / 2
  for at, row in text.split('/').list() {
    @letters.extend(
      lettering.write(row, xy(x, top + 4.4 + F64(at) * line_height), text_height, align)
    )
  }
}

// Writes a note, with a leader to the rim of one of the `targets`, which are circles with a center
// and a radius. A slash in the text starts a new line.
pub fn Annotator.call_out(edit self, number: Int?, text: Str, targets: [(Point, F64)]) {
  require targets.size > 0

  indent: F64 = if number is none { 0 } else { 2 * balloon_radius + 1.5 }
  size = text_size(text).max(xy(0, indent)) + xy(indent, 0)
  box = @settle(@on_a_leader(size, targets) else panic("the sheet has room somewhere"))
  @write(text, Rect { ..box, left: box.left + indent }, :left)
  if number is some(n) {
    center = xy(box.left + balloon_radius + 0.5, box.center().y)
    @letters.push(circle(center, balloon_radius))
    @letters.extend(lettering.write("{n}", center + xy(0, text_height / 2), text_height, :center))
  }
}

// Returns how far a box of this size extends from its center in a direction.
fn reach(size: Point, direction: Point) -> F64 { size.dot(direction.abs()) / 2 }

// Returns how far a line from the center of such a box runs inside it. On a slant, that's less.
fn depth(size: Point, direction: Point) -> F64 {
  min(size.x / direction.x.abs(), size.y / direction.y.abs()) / 2
}

// With no room to letter a dimension beside its arrows, this draws them, and returns a note whose
// leader points to where they meet.
fn Annotator.lettered_apart(edit self, drafts: [Draft], size: Point) -> Draft {
  clear = drafts.filter_map(draft => (try @line_harm(draft.lines), copy draft.lines))

  // The plainest arrows nearly always do, but signs may leave no way for a leader to reach them.
  for (_, lines) in clear.sorted_by(((harm, _)) => harm) {
    var trial = copy self
    trial.rule(lines)
    if trial.on_a_leader(size, [(lines[0][0], 0.0)]) is some(note) {
      @rule(lines)
      return note
    }
  }

  panic("a dimension fits on the sheet")
}

// One place for a dimension: the tips of its arrows, and those arrows with their extension lines.
data Placing { from: Point, to: Point, lines: List<Stroke> }

fn Extent.placings(self) -> List<Placing> {
  aside = @axis.perpendicular()
  var placings = List<Placing>()

  // Any farther off, and it would seem to be measuring something else.
  for step in -20..=20 {
    level = @a.mix(@b, 0.5).dot(aside) + F64(step) * 2
    (from, to) = (@a + aside * (level - @a.dot(aside)), @b + aside * (level - @b.dot(aside)))
    if min(distance(@a, from), distance(@b, to)) < 4 { continue }

    var lines = arrow(from.mix(to, 0.5), from) + arrow(from.mix(to, 0.5), to)
    for (point, end) in [(@a, from), (@b, to)] {
      outward = (end - point).normalize_or_zero()
      lines.push(line(point + outward * 1.5, end + outward * 2))
    }

    placings.push(Placing { from, to, lines })
  }

  placings
}

// Until this extent is dimensioned, no lettering takes the last place for its lines.
pub fn Annotator.keep_room_for(edit self, extent: Extent) { @awaited.push(extent) }

pub fn Annotator.dimension(edit self, extent: Extent, text: Str) {
  @awaited.retain(other => other != extent)
  size = text_size(text)
  aside = extent.axis.perpendicular()
  var drafts = List<Draft>()
  for placing in extent.placings() {
    Placing { from, to, lines } = placing

    // The lettering goes to either side of the line, or failing that on a tail beyond one end.
    middle = from.mix(to, 0.5)
    for side in [aside, -aside] {
      box = box_around(middle + side * (reach(size, side) + 1), size)
      drafts.push(Draft { lines: copy lines, box })
    }

    for end in [from, to] {
      onward = (end - middle).normalize_or_zero()
      box = box_around(end + onward * (depth(size, onward) + 6), size)
      drafts.push(Draft { lines: lines + [line(end, box.center())], box })
    }
  }

  best = @least_harmful(drafts) else @lettered_apart(drafts, size)
  @write(text, @settle(best), :center)
}
