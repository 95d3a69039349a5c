// Keeps track of the room that's left on a crowded drawing, and judges drafts of an annotation.
// `refusal` says whether a draft will do at all, and `least_harmful` picks among those that will.
import ./convex { Convex }
import ./costs { CostMap, Worth }
import ./extents { Extent }
import ./geometry { Rect, Stroke }

// It's wider than the pen, so that ink which misses a sign doesn't touch it either.
const sign_margin = 0.5

// `blanks` are the places where lettering lies, from which everything else should be left out. So
// one annotation's lines keep out of another's blank, or they would seem to start from there.
pub type Room {
  usable: Rect,
  costs: CostMap,
  signs: List<Convex> = [],
  awaited: List<Extent> = [],  // the dimensions that are still to be drawn
  pub readonly blanks: List<Convex> = [],
}

pub fn Room.new(area: Rect) -> Room { Room { usable: area.grown(-1), costs: CostMap(area) } }

pub fn Room.avoid(edit self, strokes: [Stroke], worth: Worth) {
  @costs.mark_strokes(strokes, worth)
}

pub fn Room.avoid_shapes(edit self, shapes: [Convex], worth: Worth) {
  @costs.mark_shapes(shapes, worth)
}

// No lettering or leader will enter this box, though a dimension's own lines may. The map of costs
// is too coarse for that, and would turn away much that misses the sign.
pub fn Room.spare_sign(edit self, box: Rect) { @signs.push(Convex.of(box.grown(sign_margin))) }

// Until `stop_keeping_for` is called, no lettering takes the last place for this extent's lines.
pub fn Room.keep_for(edit self, extent: Extent) { @awaited.push(extent) }

pub fn Room.stop_keeping_for(edit self, extent: Extent) {
  @awaited.retain(other => other != extent)
}

// One way to draw an annotation: the box that its lettering would take, and its thin lines.
pub data Draft { box: Rect, dimension_lines: List<Stroke> = [], leader: List<Stroke> = [] }

pub fn Draft.lines(self) -> List<Stroke> { @dimension_lines + @leader }

pub fn Room.occupy(edit self, draft: Draft) {
  @avoid(draft.lines(), :essential)
  @blanks.push(Convex.of(draft.box))
  @avoid_shapes([Convex.of(draft.box.grown(2))], :essential)
}

pub type Refusal =
  | lettering_off_sheet
  | lettering_on_essential
  | lettering_on_sign
  | line_off_sheet
  | line_behind_lettering
  | leader_through_sign
  | takes_last_place  // of a dimension that's still to be drawn

fn enters(lines: [Stroke], shapes: [Convex]) -> Bool { not convex.inside(lines, shapes).is_empty() }

// Returns why the draft won't do at any price, or none if it will.
pub fn Room.refusal(self, draft: Draft) -> Refusal? {
  if not draft.box.corners().all(corner => @usable.has(corner)) { return :lettering_off_sheet }
  if @costs.has_essential_under(draft.box) { return :lettering_on_essential }
  if @signs.any(sign => sign.bounds.touches(draft.box)) { return :lettering_on_sign }
  if @line_refusal(draft.lines()) is some(reason) { return reason }
  if enters(draft.leader, @signs) { return :leader_through_sign }
  if not @awaited.all(extent => @has_place_for(extent, draft.box)) { return :takes_last_place }
  none
}

// The part of `refusal` that applies to any thin line.
pub fn Room.line_refusal(self, lines: [Stroke]) -> Refusal? {
  if not lines.all(stroke => stroke.all(point => @usable.has(point))) { return :line_off_sheet }
  if enters(lines, @blanks) { return :line_behind_lettering }
  none
}

// Returns whether the extent could still be dimensioned, with more lettering in `new_blank`. Its
// arrows have to meet clear of the signs, since its figure may need a leader to them.
fn Room.has_place_for(self, extent: Extent, new_blank: Rect) -> Bool {
  extent.placings().any(placing => {
    @line_refusal(placing.lines) is none
      and not @signs.any(sign => sign.bounds.has(placing.middle))
      and not enters(placing.lines, [Convex.of(new_blank)])
  })
}

pub fn Room.line_harm(self, lines: [Stroke]) -> F64 { @costs.line_cost(lines) }

// Returns the least harmful of the drafts that aren't refused, and the first of them in a tie.
pub fn Room.least_harmful(self, drafts: [Draft]) -> Draft? {
  var best: Draft? = none, least = F64.infinity()
  for draft in drafts {
    // There are thousands of drafts, so the slower questions are only asked of one that could win.
    lettering_harm = @costs.lettering_cost(draft.box)
    if lettering_harm >= least { continue }

    harm = lettering_harm + @line_harm(draft.dimension_lines) + @line_harm(draft.leader)
    if harm < least and @refusal(draft) is none {
      best = draft
      least = harm
    }
  }

  best
}
