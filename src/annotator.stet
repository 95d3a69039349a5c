// Draws callouts and dimensions, one after another, each in the room that the earlier ones left.
import ./convex { Convex }
import ./dimensions
import ./extents { Extent }
import ./geometry { Point, Rect, Stroke, circle, ellipse, xy }
import ./leaders { Target }
import ./lettering
import ./room { Draft, Room }

const text_height = 3.3
const line_height = 5.0
const balloon_radius = 3.8

pub type Annotator {
  room: Room,
  pub readonly lines: List<Stroke> = [],
  pub readonly letters: List<Stroke> = [],
}

pub fn Annotator.new(take room: Room) -> Annotator { Annotator { room } }

// Returns the places where lettering lies, from which everything else should be left out.
pub fn Annotator.blanks(self) -> [Convex] { @room.blanks }

// Returns strips to leave clear of hatching, so that the thin lines can be followed across it.
pub fn Annotator.lanes(self) -> List<Convex> {
  @lines.map(stroke => Convex.around(stroke.flat_map(point => ellipse(point, 0.7, 0.7))))
}

// Draws the draft's lines, and returns its box, which is now taken.
fn Annotator.settle(edit self, draft: Draft) -> Rect {
  @lines.extend(draft.lines())
  @room.occupy(draft)
  draft.box
}

fn text_size(text: Str) -> Point {
  rows = text.split('/').list()
  widest = rows.map(row => lettering.width(row, text_height)).max() else 0
  xy(widest + 2, F64(rows.size) * line_height + 0.5)
}

fn Annotator.write(edit self, text: Str, box: Rect, align: lettering.Align) {
  x = box.left + 1 + (box.width() - 2) * align.share
  top = box.center().y - text_size(text).y / 2
  for at, row in text.split('/').list() {
    @letters.extend(
      lettering.write(row, xy(x, top + 4.4 + F64(at) * line_height), text_height, align)
    )
  }
}

// Writes a note, with a leader to one of the targets. A slash in the text starts a new line.
pub fn Annotator.call_out(edit self, number: Int?, text: Str, targets: [Target]) {
  require targets.size > 0

  indent: F64 = if number is none { 0 } else { 2 * balloon_radius + 1.5 }
  size = text_size(text).max(xy(0, indent)) + xy(indent, 0)
  box = @settle(leaders.to_any(@room, size, targets) else panic("the sheet has room somewhere"))
  @write(text, Rect { ..box, left: box.left + indent }, :left)
  if number is some(n) {
    center = xy(box.left + balloon_radius + 0.5, box.center().y)
    @letters.push(circle(center, balloon_radius))
    @letters.extend(lettering.write("{n}", center + xy(0, text_height / 2), text_height, :center))
  }
}

pub fn Annotator.dimension(edit self, extent: Extent, text: Str) {
  @room.stop_keeping_for(extent)
  draft =
    dimensions.place(@room, text_size(text), extent) else panic("a dimension fits on the sheet")
  @write(text, @settle(draft), :center)
}
