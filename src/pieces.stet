// Cuts the sheet into pieces that fit a smaller plotter, at full size.
import ./cuts { Cut, Side }
import ./geometry { Point, Rect, Stroke, length, line, xy }
import ./svg { Layer, Pen }

pub type PaperSize = a2 | a3 | a4

// Its strokes are placed on its own page, and not on the sheet.
pub data Piece { name: Text, page: Rect, layers: List<Layer>, trim_marks: List<Stroke> }

const bordered = svg.paper.grown(-10)
const middle = svg.paper.center()

// A piece's part of the sheet, as its side of the cut at x and of the cut at y, if they're made.
data Share { name: Text, across: Side? = none, down: Side? = none }

fn shares(size: PaperSize) -> List<Share> {
  match size {
    :a2 => [Share { name: "whole" }]
    :a3 => [Share { name: "left", across: :before }, Share { name: "right", across: :beyond }]
    :a4 => [
      Share { name: "top left", across: :before, down: :before },
      Share { name: "top right", across: :beyond, down: :before },
      Share { name: "bottom left", across: :before, down: :beyond },
      Share { name: "bottom right", across: :beyond, down: :beyond },
    ]
  }
}

fn Share.of_area(self, take area: Rect) -> Rect {
  if @across is some(:before) { area.right = middle.x }
  if @across is some(:beyond) { area.left = middle.x }
  if @down is some(:before) { area.bottom = middle.y }
  if @down is some(:beyond) { area.top = middle.y }
  area
}

fn Share.of_strokes(self, take strokes: List<Stroke>) -> List<Stroke> {
  if @across is some(side) { strokes = Cut.at_x(middle.x).keep(side, strokes) }
  if @down is some(side) { strokes = Cut.at_y(middle.y).keep(side, strokes) }
  strokes
}

fn marks_beyond(start: Point, end: Point) -> List<Stroke> {
  along = (end - start).normalize_or_zero()
  [line(start - along * 3, start - along), line(end + along, end + along * 3)]
}

fn Share.trim_marks(self) -> List<Stroke> {
  area = @of_area(bordered)
  var marks = List<Stroke>()
  if @across is not none {
    marks += marks_beyond(xy(middle.x, area.top), xy(middle.x, area.bottom))
  }

  if @down is not none {
    marks += marks_beyond(xy(area.left, middle.y), xy(area.right, middle.y))
  }

  marks
}

// The points are rounded as the file will have them, so that the ink is measured as it's plotted.
fn moved(strokes: [Stroke], by: Point) -> List<Stroke> {
  strokes.map(stroke => stroke.map(point => svg.as_written(point + by)))
}

fn Share.cut_out(self, sheet: [Layer]) -> Piece {
  paper = @of_area(svg.paper)
  page = Rect { left: 0, top: 0, right: paper.width(), bottom: paper.height() }
  shift = page.center() - @of_area(bordered).center()
  layers = sheet.map(layer => Layer { ..layer, strokes: moved(@of_strokes(layer.strokes), shift) })
  Piece { name: @name, page, layers, trim_marks: moved(@trim_marks(), shift) }
}

pub fn cut_up(sheet: [Layer], size: PaperSize) -> List<Piece> uses nothing {
  shares(size).map(share => share.cut_out(sheet))
}

// Returns how many millimetres this pen draws, leaving out the trim marks.
pub fn Piece.ink(self, pen: Pen) -> F64 {
  @layers.filter(layer => layer.pen == pen).sum(layer => layer.strokes.sum(it => length(it)))
}
