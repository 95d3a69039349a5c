// Things that stand in the street. The ground is drawn in plan, and heights are drawn straight up
// the page from it. A prop is built of solid parts, and both its picture and its shadow come from
// those, so the two can't disagree.
import ./convex { Convex }
import ./geometry { Point, Rect, Stroke, closed, ellipse, line, xy }
import ./lettering

// One millimetre of depth, as it lies on the ground. It slants so that a box shows its side.
pub const backward = xy(0.45, -0.55)

// A convex outline that stands upright at `foot`, and runs back for `depth`. In the outline, x is
// to the right of the foot, and y is the height.
pub data Solid { outline: List<Point>, foot: Point, depth: F64 }

// A picture with its hidden lines removed, and the shapes with which it hides what's behind it.
// `signs` repeats those of its strokes that letter a sign, a line at a time.
pub data Sketch {
  strokes: List<Stroke> = [],
  covers: List<Convex> = [],
  signs: List<List<Stroke>> = [],
}

pub fn Sketch.overlay(edit self, front: Sketch) {
  @strokes = convex.outside(@strokes, front.covers) + front.strokes
  @signs = @signs.map(sign => convex.outside(sign, front.covers)) + front.signs
  @covers.extend(front.covers)
}

// Each part that's added goes in front of those before it. Parts are given as if the prop faced
// right, with x across from the foot and y up from the ground.
pub type Prop {
  pub foot: Point,
  pub facing: F64 = 1,  // 1 for right, and -1 for left
  pub solids: List<Solid> = [],
  pub sketch: Sketch = Sketch {},
}

// Reads points that are written as in "0,0 4,0 4,9".
pub fn points(text: Str) -> List<Point> {
  text.words().map(word => {
    (x, y) = word.cut(',')
    (some(across), some(up)) = (x.to_float(), (y else "").to_float()) else panic("a point is x,y")
    xy(across, up)
  })
}

// Returns where a point of the prop's front is on the paper.
pub fn Prop.on_paper(self, point: Point) -> Point { @foot + point * xy(@facing, -1) }

// Returns the edges that show, of a shape that has been drawn out along `back`.
fn receding_edges(front: Convex, whole: Convex, back: Point) -> List<Stroke> {
  var edges = List<Stroke>()
  edges.push(whole.outline())
  if front.corners.size > 8 { return edges }  // It's meant to look round.

  for corner in front.corners {
    if whole.has(corner + back * 0.01) and not front.has(corner + back * 0.01) {
      edges.push(line(corner, corner + back))
    }
  }

  edges
}

pub fn Prop.solid(edit self, outline: [Point], depth: F64 = 0) {
  @solids.push(Solid { outline: outline.map(point => point * xy(@facing, 1)), foot: @foot, depth })

  front = Convex.around(outline.map(point => @on_paper(point)))
  if depth == 0 {
    @sketch.overlay(Sketch { strokes: [front.outline()], covers: [front] })
    return
  }

  back = backward * depth
  whole = Convex.around(front.corners + front.moved(back).corners)
  inner_edges = convex.inside([front.outline()], [whole])
  @sketch.overlay(Sketch {
    strokes: inner_edges + receding_edges(front, whole, back),
    covers: [whole],
  })
}

pub fn Prop.shape(edit self, outline: Str, depth: F64 = 0) { @solid(points(outline), depth) }

fn box_corners(diagonal: Str) -> List<Point> { Rect.around(points(diagonal)).corners() }

pub fn Prop.box(edit self, diagonal: Str, depth: F64 = 0) { @solid(box_corners(diagonal), depth) }

pub fn Prop.oval(edit self, center: Point, radius_x: F64, radius_y: F64) {
  @solid(ellipse(center, radius_x, radius_y))
}

pub fn Prop.disc(edit self, center: Point, radius: F64) { @oval(center, radius, radius) }

// Adds a pole or a limb that passes through these joints.
pub fn Prop.rod_through(edit self, joints: [Point], thickness: F64) {
  var bones = Prop { foot: @foot, facing: @facing }
  for i in 1..joints.size {
    radius = thickness / 2
    bones.solid(ellipse(joints[i - 1], radius, radius) + ellipse(joints[i], radius, radius))
  }

  bones.fuse()
  @add(bones)
}

pub fn Prop.rod(edit self, joints: Str, thickness: F64) { @rod_through(points(joints), thickness) }

// Returns the outline of the area that the shapes cover between them.
pub fn outline_of_all(shapes: [Convex]) -> List<Stroke> {
  convex.outside(shapes.map(shape => shape.outline()), shapes)
}

// Makes the parts so far look like one, by leaving only their common outline.
pub fn Prop.fuse(edit self) { @sketch.strokes = outline_of_all(@sketch.covers) }

// Marks, panels and signs are drawn on the surface, so they hide nothing and cast no shadow.
pub fn Prop.mark_through(edit self, stroke: [Point]) {
  @sketch.strokes.push(stroke.map(point => @on_paper(point)))
}

// Draws strokes that are written as in "0,0 4,0 | 2,0 2,9".
pub fn Prop.mark(edit self, strokes: Str) {
  for stroke in strokes.split('|') { @mark_through(points(stroke)) }
}

pub fn Prop.panel(edit self, diagonal: Str) { @mark_through(closed(box_corners(diagonal))) }

// A sign reads from left to right, whichever way the prop faces.
pub fn Prop.sign(edit self, text: Str, center: Point, height: F64) {
  letters = lettering.write(text, @on_paper(center), height, :center)
  @sketch.strokes.extend(letters)
  @sketch.signs.push(letters)
}

// Puts another prop in front of this one, as a part of it.
pub fn Prop.add(edit self, front: Prop) {
  @solids.extend(front.solids)
  @sketch.overlay(front.sketch)
}

// Returns an empty prop that stands `across` ahead of this one and `depth` behind it.
pub fn Prop.beside(self, across: F64, depth: F64 = 0) -> Prop {
  Prop { foot: @foot + xy(across * @facing, 0) + backward * depth, facing: @facing }
}

pub fn Prop.bounds(self) -> Rect { Rect.around(@sketch.covers.flat_map(cover => cover.corners)) }
