// Writes layers of pen strokes as an SVG file. A layer holds nothing but strokes, so there's no way
// to ask for a fill, a font or anything else that a plotter can't draw.
import markup
import ./geometry { Point, Rect, Stroke, xy }

// An A2 sheet, on its side.
pub const paper = Rect { left: 0, top: 0, right: 594, bottom: 420 }

pub table Pen | width: F64 {
  fine        | 0.18
  medium      | 0.3
  bold        | 0.5
}

pub data Layer { name: Text, pen: Pen, strokes: List<Stroke> }

// Three places keep the rounding of a long spiral's points from adding up to a length that shows.
pub fn as_written(point: Point) -> Point { xy(point.x.round_to(3), point.y.round_to(3)) }

fn path_data(stroke: [Point]) -> Text {
  "M" + stroke.map(as_written).map(point => "{point.x} {point.y}").join("L")
}

fn group(layer: Layer) -> Html {
  var paths = List<Html>()
  for stroke in layer.strokes { paths.push("<path d=\"{path_data(stroke)}\"/>\n") }
  "<g id=\"{layer.name}\" stroke-width=\"{layer.pen.width}\">\n{paths}</g>\n"
}

// Returns a whole file of white strokes on blue. It's plain text because Html has no way to add
// attributes to a tag. `namespaces` is whole lines, each with its newline.
fn file(page: Rect, namespaces: Literal, groups: [Html]) -> Text {
  """
    <svg xmlns="http://www.w3.org/2000/svg" width="{page.right}mm" height="{page.bottom}mm"
    {namespaces} viewBox="0 0 {page.right} {page.bottom}" style="background-color:#123f82"
     fill="none" stroke="#fff" stroke-linecap="round" stroke-linejoin="round">
    {groups.map(group => group.text()).join("")}</svg>

    """
}

pub fn document(layers: [Layer]) -> Text uses nothing { file(paper, "", layers.map(group)) }

// `groups` returns what a pen draws, in order. Plotting programs pick an Inkscape layer by the
// number that its label begins with.
pub fn document_by_pen(page: Rect, groups: fn(Pen) -> List<Layer>) -> Text {
  var layers = List<Html>()
  for pen in Pen.all {
    layers.push("""
      <g id="{pen.name}" inkscape:groupmode="layer" inkscape:label="{Int(pen) + 1} {pen}"
       stroke-width="{pen.width}">
      {groups(pen).map(group)}</g>

      """)
  }

  file(page, " xmlns:inkscape=\"http://www.inkscape.org/namespaces/inkscape\"\n", layers)
}

test "a layer becomes a group of paths" {
  text = document([Layer { name: "kerb", pen: :bold, strokes: [[xy(1, 2), xy(3.14159, 4)]] }])
  expect text.ends_with(
    "<g id=\"kerb\" stroke-width=\"0.5\">\n<path d=\"M1 2L3.142 4\"/>\n</g>\n</svg>\n"
  )
}
