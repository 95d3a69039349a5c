// Reads lettering back from pen strokes, so that a test can see what a sheet says, and where.
import ./geometry { Point, Rect, Stroke, distance, length, xy }
import ./lettering

// One line of lettering. Its box runs from the baseline up to the height of a capital.
pub data Line { text: Text, box: Rect }

// `shapes` are the strokes that aren't letters.
pub data Page { lines: List<Line> = [], shapes: List<Stroke> = [] }

// A letter that's one millimetre tall, at the origin.
data Specimen { letter: Char, strokes: List<Stroke>, width: F64 }

// Those with the most strokes come first, so that an H isn't taken for an I.
fn specimens() -> List<Specimen> {
  "ABCDEFGHIJKLMNOPQRSTUVWXYZ0123456789.,:-+=/()'?!&".char_list()
    .map(letter => Specimen {
      letter,
      strokes: lettering.write("{letter}", xy(0, 0), 1),
      width: lettering.width("{letter}", 1),
    })
    .sorted_by(specimen => -specimen.strokes.size)
}

// Returns the letter's box, if the strokes begin with it.
fn Specimen.find(self, strokes: [Stroke]) -> Rect? {
  if strokes.size < @strokes.size or strokes[0].size != @strokes[0].size { return none }

  // Only its size tells a full stop from an I.
  height = length(strokes[0]) / length(@strokes[0])
  if not (2 < height < 10) { return none }

  origin = strokes[0][0] - @strokes[0][0] * height
  for at, model in @strokes {
    if strokes[at].size != model.size { return none }
    for i, point in model {
      if distance(strokes[at][i], origin + point * height) > 0.05 { return none }
    }
  }

  Rect.around([origin, origin + xy(@width, -1) * height])
}

fn Page.add(edit self, letter: Char, box: Rect) {
  if edit @lines.last() is some(line) and (line.box.bottom - box.bottom).abs() < 0.05 {
    gap = (box.left - line.box.right) / box.height()
    if 0 < gap < 0.8 {
      line.text.add(if gap > 0.4 { " {letter}" } else { "{letter}" })
      line.box.right = box.right
      return
    }
  }

  @lines.push(Line { text: "{letter}", box })
}

pub fn read_page(strokes: [Stroke]) -> Page {
  alphabet = specimens()
  var page = Page {}, at = 0
  while at < strokes.size {
    if alphabet.first_where(specimen => specimen.find(strokes[at..]) is not none) is some(found)
        and found.find(strokes[at..]) is some(box) {
      page.add(found.letter, box)
      at += found.strokes.size
    } else {
      page.shapes.push(strokes[at])
      at += 1
    }
  }

  page
}

// Returns the one line that says just this.
pub fn Page.line(self, text: Str) -> Line {
  [line] = @lines.filter(line => line.text == text) else panic("one line says {text}")
  line
}

// Returns the one line that has this label and then a number, along with that number.
pub fn Page.figure(self, label: Str) -> (Line, F64) {
  [found] = @lines.filter_map(line => {
    number = try (try line.text.strip_prefix("{label} ")).to_float()
    (line, number)
  }) else panic("one line gives {label}")

  found
}

// Returns the nearest line that's directly below this one.
pub fn Page.below(self, above: Line) -> Line {
  column = Rect { ..above.box, top: above.box.bottom + 0.1, bottom: above.box.bottom + 8 }
  @lines.filter(line => line.box.touches(column)).min_by(line => line.box.top)
    else panic("there's a line below {above.text}")
}

// Returns the lines that are level with this one and to its right, as far as `right`.
pub fn Page.beside(self, first: Line, right: F64) -> List<Line> {
  middle = first.box.center().y
  row = Rect { left: first.box.right + 0.1, top: middle, right, bottom: middle }
  @lines.filter(line => line.box.touches(row)).sorted_by(line => line.box.left)
}

test "what's lettered reads back, at any size" {
  text = each("JACKDAWS LOVE MY BIG SPHINX OF QUARTZ", "I. -1234567890, (A+B=C/D): IT'S H & E?!")
  height = each(2.4, 3.3, 8.0)
  ring = geometry.circle(xy(5, 5), 3)
  page = read_page([ring] + lettering.write(text, xy(20, 50), height))
  expect page.shapes == [ring] and page.lines.map(line => line.text) == [text]
  expect distance(page.lines[0].box.corners()[0], xy(20, 50 - height)) < 1e-9
}

test "lines are found by where they are, whatever the order of drawing" {
  page = read_page(
    [("D", 30.0, 6.0), ("C", 0.0, 6.0), ("B", 30.0, 0.0), ("A", 0.0, 0.0)].flat_map(
      ((text, x, y)) => lettering.write(text, xy(x, y), 3)
    )
  )
  expect page.below(page.line("A")).text == "C"
  expect page.beside(page.line("A"), 50).map(line => line.text) == ["B"]
}
