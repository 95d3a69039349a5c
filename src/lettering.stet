// A draughtsman's single-stroke capitals, so that the pen can write as well as draw.
import ./geometry { Point, Rect, Stroke, xy }

// Each word of a glyph is one stroke, and each pair of digits is a point: 0 to 6 across, and 0 to 9
// up from the baseline.
table glyph(letter: Char) -> Str? {
  'A'  => "003960 1353"
  'B'  => "455463615000094958564505"
  'C'  => "68592918060311205061"
  'D'  => "000939586663513000"
  'E'  => "69090060 0545"
  'F'  => "690900 0545"
  'G'  => "685929180603112050616434"
  'H'  => "0009 6069 0565"
  'I'  => "0009"
  'J'  => "5952401002"
  'K'  => "0009 6903 2560"
  'L'  => "090060"
  'M'  => "0009336960"
  'N'  => "00096069"
  'O'  => "20110306182949586663514020"
  'P'  => "00095968655404"
  'Q'  => "20110306182949586663514020 3360"
  'R'  => "00095968665505 3560"
  'S'  => "685919080615556461501001"
  'T'  => "0969 3930"
  'U'  => "090110506169"
  'V'  => "093069"
  'W'  => "0910365069"
  'X'  => "0069 0960"
  'Y'  => "093469 3430"
  'Z'  => "09690060"
  '0'  => "100108194958514010"
  '1'  => "173930 1050"
  '2'  => "0819495856010050"
  '3'  => "081949585645 25455451401001"
  '4'  => "40490353"
  '5'  => "590905455451401001"
  '6'  => "4929060110405154451504"
  '7'  => "095920"
  '8'  => "15060819495856451504011040515445"
  '9'  => "1030535849190805144455"
  '.'  => "0001"
  ','  => "1200"
  ':'  => "0102 0607"
  '-'  => "0444"
  '+'  => "0464 3137"
  '='  => "0353 0656"
  '/'  => "0049"
  '('  => "29060320"
  ')'  => "09262300"
  '\'' => "0907"
  '?'  => "08194958563433 3031"
  '!'  => "0903 0001"
  '&'  => "601618293948470301103063"
  else => none
}

// Where a line of lettering lies, as a share of its width to the left of the point that's given.
pub table Align | share: F64 {
  left          | 0
  center        | 0.5
  right         | 1
}

// Returns the strokes in the glyphs' own units, and their width.
fn spell(text: Str) -> (List<Stroke>, F64) {
  var strokes = List<Stroke>(), left = 0.0, right = 0.0
  for letter in text.chars {
    if letter == ' ' {
      left += 4
      continue
    }

    drop: F64 = if letter == ',' { 1.3 } else { 0 }
    for word in (glyph(letter) else panic("all wording keeps to the alphabet")).words() {
      stroke =
        word.bytes.chunks(2).map(pair => xy(left + F64(pair[0] - '0'), F64(pair[1] - '0') - drop))
      right = max(right, Rect.around(stroke).right)
      strokes.push(stroke)
    }

    left = right + 2.6
  }

  (strokes, right)
}

// The size on paper of one of the glyphs' units, which run up the page.
fn unit(height: F64) -> Point { xy(0.85, -1) * height / 9 }

pub fn width(text: Str, height: F64) -> F64 { spell(text).1 * unit(height).x }

// Letters one line, with `at` on its baseline.
pub fn write(text: Str, at: Point, height: F64, align: Align = :left) -> List<Stroke> {
  (strokes, across) = spell(text)
  strokes.map(
    stroke => stroke.map(point => at + (point - xy(across * align.share, 0)) * unit(height))
  )
}

const alphabet = "ABCDEFGHIJKLMNOPQRSTUVWXYZ0123456789.,:-+=/()'?!&"

test "every glyph is made of whole points, and no two are alike" {
  shapes = alphabet.char_list().map(letter => glyph(letter) else "")
  expect Set.of(shapes.map(shape => "{shape}")).size == alphabet.size
  for shape in shapes {
    expect not shape.is_empty() and shape.words().all(word => word.size >= 4 and word.size % 2 == 0)
  }
}

test "lettering fills the space that it says it needs" {
  align = each(Align.all)
  bounds = Rect.around(write("MIND THE SUN", xy(100, 50), 9, align).flat_map(stroke => stroke))
  expect bounds.top == 41 and bounds.bottom == 50
  expect bounds.width().is_near(width("MIND THE SUN", 9), 1e-9)
  expect bounds.left.is_near(100 - bounds.width() * align.share, 1e-9)
}

// The tests' reader learns its letters from `glyph`, so it would miss two that had been swapped.
test "each digit looks like itself" {
  var rows: List<Text> = List.filled(10, "")
  for digit in 0..10 {
    dots = spell("{digit}").0.flat_map(stroke => geometry.resample(stroke, 200))
    for down in 0..10 {
      for across in 0..7 {
        spot = xy(F64(across), F64(9 - down))
        rows[down].add(if dots.any(dot => geometry.distance(dot, spot) < 0.45) { "#" } else { "." })
      }
    }
  }

  expect rows.join("\n") == """
    .####.....#....####...####......#..######...###..######..####...####..
    #....#...##...#....#.#....#....##..#.......#..........#.#....#.#....#.
    #....#..#.#........#......#....##..#.......#.........#..#....#.#....#.
    #....#....#........#......#...#.#..#......#..........#..#....#.#....#.
    #....#....#.......#....###...#..#..#####..#####......#...####..#....#.
    #....#....#......#........#..#..#.......#.#....#....#...#....#..#####.
    #....#....#.....#.........#.######......#.#....#....#...#....#......#.
    #....#....#....#..........#.....#.......#.#....#....#...#....#.....#..
    #....#....#...#......#....#.....#..#....#.#....#...#....#....#.....#..
    .####...#####.######..####......#...####...####....#.....####...###...
    """
}
