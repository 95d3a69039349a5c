import ./geometry { xy }
import ./measures { ink }

fn halves(cut: Cut, stroke: Stroke) -> (List<Stroke>, List<Stroke>) {
  (cut.keep(:before, [stroke]), cut.keep(:beyond, [stroke]))
}

test "a stroke is divided wherever it crosses, and its parts aren't joined" {
  expect halves(:at_x(5), [xy(0, 0), xy(10, 2), xy(10, 4), xy(0, 0)])
    == ([[xy(0, 0), xy(5, 1)], [xy(5, 2), xy(0, 0)]], [[xy(5, 1), xy(10, 2), xy(10, 4), xy(5, 2)]])
  expect halves(:at_y(5), [xy(0, 9), xy(1, 5), xy(0, 0)])
    == ([[xy(1, 5), xy(0, 0)]], [[xy(0, 9), xy(1, 5)]])
}

test "a stroke that's written along a cut goes left of it or above it" {
  at = each(5.0, 4.9996, 5.0004)
  expect halves(:at_x(5), [xy(at, 0), xy(at, 9)]) == ([[xy(5, 0), xy(5, 9)]], [])
  expect halves(:at_y(5), [xy(9, at), xy(0, at)]) == ([[xy(9, 5), xy(0, 5)]], [])
}

test "so does a part of one" {
  expect halves(:at_x(5), [xy(7, 0), xy(5, 0), xy(5, 3), xy(7, 3)])
    == ([[xy(5, 0), xy(5, 3)]], [[xy(7, 0), xy(5, 0)], [xy(5, 3), xy(7, 3)]])
}

test "a stroke that only touches a cut stays whole, even if it pauses there" {
  on_cut = xy(5, 1)
  strokes: List<Stroke> = [
    [xy(7, 0), on_cut, xy(7, 2)],
    [xy(7, 0), on_cut, on_cut, xy(7, 2)],
    [on_cut, on_cut, xy(7, 2)],
    [xy(7, 0), on_cut, on_cut],
  ]
  for stroke in strokes { expect halves(:at_x(5), stroke) == ([], [stroke]) }
}

test "no dot or sliver is lost" {
  expect halves(:at_x(5), [xy(5, 1), xy(5, 1)]) == ([[xy(5, 1), xy(5, 1)]], [])
  expect halves(:at_x(5), [xy(6, 1), xy(6, 1)]) == ([], [[xy(6, 1), xy(6, 1)]])
  expect halves(:at_x(5), [xy(0, 1), xy(5.001, 1)])
    == ([[xy(0, 1), xy(5, 1)]], [[xy(5, 1), xy(5.001, 1)]])
}

// On so small a grid, many points repeat or fall on the cut.
type OnGrid = Int where 0 <= it <= 4

test "each half keeps to its side, and together they're as long as the stroke" (
  corners: [(OnGrid, OnGrid); 8],
) {
  stroke = corners.map(((x, y)) => xy(F64(x), F64(y)))
  (left, right) = halves(:at_x(2), stroke)
  expect left.all(half => half.all(point => point.x <= 2))
  expect right.all(half => half.all(point => point.x >= 2) and half.any(point => point.x > 2))
  expect ink(left + right).is_near(length(stroke), 1e-5)
}
