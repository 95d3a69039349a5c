import ./geometry { line }

fn dash(from: F64, to: F64) -> Stroke { line(xy(from, 0), xy(to, 0)) }

fn named(name: Str, take strokes: List<Stroke>) -> Layer { Layer { name, pen: :fine, strokes } }

test "the pen goes to the nearest end, and strokes that meet stay apart" {
  expect shortened([named("a", [dash(7, 9), dash(5, 3), dash(1, 3)])])
    == [named("a", [dash(1, 3), dash(3, 5), dash(7, 9)])]
}

test "a group is finished before the nearest other is begun, and an empty one is left out" {
  expect shortened([
    named("last", [dash(3, 4)]),
    named("empty", []),
    named("second", [dash(6, 7)]),
    named("first", [dash(8, 9), dash(1, 2)]),
  ])
    == [
      named("first", [dash(1, 2), dash(8, 9)]),
      named("second", [dash(7, 6)]),
      named("last", [dash(4, 3)]),
    ]
  expect shortened([]) == []
}

test "dots and repeated strokes are all kept" {
  expect shortened([named("a", [dash(1, 2), dash(3, 3), dash(1, 2)])])
    == [named("a", [dash(1, 2), dash(2, 1), dash(3, 3)])]
}
