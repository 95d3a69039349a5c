const sheet = Rect { left: 0, top: 0, right: 300, bottom: 200 }

test "callouts keep off what's essential, off each other, and on the sheet" {
  var annotator = Annotator.new(sheet)
  target = each(xy(150, 100), xy(15, 15), xy(290, 190))
  subject = box_around(target, xy(24, 24))
  annotator.avoid_shapes([Convex.of(subject)], :essential)
  for number in 1..=4 {
    annotator.call_out(number, "IS OVERTAKEN/BY OWN HEAD", [(target, 12.0)])
  }

  boxes = annotator.blanks.map(blank => blank.bounds)
  for at, box in boxes {
    expect not box.touches(subject) and not boxes[..at].any(earlier => earlier.touches(box))
  }

  for point in annotator.letters.flat_map(stroke => stroke) {
    expect sheet.has(point) and boxes.any(box => box.has(point))
  }
}

test "a dimension's arrows end level with what it measures" {
  var annotator = Annotator.new(sheet)
  annotator.dimension(xy(100, 100), xy(160, 110), xy(1, 0), "1500")
  (first, second) = (annotator.lines[0][1], annotator.lines[2][1])
  expect first.x == 100 and second.x == 160 and first.y == second.y
}

test "a dimension stays near what it measures, even if its lettering can't" {
  var annotator = Annotator.new(sheet)
  crowd = box_around(xy(150, 100), xy(150, 120))
  annotator.avoid_shapes([Convex.of(crowd)], :essential)
  annotator.dimension(xy(150, 95), xy(150, 105), xy(0, 1), "250")
  expect (annotator.lines[0][1].x - 150).abs() <= 40
  expect not annotator.blanks[0].bounds.touches(crowd)
}
