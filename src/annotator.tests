import ./geometry { distance }

const sheet = Rect { left: 0, top: 0, right: 300, bottom: 200 }

test "callouts keep off what's essential, off each other, and on the sheet" {
  var annotator = Annotator(Room(sheet))
  target = each(xy(150, 100), xy(15, 15), xy(290, 190))
  subject = Rect.centered(target, xy(24, 24))
  annotator.room.avoid_shapes([Convex.of(subject)], :essential)
  for number in 1..=4 {
    annotator.call_out(number, "IS OVERTAKEN/BY OWN HEAD", [(target, 12.0)])
  }

  boxes = annotator.blanks().map(blank => blank.bounds)
  for at, box in boxes {
    expect not box.touches(subject) and not boxes[..at].any(earlier => earlier.touches(box))
  }

  for point in annotator.letters.flat_map(stroke => stroke) {
    expect sheet.has(point) and boxes.any(box => box.has(point))
  }
}

test "a dimension's arrows end level with what it measures" {
  var annotator = Annotator(Room(sheet))
  annotator.dimension(Extent { a: xy(100, 100), b: xy(160, 110), axis: xy(1, 0) }, "1500")
  (first, second) = (annotator.lines[0][1], annotator.lines[2][1])
  expect first.x == 100 and second.x == 160 and first.y == second.y
}

test "a dimension stays near what it measures, even if its lettering can't" {
  var annotator = Annotator(Room(sheet))
  crowd = Rect.centered(xy(150, 100), xy(150, 120))
  annotator.room.avoid_shapes([Convex.of(crowd)], :essential)
  annotator.dimension(Extent { a: xy(150, 95), b: xy(150, 105), axis: xy(0, 1) }, "250")
  expect (annotator.lines[0][1].x - 150).abs() <= 40
  expect not annotator.blanks()[0].bounds.touches(crowd)
}

// The extent is at the foot of the sheet, so its arrows can only go above it. The callout's
// shortest leader would put it just there.
test "lettering leaves room for a dimension that's still to come" {
  var annotator = Annotator(Room(sheet))
  annotator.room.avoid_shapes([Convex.of(Rect { ..sheet, bottom: 186 })], :essential)
  extent = Extent { a: xy(145, 197), b: xy(155, 197), axis: xy(1, 0) }
  annotator.room.keep_for(extent)
  annotator.call_out(none, "RECOGNISES A RELATIVE", [(xy(150, 170), 1.0)])
  annotator.dimension(extent, "250")
  expect convex.inside(annotator.lines, annotator.blanks()[..1]) == []
}

test "a dimension's arrows may cross a sign, but the leader to them keeps out of it" {
  var annotator = Annotator(Room(sheet))
  annotator.room.avoid_shapes([Convex.of(Rect.centered(xy(150, 100), xy(150, 120)))], :essential)
  sign = Rect.centered(xy(150, 100), xy(20, 30))
  annotator.room.spare_sign(sign)
  annotator.dimension(Extent { a: xy(150, 95), b: xy(150, 105), axis: xy(0, 1) }, "250")
  (own, leader) = (annotator.lines[..6], annotator.lines[6..])
  expect not convex.inside(own, [Convex.of(sign)]).is_empty()
  expect leader[0][1] == own[0][0] and convex.inside(leader, [Convex.of(sign)]) == []
}

// The callout's shortest leader would leave only places where the arrows meet on the sign.
test "lettering leaves a dimension a place that a leader can point to" {
  var annotator = Annotator(Room(sheet))
  annotator.room.avoid_shapes([Convex.of(Rect { ..sheet, bottom: 176 })], :essential)
  annotator.room.spare_sign(Rect { left: 120, top: 185, right: 180, bottom: 194 })
  extent = Extent { a: xy(145, 197), b: xy(155, 197), axis: xy(1, 0) }
  annotator.room.keep_for(extent)
  annotator.call_out(none, "RECOGNISES A RELATIVE", [(xy(150, 160), 1.0)])
  annotator.dimension(extent, "250")
  expect convex.inside(annotator.lines, annotator.blanks()[..1]) == []
}

// The only room is above him, and from there the nearest ball is his head.
test "if his head is in front of a sign, the leader goes to another ball" {
  var annotator = Annotator(Room(sheet))
  annotator.room.avoid_shapes([Convex.of(Rect { ..sheet, top: 175 })], :essential)
  (base, head) = (xy(150, 192), xy(150, 180))
  sign = Rect.centered(head, xy(20, 4))
  annotator.room.spare_sign(sign)
  annotator.call_out(9, "READS LABEL", [(base, 2.0), (head, 2.0)])
  expect distance(annotator.lines[0][1], base).is_near(2, 1e-9)
  expect convex.inside(annotator.lines, [Convex.of(sign)]) == []
}
