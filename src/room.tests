import ./geometry { line, xy }

fn box_at(x: F64, y: F64) -> Rect { Rect.centered(xy(x, y), xy(20, 6)) }

fn upright_at(x: F64) -> List<Stroke> { [line(xy(x, 30), xy(x, 70))] }

// Along its middle are something essential, a sign and some lettering.
fn crowded() -> Room {
  var room = Room(Rect { left: 0, top: 0, right: 300, bottom: 100 })
  room.avoid_shapes([Convex.of(box_at(50, 50))], :essential)
  room.spare_sign(box_at(100, 50))
  room.occupy(Draft { box: box_at(150, 50) })
  room
}

test "lettering is refused off the sheet, on what's essential and on a sign" {
  expect [5.0, 50.0, 100.0, 200.0].map(x => crowded().refusal(Draft { box: box_at(x, 50) }))
    == [:lettering_off_sheet, :lettering_on_essential, :lettering_on_sign, none]
}

test "a line may cross anything but lettering, except that a leader keeps out of signs too" {
  (box, lines) = (box_at(200, 20), [0.5, 50.0, 100.0, 150.0].map(upright_at))
  expect lines.map(dimension_lines => crowded().refusal(Draft { box, dimension_lines }))
    == [:line_off_sheet, none, none, :line_behind_lettering]
  expect lines.map(leader => crowded().refusal(Draft { box, leader }))
    == [:line_off_sheet, none, :leader_through_sign, :line_behind_lettering]
}

// The extent is at the foot of the sheet, so its arrows can only go above it.
test "a dimension's last place is refused only while that dimension is awaited" {
  var room = crowded()
  extent = Extent { a: xy(245, 97), b: xy(255, 97), axis: xy(1, 0) }
  draft = Draft { box: box_at(250, 93) }
  room.keep_for(extent)
  expect room.refusal(draft) == :takes_last_place
  room.stop_keeping_for(extent)
  expect room.refusal(draft) is none
}
