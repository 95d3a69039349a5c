import ./commute { Weather }
import ./geometry { Stroke, closed, line, xy }
import ./measures { expect_line_is_kept, ink_by_stop }
import ./sheets { Sheet }

fn dash(size: F64) -> Stroke { line(xy(20, 20), xy(20 + size, 20)) }

fn stays(stroke: Stroke, shortest: Shortest, group: Str = "shadows") -> Bool {
  sheet: List<Layer> = [Layer { name: group, pen: :fine, strokes: [stroke] }]
  leave_out(sheet, shortest)[0].strokes == [stroke]
}

test "a stroke stays if it's long enough, to the nearest 0.01 mm" {
  expect stays(dash(0.5), 0.5) and stays(dash(0.496), 0.5) and not stays(dash(0.494), 0.5)
  expect stays(dash(0.505), 0.501) and not stays(dash(0.504), 0.501)
  expect stays(dash(0), 0) and not stays(dash(0.004), 0.001)
}

test "a half rounds up, at every setting and wherever the stroke is" {
  for hundredths in 1..=200 {
    shortest = F64(hundredths) / 100
    for x in [10.0, 123.456, 297.001, 581.9] {
      expect stays(line(xy(x, 20), xy(x + shortest - 0.005, 20)), shortest)
      expect not stays(line(xy(x, 20), xy(x + shortest - 0.006, 20)), shortest)
    }
  }
}

test "a stroke is measured by its points as they're written" {
  expect stays(line(xy(20.0004, 20), xy(20.4946, 20)), 0.5)
  expect not stays([xy(19.9996, 20), xy(20.2474, 20), xy(19.9996, 20)], 0.5)
}

test "a stroke is measured along it, and not from end to end" {
  triangle = closed([xy(20, 20), xy(20.3, 20), xy(20.3, 20.4)])
  expect stays(triangle, 1.2) and not stays(triangle, 1.21)
}

test "only the lettering and his line are spared" {
  for group in ["lettering", "body-11", "trail-2"] { expect stays(dash(0.1), 2, group) }
  for group in ["furniture", "dimensions", "rules", "border", "shaded-route"] {
    expect not stays(dash(0.1), 2, group)
  }
}

test "what stays keeps its order, and an emptied group keeps its place" {
  sheet: List<Layer> = [
    Layer { name: "lost-shadow", pen: :fine, strokes: [dash(0.9)] },
    Layer { name: "furniture", pen: :medium, strokes: [dash(0.2), dash(3), dash(1), dash(2)] },
  ]
  expect leave_out(sheet, 1) == [
    Layer { name: "lost-shadow", pen: :fine, strokes: [] },
    Layer { name: "furniture", pen: :medium, strokes: [dash(3), dash(1), dash(2)] },
  ]
}

fn expect_all_of_his_line(full: Sheet, shortest: Shortest) {
  expect_line_is_kept(ink_by_stop(leave_out(full.layers, shortest)), 0.01)
}

test "a ball that has melted to a speck is still drawn" {
  sheet = Sheet(332, :scorching)
  expect sheet.spirals(11).any(spiral => length(spiral) < 1.01)
  expect_all_of_his_line(sheet, 2)
}

test "there's 2000 mm of him at every stop, whatever is left out" (
  seed: Int,
  weather: Weather,
  shortest: Shortest,
) {
  set_time_limit(120s)
  expect_all_of_his_line(Sheet(seed, weather), shortest)
}
