// These tests read finished sheets, and check what's lettered against what's drawn.
import ./geometry { Rect, length }
import ./measures { border, expect_line_is_kept, ink_by_stop, is_body_or_trail, trail_so_far }
import ./sheets { Sheet }
import ./street

const schedule_right = 310.0

// Lets a test draw a walk that it has altered.
pub fn sheet_of(take walk: Commute, seed: Int) -> Sheet {
  Sheet.showing(draw_walk(walk, seed), walk)
}

// Returns a row of the schedule, having checked that each entry is under its stop's number.
fn schedule_row(sheet: Sheet, name: Str) -> List<Text> {
  numbers = sheet.page.beside(sheet.page.line("STOP"), schedule_right)
  entries = sheet.page.beside(sheet.page.line(name), schedule_right)
  expect entries.size == sheet.stop_count()
  for at, entry in entries {
    expect entry.box.center().x.is_near(numbers[at].box.center().x, 0.01)
  }

  entries.map(entry => entry.text)
}

fn expect_schedule_to_match_the_ink(sheet: Sheet) {
  (stops, places) = (schedule_row(sheet, "STOP"), schedule_row(sheet, "PLACE"))
  (heads, middles) = (schedule_row(sheet, "HEAD"), schedule_row(sheet, "MIDDLE"))
  (bases, trails) = (schedule_row(sheet, "BASE"), schedule_row(sheet, "TRAIL"))
  totals = schedule_row(sheet, "TOTAL")
  inks = ink_by_stop(sheet.layers)
  expect_line_is_kept(inks, 0.01)
  for at, visit in sheet.walk.visits {
    stop = at + 1
    expect stops[at] == "{stop}" and places[at] == visit.stop.episode.title

    below_head: List<Text> = [bases[at], middles[at]]
    expect below_head.filter(entry => entry != "0") + [heads[at]]
      == sheet.spirals(stop).map(spiral => length(spiral).to_fixed(0))
    expect trails[at] == trail_so_far(inks, at).to_fixed(0) and totals[at] == "2000"
  }
}

fn field(sheet: Sheet, name: Str) -> Text { sheet.page.below(sheet.page.line(name)).text }

// The percentage of him that arrives: about a fifth, a tenth or a fortieth, as README.md says.
table promised_attendance(weather: Weather) -> (F64, F64) {
  :brisk     => (15, 22)
  :mild      => (5.5, 13)
  :scorching => (1, 4)
}

fn expect_true_title_block(sheet: Sheet, seed: Int, weather: Weather) {
  expect field(sheet, "SEED") == "{seed}"
  expect field(sheet, "WEATHER").lower_ascii() == weather.name
  expect field(sheet, "SCALE") == "1:25 AT A2"

  attendance = field(sheet, "ATTENDANCE").strip_suffix(" PER CENT")?.to_float()
    else panic("attendance is a percentage")
  arrived = 100 * sheet.ink("body-{sheet.stop_count()}") / sheet.ink("body-1")
  expect attendance.is_near(arrived, 0.0501)

  (least, most) = promised_attendance(weather)
  expect least < arrived < most
}

fn expect_his_line_unlettered(sheet: Sheet) {
  boxes = sheet.page.lines.map(line => line.box).filter(box => box.touches(street.view))
  for layer in sheet.layers.filter(is_body_or_trail) {
    expect convex.inside(layer.strokes, boxes.map(convex.Convex.of)) == []
  }
}

test "the lettering says what's drawn, keeps off his line, and is inside the border" (
  seed: Int,
  weather: Weather,
) {
  set_time_limit(120s)
  sheet = Sheet(seed, weather)
  expect_schedule_to_match_the_ink(sheet)
  expect_true_title_block(sheet, seed, weather)
  expect_his_line_unlettered(sheet)
  for layer in sheet.layers {
    expect layer.strokes.all(stroke => stroke.all(point => border.grown(1e-6).has(point)))
  }
}

test "the title block gives the whole of the lowest seed, with its minus sign" {
  expect field(Sheet(Int.min_value(), :scorching), "SEED") == "-9223372036854775808"
}

test "seed 7 picks scorching weather, and he arrives under a pigeon" {
  sheet = Sheet.showing(draw(7, none), commute.plan(7, none))
  expect field(sheet, "WEATHER") == "SCORCHING" and sheet.says("UNDER A PIGEON")
}

test "a seed that takes another street for the hat's sake may keep the hat" {
  sheet = Sheet(800248, :scorching)
  expect sheet.says("UNDER A HAT") and not sheet.says("HAT TO HEAD")
}

fn stop_beside(sheet: Sheet, place: Str) -> Int {
  1
    + (schedule_row(sheet, "PLACE").find_where(entry => entry == place)
      else panic("he stops there"))
}

test "he flattens himself at the lamppost, and leans into a trot under the ladder" (seed: Int) {
  set_time_limit(120s)
  sheet = Sheet(seed, :mild)
  for spiral in sheet.spirals(stop_beside(sheet, "LAMPPOST")) {
    ball = Rect.around(spiral)
    expect ball.width() < ball.height() / 2
  }

  stop = stop_beside(sheet, "LADDER")
  onward = (sheet.feet(stop).x - sheet.feet(1).x).sign()
  expect (sheet.face(stop).x - sheet.feet(stop).x) * onward > 8

  ladder = sheet.walk.street.scenery[stop - 1].bounds()
  expect sheet.spirals(stop).all(
    spiral => spiral.all(point => ladder.left < point.x < ladder.right and point.y > ladder.top)
  )
}
