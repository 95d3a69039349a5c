// These tests read the signs off the furniture, and check that no annotation has spoiled one.
import random
import ./arrows { expect_annotations, find_arrows }
import ./blueprint { sheet_of }
import ./commute { Commute, Weather }
import ./convex { Convex }
import ./geometry { Rect, Stroke, distance, line, xy }
import ./measures { ink, strokes_of }
import ./picture
import ./props { Prop }
import ./reader
import ./sheets { Sheet }

// One line of a sign. `box` is the smallest around what isn't hidden of its letters.
data Sign { text: Text, box: Rect }

fn find_signs(sheet: Sheet) -> List<Sign> {
  walk = sheet.walk
  his_things = (
    walk.visits.map(visit => visit.figure.prop) + walk.litter.map(item => item.prop)
  ).flat_map(prop => prop.sketch.covers.map(cover => cover.grown(1)))

  furniture = walk.street.all_props()
  furniture.flat_map(prop => {
    nearer = furniture.filter(other => other.foot.y > prop.foot.y)
    in_front = nearer.flat_map(other => other.sketch.covers) + his_things

    // A window's bar can be read as an I, but every sign has a few letters.
    rows = reader.read_page(prop.sketch.strokes).lines.filter(row => row.text.size > 3)
    rows.filter_map(row => {
      letters =
        prop.sketch.strokes.filter(stroke => stroke.all(point => row.box.grown(1e-6).has(point)))
      visible = convex.outside(letters, in_front).flat_map(stroke => stroke)
      if visible.is_empty() { return none }
      Sign { text: row.text, box: Rect.around(visible) }
    })
  })
}

// A dimension's arrows start back to back, so a leader is any other. Returns their shafts and
// heads.
fn find_leaders(sheet: Sheet) -> List<Stroke> {
  arrows = find_arrows(sheet)
  leaders = arrows.filter(arrow => not arrows.any(other => {
    distance(arrow.tail, other.tail) < 1e-6 and distance(arrow.backward, -other.backward) < 1e-6
  }))

  expect leaders.size >= sheet.stop_count() + 3
  leaders.map(leader => line(leader.tail, leader.tip)) + sheet.strokes("dimensions")
    .filter(stroke => stroke.size == 4 and leaders.any(leader => leader.tip == stroke[0]))
}

fn expect_unspoiled_signs(sheet: Sheet) {
  unannotated = strokes_of(picture.draw(sheet.walk, [], []), "furniture")
  (signs, leaders) = (find_signs(sheet), find_leaders(sheet))

  // The house and the office have a line each, and the van has two.
  expect signs.size >= 4

  var rubbed_out = List<Text>(), struck_through = List<Text>()
  for sign in signs {
    box = [Convex.of(sign.box.grown(0.01))]
    remaining = ink(convex.inside(sheet.strokes("furniture"), box))
    if not remaining.is_near(ink(convex.inside(unannotated, box)), 1e-6) {
      rubbed_out.push(sign.text)
    }

    if not convex.inside(leaders, box).is_empty() { struck_through.push(sign.text) }
  }

  expect (rubbed_out, struck_through) == ([], [])
}

test "no annotation spoils a sign" (seed: Int, weather: Weather) {
  set_time_limit(120s)
  expect_unspoiled_signs(Sheet(seed, weather))
}

fn expect_sign_kept(sheet: Sheet, text: Str) {
  expect find_signs(sheet).any(sign => sign.text == text)
  expect_unspoiled_signs(sheet)
  expect_annotations(sheet)
}

test "the carrot's figure leaves POST whole" {
  sheet = Sheet(77001, :scorching)
  expect_sign_kept(sheet, "POST")
  expect sheet.page.figure("CARROT TO FACE").1 == 1524
}

test "the figures of two dropped things leave THAW LATEST whole" {
  sheet = Sheet(112, :mild)
  expect_sign_kept(sheet, "THAW LATEST")
  expect sheet.page.figure("CARROT TO FACE").1 == 1354
  expect sheet.page.figure("HAT TO HEAD").1 == 1421
}

test "a long leader misses THAW LATEST, and still reaches him" {
  expect_sign_kept(Sheet(0, :mild), "THAW LATEST")
}

// As in any real street, no sign is at his feet, or just where a note has to point.
fn put_up_signs(edit walk: Commute, seed: Int) {
  needed = walk.visits.map(visit => visit.stop.feet)
    + [walk.street.parked_van.on_paper(xy(30, 40)), walk.street.leaving_van.on_paper(xy(44, 22))]

  var rng = random.new(seed)
  for _ in 0..80 {
    var prop = Prop { foot: xy(20 + 554 * rng.float(), 20 + 315 * rng.float()) }
    prop.sign("MIND", xy(0, 0), 4)
    room = Rect.around(prop.sketch.strokes.flat_map(stroke => stroke)).grown(8)
    if not needed.any(point => room.has(point)) { walk.street.scenery.push(prop) }
  }
}

fn expect_room_among_signs(seed: Int, weather: Weather) {
  var walk = commute.plan(seed, weather)
  put_up_signs(edit walk, seed)
  expect_unspoiled_signs(sheet_of(walk, seed))
}

// A real street has so few signs that annotations would nearly always miss them by luck.
test "no annotation spoils a sign, even in a street that's full of them" (
  seed: Int,
  weather: Weather,
) {
  set_time_limit(120s)
  expect_room_among_signs(seed, weather)
}

// In the first, a sign takes in his head at stop 11, and the only room for a caption is above him.
// In the second, signs hem in the plainest arrows of a figure that needs a leader.
test "signs in a leader's way don't stop the drawing" {
  (seed, weather) = each((171, Weather.scorching), (1412, Weather.mild))
  expect_room_among_signs(seed, weather)
}
