// These tests find the arrows on finished sheets, and check what each points to and what it says.
import random
import ./captions
import ./commute { Weather }
import ./convex { Convex }
import ./geometry { Point, Rect, Stroke, distance, length, line, resample, xy }
import ./losses { Item }
import ./reader { Line }
import ./sheets { Sheet, center }
import ./snowman { Pose }
import ./specks

const across = xy(1, 0)
const down = xy(0, 1)

// `tail` is where someone gets to by following the ink back from the tip, and `backward` is the
// unit vector in which the arrowhead sends them.
pub data Arrow { tip: Point, tail: Point, backward: Point, head_length: F64 }

// Only an arrowhead that's whole counts, with its shaft drawn up to the tip.
pub fn find_arrows(sheet: Sheet) -> List<Arrow> {
  strokes = sheet.strokes("dimensions")
  strokes.filter_map(stroke => {
    [tip, one_side, other_side, end] = stroke else return none
    if distance(tip, end) > 1e-6 { return none }

    head = one_side.mix(other_side, 0.5) - tip
    backward = head.normalize_or_zero()
    shaft = try strokes.first_where(shaft => {
      shaft.size == 2
        and distance(shaft[1], tip) < 1e-6
        and distance((shaft[0] - tip).normalize_or_zero(), backward) < 1e-6
    })

    Arrow { tip, tail: shaft[0], backward, head_length: head.length() }
  })
}

fn passes_through(from: Point, to: Point, box: Rect) -> Bool {
  not convex.inside([line(from, to)], [Convex.of(box)]).is_empty()
}

// Returns the space around this row of lettering, and the rows just above and below it.
fn block_around(sheet: Sheet, row: Line) -> Rect {
  rows = sheet.page.lines.filter(other => other.box.touches(row.box.grown(2)))
  Rect.around(rows.flat_map(other => other.box.corners())).grown(1.2)
}

// Returns the tips of two arrows that start from one point, and end level with a and b.
fn span(arrows: [Arrow], a: Point, b: Point, axis: Point) -> (Point, Point)? {
  for one in arrows.filter(arrow => (arrow.tip - a).dot(axis).abs() < 0.01) {
    for other in arrows.filter(arrow => (arrow.tip - b).dot(axis).abs() < 0.01) {
      inward = (other.tip - one.tip).normalize_or_zero()
      if inward.cross(axis).abs() < 1e-6
          and distance(one.tail, other.tail) < 1e-6
          and distance(one.backward, inward) < 1e-6
          and distance(other.backward, -inward) < 1e-6 {
        return (one.tip, other.tip)
      }
    }
  }

  none
}

// A line leads from just beside what's measured to the tip of its arrow. Only the dimension's own
// lettering may interrupt it.
fn expect_extension_line(sheet: Sheet, measured: Point, tip: Point, own_lettering: Rect) {
  start = measured + (tip - measured).normalize_or_zero() * 1.5
  strokes = sheet.strokes("dimensions").filter(stroke => stroke.size == 2)
  for point in resample([start, tip], 50) {
    expect own_lettering.has(point)
      or strokes.any(ink => distance(ink[0], point) + distance(point, ink[1]) < length(ink) + 1e-6)
  }
}

// Checks that arrows span from a to b along the axis, with extension lines square to it, and that
// the figure which goes with them is their length at 1:25. Only level lettering can be read.
fn expect_dimension(sheet: Sheet, label: Str, a: Point, b: Point, axis: Point) {
  arrows = find_arrows(sheet)
  (from, to) = span(arrows, a, b, axis) else panic("arrows span {label}")
  (wording, figure) = sheet.page.figure(label)
  expect figure > 0 and figure.is_near(25 * distance(from, to), 0.501)

  block = block_around(sheet, wording)
  expect passes_through(from, to, wording.box.grown(14))
    or arrows.any(arrow => distance(arrow.tip, from.mix(to, 0.5)) < 0.01 and block.has(arrow.tail))

  expect_extension_line(sheet, a, from, block)
  expect_extension_line(sheet, b, to, block)
}

fn expect_runaway_head_dimensioned(sheet: Sheet) {
  at = sheet.walk.visits.find_where(visit => visit.stop.episode is :overtaking)
    else panic("his head overtakes him")
  (body, head) = (center(sheet.spirals(at + 1)[0]), sheet.face(at + 1))
  expect_dimension(sheet, "HEAD LEADS BY", body, head, across)

  // It does lead, toward the office.
  expect (head.x - body.x) * (sheet.feet(sheet.stop_count()).x - body.x) > 0
}

fn is_worn(item: Item, pose: Pose) -> Bool {
  match item {
    :carrot => pose.has_carrot
    :hat => pose.headgear is :hat
  }
}

// A carrot is one solid, and a hat is a crown and a brim. Any that come after those are a pigeon.
table solids_in(item: Item) -> Int {
  :carrot => 1
  :hat    => 2
}

// A loss is measured straight from the middle of the thing on the ground to the first face that's
// drawn without it.
fn expect_loss_dimensioned(sheet: Sheet, item: Item, label: Str) {
  at = sheet.walk.visits.find_where(visit => not is_worn(item, visit.pose)) else {
    expect item is :hat and not sheet.page.lines.any(wording => wording.text.starts_with(label))
    return
  }

  [litter] = sheet.walk.litter.filter(litter => litter.loss.item == item)
    else panic("what he has lost lies somewhere")
  picture = litter.prop.sketch
  middle = Rect.around(picture.covers[..solids_in(item)].flat_map(cover => cover.corners)).center()
  expect picture.covers[0].has(middle) and sheet.strokes("furniture").has(picture.strokes[0])

  face = sheet.face(at + 1)
  expect sheet.page.figure(label).1 == (25 * distance(middle, face)).round()
  expect_dimension(sheet, label, middle, face, (face - middle) / distance(middle, face))
}

fn height(sheet: Sheet, stop: Int) -> F64 {
  sheet.feet(stop).y - Rect.around(sheet.spirals(stop).flat_map(spiral => spiral)).top
}

fn expect_height_dimensioned(sheet: Sheet) {
  last = sheet.stop_count()
  feet = sheet.feet(last)
  expect_dimension(sheet, "HT", feet, feet - down * height(sheet, last), down)
  expect sheet.page.below(sheet.page.figure("HT").0).text
    == "(WAS {(25 * height(sheet, 1)).to_fixed(0)})"
}

fn is_on_rim(point: Point, spiral: Stroke) -> Bool {
  radius = Rect.around(spiral).width() / 2
  distance(point, center(spiral)).is_near(radius, 1)
}

// Each stop has a balloon with its number, a caption that suits it, and a leader to his body there.
fn expect_callouts(sheet: Sheet) {
  arrows = find_arrows(sheet)
  balloons = sheet.page.shapes.map(shape => Rect.around(shape))
  expect balloons.size == sheet.stop_count()

  for at, visit in sheet.walk.visits {
    numbers = sheet.page.lines.filter(wording => wording.text == "{at + 1}")
    own = balloons.filter(balloon => numbers.any(number => balloon.has(number.box.center())))
    expect own.size == 1

    balloon = own[0]
    rows = sheet.page.lines.filter(row => {
      row.box.left.is_near(balloon.right + 2, 0.1)
        and row.box.center().y.is_near(balloon.center().y, 6)
    })

    var rng = random.new(1)
    suitable = List.filled_by(20, _ => captions.choose(visit, edit rng))
    expect suitable.has(rows.map(row => row.text).join("/"))

    callout = Rect.around(balloon.corners() + rows.flat_map(row => row.box.corners())).grown(2)
    expect arrows.any(arrow => {
      callout.has(arrow.tail) and sheet.spirals(at + 1).any(spiral => is_on_rim(arrow.tip, spiral))
    })
  }
}

// The notes that have no number each have a leader too.
fn expect_notes(sheet: Sheet) {
  (arrows, street) = (find_arrows(sheet), sheet.walk.street)
  for (row, subject) in [
    ("AS ASSUMED", street.parked_van.bounds()),
    ("AS IT TURNED OUT", street.leaving_van.bounds()),
    ("NOT USED:", Rect.around([street.zebra_crossing()]).grown(20)),
  ] {
    block = block_around(sheet, sheet.page.line(row))
    expect arrows.any(arrow => block.has(arrow.tail) and subject.has(arrow.tip))
  }
}

// Every arrow has a head that's large enough to see, and some bare shaft behind that, so it can't
// run into whatever it starts from.
fn expect_legible_arrows(sheet: Sheet) {
  for arrow in find_arrows(sheet) {
    expect 1.5 < arrow.head_length < distance(arrow.tail, arrow.tip) - 0.5
  }
}

// The largest setting of --shortest takes no arrow's head or shaft, so the figures stay true.
fn expect_no_arrow_is_a_speck(sheet: Sheet) {
  thinned = Sheet { ..sheet, layers: specks.leave_out(sheet.layers, 2) }
  expect find_arrows(thinned) == find_arrows(sheet)
}

pub fn expect_annotations(sheet: Sheet) {
  expect_runaway_head_dimensioned(sheet)
  expect_loss_dimensioned(sheet, :carrot, "CARROT TO FACE")
  expect_loss_dimensioned(sheet, :hat, "HAT TO HEAD")
  expect_height_dimensioned(sheet)
  expect_callouts(sheet)
  expect_notes(sheet)
  expect_legible_arrows(sheet)
  expect_no_arrow_is_a_speck(sheet)
}

test "every stop is called out, and every mishap has a true dimension" (
  seed: Int,
  weather: Weather,
) {
  set_time_limit(120s)
  expect_annotations(Sheet(seed, weather))
}

// In the first, a leader ended under an earlier caption. In the second, the carrot's figure was
// lettered over one of its own arrows.
test "lettering doesn't rub out an arrowhead on a crowded sheet" {
  (seed, weather) = each((45, Weather.brisk), (239, Weather.scorching))
  expect_annotations(Sheet(seed, weather))
}

// In the first, the hat's figure is on a tail at 45 degrees. In the second, the carrot's dimension
// and the hat's compete for one gap.
test "a slanting dimension finds room, and keeps its figure close" {
  (seed, weather) = each((0, Weather.brisk), (722, Weather.scorching))
  expect_annotations(Sheet(seed, weather))
}

// On the street that they take instead, he keeps his hat in the first, and loses it in the second.
test "a seed that had no room for the hat but above him still has true dimensions" {
  expect_annotations(Sheet(each(800248, 801552), :scorching))
}

// The leader of stop 7 went behind the caption of stop 6, which then seemed to point to both.
test "a leader runs unbroken from its own caption" {
  sheet = Sheet(9828, :brisk)
  caption = sheet.page.line("MAJORITY").box.grown(15)
  expect sheet.strokes("dimensions").any(stroke => {
    [tail, tip] = stroke else return false
    caption.has(tail) and sheet.spirals(7).any(spiral => is_on_rim(tip, spiral))
  })
}

// What arrives here is 4.6 mm tall on the paper, and two arrowheads of 3.6 mm made a knot of that.
test "the smallest arrival's height has two arrowheads that can be told apart" {
  sheet = Sheet(182, :scorching)
  expect_no_arrow_is_a_speck(sheet)
  figure = sheet.page.figure("HT").0.box.grown(10)
  [one, other] = sheet.strokes("dimensions")
      .filter(stroke => stroke.size == 4 and figure.has(stroke[0]) and stroke[1].y == stroke[2].y)
    else panic("two upright arrowheads are beside the figure")
  expect not Rect.around(one).touches(Rect.around(other))
}

// These distances were taken off the sheets with a ruler, so each may be out by 1.
test "a dropped thing's figure is what a ruler finds" {
  set_time_limit(120s)
  (seed, weather, label, ruled) = each(
    (526, Weather.mild, "CARROT TO FACE", 1358.0),
    (309, Weather.brisk, "CARROT TO FACE", 1472.0),
    (313, Weather.mild, "HAT TO HEAD", 1098.0),
    (9, Weather.brisk, "CARROT TO FACE", 1693.0),
    (222, Weather.scorching, "CARROT TO FACE", 1320.0),
    (222, Weather.scorching, "HAT TO HEAD", 1302.0),
    (5007, Weather.scorching, "CARROT TO FACE", 1509.0),
  )
  expect Sheet(seed, weather).page.figure(label).1.is_near(ruled, 1)
}

test "his head's lead is taken across the sheet, and his height upright" {
  page = Sheet(9, :brisk).page
  expect page.figure("HEAD LEADS BY").1 == 953 and page.figure("HT").1 == 838
}
