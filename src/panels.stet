// The paperwork along the foot of the sheet: the schedule of line, the notes, the sun and the
// title.
import math { tau }
import random { Rng }
import ./commute { Commute, Visit }
import ./convex { Convex }
import ./geometry { Point, Rect, Stroke, arrow, circle, closed, dashed, heading, line, xy }
import ./ledger { Ledger, line_at_home }
import ./lettering { Align }
import ./picture
import ./street { scale, view }
import ./sun { Sun }

const band = Rect { left: view.left, top: view.bottom, right: view.right, bottom: 410 }
const heading_height = 10.0

pub data Panels { bold: List<Stroke> = [], rules: List<Stroke> = [], letters: List<Stroke> = [] }

fn Panels.write(edit self, text: Str, at: Point, height: F64, align: Align = :left) {
  @letters.extend(lettering.write(text, at, height, align))
}

// Frames a panel under its title, and returns the space that's left.
fn Panels.open(edit self, title: Str, left: F64, right: F64) -> Rect {
  inner = Rect { ..band, left, right, top: band.top + heading_height }
  @bold.push(line(xy(right, band.top), xy(right, band.bottom)))
  @rules.push(line(xy(left, inner.top), xy(right, inner.top)))
  @write(title, xy(left + 3, inner.top - 3.2), 3.6)
  inner
}

const row_names = ["STOP", "PLACE", "HEAD", "MIDDLE", "BASE", "TRAIL", "TOTAL"]

// The numbers in a stop's column, in the order of `row_names`.
fn entries(ledger: Ledger) -> [Int; 5] {
  // The printed total is the sum of the entries above it, and is what he left home with.
  claim result[0] + result[1] + result[2] + result[3] == result[4] and result[4] == line_at_home

  [ledger.head, ledger.middle, ledger.base, ledger.trail, ledger.body() + ledger.trail]
}

fn Panels.schedule(edit self, visits: [Visit], area: Rect) {
  var columns: List<List<Text>> = [row_names.map(name => "{name}")]
  for at, visit in visits {
    labels: List<Text> = ["{at + 1}", visit.stop.episode.title]
    columns.push(labels + entries(visit.ledger).map(entry => "{entry}"))
  }

  cell = xy(area.width() / F64(columns.size), area.height() / F64(row_names.size))
  for across, column in columns {
    left = area.left + cell.x * F64(across)
    if across > 0 { @rules.push(line(xy(left, area.top), xy(left, area.bottom))) }
    for down, text in column {
      height: F64 = if down == 1 and across > 0 { 2.4 } else { 3.2 }
      @write(
        text,
        xy(left + cell.x / 2, area.top + cell.y * (F64(down) + 0.5) + height / 2),
        height,
        :center,
      )
    }
  }

  for down in [2.0, 5.0, 6.0] {
    @rules.push(
      line(xy(area.left, area.top + cell.y * down), xy(area.right, area.top + cell.y * down))
    )
  }
}

const remarks: List<Text> = [
  "DO NOT SCALE FROM THE COMMUTER.",
  "CONTRACTOR TO PROVIDE MOP.",
  "HAT IS NOT STRUCTURAL.",
  "ALL DIMENSIONS SUBJECT TO THAW.",
  "RETURN JOURNEY BY BUCKET.",
  "WORKING FROM HOME WAS REFUSED.",
  "NO ALLOWANCE MADE FOR DIGNITY.",
]

fn Panels.notes(edit self, sun: Sun, area: Rect, edit rng: Rng) {
  fixed: List<Text> = ["DIMENSIONS IN MM. LINE IN MM OF INK.", "ALL LINE IS ACCOUNTED FOR."]
  for at, note in fixed + rng.sample(remarks, 3) {
    @write("{at + 1}. {note}", xy(area.left + 3, area.top + 6.5 + 5.8 * F64(at)), 3)
  }

  @key(sun, xy(area.left + 4, area.top + 37))
}

fn Panels.key(edit self, sun: Sun, start: Point) {
  (step, sample) = (xy(0, 6.2), xy(18, 0))
  @bold.push(List.filled_by(61, i => start + xy(F64(i) * 0.3, (F64(i) * tau / 20).sin() * 1.4)))
  @bold.extend(dashed([line(start + step, start + step + sample)], 1.6))

  swatch = Convex.of(Rect.around([start - xy(0, 2.2), start + sample + xy(0, 2.2)]))
  @rules.extend(picture.shade_hatching(sun, [swatch.moved(step * 2)]))
  @rules.extend(picture.lost_shade_hatching(sun, [swatch.moved(step * 3)]))
  for at, meaning in [
    "ROUTE IN SUN (FORMERLY HIM)",
    "ROUTE IN SHADE",
    "SHADE",
    "SHADE, SINCE DRIVEN AWAY",
  ] {
    @write(meaning, start + xy(22, 1.5) + step * F64(at), 3)
  }
}

// Shows a test stick and its shadow, against which any shadow in the street can be checked.
fn Panels.sun_diagram(edit self, sun: Sun, area: Rect) {
  stick = 15.0
  foot = xy(area.center().x + sun.reach.x * 4, area.top + 33)
  (top, tip) = (foot - xy(0, stick), sun.cast(foot, stick))
  toward_sun = (top - tip).normalize_or_zero()
  disc = top + toward_sun * 10.5
  @bold.extend([line(foot, top), line(foot, tip), circle(disc, 3)])
  @rules.extend(arrow(disc - toward_sun * 7, tip))
  for ray in 0..12 {
    outward = heading(F64(ray) * tau / 12)
    @rules.push(line(disc + outward * 4, disc + outward * 6))
  }

  facts = [
    "ALTITUDE {sun.altitude().to_fixed(0)} DEG",
    "BEARING {sun.bearing().to_fixed(0)} DEG",
    "NOT ADJUSTABLE",
  ]
  for at, fact in facts {
    @write(fact, xy(area.center().x, area.top + 46.5 + 5 * F64(at)), 2.8, :center)
  }
}

// Points down the page, which is where `Sun.bearing` counts from. It has a corner to itself and a
// broad, barbed head, so that it isn't taken for the test stick or its ray.
fn Panels.north_arrow(edit self, area: Rect) {
  tip = xy(area.left + 6, area.top + 17)
  @rules.push(line(tip - xy(0, 13), tip))
  @rules.push(closed([tip, tip + xy(2.2, -6), tip + xy(0, -4), tip + xy(-2.2, -6)]))
  @write("N", tip + xy(0, 5.1), 3.6, :center)
}

fn Panels.title_block(edit self, commute: Commute, seed: Int, area: Rect) {
  for (words, drop) in [("THE SNOWMAN", 13.0), ("UNRAVELS TO WORK", 24.5)] {
    @bold.extend(lettering.write(words, xy(area.center().x, area.top + drop), 8, :center))
  }

  arrived = commute.visits[commute.visits.size - 1].ledger.body()
  fields: List<(Text, Text)> = [
    ("SEED", "{seed}"),
    ("WEATHER", commute.weather.name.upper_ascii()),
    ("ATTENDANCE", "{(F64(arrived) * 100 / line_at_home).to_fixed(1)} PER CENT"),
    ("SCALE", "1:{scale} AT A2"),
  ]
  cell = xy(area.width() / 2, 15)
  for at, (name, value) in fields {
    corner = xy(area.left, area.bottom - 2 * cell.y) + cell * xy(F64(at % 2), F64(at / 2))
    @rules.push(closed(Rect.around([corner, corner + cell]).corners()))
    @write(name, corner + xy(3, 5), 2.4)
    @write(value, corner + xy(3, 12), if value.size > 14 { 3.2 } else { 4 })
  }
}

pub fn draw(commute: Commute, seed: Int, edit rng: Rng) -> Panels {
  var panels = Panels {}
  panels.bold.push(closed(Rect { ..view, bottom: band.bottom }.corners()))
  panels.bold.push(line(xy(band.left, band.top), xy(band.right, band.top)))

  schedule = panels.open("SCHEDULE OF LINE: IN THE BODY, AND ON THE GROUND", band.left, 310)
  panels.schedule(commute.visits, schedule)
  notes = panels.open("NOTES", schedule.right, 412)
  panels.notes(commute.street.sun, notes, edit rng)
  sun = panels.open("SUN (1 OFF)", notes.right, 462)
  panels.sun_diagram(commute.street.sun, sun)
  panels.north_arrow(sun)
  title = panels.open("GENERAL ARRANGEMENT OF ONE COMMUTE", sun.right, band.right)
  panels.title_block(commute, seed, title)
  panels
}

expect entries(Ledger.at_home().after([:sun(1000)])) == [214, 281, 505, 1000, 2000]

test "the paperwork stays below the street, even with the longest seed" {
  seed = each(0, Int.min_value())
  var rng = random.new(seed)
  panels = draw(commute.plan(seed, each(commute.Weather.all)), seed, edit rng)
  expect (panels.letters + panels.rules).all(
    stroke => stroke.all(point => band.grown(1e-6).has(point))
  )
}

test "every note fits its panel" {
  expect remarks.all(remark => lettering.width("5. {remark}", 3) < 96)
}
