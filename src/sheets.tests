// A finished sheet, with ways for a test to measure it.
import ./blueprint
import ./commute { Commute, Weather }
import ./geometry { Point, Stroke }
import ./measures { ink, strokes_of }
import ./reader { Page }
import ./svg { Layer }

// `page` is what the lettering says, and `walk` is what the sheet is meant to show.
pub data Sheet { layers: List<Layer>, page: Page, walk: Commute }

pub fn Sheet.showing(take layers: List<Layer>, take walk: Commute) -> Sheet {
  page = reader.read_page(strokes_of(layers, "lettering"))
  Sheet { layers, page, walk }
}

pub fn Sheet.new(seed: Int, weather: Weather) -> Sheet {
  Sheet.showing(blueprint.draw(seed, weather), commute.plan(seed, weather))
}

pub fn Sheet.strokes(self, name: Str) -> List<Stroke> { strokes_of(@layers, name) }

pub fn Sheet.ink(self, name: Str) -> F64 { ink(@strokes(name)) }

pub fn Sheet.says(self, words: Str) -> Bool { @page.lines.any(line => line.text.contains(words)) }

// Stops are numbered from 1, as they are on the sheet.
pub fn Sheet.stop_count(self) -> Int { @layers.count(layer => layer.name.starts_with("body-")) }

// Returns his base, middle and head, in that order, without any that has melted away. They're drawn
// from the ground up, and a head that has run away comes last.
pub fn Sheet.spirals(self, stop: Int) -> List<Stroke> {
  drawn = @strokes("body-{stop}")
  if @walk.visits[stop - 1].pose.stance is :misassembled { drawn.reversed() } else { drawn }
}

// A spiral winds in to the center of its ball.
pub fn center(spiral: Stroke) -> Point { spiral[spiral.size - 1] }

pub fn Sheet.face(self, stop: Int) -> Point {
  center(@spirals(stop).last() else panic("he has a head"))
}

// His lowest spiral starts at his feet.
pub fn Sheet.feet(self, stop: Int) -> Point { @strokes("body-{stop}")[0][0] }
