// What the tests of several modules measure. It's written out here, and not taken from the program,
// since a slip there would then be in both.
import ./commute { Commute }
import ./geometry { Rect, Stroke, length }
import ./props { Prop }
import ./svg { Layer }

pub const border = Rect { left: 10, top: 10, right: 584, bottom: 410 }

pub fn ink(strokes: [Stroke]) -> F64 { strokes.sum(stroke => length(stroke)) }

pub fn strokes_of(layers: [Layer], name: Str) -> List<Stroke> {
  [layer] = layers.filter(layer => layer.name == name) else panic("there's one {name}")
  layer.strokes
}

pub fn is_body_or_trail(layer: Layer) -> Bool {
  layer.name.starts_with("body-") or layer.name.starts_with("trail-")
}

// Returns all that stands in the street: the furniture, him at each stop, and what he has dropped.
pub fn things_in(walk: Commute) -> List<Prop> {
  walk.street.all_props()
    + walk.visits.map(visit => visit.figure.prop)
    + walk.litter.map(item => item.prop)
}

// The ink in his body at one stop, and in the trail that led there from the stop before.
pub data StopInk { body: F64, trail: F64 }

pub fn ink_by_stop(layers: [Layer]) -> List<StopInk> {
  stop_count = layers.count(layer => layer.name.starts_with("body-"))
  expect layers.count(is_body_or_trail) == 2 * stop_count - 1
  List.filled_by(stop_count, at => StopInk {
    body: ink(strokes_of(layers, "body-{at + 1}")),
    trail: if at == 0 { 0 } else { ink(strokes_of(layers, "trail-{at + 1}")) },
  })
}

pub fn trail_so_far(stops: [StopInk], at: Int) -> F64 { stops[..at + 1].sum(stop => stop.trail) }

pub fn expect_line_is_kept(stops: [StopInk], tolerance: F64) {
  for at, stop in stops {
    expect (stop.body + trail_so_far(stops, at)).is_near(2000, tolerance)
  }
}
