// Records the walk solemnly, in callouts and dimensions.
import random { Rng }
import ./annotator { Annotator }
import ./captions
import ./commute { Commute, Visit }
import ./convex { Convex }
import ./geometry { Point, Rect, xy }
import ./losses { Litter }
import ./street { scale, view }

const across = xy(1, 0)
const down = xy(0, 1)

// Returns the distance from a to b along the axis, in millimetres of street.
fn in_street(a: Point, b: Point, axis: Point) -> Text {
  ((b - a).dot(axis).abs() * scale).to_fixed(0)
}

fn measure(edit notes: Annotator, a: Point, b: Point, axis: Point, label: Str, comment: Str = "") {
  notes.dimension(a, b, axis, "{label} {in_street(a, b, axis)}{comment}")
}

fn measure_loss(edit notes: Annotator, litter: Litter, visit: Visit) {
  label = match litter.loss.item {
    :carrot => "CARROT TO FACE"
    :hat => "HAT TO HEAD"
  }

  apart = (visit.figure.face - litter.spot).abs()
  axis = if apart.x > apart.y / 2 { across } else { down }
  measure(edit notes, litter.spot, visit.figure.face, axis, label, "/(SHOULD BE 0)")
}

fn crown(visit: Visit) -> Point {
  xy(visit.figure.face.x, Rect.around(visit.figure.spirals.flat_map(spiral => spiral)).top)
}

fn measure_height(edit notes: Annotator, first: Visit, last: Visit) {
  was = in_street(first.stop.feet, crown(first), down)
  measure(edit notes, last.stop.feet, crown(last), down, "HT", "/(WAS {was})")
}

// Returns an annotator that knows what's already on the sheet.
fn survey(commute: Commute) -> Annotator {
  street = commute.street
  var notes = Annotator.new(view)
  notes.avoid_shapes(street.shade(true) + street.shade(false), :ground)
  notes.avoid(street.markings(), :ground)
  for prop in street.all_props() {
    notes.avoid_shapes(prop.sketch.covers, :furniture)
    notes.avoid(prop.sketch.strokes, :furniture)
  }

  for item in commute.litter {
    notes.avoid_shapes([Convex.of(item.prop.bounds().grown(2))], :essential)
  }

  for visit in commute.visits {
    notes.avoid_shapes(visit.figure.prop.sketch.covers.map(cover => cover.grown(2)), :essential)
    notes.avoid(visit.trail + visit.shaded_route + visit.figure.spirals, :essential)
  }

  notes
}

pub fn annotate(commute: Commute, edit rng: Rng) -> Annotator {
  (street, visits) = (commute.street, commute.visits)
  var notes = survey(commute)

  // Dimensions go first, since they have fewer places to choose from.
  for visit in visits {
    if visit.stop.episode is :overtaking {
      measure(edit notes, visit.figure.balls[0].0, visit.figure.face, across, "HEAD LEADS BY")
    }
  }

  for item in commute.litter { measure_loss(edit notes, item, visits[item.loss.missed_at]) }

  // The last caption matters most, so it has first pick.
  for turn in 0..visits.size {
    at = (turn - 1).floor_mod(visits.size)
    visit = visits[at]
    notes.call_out(at + 1, captions.choose(visit, edit rng), visit.figure.balls)
  }

  measure_height(edit notes, visits[0], visits[visits.size - 1])
  notes.call_out(none, "VAN,/AS ASSUMED", [(street.parked_van.on_paper(xy(30, 40)), 1.0)])
  notes.call_out(none, "VAN,/AS IT TURNED OUT", [(street.leaving_van.on_paper(xy(44, 22)), 1.0)])
  notes.call_out(none, "DIRECT ROUTE./NOT USED:/NO SHADE", [
    (street.zebra_crossing() - xy(0, 2), 17.0),
  ])
  notes
}
