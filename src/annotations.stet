// Records the walk solemnly, in callouts and dimensions.
import random { Rng }
import ./annotator { Annotator }
import ./captions
import ./commute { Commute, Visit }
import ./convex { Convex }
import ./extents { Extent }
import ./geometry { Point, Rect, xy }
import ./losses { Litter }
import ./picture
import ./room { Room }
import ./street { scale, view }

const across = xy(1, 0)
const down = xy(0, 1)

// Returns the extent's length, in millimetres of street.
fn in_street(extent: Extent) -> Text {
  ((extent.b - extent.a).dot(extent.axis).abs() * scale).to_fixed(0)
}

// Its figure is lettered between `label` and `comment`.
data Dimension { extent: Extent, label: Text, comment: Text = "" }

fn measure(edit notes: Annotator, dimension: Dimension) {
  Dimension { extent, label, comment } = dimension
  notes.dimension(extent, "{label} {in_street(extent)}{comment}")
}

fn lead_dimension(visit: Visit) -> Dimension {
  extent = Extent { a: visit.figure.balls[0].0, b: visit.figure.face, axis: across }
  Dimension { extent, label: "HEAD LEADS BY" }
}

fn loss_dimension(litter: Litter, visit: Visit) -> Dimension {
  label = match litter.loss.item {
    :carrot => "CARROT TO FACE"
    :hat => "HAT TO HEAD"
  }

  axis = (visit.figure.face - litter.spot).normalize_or_zero()
  extent = Extent { a: litter.spot, b: visit.figure.face, axis }
  Dimension { extent, label, comment: "/(SHOULD BE 0)" }
}

fn height(visit: Visit) -> Extent {
  crown = xy(visit.figure.face.x, Rect.around(visit.figure.spirals.flat_map(spiral => spiral)).top)
  Extent { a: visit.stop.feet, b: crown, axis: down }
}

fn height_dimension(first: Visit, last: Visit) -> Dimension {
  Dimension { extent: height(last), label: "HT", comment: "/(WAS {in_street(height(first))})" }
}

// Returns the room that the street and the walk leave for annotations.
fn survey(commute: Commute) -> Room {
  street = commute.street
  var room = Room(view)
  room.avoid_shapes(street.shade(:gone) + street.shade(:parked), :ground)
  room.avoid(street.markings(), :ground)
  for prop in street.all_props() {
    room.avoid_shapes(prop.sketch.covers, :furniture)
    room.avoid(prop.sketch.strokes, :furniture)
  }

  for sign in picture.visible_signs(commute) { room.spare_sign(sign) }

  for item in commute.litter {
    room.avoid_shapes([Convex.of(item.prop.bounds().grown(2))], :essential)
  }

  for visit in commute.visits {
    room.avoid_shapes(visit.figure.prop.sketch.covers.map(cover => cover.grown(2)), :essential)
    room.avoid(visit.trail + visit.shaded_route + visit.figure.spirals, :essential)
  }

  room
}

pub fn annotate(commute: Commute, edit rng: Rng) -> Annotator {
  (street, visits) = (commute.street, commute.visits)
  leads = visits.filter(visit => visit.stop.episode is :overtaking).map(lead_dimension)
  mishaps = leads + commute.litter.map(item => loss_dimension(item, visits[item.loss.missed_at]))
  arrival = height_dimension(visits[0], visits[visits.size - 1])

  var room = survey(commute)
  for dimension in mishaps + [arrival] { room.keep_for(dimension.extent) }
  var notes = Annotator(room)

  // Dimensions go first, since they have fewer places to choose from.
  for mishap in mishaps { measure(edit notes, mishap) }

  // The last caption matters most, so it has first pick.
  for turn in 0..visits.size {
    at = (turn - 1).floor_mod(visits.size)
    visit = visits[at]
    notes.call_out(at + 1, captions.choose(visit, edit rng), visit.figure.balls)
  }

  measure(edit notes, arrival)
  notes.call_out(none, "VAN,/AS ASSUMED", [(street.parked_van.on_paper(xy(30, 40)), 1.0)])
  notes.call_out(none, "VAN,/AS IT TURNED OUT", [(street.leaving_van.on_paper(xy(44, 22)), 1.0)])
  notes.call_out(none, "DIRECT ROUTE./NOT USED:/NO SHADE", [
    (street.zebra_crossing() - xy(0, 2), 17.0),
  ])
  notes
}
