import ./daylight { is_shaded }
import ./geometry { Point, distance, line, xy }
import ./measures { StopInk, expect_line_is_kept, ink, things_in, trail_so_far }
import ./snowman { Stance }

fn expect_ink_to_match_the_ledger(commute: Commute) {
  stops = commute.visits.map(visit => StopInk {
    body: ink(visit.figure.spirals),
    trail: ink(visit.trail),
  })

  expect_line_is_kept(stops, 0.01)
  for at, visit in commute.visits {
    expect trail_so_far(stops, at).is_near(F64(visit.ledger.trail), 0.01)
  }
}

// Looks at every point, and doesn't use the clipping that the code relies on.
fn expect_melting_only_in_sun(commute: Commute) {
  (street, reach) = (commute.street, commute.street.sun.reach)
  left_on_sheet = street.scenery + [street.leaving_van] + commute.litter.map(item => item.prop)
  lasting = daylight.shadows(left_on_sheet, reach)
  for at, visit in commute.visits {
    shade = daylight.shadows(daylight.shelters(commute, at), reach)
    for stroke in visit.trail {
      for point in stroke[1..stroke.size - 1] {
        expect not is_shaded(point, shade) and not is_shaded(point, lasting)
      }
    }

    // He gets nowhere in the sun for nothing.
    for stroke in visit.shaded_route {
      expect stroke.all(point => convex.clearance(point, shade, 5) < 0.75)
    }
  }
}

// He reaches the van dry, and starts to melt on the very spot where he waited.
fn expect_van_to_let_him_down(commute: Commute) {
  street = commute.street
  at = commute.visits.find_where(visit => visit.stop.episode is :van) else panic("there's a van")
  (waiting, crossed) = (commute.visits[at], commute.visits[at + 1])
  feet = waiting.stop.feet
  expect is_shaded(feet, daylight.shadows([street.parked_van], street.sun.reach))
  expect waiting.shaded_route.any(stroke => distance(stroke[stroke.size - 1], feet) < 0.01)
  expect crossed.trail.any(stroke => distance(stroke[0], feet) < 0.01)
}

fn expect_unbroken_route(commute: Commute) {
  for at in 1..commute.visits.size {
    visit = commute.visits[at]
    var reached = commute.visits[at - 1].stop.feet, left = visit.trail + visit.shaded_route
    while left.find_min_by(stroke => distance(stroke[0], reached)) is some(next) {
      stroke = left.remove(next)
      expect distance(stroke[0], reached) < 0.01
      reached = stroke[stroke.size - 1]
    }

    expect distance(reached, visit.stop.feet) < 0.01
  }
}

fn expect_trail_in_plain_view(commute: Commute) {
  covers = things_in(commute).flat_map(prop => prop.sketch.covers)
  for stroke in commute.visits.flat_map(visit => visit.trail) {
    expect stroke.all(point => view.has(point) and not covers.any(cover => cover.has(point)))
  }
}

fn dots(strokes: [Stroke]) -> List<Point> {
  strokes.flat_map(stroke => resample(stroke, steps_in(length(stroke), 0.2)))
}

// Looks straight down from every bit of a lost hat, for 20 mm.
fn expect_no_hat_over_him(litter: [Litter], visits: [Visit]) {
  for hat in litter.filter(item => item.loss.item is :hat) {
    bounds = hat.prop.bounds()
    below = Rect { ..bounds, bottom: bounds.bottom + 20 }.grown(1)
    snow = dots(visits.flat_map(visit => visit.figure.spirals)).filter(dot => below.has(dot))
    for felt in dots(hat.prop.sketch.strokes) {
      expect not snow.any(dot => (dot.x - felt.x).abs() <= 0.1 and 0 <= dot.y - felt.y <= 20)
    }
  }
}

fn expect_disaster(commute: Commute) {
  kerb = commute.visits[commute.street.van_stop() + 1]
  expect ink(kerb.trail) > 450
  expect commute.litter.any(item => item.loss.item is :carrot)
  arrival = commute.visits[commute.visits.size - 1]
  expect commute.weather.least <= arrival.ledger.body() <= commute.weather.most + 5
}

test "every walk keeps the rules" (seed: Int, weather: Weather) {
  set_time_limit(120s)
  commute = plan(seed, weather)
  expect_ink_to_match_the_ledger(commute)
  expect_melting_only_in_sun(commute)
  expect_van_to_let_him_down(commute)
  expect_unbroken_route(commute)
  expect_trail_in_plain_view(commute)
  expect_no_hat_over_him(commute.litter, commute.visits)
  expect_disaster(commute)
}

// The hat landed just sunward of his route, and its shadow lay right across the meltwater.
test "he doesn't melt in the shadow of his own dropped hat" {
  commute = plan(222, :scorching)
  [hat] = commute.litter.filter(item => item.loss.item is :hat) else panic("he loses his hat")
  shade = daylight.shadows([hat.prop], commute.street.sun.reach)
  expect ink(convex.inside(commute.visits.flat_map(visit => visit.trail), shade)) == 0
}

// On each seed's first street that can be walked, the only room for the hat is just above him.
test "a lost hat doesn't lie where he'd seem to be wearing it" {
  commute = plan(each(800248, 801552), :scorching)
  expect_no_hat_over_him(commute.litter, commute.visits)
}

// Real legs seldom pass over him, so this one is made to, at any height. He's at three stops, of
// which the last is neither of the leg's own.
test "a hat is dropped beside its leg, but never above him at any stop" (
  seed: Int,
  stance: Stance,
) {
  var rng = random.new(seed)
  ledger = Ledger.at_home().after([:sun(rng.between(0, 1975))])
  visits = [xy(-200, 0), xy(200, 0), xy(60 * rng.float() - 30, 0)].list().map(feet => {
    pose = Pose { feet, facing: 1, stance, headgear: :nothing }
    stop = Stop { episode: :dog, feet, facing: 1 }
    Visit { stop, pose, ledger, figure: snowman.draw(ledger, pose) }
  })

  level = visits[2].figure.prop.bounds().top - 40 * rng.float()
  leg: Leg = [Stretch { path: line(xy(-120, level), xy(120, level)), light: :shade }]
  covers = visits.flat_map(visit => visit.figure.prop.sketch.covers)
  lost = [Loss { item: :hat, missed_at: 1 }]
  litter = scatter(lost, [leg], visits, covers, Sun { reach: xy(0.5, 0.4) })
    else panic("there's room beside the leg")
  expect_no_hat_over_him(litter, visits)
}

// `plan` gives up after 200 streets. If even one in three will do, no seed should come to that.
test "far more streets can be walked than it takes for every seed to find one" {
  set_time_limit(120s)
  weather = each(Weather.all)
  var rng = random.new(1), walked = 0
  for _ in 0..30 {
    if attempt(edit rng, weather) is not none { walked += 1 }
  }

  expect walked >= 10
}
