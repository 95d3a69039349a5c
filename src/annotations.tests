import ./commute { Weather }

fn expect_clear_lettering(seed: Int, weather: Weather) {
  walk = commute.plan(seed, weather)
  var rng = random.new(seed)
  notes = annotate(walk, edit rng)
  blanks = notes.blanks()
  expect convex.inside(walk.visits.flat_map(visit => visit.trail + visit.figure.spirals), blanks)
    == []
  for at, blank in blanks {
    expect not blanks[..at].any(earlier => earlier.bounds.touches(blank.bounds))
  }
}

test "no lettering lies on the snowman, his trail or other lettering" (
  seed: Int,
  weather: Weather,
) {
  set_time_limit(120s)
  expect_clear_lettering(seed, weather)
}

test "lettering keeps clear where the scribble leaves no room nearby" {
  (seed, weather) =
    each((1020, Weather.brisk), (1171, Weather.mild), (1255, Weather.brisk), (1754, Weather.mild))
  expect_clear_lettering(seed, weather)
}

test "a dimension gives the distance in the street, not on the paper" {
  var measured = Annotator(Room(view)), expected = Annotator(Room(view))
  extent = Extent { a: xy(150, 90), b: xy(100, 100), axis: across }
  measure(edit measured, Dimension { extent, label: "HEAD LEADS BY" })
  expected.dimension(extent, "HEAD LEADS BY 1250")
  expect measured.letters == expected.letters
}
