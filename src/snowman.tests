import ./geometry { distance }

type Melt = Int where 0 <= it < 2000

test "his spirals measure what the ledger says, however he stands" (melt: Melt, stance: Stance) {
  ledger = Ledger.at_home().after([:sun(melt)])
  figure = draw(ledger, Pose { feet: xy(100, 100), facing: -1, stance })
  lines = [ledger.base, ledger.middle, ledger.head].filter(line => line > 0)
  expect figure.spirals.map(stroke => length(stroke).round_to(6)).sorted()
    == lines.map(line => F64(line)).sorted()
}

test "his lowest spiral ends at his feet, where the trail is" {
  pose = Pose { feet: xy(100, 100), facing: each(1.0, -1.0), stance: each(Stance.all) }
  figure = draw(Ledger.at_home(), pose)
  expect figure.spirals.size == 3
  expect distance(figure.spirals[0][0], pose.feet) < 1e-9
}

test "he can be drawn down to his last millimetre" {
  pose = Pose {
    feet: xy(100, 100),
    facing: 1,
    stance: each(Stance.all),
    headgear: each(Headgear.all),
  }

  expect draw(Ledger.at_home().after([:sun(1999)]), pose).spirals.size == 1
}

test "his headgear and his carrot are drawn while he has them, and not afterward" {
  (facing, headgear, has_carrot) = (each(1.0, -1.0), each(Headgear.all), each(true, false))
  figure = draw(Ledger.at_home(), Pose { feet: xy(100, 100), facing, headgear, has_carrot })
  (face, radius) = figure.balls[2]
  (overhead, ahead) = (face - xy(0, radius + 6), face + xy((radius + 5) * facing, 0))
  covers = figure.prop.sketch.covers
  expect covers.any(cover => cover.has(overhead)) == (headgear is not :nothing)
  expect covers.any(cover => cover.has(ahead)) == has_carrot
}
