import ./geometry { distance }

type Melt = Int where 0 <= it < 2000

test "his spirals measure what the ledger says, however he stands" (melt: Melt, stance: Stance) {
  ledger = Ledger.at_home().after([:sun(melt)])
  figure = draw(ledger, Pose { feet: xy(100, 100), facing: -1, stance })
  lines = [ledger.base, ledger.middle, ledger.head].filter(line => line > 0)
  expect figure.spirals.map(stroke => length(stroke).round_to(6)).sorted()
    == lines.map(line => F64(line)).sorted()
}

test "his lowest spiral ends at his feet, where the trail is" {
  pose = Pose { feet: xy(100, 100), facing: each(1.0, -1.0), stance: each(Stance.all) }
  figure = draw(Ledger.at_home(), pose)
  expect figure.spirals.size == 3
  expect distance(figure.spirals[0][0], pose.feet) < 1e-9
}

test "he can be drawn down to his last millimetre" {
  pose = Pose {
    feet: xy(100, 100),
    facing: 1,
    stance: each(Stance.all),
    headgear: each(Headgear.all),
  }

  expect draw(Ledger.at_home().after([:sun(1999)]), pose).spirals.size == 1
}
