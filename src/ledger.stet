// Accounts for the snowman's line, in whole millimetres of ink. The spirals and the schedule take
// their lengths from here, and this is the only module that can change one.

pub const line_at_home = 2000

pub type Line = Int where 0 <= it <= line_at_home

// What a stretch of the route does to him. Shade has no amount, so it can't take any line.
pub type Light = shade | sun(melt: Line)

pub fn Light.melt(self) -> Line {
  match self {
    :shade => 0
    :sun(melt) => melt
  }
}

pub type Ledger {
  pub readonly base: Line,
  pub readonly middle: Line,
  pub readonly head: Line,
  pub readonly trail: Line,
}
  // No line is lost or invented.
  claim @base + @middle + @head + @trail == line_at_home
  // Something arrives, and there's somewhere to put the hat.
  claim @head > 0

pub fn Ledger.at_home() -> Ledger {
  claim result.trail == 0

  Ledger { base: 1080, middle: 600, head: 320, trail: 0 }
}

pub fn Ledger.body(self) -> Int { @base + @middle + @head }

// Moves line from his body to the trail. The head is farthest from the warm pavement, so it gives
// only two thirds of its share, and the other two give the rest in proportion.
fn Ledger.unwind(edit self, melt: Line) {
  require melt < @body()
  claim @trail == old @trail + melt
  claim @base <= old @base and @middle <= old @middle and @head <= old @head

  below = @base + @middle
  from_below = min(melt - 2 * melt * @head / (3 * @body()), below)
  from_middle = if below == 0 { 0 } else { from_below * @middle / below }
  self = Ledger {
    base: @base - (from_below - from_middle),
    middle: @middle - from_middle,
    head: @head - (melt - from_below),
    trail: @trail + melt,
  }
}

// Returns what's left of him after these stretches.
pub fn Ledger.after(self, stretches: [Light]) -> Ledger {
  require stretches.sum(light => light.melt()) < @body()

  // No caller ever asks for as much line as he has.
  proved require stretches.sum(light => light.melt()) < @body()

  claim never panics

  // The trail gains exactly what the sun took.
  claim result.trail == @trail + stretches.sum(light => light.melt())

  // He shrinks only in sunlight, and no part of him ever grows.
  claim if stretches.all(light => light is :shade) { result == self }
  claim result.base <= @base and result.middle <= @middle and result.head <= @head

  var ledger = self
  for light in stretches {
    if light is :sun(melt) { ledger.unwind(melt) }
  }

  ledger
}

expect Ledger.at_home().after([:shade, :sun(1000), :shade])
  == Ledger { base: 505, middle: 281, head: 214, trail: 1000 }

test "the last of him to go is his head" {
  expect Ledger.at_home().after([:sun(1000), :sun(999)])
    == Ledger { base: 0, middle: 0, head: 1, trail: 1999 }
}
