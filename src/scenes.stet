// The episodes of a walk. Each is a prop, and the place beside it where he stops.
import random { Rng }
import ./furniture
import ./geometry { Point, xy }
import ./lettering
import ./props { Prop, backward }
import ./snowman { Stance }
import ./sun { Sun }

// `shelter` is the point of the prop, across and up, in whose shadow he stands. With no prop,
// it only says how far out on the pavement he is.
pub table Episode | title: Str   | stance: Stance | shelter: (F64, F64) {
  home            | "HOME"       | :standing      | (22, 54)
  lamppost        | "LAMPPOST"   | :flattened     | (0, 21)
  ladder          | "LADDER"     | :trotting      | (0, furniture.ladder_height)
  van             | "VAN"        | :standing      | (-44, 32)
  kerb            | "NO VAN"     | :alarmed       | (0, 44)
  overtaking      | "HEAD START" | :overtaken     | (0, 44)
  office          | "OFFICE"     | :standing      | (4, 34)
  tree            | "TREE"       | :standing      | (10, 64)
  hoarding        | "HOARDING"   | :alarmed       | (26, 62)
  giraffe         | "GIRAFFE"    | :standing      | (17, 45)
  glass           | "GLASS"      | :standing      | (-12, 30)
  balloons        | "BALLOONS"   | :standing      | (7, 72)
  phone_box       | "TELEPHONE"  | :standing      | (10, 58)
  pillar_box      | "PILLAR BOX" | :flattened     | (7, 36)
  dog             | "DOG"        | :alarmed       | (0, 17)
  parasol         | "CAFE"       | :standing      | (10, 47)
  newspaper       | "BENCH"      | :standing      | (22, 31)
  salt_bin        | "SALT"       | :trotting      | (16, 26)
  hedge           | "HEDGE"      | :standing      | (16, 22)
}

// An episode's share of the line that he loses by dithering in the sun afterward.
pub table dithering(episode: Episode) -> Int {
  :van   => 5
  :glass => 1
  else   => 0
}

// Tall things go on the far pavement, since on the near one they would hide the road.
pub const tall_extras: List<Episode> = [:tree, :hoarding, :giraffe, :glass, :balloons, :phone_box]
pub const low_extras: List<Episode> = [:pillar_box, :dog, :parasol, :newspaper, :salt_bin, :hedge]

pub fn is_extra(episode: Episode) -> Bool { tall_extras.has(episode) or low_extras.has(episode) }

// `approach` and `exit` are points that he has to pass, straight before and after the stop.
pub data Stop {
  episode: Episode,
  feet: Point,
  facing: F64,
  approach: List<Point> = [],
  exit: List<Point> = [],
}

// The wording that's painted on things.
pub data Signs { house: Text, firm: Text, trade: Text, slogan: Text }

const houses: List<Text> = ["DUNMELTIN", "THE DRIFTS", "COLD COMFORT", "FROST END", "ZERO VILLA"]

const firms: List<Text> = [
  "LIQUID ASSETS LTD",
  "FROZEN ACCOUNTS DEPT",
  "SLUSH FUND MANAGERS",
  "THE WATER BOARD",
  "COLD CALLING & CO",
  "OFFICE OF DOWNSIZING",
  "WINDING-UP ORDERS",
]

const trades: List<(Text, Text)> = [
  ("REMOVALS", "WE NEVER HANG ABOUT"),
  ("AWNINGS", "SHADE YOU CAN RELY ON"),
  ("FREEZERS", "THERE WHEN YOU NEED US"),
  ("SUNBEDS", "WE COME TO YOU"),
  ("MOPS", "FOR ANY EVENTUALITY"),
]

pub fn pick<T: Copy>(edit rng: Rng, options: [T]) -> T {
  rng.choice(options) else panic("there's something to choose from")
}

pub fn Signs.choose(edit rng: Rng) -> Signs {
  (trade, slogan) = pick(edit rng, trades)
  Signs { house: pick(edit rng, houses), firm: pick(edit rng, firms), trade, slogan }
}

fn build(episode: Episode, edit prop: Prop, signs: Signs) {
  match episode {
    :home => furniture.house(edit prop, signs.house)
    :van => furniture.van(edit prop, signs.trade, signs.slogan)
    :office => furniture.office(edit prop, signs.firm)
    :lamppost => furniture.lamppost(edit prop)
    :ladder => furniture.ladder(edit prop)
    :tree => furniture.tree(edit prop)
    :hoarding => furniture.hoarding(edit prop)
    :giraffe => furniture.giraffe(edit prop)
    :glass => furniture.glass(edit prop)
    :balloons => furniture.balloons(edit prop)
    :phone_box => furniture.phone_box(edit prop)
    :pillar_box => furniture.pillar_box(edit prop)
    :dog => furniture.dog(edit prop)
    :parasol => furniture.parasol(edit prop)
    :newspaper => furniture.newspaper(edit prop)
    :salt_bin => furniture.salt_bin(edit prop)
    :hedge => furniture.hedge(edit prop)
    :kerb | :overtaking => {}
  }
}

pub data Scene { prop: Prop, stop: Stop }

// Sets an episode up at `foot`, for a snowman who's facing right (1) or left (-1).
pub fn stage(episode: Episode, foot: Point, facing: F64, sun: Sun, signs: Signs) -> Scene {
  // What's on the move goes his way. The rest faces its shadow, so that he hides less of it.
  is_moving = episode is :ladder | :van
  var prop = Prop { foot, facing: if is_moving { facing } else { sun.reach.x.sign() } }
  build(episode, edit prop, signs)
  (across, height) = episode.shelter
  feet = sun.cast(foot + xy(across * prop.facing, 0), height)
  if episode is :van {
    // He goes after it a little way.
    exit: List<Point> = [
      feet + xy(10 * facing, 18),
      feet + xy(62 * facing, 26),
      feet + xy(30 * facing, 34),
    ]
    return Scene { prop, stop: Stop { episode, feet, facing, exit } }
  }

  if episode is not :ladder { return Scene { prop, stop: Stop { episode, feet, facing } } }

  // He takes it rung by rung, and is drawn at one that appears to be between the two who carry it.
  middle = feet + backward * furniture.ladder_width / 2
  rung = xy(furniture.rung_gap, 0)
  under = middle - rung * ((middle.x - foot.x - 5) / furniture.rung_gap).round()
  reach = rung * 5 * facing
  Scene {
    prop,
    stop: Stop { episode, feet: under, facing, approach: [middle - reach], exit: [middle + reach] },
  }
}

test "he stands in the shadow of whatever he stops beside" {
  var rng = random.new(1)
  sun = Sun { reach: xy(each(-0.7, -0.45, 0.45, 0.7), each(0.36, 0.48)) }
  scene = stage(each(Episode.all), xy(300, 100), each(1.0, -1.0), sun, Signs.choose(edit rng))
  is_sheltered = sun.shadows(scene.prop).any(shadow => shadow.has(scene.stop.feet))
  expect is_sheltered == (scene.stop.episode is not :kerb | :overtaking | :glass)
}

// A letter that isn't in the alphabet would stop just the walks that pick that sign.
test "every sign can be lettered, and fits what it's painted on" {
  for house in houses { expect lettering.width(house, 3.6) < 50 }
  for firm in firms { expect lettering.width(firm, 4) < 78 }
  for (trade, slogan) in trades {
    expect lettering.width(trade, 6) < 68 and lettering.width(slogan, 3.2) < 68
  }
}
